#!/bin/sh
# Tests the output and exit codes of the built program, $PROGRAM. It runs in an empty folder.
set -eu

printf '0 1500\n100 1500\n' > link.txt
"$PROGRAM" link.txt > out
echo 'link: 2 packets, 3,000 bytes over 100 us' | diff - out

code=0
"$PROGRAM" missing 2> err || code=$?
[ "$code" = 2 ]
echo 'burst: missing: no such file or folder' | diff - err
