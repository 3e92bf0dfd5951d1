#!/bin/sh
# Tests the output and exit codes of the built program, $PROGRAM. It runs in an empty folder.
set -eu

printf '0 1500\n100 1500\n' > link.txt
printf 'traces\n1 Mbit/s\n' | "$PROGRAM" link.txt > out
diff - out <<END
link: 2 packets, 3,000 bytes over 100 us
link at 1 Mbit/s needs a burst of 2988 bytes.
A burst of 2987 bytes drops 1 of 2 packets:
  packet  time (us)  size (bytes)  shortfall (bytes)
       2        100          1500  0.5
END

# Input that can't be read isn't taken for its end.
code=0
"$PROGRAM" link.txt < . 2> err || code=$?
[ "$code" = 2 ]
[ -s err ]

code=0
"$PROGRAM" missing 2> err || code=$?
[ "$code" = 2 ]
echo 'burst: missing: no such file or folder' | diff - err
