#!/bin/sh
# Tests the output and exit codes of the built program, $PROGRAM. It runs in an empty folder.
set -eu

printf '0 1500\n100 1500\n' > link.txt
printf 'traces\n1 Mbit/s\n' | "$PROGRAM" link.txt > out
diff - out <<END
link: 2 packets, 3,000 bytes over 100 us
link at 1 Mbit/s needs a burst of 2988 bytes.
A burst of 2987 bytes drops 1 of 2 packets:
  packet  time (us)  size (bytes)  shortfall (bytes)
       2        100          1500  0.5
END

# A named pipe isn't taken for a file that has changed, even if it pauses inside a number.
mkfifo piped.txt
{ printf '0 15'; sleep 0.2; printf '00\n100 1500\n'; } > piped.txt &
echo traces | "$PROGRAM" piped.txt > out
echo 'piped: 2 packets, 3,000 bytes over 100 us' | diff - out

# An answer that can't be written is a failure.
code=0
echo '1 Mbit/s' | "$PROGRAM" link.txt > /dev/full 2> err || code=$?
[ "$code" = 101 ]
[ -s err ]

# No later line is read then. The limit is in blocks of 512 bytes.
seq 0 1000 499999000 | sed 's/$/,1500/' > steady.csv
code=0
printf '1 Gbit/s\nnonsense\n' | (ulimit -f 2; "$PROGRAM" steady.csv > out 2> err) || code=$?
[ "$code" = 101 ]
echo "burst: standard output: it's too large" | diff - err

# Input that can't be read isn't taken for its end.
code=0
"$PROGRAM" link.txt < . 2> err || code=$?
[ "$code" = 2 ]
[ -s err ]

code=0
"$PROGRAM" missing 2> err || code=$?
[ "$code" = 2 ]
echo 'burst: missing: no such file or folder' | diff - err
