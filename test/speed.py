#!/usr/bin/env python3
# The built program, $PROGRAM, answers for five million packets in seconds, even if it lists all.
import subprocess

with open("huge.csv", "w") as trace:
    trace.write("time_us,bytes\n")
    trace.writelines(f"{i * 1000},1500\n" for i in range(5_000_000))

for typed, last_line in {
    "burst 1500 B": "huge with a burst of 1500 bytes needs a rate of 12 Mbit/s.",
    "check 1 Gbit/s 1 kB":
        "That's 7500000000 of 7500000000 bytes, and at most 5000000 packets in a row.",
}.items():
    shown = subprocess.run(
        '"$PROGRAM" huge.csv | tail -n 1',
        shell=True, input=typed, capture_output=True, text=True, check=True, timeout=30,
    ).stdout
    assert shown == last_line + "\n", shown
