#!/usr/bin/env python3
# Runs the built program, $PROGRAM, on a bursty trace of a million packets that lasts for days, and
# checks all that it prints against a plain policer with unbounded integers.
import os
import random
import subprocess
from collections import Counter
from fractions import Fraction

MICROBITS_PER_BYTE = 8_000_000
DAY = 86_400_000_000
RATES = {
    "1 bit/s": 1,
    "64 kbit/s": 64_000,
    "1.2500001 GB/s": 10_000_000_800,
    "999.999999999 Gbps": 999_999_999_999,
    "1 Tbit/s": 10**12,
}


def make_trace():
    """Repeats a burst, so that the peak comes many times, with lighter traffic and silence between."""
    rng = random.Random(1)
    burst = [(rng.choice([0, 0, 0, 1]), rng.randint(64, 90_000)) for _ in range(500)]
    packets, now = [], 1_800_000_000_000_000
    for _ in range(1000):
        light = [(rng.randint(0, 2000), rng.randint(64, 1500)) for _ in range(500)]
        now += rng.randint(60_000_000, 600_000_000)
        for gap, size in burst + light:
            now += gap
            packets.append((now, size))
    return packets


def drops(packets, rate, depth):
    capacity = depth * MICROBITS_PER_BYTE
    tokens, now, dropped = capacity, packets[0][0], []
    for number, (time, size) in enumerate(packets, 1):
        tokens, now = min(capacity, tokens + rate * (time - now)), time
        cost = size * MICROBITS_PER_BYTE
        if cost <= tokens:
            tokens -= cost
        else:
            dropped.append((number, time, size, Fraction(cost - tokens, MICROBITS_PER_BYTE)))
    return dropped


packets = make_trace()
assert packets[-1][0] - packets[0][0] > 3 * DAY
with open("link.csv", "w") as trace:
    trace.writelines(f"{time},{size}\n" for time, size in packets)


def answer(typed):
    """Returns the lines that answer a command, and the rows of its table."""
    lines = subprocess.run(
        [os.environ["PROGRAM"], "link.csv"],
        input=typed, capture_output=True, text=True, check=True, timeout=60,
    ).stdout.splitlines()
    return lines, [tuple(map(Fraction, line.split())) for line in lines[3:] if line.startswith(" ")]


depths = {}
for typed, rate in RATES.items():
    lines, listed = answer(typed)
    depth = depths[rate] = int(lines[0].split()[-2])

    assert not drops(packets, rate, depth), typed
    assert listed and listed == drops(packets, rate, depth - 1), typed
    assert lines[1] == f"A burst of {depth - 1} bytes drops {len(listed)} of {len(packets)} packets:"

for depth in [depths[64_000], depths[10**12]]:
    lines, listed = answer(f"burst {depth} B")
    number, unit = lines[0].split()[-2:]
    rate = int(Fraction(number) * 1000 ** "bkMGT".index(unit[0]))

    assert not drops(packets, rate, depth), depth
    assert listed and listed == drops(packets, rate - 1, depth), depth

depth = depths[10**12] // 2
lines, listed = answer(f"check 1 Tbit/s {depth} B")
assert listed and listed == drops(packets, 10**12, depth)

lost, total = sum(size for _, _, size, _ in listed), sum(size for _, size in packets)
longest = max(Counter(row[0] - position for position, row in enumerate(listed)).values())
assert lines[1] == f"That's {lost} of {total} bytes, and at most {longest} packets in a row."
