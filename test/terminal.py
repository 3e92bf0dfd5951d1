#!/usr/bin/env python3
# Drives the built program, $PROGRAM, on a real terminal: Ctrl-C stops a long list, and the session
# carries on with its history.
import os
import pty
import signal
import time

PACKETS = 500_000

with open("steady.txt", "w") as trace:
    trace.writelines(f"{i * 1000} 1500\n" for i in range(PACKETS))

signal.alarm(60)
program = os.environ["PROGRAM"]
pid, terminal = pty.fork()
if pid == 0:
    os.execve(program, [program, "steady.txt"], {"TERM": "xterm"})

unread = b""


def press(keys, expected):
    """Types the keys, and returns what's printed before the expected text."""
    global unread
    os.write(terminal, keys)
    while expected not in unread:
        unread += os.read(terminal, 65536)
    before, _, unread = unread.partition(expected)
    return before


press(b"", b"rate>")
press(b"1 Gbi\t st\t\r", b"drops 500000 of 500000 packets")
rows = press(b"\x03", b"Interrupted, so this answer is incomplete.")
assert rows.count(b"\n") < PACKETS

# A second Ctrl-C, before the first has taken effect, doesn't end the session. Nothing reads the
# terminal here, so the program is stuck in a print.
press(b"", b"rate>")
up, home, delete = b"\x1b[A", b"\x01", b"\x04"
press(up + b"\r", b"shortfall (bytes)")
for _ in range(2):
    time.sleep(0.5)
    os.kill(pid, signal.SIGINT)
press(b"", b"Interrupted, so this answer is incomplete.")

press(b"", b"rate>")
press(up + home + delete + b"0\r", b"steady at 0 bit/s needs a burst of 750000000 bytes.")

press(b"", b"rate>")
press(b"quit\r", b"\n")
assert os.waitpid(pid, 0)[1] == 0
