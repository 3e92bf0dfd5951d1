# Notes

## Open questions
SPEC.md is silent on these. Each says what the program does for now.

- **Is the bucket full when the trace starts?** Yes. If it began empty, no depth could pass the first packet.
- **Does a dropped packet use up tokens?** No, as in a real policer. So one drop can let the packets after it through, and those aren't listed.
- **What if a timestamp is earlier than the one before it?** The trace is refused, with the line's number. Sorting it could hide a clock that wrapped, or two captures that were joined.
- **Should a last line with no line ending be accepted?** It is, since files written by hand often end so. But a capture that was cut off, or is paused partway through a line, looks the same: `100 1500` cut to `100 15` is a 15-byte packet, and the burst can come out too small with no warning. The alternative is to refuse such a file, or warn of it.

## Rules that must always hold
1. A bucket of the reported depth passes every packet of my trace.
2. A bucket one byte smaller drops at least one, so I never configure more burst than I need.
3. The packets listed are exactly those dropped at one byte less, each with its own time and shortfall.
4. The depth is never below my largest packet.
5. Tokens are counted exactly. Nothing is rounded and nothing overflows, even at a terabit per second over days.
6. A rate or a trace is read as I wrote it, or it's refused. It's never guessed at, rounded or partly skipped.
7. Each file that I name has a trace of its own, and a rate is answered for just the traces that I ask for.

## Other rules
- Traces are named on the command line, and loaded once, at the start. If one can't be read, changes while it's read, has a bad line or has no packets, the program says which and exits with 2. A CSV heading is a bad line unless it starts with `#`.
- A trace's lines end with LF or CR LF. A line with a CR in the middle is a bad one, since a comment could otherwise hide the packets after it.
- A trace's name is its file's name without the folder or extension, or `unnamed` if that's only spaces. If two would be the same, all the traces go by their paths as given, and if two of those would look the same, each gets its number too, as in `2:link.csv`. Giving the same path twice is refused.
- A packet has at least one byte. Packets that share a time arrive in the file's order. In a list, packets are numbered from 1, not counting comments or blank lines.
- Times, rates in bits per second, and a trace's total bytes must each be below 2^64.
- A rate needs a unit, and its case matters, since `Mbps` and `MB/s` differ eightfold. It must come to a whole number of bits per second. Zero is allowed, and needs a burst of the whole trace.
- Every drop is listed, however many there are. After more than 20, the depth is repeated. If the commands are typed, Ctrl-C stops an answer, and a line says that it's incomplete. If they come from a pipe or a file, it ends the program.
- History lasts for one session. Nothing is written to disk.
- There's no prompt if the commands come from a pipe, the terminal is dumb, or the answers go to neither a terminal nor a file, as with `| tee log`. Then a malformed line is reported with its number, the later lines are still answered, and the exit code is 1.
