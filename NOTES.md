# Notes

## Open questions
SPEC.md is silent on these. Each says what the program does for now.

- **Is the bucket full when the trace starts?** Yes. If it began empty, no depth could pass the first packet.
- **Does a dropped packet use up tokens?** No, as in a real policer. So one drop can let the packets after it through, and those aren't listed.
- **What if a timestamp is earlier than the one before it?** The trace is refused, with the line's number. Sorting it could hide a clock that wrapped, or two captures that were joined.

## Rules that must always hold
1. A bucket of the reported depth passes every packet of my trace.
2. A bucket one byte smaller drops at least one, so I never configure more burst than I need.
3. The packets listed are exactly those dropped at one byte less, each with its own time and shortfall.
4. The depth is never below my largest packet.
5. Tokens are counted exactly. Nothing is rounded and nothing overflows, even at a terabit per second over days.
6. A rate or a trace is read as I wrote it, or it's refused. It's never guessed at, rounded or partly skipped.
