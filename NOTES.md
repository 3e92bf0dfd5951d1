# Notes

## Open questions
None.

## Rules that must always hold
1. A bucket of the reported depth passes every packet of my trace.
2. A bucket one byte smaller drops at least one, so I never configure more burst than I need.
3. The packets listed are exactly those dropped at one byte less, each with its own time and shortfall.
4. The depth is never below my largest packet.
5. Tokens are counted exactly. Nothing is rounded and nothing overflows, even at a terabit per second over days.
6. A rate, a size or a trace is read as I wrote it, or it's refused. It's never guessed at, rounded or partly skipped. So a first line that looks like a mistyped packet isn't taken for a heading.
7. Each file that I name has a trace of its own, and a command is answered for just the traces that I ask for.
8. The rate that `burst` reports passes my whole trace with my burst, and one bit per second less fails it. It says that no rate passes only when none does.
9. `burst` and `check` list and count exactly the packets that the policer drops, and never contradict each other or the answer to a plain rate.
10. When Ctrl-C cuts an answer short, a line says that it's incomplete.
11. A trace with a heading gets the same answers as that trace without it.
12. A line that's a packet is never taken for a heading, so a trace with no heading keeps all its packets.
13. A line with a digit is never passed over without my being told, unless its digits are in a comment.
14. Once an answer can't be written, the program takes no further command.

## Other rules
- The bucket is full when a trace starts, and a dropped packet takes no tokens. So one drop can let the packets after it through.
- A trace with a time that's earlier than the one before it is refused, with the line's number.
- Traces are named on the command line, and loaded once, at the start. If one can't be read, changes while it's read, has a bad line or has no packets, the program says which and exits with 2.
- Each file may have one heading, on its first line that isn't blank or a comment. It counts in an error's line number. It needn't be UTF-8, and a `#` starts a comment there too.
- That line is a heading if it has no digit. If it has one, it's cut into columns at its commas, or at its first space if there are none. It's then a bad line, and not a heading, if a column is a number (it has a digit and no letter), if its first two words are numbers, or if no column is a name. A name has a letter before any digit, as in `t0`, or two words with letters, as in `1st_seen`. Letters and digits may be of any language.
- A line that fails that test gets a second one, in which a comma between double quotes, or in round or square brackets, is part of a name. Brackets nest, either kind closes the other, and those in quotes don't count. A comma needs a closing quote or bracket after it.
- In both tests, a byte that isn't UTF-8 counts as a letter. A line that passes if such bytes are signs is a heading too, so that none which used to load is refused.
- A digit of any language gets a heading its notice, which comes once the whole file has been read. So a file that has no packets gets it too, but one that has a bad line gets only the error.
- Only a line that could be the file's heading gets the advice to put a `#` in front, and not if it's refused for a CR or a spreadsheet's error.
- Spaces before a spreadsheet's error don't make it a comment. Its word ends at a comma, a space, a tab or the end of the line, and its case matters.
- A trace's lines end with LF or CR LF. A line with a CR in the middle is a bad one, since a comment could otherwise hide the packets after it.
- A trace's name is its file's name without the folder or extension, or `unnamed` if that's only spaces. If two would be the same, all the traces go by their paths as given, and if two of those would look the same, each gets its number too, as in `2:link.csv`. Giving the same path twice is refused.
- A packet has at least one byte. Packets that share a time arrive in the file's order. In a list, packets are numbered from 1, not counting a heading, comments or blank lines.
- Times, rates in bits per second, and a trace's total bytes must each be below 2^64.
- A rate needs a unit, and its case matters, since `Mbps` and `MB/s` differ eightfold. It must come to a whole number of bits per second. Zero is allowed, and needs a burst of the whole trace.
- A size needs a unit too, and its case matters. It must come to a whole number of bytes below 2^64. Zero is allowed.
- If the rate that `burst` finds is 0 bit/s, it lists no drops. If no rate below 2^64 passes, it only gives the smallest burst that passes at some such rate.
- Every drop is listed, however many there are. After more than 20, the answer is repeated: its first line, or for `check` its first two. Drops don't change the exit code.
- A count of one is singular, and no line of `help` is over 80 columns. A trace may be named `burst` or `check`.
- If the commands are typed, Ctrl-C stops an answer and the session goes on, so long as its answers can still be written. If they come from a pipe or a file, it ends the program as a failure, and the line that says that an answer is incomplete goes to standard error. A program that was started with Ctrl-C ignored, as a script's background job is, goes on ignoring it with piped commands.
- If typed commands are answered into a pipe, that line goes to standard error too, since Ctrl-C also ends a program such as `tee`.
- If Ctrl-C cuts a typed answer short and the line that says so can't be written, it goes to standard error, and the program ends as it does for any answer that can't be written.
- History lasts for one session. Nothing is written to disk.
- There's no prompt if the commands come from a pipe, the terminal is dumb, or the answers go to neither a terminal nor a file, as with `| tee log`. Then a malformed line is reported with its number, the later lines are still answered, and the exit code is 1.
