# Notes

## Rules that must always hold
1. A bucket of the reported depth passes every packet of my trace, so it's never below my largest packet. One byte less drops at least one, so I never configure more burst than I need.
2. The rate that `burst` reports passes my whole trace with my burst, and one bit per second less fails it. It says that no rate passes only when none does.
3. Every answer lists and counts exactly the packets that its policer drops, each with its own time and shortfall. A plain rate, `burst` and `check` never contradict each other.
4. Tokens are counted exactly. Nothing is rounded and nothing overflows, even at a terabit per second over days.
5. A rate, a size or a trace is read as I wrote it, or it's refused. It's never guessed at, rounded or partly skipped. So neither a packet nor a line that looks like a mistyped one is taken for a heading, and I'm told of any line that's passed over with a digit outside its comment.
6. A trace with a heading gets the same answers as that trace without it.
7. Each file that I name has a trace of its own, and a command is answered for just the traces that I ask for.
8. When Ctrl-C cuts an answer short, a line says that it's incomplete.
9. Once an answer can't be written, the program takes no further command.

## Other rules

### Traces
- Traces are loaded once, at the start. If one can't be read, changes while it's read, has a bad line or has no packets, the program says which and exits with 2. A time that's earlier than the one before it makes a bad line. An error's line number counts every line, even a heading.
- A packet has at least one byte. Packets that share a time arrive in the file's order.
- A trace's lines end with LF or CR LF. A line with a CR in the middle is a bad one, since a comment could otherwise hide the packets after it.
- Spaces before a spreadsheet's error don't make it a comment. Its word ends at a comma, a space, a tab or the end of the line, and its case matters.
- A trace's name is its file's name without the folder or extension, or `unnamed` if that's only spaces. It may be `burst` or `check`. If two would be the same, all the traces go by their paths as given, and if two of those would look the same, each gets its number too, as in `2:link.csv`. Giving the same path twice is refused.

### Headings
- A file's first line that isn't blank or a comment is a heading if, apart from its own comment, it has no digit, or there's a way to read it as named columns. Letters and digits may be of any language.
  - Its columns end at its commas, or at its first space or tab if there are none. They're named if one is a name, none is a number, and the line's first two words aren't both numbers.
  - A number has a digit and no letter. A name has a letter before any digit, as in `t0`, or two words with letters, as in `1st_seen`.
  - The bytes that aren't UTF-8 may be read all as letters, or all as signs.
  - The commas between double quotes or in round or square brackets may be read all as parts of names, or all as ends of columns. Brackets nest, either kind closes the other, and those in quotes don't count. Such a comma needs a closing quote or bracket after it.
- A heading's notice comes once the whole file has been read. So a file that has no packets gets it too, but one that has a bad line gets only the error.
- Only a line that could be the file's heading gets the advice to put a `#` in front, and not if it's refused for a CR or a spreadsheet's error.

### Commands and answers
- A rate or a size needs its unit, whose case matters, since `Mbps` and `MB/s` differ eightfold. Either may be zero. A rate of zero needs a burst of the whole trace.
- If the rate that `burst` finds is 0 bit/s, or if no rate passes, it lists no drops.
- Every drop is listed, however many there are. Packets are numbered from 1, not counting a heading, comments or blank lines. After more than 20 drops, the answer is repeated: its first line, or for `check` its first two. Drops don't change the exit code.
- A count of one is singular, and no line of `help` is over 80 columns.

### Sessions
- History lasts for one session. Nothing is written to disk.
- There's no prompt if the commands come from a pipe, the terminal is dumb, or the answers go to neither a terminal nor a file. Then a malformed line is reported with its number, the later lines are still answered, and the exit code is 1.
- What Ctrl-C does to an answer depends on where the commands come from. If they're typed, the session goes on, and the line that says that the answer is incomplete follows its rows. That line also goes to standard error if the answers go into a pipe, since Ctrl-C ends a program such as `tee`, or if they can't be written, which ends the program as usual. If the commands come from a pipe or a file, the line goes only to standard error, and the program ends as a failure, unless it was started with Ctrl-C ignored, as a script's background job is.
