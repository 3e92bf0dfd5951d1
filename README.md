# Burst Envelope Shell

This program helps a network engineer to size a token-bucket policer. You give it a trace of the
packets that arrived on a link, and a rate. It finds the smallest burst (the bucket's depth) that
passes every packet, and lists the packets that one byte less would drop. If your burst is fixed, it
can find the smallest rate instead, or show what a given policer would drop.

## Finding the burst for a rate
Run `stet build` in this folder, which writes the program to tmp/main. Then ask it about one of the
sample traces:

    $ echo '10 Mbit/s' | tmp/main traces/uplink.csv
    uplink at 10 Mbit/s needs a burst of 4244 bytes.
    A burst of 4243 bytes drops 1 of 7 packets:
      packet  time (us)  size (bytes)  shortfall (bytes)
           3        205          1500  0.75

So a policer at 10 Mbit/s passes this trace if its burst is 4244 bytes. With one byte less, the
third packet would find the bucket three quarters of a byte short. Before you rely on an answer for
a trace of your own, read [Limits](#limits).

To ask one question after another, leave out the `echo`, and type them at the prompt:

    $ tmp/main traces/uplink.csv traces/voice.txt
    uplink: 7 packets, 9,064 bytes over 20,206 us
    voice: 5 packets, 1,000 bytes over 80,000 us
    Type a rate such as 10 Mbit/s, then a name for just one trace. Or type help.
    rate> burst 4 kB uplink
    uplink with a burst of 4000 bytes needs a rate of 19.512196 Mbit/s.
    A rate of 19.512195 Mbit/s drops 1 of 7 packets:
      packet  time (us)  size (bytes)  shortfall (bytes)
           3        205          1500  0.000003125
    rate> check 10 Mbit/s 5 KiB uplink
    uplink at 10 Mbit/s with a burst of 5120 bytes passes every packet, with 876 bytes to spare.
    rate> quit

Tab completes a command, a unit or a name, and Up and Ctrl-R recall earlier lines. A mistake turns
red as you type it, and Enter is refused until the line is valid. Ctrl-C discards the line, or stops
a long list.

## Commands
- A rate by itself finds the smallest burst for that rate.
- `burst SIZE` finds the smallest rate at which that burst passes, and lists what one bit per second
  less would drop. If no rate passes, it says how large the burst has to be.
- `check RATE SIZE` runs that policer. It says how many bytes the burst could shrink by, or else
  lists the drops, with their total bytes and the most in a row.
- `traces` lists the traces, `help` lists the commands, and `quit` leaves.

The first three are answered for every trace, unless you add a trace's name.

A rate is a number and a unit, such as `2.5 Gbit/s`, `100Mbps` or `1.25 MB/s`. The units are
`bit/s`, `bps` and `B/s` (bytes), each with an optional `k`, `M`, `G` or `T` (powers of 1000).

A size is a number and a unit too, such as `4 kB` or `1.5KiB`. The units are `B` or `bytes`, `kB`,
`MB` and `GB` (powers of 1000), and `KiB`, `MiB` and `GiB` (powers of 1024).

## Traces
A trace is a text file with a line for each packet, in time order. The line has the packet's time in
whole microseconds and then its size in bytes, with spaces or a comma between them.

    time_us,bytes
    0,1500
    100,1500  # A comment starts with a #.

The first line that isn't blank or a comment may be a heading, in any wording or language. It's
passed over. If it has a digit outside its comment, it might be a damaged packet, so it gets a
notice on standard error, such as `burst: export.csv: line 1 was taken as a heading`. A line that
looks like a mistyped packet, such as `0,15OO` or `time,1500`, is refused.

A spreadsheet's error isn't a comment. A line is refused if its first word is `#N/A`, `#VALUE!`,
`#REF!`, `#DIV/0!`, `#NUM!`, `#NAME?` or `#NULL!`, or if it begins with two or more `#` and then a
comma.

## Pipes and files
The program reads the same commands from a pipe or a file. Ctrl-C then ends it, and if that cuts an
answer short, a line on standard error says so.

To keep a log of a typed session, add `| tee -i log`. The program then reads plain lines, with no
prompt, history or completion.

If an answer can't be written, the program says why and exits at once with 101. If its reader has
left, as `head` does, it ends quietly with 141.

## Limits
**These can make a burst too small.**
- A capture that was cut off inside its last number is read as it stands, with no warning, since the
  last line needs no line ending. So `100 1500` cut to `100 15` is a 15-byte packet.
- A row that starts with a spreadsheet's error which isn't listed above, such as `#WERT!`, is passed
  over as a comment, with no warning.
- A quoted `"#N/A",1500` as the first line is passed over with no message.
- No rule can always tell a heading from a damaged first packet, such as `O,15OO` or
  `time size0 1500`. So when you get the notice, look at that line. A packet that has no digit left
  before a `#` is passed over with no warning.
- The columns are always the time in microseconds and then the size in bytes, whatever a heading
  calls them.

**Some other traces are misread or refused.**
- The heading `0,1`, which pandas writes, is read as a packet.
- Some real headings with digits, such as `1:time,2:bytes`, are refused until you put a `#` in
  front.
- A UTF-16 trace is refused, and the error may blame its line endings.

**Numbers have to be whole, and fit in 64 bits.**
- A rate has to come to a whole number of bits per second, and a size to a whole number of bytes.
- Those, a packet's time and a trace's total bytes must each be below 2^64.

**Some redirections work poorly.**
- A `tee` without `-i` ends at Ctrl-C, and so does the session, either then or at the next answer.
- With `2>&1 | tee log`, Ctrl-C loses the line that says that the answer is incomplete. With
  `2>&1 | tee -i log`, a typed session shows it twice.
- There's no prompt with `> file 2>&1`.
- A trace that's piped to /dev/stdin leaves no way to give commands.

## What's proved
**The calculations** are proved for every loaded trace, rate and size, against the policer that
src/policer.stet defines. Its bucket starts full, and a dropped packet takes no tokens.

- The depth for a rate passes the whole trace, and every smaller depth drops a packet.
- The depth is never below the largest packet, and no stretch of the trace has more bytes than the
  rate earns in that time plus the depth.
- The drops that are found are exactly those at one byte less, in order, each with its exact
  shortfall. There's at least one, and none is short by more than a byte.
- The rate that `burst` finds passes the whole trace, and every lower rate drops a packet. The drops
  are exactly those at one bit per second less.
- `burst` only says that no rate passes if none below 2^64 bit/s does. It then gives the smallest
  burst for which some rate passes.
- `check` passes a trace just when the policer does, and its spare bytes are exactly how far the
  burst could shrink. Otherwise its drops, their bytes and the most in a row are the policer's.
- A rate, `burst` and `check` never disagree about whether a policer passes a trace.
- These calculations never round or overflow, can't panic, and always finish.

**Reading a trace** is proved against the format that src/trace_format.stet and
src/heading_format.stet define.

- A loaded trace has exactly its file's packets, in order, and no line of a valid file is refused.
  Both assume that nothing changes the file while it's read. Refusing a file that does change is
  only tested, and goes by its size and modification time.
- A file with one of the spreadsheet's errors that are listed above never loads.
- A heading that's accepted changes nothing: the trace has the same packets as it would without it.
- In a file that loads, a line with a digit outside its comment is either a packet, or the line that
  is picked for the notice. Printing the notice, and printing it for no other line, are only tested.
- A correctly written packet is never taken for a heading. Nor is a line of ASCII that has a digit
  and no letter, such as `0.5,1500`.
- Every file that's named has a trace of its own, and no two traces have the same name. Files with
  different paths are never refused for their names. How a name is made from a path is only tested.

**Reading a command** is proved against the numbers and units that src/notation.stet defines.

- An accepted rate or size is exactly its number times its unit, and nothing on its line is ignored.
- A rate, `burst` or `check` is accepted if its amounts are whole numbers of bits per second and of
  bytes, below 2^64, and it has either no name or a loaded one. Any other line is refused, unless
  it's blank, `traces`, `help` or `quit`.
- The command that's answered is the one on the line that was just read, and no valid line is passed
  over for the next. A rate, `burst` or `check` gets one report for the trace with exactly that
  name, or for each trace if there's no name, and for no other.

**The report** is proved against the lines that src/report_format.stet defines.

- Its lines give the trace's name, and exactly the rate, burst and counts that were typed or found.
  Then there's a row for each drop, in order, with its packet's number, time and size and its exact
  shortfall. None is left out unless the report is stopped.
- That proof ends where a line is handed over to be printed.
- Once a write of an answer has failed, no further command is read.

## What's only tested
- Telling a heading from a mistyped packet is only tested, beyond what's said above. It can go wrong
  either way, as [Limits](#limits) says.
- Tests alone show that a command's line is read from the terminal or a pipe, that a report's lines
  reach the screen, and that a session goes on until `quit` or the end of its input.
- The prompt's history and completion are only tested, as are marking a mistake and refusing Enter.
- So are Ctrl-C and the line that says that an answer is incomplete, and the message, the exit code
  and the terminal's state when an answer can't be written.
- In a report, tests cover the columns' headings and widths, the choice of unit for a printed rate,
  the order of the traces, and repeating the answer after a long list.
- The commands `traces`, `help` and `quit` are only tested, as are the wording, line numbers and
  exit codes of errors.

Two tests check the program from its files to its output, each against a separate policer. One runs
generated sessions, and the other a million packets over more than three days, at rates up to a
terabit per second. A third runs `burst` and `check` on five million packets, with a time limit.

## What's checked at run time
A trace's order and the ranges of its numbers are checked as it's loaded. Three things that only a
bug could break are checked on every call, and would stop the program: that a trace which is sized
or described has a packet, that a line which the prompt accepted is valid, and that the word being
completed is at the end of its line.
