# Burst Envelope Shell

Sizes a token-bucket policer. Load some arrival traces and type a rate, and it gives the smallest
burst (bucket depth) that passes every packet, and lists the packets that one byte less would drop.
If the burst is fixed, it gives the smallest rate, or shows what a given policer would drop.

Build it with `stet build`, and name one or more traces:

    $ tmp/main traces/uplink.csv traces/voice.txt
    uplink: 7 packets, 9,064 bytes over 20,206 us
    voice: 5 packets, 1,000 bytes over 80,000 us
    Type a rate such as 10 Mbit/s, then a name for just one trace. Or type help.
    rate> 10 Mbit/s uplink
    uplink at 10 Mbit/s needs a burst of 4244 bytes.
    A burst of 4243 bytes drops 1 of 7 packets:
      packet  time (us)  size (bytes)  shortfall (bytes)
           3        205          1500  0.75
    rate> burst 4 kB uplink
    uplink with a burst of 4000 bytes needs a rate of 19.512196 Mbit/s.
    A rate of 19.512195 Mbit/s drops 1 of 7 packets:
      packet  time (us)  size (bytes)  shortfall (bytes)
           3        205          1500  0.000003125
    rate> check 10 Mbit/s 5 KiB uplink
    uplink at 10 Mbit/s with a burst of 5120 bytes passes every packet, with 876 bytes to spare.

- **A trace** has a line for each packet, in time order: its time in whole microseconds and its size
  in bytes, with spaces or a comma between them. `#` starts a comment. The last line needs no line
  ending, so **a capture that was cut off inside its last number is read as it stands:** `100 1500`
  cut to `100 15` is a 15-byte packet, and the burst can come out too small with no warning.
- **A spreadsheet's error** isn't a comment. A line is refused if its first word is `#N/A`,
  `#VALUE!`, `#REF!`, `#DIV/0!`, `#NUM!`, `#NAME?` or `#NULL!`, or if it begins with two or more `#`
  and then a comma. **Any other error value, such as `#WERT!`, is still passed over as a comment,**
  and the burst can come out too small with no warning.
- **A heading,** such as `time_us,bytes`, may be a trace's first line that isn't blank or a comment.
  It's passed over, in any wording or language, and a comma between double quotes or in round or
  square brackets is part of a name. A byte that isn't UTF-8 counts as a letter. **The columns are
  still the time in whole microseconds and then the size in bytes, whatever the heading calls
  them.** A line that looks like a mistyped packet, such as `0,15OO` or `time,1500`, is refused. If
  it's a heading, add a `#`.
- **A heading that has a digit** outside its comment gets a notice on standard error, such as
  `burst: export.csv: line 1 was taken as a heading`. Look at that line: **no rule can always tell a
  heading from a damaged first packet,** such as `O,15OO` or `time size0 1500`, and if it was a
  packet the burst can be too small. A heading with no digit is passed over with no message.
- **A rate** is a number and a unit, such as `2.5 Gbit/s`, `100Mbps` or `1.25 MB/s`. The units are
  `bit/s`, `bps` and `B/s` (bytes), each with an optional `k`, `M`, `G` or `T` (powers of 1000).
- **A size** is a number and a unit too, such as `4 kB` or `1.5KiB`. The units are `B` or `bytes`,
  `kB`, `MB` and `GB` (powers of 1000), and `KiB`, `MiB` and `GiB` (powers of 1024).
- **`burst SIZE`** finds the smallest rate at which that burst passes, and lists what one bit per
  second less would drop. If no rate passes, it says how large the burst has to be.
- **`check RATE SIZE`** runs that policer. It says how many bytes the burst could shrink by, or else
  lists the drops, with their total bytes and the most in a row.
- **A name** may follow a rate or either command. With none, every trace is answered.
- **At the prompt,** Tab completes a command, a unit or a name, and Up and Ctrl-R recall earlier
  lines. A mistake turns red as you type it, and Enter is refused until the line is valid. Ctrl-C
  discards the line or stops a long list. The other commands are `traces`, `help` and `quit`.
- **From a pipe,** it reads the same commands. Ctrl-C ends the program, and if that cuts an answer
  short, a line on standard error says so.

      echo '80 kbit/s' | tmp/main traces/voice.txt

- **To a pipe,** as with `| tee log`, it reads plain lines, with no prompt, history or completion.
  Use `| tee -i log`, which outlives a Ctrl-C that stops a list. A plain `tee` ends at Ctrl-C, and
  so does the session, either then or at the next answer.
- **If an answer can't be written,** the program says why and exits at once with 101, whether the
  command was typed or piped. If its reader has left, as `head` does, it ends quietly with 141.

## What's proved
**The calculation.** These hold for every loaded trace, rate and size, against the policer that
src/policer.stet defines. Its bucket starts full, and a dropped packet takes no tokens.

- The depth for a rate passes the whole trace, and every smaller depth drops a packet.
- The depth is never below the largest packet, and no stretch of the trace has more bytes than the
  rate earns in that time plus the depth.
- The drops that are found are exactly those at one byte less, in order, each with its exact
  shortfall. There's at least one, and none is short by more than a byte.
- The rate that `burst` finds passes the whole trace, and every lower rate drops a packet. The drops
  are exactly those at one bit per second less.
- `burst` only says that no rate passes if none below 2^64 bit/s does. It then gives the smallest
  burst for which some rate passes.
- `check` passes a trace just when the policer does, and its spare bytes are exactly how far the
  burst could shrink. Otherwise its drops, their bytes and the most in a row are the policer's.
- A rate, `burst` and `check` never disagree about whether a policer passes a trace.
- These calculations never round or overflow, can't panic, and always finish.

**Reading traces,** against the format that src/trace_format.stet and src/heading_format.stet
define.

- A loaded trace has exactly its file's packets, in order, and no line of a valid file is refused.
  Both assume that nothing changes the file while it's read. Refusing a file that does change is
  only tested, and goes by its size and modification time.
- A file with one of the spreadsheet's errors that are listed above never loads.
- A heading that's accepted changes nothing: the trace has the same packets as it would without it.
- In a file that loads, a line with a digit outside its comment is either a packet, or the line that
  is picked for the notice. Printing the notice, and printing it for no other line, are only tested.
- A correctly written packet is never taken for a heading. Nor is a line of ASCII that has a digit
  and no letter, such as `0.5,1500`.
- Every file that's named has a trace of its own, and no two traces have the same name. Files with
  different paths are never refused for their names. How a name is made from a path is only tested.

The rest of telling a heading from a mistyped packet is only tested, and can go wrong either way.
A first packet that's damaged until it reads like names, such as `O,15OO`, is passed over with the
notice, or **with no warning if it has no digit left before a `#`.** And some real headings with
digits, such as `1:time,2:bytes`, are refused until you add a `#`.

**Reading commands,** against the numbers and units that src/notation.stet defines.

- An accepted rate or size is exactly its number times its unit, and nothing on its line is ignored.
- A rate, `burst` or `check` is accepted if its amounts are whole numbers of bits per second and of
  bytes, below 2^64, and it has either no name or a loaded one. Any other line is refused, unless
  it's blank, `traces`, `help` or `quit`.
- The command that's answered is the one on the line that was just read, and no valid line is passed
  over for the next. A rate, `burst` or `check` gets one report for the trace with exactly that
  name, or for each trace if there's no name, and for no other.

**The report,** against the lines that src/report_format.stet defines.

- Its lines give the trace's name, and exactly the rate, burst and counts that were typed or found.
  Then there's a row for each drop, in order, with its packet's number, time and size and its exact
  shortfall. None is left out unless the report is stopped.
- That proof ends where a line is handed over to be printed.
- Once a write of an answer has failed, no further command is read.

## What's only tested
- Getting a command's line from the terminal or a pipe, and putting a report's lines on the screen.
- That a session goes on until `quit` or the end of its input.
- The prompt: history, completion, marking a mistake and refusing Enter.
- Ctrl-C, and the line that says that an answer is incomplete.
- The message and the exit code when an answer can't be written, and the terminal's state then.
- The columns' headings and widths, the choice of unit for a printed rate, the order of the reports,
  and repeating the answer after a long list.
- The commands `traces`, `help` and `quit`, and errors' wording, line numbers and exit codes.

Two tests check the program from its files to its output, each against a separate policer. One runs
generated sessions, and the other a million packets over more than three days, at rates up to a
terabit per second. A third runs `burst` and `check` on five million packets, with a time limit.

## What's checked at run time
A trace's order and the ranges of its numbers are checked as it's loaded. Three things that only a
bug could break are checked on every call, and would stop the program: that a trace which is sized or
described has a packet, that a line which the prompt accepted is valid, and that the word being
completed is at the end of its line.
