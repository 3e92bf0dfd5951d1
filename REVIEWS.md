# Reviews

## 2027-01-07, at cfa1ed3

### What I tried
- 1,500 answers to a rate, `burst` and `check` on random traces, against a separate policer that
  uses exact fractions. They had ties, numbers up to 2^64 - 1, headings, byte-order marks and CR LF.
  All agreed.
- About 150 first lines: headings in several languages and encodings, and damaged packets.
- Files that were cut short, added to or replaced while loading, linked, piped, named twice or oddly
  named, and the program's own output as a trace and as commands. A full disk and closed streams.
- Ten million packets over three days (under 3 s an answer), 5,000 traces, and a 30 MB heading.
- The prompt on a terminal: completion, history, pasting, typing ahead and odd characters. Ctrl-C at
  four moments of a long answer, with the output on the terminal, in a file and through `tee`.

### Bugs
I found two. Each refuses a file that should load, and neither gives a wrong number.

1. **A heading that has a digit is refused if it's in a script such as Chinese or Cyrillic, and
   isn't UTF-8.**
   - Input: `列1,列2` ("Column1,Column2") in GBK, as a Chinese spreadsheet may save it.

         printf '\xc1\xd01,\xc1\xd02\n0,1500\n100,1500\n205,1500\n' > export.csv
         echo '10 Mbit/s' | tmp/main export.csv

   - Right answer: "export at 10 Mbit/s needs a burst of 4244 bytes." NOTES.md says that a heading
     "needn't be UTF-8", that a name has a letter before any digit, and that letters "may be of any
     language". The same heading loads in UTF-8, and a GBK heading with no digit loads too.
   - What it did: "line 1: the time must be a whole number of microseconds, below 2^64", and exit
     code 2. So did `列1,列2` in Shift-JIS, `时间1,字节2` in GBK, `Столбец1,Столбец2` in Windows-1251
     and `Στήλη1,Στήλη2` in Windows-1253.

2. **A heading is refused if a column's name has a comma and then a number, even inside quotes or
   brackets.**
   - Input: the same three packets, under `"Time (µs since Jan 1, 1970)","Length"`.
   - Right answer: 4244 bytes again. The ticket says that a heading "may have quotes, brackets,
     digits and letters", and README.md that it's passed over "in any wording" unless it looks like a
     mistyped packet. This has two worded columns, and looks nothing like one. NOTES.md's rule for
     cutting a line into columns does describe the refusal, but its open question only asks about
     headings that resemble packets.
   - What it did: "line 1: expected a time in microseconds and a size in bytes", and exit code 2. So
     did `"Time (us)","Bytes (ports 1,2)"` and `time_us,bytes[0,1]`.

### For the owner to decide
These follow README.md or NOTES.md, but could hurt. In the first four, the burst is too small, with
no warning and exit code 0. Bursts are at 10 Mbit/s, where the three packets above need 4244 bytes.

1. **A first packet can be lost as a heading** (NOTES.md's open question). With `O,15OO` or
   `t=0,len=1500` in place of the first packet, the answer is 2869 bytes. It's the same if a heading
   lacks its line ending and runs into an intact packet, as in `time size0 1500`, with spaces or
   tabs. With commas, `time,size0,1500` is refused. Should a passed-over line with a digit be shown?
2. **A spreadsheet's error in the time column reads as a comment,** on any line. With `#N/A,1500` in
   place of the second packet, the answer is 2744 bytes. `#VALUE!,1500` and `########,1500` are
   skipped too. Should such a row be refused, now that spreadsheets' exports load as they are?
3. **A heading that contradicts the columns is ignored,** as the ticket asks. Under `bytes,time_us`,
   the rows `1500,1`, `1500,100` and `1500,205` give 306 bytes. Times under `time_ms,size` are read
   as microseconds, which makes the burst too large.
4. **A capture that's cut off inside its last number loads.** `0 1500` and `100 15` give 1500 bytes,
   where the whole file, ending in `100 1500`, needs 2875.
5. **Headings that number their columns first need a `#`** (the open question's price). Besides
   `1st,2nd`, that's `1:time,2:bytes`, `[1] time,[2] size` and `1. Zeit,2. Größe`. The error doesn't
   mention headings or `#`.

## 2027-01-07, second review, at f999717

### What I tried
I looked where the review above didn't. The code hasn't changed since, so its two bugs stand.

- A 6 GB trace of 280 million packets over three days, with times since 1970. It loaded in 18 s and
  took 4.4 GB of memory. A rate took 7 s and agreed with a separate calculation. `burst` took 43 s.
- 150,000 random keys and words in 300 sessions, with the window resized down to one column. None
  crashed or hung. Tab on 20 odd names (emoji, right-to-left, invisible characters, not UTF-8).
- Ctrl-Z and `fg`, Ctrl-C held down, four signals at the prompt, and a window closed while idle and
  while busy. The terminal was restored after each signal.
- Scripts: 200,000 piped rates, Ctrl-C amid thousands of short answers, sockets, non-blocking pipes,
  and commands with a byte-order mark and CR LF.
- What a typed session does next, once its `tee` has gone or its file can't grow.
- Exports in UTF-16, and with quoted numbers, empty rows or a heading of two lines. All are refused.
  A trace that's renamed, linked or given new permissions while it loads isn't.

### Bugs
I found no new ones.

### For the owner to decide
In the first three, steady.csv is made by `seq 0 1000 499999000 | sed 's/$/,1500/'`, and `1 Gbit/s`
lists 500,000 drops.

1. **With `| tee log`, the session doesn't outlive Ctrl-C.** NOTES.md says that "the session goes
   on". Type `1 Gbit/s` and press Ctrl-C during the list, which also ends `tee`. The next two
   commands are read and get no answer or message, and the third ends the program (141). That's a
   closed pipe, so I don't count it as a bug, but it looks like a hang. With `tee -i` all is well.
   Should README.md suggest that, or the program end at once?
2. **With `2>&1 | tee log`, no line says that an answer is incomplete,** despite rule 10. After the
   same Ctrl-C, the screen and the log just stop, perhaps inside a row, since standard error went to
   `tee` too. Piped commands lose the line as well. Without `2>&1` it reaches the screen, but not
   the log. `tee -i` puts it in both for typed commands.
3. **If typed answers go to a file that can't grow, nothing says so until `quit`.** With `> answers`
   and a limit of 1 KiB on files, `1 Gbit/s` was cut off inside row 20, and the prompt came back as
   usual. Every later answer was lost, even once the limit was lifted. Only at `quit` came "The
   program couldn't write its standard output." and exit code 101. Piped commands stop at once.
4. **The heading `0,1` is read as a packet.** pandas writes it for unnamed columns. Above the three
   packets of the first review, it gives 4245 bytes for 4244, and the drop is packet 4 for 3. The
   ticket requires this, since such a file loaded before. Should README.md warn of it?
5. **A UTF-16 trace with CR LF gets a misleading error:** "line 1: a line must end with LF or CR LF,
   and not with CR alone". Windows tools often save text that way. Should it name the encoding?
6. **Two ways of starting give no prompt, and NOTES.md lists neither.** With `> answers 2>&1`, typed
   commands are read as plain lines, and their errors go only to the file. And
   `cat link.csv | tmp/main /dev/stdin` on a terminal prints nothing, and exits with 0.
