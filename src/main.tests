// These tests run the real main on a simulated machine.
import decimal
import sim
import extra/tui
import server/scenarios {
  CommandResult, HostProcess, becomes_true, run_command, start_command, write_file,
}

const uplink: [u8] = embed "../traces/uplink.csv"
const voice: [u8] = embed "../traces/voice.txt"

// Runs the scene on a machine that has the two samples in traces/. A test writes any other file.
fn with_samples(scene: fn()) {
  scenarios.run(
    main,
    autostart: false,
    files: [("uplink.csv", uplink), ("voice.txt", voice)],
    scene,
  )
}

test "each trace is described" with scenarios {
  with_samples(() => {
    write_file("crlf.txt", "# time size\r\n0 200\r\n20000 200")
    expect run_command("uplink.csv crlf.txt", input: "traces") == CommandResult {
      stdout: "uplink: 7 packets, 9,064 bytes over 20,206 us\ncrlf: 2 packets, 400 bytes over 20,000 us\n",
    }
  })
}

fn expect_refused(arguments: Str, message: Str) {
  expect run_command(arguments) == CommandResult { exit_code: 2, stderr: "burst: {message}\n" }
}

test "a trace that can't be loaded stops the program" with scenarios {
  with_samples(() => {
    write_file("empty.txt", "# time size\n")
    write_file("unsorted.txt", "# time size\n5 64\n4 64\n")
    expect_refused("uplink.csv missing", "missing: no such file or folder")
    expect_refused("empty.txt", "empty.txt: there are no packets")
    expect_refused(
      "unsorted.txt",
      "unsorted.txt: line 3: the time is earlier than the previous packet's",
    )
    expect_refused("uplink.csv uplink.csv", "two traces have the same name")
    expect run_command("").exit_code == 2
  })
}

// Sizes the trace, and rewrites its file just before the program's file operation of this number.
fn run_during_change(before: Str, after: Str, operation: Int) -> CommandResult {
  write_file("live.csv", before)
  (ran, change) = sim.pause_at_file_operation(
    operation,
    1m,
    () => run_command("live.csv", input: "0 bps"),
    _ => write_file("live.csv", after),
  )

  if operation == last_operation { expect change is none }  // So no operation is left out.
  ran
}

const last_operation = 10

test "a trace that's overwritten as it's loaded isn't a mix of the old and the new" with scenarios {
  with_samples(() => {
    (before, after) = ("0 100\n".repeat(1000), "0 900\n".repeat(1000))
    ran = run_during_change(before, after, each(1..=last_operation))
    expect ran.exit_code == 2
      or depth_lines(ran) == ["live at 0 bit/s needs a burst of 100000 bytes."]
      or depth_lines(ran) == ["live at 0 bit/s needs a burst of 900000 bytes."]
  })
}

// A capture that has written this many bytes of its packets, so it may end inside a number.
data Capture { packet_size: u16, written: CaptureSize }
type CaptureSize = Int where 0 <= it <= 20_000

fn Capture.contents(self) -> Text { "0 {Int(@packet_size) + 1}\n".repeat(5000)[..@written] }

test "a trace that changes as it's loaded is refused, or sized as it ends up" (
  before: Capture,
  after: Capture,
  is_appended: Bool,
) with scenarios {
  contents = before.contents()
  changed = if is_appended { "{contents}0\n{after.contents()}" } else { after.contents() }
  with_samples(() => {
    for operation in 1..=last_operation {
      ran = run_during_change(contents, changed, operation)
      is_refused = ran.exit_code == 2 and ran.stdout.is_empty()
      expect is_refused or ran == run_command("live.csv", input: "0 bps")
    }
  })
}

const uplink_report = """
  uplink at 10 Mbit/s needs a burst of 4244 bytes.
  A burst of 4243 bytes drops 1 of 7 packets:
    packet  time (us)  size (bytes)  shortfall (bytes)
         3        205          1500  0.75

  """

const voice_report = """
  voice at 10 Mbit/s needs a burst of 200 bytes.
  A burst of 199 bytes drops 5 of 5 packets:
    packet  time (us)  size (bytes)  shortfall (bytes)
         1          0           200  1
         2      20000           200  1
         3      59000           200  1
         4      60000           200  1
         5      80000           200  1

  """

fn run_lines(input: [u8]) -> CommandResult { run_command("uplink.csv voice.txt", input: input) }

test "a rate is answered for every trace, or for the one that's named" with scenarios {
  with_samples(() => {
    expect run_lines("10 Mbit/s\n") == CommandResult { stdout: uplink_report + voice_report }
    expect run_lines("1.25MB/s voice\n\n10Mbps uplink")
      == CommandResult { stdout: voice_report + uplink_report }
  })
}

fn depth_lines(ran: CommandResult) -> List<Text> {
  ran.stdout.lines().filter(line => line.contains(" needs ")).map(line => copy line)
}

test "a name picks only its own trace, however like it the others are" with scenarios {
  (name, depth) = each(("up", 64), ("UP", 65), ("link", 66), ("uplink", 9064))
  with_samples(() => {
    write_file("up.csv", "0,64\n")
    write_file("UP.csv", "0,65\n")
    write_file("link.csv", "0,66\n")
    ran = run_command("up.csv uplink.csv UP.csv link.csv", input: "0 bps {name}\n")
    expect depth_lines(ran) == ["{name} at 0 bit/s needs a burst of {depth} bytes."]
  })
}

test "no trace is lost to another with the same file name" with scenarios {
  with_samples(() => {
    write_file("up.csv", "0,64\n")
    write_file("link.csv", "0,66\n")
    write_file("mon/link.csv", "0,67\n")
    write_file("tue/link.csv", "0,68\n")
    ran = run_command("mon/link.csv tue/link.csv up.csv", input: "0 bps\n1 bps tue/link.csv\n")
    expect depth_lines(ran) == [
      "mon/link.csv at 0 bit/s needs a burst of 67 bytes.",
      "tue/link.csv at 0 bit/s needs a burst of 68 bytes.",
      "up.csv at 0 bit/s needs a burst of 64 bytes.",
      "tue/link.csv at 1 bit/s needs a burst of 68 bytes.",
    ]
    expect_refused("link.csv up.csv link.csv", "two traces have the same name")
  })
}

test "a malformed line is reported, and the rest are answered" with scenarios {
  with_samples(() => {
    expect run_lines(concat(["10\n", [0xff], "\n10 Mbit/s voice\n"])) == CommandResult {
      exit_code: 1,
      stdout: voice_report,
      stderr: "burst: line 1: the rate needs a unit, such as Mbit/s\n"
        + "burst: line 2: a rate starts with a number, such as 10 or 2.5\n",
    }
  })
}

test "nothing is answered after quit" with scenarios {
  with_samples(() => {
    expect run_lines("quit\n10 Mbit/s\n") == CommandResult {}
    expect run_lines("help\n").stdout.starts_with("10 Mbit/s ")
  })
}

const table_top = "packet time (us) size (bytes) shortfall (bytes)"

// Returns the lines of a session that succeeds, with single spaces.
fn answers(input: Str, files: Str = "uplink.csv voice.txt", notices: Str = "") -> List<Text> {
  ran = run_command(files, input: input)
  expect (ran.exit_code, ran.stderr) == (0, notices)
  ran.stdout.lines().map(line => line.words().list().join(" "))
}

test "burst finds the rate, and a plain rate agrees" with scenarios {
  with_samples(() => {
    expect answers("burst 4 kB uplink") == [
      "uplink with a burst of 4000 bytes needs a rate of 19.512196 Mbit/s.",
      "A rate of 19.512195 Mbit/s drops 1 of 7 packets:",
      table_top,
      "3 205 1500 0.000003125",
    ]
    expect answers("19.512196 Mbit/s uplink")[0].ends_with("needs a burst of 4000 bytes.")
    expect answers("19.512195 Mbit/s uplink")[0].ends_with("needs a burst of 4001 bytes.")
  })
}

test "a burst may pass at no rate, or at any" with scenarios {
  with_samples(() => {
    expect answers("burst 1000 bytes") == [
      "uplink with a burst of 1000 bytes drops packets at every rate. It needs at least 1500 bytes.",
      "voice with a burst of 1000 bytes needs a rate of 0 bit/s.",
    ]
  })
}

test "a burst has to hold the packets that arrive together" with scenarios {
  with_samples(() => {
    write_file("pair.txt", "0 1000\n0 1000\n10 500\n")
    expect answers("burst 1.5kB\nburst 2 kB", "pair.txt") == [
      "pair with a burst of 1500 bytes drops packets at every rate. It needs at least 2000 bytes.",
      "pair with a burst of 2000 bytes needs a rate of 400 Mbit/s.",
      "A rate of 399.999999 Mbit/s drops 1 of 3 packets:",
      table_top,
      "3 10 500 0.00000125",
    ]
  })
}

test "over days, one bit per second is many bytes" with scenarios {
  with_samples(() => {
    write_file("slow.txt", "0 100000\n259200000000 100000\n")
    expect answers("burst 100 kB", "slow.txt") == [
      "slow with a burst of 100000 bytes needs a rate of 4 bit/s.",
      "A rate of 3 bit/s drops 1 of 2 packets:",
      table_top,
      "2 259200000000 100000 2800",
    ]
  })
}

test "check lists and counts what a policer drops" with scenarios {
  with_samples(() => {
    expect answers("check 10 Mbit/s 1.5 KiB uplink") == [
      "uplink at 10 Mbit/s with a burst of 1536 bytes drops 4 of 7 packets.",
      "That's 6000 of 9064 bytes, and at most 2 packets in a row.",
      table_top,
      "2 100 1500 1339",
      "3 205 1500 1207.75",
      "6 20101 1500 1337.75",
      "7 20206 1500 1206.5",
    ]
  })
}

test "check says how far the burst could shrink" with scenarios {
  with_samples(() => {
    expect answers("check 10Mbps 5KiB uplink") == [
      "uplink at 10 Mbit/s with a burst of 5120 bytes passes every packet, with 876 bytes to spare.",
    ]
    expect answers("check 10 Mbit/s 4244 B uplink") == [
      "uplink at 10 Mbit/s with a burst of 4244 bytes passes every packet, with 0 bytes to spare.",
    ]
    expect answers("check 10 Mbit/s 4243 B uplink") == [
      "uplink at 10 Mbit/s with a burst of 4243 bytes drops 1 of 7 packets.",
      "That's 1500 of 9064 bytes, and at most 1 packet in a row.",
      table_top,
      "3 205 1500 0.75",
    ]
  })
}

test "a burst of nothing drops everything, which isn't a failure" with scenarios {
  with_samples(() => {
    expect answers("check 80 kbit/s 0 B voice") == [
      "voice at 80 kbit/s with a burst of 0 bytes drops 5 of 5 packets.",
      "That's 1000 of 1000 bytes, and at most 5 packets in a row.",
      table_top,
      "1 0 200 200",
      "2 20000 200 200",
      "3 59000 200 200",
      "4 60000 200 200",
      "5 80000 200 200",
    ]
  })
}

const export_packets = "0,1500\n100,1500\n205,1500\n"

test "a heading changes no answer, however it's worded" with scenarios {
  names =
    each("time_us,bytes", `"Time (µs)","Frame length"`, "t0 l2_bytes", "arrivals", "时间,字节")
  with_samples(() => {
    write_file("export.csv", "{names}\n{export_packets}")
    notices = if names == "t0 l2_bytes" { notice("export.csv", 1) } else { "" }
    expect answers("traces\n10 Mbit/s", "export.csv", notices) == [
      "export: 3 packets, 4,500 bytes over 205 us",
      "export at 10 Mbit/s needs a burst of 4244 bytes.",
      "A burst of 4243 bytes drops 1 of 3 packets:",
      table_top,
      "3 205 1500 0.75",
    ]
  })
}

test "a heading may follow a byte-order mark, a comment and a blank line" with scenarios {
  with_samples(() => {
    write_file(
      "export.csv",
      "\u{feff}# port 7\n\ntime,size\n{export_packets}".replace("\n", "\r\n"),
    )
    expect answers("check 10 Mbit/s 3 kB", "export.csv") == [
      "export at 10 Mbit/s with a burst of 3000 bytes drops 1 of 3 packets.",
      "That's 1500 of 4500 bytes, and at most 1 packet in a row.",
      table_top,
      "3 205 1500 1243.75",
    ]
  })
}

test "each file has a heading or not, by itself" with scenarios {
  with_samples(() => {
    write_file("a.csv", export_packets)
    write_file("b.csv", "time,size\n{export_packets}")
    names = each(["a", "b"], ["b", "a"])
    expect answers("burst 4 kB", "{names[0]}.csv {names[1]}.csv") == names.flat_map(name => [
      "{name} with a burst of 4000 bytes needs a rate of 19.512196 Mbit/s.",
      "A rate of 19.512195 Mbit/s drops 1 of 3 packets:",
      table_top,
      "3 205 1500 0.000003125",
    ])
  })
}

const bad_time = "the time must be a whole number of microseconds, below 2^64"

test "a heading counts as a line, and excuses no other" with scenarios {
  (contents, reason) = each(
    ("time,size\n0,1500\ntime,size\n100,1500\n", "line 3: {bad_time}"),
    ("time,size\nus,bytes\n0,1500\n", "line 2: {bad_time}"),
    ("time,size\n100,1500\n0,1500\n", "line 3: the time is earlier than the previous packet's"),
    ("time,size\n", "there are no packets"),
    ("time,size", "there are no packets"),
  )

  with_samples(() => {
    write_file("export.csv", contents)
    expect_refused("export.csv", "export.csv: {reason}")
  })
}

const advice = "put a # in front if the line is a heading"
const bad_size = "the size must be a whole number of bytes, from 1 to below 2^64"
const not_two_fields = "expected a time in microseconds and a size in bytes"

test "a first line that looks like a mistyped packet is refused, with advice" with scenarios {
  (first, reason) = each(
    (concat(["O,1500"]), bad_time),
    (concat(["0,15OO"]), bad_size),
    (concat([`"0","1500"`]), bad_time),
    (concat([`"0,1500"`]), bad_time),
    (concat(["(0,1500)"]), bad_time),
    (concat(["time,size0,1500"]), not_two_fields),
    (concat(["1st,2nd"]), bad_time),
    (concat([[0xa0], "0,1500"]), bad_time),
  )

  with_samples(() => {
    write_file("export.csv", concat([first, "\n", export_packets]))
    expect_refused("export.csv", "export.csv: line 1: {reason}; {advice}")

    write_file("export.csv", concat(["#", first, "\n", export_packets]))
    expect answers("traces", "export.csv") == ["export: 3 packets, 4,500 bytes over 205 us"]
  })
}

test "no other error speaks of a heading" with scenarios {
  (contents, reason) = each(
    ("0,1500\n0,15OO\n", "line 2: {bad_size}"),
    ("time,size\n0,15OO\n", "line 2: {bad_size}"),
    ("time,size\r0,1500\r", "line 1: a line must end with LF or CR LF, and not with CR alone"),
  )

  with_samples(() => {
    write_file("export.csv", contents)
    expect_refused("export.csv", "export.csv: {reason}")
  })
}

fn notice(file: Str, line_number: Int) -> Text {
  "burst: {file}: line {line_number} was taken as a heading\n"
}

test "I'm told when a first packet may have been taken as a heading" with scenarios {
  first = each("time size0 1500", "O,15OO", "t=0,len=1500")
  with_samples(() => {
    write_file("export.csv", "{first}\n100 1500\n205 1500\n")
    ran = run_command("export.csv", input: "10 Mbit/s")
    expect (ran.exit_code, ran.stderr) == (0, notice("export.csv", 1))
    expect depth_lines(ran) == ["export at 10 Mbit/s needs a burst of 2869 bytes."]

    shell = start_command("export.csv", has_terminal: true)
    press(shell, "", "rate>")
    expect screen(shell).starts_with(notice("export.csv", 1).trim())
  })
}

test "the notice names its file and line, and a digit in a comment gets none" with scenarios {
  with_samples(() => {
    write_file("a.csv", "time,size # port 7\n{export_packets}")
    write_file("b.csv", "# probe 2\nV1,V2\n{export_packets}")
    ran = run_command("a.csv b.csv", input: "10 Mbit/s")
    expect (ran.exit_code, ran.stderr) == (0, notice("b.csv", 2))
    expect depth_lines(ran) == [
      "a at 10 Mbit/s needs a burst of 4244 bytes.",
      "b at 10 Mbit/s needs a burst of 4244 bytes.",
    ]
  })
}

test "the notice explains a file that's left with no packets" with scenarios {
  with_samples(() => {
    write_file("export.csv", "O,15OO\n")
    expect run_command("export.csv") == CommandResult {
      exit_code: 2,
      stderr: notice("export.csv", 1) + "burst: export.csv: there are no packets\n",
    }
  })
}

table Piece    | text: Str | has_digit: Bool {
  word         | "time"    | false
  letter       | "O"       | false
  chinese_word | "时间"    | false
  zero         | "0"       | true
  number       | "1500"    | true
  arabic_digit | "١"       | true
  comma        | ","       | false
  space        | " "       | false
  sign         | "="       | false
}

type Pieces = List<Piece> where it.size <= 6

test "a line with a digit is a packet, is refused or gets the notice" (
  pieces: Pieces,
  has_comments: Bool,
) with scenarios {
  line = pieces.map(piece => piece.text).join("")
  (top, line_number) = if has_comments { ("# port 7\n\n{line} # 0 64", 3) } else { (line, 1) }
  with_samples(() => {
    write_file("export.csv", "{top}\n{u64.max_value()},64\n")
    ran = run_command("export.csv", input: "traces")
    if not pieces.any(piece => piece.has_digit) {
      expect (ran.exit_code, ran.stderr) == (0, "")
    } else if ran.exit_code == 2 {
      expect ran.stderr.starts_with("burst: export.csv: line {line_number}: ")
    } else {
      is_packet = ran.stdout.starts_with("export: 2 packets")
      expect ran.stderr == if is_packet { "" } else { notice("export.csv", line_number) }
    }
  })
}

fn expect_heading_with_notice(names: [u8]) {
  with_samples(() => {
    write_file("export.csv", concat([names, "\n", export_packets]))
    expect answers("10 Mbit/s", "export.csv", notice("export.csv", 1))[0]
      == "export at 10 Mbit/s needs a burst of 4244 bytes."
  })
}

test "a heading may have a comma inside a name" with scenarios {
  expect_heading_with_notice(
    each(
      `"Time (µs since Jan 1, 1970)","Length"`,
      `"Time (us)","Bytes (ports 1,2)"`,
      "time_us,bytes[0,1]",
    )
  )
}

test "a heading with a digit may be in any encoding" with scenarios {
  gbk: List<u8> = [0xc1, 0xd0]                                         // 列
  windows_1251: List<u8> = [0xd1, 0xf2, 0xee, 0xeb, 0xe1, 0xe5, 0xf6]  // Столбец
  column = each(gbk, windows_1251)
  expect_heading_with_notice(concat([column, "1,", column, "2"]))
}

const error_value = "a spreadsheet's error value is in place of the time"

test "a row with a spreadsheet's error is refused" with scenarios {
  row = each("#N/A,1500", "#DIV/0!,1500", "#N/A,#N/A", "########,1500", "#REF!\t1500")
  with_samples(() => {
    write_file("export.csv", "0,1500\n{row}\n205,1500\n")
    expect_refused("export.csv", "export.csv: line 2: {error_value}")

    write_file("export.csv", "#VALUE!,1500\n100,1500\n")
    expect_refused("export.csv", "export.csv: line 1: {error_value}")
  })
}

test "every other comment is still a comment" with scenarios {
  comment = each("#100,1500", "# N/A,1500", "#port 7", "########", "#### port 7, uplink")
  with_samples(() => {
    write_file("export.csv", "0,1500\n{comment}\n205,1500\n")
    expect answers("10 Mbit/s", "export.csv")[0]
      == "export at 10 Mbit/s needs a burst of 2744 bytes."
  })
}

// Each line, and the start of the reason that it's refused.
const malformed: List<(Text, Text)> = [
  ("burst", "type a size"),
  ("burst 4000", "the size needs a unit"),
  ("burst 4 KB", "unknown unit"),
  ("burst 0.3 KiB", "the size must be a whole number"),
  ("burst 4 kB/s", "unknown unit"),
  ("burst 4 kB nosuch", "no trace is named"),
  ("check 10 Mbit/s", "type a size"),
  ("check 4 kB 10 Mbit/s", "unknown unit"),
]

test "a malformed burst or check is reported, and the rest are answered" with scenarios {
  (line, reason) = each(malformed)
  with_samples(() => {
    ran = run_lines("\n{line}\n10 Mbit/s voice\n")
    expect (ran.exit_code, ran.stdout) == (1, voice_report)
    expect ran.stderr.starts_with("burst: line 2: {reason}") and ran.stderr.lines().size == 1
  })
}

// The claims stop at each module's edge, so this follows whole sessions from the files to the
// output.
type Arrivals = List<(u8, u8)> where 1 <= it.size <= 30  // each packet's gap, and its size less one
type Choice = every_trace | first | second
type Ask = rate(u32) | burst(Depth) | check(u32, Depth)
type Depth = Int where 0 <= it <= 2000
type Questions = List<(Ask, Choice)> where it.size <= 5

// A plain policer, which gives each dropped packet's row, with single spaces.
fn model_rows(arrivals: Arrivals, rate: Int, depth: Int) -> List<Text> {
  var tokens = depth * 8_000_000, time = 0, rows = List<Text>()
  for index, (gap, size_less_one) in arrivals {
    time += gap
    size = Int(size_less_one) + 1
    tokens = min(depth * 8_000_000, tokens + rate * gap)
    if size * 8_000_000 <= tokens {
      tokens -= size * 8_000_000
    } else {
      shortfall = decimal.text((size * 8_000_000 - tokens) * 125, 9).without_trailing_zeros()
      rows.push("{index + 1} {time} {size} {shortfall}")
    }
  }

  rows
}

// Tries each depth in turn.
fn model_depth(arrivals: Arrivals, rate: Int) -> Int {
  var depth = 1
  while not model_rows(arrivals, rate, depth).is_empty() { depth += 1 }
  depth
}

fn model_rate(name: Str, arrivals: Arrivals, rate: Int) -> List<Text> {
  depth = model_depth(arrivals, rate)
  rows = model_rows(arrivals, rate, depth - 1)
  answer = "{name} at {shown(rate)} needs a burst of {plural(depth, "byte")}."
  second =
    "A burst of {plural(depth - 1, "byte")} drops {rows.size} of {plural(arrivals.size, "packet")}:"
  [answer, second, table_top] + rows + if rows.size > 20 { [answer] } else { [] }
}

// Builds the highest rate that fails, a bit at a time. No trace here gains from more than 2^40.
fn model_burst(name: Str, arrivals: Arrivals, depth: Int) -> List<Text> {
  subject = "{name} with a burst of {plural(depth, "byte")}"
  if model_rows(arrivals, 0, depth).is_empty() { return ["{subject} needs a rate of 0 bit/s."] }

  least = model_depth(arrivals, 1 << 40)
  if depth < least {
    return ["{subject} drops packets at every rate. It needs at least {plural(least, "byte")}."]
  }

  var failing = 0
  for bit in reverse 0..40 {
    if not model_rows(arrivals, failing + (1 << bit), depth).is_empty() { failing += 1 << bit }
  }

  rows = model_rows(arrivals, failing, depth)
  answer = "{subject} needs a rate of {shown(failing + 1)}."
  second = "A rate of {shown(failing)} drops {rows.size} of {plural(arrivals.size, "packet")}:"
  [answer, second, table_top] + rows + if rows.size > 20 { [answer] } else { [] }
}

fn model_check(name: Str, arrivals: Arrivals, rate: Int, depth: Int) -> List<Text> {
  subject = "{name} at {shown(rate)} with a burst of {plural(depth, "byte")}"
  rows = model_rows(arrivals, rate, depth)
  if rows.is_empty() {
    spare = depth - model_depth(arrivals, rate)
    return ["{subject} passes every packet, with {plural(spare, "byte")} to spare."]
  }

  var lost = 0, total = 0, marks = ""
  for index, (_, size_less_one) in arrivals {
    is_dropped = rows.any(row => row.starts_with("{index + 1} "))
    total += Int(size_less_one) + 1
    if is_dropped { lost += Int(size_less_one) + 1 }
    marks.add(if is_dropped { "x" } else { " " })
  }

  longest = marks.words().map(run => run.size).max() else 0
  answer: List<Text> = [
    "{subject} drops {rows.size} of {plural(arrivals.size, "packet")}.",
    "That's {lost} of {plural(total, "byte")}, and at most {plural(longest, "packet")} in a row.",
  ]
  answer + [table_top] + rows + if rows.size > 20 { answer } else { [] }
}

fn model_answer(name: Str, arrivals: Arrivals, ask: Ask) -> List<Text> {
  match ask {
    :rate(rate) => model_rate(name, arrivals, rate)
    :burst(depth) => model_burst(name, arrivals, depth)
    :check(rate, depth) => model_check(name, arrivals, rate, depth)
  }
}

fn shown(rate: Int) -> Text {
  (power, prefix) = match rate {
    0..=999 => (0, "")
    1000..=999_999 => (3, "k")
    1_000_000..=999_999_999 => (6, "M")
    else => (9, "G")
  }

  "{decimal.text(rate, power).without_trailing_zeros()} {prefix}bit/s"
}

fn plural(count: Int, noun: Str) -> Text {
  if count == 1 { "1 {noun}" } else { "{count} {noun}s" }
}

fn trace_text(arrivals: Arrivals, has_heading: Bool) -> Text {
  var text = "# time size\n", time = 0
  if has_heading { text.add("t0 l2_bytes\n") }
  for (gap, size_less_one) in arrivals {
    time += gap
    text.add("{time} {Int(size_less_one) + 1}\n")
  }

  text
}

test "a session agrees with a plain policer" (
  first: Arrivals,
  second: Arrivals,
  questions: Questions,
  has_heading: (Bool, Bool),
) with scenarios {
  var input = "", expected = List<Text>()
  for (ask, choice) in questions {
    name = match choice {
      :every_trace => ""
      :first => "wan2"
      :second => "wan"
    }

    input.add(match ask {
      :rate(rate) => "{rate} bps {name}\n"
      :burst(depth) => "burst {depth} B {name}\n"
      :check(rate, depth) => "check {rate} bps {depth} B {name}\n"
    })

    if choice is not :second { expected.append(model_answer("wan2", first, ask)) }
    if choice is not :first { expected.append(model_answer("wan", second, ask)) }
  }

  var notices = ""
  if has_heading.0 { notices.add(notice("wan2.txt", 2)) }
  if has_heading.1 { notices.add(notice("wan.txt", 2)) }

  (first_text, second_text) = (trace_text(first, has_heading.0), trace_text(second, has_heading.1))
  files = [("wan2.txt", first_text.bytes), ("wan.txt", second_text.bytes)]
  scenarios.run(main, autostart: false, files: files, () => {
    ran = run_command("wan2.txt wan.txt", input: input)
    expect (ran.exit_code, ran.stderr) == (0, notices)
    expect ran.stdout.lines().map(line => line.words().list().join(" ")) == expected
  })
}

const up = "\u{1b}[A"
const left = "\u{1b}[D"
const ctrl_a = "\u{1}"
const ctrl_c = "\u{3}"
const ctrl_d = "\u{4}"

fn pane(shell: HostProcess) -> tui.Pane {
  var drawn = tui.Pane.new(80, 24, 0)
  _ = drawn.push(shell.terminal_output().bytes)
  drawn
}

fn screen(shell: HostProcess) -> Text { pane(shell).frame(0).text() }

// Types the keys, and waits for the screen to show the text.
fn press(shell: HostProcess, keys: Str, expected: Str) {
  shell.type_text(keys)
  expect becomes_true(1s, () => screen(shell).contains(expected))
}

fn at_prompt(scene: fn(HostProcess)) {
  with_samples(() => {
    shell = start_command("uplink.csv voice.txt", has_terminal: true)
    press(shell, "", "rate>")
    scene(shell)
  })
}

test "an earlier rate can be recalled and edited" with scenarios {
  at_prompt(shell => {
    press(shell, "10 Mbit/s uplink\r", "uplink at 10 Mbit/s needs a burst of 4244 bytes.")
    press(shell, "{up}{ctrl_a}1\r", "uplink at 110 Mbit/s needs a burst of 1682 bytes.")
  })
}

test "Enter is refused until the whole line is valid" with scenarios {
  at_prompt(shell => {
    press(shell, "10\r", "the rate needs a unit")
    press(shell, " Mbit/s x{left}\r", "no trace is named \"x\"")
    expect not screen(shell).contains("needs a burst")
    press(shell, "{ctrl_d}\r", "voice at 10 Mbit/s needs a burst of 200 bytes.")
  })
}

test "Enter is refused for a malformed burst or check" with scenarios {
  (line, reason) = each(malformed)
  at_prompt(shell => {
    press(shell, "{line}\r", reason)
    expect not screen(shell).contains("with a burst of")
  })
}

test "Tab completes a unit and a trace's name" with scenarios {
  at_prompt(shell => {
    press(shell, "10 G\t\t", "GB/s")
    press(shell, "{ctrl_c}10 Mbi\t v\t", "rate> 10 Mbit/s voice")
    press(shell, "\r", "voice at 10 Mbit/s needs a burst of 200 bytes.")
  })
}

test "burst and check complete, and can be recalled" with scenarios {
  at_prompt(shell => {
    press(shell, "bu\t 1 Ki\t v\t", "rate> burst 1 KiB voice")
    press(shell, "\r", "voice with a burst of 1024 bytes needs a rate of 0 bit/s.")
    press(shell, "ch\t 10 Mbi\t 5 by\t u\t", "rate> check 10 Mbit/s 5 bytes uplink")
    press(shell, "\r", "uplink at 10 Mbit/s with a burst of 5 bytes drops 7 of 7 packets.")
    press(shell, "{up}{left.repeat(13)}000\r", "5000 bytes passes every packet")
  })
}

fn shows_red(shell: HostProcess) -> Bool {
  drawn = pane(shell)
  List.filled_by(24, row => drawn.row(row)).any(runs => runs.any(run => run.style.color is :red))
}

test "a mistake turns red before Enter is pressed" with scenarios {
  at_prompt(shell => {
    press(shell, "10 M", "rate> 10 M")
    expect not shows_red(shell)
    press(shell, "x", "rate> 10 Mx")
    expect shows_red(shell)
  })
}

test "an unfinished check isn't red, but a mistake in it is" with scenarios {
  at_prompt(shell => {
    press(shell, "check 10 Mbit/s 4 K", "rate> check 10 Mbit/s 4 K")
    expect not shows_red(shell)
    press(shell, "B", "4 KB")
    expect shows_red(shell)
  })
}

test "Ctrl-C discards the line, and Ctrl-D or quit leaves" with scenarios {
  at_prompt(shell => {
    press(shell, "99{ctrl_c}", "rate> 99")
    press(shell, "1 Mbit/s voice\r", "voice at 1 Mbit/s")
    shell.type_text(each("{ctrl_d}", "quit\r"))
    expect shell.wait_for_exit(1s) == 0
  })
}

const long_name = "core router 7, port 12, from Monday to Friday"

const widest_report = """
  core router 7, port 12, from Monday to Friday at 999.999999999 Gbit/s needs a burst of 18446744073709426616 bytes.
  A burst of 18446744073709426615 bytes drops 1 of 2 packets:
    packet             time (us)          size (bytes)  shortfall (bytes)
         2  18446744073709551615  18446744073709301615  0.000000125

  """

test "the prompt and a pipe both give the whole answer, however wide" with scenarios {
  contents = "18446744073709551614 250000\n18446744073709551615 18446744073709301615\n"
  line = "999.999999999 Gbit/s {long_name}"
  scenarios.run(
    main,
    autostart: false,
    files: [("wide.txt", "0 1".bytes), (long_name, contents.bytes)],
    () => {
      arguments = "wide.txt '{long_name}'"
      expect run_command(arguments, input: line) == CommandResult { stdout: widest_report }

      shell = start_command(arguments, has_terminal: true)
      press(shell, "", "rate>")
      press(shell, "{line}\r", "0.000000125")
      expect shell.stdout().contains(widest_report)
    },
  )
}

test "a dumb terminal gets plain lines" with scenarios {
  with_samples(() => {
    shell = start_command("TERM=dumb voice.txt", has_terminal: true)
    shell.type_text("10 Mbit/s\rquit\r")
    expect shell.wait_for_exit(1s) == 0
    expect shell.stdout().contains("voice at 10 Mbit/s needs a burst of 200 bytes.")
  })
}

test "a typed session ends quietly at the first answer that nobody reads" with scenarios {
  line = each("10 Mbit/s", "burst 4 kB", "check 1 bps 1 B", "traces", "help")
  with_samples(() => {
    shell = start_command("voice.txt", has_piped_output: true, has_terminal: true)
    expect becomes_true(1s, () => shell.stdout().contains("type help."))
    shell.close_output()
    shell.type_text("{line}\r")
    expect shell.wait_for_exit(1s) == 141
    expect not shell.terminal_output().contains("burst:")
  })
}

test "piped rates are read even when there's a terminal" with scenarios {
  with_samples(() => {
    shell = start_command(
      "voice.txt",
      piped_input: "10 Mbit/s\n".bytes,
      has_piped_output: true,
      has_terminal: true,
    )
    expect shell.wait_for_exit(1s) == 0
    expect shell.stdout() == voice_report
  })
}
