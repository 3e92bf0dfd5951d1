// What several of the end-to-end tests share.
import extra/tui
import server/scenarios { CommandResult, HostProcess, becomes_true, run_command }

pub const table_top = "packet time (us) size (bytes) shortfall (bytes)"

pub const voice_report = """
  voice at 10 Mbit/s needs a burst of 200 bytes.
  A burst of 199 bytes drops 5 of 5 packets:
    packet  time (us)  size (bytes)  shortfall (bytes)
         1          0           200  1
         2      20000           200  1
         3      59000           200  1
         4      60000           200  1
         5      80000           200  1

  """

// Each line, and the start of the reason that it's refused.
pub const malformed: List<(Text, Text)> = [
  ("burst", "type a size"),
  ("burst 4000", "the size needs a unit"),
  ("burst 4 KB", "unknown unit"),
  ("burst 0.3 KiB", "the size must be a whole number"),
  ("burst 4 kB/s", "unknown unit"),
  ("burst 4 kB nosuch", "no trace is named"),
  ("check 10 Mbit/s", "type a size"),
  ("check 4 kB 10 Mbit/s", "unknown unit"),
]

// Returns the lines of a session that succeeds, with single spaces.
pub fn answers(input: Str, files: Str = "uplink.csv voice.txt", notices: Str = "") -> List<Text> {
  ran = run_command(files, input: input)
  expect (ran.exit_code, ran.stderr) == (0, notices)
  ran.stdout.lines().map(line => line.words().list().join(" "))
}

pub fn depth_lines(ran: CommandResult) -> List<Text> {
  ran.stdout.lines().filter(line => line.contains(" needs ")).map(line => copy line)
}

pub fn expect_refused(arguments: Str, message: Str) {
  expect run_command(arguments) == CommandResult { exit_code: 2, stderr: "burst: {message}\n" }
}

pub fn notice(file: Str, line_number: Int) -> Text {
  "burst: {file}: line {line_number} was taken as a heading\n"
}

pub fn pane(shell: HostProcess) -> tui.Pane {
  var drawn = tui.Pane.new(80, 24, 0)
  _ = drawn.push(shell.terminal_output().bytes)
  drawn
}

pub fn screen(shell: HostProcess) -> Text { pane(shell).frame(0).text() }

// Types the keys, and waits for the screen to show the text.
pub fn press(shell: HostProcess, keys: Str, expected: Str) {
  shell.type_text(keys)
  expect becomes_true(1s, () => screen(shell).contains(expected))
}
