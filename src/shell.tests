import sockets { Signals }
import unix { FakeTerminal }
import ./trace { Packet }

// A terminal whose user presses Ctrl-C while the line with this number is being printed.
type Screen { ctrl_c_at: Int = 0, lines: List<Text> = [] }

Screen is Stdout {
  fn write_unbuffered(edit self, data: [u8], _more_ms: Int) -> Stdout.write_unbuffered {
    @lines.push(data.utf8_lossy().strip_suffix("\n") else panic("a line wasn't ended"))
    if @lines.size == @ctrl_c_at { Signals.after(0s, :int) }
    :done
  }

  fn write(edit self, _data: [u8]) { panic("an answer is never buffered") }

  fn flush(edit self) -> Stdout.flush { :done }
}

with Signals = sockets.FakeSignals.new(), Terminal = FakeTerminal.new(), Stdout = Screen {}

// Each trace has this many packets, and drops them all at 1 Gbit/s.
fn shell_with(counts: [Int]) -> Shell {
  var traces = Map<Text, Trace>()
  for index, count in counts {
    var steady = Trace.new()
    for i in 0..count { steady.add(Packet { time: u64(i * 1000), size: 1500 }) }
    traces["link{index}"] = steady
  }

  Shell { traces }
}

const every_drop: Command = :ask(:depth_at(1_000_000_000), none)
const incomplete = "\nInterrupted, so this answer is incomplete."

// At Ctrl-C a terminal throws away what it hasn't shown yet, which can be hundreds of rows.
test "Ctrl-C during an answer's last line says that it's incomplete" {
  Stdout.ctrl_c_at = 5
  expect shell_with([2]).print_answer(every_drop, :keyboard) == :carry_on
  expect Stdout.lines[5..] == [incomplete]
}

type Count = Int where 1 <= it <= 30
type Counts = List<Count> where 1 <= it.size <= 3

test "Ctrl-C at any line stops the answer there, and says so" (counts: Counts, typed: Command) {
  shell = shell_with(counts.map(count => count))
  var whole = List<Text>()
  _ = shell.answer(typed, line => whole.push(line))

  for shown in 1..=whole.size {
    Stdout.lines = []
    Stdout.ctrl_c_at = shown
    expect shell.print_answer(typed, :keyboard) == :carry_on
    expect Stdout.lines == whole[..shown] + [incomplete]
  }

  // It doesn't affect the next answer.
  Stdout.lines = []
  Stdout.ctrl_c_at = 0
  _ = shell.print_answer(typed, :keyboard)
  expect Stdout.lines == whole
}
