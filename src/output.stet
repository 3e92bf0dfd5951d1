// Writes an answer to standard output, and says why if it ends early.
import io
import sockets { Signals }
import system
import tasks
import ./ctrl_c { Source, Watch }

// Whether the session takes another command.
pub type Next = carry_on | stop

pub data Interrupted {}

// A pipe takes this much whole or not at all, so Ctrl-C doesn't leave half a row in it.
const batch_bytes = 4096

// Ctrl-C may also end the program that reads the answers, and its pipe can close first. This is how
// long to wait for the signal then.
const signal_delay = 100ms

const incomplete = "Interrupted, so this answer is incomplete."

// Writes the lines that `answer` prints. There may be millions, so Ctrl-C stops them. If they can't
// be written, the program ends.
pub fn write_answer(
  source: Source,
  answer: fn(edit Batch) -> Next fails Interrupted | io.Error,
) -> Next {
  ctrl_c.watch(source, watch => {
    var batch = Batch.new(watch)
    {
      next = answer(edit batch)
      batch.finish()
      next
    } catch e {
      match e {
        Interrupted(_) => end_interrupted(watch, batch.pending, write_error: none)
        io.Error(error) if watch.is_pressed(signal_delay) =>
          end_interrupted(watch, batch.pending, error)
        io.Error(error) => quit_for_lost_output(error)
      }
    }
  })
}

// Gathers an answer's lines, since a write for each would be slow. `Console.print` can't be used,
// because it hides a failure, and doesn't notice Ctrl-C while nobody reads.
pub type Batch { watch: Watch, is_line_by_line: Bool, pending: Text = "" }

// Someone who types at a terminal gets each line as it's made.
fn Batch.new(watch: Watch) -> Batch {
  Batch { watch, is_line_by_line: watch.is_typed() and Terminal.is_terminal(:output) }
}

pub fn Batch.print(edit self, line: Str) {
  claim if succeeds or fails Interrupted(_) { io.write_stdout never failed }

  if @pending.size + line.size >= batch_bytes { @flush() }

  @pending.add(line)
  @pending.push('\n')
  if @is_line_by_line { @flush() }

  // Neither a calculation nor a write to a file has to wait, so they wouldn't notice Ctrl-C.
  if @watch.poll() { fail Interrupted {} }
}

fn Batch.finish(edit self) {
  if @pending.is_empty() { return }
  @flush()

  // Ctrl-C can still cut short an answer that's all written, since a terminal throws away what it
  // hasn't shown yet.
  may_be_on_screen = @watch.is_typed() or Terminal.is_terminal(:output)
  if may_be_on_screen and @watch.is_pressed() { fail Interrupted {} }
}

fn Batch.flush(edit self) {
  if @pending.is_empty() { return }
  io.write_stdout(@pending)
  @pending.clear()
}

// Says that the answer is incomplete, which nothing else does. The line goes:
//
//   for piped commands                      to standard error, and Ctrl-C ends the program
//   for typed commands                      after the rows, and the session goes on
//     if a relay such as tee has the rows   to standard error too, since Ctrl-C may have ended it
//     if the rows can't be written          to standard error, and the program ends
fn end_interrupted(watch: Watch, pending: Str, write_error: io.Error?) -> Next {
  claim if result is :carry_on { write_error is none and io.write_stdout never failed }

  if not watch.is_typed() {
    // This comes first, so that the program still ends if nobody reads standard error.
    Signals.exit_with_signal(:int)
    warn_incomplete()
    return :stop
  }

  has_relay = is_relayed()
  if has_relay { warn_incomplete() }

  error = write_error else failure_to_write("{pending}\n{incomplete}\n") else return :carry_on
  if not has_relay { warn_incomplete() }
  quit_for_lost_output(error)
}

fn failure_to_write(text: Str) -> io.Error? {
  io.write_stdout(text) catch e { return e }
  none
}

// A terminal has just echoed ^C, perhaps in the middle of a row.
fn warn_incomplete() {
  io.print_error(if Terminal.is_terminal(:error) { "\n{incomplete}" } else { incomplete })
}

// Ends the program with the code that a print would give it.
fn quit_for_lost_output(error: io.Error) -> never {
  if error.reason is not :closed {
    tasks.quit(io.report(101, "burst: {system.unquoted_line(error.unquoted())}"))
  }

  Signals.exit_with_signal(:pipe)
  tasks.quit(1)
}

// Whether another program, such as tee, may be putting the answers on the screen. If that can't be
// told, it's safer to suppose so.
pub fn is_relayed() -> Bool {
  if Terminal.is_terminal(:output) { return false }

  stdout = io.stat("/dev/stdout") catch _ { return true }
  stdout?.kind is not some(:file)
}
