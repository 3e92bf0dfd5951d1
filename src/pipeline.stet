// Ctrl-C and output when the commands come from a pipe or a file. Ctrl-C then ends the program, as
// it does any other in a pipeline, but not before it can say that an answer is incomplete.
// Typed commands end the program in the same way when their answer can't be written.
import io
import sockets { Signals }
import system
import tasks

pub data Canceled {}

// Ctrl-C may also end the program that reads the answers, and its pipe can close first. This is how
// long to wait for the signal then.
pub const signal_delay = 100ms

// Runs the session, and cancels it at Ctrl-C. The program then ends by that signal.
//
// `until_signal` won't do, since it lets a second Ctrl-C kill the program during a calculation.
pub fn until_ctrl_c(session: fn() -> u8 fails io.Error) -> u8 {
  if is_ctrl_c_ignored() { return session() }

  sockets.receive_signals(
    [:int],
    ctrl_c => tasks.cancel_when(
      () => {
        exit_code = session() catch io.Error { reason: :canceled, .. } { 1 }

        // Ctrl-C may also have ended the input, and so the session.
        if was_canceled() { Signals.exit_with_signal(:int) }

        exit_code
      },
      () => { _ = ctrl_c.next() },
    ),
  )
}

// The cancel only arrives during a wait, and one of no length can be too short for it.
fn was_canceled() -> Bool { tasks.sleep(1ms) is not :woke }

// A script's background job is started with Ctrl-C ignored, but a queue would catch it anyway.
fn is_ctrl_c_ignored() -> Bool {
  :held(level, caught) = Signals.catch([:int], mutes: false, ms: 0) else return false
  _ = Signals.release(level, failed: false)
  caught.is_empty()
}

// A pipe takes this much whole or not at all, so Ctrl-C doesn't leave half a row in it.
pub const batch_bytes = 4096

const check_interval = 100ms

// Gathers an answer's lines, since a write for each would be slow. `Console.print` can't be used,
// because it doesn't notice Ctrl-C while nobody reads.
pub type Batch { pending: Text = "", checked_at: MonotonicTime }

pub fn Batch.new() -> Batch { Batch { checked_at: Clock.monotonic() } }

pub fn Batch.print(edit self, line: Str) {
  // Neither a calculation nor a write to a file has to wait.
  if Clock.monotonic() - @checked_at >= check_interval {
    if was_canceled() { fail Canceled {} }
    @checked_at = Clock.monotonic()
  }

  if @pending.size + line.size >= batch_bytes {
    write(@pending)
    @pending.clear()
  }

  @pending.add(line)
  @pending.push('\n')
}

pub fn Batch.finish(self) {
  if @pending.is_empty() { return }
  write(@pending)

  // At Ctrl-C a terminal throws away what it hasn't shown yet.
  if Terminal.is_terminal(:output) and was_canceled() { fail Canceled {} }
}

fn write(lines: Str) {
  io.write_stdout(lines) catch e {
    if tasks.sleep(signal_delay) is not :woke { fail Canceled {} }
    quit_for_lost_output(e)
  }
}

// Ends the program with the code that a print would give it, whether commands are piped or typed.
pub fn quit_for_lost_output(error: io.Error) -> never {
  if error.reason is not :closed {
    tasks.quit(io.report(101, "burst: {system.unquoted_line(error.unquoted())}"))
  }

  Signals.exit_with_signal(:pipe)
  tasks.quit(1)
}
