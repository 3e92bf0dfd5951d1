// Noticing Ctrl-C. If the commands are typed, it only stops an answer. If they come from a pipe or
// a file, it ends the program, as it does any other in a pipeline.
import io
import sockets { SignalQueue, Signals }
import tasks

const poll_interval = 100ms

// Where the commands come from.
pub type Source = keyboard | pipe_or_file

// Looks out for Ctrl-C during one answer. Typed commands get it from a queue. Piped ones have no
// queue, and are canceled by `run_piped_session`.
pub type Watch { queue: read SignalQueue?, polled_at: MonotonicTime }

pub fn watch<R: Owned>(source: Source, during: fn(Watch) -> R) -> R {
  if source is :pipe_or_file {
    return during(Watch { queue: none, polled_at: Clock.monotonic() })
  }

  sockets.receive_signals([:int], queue => during(Watch { queue, polled_at: Clock.monotonic() }))
}

pub fn Watch.is_typed(self) -> Bool { @queue is not none }

// Whether Ctrl-C has been pressed, or is pressed within this time.
pub fn Watch.is_pressed(self, wait: Duration = 0s) -> Bool {
  if @queue is some(queue) { queue.next(wait) is not none } else { is_canceled(wait) }
}

// Like `is_pressed`, but quick enough to call for every line. It may notice a cancel a little late.
pub fn Watch.poll(edit self) -> Bool {
  if @is_typed() { return @is_pressed() }
  if Clock.monotonic() - @polled_at < poll_interval { return false }

  @polled_at = Clock.monotonic()
  @is_pressed()
}

// Runs the session, and cancels it at Ctrl-C. The program then ends by that signal.
//
// `until_signal` won't do, since it lets a second Ctrl-C kill the program during a calculation.
pub fn run_piped_session(session: fn() -> u8 fails io.Error) -> u8 {
  if is_ignored() { return session() }

  sockets.receive_signals(
    [:int],
    ctrl_c => tasks.cancel_when(
      () => {
        exit_code = session() catch io.Error { reason: :canceled, .. } { 1 }

        // Ctrl-C may also have ended the input, and so the session.
        if is_canceled() { Signals.exit_with_signal(:int) }

        exit_code
      },
      () => { _ = ctrl_c.next() },
    ),
  )
}

// The cancel only arrives during a wait, and one of no length can be too short for it.
fn is_canceled(wait: Duration = 0s) -> Bool { tasks.sleep(max(wait, 1ms)) is not :woke }

// A script's background job is started with Ctrl-C ignored, but a queue would catch it anyway.
fn is_ignored() -> Bool {
  :held(level, caught) = Signals.catch([:int], mutes: false, ms: 0) else return false
  _ = Signals.release(level, failed: false)
  caught.is_empty()
}
