// The loop that reads commands and answers them.
import io
import screen_io
import sockets { Signals }
import system
import terminal
import extra/prompt
import extra/term_ui as ui
import extra/tui
import ./command { Command }
import ./pipeline { Canceled }
import ./report
import ./trace { Trace }

// Every trace has at least one packet.
pub data Shell { traces: Map<Text, Trace> }

// Answers commands until the input ends or one is `quit`, and returns the exit code.
pub fn Shell.run(self) -> u8 {
  if not Terminal.is_terminal(:input) { return pipeline.until_ctrl_c(() => @run_lines()) }

  @list_traces(line => Console.print(line))
  Console.print("Type a rate such as 10 Mbit/s, then a name for just one trace. Or type help.")
  if is_output_relayed() { return @run_lines() }

  @run_prompt() catch terminal.NoTerminal(_) { return @run_lines() }
  0
}

// Whether another program, such as tee, may be putting the answers on the screen. It would print
// them while the prompt has the terminal in raw mode, where a new line doesn't start at the margin.
fn is_output_relayed() -> Bool {
  if Terminal.is_terminal(:output) { return false }

  // Plain lines work anywhere, so they're also used if this can't be told.
  output = io.stat("/dev/stdout") catch _ { return true }
  output?.kind is not some(:file)
}

fn Shell.run_prompt(self) {
  // What's answered is the line that was just entered.
  claim before Shell.answer(_, typed, _) {
    last read_line returned entered
      and entered is :text(line)
      and command.parse(line, @traces.keys()) returns parsed
      and parsed == typed
  }

  // No line is passed over: it's answered before the next is read.
  claim before read_line(_, _) {
    after read_line returned :text(_) { Shell.answer called }
  }

  // No line is read once an answer couldn't be written. `Console` would hide that it couldn't.
  claim before read_line(_, _) { io.write_stdout never failed }
  claim never uses Console except [io.write_stdout, read_line]

  names = @traces.keys()
  var input = prompt.Input.new("rate> ", [])
  loop {
    // Only a signal interrupts the prompt, and it ends the program when main returns.
    entered = read_line(edit input, names) catch screen_io.Interrupted(_) { return }
    match entered {
      :text(line) => {
        typed = command.parse(line, names) catch _ { panic("the prompt only accepts a valid line") }
        if @print_answer(typed) is :stop { return }
      }
      :interrupted => {}
      :eof => return
    }
  }
}

fn read_line(edit input: prompt.Input, names: [Text]) -> prompt.LineResult {
  terminal.prompt(screen => with screen_io.ScreenIo = screen {
    input.read(
      complete: before => complete(before, names),
      validate: (before, after) => validate("{before}{after}", names),
      highlight: (before, after) => highlight("{before}{after}", names),
    )
  })
}

fn complete(before_cursor: Str, names: [Text]) -> ui.Completions {
  found = command.complete(before_cursor, names)
  ui.Completions { start: found.start, candidates: found.candidates }
}

fn highlight(line: Str, names: [Text]) -> List<tui.StyledRange> {
  if not command.has_mistake(line, names) { return [] }
  [tui.StyledRange { start: 0, end: line.size, style: tui.Style { color: :red, underline: true } }]
}

fn validate(line: Str, names: [Text]) -> ui.Validation {
  _ = command.parse(line, names) catch e { return :invalid(e.message) }
  :valid
}

// Reads plain lines, wherever the prompt can't be used. A malformed line is reported, and the lines
// after it are still answered.
fn Shell.run_lines(self) -> u8 {
  // What's answered is the line that was just read.
  claim before Shell.answer(_, typed, _) {
    last io.Reader.read_line returned found
      and found is some(line)
      and command.parse(line.utf8_lossy(), @traces.keys()) returns parsed
      and parsed == typed
  }

  // No line is passed over: it's answered or found to be malformed before the next is read.
  claim before io.Reader.read_line(_, _) {
    after io.Reader.read_line returned some(_) { Shell.answer called or command.parse failed _ }
  }

  // No line is read once an answer couldn't be written.
  claim before io.Reader.read_line(_, _) { io.write_stdout never failed }
  claim never uses Console except [io.write_stdout]

  names = @traces.keys()
  var input = io.stdin(), line_number = 0, exit_code: u8 = 0
  while input.read_line() is some(line) {
    line_number += 1
    typed = command.parse(line.utf8_lossy(), names) catch e {
      exit_code = io.report(1, "burst: line {line_number}: {system.unquoted_line(e.message)}")
      continue
    }

    if @print_answer(typed) is :stop { break }
  }

  exit_code
}

type Next = carry_on | stop

const interrupted = "Interrupted, so this answer is incomplete."

// A list can have millions of lines, so Ctrl-C stops it and keeps the session. But if nobody is
// typing the commands, Ctrl-C ends the program, as it does any other in a pipeline.
fn Shell.print_answer(self, typed: Command) -> Next {
  claim if result is :carry_on { io.write_stdout never failed }

  if not Terminal.is_terminal(:input) { return @print_piped_answer(typed) }

  // A write for each line would be slow, so only a terminal gets them one at a time.
  batch_bytes = if Terminal.is_terminal(:output) { 0 } else { pipeline.batch_bytes }
  sockets.receive_signals([:int], ctrl_c => {
    var pending = ""
    {
      next = @answer(typed, line => {
        pending.add("{line}\n")
        write_and_check(edit pending, batch_bytes, ctrl_c)
      })

      write_and_check(edit pending, 0, ctrl_c)
      next
    } catch Canceled(_) {
      write_interrupted(pending)
      Next.carry_on
    }
  })
}

fn Shell.print_piped_answer(self, typed: Command) -> Next {
  var batch = pipeline.Batch.new()
  {
    next = @answer(typed, line => batch.print(line))
    batch.finish()
    next
  } catch Canceled(_) {
    // This comes first, so that the program still ends if nobody reads standard error.
    Signals.exit_with_signal(:int)
    warn_interrupted()
    Next.stop
  }
}

// A terminal has just echoed ^C, perhaps in the middle of a row.
fn warn_interrupted() {
  io.print_error(if Terminal.is_terminal(:error) { "\n{interrupted}" } else { interrupted })
}

// Writes the pending lines if they have more than this many bytes, and fails after a Ctrl-C.
//
// Even the last line is checked, since at Ctrl-C a terminal throws away what it hasn't shown yet.
fn write_and_check(edit pending: Text, batch_bytes: Int, ctrl_c: sockets.SignalQueue) {
  if pending.size > batch_bytes {
    io.write_stdout(pending) catch e {
      if ctrl_c.next(wait: pipeline.signal_delay) is not none { warn_interrupted() }
      pipeline.quit_for_lost_output(e)
    }

    pending.clear()
  }

  if ctrl_c.next(wait: 0s) is not none { fail Canceled {} }
}

fn write_interrupted(pending: Str) {
  // Ctrl-C also ends a relay such as tee, and then nothing would show what's printed.
  is_relayed = is_output_relayed()
  if is_relayed { warn_interrupted() }

  io.write_stdout("{pending}\n{interrupted}\n") catch e {
    if not is_relayed { warn_interrupted() }
    pipeline.quit_for_lost_output(e)
  }
}

fn Shell.answer<E>(self, typed: Command, print: fn(Str) fails E) -> Next {
  // A report is for a trace that was asked for, under its own name, and answers what was typed.
  claim before report.write(name, loaded, question, _) {
    typed is :ask(asked, chosen)
      and question == asked
      and (chosen is none or chosen == name)
      and @traces.get(name) == loaded
  }

  // Each of those is answered, once.
  claim before report.write(name, _, _, _) { report.write(name: name) never called }
  claim if succeeds and typed is :ask(_, chosen) {
    every name, _ in @traces {
      if chosen is none or chosen == name { report.write(name: name) returned _ }
    }
  }

  match typed {
    :blank => {}
    :keyword(:traces) => @list_traces(print)
    :keyword(:help) => print(command.help)
    :keyword(:quit) => return :stop
    :ask(question, chosen) => for name, loaded in @traces {
      if chosen is none or chosen == name { report.write(name, loaded, question, print) }
    }
  }

  :carry_on
}

fn Shell.list_traces<E>(self, print: fn(Str) fails E) {
  for name, loaded in @traces { print("{name}: {loaded.summary()}") }
}
