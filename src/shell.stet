// The loop that reads commands and answers them.
import io
import screen_io
import system
import terminal
import extra/prompt
import extra/term_ui as ui
import extra/tui
import ./command { Command }
import ./ctrl_c { Source }
import ./output { Next }
import ./report
import ./trace { Trace }

// Every trace has at least one packet.
pub data Shell { traces: Map<Text, Trace> }

// Answers commands until the input ends or one is `quit`, and returns the exit code.
pub fn Shell.run(self) -> u8 {
  if not Terminal.is_terminal(:input) {
    return ctrl_c.run_piped_session(() => @run_lines(:pipe_or_file))
  }

  @list_traces(line => Console.print(line))
  Console.print("Type a rate such as 10 Mbit/s, then a name for just one trace. Or type help.")

  // A relay would print the answers while the prompt has the terminal in raw mode, where a new line
  // doesn't start at the margin.
  if output.is_relayed() { return @run_lines(:keyboard) }

  @run_prompt() catch terminal.NoTerminal(_) { return @run_lines(:keyboard) }
  0
}

fn Shell.run_prompt(self) {
  // What's answered is the line that was just entered.
  claim before Shell.answer(_, typed, _) {
    last read_line returned entered
      and entered is :text(line)
      and command.parse(line, @traces.keys()) returns parsed
      and parsed == typed
  }

  // No line is passed over: it's answered before the next is read.
  claim before read_line(_, _) {
    after read_line returned :text(_) { Shell.answer called }
  }

  // No line is read once an answer couldn't be written. `Console` would hide that it couldn't.
  claim before read_line(_, _) { io.write_stdout never failed }
  claim never uses Console except [io.write_stdout, read_line]

  names = @traces.keys()
  var input = prompt.Input.new("rate> ", [])
  loop {
    // Only a signal interrupts the prompt, and it ends the program when main returns.
    entered = read_line(edit input, names) catch screen_io.Interrupted(_) { return }
    match entered {
      :text(line) => {
        typed = command.parse(line, names) catch _ { panic("the prompt only accepts a valid line") }
        if @print_answer(typed, :keyboard) is :stop { return }
      }
      :interrupted => {}
      :eof => return
    }
  }
}

fn read_line(edit input: prompt.Input, names: [Text]) -> prompt.LineResult {
  terminal.prompt(screen => with screen_io.ScreenIo = screen {
    input.read(
      complete: before => complete(before, names),
      validate: (before, after) => validate("{before}{after}", names),
      highlight: (before, after) => highlight("{before}{after}", names),
    )
  })
}

fn complete(before_cursor: Str, names: [Text]) -> ui.Completions {
  found = command.complete(before_cursor, names)
  ui.Completions { start: found.start, candidates: found.candidates }
}

fn highlight(line: Str, names: [Text]) -> List<tui.StyledRange> {
  if not command.has_mistake(line, names) { return [] }
  [tui.StyledRange { start: 0, end: line.size, style: tui.Style { color: :red, underline: true } }]
}

fn validate(line: Str, names: [Text]) -> ui.Validation {
  _ = command.parse(line, names) catch e { return :invalid(e.message) }
  :valid
}

// Reads plain lines, wherever the prompt can't be used. A malformed line is reported, and the lines
// after it are still answered.
fn Shell.run_lines(self, source: Source) -> u8 {
  // What's answered is the line that was just read.
  claim before Shell.answer(_, typed, _) {
    last io.Reader.read_line returned found
      and found is some(line)
      and command.parse(line.utf8_lossy(), @traces.keys()) returns parsed
      and parsed == typed
  }

  // No line is passed over: it's answered or found to be malformed before the next is read.
  claim before io.Reader.read_line(_, _) {
    after io.Reader.read_line returned some(_) { Shell.answer called or command.parse failed _ }
  }

  // No line is read once an answer couldn't be written.
  claim before io.Reader.read_line(_, _) { io.write_stdout never failed }
  claim never uses Console except [io.write_stdout]

  names = @traces.keys()
  var input = io.stdin(), line_number = 0, exit_code: u8 = 0
  while input.read_line() is some(line) {
    line_number += 1
    typed = command.parse(line.utf8_lossy(), names) catch e {
      exit_code = io.report(1, "burst: line {line_number}: {system.unquoted_line(e.message)}")
      continue
    }

    if @print_answer(typed, source) is :stop { break }
  }

  exit_code
}

fn Shell.print_answer(self, typed: Command, source: Source) -> Next {
  claim if result is :carry_on { io.write_stdout never failed }

  output.write_answer(source, batch => @answer_into(edit batch, typed))
}

// This stands apart so that it can have a claim, which `print_answer`'s proof needs.
fn Shell.answer_into(self, edit batch: output.Batch, typed: Command) -> Next {
  claim if succeeds or fails output.Interrupted(_) { io.write_stdout never failed }

  @answer(typed, line => batch.print(line))
}

fn Shell.answer<E>(self, typed: Command, print: fn(Str) fails E) -> Next {
  // A report is for a trace that was asked for, under its own name, and answers what was typed.
  claim before report.write(name, trace, question, _) {
    typed is :ask(asked, chosen)
      and question == asked
      and (chosen is none or chosen == name)
      and @traces.get(name) == trace
  }

  // Each of those is answered, once.
  claim before report.write(name, _, _, _) { report.write(name: name) never called }
  claim if succeeds and typed is :ask(_, chosen) {
    every name, _ in @traces {
      if chosen is none or chosen == name { report.write(name: name) returned _ }
    }
  }

  match typed {
    :blank => {}
    :keyword(:traces) => @list_traces(print)
    :keyword(:help) => print(command.help)
    :keyword(:quit) => return :stop
    :ask(question, chosen) => for name, trace in @traces {
      if chosen is none or chosen == name { report.write(name, trace, question, print) }
    }
  }

  :carry_on
}

fn Shell.list_traces<E>(self, print: fn(Str) fails E) {
  for name, trace in @traces { print("{name}: {trace.summary()}") }
}
