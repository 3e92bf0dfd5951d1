// The loop that reads commands and answers them.
import io
import system
import ./command { Command }
import ./report
import ./trace { Trace }

// Every trace has at least one packet.
pub data Shell { traces: Map<Text, Trace> }

// Answers each line of standard input, and returns the exit code. A malformed line is reported, and
// the lines after it are still answered.
pub fn Shell.run_lines(self) -> u8 {
  names = @traces.keys()
  var input = io.stdin(), line_number = 0, exit_code: u8 = 0
  while input.read_line() is some(line) {
    line_number += 1
    typed = command.parse(line.utf8_lossy(), names) catch e {
      exit_code = io.report(1, "burst: line {line_number}: {system.unquoted_line(e.message)}")
      continue
    }

    if @answer(typed) is :stop { break }
  }

  exit_code
}

type Next = carry_on | stop

fn Shell.answer(self, typed: Command) -> Next {
  match typed {
    :blank => {}
    :keyword(:traces) => @list_traces()
    :keyword(:help) => Console.print(command.help)
    :keyword(:quit) => return :stop
    :size(rate, chosen) => for name, loaded in @traces {
      if chosen is none or chosen == name {
        report.write(name, loaded, rate, line => Console.print(line))
      }
    }
  }

  :carry_on
}

fn Shell.list_traces(self) {
  for name, loaded in @traces { Console.print("{name}: {loaded.summary()}") }
}
