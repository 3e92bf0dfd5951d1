// burst TRACE...
//
// Loads the traces, and then answers commands about them, whether typed or piped: the burst that a
// rate needs, the rate that a burst needs, or what a policer with both drops.
must be proved

import cli
import io
import system
import ./names
import ./shell { Shell }
import ./trace { Trace }
import ./trace_file { BadLine }

// Finds the smallest token bucket that passes an arrival trace, at each rate that you type.
data Options {
  // a file with a line for each packet: its time in microseconds and its size in bytes
  files: Files,
}

type Files = List<cli.File> where it.size > 0

Options is cli.Cli { files as "TRACE" }

type LoadError { message: Text }

fn load_trace(file: cli.File) -> Trace {
  claim if succeeds {
    any trace_file.read(path) returned found { path == file.path() and found.trace == result }
  }

  claim succeeds == any trace_file.read(_) returned found { not found.trace.packets.is_empty() }

  // A line that may have been a packet gets its notice.
  claim after trace_file.read(_) returned found {
    if found.doubtful_line is some(number) { warn_of_heading(file, number) called }
  }

  loaded = trace_file.read(file.path()) catch e {
    fail LoadError {
      message: match e {
        BadLine(line) => "{file.text()}: {line.message()}"
        io.Error(error) => "{error.unquoted()}"
      },
    }
  }

  if loaded.doubtful_line is some(number) { warn_of_heading(file, number) }
  if loaded.trace.packets.is_empty() {
    fail LoadError { message: "{file.text()}: there are no packets" }
  }

  loaded.trace
}

fn warn_of_heading(file: cli.File, line_number: Int) {
  Log.line("burst: {system.unquoted_line(file.text())}: line {line_number} was taken as a heading")
}

spec fn was_loaded(file: cli.File, trace: Trace) -> Bool {
  any load_trace(source) returned found { source == file and found == trace }
}

fn load_traces(files: [cli.File]) -> Map<Text, Trace> {
  // No trace is lost to another: each file's is there, in order and under its own name.
  claim if succeeds {
    result.size == files.size
      and names.for_files(files.map(file => copy file.text())) == result.keys()
      and every i, trace in result.values() { was_loaded(files[i], trace) }
  }

  claim if fails {
    names.for_files(files.map(file => copy file.text())) is none or load_trace failed _
  }

  trace_names = names.for_files(files.map(file => copy file.text()))
    else fail LoadError { message: "two traces have the same name" }

  var traces = Map<Text, Trace>()
  for i, file in files {
    invariant traces.keys() == trace_names[..i]

    traces[trace_names[i]] = load_trace(file)
  }

  traces
}

fn main() -> u8 {
  // The shell gets the traces of all the files that were named.
  claim before load_traces(files) {
    any cli.read<Options>(_, _, _, _, _) returned options { files == options.files }
  }

  claim before Shell.run(shell) {
    any load_traces(_) returned traces { identical(shell.traces, traces) }
  }

  options = cli.read<Options>("burst") catch e { return cli.report(e) }
  traces = load_traces(options.files) catch e {
    return io.report(2, "burst: {system.unquoted_line(e.message)}")
  }

  Shell { traces }.run() catch e { return io.report(2, "burst: {e}") }
}
