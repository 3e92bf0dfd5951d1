// Reads a trace from its file.
part proofs/heading, proofs/trace_file

import io
import ./heading { is_doubtful, is_heading }
import ./heading_format {
  as_ascii, columns_in, has_digits, has_letters, is_digit, is_letter, reads_as_heading,
  reads_as_name, names_columns, with_names_whole,
}
import ./lines { Lines }
import ./trace { Packet, Problem, Trace, read_content }
import ./trace_format {
  are_valid_from_top, are_valid_lines, content_of, is_empty_line, is_heading_line, form_a_trace,
  is_valid_file, is_valid_line, packet_in, packets_on, lines_of, packets_of, doubtful_line_in,
  is_doubtful_line,
}

// `doubtful_line` is the number of a line that was taken as a heading, but may have been a packet.
pub data Loaded { trace: Trace, doubtful_line: Int? }

// `is_first` is whether the lines above it are all blank or comments.
pub data BadLine { number: Int, problem: Problem, is_first: Bool }

pub fn BadLine.message(self) -> Text {
  may_be_heading = @is_first and @problem is :not_two_fields | :bad_time | :bad_size
  advice = if may_be_heading { "; put a # in front if the line is a heading" } else { "" }
  "line {@number}: {@problem.message}{advice}"
}

// Fails with `changed` if another program writes to the file meanwhile.
pub fn read(path: Path) -> Loaded {
  claim never uses files except [files.read]

  // If nothing changes the file meanwhile, the trace has exactly its packets, in order.
  claim every contents: List<u8> {
    if succeeds and io.holds(path.display(), contents) {
      is_valid_file(contents) and result.trace.packets == packets_of(lines_of(contents))
    }
  }

  // A heading with a digit is reported, by its line's number, and no other line is.
  claim every contents: List<u8> {
    if succeeds and io.holds(path.display(), contents) {
      result.doubtful_line == doubtful_line_in(lines_of(contents), 1)
    }
  }

  // A valid file is never refused.
  claim every contents: List<u8> {
    if fails BadLine(_) and io.holds(path.display(), contents) { not is_valid_file(contents) }
  }

  file = io.open(path)
  at_start = file.stat()
  var lines = Lines.new(file)
  var loaded = read_top(edit lines)
  read_rest(edit lines, edit loaded.trace)

  // A pipe is written to as it's read, but that can't change what has been read.
  if at_start.kind is :file and file.stat() != at_start { fail file.error(:changed) }

  loaded
}

// Reads through the first line that isn't blank or a comment, which is a heading or a packet.
fn read_top(edit lines: Lines) -> Loaded {
  proved require lines.number == 0
  claim lines.name() == (old lines).name()
  claim every contents: List<u8> {
    if succeeds and io.holds(lines.name(), contents) {
      is_top_of((old lines).unread(contents), result, lines.unread(contents))
    }
  }

  claim every contents: List<u8> {
    if fails BadLine(_) and io.holds(lines.name(), contents) {
      not are_valid_from_top((old lines).unread(contents))
    }
  }

  while lines.advance() {
    invariant lines.name() == (old lines).name()
    invariant every contents: List<u8> {
      if io.holds(lines.name(), contents) {
        load_alike((old lines).unread(contents), lines.unread(contents), lines.number + 1)
      }
    }

    {
      content = read_content(lines.current())
      if content.is_empty() { continue }

      proof a_packet_is_no_heading(content)
      var trace = Trace.new()
      if is_heading(content) {
        doubtful_line = if is_doubtful(content) { lines.number } else { none }
        return Loaded { trace, doubtful_line }
      }

      trace.add_line(lines.current())
      return Loaded { trace, doubtful_line: none }
    } catch problem {
      fail BadLine { number: lines.number, problem, is_first: true }
    }
  }

  Loaded { trace: Trace.new(), doubtful_line: none }
}

// Adds the packets on the lines that are left.
fn read_rest(edit lines: Lines, edit trace: Trace) {
  claim every contents: List<u8> {
    if io.holds(lines.name(), contents) {
      rest = (old lines).unread(contents)
      packets = old trace.packets + packets_of(rest)
      (if succeeds { are_valid_lines(rest) and trace.packets == packets })
        and if fails BadLine(_) { not (are_valid_lines(rest) and form_a_trace(packets)) }
    }
  }

  claim lines.name() == (old lines).name()

  while lines.advance() {
    invariant lines.name() == (old lines).name()
    invariant every contents: List<u8> {
      if io.holds(lines.name(), contents) {
        (all, rest) = ((old lines).unread(contents), lines.unread(contents))
        are_valid_lines(all) == are_valid_lines(rest)
          and old trace.packets + packets_of(all) == trace.packets + packets_of(rest)
      }
    }

    trace.add_line(lines.current()) catch problem {
      fail BadLine { number: lines.number, problem, is_first: false }
    }
  }
}
