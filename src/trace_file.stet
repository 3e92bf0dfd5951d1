// Reads a trace from its file, a buffer at a time.
part proofs/heading, proofs/trace_file

import io
import system
import ./heading { is_doubtful, is_heading }
import ./heading_format {
  as_ascii, columns_in, has_digits, has_letters, is_digit, is_letter, reads_as_heading,
  reads_as_name, names_columns, with_names_whole,
}
import ./trace { Packet, Problem, Trace, read_content }
import ./trace_format {
  are_valid_from_top, are_valid_lines, content_of, is_empty_line, is_heading_line, form_a_trace,
  is_valid_file, is_valid_line, packet_in, packets_on, lines_of, packets_of, doubtful_line_in,
  is_doubtful_line,
}

// `doubtful_line` is the number of a line that was taken as a heading, but may have been a packet.
pub data Loaded { trace: Trace, doubtful_line: Int? }

// `is_first` is whether the lines above it are all blank or comments.
pub data BadLine { number: Int, problem: Problem, is_first: Bool }

pub fn BadLine.message(self) -> Text {
  may_be_heading = @is_first and @problem is :not_two_fields | :bad_time | :bad_size
  advice = if may_be_heading { "; put a # in front if the line is a heading" } else { "" }
  "line {@number}: {@problem.message}{advice}"
}

const byte_order_mark: [u8] = [0xef, 0xbb, 0xbf]

// Fails with `changed` if another program writes to the file meanwhile.
//
// This finds the lines itself, because a proof can't follow `each_line`.
pub fn read(path: Path) -> Loaded {
  claim never uses files except [files.read]

  // If nothing changes the file meanwhile, the trace has exactly its packets, in order.
  claim every contents: List<u8> {
    if succeeds and io.holds(path.display(), contents) {
      is_valid_file(contents) and result.trace.packets == packets_of(lines_of(contents))
    }
  }

  // A heading with a digit is reported, by its line's number, and no other line is.
  claim every contents: List<u8> {
    if succeeds and io.holds(path.display(), contents) {
      result.doubtful_line == doubtful_line_in(lines_of(contents), 1)
    }
  }

  // A valid file is never refused.
  claim every contents: List<u8> {
    if fails BadLine(_) and io.holds(path.display(), contents) { not is_valid_file(contents) }
  }

  file = io.open(path)
  at_start = file.stat()
  var input = file.reader(), loaded = Trace.new(), number = 1, doubtful_line: Int? = none
  _ = input.fill(byte_order_mark.size)
  if input.buffered().starts_with(byte_order_mark) { input.skip(byte_order_mark.size) }

  var is_at_top = true    // The lines so far are all blank or comments.
  var searched: Size = 0  // This much of the current line is known to have no LF.
  loop {
    invariant input.name == path.display() and input.end == system.no_limit
    invariant searched <= input.buffered().size
    invariant every i in 0..searched { input.buffered()[i] != '\n' }
    invariant every contents: List<u8> {
      if io.holds(path.display(), contents) {
        is_read_up_to(contents, input.position(), loaded.packets, is_at_top)
      }
    }

    invariant if is_at_top { doubtful_line is none }
    invariant every contents: List<u8> {
      if io.holds(path.display(), contents) {
        doubtful_line_in(lines_of(contents), 1)
          == if is_at_top {
            doubtful_line_from(contents, input.position(), number)
          } else {
            doubtful_line
          }
      }
    }

    is_last = input.fill(searched + 1) == searched
    searched += input.buffered()[searched..].find_or_end('\n')
    if searched == input.buffered().size and not is_last { continue }

    line = input.buffered()[..searched]
    prove every contents: List<u8> {
      if io.holds(path.display(), contents) {
        is_line_at(contents, input.position(), line, is_last)
      }
    }

    prove every contents: List<u8> {
      if io.holds(path.display(), contents) {
        follows_from_line(contents, input.position(), loaded.packets, is_at_top, line, is_last)
      }
    } by {
      one_more_line(contents, input.position(), loaded.packets, is_at_top, line, is_last)
    }

    prove every contents: List<u8> {
      if io.holds(path.display(), contents) {
        follows_at_top(contents, input.position(), number, line, is_last)
      }
    } by {
      one_more_at_top(contents, input.position(), number, line, is_last)
    }

    is_first = is_at_top
    is_in_doubt = take_line(edit loaded, line, edit is_at_top) catch problem {
      fail BadLine { number, problem, is_first }
    }

    if is_in_doubt { doubtful_line = number }
    if is_last {
      // A pipe is written to as it's read, but that can't change what has been read.
      if at_start.kind is :file and file.stat() != at_start { fail file.error(:changed) }
      return Loaded { trace: loaded, doubtful_line }
    }

    input.skip(searched + 1)
    searched = 0
    number += 1
  }
}

// Adds the line's packet, if it has one. The first line with any content may be a heading instead.
// Returns whether it was a doubtful one.
fn take_line(edit loaded: Trace, line: [u8], edit is_at_top: Bool) -> Bool {
  claim succeeds
    == (is_allowed(line, old is_at_top) and form_a_trace(old loaded.packets + packets_on(line)))
  claim if succeeds {
    loaded.packets == old loaded.packets + packets_on(line)
      and is_at_top == (old is_at_top and is_empty_line(line))
      and result == (old is_at_top and is_doubtful_line(line))
  }

  proof a_packet_is_no_heading(content_of(line))
  if is_at_top {
    content = read_content(line)
    if content.is_empty() { return false }

    is_at_top = false
    if is_heading(content) { return is_doubtful(content) }
  }

  loaded.add_line(line)
  false
}
