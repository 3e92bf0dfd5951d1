// Reads a trace from its file, a buffer at a time.
part proofs/trace_file

import io
import system
import ./trace { Packet, Problem, Trace }
import ./trace_format {
  are_valid_lines, form_a_trace, is_valid_file, is_valid_line, packets_on, lines_of, packets_of,
}

pub data BadLine { number: Int, problem: Problem }

const byte_order_mark: [u8] = [0xef, 0xbb, 0xbf]

// Fails with `changed` if another program writes to the file meanwhile.
//
// This finds the lines itself, because a proof can't follow `each_line`.
pub fn read(path: Path) -> Trace {
  claim never uses files except [files.read]

  // If nothing changes the file meanwhile, the trace has exactly its packets, in order.
  claim every contents: List<u8> {
    if succeeds and io.holds(path.display(), contents) {
      is_valid_file(contents) and result.packets == packets_of(lines_of(contents))
    }
  }

  // A valid file is never refused.
  claim every contents: List<u8> {
    if fails BadLine(_) and io.holds(path.display(), contents) { not is_valid_file(contents) }
  }

  file = io.open(path)
  at_start = file.stat()
  var input = file.reader(), loaded = Trace.new(), number = 1
  _ = input.fill(byte_order_mark.size)
  if input.buffered().starts_with(byte_order_mark) { input.skip(byte_order_mark.size) }

  var searched: Size = 0  // This much of the current line is known to have no LF.
  loop {
    invariant input.name == path.display() and input.end == system.no_limit
    invariant searched <= input.buffered().size
    invariant every i in 0..searched { input.buffered()[i] != '\n' }
    invariant every contents: List<u8> {
      if io.holds(path.display(), contents) {
        is_read_up_to(contents, input.position(), loaded.packets)
      }
    }

    is_last = input.fill(searched + 1) == searched
    searched += input.buffered()[searched..].find_or_end('\n')
    if searched == input.buffered().size and not is_last { continue }

    line = input.buffered()[..searched]
    prove every contents: List<u8> {
      if io.holds(path.display(), contents) {
        is_line_at(contents, input.position(), line, is_last)
      }
    }

    prove every contents: List<u8> {
      if io.holds(path.display(), contents) {
        follows_from_line(contents, input.position(), loaded.packets, line, is_last)
      }
    } by {
      one_more_line(contents, input.position(), loaded.packets, line, is_last)
    }

    loaded.add_line(line) catch problem { fail BadLine { number, problem } }
    if is_last {
      // A pipe is written to as it's read, but that can't change what has been read.
      if at_start.kind is :file and file.stat() != at_start { fail file.error(:changed) }
      return loaded
    }

    input.skip(searched + 1)
    searched = 0
    number += 1
  }
}
