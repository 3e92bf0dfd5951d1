// Why reading a line at a time gives the packets of the whole file.
part of trace_file

spec fn is_allowed(line: [u8], is_at_top: Bool) -> Bool {
  is_valid_line(line) or (is_at_top and is_heading_line(line))
}

spec fn are_allowed(lines: [List<u8>], is_at_top: Bool) -> Bool {
  if is_at_top { are_valid_from_top(lines) } else { are_valid_lines(lines) }
}

// Whether the lines before this position are valid, and have these packets.
spec fn is_read_up_to(contents: [u8], position: Int, packets: [Packet], is_at_top: Bool) -> Bool {
  opaque
  if not 0 <= position <= contents.size { return false }
  rest = contents[position..].parts('\n')
  packets_of(lines_of(contents)) == packets + packets_of(rest)
    and are_valid_from_top(lines_of(contents)) == are_allowed(rest, is_at_top)
}

spec fn is_line_at(contents: [u8], position: Int, line: [u8], is_last: Bool) -> Bool {
  end = position + line.size
  0 <= position
    and end <= contents.size
    and contents[position..end] == line
    and (every byte in line { byte != '\n' })
    and if is_last { end == contents.size } else { end < contents.size and contents[end] == '\n' }
}

// What's known of the file once the line at this position is added or refused.
spec fn follows_from_line(
  contents: [u8],
  position: Int,
  packets: [Packet],
  is_at_top: Bool,
  line: [u8],
  is_last: Bool,
) -> Bool {
  longer = packets + packets_on(line)
  if not is_allowed(line, is_at_top) or not form_a_trace(longer) {
    not is_valid_file(contents)
  } else if is_last {
    is_valid_file(contents) and packets_of(lines_of(contents)) == longer
  } else {
    is_read_up_to(contents, position + line.size + 1, longer, is_at_top and is_empty_line(line))
  }
}

proof fn start_of_a_trace(start: [Packet], rest: [Packet]) {
  claim if form_a_trace(start + rest) { form_a_trace(start) }
}

proof fn first_line(line: [u8], rest: [List<u8>], is_at_top: Bool) {
  claim packets_of([line] + rest) == packets_on(line) + packets_of(rest)
  claim are_allowed([line] + rest, is_at_top)
    == (is_allowed(line, is_at_top) and are_allowed(rest, is_at_top and is_empty_line(line)))
}

proof fn one_more_line(
  contents: [u8],
  position: Int,
  packets: [Packet],
  is_at_top: Bool,
  line: [u8],
  is_last: Bool,
) {
  require is_read_up_to(contents, position, packets, is_at_top)
  require is_line_at(contents, position, line, is_last)
  claim follows_from_line(contents, position, packets, is_at_top, line, is_last)

  rest = if is_last { [] } else { contents[position + line.size + 1..].parts('\n') }
  prove contents[position..].parts('\n') == [line] + rest
  first_line(line, rest, is_at_top)
  start_of_a_trace(packets + packets_on(line), packets_of(rest))
}

// The doubtful line, if all the lines before this position are blank or comments.
spec fn doubtful_line_from(contents: [u8], position: Int, number: Int) -> Int? {
  opaque
  if not 0 <= position <= contents.size { return none }
  doubtful_line_in(contents[position..].parts('\n'), number)
}

spec fn follows_at_top(
  contents: [u8],
  position: Int,
  number: Int,
  line: [u8],
  is_last: Bool,
) -> Bool {
  found = doubtful_line_from(contents, position, number)
  if is_doubtful_line(line) { return found == number }
  if is_last or not is_empty_line(line) { return found is none }
  found == doubtful_line_from(contents, position + line.size + 1, number + 1)
}

proof fn one_more_at_top(contents: [u8], position: Int, number: Int, line: [u8], is_last: Bool) {
  require is_line_at(contents, position, line, is_last)
  claim follows_at_top(contents, position, number, line, is_last)

  rest = if is_last { [] } else { contents[position + line.size + 1..].parts('\n') }
  prove contents[position..].parts('\n') == [line] + rest
}
