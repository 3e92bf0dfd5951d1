// Why reading a line at a time gives the packets of the whole file.
part of trace_file

// Whether the lines before this position are valid, and have these packets.
spec fn is_read_up_to(contents: [u8], position: Int, packets: [Packet]) -> Bool {
  opaque
  if not 0 <= position <= contents.size { return false }
  rest = contents[position..].parts('\n')
  packets_of(lines_of(contents)) == packets + packets_of(rest)
    and are_valid_lines(lines_of(contents)) == are_valid_lines(rest)
}

spec fn is_line_at(contents: [u8], position: Int, line: [u8], is_last: Bool) -> Bool {
  end = position + line.size
  0 <= position
    and end <= contents.size
    and contents[position..end] == line
    and (every byte in line { byte != '\n' })
    and if is_last { end == contents.size } else { end < contents.size and contents[end] == '\n' }
}

// What's known of the file once the line at this position is added or refused.
spec fn follows_from_line(
  contents: [u8],
  position: Int,
  packets: [Packet],
  line: [u8],
  is_last: Bool,
) -> Bool {
  longer = packets + packets_on(line)
  if not is_valid_line(line) or not form_a_trace(longer) {
    not is_valid_file(contents)
  } else if is_last {
    is_valid_file(contents) and packets_of(lines_of(contents)) == longer
  } else {
    is_read_up_to(contents, position + line.size + 1, longer)
  }
}

proof fn start_of_a_trace(start: [Packet], rest: [Packet]) {
  claim if form_a_trace(start + rest) { form_a_trace(start) }
}

proof fn first_line(line: [u8], rest: [List<u8>]) {
  claim packets_of([line] + rest) == packets_on(line) + packets_of(rest)
  claim are_valid_lines([line] + rest) == (is_valid_line(line) and are_valid_lines(rest))
}

proof fn one_more_line(
  contents: [u8],
  position: Int,
  packets: [Packet],
  line: [u8],
  is_last: Bool,
) {
  require is_read_up_to(contents, position, packets), is_line_at(contents, position, line, is_last)
  claim follows_from_line(contents, position, packets, line, is_last)

  rest = if is_last { [] } else { contents[position + line.size + 1..].parts('\n') }
  prove contents[position..].parts('\n') == [line] + rest
  first_line(line, rest)
  start_of_a_trace(packets + packets_on(line), packets_of(rest))
}
