// What the text of a trace means, for the claims about reading one. None of this is built.
import ./heading_format { as_ascii, has_digits, reads_as_heading }
import ./trace { Packet }

const digits = ascii_set("0123456789")
const gap_bytes = ascii_set(" \t,")

// The number that these digits spell, if there's nothing else and it's below 2^64.
spec fn number_in(text: [u8]) -> u64? {
  if text.size == 0 or not every byte in text { '0' <= byte <= '9' } { return none }
  value = value_of_digits(text, 10)
  if value < 1 << 64 { u64(value) } else { none }
}

// A packet is written as its time, a gap with at most one comma, and its size.
pub spec fn packet_in(content: [u8]) -> Packet? {
  gap_start = content.skip(0, digits)
  gap_end = content.skip(gap_start, gap_bytes)
  time = number_in(content[..gap_start]) else return none
  size = number_in(content[gap_end..]) else return none
  if size == 0 or content[gap_start..gap_end].count_of(',') > 1 { return none }
  Packet { time, size }
}

// A line without its comment, or the spaces around it.
pub spec fn content_of(line: [u8]) -> [u8] { line.cut('#').0.trim() }

// A spreadsheet writes one of these words for a cell that it can't work out, and fills one that's
// too narrow with #. Such a row had a packet, so it's no comment.
spec fn has_error_value(line: [u8]) -> Bool {
  text = line.trim()
  word = text[..text.find_in_or_end(gap_bytes)]
  marks = text.skip(0, "#")
  word == "#N/A".bytes
    or word == "#VALUE!".bytes
    or word == "#REF!".bytes
    or word == "#DIV/0!".bytes
    or word == "#NUM!".bytes
    or word == "#NAME?".bytes
    or word == "#NULL!".bytes
    or (marks >= 2 and text.get(marks) == ',')
}

// Whether a packet could be lost in what looks like the line's comment.
pub spec fn may_hide_packet(line: [u8]) -> Bool { line.trim().has('\r') or has_error_value(line) }

pub spec fn is_valid_line(line: [u8]) -> Bool {
  not may_hide_packet(line)
    and (content_of(line).size == 0 or packet_in(content_of(line)) is not none)
}

// Whether the line is blank, or only a comment.
pub spec fn is_empty_line(line: [u8]) -> Bool {
  not may_hide_packet(line) and content_of(line).size == 0
}

pub spec fn is_heading_line(line: [u8]) -> Bool {
  not may_hide_packet(line) and content_of(line).size > 0 and reads_as_heading(content_of(line))
}

pub spec fn is_doubtful_line(line: [u8]) -> Bool {
  is_heading_line(line) and has_digits(as_ascii(content_of(line), 'a'))
}

// The line's packet, if it has one.
pub spec fn packets_on(line: [u8]) -> [Packet] {
  if packet_in(content_of(line)) is some(packet) { [packet] } else { [] }
}

// Whether the packets are in time order, and have fewer than 2^64 bytes in all.
pub spec fn form_a_trace(packets: [Packet]) -> Bool {
  (every i in 1..packets.size { packets[i - 1].time <= packets[i].time })
    and packets.sum(packet => packet.size) < 1 << 64
}

// A byte-order mark isn't part of the first line. The CR of a CR LF stays on its line, where it
// counts as a space.
pub spec fn lines_of(contents: [u8]) -> [List<u8>] {
  (contents.strip_prefix("\u{feff}") else contents).parts('\n')
}

pub spec fn packets_of(lines: [List<u8>]) -> [Packet] { lines.flat_map(line => packets_on(line)) }

pub spec fn are_valid_lines(lines: [List<u8>]) -> Bool {
  every line in lines { is_valid_line(line) }
}

// At the top of a file, the first line that isn't blank or a comment may be a heading instead.
pub spec fn are_valid_from_top(lines: [List<u8>]) -> Bool {
  first = lines.first() else return true
  if is_empty_line(first) { return are_valid_from_top(lines[1..]) }
  (is_heading_line(first) or is_valid_line(first)) and are_valid_lines(lines[1..])
}

pub spec fn is_valid_file(contents: [u8]) -> Bool {
  are_valid_from_top(lines_of(contents)) and form_a_trace(packets_of(lines_of(contents)))
}

// The heading's line number, if there's a heading and it has a digit. `number` is the first line's.
pub spec fn doubtful_line_in(lines: [List<u8>], number: Int) -> Int? {
  decreases lines.size

  first = lines.first() else return none
  if is_empty_line(first) { return doubtful_line_in(lines[1..], number + 1) }
  if is_doubtful_line(first) { number } else { none }
}
