// Arrival traces, and the text format that they're read from.
must not panic

import ./trace_format {
  content_of, form_a_trace, is_valid_line, may_hide_packet, packet_in, packets_on,
}

pub type PacketSize = u64 where it >= 1

// `time` is in microseconds, and `size` is in bytes.
pub data Packet { time: u64, size: PacketSize }

pub type Trace { pub readonly packets: List<Packet> = [], pub readonly total_bytes: u64 = 0 }
  claim every i in 1..@packets.size { @packets[i - 1].time <= @packets[i].time }

  // No burst is larger than the whole trace, so this is why a depth fits in a u64.
  claim @total_bytes == @packets.sum(packet => packet.size)

pub table Problem | message: Str {
  bare_return     | "a line must end with LF or CR LF, and not with CR alone"
  error_value     | "a spreadsheet's error value is in place of the time"
  not_two_fields  | "expected a time in microseconds and a size in bytes"
  bad_time        | "the time must be a whole number of microseconds, below 2^64"
  bad_size        | "the size must be a whole number of bytes, from 1 to below 2^64"
  out_of_order    | "the time is earlier than the previous packet's"
  too_many_bytes  | "the sizes add up to 2^64 bytes or more"
}

pub fn Trace.new() -> Trace { Trace {} }

pub fn Trace.add(edit self, packet: Packet) {
  claim @packets == if succeeds { old @packets + [packet] } else { old @packets }
  claim succeeds == form_a_trace(old @packets + [packet])

  if @packets.last() is some(last) and packet.time < last.time { fail Problem.out_of_order }
  @total_bytes = @total_bytes.checked_add(packet.size) else fail Problem.too_many_bytes
  @packets.push(packet)
}

// Adds the packet on a line such as "1200 64" or "1200,64". A # starts a comment.
pub fn Trace.add_line(edit self, line: [u8]) {
  claim @packets == if succeeds { old @packets + packets_on(line) } else { old @packets }
  claim succeeds == (is_valid_line(line) and form_a_trace(old @packets + packets_on(line)))

  content = read_content(line)
  if not content.is_empty() { @add(parse_packet(content)) }
}

// Returns the line without its comment, or the spaces around it.
pub inline fn read_content(line: [u8]) -> [u8] {
  claim fails == may_hide_packet(line)
  claim if succeeds { result == content_of(line) }

  // In a file whose lines end with CR alone, a comment or a heading would hide later packets.
  text = line.trim()
  if text.has('\r') { fail Problem.bare_return }
  if text.first() == '#' {
    if starts_with_error_value(text) { fail Problem.error_value }
    return []
  }

  line.cut('#').0.trim()
}

const error_values: [Text; 7] = ["#N/A", "#VALUE!", "#REF!", "#DIV/0!", "#NUM!", "#NAME?", "#NULL!"]

// A spreadsheet also writes a run of # for a number that's too wide for its column.
fn starts_with_error_value(text: [u8]) -> Bool {
  marks = text.skip(0, "#")
  word = text[..text.find_in_or_end(separators)]
  error_values.any(value => value.bytes == word) or (marks >= 2 and text.get(marks) == ',')
}

fn parse_packet(content: [u8]) -> Packet {
  claim if succeeds { packet_in(content) == result } else { packet_in(content) is none }

  (time_digits, size_digits) = two_fields(content) else fail Problem.not_two_fields
  time = time_digits.to_u64() else fail Problem.bad_time
  number = size_digits.to_u64() else fail Problem.bad_size
  size = PacketSize.of(number) else fail Problem.bad_size
  Packet { time, size }
}

pub const blanks = ascii_set(" \t")
pub const separators = ascii_set(" \t,")

fn two_fields(content: [u8]) -> ([u8], [u8])? {
  end = try content.find_in(separators)
  comma = content.skip(end, blanks)
  start = if content.get(comma) == ',' { content.skip(comma + 1, blanks) } else { comma }
  second = content[start..]
  if second.find_in(separators) is none { (content[..end], second) } else { none }
}

// Describes the trace, as in "3 packets, 4,500 bytes over 200 us".
pub fn Trace.summary(self) -> Text {
  require not @packets.is_empty()

  micros = @packets[@packets.size - 1].time - @packets[0].time
  packets = in_units_with_commas(u64(@packets.size), "packet")
  bytes = in_units_with_commas(@total_bytes, "byte")
  "{packets}, {bytes} over {"{micros}".with_commas()} us"
}

fn in_units_with_commas(count: u64, noun: Str) -> Text {
  "{"{count}".with_commas()} {noun}{if count == 1 { "" } else { "s" }}"
}
