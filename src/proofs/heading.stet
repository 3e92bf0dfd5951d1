// What a heading can and can't do to a trace.
part of trace_file

proof fn a_packet_is_no_heading(content: [u8]) {
  claim if packet_in(content) is not none { not reads_as_heading(content) }

  if packet_in(content) is not none { numbers_are_no_heading(content) }
}

// No mistake in a packet's digits, signs or separators can get it passed over.
pub proof fn numbers_are_no_heading(content: [u8]) {
  require every byte in content { byte < 128 }
  claim if not has_letters(content) and has_digits(content) { not reads_as_heading(content) }

  if not has_letters(content) {
    names_need_letters(content)
    names_need_letters(with_names_whole(content))
  }
}

proof fn names_need_letters(text: [u8]) {
  require not has_letters(text)
  claim not names_columns(text)

  prove every column in columns_in(text) { not reads_as_name(column) } by {
    no_letters_in_parts(text, byte => byte == ',')
    no_letters_in_parts(column, byte => not is_letter(byte) and not is_digit(byte))
  }
}

proof fn no_letters_in_parts(text: [u8], is_gap: fn(u8) -> Bool) {
  require not has_letters(text)
  decreases text.size
  claim every part in text.split_where(is_gap) { not has_letters(part) }

  if text.find_where(is_gap) is some(end) { no_letters_in_parts(text[end + 1..], is_gap) }
}

// A file that's valid if no heading is allowed is still valid. Its packets are `packets_of` its
// lines either way.
pub proof fn a_heading_is_optional(lines: [List<u8>]) {
  claim if are_valid_lines(lines) { are_valid_from_top(lines) }
}

// With the heading or without it, the file is just as valid, and has the same packets.
pub proof fn a_heading_changes_nothing(top: [List<u8>], heading: [u8], rest: [List<u8>]) {
  require every line in top { is_empty_line(line) }
  require is_heading_line(heading)
  claim are_valid_from_top(top + [heading] + rest) == are_valid_lines(top + rest)
  claim packets_of(top + [heading] + rest) == packets_of(top + rest)

  a_packet_is_no_heading(content_of(heading))
  if top.size > 0 {
    a_heading_changes_nothing(top[1..], heading, rest)
    prove top + [heading] + rest == [top[0]] + (top[1..] + [heading] + rest)
    prove top + rest == [top[0]] + (top[1..] + rest)
  }
}

// Whatever counts as a heading, a line with a digit outside its comment is never lost in silence.
pub proof fn no_digit_is_lost(lines: [List<u8>], number: Int, at: Int) {
  require are_valid_from_top(lines), 0 <= at < lines.size
  require has_digits(as_ascii(content_of(lines[at]), 'a'))
  decreases lines.size
  claim packets_on(lines[at]).size == 1 or doubtful_line_in(lines, number) == number + at

  if at > 0 and is_empty_line(lines[0]) { no_digit_is_lost(lines[1..], number + 1, at - 1) }
}
