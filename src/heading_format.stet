// Which text counts as a trace's heading, for the claims about reading one. None of this is built.
import unicode

const blanks = ascii_set(" \t")
const gap_bytes = ascii_set(" \t,")

pub spec fn is_digit(byte: u8) -> Bool { '0' <= byte <= '9' }

pub spec fn is_letter(byte: u8) -> Bool { 'a' <= byte <= 'z' or 'A' <= byte <= 'Z' }

pub spec fn has_digits(text: [u8]) -> Bool {
  any byte in text { is_digit(byte) }
}

pub spec fn has_letters(text: [u8]) -> Bool {
  any byte in text { is_letter(byte) }
}

pub spec fn stand_in(code: Int) -> u8 {
  if 0 <= code < 128 { return u8(code) }
  scalar = u32.of(code) else return '?'
  c = Char.of(scalar) else return '?'
  if unicode.is_letter(c) { 'a' } else if unicode.is_digit(c) { '0' } else { '?' }
}

// Letters and digits count alike in every language. `stray` stands for bytes that aren't UTF-8.
pub spec fn as_ascii(content: [u8], stray: u8) -> [u8] {
  if every byte in content { byte < 128 } { return content }
  codes = utf8_chars(content.replace("\u{fffd}", "?").utf8_lossy())
  codes.map(code => if code == 0xfffd { stray } else { stand_in(code) })
}

pub spec fn reads_as_number(text: [u8]) -> Bool { has_digits(text) and not has_letters(text) }

// A name has a letter before any digit, or two words with letters.
pub spec fn reads_as_name(column: [u8]) -> Bool {
  words = column.split_where(byte => not is_letter(byte) and not is_digit(byte))
  (any i, byte in column { is_letter(byte) and not has_digits(column[..i]) })
    or words.count(word => has_letters(word)) >= 2
}

pub spec fn columns_in(text: [u8]) -> [[u8]] {
  space = text.find_in_or_end(blanks)
  if text.has(',') { text.split_where(byte => byte == ',') } else { [text[..space], text[space..]] }
}

pub spec fn opens_with_two_numbers(text: [u8]) -> Bool {
  gap_start = text.find_in_or_end(gap_bytes)
  rest = text[text.skip(gap_start, gap_bytes)..]
  reads_as_number(text[..gap_start]) and reads_as_number(rest[..rest.find_in_or_end(gap_bytes)])
}

pub spec fn names_columns(text: [u8]) -> Bool {
  (any column in columns_in(text) { reads_as_name(column) })
    and (every column in columns_in(text) { not reads_as_number(column) })
    and not opens_with_two_numbers(text)
}

// Whether the place just before this byte is between a pair of double quotes.
pub spec fn is_quoted_at(text: [u8], at: Int) -> Bool {
  0 <= at <= text.size and text[..at].count_of('"') % 2 == 1 and text[at..].has('"')
}

// A bracket doesn't count if it's in quotes. Either kind closes the other, as in "[0,1)".
pub spec fn open_brackets_at(text: [u8], at: Int) -> Int {
  decreases at

  if not 0 < at <= text.size { return 0 }
  before = open_brackets_at(text, at - 1)
  if is_quoted_at(text, at - 1) { return before }
  match text[at - 1] {
    '(' | '[' => before + 1
    ')' | ']' => max(before - 1, 0)
    else => before
  }
}

spec fn is_enclosed_at(text: [u8], at: Int) -> Bool {
  is_quoted_at(text, at)
    or (open_brackets_at(text, at) > 0 and any i in at..text.size { text[i] is ')' | ']' })
}

// A comma in quotes or brackets is part of a name, like any other sign.
pub spec fn with_names_whole(text: [u8]) -> [u8] {
  range_list(0, text.size)
    .map(at => if text[at] == ',' and is_enclosed_at(text, at) { '?' } else { text[at] })
}

pub spec fn is_ascii_heading(text: [u8]) -> Bool {
  not has_digits(text) or names_columns(text) or names_columns(with_names_whole(text))
}

pub spec fn reads_as_heading(content: [u8]) -> Bool {
  is_ascii_heading(as_ascii(content, 'a')) or is_ascii_heading(as_ascii(content, '?'))
}
