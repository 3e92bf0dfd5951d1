// Tells a line that names a trace's columns from a packet, even one that's mistyped.
//
// It goes by the line's outline, which is the line in ASCII. Each other character is replaced there
// by one that stands for its kind.
must not panic

import unicode
import ./heading_format {
  as_ascii, columns_in, opens_with_two_numbers, reads_as_heading, reads_as_name, has_letters,
  has_digits, is_quoted_at, open_brackets_at, names_columns, with_names_whole,
}
import ./trace { blanks, separators }

const letters = ascii_set_where(c => c is 'a'..='z' | 'A'..='Z')
const digits = ascii_set("0123456789")

const any_letter: u8 = 'a'
const any_digit: u8 = '0'
const any_sign: u8 = '?'

// What the bytes that aren't UTF-8 may be.
table StrayBytes | stand_in: u8 {
  letters        | any_letter  // as in a name that's in GBK
  signs          | any_sign    // as Latin-1's no-break space is, between the words of "1st seen"
}

// Whether the text may be passed over as a heading. It has no comment, and no spaces around it.
//
// It isn't enough that it's not a packet: passing over "0,15OO" would lose one. If it has a digit,
// there has to be some way to read it as named columns.
pub fn is_heading(content: [u8]) -> Bool {
  claim result == reads_as_heading(content)

  StrayBytes.all.any(stray => {
    outline = outline_of(content, stray)
    if not has_digit(outline) { return true }

    // A comma in quotes or brackets may end a column, as in `"time,size" 1`, or be part of a name,
    // as in `time,bytes[0,1]`.
    has_named_columns(outline) or has_named_columns(hide_inner_commas(outline))
  })
}

// No rule can always tell a heading that has a digit from a damaged packet, such as "O,15OO".
pub fn is_doubtful(heading: [u8]) -> Bool {
  claim result == has_digits(as_ascii(heading, any_letter))

  has_digit(outline_of(heading, :letters))
}

fn outline_of(content: [u8], stray: StrayBytes) -> List<u8> {
  claim result == as_ascii(content, stray.stand_in)

  if content.is_ascii() { return copy content }

  // Decoding marks those bytes with U+FFFD, so one that's really in the text has to go first.
  content.replace("\u{fffd}", [any_sign]).utf8_lossy().char_list().map(c => {
    if Int(c) < 128 {
      u8(Int(c))
    } else if c == '\u{fffd}' {
      stray.stand_in
    } else if unicode.is_letter(c) {
      any_letter
    } else if unicode.is_digit(c) {
      any_digit
    } else {
      any_sign
    }
  })
}

fn has_named_columns(text: [u8]) -> Bool {
  claim result == names_columns(text)

  columns = columns_of(text)
  columns.any(is_name) and not columns.any(is_number) and not starts_with_two_numbers(text)
}

// Makes a sign of each comma that's in quotes or brackets, which needs a closing one after it.
fn hide_inner_commas(text: [u8]) -> List<u8> {
  claim result == with_names_whole(text)

  last_quote = text.find_last('"') else 0
  last_closing = text.find_last_where(byte => byte is ')' | ']') else 0
  var hidden = copy text, is_quoted = false, depth = 0
  for at, byte in text {
    invariant is_quoted == is_quoted_at(text, at) and depth == open_brackets_at(text, at)
    invariant every i in 0..text.size {
      hidden[i] == if i < at { with_names_whole(text)[i] } else { text[i] }
    }

    match byte {
      '"' => is_quoted = not is_quoted and at < last_quote
      '(' | '[' if not is_quoted => depth += 1
      ')' | ']' if not is_quoted and depth > 0 => depth -= 1
      ',' if is_quoted or (depth > 0 and at < last_closing) => hidden[at] = any_sign
      else => {}
    }
  }

  hidden
}

// A name may have spaces, as "Port 7 arrivals" does, so only the first is sure to end a column.
fn columns_of(text: [u8]) -> List<[u8]> {
  claim result == columns_in(text)

  if text.has(',') { return text.split_where(byte => byte == ',') }

  end = text.find_in_or_end(blanks)
  [text[..end], text[end..]]
}

// "t0" and "1st_seen" are names, but "1500 bytes" and "0x5dc" aren't.
fn is_name(column: [u8]) -> Bool {
  claim result == reads_as_name(column)

  first_letter = column.find_in(letters)
  words = column.split_where(byte => not letters.has(byte) and not digits.has(byte))
  (first_letter is some(at) and not has_digit(column[..at])) or words.count(has_letter) >= 2
}

// A number may have a sign, a point, quotes or any other marks.
fn is_number(text: [u8]) -> Bool { has_digit(text) and not has_letter(text) }

fn starts_with_two_numbers(text: [u8]) -> Bool {
  claim result == opens_with_two_numbers(text)

  end = text.find_in_or_end(separators)
  rest = text[text.skip(end, separators)..]
  is_number(text[..end]) and is_number(rest[..rest.find_in_or_end(separators)])
}

fn has_digit(text: [u8]) -> Bool { text.find_in(digits) is not none }

fn has_letter(text: [u8]) -> Bool { text.find_in(letters) is not none }
