// What numbers, rates and sizes mean as people write them, for the claims about reading and
// printing them. None of this is built, and its arithmetic is exact.
import ./amount { Amount }
import ./question { Question }

pub spec fn are_digits(text: [u8]) -> Bool {
  text.size > 0 and every byte in text { '0' <= byte <= '9' }
}

// Whether the text is a number such as 12 or 12.5.
pub spec fn is_number(text: [u8]) -> Bool {
  (whole, after_point) = text.cut('.')
  are_digits(whole) and (after_point is none or are_digits(after_point else []))
}

// Whether the text is a number that's exactly `numerator / denominator`.
pub spec fn spells(text: [u8], numerator: Int, denominator: Int) -> Bool {
  (whole, after_point) = text.cut('.')
  fraction = after_point else []
  is_number(text)
    and value_of_digits(whole + fraction, 10) * denominator == numerator * pow10(fraction.size)
}

// The bits per second in one of this unit, if it is one.
spec fn bits_per_second(symbol: [u8]) -> Int? {
  if symbol.size == 0 { return none }
  (scale, base) = match symbol[0] {
    'k' => (1000, symbol[1..])
    'M' => (1_000_000, symbol[1..])
    'G' => (1_000_000_000, symbol[1..])
    'T' => (1_000_000_000_000, symbol[1..])
    else => (1, symbol)
  }

  if base == "bit/s" or base == "bps" { scale } else if base == "B/s" { 8 * scale } else { none }
}

// The bytes in one of this unit, if it is one.
spec fn bytes_per_unit(symbol: [u8]) -> Int? {
  if symbol == "B" or symbol == "bytes" { return 1 }
  if symbol == "kB" { return 1000 }
  if symbol == "MB" { return 1000 * 1000 }
  if symbol == "GB" { return 1000 * 1000 * 1000 }
  if symbol == "KiB" { return 1024 }
  if symbol == "MiB" { return 1024 * 1024 }
  if symbol == "GiB" { return 1024 * 1024 * 1024 }
  none
}

pub spec fn scale_of(amount: Amount, symbol: [u8]) -> Int? {
  match amount {
    :rate => bits_per_second(symbol)
    :size => bytes_per_unit(symbol)
  }
}

// Whether the number times its unit is exactly `value` bits per second, or bytes.
pub spec fn spells_amount(amount: Amount, number: [u8], symbol: [u8], value: Int) -> Bool {
  scale_of(amount, symbol) is some(scale) and spells(number, value, scale)
}

const number_bytes = ascii_set("0123456789.")
const spaces = ascii_set(" \t\n\r\u{c}")

// A text that's cut into a number, its unit and the rest. The unit runs up to the next space.
pub spec fn fields_of(line: [u8]) -> ([u8], [u8], [u8]) {
  text = line.trim_start_chars(spaces)
  number_end = text.skip(0, number_bytes)
  after_number = text[number_end..].trim_start_chars(spaces)
  unit_end = after_number.find_in_or_end(spaces)
  (text[..number_end], after_number[..unit_end], after_number[unit_end..].trim_start_chars(spaces))
}

// If the text starts with this rate or size, what follows it.
pub spec fn after_amount(text: [u8], amount: Amount, value: Int) -> [u8]? {
  (number, unit, rest) = fields_of(text)
  if spells_amount(amount, number, unit, value) { rest } else { none }
}

// If the line's first word is this one, what follows it.
pub spec fn after_word(line: [u8], word: [u8]) -> [u8]? {
  text = line.trim_start_chars(spaces)
  end = text.find_in_or_end(spaces)
  if text[..end] == word { text[end..].trim_start_chars(spaces) } else { none }
}

pub spec fn after_question(line: [u8], question: Question) -> [u8]? {
  match question {
    :depth_at(rate) => after_amount(line, :rate, rate)
    :rate_for(depth) => after_amount(try after_word(line, "burst"), :size, depth)
    :check(rate, depth) => {
      after_rate = try after_amount(try after_word(line, "check"), :rate, rate)
      after_amount(after_rate, :size, depth)
    }
  }
}

// Whether the line is this question and then this name, which may be empty, with nothing else but
// spaces.
pub spec fn asks_for(line: [u8], question: Question, name: [u8]) -> Bool {
  after_question(line, question) is some(rest) and rest.trim_chars(spaces) == name
}
