// Rates as people type them, such as "2.5 Gbit/s". They're held in whole bits per second.
must not panic

part proofs/rate

import ./fixed_point
import ./notation { are_digits, bits_per_second, spells_rate }

// One of these is `bits` times ten to the `power`, in bits per second.
table Unit | symbol: Str | bits: u8 | power: u8 {
  bit      | "bit/s"     | 1        | 0
  kilobit  | "kbit/s"    | 1        | 3
  megabit  | "Mbit/s"    | 1        | 6
  gigabit  | "Gbit/s"    | 1        | 9
  terabit  | "Tbit/s"    | 1        | 12
  bps      | "bps"       | 1        | 0
  kbps     | "kbps"      | 1        | 3
  mbps     | "Mbps"      | 1        | 6
  gbps     | "Gbps"      | 1        | 9
  tbps     | "Tbps"      | 1        | 12
  byte     | "B/s"       | 8        | 0
  kilobyte | "kB/s"      | 8        | 3
  megabyte | "MB/s"      | 8        | 6
  gigabyte | "GB/s"      | 8        | 9
  terabyte | "TB/s"      | 8        | 12
}

pub table Problem | message: Str {
  bad_number      | "a rate starts with a number, such as 10 or 2.5"
  no_unit         | "the rate needs a unit, such as Mbit/s"
  unknown_unit    | "unknown unit: try kbit/s, Mbit/s, Gbit/s or MB/s (case matters)"
  not_whole       | "the rate must be a whole number of bits per second"
  too_large       | "the rate must be below 2^64 bits per second"
}

pub fn unit_symbols() -> List<Text> { Unit.all.map(unit => copy unit.symbol) }

// `number` is digits with an optional point, and `symbol` is the unit.
pub fn parse(number: Str, symbol: Str) -> u64 {
  // The rate is exactly the number times its unit, and any that fits is accepted.
  claim if succeeds { spells_rate(number, symbol, result) }
  claim if fails {
    every rate: u64 { not spells_rate(number, symbol, rate) }
  }

  (whole, after_point) = number.cut('.')
  if not is_digits(whole) or not is_digits(after_point else "0") { fail Problem.bad_number }
  if symbol.is_empty() { fail Problem.no_unit }
  unit = find_unit(symbol) else fail Problem.unknown_unit

  // Move the point by the unit's power, and three places more. That's enough for any whole number
  // of bits, since a bit is 0.125 bytes.
  proof unit_moves_point(number, symbol, unit)
  millibits = move_point(whole, after_point else "", unit.power + 3) * unit.bits
  if millibits % 1000 != 0 { fail Problem.not_whole }
  u64.of(millibits / 1000) else fail Problem.too_large
}

// No rate has more thousandths of its unit than this.
const max_count: i128 = 1000 << 64

type Count = i128 where 0 <= it <= max_count

// Returns the number times ten to the `places`.
fn move_point(whole: Str, fraction: Str, places: u8) -> Count {
  proved require are_digits(whole) and every digit in fraction.bytes { digit.is_digit() }
  claim if succeeds { is_moved(whole, fraction, places, result) }
  claim if fails {
    every count in 0..=max_count { not is_moved(whole, fraction, places, count) }
  }

  padded = fraction.pad_end(places, '0')
  proof one_char_each(fraction)
  prove padded == fraction.bytes + repeated_byte('0', places - fraction.size)
  prove every count in 0..=max_count {
    is_moved(whole, fraction, places, count)
      == (are_zeros(padded.bytes[places..])
        and value_of_digits(whole.bytes + padded.bytes[..places], 10) == count)
  } by {
    moved_point(whole, fraction, padded, places, count)
  }

  if not padded[places..].bytes.all(digit => digit == '0') { fail Problem.not_whole }
  count_in("{whole}{padded[..places]}") else fail Problem.too_large
}

// A proof isn't told what `i128.parse` does with a number that's too large, so this doesn't use it.
fn count_in(digits: [u8]) -> Count? {
  require digits.all(digit => digit.is_digit())
  claim if result is some(count) {
    count == value_of_digits(digits, 10)
  } else {
    value_of_digits(digits, 10) > max_count
  }

  var count: Count = 0
  for at, digit in digits {
    proof valued_on(digits, 10, at + 1)
    count = try Count.of(count * 10 + (digit - '0'))
  }

  count
}

fn find_unit(symbol: Str) -> Unit? {
  claim if result is some(unit) {
    bits_per_second(symbol) == unit.bits * pow10(unit.power)
  } else {
    bits_per_second(symbol) is none
  }

  Unit.all.first_where(unit => unit.symbol == symbol)
}

fn is_digits(text: Str) -> Bool {
  claim result == are_digits(text)

  not text.is_empty() and text.bytes.all(byte => byte.is_digit())
}

// Writes the rate exactly, in the largest unit of bits that it has at least one of.
pub fn format(rate: u64) -> Text {
  claim result.cut(' ') is (number, some(symbol)) and spells_rate(number, symbol, rate)

  units: [Unit; 4] = [:terabit, :gigabit, :megabit, :kilobit]
  unit = units.first_where(unit => rate >= 10.pow(unit.power)) else Unit.bit
  "{fixed_point.text(rate, unit.power)} {unit.symbol}"
}
