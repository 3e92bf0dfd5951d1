// Rates as people type them, such as "2.5 Gbit/s". They're held in whole bits per second.
import decimal

// One of these is `bits` times ten to the `power`, in bits per second.
table Unit | symbol: Str | bits: u8 | power: u8 {
  bit      | "bit/s"     | 1        | 0
  kilobit  | "kbit/s"    | 1        | 3
  megabit  | "Mbit/s"    | 1        | 6
  gigabit  | "Gbit/s"    | 1        | 9
  terabit  | "Tbit/s"    | 1        | 12
  bps      | "bps"       | 1        | 0
  kbps     | "kbps"      | 1        | 3
  mbps     | "Mbps"      | 1        | 6
  gbps     | "Gbps"      | 1        | 9
  tbps     | "Tbps"      | 1        | 12
  byte     | "B/s"       | 8        | 0
  kilobyte | "kB/s"      | 8        | 3
  megabyte | "MB/s"      | 8        | 6
  gigabyte | "GB/s"      | 8        | 9
  terabyte | "TB/s"      | 8        | 12
}

pub table Problem | message: Str {
  bad_number      | "a rate starts with a number, such as 10 or 2.5"
  no_unit         | "the rate needs a unit, such as Mbit/s"
  unknown_unit    | "unknown unit: try kbit/s, Mbit/s, Gbit/s or MB/s (case matters)"
  not_whole       | "the rate must be a whole number of bits per second"
  too_large       | "the rate must be below 2^64 bits per second"
}

pub fn unit_symbols() -> List<Text> { Unit.all.map(unit => copy unit.symbol) }

// `number` is digits with an optional point, and `symbol` is the unit.
pub fn parse(number: Str, symbol: Str) -> u64 {
  (whole, after_point) = number.cut('.')
  if not is_digits(whole) or not is_digits(after_point else "0") { fail Problem.bad_number }
  if symbol.is_empty() { fail Problem.no_unit }
  unit = Unit.all.first_where(unit => unit.symbol == symbol) else fail Problem.unknown_unit

  // Move the point by the unit's power, and three places more. That's enough for any whole number
  // of bits, since a bit is 0.125 bytes.
  places = Int(unit.power) + 3
  fraction = (after_point else "").pad_end(places, '0')
  if not fraction[places..].bytes.all(digit => digit == '0') { fail Problem.not_whole }
  thousandths = i128.parse("{whole}{fraction[..places]}") catch _ { fail Problem.too_large }

  millibits = thousandths.checked_mul(unit.bits) else fail Problem.too_large
  if millibits % 1000 != 0 { fail Problem.not_whole }
  u64.of(millibits / 1000) else fail Problem.too_large
}

fn is_digits(text: Str) -> Bool {
  not text.is_empty() and text.bytes.all(byte => byte.is_digit())
}

// Writes the rate exactly, in the largest unit of bits that it has at least one of.
pub fn format(rate: u64) -> Text {
  units: [Unit; 4] = [:terabit, :gigabit, :megabit, :kilobit]
  for unit in units {
    if rate >= 10.pow(unit.power) {
      return "{decimal.text(rate, unit.power).without_trailing_zeros()} {unit.symbol}"
    }
  }

  "{rate} {Unit.bit.symbol}"
}
