// Rates as people type them, such as "2.5 Gbit/s". They're held in whole bits per second.
must not panic

import ./fixed_point { Scale }
import ./notation { bits_per_second, spells_rate }

// One of these is `bits` times ten to the `power`, in bits per second.
table Unit | symbol: Str | bits: u8 | power: u8 {
  bit      | "bit/s"     | 1        | 0
  kilobit  | "kbit/s"    | 1        | 3
  megabit  | "Mbit/s"    | 1        | 6
  gigabit  | "Gbit/s"    | 1        | 9
  terabit  | "Tbit/s"    | 1        | 12
  bps      | "bps"       | 1        | 0
  kbps     | "kbps"      | 1        | 3
  mbps     | "Mbps"      | 1        | 6
  gbps     | "Gbps"      | 1        | 9
  tbps     | "Tbps"      | 1        | 12
  byte     | "B/s"       | 8        | 0
  kilobyte | "kB/s"      | 8        | 3
  megabyte | "MB/s"      | 8        | 6
  gigabyte | "GB/s"      | 8        | 9
  terabyte | "TB/s"      | 8        | 12
}

fn Unit.scale(self) -> Scale { u64(10.pow(@power)) * @bits }

pub table Problem | message: Str {
  bad_number      | "a rate starts with a number, such as 10 or 2.5"
  no_unit         | "the rate needs a unit, such as Mbit/s"
  unknown_unit    | "unknown unit: try kbit/s, Mbit/s, Gbit/s or MB/s (case matters)"
  not_whole       | "the rate must be a whole number of bits per second"
  too_large       | "the rate must be below 2^64 bits per second"
}

pub fn unit_symbols() -> List<Text> { Unit.all.map(unit => copy unit.symbol) }
pub fn unit_scales() -> List<Scale> { Unit.all.map(unit => unit.scale()) }

// `number` is digits with an optional point, and `symbol` is the unit.
pub fn parse(number: Str, symbol: Str) -> u64 {
  // The rate is exactly the number times its unit, and any that fits is accepted.
  claim if succeeds { spells_rate(number, symbol, result) }
  claim if fails {
    every rate: u64 { not spells_rate(number, symbol, rate) }
  }

  if not fixed_point.is_valid(number) { fail Problem.bad_number }
  if symbol.is_empty() { fail Problem.no_unit }
  unit = find_unit(symbol) else fail Problem.unknown_unit
  fixed_point.times(number, unit.scale()) catch misfit {
    fail if misfit is :not_whole { Problem.not_whole } else { Problem.too_large }
  }
}

fn find_unit(symbol: Str) -> Unit? {
  claim if result is some(unit) {
    bits_per_second(symbol) == unit.scale()
  } else {
    bits_per_second(symbol) is none
  }

  Unit.all.first_where(unit => unit.symbol == symbol)
}

// Writes the rate exactly, in the largest unit of bits that it has at least one of.
pub fn format(rate: u64) -> Text {
  claim result.cut(' ') is (number, some(symbol)) and spells_rate(number, symbol, rate)

  units: [Unit; 4] = [:terabit, :gigabit, :megabit, :kilobit]
  unit = units.first_where(unit => rate >= 10.pow(unit.power)) else Unit.bit
  "{fixed_point.text(rate, unit.power)} {unit.symbol}"
}
