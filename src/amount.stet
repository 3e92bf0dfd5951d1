// Rates and sizes as people type them, such as "2.5 Gbit/s" and "1.5 KiB". A rate is held in whole
// bits per second, and a size in whole bytes.
must not panic

import ./fixed_point { Scale }
import ./notation { scale_of, spells_amount }

pub table Amount | example: Str {
  rate           | "10 Mbit/s"
  size           | "4 kB"
}

// A unit's scale is the bits per second, or the bytes, in one of it.
table Unit      | amount: Amount | symbol: Str | scale: Scale {
  bit_rate      | :rate          | "bit/s"     | 1
  kilobit_rate  | :rate          | "kbit/s"    | 1000
  megabit_rate  | :rate          | "Mbit/s"    | 1_000_000
  gigabit_rate  | :rate          | "Gbit/s"    | 1_000_000_000
  terabit_rate  | :rate          | "Tbit/s"    | 1_000_000_000_000
  bps           | :rate          | "bps"       | 1
  kbps          | :rate          | "kbps"      | 1000
  mbps          | :rate          | "Mbps"      | 1_000_000
  gbps          | :rate          | "Gbps"      | 1_000_000_000
  tbps          | :rate          | "Tbps"      | 1_000_000_000_000
  byte_rate     | :rate          | "B/s"       | 8
  kilobyte_rate | :rate          | "kB/s"      | 8000
  megabyte_rate | :rate          | "MB/s"      | 8_000_000
  gigabyte_rate | :rate          | "GB/s"      | 8_000_000_000
  terabyte_rate | :rate          | "TB/s"      | 8_000_000_000_000
  b             | :size          | "B"         | 1
  bytes         | :size          | "bytes"     | 1
  kilobyte      | :size          | "kB"        | 1000
  megabyte      | :size          | "MB"        | 1_000_000
  gigabyte      | :size          | "GB"        | 1_000_000_000
  kibibyte      | :size          | "KiB"       | 1 << 10
  mebibyte      | :size          | "MiB"       | 1 << 20
  gibibyte      | :size          | "GiB"       | 1 << 30
}

pub type Problem = bad_number | no_unit | unknown_unit | not_whole | too_large

pub table Problem.message(self, amount: Amount) -> Str {
  :bad_number   | :rate => "a rate starts with a number, such as 10 or 2.5"
  :bad_number   | :size => "a size starts with a number, such as 4 or 1.5"
  :no_unit      | :rate => "the rate needs a unit, such as Mbit/s"
  :no_unit      | :size => "the size needs a unit, such as bytes or kB"
  :unknown_unit | :rate => "unknown unit: try kbit/s, Mbit/s, Gbit/s or MB/s (case matters)"
  :unknown_unit | :size => "unknown unit: try B, kB, MB, GB, KiB, MiB or GiB (case matters)"
  :not_whole    | :rate => "the rate must be a whole number of bits per second"
  :not_whole    | :size => "the size must be a whole number of bytes"
  :too_large    | :rate => "the rate must be below 2^64 bits per second"
  :too_large    | :size => "the size must be below 2^64 bytes"
}

// `number` is digits with an optional point, and `symbol` is the unit.
pub fn Amount.parse(self, number: Str, symbol: Str) -> u64 {
  // The result is exactly the number times its unit, and any that fits is accepted.
  claim if succeeds { spells_amount(self, number, symbol, result) }
  claim if fails {
    every value: u64 { not spells_amount(self, number, symbol, value) }
  }

  if not fixed_point.is_valid(number) { fail Problem.bad_number }
  if symbol.is_empty() { fail Problem.no_unit }
  unit = @find_unit(symbol) else fail Problem.unknown_unit
  fixed_point.times(number, unit.scale) catch misfit {
    fail if misfit is :not_whole { Problem.not_whole } else { Problem.too_large }
  }
}

fn Amount.find_unit(self, symbol: Str) -> Unit? {
  claim if result is some(unit) {
    scale_of(self, symbol) == unit.scale
  } else {
    scale_of(self, symbol) is none
  }

  Unit.all.first_where(unit => unit.amount == self and unit.symbol == symbol)
}

pub fn Amount.accepts(self, number: Str, symbol: Str) -> Bool {
  _ = @parse(number, symbol) catch _ { return false }
  true
}

// Returns the units that may follow this number.
pub fn Amount.symbols_for(self, number: Str) -> List<Text> {
  @units().filter(unit => @accepts(number, unit.symbol)).map(unit => copy unit.symbol)
}

// Whether these digits, and perhaps more of them, make a number that some unit may follow.
pub fn Amount.can_start_with(self, begun: Str) -> Bool {
  @units().any(unit => fixed_point.can_finish(begun, unit.scale))
}

fn Amount.units(self) -> List<Unit> { Unit.all.filter(unit => unit.amount == self) }

// Writes the rate exactly, in the largest unit of bits that it has at least one of.
pub fn format_rate(rate: u64) -> Text {
  claim result.cut(' ') is (number, some(symbol)) and spells_amount(:rate, number, symbol, rate)

  units: [Unit; 4] = [:terabit_rate, :gigabit_rate, :megabit_rate, :kilobit_rate]
  unit = units.first_where(unit => rate >= unit.scale) else Unit.bit_rate
  "{fixed_point.text(rate, u8(unit.scale.ilog10()))} {unit.symbol}"
}
