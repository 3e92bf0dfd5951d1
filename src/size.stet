// Sizes as people type them, such as "1.5 KiB". They're held in whole bytes.
must not panic

import ./fixed_point { Scale }
import ./notation { bytes_per_unit, spells_size }

table Unit | symbol: Str | scale: Scale {
  b        | "B"         | 1
  bytes    | "bytes"     | 1
  kilobyte | "kB"        | 1000
  megabyte | "MB"        | 1_000_000
  gigabyte | "GB"        | 1_000_000_000
  kibibyte | "KiB"       | 1 << 10
  mebibyte | "MiB"       | 1 << 20
  gibibyte | "GiB"       | 1 << 30
}

pub table Problem | message: Str {
  bad_number      | "a size starts with a number, such as 4 or 1.5"
  no_unit         | "the size needs a unit, such as bytes or kB"
  unknown_unit    | "unknown unit: try B, kB, MB, GB, KiB, MiB or GiB (case matters)"
  not_whole       | "the size must be a whole number of bytes"
  too_large       | "the size must be below 2^64 bytes"
}

pub fn unit_symbols() -> List<Text> { Unit.all.map(unit => copy unit.symbol) }
pub fn unit_scales() -> List<Scale> { Unit.all.map(unit => unit.scale) }

// `number` is digits with an optional point, and `symbol` is the unit.
pub fn parse(number: Str, symbol: Str) -> u64 {
  // The size is exactly the number times its unit, and any that fits is accepted.
  claim if succeeds { spells_size(number, symbol, result) }
  claim if fails {
    every size: u64 { not spells_size(number, symbol, size) }
  }

  if not fixed_point.is_valid(number) { fail Problem.bad_number }
  if symbol.is_empty() { fail Problem.no_unit }
  unit = find_unit(symbol) else fail Problem.unknown_unit
  fixed_point.times(number, unit.scale) catch misfit {
    fail if misfit is :not_whole { Problem.not_whole } else { Problem.too_large }
  }
}

fn find_unit(symbol: Str) -> Unit? {
  claim if result is some(unit) {
    bytes_per_unit(symbol) == unit.scale
  } else {
    bytes_per_unit(symbol) is none
  }

  Unit.all.first_where(unit => unit.symbol == symbol)
}
