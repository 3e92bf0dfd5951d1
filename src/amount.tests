fn parse_rate(number: Str, symbol: Str) -> u64 { Amount.rate.parse(number, symbol) }
fn parse_size(number: Str, symbol: Str) -> u64 { Amount.size.parse(number, symbol) }

test "every unit of a rate has its value" {
  var scale: u64 = 1
  for prefix in ["", "k", "M", "G", "T"] {
    expect parse_rate("3", "{prefix}bit/s") == 3 * scale
    expect parse_rate("3", "{prefix}bps") == 3 * scale
    expect parse_rate("3", "{prefix}B/s") == 24 * scale
    scale *= 1000
  }
}

test "decimals are exact" {
  expect parse_rate("2.5", "Gbit/s") == 2_500_000_000
  expect parse_rate("0.999999999999", "Tbit/s") == 999_999_999_999
  expect parse_rate("0.125", "B/s") == 1
  expect parse_rate("0.000000000000125", "TB/s") == 1
  expect parse_rate("0", "bit/s") == 0
  expect parse_rate("{"0".repeat(60)}7.{"0".repeat(60)}", "bit/s") == 7
}

test "a fraction of a bit per second is refused, and not rounded" {
  expect parse_rate("1.5", "bit/s") fails :not_whole
  expect parse_rate("1.0001", "bit/s") fails :not_whole
  expect parse_rate("0.1", "B/s") fails :not_whole
  expect parse_rate("1.0000000000001", "Tbit/s") fails :not_whole
}

test "the largest rate" {
  expect parse_rate("18446744073709551615", "bit/s") == u64.max_value()
  expect parse_rate("18446744073709551616", "bit/s") fails :too_large
  expect parse_rate("18446744.073709551615", "Tbit/s") == u64.max_value()
  expect parse_rate("18446744.073709551616", "Tbit/s") fails :too_large
  expect parse_rate("2305843009213693951.875", "B/s") == u64.max_value()
  expect parse_rate("2305843009213693952", "B/s") fails :too_large
  expect parse_rate("9".repeat(each(35, 100)), "B/s") fails :too_large
}

test "a rate with a malformed number is refused" {
  expect parse_rate(
    each("", ".", "1.", ".5", "1.2.3", "-1", "+1", "1,000", "1e9", "١"),
    "Mbit/s",
  ) fails :bad_number
}

test "a rate's unit is never guessed" {
  expect parse_rate("10", "") fails :no_unit
  expect parse_rate("10", each("M", "mbps", "MBps", "Mbit", "MiB/s")) fails :unknown_unit
}

expect format_rate(0) == "0 bit/s"
expect format_rate(999) == "999 bit/s"
expect format_rate(1000) == "1 kbit/s"
expect format_rate(100_000_000) == "100 Mbit/s"
expect format_rate(999_999_999_999) == "999.999999999 Gbit/s"

test "a rate that's written reads back the same" (rate: u64) {
  written = format_rate(rate)
  (number, symbol) = written.cut(' ')
  expect parse_rate(number, symbol else "") == rate
}

test parse_size {
  "3", "B"                                  => 3
  "3", "bytes"                              => 3
  "3", "kB"                                 => 3000
  "3", "MB"                                 => 3_000_000
  "3", "GB"                                 => 3_000_000_000
  "3", "KiB"                                => 3072
  "3", "MiB"                                => 3_145_728
  "3", "GiB"                                => 3_221_225_472
  "0", "GiB"                                => 0
  "1.5", "kB"                               => 1500
  "1.5", "KiB"                              => 1536
  "0.0009765625", "KiB"                     => 1
  "0.000000000931322574615478515625", "GiB" => 1
}

test "a fraction of a byte is refused, and not rounded" {
  (number, symbol) = each(("0.5", "B"), ("0.3", "KiB"), ("1.0001", "kB"), ("0.000000001", "GiB"))
  expect parse_size(number, symbol) fails :not_whole
}

test "the largest size" {
  expect parse_size("18446744073709551615", "B") == u64.max_value()
  expect parse_size("18446744073709551616", "B") fails :too_large
  expect parse_size("18446744073.709551615", "GB") == u64.max_value()
  expect parse_size("18446744073.709551616", "GB") fails :too_large
  expect parse_size("17179869183.999999999068677425384521484375", "GiB") == u64.max_value()
  expect parse_size("17179869184", "GiB") fails :too_large
}

test "a size with a malformed number is refused" {
  expect parse_size(each("", ".", "1.", ".5", "1.2.3", "-1", "+1", "1,000"), "kB") fails :bad_number
}

test "a size's unit is never guessed" {
  expect parse_size("4", "") fails :no_unit
  expect parse_size(
    "4",
    each("KB", "kb", "kiB", "b", "Bytes", "kB/s", "TB", "k"),
  ) fails :unknown_unit
}

test "any text is read or refused" (number: Text, unit: Unit) {
  _ = unit.amount.parse(number, unit.symbol) catch _ { 0 }
}
