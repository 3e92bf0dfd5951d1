test "every unit has its value" {
  var scale: u64 = 1
  for prefix in ["", "k", "M", "G", "T"] {
    expect parse("3", "{prefix}bit/s") == 3 * scale
    expect parse("3", "{prefix}bps") == 3 * scale
    expect parse("3", "{prefix}B/s") == 24 * scale
    scale *= 1000
  }
}

test "decimals are exact" {
  expect parse("2.5", "Gbit/s") == 2_500_000_000
  expect parse("0.999999999999", "Tbit/s") == 999_999_999_999
  expect parse("0.125", "B/s") == 1
  expect parse("0.000000000000125", "TB/s") == 1
  expect parse("0", "bit/s") == 0
  expect parse("{"0".repeat(60)}7.{"0".repeat(60)}", "bit/s") == 7
}

test "a fraction of a bit per second is refused, and not rounded" {
  expect parse("1.5", "bit/s") fails :not_whole
  expect parse("1.0001", "bit/s") fails :not_whole
  expect parse("0.1", "B/s") fails :not_whole
  expect parse("1.0000000000001", "Tbit/s") fails :not_whole
}

test "the largest rate" {
  expect parse("18446744073709551615", "bit/s") == u64.max_value()
  expect parse("18446744073709551616", "bit/s") fails :too_large
  expect parse("18446744.073709551615", "Tbit/s") == u64.max_value()
  expect parse("18446744.073709551616", "Tbit/s") fails :too_large
  expect parse("2305843009213693951.875", "B/s") == u64.max_value()
  expect parse("2305843009213693952", "B/s") fails :too_large
  expect parse("9".repeat(each(35, 100)), "B/s") fails :too_large
}

test "a malformed number is refused" {
  expect parse(
    each("", ".", "1.", ".5", "1.2.3", "-1", "+1", "1,000", "1e9", "١"),
    "Mbit/s",
  ) fails :bad_number
}

test "a unit is never guessed" {
  expect parse("10", "") fails :no_unit
  expect parse("10", each("M", "mbps", "MBps", "Mbit", "MiB/s")) fails :unknown_unit
}

expect format(0) == "0 bit/s"
expect format(999) == "999 bit/s"
expect format(1000) == "1 kbit/s"
expect format(100_000_000) == "100 Mbit/s"
expect format(999_999_999_999) == "999.999999999 Gbit/s"

test "a rate that's written reads back the same" (rate: u64) {
  written = format(rate)
  (number, symbol) = written.cut(' ')
  expect parse(number, symbol else "") == rate
}

test "any text is read or refused" (number: Text, unit: Unit) {
  _ = parse(number, unit.symbol) catch _ { 0 }
}
