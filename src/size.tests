test parse {
  "3", "B"                                  => 3
  "3", "bytes"                              => 3
  "3", "kB"                                 => 3000
  "3", "MB"                                 => 3_000_000
  "3", "GB"                                 => 3_000_000_000
  "3", "KiB"                                => 3072
  "3", "MiB"                                => 3_145_728
  "3", "GiB"                                => 3_221_225_472
  "0", "GiB"                                => 0
  "1.5", "kB"                               => 1500
  "1.5", "KiB"                              => 1536
  "0.0009765625", "KiB"                     => 1
  "0.000000000931322574615478515625", "GiB" => 1
}

test "a fraction of a byte is refused, and not rounded" {
  (number, symbol) = each(("0.5", "B"), ("0.3", "KiB"), ("1.0001", "kB"), ("0.000000001", "GiB"))
  expect parse(number, symbol) fails :not_whole
}

test "the largest size" {
  expect parse("18446744073709551615", "B") == u64.max_value()
  expect parse("18446744073709551616", "B") fails :too_large
  expect parse("18446744073.709551615", "GB") == u64.max_value()
  expect parse("18446744073.709551616", "GB") fails :too_large
  expect parse("17179869183.999999999068677425384521484375", "GiB") == u64.max_value()
  expect parse("17179869184", "GiB") fails :too_large
}

test "a malformed number is refused" {
  expect parse(each("", ".", "1.", ".5", "1.2.3", "-1", "+1", "1,000"), "kB") fails :bad_number
}

test "a unit is never guessed" {
  expect parse("4", "") fails :no_unit
  expect parse("4", each("KB", "kb", "kiB", "b", "Bytes", "kB/s", "TB", "k")) fails :unknown_unit
}
