import decimal

test text {
  0, 9         => "0"
  1, 9         => "0.000000001"
  1500, 3      => "1.5"
  100_000, 3   => "100"
  1_000_050, 3 => "1000.05"
}

test "it's written as the library writes it" (count: u64) {
  places = each(0, 1, 3, 9, 12)
  expect text(count, u8(places)) == decimal.text(count, places).without_trailing_zeros()
}
