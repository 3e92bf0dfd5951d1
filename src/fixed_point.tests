import decimal

test text {
  0, 9         => "0"
  1, 9         => "0.000000001"
  1500, 3      => "1.5"
  100_000, 3   => "100"
  1_000_050, 3 => "1000.05"
}

test "it's written as the library writes it" (count: u64) {
  places = each(0, 1, 3, 9, 12)
  expect text(count, u8(places)) == decimal.text(count, places).without_trailing_zeros()
}

test "a number is multiplied exactly, however many places it has" {
  expect times("0.000000000931322574615478515625", 1 << 30) == 1
  expect times("17179869183.999999999068677425384521484375", 1 << 30) == u64.max_value()
  expect times("0.000000000931322574615478515626", 1 << 30) fails :not_whole
  expect times("17179869184", 1 << 30) fails :too_large
}

test "a product is whole just when plain arithmetic says so" (count: u32, scale: u16) {
  places = each(0, 1, 2, 5)
  (number, factor) = (decimal.text(count, places), u64(scale) + 1)
  if count * factor % u64(10.pow(places)) == 0 {
    expect times(number, factor) == count * factor / u64(10.pow(places))
  } else {
    expect times(number, factor) fails :not_whole
  }
}

test "a number can be finished just when one that's accepted starts with it" {
  scale = u64(each(1, 8, 1000, 1024))
  accepted =
    List.filled_by(Int(scale), count => decimal.text(count * (10.pow(10) / Int(scale)), 10))
  for places in 1..=4 {
    starts = Set.of(accepted.map(number => copy number[..places + 2]))
    for digits in 0..10.pow(places) {
      begun = decimal.text(digits, places)
      expect can_finish(begun, scale) == starts.has(begun)
    }
  }
}

test can_finish {
  "", 1                                => true
  "2.", 1                              => true
  ".", 1                               => false
  "+2", 1                              => false
  "2..", 1                             => false
  "18446744073709551615", 1            => true
  "18446744073709551616", 1            => false
  "18446744073.7095516", 1_000_000_000 => true
  "18446744073.7095517", 1_000_000_000 => false
}
