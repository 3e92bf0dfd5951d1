// Why moving a number's point multiplies it exactly.
part of rate

// Whether the number with these digits before and after its point, times ten to the `places`, is
// exactly `count`.
spec fn is_moved(whole: [u8], fraction: [u8], places: Int, count: Int) -> Bool {
  value_of_digits(whole + fraction, 10) * pow10(places) == count * pow10(fraction.size)
}

proof fn joined_digits(left: [u8], right: [u8]) {
  claim value_of_digits(left + right, 10)
    == value_of_digits(left, 10) * pow10(right.size) + value_of_digits(right, 10)

  if right.size > 0 { joined_digits(left, right[..right.size - 1]) }
}

spec fn are_zeros(digits: [u8]) -> Bool {
  every digit in digits { digit == '0' }
}

proof fn range_of_digits(digits: [u8]) {
  require every digit in digits { '0' <= digit <= '9' }
  claim value_of_digits(digits, 10) < pow10(digits.size)
  claim (value_of_digits(digits, 10) == 0) == are_zeros(digits)

  if digits.size > 0 { range_of_digits(digits[..digits.size - 1]) }
}

// The number times ten to the `places` is whole just when there are only zeros after that many
// places, and then the digits up to there spell it.
proof fn moved_point(whole: [u8], fraction: [u8], padded: [u8], places: Int, count: Int) {
  require places >= 0, every digit in fraction { '0' <= digit <= '9' }
  require padded == fraction + repeated_byte('0', places - fraction.size)
  claim is_moved(whole, fraction, places, count)
    == (are_zeros(padded[places..]) and value_of_digits(whole + padded[..places], 10) == count)

  if fraction.size <= places {
    zeros = repeated_byte('0', places - fraction.size)
    joined_digits(whole + fraction, zeros)
    range_of_digits(zeros)
    pow10_of_sum(fraction.size, zeros.size)
  } else {
    (kept, beyond) = (whole + padded[..places], padded[places..])
    joined_digits(kept, beyond)
    range_of_digits(beyond)
    pow10_of_sum(places, beyond.size)
  }
}

proof fn one_char_each(digits: [u8]) {
  require every digit in digits { '0' <= digit <= '9' }
  claim digits.char_count() == digits.size

  if digits.size > 0 { one_char_each(digits[..digits.size - 1]) }
}

// A rate is its number, with the point moved to count thousandths of a bit or a byte.
proof fn unit_moves_point(number: [u8], symbol: [u8], unit: Unit) {
  require bits_per_second(symbol) == unit.bits * pow10(unit.power)

  (whole, after_point) = (number.cut('.').0, number.cut('.').1)

  require are_digits(whole) and (after_point is none or are_digits(after_point else []))

  claim every rate: u64 {
    spells_rate(number, symbol, rate)
      == is_moved(whole, after_point else [], unit.power + 3, rate * (1000 / unit.bits))
  } by {
    pow10_of_sum(unit.power, 3)
  }
}
