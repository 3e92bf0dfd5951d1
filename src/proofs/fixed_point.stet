// Why a number's digits keep their value when they're given a point.
part of fixed_point

// Whether the text is the digits of `units`, with this many of them after a point.
spec fn spells_digits(text: [u8], units: Int, places: Int) -> Bool {
  (whole, after_point) = text.cut('.')
  fraction = after_point else []
  are_digits(whole)
    and (after_point is none or are_digits(fraction))
    and fraction.size == places
    and value_of_digits(whole + fraction, 10) == units
}

proof fn leading_zeros(zeros: [u8], digits: [u8]) {
  require every zero in zeros { zero == '0' }
  claim value_of_digits(zeros + digits, 10) == value_of_digits(digits, 10)

  if digits.size > 0 {
    leading_zeros(zeros, digits[..digits.size - 1])
  } else if zeros.size > 0 {
    leading_zeros(zeros[..zeros.size - 1], digits)
  }
}
