// Why long multiplication is exact, and why digits keep their value when they're given a point.
part of fixed_point

// Whether these digits after a point, times `scale`, are exactly `count`. `carry` is added in the
// last digit's place.
spec fn is_product(digits: [u8], scale: Int, count: Int, carry: Int) -> Bool {
  value_of_digits(digits, 10) * scale + carry == count * pow10(digits.size)
}

proof fn joined_digits(left: [u8], right: [u8]) {
  claim value_of_digits(left + right, 10)
    == value_of_digits(left, 10) * pow10(right.size) + value_of_digits(right, 10)

  if right.size > 0 { joined_digits(left, right[..right.size - 1]) }
}

spec fn is_ever_whole(digits: [u8], scale: Int) -> Bool {
  any count: u64 { is_product(digits, scale, count, 0) }
}

spec fn is_cut(number: [u8], whole: [u8], fraction: [u8]) -> Bool {
  is_number(number) and whole == number.cut('.').0 and fraction == (number.cut('.').1 else [])
}

// What the whole part doesn't account for is up to the fraction.
proof fn fraction_makes_the_rest(
  number: [u8],
  whole: [u8],
  fraction: [u8],
  scale: Int,
  count: Int,
) {
  require is_cut(number, whole, fraction)
  claim spells(number, count, scale)
    == is_product(fraction, scale, count - value_of_digits(whole, 10) * scale, 0)

  joined_digits(whole, fraction)
}

proof fn has_two_parts(number: [u8], whole: [u8], fraction: [u8], scale: Int) {
  require is_cut(number, whole, fraction) and scale >= 1
  claim every count: u64 {
    if spells(number, count, scale) {
      value_of_digits(whole, 10) <= value_of_digits(whole, 10) * scale <= count
        and is_ever_whole(fraction, scale)
    }
  } by {
    fraction_makes_the_rest(number, whole, fraction, scale, count)
  }
}

proof fn parts_add_up(number: [u8], whole: [u8], fraction: [u8], scale: Int, rest: Int) {
  require is_cut(number, whole, fraction) and is_product(fraction, scale, rest, 0)
  claim every count: u64 {
    spells(number, count, scale) == (count == value_of_digits(whole, 10) * scale + rest)
  } by {
    fraction_makes_the_rest(number, whole, fraction, scale, count)
  }
}

// Whether the text is the digits of `units`, with this many of them after a point.
spec fn spells_digits(text: [u8], units: Int, places: Int) -> Bool {
  (whole, after_point) = text.cut('.')
  fraction = after_point else []
  are_digits(whole)
    and (after_point is none or are_digits(fraction))
    and fraction.size == places
    and value_of_digits(whole + fraction, 10) == units
}

proof fn leading_zeros(zeros: [u8], digits: [u8]) {
  require every zero in zeros { zero == '0' }
  claim value_of_digits(zeros + digits, 10) == value_of_digits(digits, 10)

  if digits.size > 0 {
    leading_zeros(zeros, digits[..digits.size - 1])
  } else if zeros.size > 0 {
    leading_zeros(zeros[..zeros.size - 1], digits)
  }
}
