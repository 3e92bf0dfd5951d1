// Reads and writes numbers that have a fraction, exactly and in a way that a proof can follow.
must not panic

part proofs/fixed_point

import ./notation { are_digits, is_number, spells }

// How many of the smallest unit, a bit per second or a byte, make up the one that was typed.
pub type Scale = u64 where it >= 1

pub type Misfit = not_whole | too_large

// Whether the text is digits with an optional point between them.
pub fn is_valid(number: Str) -> Bool {
  claim result == is_number(number)

  (whole, after_point) = number.cut('.')
  is_digits(whole) and is_digits(after_point else "0")
}

fn is_digits(text: Str) -> Bool {
  claim result == are_digits(text)

  not text.is_empty() and text.bytes.all(byte => byte.is_digit())
}

// Returns the number times `scale`.
pub fn times(number: Str, scale: Scale) -> u64 {
  proved require is_number(number)
  claim if succeeds { spells(number, result, scale) }
  claim if fails {
    every count: u64 { not spells(number, count, scale) }
  }

  (whole, after_point) = number.cut('.')
  fraction = after_point else ""
  proof has_two_parts(number, whole, fraction, scale)

  units = whole.to_u64() else fail Misfit.too_large
  from_whole = units.checked_mul(scale) else fail Misfit.too_large
  from_fraction = fraction_times(fraction, scale) else fail Misfit.not_whole
  proof parts_add_up(number, whole, fraction, scale, from_fraction)
  from_whole.checked_add(from_fraction) else fail Misfit.too_large
}

// Multiplies the digits after a point by `scale`, and returns none unless that's a whole number.
// It's long multiplication, from the last digit, so that any number of places fits.
fn fraction_times(digits: [u8], scale: Scale) -> u64? {
  proved require every digit in digits { '0' <= digit <= '9' }
  claim if result is some(count) {
    is_product(digits, scale, count, 0)
  } else {
    not is_ever_whole(digits, scale)
  }

  var carry: i128 = 0
  for at, digit in reverse digits {
    invariant every count: u64 {
      is_product(digits, scale, count, 0) == is_product(digits[..at], scale, count, carry)
    }

    product = i128(digit - '0') * scale + carry
    if product % 10 != 0 { return none }
    carry = product / 10
  }

  u64(carry)
}

// Whether `times` accepts some number that starts with `begun`. The scale has to divide a power of
// ten, as every unit's does, or the digits that are needed might never end.
pub fn can_finish(begun: Str, scale: Scale) -> Bool {
  if begun.is_empty() { return true }

  (whole, after_point) = begun.cut('.')
  units = whole.to_u64() else return false
  from_whole = units.checked_mul(scale) else return false

  // These are the least and the most that a fraction with these first digits can add.
  var least: i128 = 0, most = i128(scale) - 1
  for digit in reverse (after_point else "").bytes {
    if not digit.is_digit() { return false }
    product = i128(digit - '0') * scale
    least = (product + least + 9) / 10
    most = (product + most) / 10
  }

  least <= most and from_whole + least <= u64.max_value()
}

// Writes `count` divided by ten to the `places` exactly, with no zeros at the end of its fraction.
pub fn text(count: i128, places: u8) -> Text {
  proved require count >= 0
  claim spells(result, count, pow10(places))

  digits = padded(count, Int(places) + 1)
  point = digits.size - places

  // The zeros are dropped from the text, since dividing an i128 is slow.
  var end = digits.size
  while end > point and digits[end - 1] == '0' {
    // Dropping a zero from the fraction leaves the number the same.
    invariant point <= end <= digits.size
    invariant value_of_digits(digits.bytes[..end], 10) * pow10(places) == count * pow10(end - point)

    end -= 1
  }

  with_point(digits[..end], point)
}

fn padded(count: i128, width: Int) -> Text {
  proved require count >= 0
  claim are_digits(result) and result.size >= width and value_of_digits(result, 10) == count

  written = "{count}"
  if written.size >= width { return written }

  zeros = "0".repeat(width - written.size)
  proof leading_zeros(zeros, written)
  "{zeros}{written}"
}

fn with_point(digits: Str, point: Int) -> Text {
  proved require are_digits(digits) and 1 <= point <= digits.size
  claim spells_digits(result, value_of_digits(digits, 10), digits.size - point)

  if point == digits.size { digits } else { "{digits[..point]}.{digits[point..]}" }
}
