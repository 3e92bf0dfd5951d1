// Reads and writes numbers that have a fraction, exactly and in a way that a proof can follow.
must not panic

part proofs/fixed_point

import ./notation { are_digits, is_number, spells }

// How many of the smallest unit, a bit per second or a byte, make up the one that was typed.
pub type Scale = u64 where it >= 1

pub type Misfit = not_whole | too_large

// Whether the text is digits with an optional point between them.
pub fn is_valid(number: Str) -> Bool {
  claim result == is_number(number)

  (whole, after_point) = number.cut('.')
  is_digits(whole) and is_digits(after_point else "0")
}

fn is_digits(text: Str) -> Bool {
  claim result == are_digits(text)

  not text.is_empty() and text.bytes.all(byte => byte.is_digit())
}

// Returns the number times `scale`.
pub fn times(number: Str, scale: Scale) -> u64 {
  proved require is_number(number)
  claim if succeeds { spells(number, result, scale) }
  claim if fails {
    every count: u64 { not spells(number, count, scale) }
  }

  (whole, after_point) = number.cut('.')
  units = whole.to_u64() else fail Misfit.too_large
  from_whole = units.checked_mul(scale) else fail Misfit.too_large
  from_fraction = fraction_times(after_point else "", scale) else fail Misfit.not_whole
  from_whole.checked_add(from_fraction) else fail Misfit.too_large
}

// Multiplies the digits after a point by `scale`, and returns none unless that's a whole number.
// It's long multiplication, from the last digit, so that any number of places fits.
fn fraction_times(digits: [u8], scale: Scale) -> u64? {
  proved require every digit in digits { '0' <= digit <= '9' }

  var carry: i128 = 0
  for digit in reverse digits {
    invariant 0 <= carry < scale

    product = i128(digit - '0') * scale + carry
    if product % 10 != 0 { return none }
    carry = product / 10
  }

  u64(carry)
}

// Writes `count` divided by ten to the `places` exactly, with no zeros at the end of its fraction.
pub fn text(count: u64, places: u8) -> Text {
  claim spells(result, count, pow10(places))

  var units = count, kept = places
  while kept > 0 and units % 10 == 0 {
    // Dropping a zero from the fraction leaves the number the same.
    invariant units * pow10(places) == count * pow10(kept)

    units /= 10
    kept -= 1
  }

  with_point(units, kept)
}

fn with_point(units: u64, places: u8) -> Text {
  claim spells_digits(result, units, places)

  written = "{units}"
  if places == 0 { return written }

  digits = "{"0".repeat(max(places + 1 - written.size, 0))}{written}"
  proof leading_zeros(digits.bytes[..digits.size - written.size], written)
  point = digits.size - places
  "{digits[..point]}.{digits[point..]}"
}
