// Writes numbers that have a fraction, as `decimal.text` would, in a way that a proof can follow.
must not panic

part proofs/fixed_point

import ./notation { are_digits, spells }

// Writes `count` divided by ten to the `places` exactly, with no zeros at the end of its fraction.
pub fn text(count: u64, places: u8) -> Text {
  claim spells(result, count, pow10(places))

  var units = count, kept = places
  while kept > 0 and units % 10 == 0 {
    // Dropping a zero from the fraction leaves the number the same.
    invariant units * pow10(places) == count * pow10(kept)

    units /= 10
    kept -= 1
  }

  with_point(units, kept)
}

fn with_point(units: u64, places: u8) -> Text {
  claim spells_digits(result, units, places)

  written = "{units}"
  if places == 0 { return written }

  digits = "{"0".repeat(max(places + 1 - written.size, 0))}{written}"
  proof leading_zeros(digits.bytes[..digits.size - written.size], written)
  point = digits.size - places
  "{digits[..point]}.{digits[point..]}"
}
