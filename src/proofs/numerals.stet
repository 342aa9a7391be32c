// The lemmas behind the claims on reading a number.
part of numerals

// Digits that are written after others move those up a place each.
pub proof fn digits_join(units: [u8], places: [u8]) {
  decreases places.size
  claim value_of_digits(units + places, 10)
    == value_of_digits(units, 10) * pow10(places.size) + value_of_digits(places, 10)

  if places.size > 0 {
    shorter = places[..places.size - 1]
    digits_join(units, shorter)
  }
}

pub proof fn powers_of_ten_agree(count: Int) { claim big.power(10, count) == pow10(count) }

pub proof fn same_side_of_one(a: Ratio, b: Ratio) {
  require a.equals(b)
  claim a.is_at_least(whole(1)) == b.is_at_least(whole(1))
}
