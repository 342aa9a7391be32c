// What a written number means to the weaver, for claims about the text that comes in and goes out.
import big
import ./fraction { Fraction }
import ./ratio { Ratio, exact, whole }

part proofs/numerals

spec fn are_digits(text: [u8]) -> Bool {
  every c in text { '0' <= c <= '9' }
}

// The value of one or more digits, or none for any other text.
pub spec fn whole_value(text: [u8]) -> Int? {
  if text.size > 0 and are_digits(text) { value_of_digits(text, 10) } else { none }
}

// The value of 12, 12.5 or .5, or none for any other text.
pub spec fn decimal_value(text: [u8]) -> Ratio? {
  (units, after_point) = text.cut('.')
  places = after_point else []
  if not (are_digits(units) and are_digits(places) and units.size + places.size > 0) { return none }
  part = Ratio { top: value_of_digits(places, 10), bottom: pow10(places.size) }
  whole(value_of_digits(units, 10)).plus(part)
}

// The value of a decimal, of 25/2 or of 12 1/2, or none for any other text.
pub spec fn number_value(text: [u8]) -> Ratio? {
  if text.cut(' ') is (units, some(part)) {
    return whole(try whole_value(units)).plus(try quotient_value(part))
  }

  if text.has('/') { quotient_value(text) } else { decimal_value(text) }
}

pub spec fn quotient_value(text: [u8]) -> Ratio? {
  (above, below) = text.cut('/')
  bottom = try whole_value(try below)
  if bottom == 0 { none } else { Ratio { top: try whole_value(above), bottom } }
}

// The value of a number or a percentage, or none for any other text.
pub spec fn share_value(text: [u8]) -> Ratio? {
  if not text.ends_with("%") { return number_value(text) }
  (try number_value(text[..text.size - 1])).over(whole(100))
}

// The value of a share that's below 1, or none for any other text.
pub spec fn loss_value(text: [u8]) -> Ratio? {
  share = try share_value(text)
  if share.is_at_least(whole(1)) { none } else { share }
}

// The 4 of 4x28. A length by itself is one piece.
pub spec fn count_value(group: [u8]) -> Int? {
  claim (result else 0) >= 0

  if group.cut('x') is (count, some(_)) { whole_value(count) } else { 1 }
}

// The 28 of 4x28, or of 28.
pub spec fn length_value(group: [u8]) -> Ratio? { number_value(group.cut('x').1 else group) }

// Each has a length and a count of at least 1, and there are 1000 pieces at most in all.
pub spec fn are_groups(groups: [List<u8>]) -> Bool {
  (every group in groups {
    length_value(group) is not none and (count_value(group) else 0) >= 1
  }) and groups.sum(group => count_value(group) else 0) <= 1000
}

// What was read has the text's value, and the text was refused only if it has none.
pub spec fn is_read_as(found: Fraction?, value: Ratio?) -> Bool {
  if found is some(number) {
    value is some(meant) and exact(number).equals(meant)
  } else {
    value is none
  }
}
