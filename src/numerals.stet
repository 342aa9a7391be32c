// What a written number means to the weaver, for claims about the text that comes in and goes out.
import ./ratio { Ratio, whole }

spec fn are_digits(text: [u8]) -> Bool {
  every c in text { '0' <= c <= '9' }
}

// The value of one or more digits, or none for any other text.
pub spec fn whole_value(text: [u8]) -> Int? {
  if text.size > 0 and are_digits(text) { value_of_digits(text, 10) } else { none }
}

// The value of 12, 12.5 or .5, or none for any other text.
pub spec fn decimal_value(text: [u8]) -> Ratio? {
  (units, after_point) = text.cut('.')
  places = after_point else []
  if not (are_digits(units) and are_digits(places) and units.size + places.size > 0) { return none }
  part = Ratio { top: value_of_digits(places, 10), bottom: pow10(places.size) }
  whole(value_of_digits(units, 10)).plus(part)
}
