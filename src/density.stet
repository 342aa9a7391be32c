// Threads per inch or cm. The weaver works to such a number, so it can't be rounded either way, and
// it keeps the text that it was written as.
import ./fraction { Fraction }
import ./numerals { is_read_as, number_value }

pub type Written { pub readonly value: Fraction, pub readonly spelling: Text }
  claim is_read_as(@value, number_value(@spelling))

pub type Density = Written where not it.value.numerator.is_zero(), "has to be more than 0"

pub Written is Shown, FromText {
  misfit = Fraction.misfit

  fn text(self) -> Text { @spelling }

  fn read(text: Str) -> Written? {
    claim terminates
    claim is_read_as(result?.value, number_value(text))
    claim if result is some(number) { number.spelling == text }

    Written { value: try Fraction.read(text), spelling: text }
  }
}
