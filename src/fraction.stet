// Exact fractions of any size, from 0 up.
import big { Nat }
import system
import ./numerals { decimal_value, is_read_as, number_value, quotient_value }
import ./ratio { Ratio, exact }

// Fractions aren't reduced, since no calculation here is long enough to gain from it. So `==` tells
// 1/2 from 2/4.
pub data Fraction { numerator: Nat, denominator: Nat } where not denominator.is_zero()

pub type Positive = Fraction where not it.numerator.is_zero(), "has to be more than 0"

pub fn Fraction.whole(number: Nat) -> Fraction {
  Fraction { numerator: number, denominator: Nat.from_u64(1) }
}

pub fn Fraction.zero() -> Fraction { Fraction.whole(Nat.zero()) }

pub fn Fraction.of_hundredths(count: Nat) -> Fraction {
  Fraction { numerator: count, denominator: Nat.from_u64(100) }
}

pub fn Fraction.is_zero(self) -> Bool { @numerator.is_zero() }

pub fn Fraction.is_below_one(self) -> Bool { @numerator.compare(@denominator) < 0 }

pub fn Fraction.plus(self, other: Fraction) -> Fraction {
  Fraction {
    numerator: @numerator.mul(other.denominator).add(other.numerator.mul(@denominator)),
    denominator: @denominator.mul(other.denominator),
  }
}

pub fn Fraction.times(self, other: Fraction) -> Fraction {
  Fraction {
    numerator: @numerator.mul(other.numerator),
    denominator: @denominator.mul(other.denominator),
  }
}

pub fn Fraction.over(self, divisor: Positive) -> Fraction {
  @times(Fraction { numerator: divisor.denominator, denominator: divisor.numerator })
}

// Returns the least whole number that isn't below this fraction.
pub fn Fraction.ceiling(self) -> Nat {
  claim result.value() * @denominator.value() >= @numerator.value()
  claim (result.value() - 1) * @denominator.value() < @numerator.value()

  division = @numerator.div_rem(@denominator) else panic("a denominator is never 0")
  if division.remainder.is_zero() { return division.quotient }
  division.quotient.add(Nat.from_u64(1))
}

// Returns the fewest hundredths that reach this fraction.
pub fn Fraction.hundredths(self) -> Nat {
  claim Ratio { top: result.value(), bottom: 100 }.is_at_least(exact(self))
  claim not Ratio { top: result.value() - 1, bottom: 100 }.is_at_least(exact(self))

  @times(Fraction.whole(Nat.from_u64(100))).ceiling()
}

pub Fraction is Shown, FromText {
  misfit = "has to be a number with no sign or unit, such as 12, 12.5 or '12 1/2'"

  fn text(self) -> Text { "{@numerator}/{@denominator}" }

  // Reads 12, 12.5, .5, 25/2 or 12 1/2.
  fn read(text: Str) -> Fraction? {
    claim terminates
    claim is_read_as(result, number_value(text))

    if text.cut(' ') is (units, some(rest)) {
      return Fraction.whole(try read_digits(units)).plus(try read_quotient(rest))
    }

    read_quotient(text) else read_decimal(text)
  }
}

fn read_quotient(text: Str) -> Fraction? {
  claim is_read_as(result, quotient_value(text))

  (above, below) = text.cut('/')
  denominator = try read_digits(try below)
  if denominator.is_zero() { return none }
  Fraction { numerator: try read_digits(above), denominator }
}

fn read_decimal(text: Str) -> Fraction? {
  claim is_read_as(result, decimal_value(text))

  (units, after_point) = text.cut('.')
  places = after_point else ""
  proof numerals.digits_join(units, places)
  proof numerals.powers_of_ten_agree(places.size)
  Fraction {
    numerator: try read_digits("{units}{places}"),
    denominator: Nat.from_u64(10).pow(places.size),
  }
}

fn read_digits(text: Str) -> Nat? { Nat.parse_decimal(text, max_digits: system.no_limit) }
