// Exact fractions of any size, from 0 up.
import big { Nat }

// Fractions aren't reduced, since no calculation here is long enough to gain from it. So `==` tells
// 1/2 from 2/4.
pub data Fraction { numerator: Nat, denominator: Nat } where not denominator.is_zero()

pub type Positive = Fraction where not it.numerator.is_zero(), "has to be more than 0"

pub fn Fraction.whole(number: Nat) -> Fraction {
  Fraction { numerator: number, denominator: Nat.from_u64(1) }
}

pub fn Fraction.plus(self, other: Fraction) -> Fraction {
  Fraction {
    numerator: @numerator.mul(other.denominator).add(other.numerator.mul(@denominator)),
    denominator: @denominator.mul(other.denominator),
  }
}

pub fn Fraction.times(self, other: Fraction) -> Fraction {
  Fraction {
    numerator: @numerator.mul(other.numerator),
    denominator: @denominator.mul(other.denominator),
  }
}

pub fn Fraction.over(self, divisor: Positive) -> Fraction {
  @times(Fraction { numerator: divisor.denominator, denominator: divisor.numerator })
}

// Returns the least whole number that isn't below this fraction.
pub fn Fraction.ceiling(self) -> Nat {
  claim result.value() * @denominator.value() >= @numerator.value()
  claim (result.value() - 1) * @denominator.value() < @numerator.value()

  division = @numerator.div_rem(@denominator) else panic("a denominator is never 0")
  if division.remainder.is_zero() { return division.quotient }
  division.quotient.add(Nat.from_u64(1))
}
