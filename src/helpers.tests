import big { Nat }
import ./fraction { Fraction }

pub fn nat(number: Int) -> Nat { Nat.from_u64(u64(number)) }

pub fn ratio(numerator: Int, denominator: Int = 1) -> Fraction {
  Fraction { numerator: nat(numerator), denominator: nat(denominator) }
}

pub fn is_same_number(a: Fraction, b: Fraction) -> Bool {
  a.numerator.mul(b.denominator) == b.numerator.mul(a.denominator)
}
