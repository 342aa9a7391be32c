import big { Nat }
import ./density { Density, Written }
import ./fraction { Fraction }

pub fn nat(number: Int) -> Nat { Nat.from_u64(u64(number)) }

pub fn fraction(numerator: Int, denominator: Int = 1) -> Fraction {
  Fraction { numerator: nat(numerator), denominator: nat(denominator) }
}

pub fn per_unit(text: Str) -> Density { Written.read(text) else panic("it isn't a number") }

pub fn is_same_number(a: Fraction, b: Fraction) -> Bool {
  a.numerator.mul(b.denominator) == b.numerator.mul(a.denominator)
}
