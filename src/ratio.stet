// Schoolbook fractions, in which the claims are written. They share no arithmetic with the code.
import ./fraction { Fraction }

part proofs/ratio

// Comparisons cross-multiply, which is only right if `bottom` is above 0.
pub spec data Ratio { top: Int, bottom: Int } where bottom > 0

pub spec fn exact(number: Fraction) -> Ratio {
  Ratio { top: number.numerator.value(), bottom: number.denominator.value() }
}

pub spec fn whole(number: Int) -> Ratio { Ratio { top: number, bottom: 1 } }

pub spec fn Ratio.plus(self, other: Ratio) -> Ratio {
  Ratio { top: @top * other.bottom + other.top * @bottom, bottom: @bottom * other.bottom }
}

pub spec fn Ratio.minus(self, other: Ratio) -> Ratio {
  Ratio { top: @top * other.bottom - other.top * @bottom, bottom: @bottom * other.bottom }
}

pub spec fn Ratio.times(self, other: Ratio) -> Ratio {
  Ratio { top: @top * other.top, bottom: @bottom * other.bottom }
}

pub spec fn Ratio.over(self, other: Ratio) -> Ratio {
  require other.top > 0

  Ratio { top: @top * other.bottom, bottom: @bottom * other.top }
}

pub spec fn Ratio.equals(self, other: Ratio) -> Bool { @top * other.bottom == other.top * @bottom }

pub spec fn Ratio.is_at_least(self, other: Ratio) -> Bool {
  @top * other.bottom >= other.top * @bottom
}
