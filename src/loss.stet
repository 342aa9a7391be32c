// What take-up and shrinkage do to a length.
import ./fraction { Fraction, Positive }

// The share of a length that's lost. It's less than the whole, or no amount of yarn would do.
pub data Loss { share: Fraction } where share.numerator.compare(share.denominator) < 0

// The two losses of one direction.
pub data Losses { take_up: Loss, shrinkage: Loss }

fn Loss.kept(self) -> Positive {
  Fraction {
    numerator: @share.denominator.checked_sub(@share.numerator) else panic("a loss is less than 1"),
    denominator: @share.denominator,
  }
}

// Returns the share of a length that's left after weaving and washing. Shrinkage comes out of what
// take-up leaves, so the two multiply.
pub fn Losses.kept(self) -> Positive { @take_up.kept().times(@shrinkage.kept()) }
