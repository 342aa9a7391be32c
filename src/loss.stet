// What take-up and shrinkage do to a length.
import big { Nat }
import ./fraction { Fraction, Positive }
import ./numerals { is_read_as, loss_value }
import ./ratio { exact }

// The share of a length that's lost. It's less than the whole, or no amount of yarn would do.
pub data Loss { share: Fraction } where share.is_below_one()

pub Loss is Shown, FromText {
  misfit = "has to be from 0 to less than 100%, written as 10%, 0.1 or 1/10"

  fn text(self) -> Text { "{@share}" }

  fn read(text: Str) -> Loss? {
    claim terminates
    claim is_read_as(result?.share, loss_value(text))

    share = if text.strip_suffix("%") is some(percent) {
      (try Fraction.read(percent)).over(Fraction.whole(Nat.from_u64(100)))
    } else {
      try Fraction.read(text)
    }

    prove numerals.share_value(text) is some(meant) and exact(share).equals(meant)
    proof numerals.same_side_of_one(exact(share), numerals.share_value(text) else exact(share))
    if share.is_below_one() { Loss { share } } else { none }
  }
}

// The two losses of one direction.
pub data Losses { take_up: Loss, shrinkage: Loss }

pub fn Loss.kept(self) -> Positive {
  Fraction {
    numerator: @share.denominator.checked_sub(@share.numerator) else panic("a loss is less than 1"),
    denominator: @share.denominator,
  }
}

// Returns the share of a length that's left after weaving and washing. Shrinkage comes out of what
// take-up leaves, so the two multiply.
pub fn Losses.kept(self) -> Positive { @take_up.kept().times(@shrinkage.kept()) }
