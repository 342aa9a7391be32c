// Works backward from a finished cloth to what goes on the loom. All lengths are in one unit.
import big { Nat }
import ./fraction { Fraction, Positive }
import ./loss { Losses }
import ./ratio { Ratio, exact, whole }

pub type Count = Nat where not it.is_zero(), "has to be at least 1"

// What the weaver supplies. The size is the one wanted after washing.
pub data Cloth { width: Positive, sett: Positive, ends_per_repeat: Count, weft: Losses }

pub data Threading { repeats: Nat, ends: Nat, loom_width: Fraction, finished_width: Fraction }

// The claims run forward, as the weaver does, where the code runs backward.
spec fn after(losses: Losses, length: Ratio) -> Ratio {
  woven = length.times(whole(1).minus(exact(losses.take_up.share)))
  woven.times(whole(1).minus(exact(losses.shrinkage.share)))
}

spec fn washed_width(cloth: Cloth, ends: Int) -> Ratio {
  after(cloth.weft, whole(ends).over(exact(cloth.sett)))
}

// Picks the fewest whole repeats that won't leave the cloth too narrow.
pub fn threading(cloth: Cloth) -> Threading {
  spec ends_per_repeat = cloth.ends_per_repeat.value()
  spec wanted = exact(cloth.width)

  // The repeats are whole, the cloth isn't too narrow, and with a repeat less it would be.
  claim result.ends.value() == result.repeats.value() * ends_per_repeat
  claim washed_width(cloth, result.ends.value()).is_at_least(wanted)
  claim not washed_width(cloth, result.ends.value() - ends_per_repeat).is_at_least(wanted)

  // The widths are those of the rounded count.
  claim exact(result.loom_width).times(exact(cloth.sett)).equals(whole(result.ends.value()))
  claim exact(result.finished_width).equals(washed_width(cloth, result.ends.value()))

  ends_needed = cloth.width.over(cloth.weft.kept()).times(cloth.sett)
  repeats = ends_needed.over(Fraction.whole(cloth.ends_per_repeat)).ceiling()
  ends = repeats.mul(cloth.ends_per_repeat)
  loom_width = Fraction.whole(ends).over(cloth.sett)
  Threading { repeats, ends, loom_width, finished_width: loom_width.times(cloth.weft.kept()) }
}
