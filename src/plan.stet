// Works backward from a finished cloth to what goes on the loom. All lengths are in one unit.
import big { Nat }
import ./density { Density }
import ./fraction { Fraction, Positive }
import ./loss { Losses }
import ./ratio { Ratio, exact, whole }

part proofs/plan

type Count = Nat where not it.is_zero()

// What the weaver supplies. The size is the one wanted after washing.
pub data Cloth {
  width: Positive,
  length: Positive,
  sett: Density,
  given_picks: Density?,
  ends_per_repeat: Count,
  waste: Fraction,
  warp: Losses,
  weft: Losses,
}

// If the weaver doesn't give the picks, the weave is taken to be balanced.
pub fn Cloth.picks_per_unit(self) -> Density { @given_picks else @sett }

pub data Plan { threading: Threading, warp: Warp, weft: Weft }
pub data Threading { repeats: Nat, ends: Nat, loom_width: Fraction, finished_width: Fraction }
pub data Warp { end_length: Fraction, total: Fraction }
pub data Weft { picks: Nat, total: Fraction }

// The claims run forward, as the weaver does, where the code runs backward.
pub spec fn after(losses: Losses, length: Ratio) -> Ratio {
  woven = length.times(whole(1).minus(exact(losses.take_up.share)))
  woven.times(whole(1).minus(exact(losses.shrinkage.share)))
}

pub spec fn washed_width(cloth: Cloth, ends: Int) -> Ratio {
  after(cloth.weft, whole(ends).over(exact(cloth.sett.value)))
}

// The finished length that one end of this length gives.
pub spec fn length_from_end(cloth: Cloth, end_length: Ratio) -> Ratio {
  after(cloth.warp, end_length.minus(exact(cloth.waste)))
}

// The finished length that this many picks give, if they're beaten to this many per unit.
pub spec fn length_from_picks(cloth: Cloth, picks: Int, per_unit: Ratio) -> Ratio {
  require per_unit.top > 0

  after(cloth.warp, whole(picks).over(per_unit))
}

pub fn plan_for(cloth: Cloth) -> Plan {
  // Every cloth gets a plan.
  claim never panics except ["deep recursion"]
  claim terminates

  // Both totals follow from the rounded count.
  claim result.threading == threading(cloth)
  claim result.warp == warp_for(cloth, result.threading.ends)
  claim result.weft == weft_for(cloth, result.threading.loom_width)

  threaded = threading(cloth)
  Plan {
    threading: threaded,
    warp: warp_for(cloth, threaded.ends),
    weft: weft_for(cloth, threaded.loom_width),
  }
}

// Picks the fewest whole repeats that won't leave the cloth too narrow.
fn threading(cloth: Cloth) -> Threading {
  spec ends_per_repeat = cloth.ends_per_repeat.value()
  spec wanted = exact(cloth.width)

  // The repeats are whole, the cloth isn't too narrow, and with a repeat less it would be.
  claim result.ends.value() == result.repeats.value() * ends_per_repeat
  claim washed_width(cloth, result.ends.value()).is_at_least(wanted)
  claim not washed_width(cloth, result.ends.value() - ends_per_repeat).is_at_least(wanted)

  // Whatever the losses are, the warp is never narrower on the loom than the cloth should be.
  claim exact(result.loom_width).is_at_least(wanted) by {
    losses_never_add(cloth.weft, whole(result.ends.value()).over(exact(cloth.sett.value)), wanted)
  }

  // The widths are those of the rounded count.
  claim exact(result.loom_width).times(exact(cloth.sett.value)).equals(whole(result.ends.value()))
  claim exact(result.finished_width).equals(washed_width(cloth, result.ends.value()))

  ends_needed = cloth.width.over(cloth.weft.kept()).times(cloth.sett.value)
  repeats = ends_needed.over(Fraction.whole(cloth.ends_per_repeat)).ceiling()
  ends = repeats.mul(cloth.ends_per_repeat)
  loom_width = Fraction.whole(ends).over(cloth.sett.value)
  Threading { repeats, ends, loom_width, finished_width: loom_width.times(cloth.weft.kept()) }
}

// The length of warp that gets woven, before either loss.
fn Cloth.length_to_weave(self) -> Fraction { @length.over(@warp.kept()) }

fn warp_for(cloth: Cloth, ends: Nat) -> Warp {
  spec end = exact(result.end_length)
  spec wanted = exact(cloth.length)

  // An end is the fewest hundredths that give the length, and there's that much for all of them.
  claim end.bottom == 100
  claim length_from_end(cloth, end).is_at_least(wanted)
  claim not length_from_end(cloth, Ratio { top: end.top - 1, bottom: 100 }).is_at_least(wanted)
  claim exact(result.total).equals(end.times(whole(ends.value())))

  // Whatever the losses are, no end is shorter than the finished cloth and the waste together.
  claim end.minus(exact(cloth.waste)).is_at_least(wanted) by {
    losses_never_add(cloth.warp, end.minus(exact(cloth.waste)), wanted)
  }

  // The weaver cuts each end to the length that's printed, so round it before it's multiplied.
  needed = cloth.length_to_weave().plus(cloth.waste)
  end_length = Fraction { numerator: needed.hundredths(), denominator: Nat.from_u64(100) }
  proof end_reaches(cloth, exact(needed), exact(end_length))
  proof end_reaches(cloth, exact(needed), Ratio { top: exact(end_length).top - 1, bottom: 100 })
  Warp { end_length, total: end_length.times(Fraction.whole(ends)) }
}

fn weft_for(cloth: Cloth, loom_width: Fraction) -> Weft {
  spec per_unit = exact(cloth.picks_per_unit().value)
  spec wanted = exact(cloth.length)

  // The picks are the fewest that reach the length, and each crosses the whole warp.
  claim length_from_picks(cloth, result.picks.value(), per_unit).is_at_least(wanted)
  claim not length_from_picks(cloth, result.picks.value() - 1, per_unit).is_at_least(wanted)
  claim exact(result.total).equals(exact(loom_width).times(whole(result.picks.value())))

  picks_needed = cloth.length_to_weave().times(cloth.picks_per_unit().value)
  picks = picks_needed.ceiling()
  proof picks_reach(cloth, exact(picks_needed), picks.value())
  proof picks_reach(cloth, exact(picks_needed), picks.value() - 1)
  Weft { picks, total: loom_width.times(Fraction.whole(picks)) }
}
