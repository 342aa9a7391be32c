// Works backward from a finished cloth to what goes on the loom. All lengths are in one unit.
import big { Nat }
import ./density { Density }
import ./fraction { Fraction, Positive }
import ./loss { Losses }
import ./pieces { Group, PieceCount, Pieces }
import ./ratio { Ratio, exact, whole }

part proofs/plan

type Count = Nat where not it.is_zero()

// What the weaver supplies. The sizes are those wanted after washing, but the sample is measured on
// the loom. A hem, a fringe or a sample of 0 is none.
pub data Cloth {
  width: Positive,
  pieces: Pieces,
  hem: Fraction,
  fringe: Fraction,
  sample: Fraction,
  sett: Density,
  given_picks: Density?,
  ends_per_repeat: Count,
  waste: Fraction,
  warp: Losses,
  weft: Losses,
}

// If the weaver doesn't give the picks, the weave is taken to be balanced.
pub fn Cloth.picks_per_unit(self) -> Density { @given_picks else @sett }

pub data Plan { threading: Threading, layout: Layout, warp: Warp, weft: Weft }
pub data Threading { repeats: Nat, ends: Nat, loom_width: Fraction, finished_width: Fraction }
pub data Warp { end_length: Fraction, total: Fraction }
pub data Weft { picks: Nat, total: Fraction }

// A stretch of the warp on the loom: the picks in it, and its length in hundredths. That's the
// length that's printed, so the weaver can add these up and get the plan's own figures.
pub data Stretch { picks: Nat, hundredths: Nat }

pub fn Stretch.length(self) -> Fraction { Fraction.of_hundredths(@hundredths) }

fn Stretch.plus(self, other: Stretch) -> Stretch {
  Stretch { picks: @picks.add(other.picks), hundredths: @hundredths.add(other.hundredths) }
}

fn Stretch.times(self, count: PieceCount) -> Stretch {
  factor = Nat.from_u64(u64(count))
  Stretch { picks: @picks.mul(factor), hundredths: @hundredths.mul(factor) }
}

// What goes along the warp. There's a run for each group of pieces, and each piece has a hem and a
// fringe of its own at both ends.
pub data Layout { sample: Stretch, fringe: Stretch, hem: Stretch, runs: List<Run> }
pub data Run { count: PieceCount, each: Stretch }

// The claims run forward, as the weaver does, where the code runs backward.
pub spec fn after(losses: Losses, length: Ratio) -> Ratio {
  woven = length.times(whole(1).minus(exact(losses.take_up.share)))
  woven.times(whole(1).minus(exact(losses.shrinkage.share)))
}

pub spec fn washed_width(cloth: Cloth, ends: Int) -> Ratio {
  after(cloth.weft, whole(ends).over(exact(cloth.sett.value)))
}

// The finished length of all of the cloth that was asked for, with its hems.
pub spec fn length_wanted(cloth: Cloth) -> Ratio {
  length_of_groups(cloth.pieces.groups, exact(cloth.hem))
}

spec fn length_of_groups(groups: [Group], hem: Ratio) -> Ratio {
  last = groups.last() else return whole(0)
  hemmed = exact(last.length).plus(hem.times(whole(2)))
  length_of_groups(groups[..groups.size - 1], hem).plus(hemmed.times(whole(last.count)))
}

// The finished length that one end of this length gives.
pub spec fn length_from_end(cloth: Cloth, end_length: Ratio) -> Ratio {
  after(cloth.warp, end_length.minus(exact(cloth.waste)))
}

// The finished length that this many picks give, if they're beaten to this many per unit.
pub spec fn length_from_picks(cloth: Cloth, picks: Int, per_unit: Ratio) -> Ratio {
  require per_unit.top > 0

  after(cloth.warp, whole(picks).over(per_unit))
}

pub fn plan_for(cloth: Cloth) -> Plan {
  // Every cloth gets a plan.
  claim never panics except ["deep recursion"]
  claim terminates

  // Both totals follow from the rounded count.
  claim result.threading == threading(cloth)
  claim result.layout == layout_for(cloth)
  claim result.warp == warp_for(cloth, result.layout.total(), result.threading.ends)
  claim result.weft == weft_for(result.layout.total(), result.threading.loom_width)

  threaded = threading(cloth)
  layout = layout_for(cloth)
  used = layout.total()
  Plan {
    threading: threaded,
    layout,
    warp: warp_for(cloth, used, threaded.ends),
    weft: weft_for(used, threaded.loom_width),
  }
}

// Picks the fewest whole repeats that won't leave the cloth too narrow.
fn threading(cloth: Cloth) -> Threading {
  spec ends_per_repeat = cloth.ends_per_repeat.value()
  spec wanted = exact(cloth.width)

  // The repeats are whole, the cloth isn't too narrow, and with a repeat less it would be.
  claim result.ends.value() == result.repeats.value() * ends_per_repeat
  claim washed_width(cloth, result.ends.value()).is_at_least(wanted)
  claim not washed_width(cloth, result.ends.value() - ends_per_repeat).is_at_least(wanted)

  // Whatever the losses are, the warp is never narrower on the loom than the cloth should be.
  claim exact(result.loom_width).is_at_least(wanted) by {
    losses_never_add(cloth.weft, whole(result.ends.value()).over(exact(cloth.sett.value)), wanted)
  }

  // The widths are those of the rounded count.
  claim exact(result.loom_width).times(exact(cloth.sett.value)).equals(whole(result.ends.value()))
  claim exact(result.finished_width).equals(washed_width(cloth, result.ends.value()))

  ends_needed = cloth.width.over(cloth.weft.kept()).times(cloth.sett.value)
  repeats = ends_needed.over(Fraction.whole(cloth.ends_per_repeat)).ceiling()
  ends = repeats.mul(cloth.ends_per_repeat)
  loom_width = Fraction.whole(ends).over(cloth.sett.value)
  Threading { repeats, ends, loom_width, finished_width: loom_width.times(cloth.weft.kept()) }
}

fn layout_for(cloth: Cloth) -> Layout {
  spec beat = exact(cloth.picks_per_unit().value)

  // Each piece gets the fewest picks that reach its length.
  claim result.runs.size == cloth.pieces.groups.size
  claim every at, group in cloth.pieces.groups {
    picks = result.runs[at].each.picks.value()
    length_from_picks(cloth, picks, beat).is_at_least(exact(group.length))
      and not length_from_picks(cloth, picks - 1, beat).is_at_least(exact(group.length))
  }

  per_unit = cloth.picks_per_unit()
  per_washed_unit = per_unit.value.over(cloth.warp.kept())

  // A fringe has no weft to bend around, so it only shrinks.
  fringe = cloth.fringe.over(cloth.warp.shrinkage.kept())
  Layout {
    sample: woven(cloth.sample.times(per_unit.value), per_unit),
    fringe: Stretch { picks: Nat.zero(), hundredths: fringe.hundredths() },
    hem: woven(cloth.hem.times(per_washed_unit), per_unit),
    runs: cloth.pieces.groups.map(group => Run {
      count: group.count,
      each: woven(group.length.times(per_washed_unit), per_unit),
    }),
  }
}

// Rounds up to whole picks, and gives them all of the warp that they fill.
fn woven(picks_needed: Fraction, per_unit: Density) -> Stretch {
  picks = picks_needed.ceiling()
  Stretch { picks, hundredths: Fraction.whole(picks).over(per_unit.value).hundredths() }
}

// Adds up every part, as often as it occurs.
fn Layout.total(self) -> Stretch {
  both_ends = @fringe.plus(@hem).times(2)
  var total = @sample
  for run in @runs {
    total = total.plus(run.each.plus(both_ends).times(run.count))
  }

  total
}

fn warp_for(cloth: Cloth, used: Stretch, ends: Nat) -> Warp {
  spec end = exact(result.end_length)
  spec wanted = exact(used.length()).plus(exact(cloth.waste))

  // An end is the fewest hundredths that hold the weaving and the waste, and there's that much for
  // all of them.
  claim end.bottom == 100
  claim end.is_at_least(wanted)
  claim not Ratio { top: end.top - 1, bottom: 100 }.is_at_least(wanted)
  claim exact(result.total).equals(end.times(whole(ends.value())))

  // The weaver cuts each end to the length that's printed, so round it before it's multiplied.
  end_length = Fraction.of_hundredths(used.length().plus(cloth.waste).hundredths())
  Warp { end_length, total: end_length.times(Fraction.whole(ends)) }
}

fn weft_for(used: Stretch, loom_width: Fraction) -> Weft {
  // Each pick crosses the whole warp.
  claim result.picks == used.picks
  claim exact(result.total).equals(exact(loom_width).times(whole(result.picks.value())))

  Weft { picks: used.picks, total: loom_width.times(Fraction.whole(used.picks)) }
}
