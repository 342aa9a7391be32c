// Works backward from a finished cloth to what goes on the loom. All lengths are in one unit.
import big { Nat }
import ./density { Density }
import ./figures {
  figures_of, fringes_in, from_waste_for, hundredths_in, is_fringe_for, is_sample_for, is_woven_for,
  picks_in, pieces_in, span_of,
}
import ./fraction { Fraction, Positive }
import ./loss { Losses }
import ./pieces { Group, PieceCount, Pieces }
import ./ratio { Ratio, exact, factor_changes_sides, whole }

part proofs/plan

type Count = Nat where not it.is_zero()

// What the weaver supplies. The sizes are those wanted after washing, but the sample is measured
// under tension, as it's woven. A hem, a fringe or a sample of 0 is none.
pub data Cloth {
  width: Positive,
  pieces: Pieces,
  hem: Fraction,
  fringe: Fraction,
  fringe_in_waste: Bool,
  sample: Fraction,
  sett: Density,
  given_picks: Density?,
  ends_per_repeat: Count,
  waste: Fraction,
  warp: Losses,
  weft: Losses,
}

// If the weaver doesn't give the picks, the weave is taken to be balanced.
pub fn Cloth.picks_per_unit(self) -> Density { @given_picks else @sett }

pub data Plan { threading: Threading, layout: Layout, warp: Warp, weft: Weft }
pub data Threading { repeats: Nat, ends: Nat, loom_width: Fraction, finished_width: Fraction }
pub data Warp { end_length: Fraction, total: Fraction }
pub data Weft { picks: Nat, total: Fraction }

// A stretch of the warp on the loom: the picks in it, and its length in hundredths. That's the
// length that's printed, so the weaver can add these up and get the plan's own figures.
pub data Stretch { picks: Nat, hundredths: Nat }

pub fn Stretch.length(self) -> Fraction { Fraction.of_hundredths(@hundredths) }

pub fn Stretch.is_empty(self) -> Bool { @picks.is_zero() and @hundredths.is_zero() }

fn Stretch.plus(self, other: Stretch) -> Stretch {
  Stretch { picks: @picks.add(other.picks), hundredths: @hundredths.add(other.hundredths) }
}

fn Stretch.times(self, count: PieceCount) -> Stretch {
  factor = Nat.from_u64(u64(count))
  Stretch { picks: @picks.mul(factor), hundredths: @hundredths.mul(factor) }
}

// What goes along the warp. There's a run for each group of pieces, and each piece has a hem and a
// fringe of its own at both ends.
pub type Layout {
  pub readonly sample: Stretch,
  pub readonly fringe: Stretch,
  pub readonly hem: Stretch,
  pub readonly runs: List<Run>,
  pub readonly waste: Waste,
}
  // The fringe's row shows no picks, and without that row nothing can be said to be from the waste.
  claim @fringe.picks.is_zero()
  claim if @fringe.is_empty() { @waste.taken is :nothing }

pub data Run { count: PieceCount, each: Stretch }

// What the fringes take from the waste, and the hundredths of it that are left to add to an end.
pub data Waste { taken: FromWaste, hundredths_left: Nat }

// What the fringes take from the waste. If they take all of it, nothing is left for tying on.
pub type FromWaste = nothing | some_of_it(OuterFringes) | all_of_it(OuterFringes)

// The fringes that are next to the waste.
pub type OuterFringes = last | first_and_last

// The claims run forward, as the weaver does, where the code runs backward.
pub spec fn after(losses: Losses, length: Ratio) -> Ratio {
  woven = length.times(whole(1).minus(exact(losses.take_up.share)))
  woven.times(whole(1).minus(exact(losses.shrinkage.share)))
}

pub spec fn washed_width(cloth: Cloth, ends: Int) -> Ratio {
  after(cloth.weft, whole(ends).over(exact(cloth.sett.value)))
}

// The same cloth, with --fringe-in-waste.
pub spec fn with_fringe_in_waste(cloth: Cloth) -> Cloth { Cloth { ..cloth, fringe_in_waste: true } }

// What's left is the fewest hundredths that make up the waste, with the fringes that are from it.
spec fn is_rest_of_waste(cloth: Cloth, waste: Waste, fringe: Stretch) -> Bool {
  left = waste.hundredths_left.value()
  in_all = left + fringes_in(waste.taken) * fringe.hundredths.value()
  Ratio { top: in_all, bottom: 100 }.is_at_least(exact(cloth.waste))
    and (left == 0 or not Ratio { top: in_all - 1, bottom: 100 }.is_at_least(exact(cloth.waste)))
    and (waste.taken is :nothing or (waste.taken is :all_of_it(_)) == (left == 0))
}

// Two layouts differ in nothing but their waste.
pub spec fn have_same_parts(a: Layout, b: Layout) -> Bool {
  a.sample == b.sample and a.fringe == b.fringe and a.hem == b.hem and a.runs == b.runs
}

// The finished length of all of the cloth that was asked for, with its hems.
pub spec fn length_wanted(cloth: Cloth) -> Ratio {
  length_of_groups(cloth.pieces.groups, exact(cloth.hem))
}

pub spec fn length_of_groups(groups: [Group], hem: Ratio) -> Ratio {
  claim if hem.top >= 0 { result.top >= 0 }

  last = groups.last() else return whole(0)
  hemmed = exact(last.length).plus(hem.times(whole(2)))
  length_of_groups(groups[..groups.size - 1], hem).plus(hemmed.times(whole(last.count)))
}

// The finished length that one end of this length gives.
pub spec fn length_from_end(cloth: Cloth, end_length: Ratio) -> Ratio {
  after(cloth.warp, end_length.minus(exact(cloth.waste)))
}

// The finished length that this many picks give, if they're beaten to this many per unit.
pub spec fn length_from_picks(cloth: Cloth, picks: Int, per_unit: Ratio) -> Ratio {
  require per_unit.top > 0

  after(cloth.warp, whole(picks).over(per_unit))
}

pub fn plan_for(cloth: Cloth) -> Plan {
  // Every cloth gets a plan.
  claim never panics except ["deep recursion"]
  claim terminates

  // Both totals follow from the rounded count.
  claim result.threading == threading(cloth)
  claim result.layout == layout_for(cloth)
  claim result.warp == warp_for(cloth, result.layout, result.layout.total(), result.threading.ends)
  claim result.weft == weft_for(result.layout.total(), result.threading.loom_width)

  threaded = threading(cloth)
  layout = layout_for(cloth)
  used = layout.total()
  Plan {
    threading: threaded,
    layout,
    warp: warp_for(cloth, layout, used, threaded.ends),
    weft: weft_for(used, threaded.loom_width),
  }
}

// Picks the fewest whole repeats that won't leave the cloth too narrow.
fn threading(cloth: Cloth) -> Threading {
  spec ends_per_repeat = cloth.ends_per_repeat.value()
  spec wanted = exact(cloth.width)

  // The repeats are whole, the cloth isn't too narrow, and with a repeat less it would be.
  claim result.ends.value() == result.repeats.value() * ends_per_repeat
  claim washed_width(cloth, result.ends.value()).is_at_least(wanted)
  claim not washed_width(cloth, result.ends.value() - ends_per_repeat).is_at_least(wanted)

  // Whatever the losses are, the warp is never narrower on the loom than the cloth should be.
  claim exact(result.loom_width).is_at_least(wanted) by {
    losses_never_add(cloth.weft, whole(result.ends.value()).over(exact(cloth.sett.value)), wanted)
  }

  // The widths are those of the rounded count.
  claim exact(result.loom_width).times(exact(cloth.sett.value)).equals(whole(result.ends.value()))
  claim exact(result.finished_width).equals(washed_width(cloth, result.ends.value()))

  ends_needed = cloth.width.over(cloth.weft.kept()).times(cloth.sett.value)
  repeats = ends_needed.over(Fraction.whole(cloth.ends_per_repeat)).ceiling()
  ends = repeats.mul(cloth.ends_per_repeat)
  loom_width = Fraction.whole(ends).over(cloth.sett.value)
  Threading { repeats, ends, loom_width, finished_width: loom_width.times(cloth.weft.kept()) }
}

fn layout_for(cloth: Cloth) -> Layout {
  claim figures_of(result).are_for(cloth)
  claim is_rest_of_waste(cloth, result.waste, result.fringe)

  // This is worked out once, since the numbers may be long and the groups many.
  per_washed_unit = cloth.picks_per_unit().value.over(cloth.warp.kept())
  var runs = List<Run>()
  for group in cloth.pieces.groups {
    runs.push(Run { count: group.count, each: woven_for(cloth, group.length, per_washed_unit) })
  }

  fringe = fringe_for(cloth)
  Layout {
    sample: sample_for(cloth),
    fringe,
    hem: woven_for(cloth, cloth.hem, per_washed_unit),
    runs,
    waste: waste_for(cloth, fringe),
  }
}

// A piece or a hem, given the picks that it takes to finish one inch or cm.
fn woven_for(cloth: Cloth, wanted: Fraction, per_washed_unit: Fraction) -> Stretch {
  proved require exact(per_washed_unit)
    == exact(cloth.picks_per_unit().value).over(left_by(cloth.warp))
  claim is_woven_for(cloth, span_of(result), wanted)

  picks_needed = wanted.times(per_washed_unit)
  picks = picks_needed.ceiling()
  proof picks_reach(cloth, exact(wanted), exact(picks_needed), picks.value())
  proof picks_reach(cloth, exact(wanted), exact(picks_needed), picks.value() - 1)
  filled_by(picks, cloth.picks_per_unit())
}

fn sample_for(cloth: Cloth) -> Stretch {
  claim is_sample_for(cloth, span_of(result))

  per_unit = cloth.picks_per_unit()
  picks = cloth.sample.times(per_unit.value).ceiling()

  // These picks reach the sample's length, and with one less they wouldn't.
  proof factor_changes_sides(whole(picks.value()), exact(cloth.sample), exact(per_unit.value))
  proof factor_changes_sides(whole(picks.value() - 1), exact(cloth.sample), exact(per_unit.value))
  filled_by(picks, per_unit)
}

// A fringe has no weft to bend around, so it only shrinks.
fn fringe_for(cloth: Cloth) -> Stretch {
  claim is_fringe_for(cloth, span_of(result))

  on_loom = cloth.fringe.over(cloth.warp.shrinkage.kept())
  Stretch { picks: Nat.zero(), hundredths: on_loom.hundredths() }
}

fn waste_for(cloth: Cloth, fringe: Stretch) -> Waste {
  claim result.taken == from_waste_for(cloth, span_of(fringe))
  claim is_rest_of_waste(cloth, result, fringe)

  // The weaver cuts each end to the length that's printed, so round before that's multiplied.
  waste = cloth.waste.hundredths()
  if not cloth.fringe_in_waste or fringe.hundredths.is_zero() {
    return Waste { taken: :nothing, hundredths_left: waste }
  }

  // A sample lies between the front waste and the first fringe.
  fringes: OuterFringes = if cloth.sample.is_zero() { :first_and_last } else { :last }
  outer = fringe.times(if fringes is :last { 1 } else { 2 })

  // Fringes that are longer than the waste use all of it, and still need their full length.
  hundredths_left = waste.checked_sub(outer.hundredths) else Nat.zero()
  Waste {
    taken: if hundredths_left.is_zero() { :all_of_it(fringes) } else { :some_of_it(fringes) },
    hundredths_left,
  }
}

fn filled_by(picks: Nat, per_unit: Density) -> Stretch {
  claim result.picks == picks and span_of(result).is_filled(exact(per_unit.value))

  Stretch { picks, hundredths: Fraction.whole(picks).over(per_unit.value).hundredths() }
}

// Adds up every part, as often as it occurs.
fn Layout.total(self) -> Stretch {
  spec batches = figures_of(self).batches

  claim result.hundredths.value() == figures_of(self).hundredths()
  claim result.picks.value() == figures_of(self).picks()

  both_ends = @fringe.plus(@hem).times(2)
  var total = @sample
  for at, run in @runs {
    invariant total.hundredths.value()
      == @sample.hundredths.value()
        + pieces_in(batches[..at]) * both_ends.hundredths.value()
        + hundredths_in(batches[..at])
    invariant total.picks.value()
      == @sample.picks.value()
        + pieces_in(batches[..at]) * both_ends.picks.value()
        + picks_in(batches[..at])

    total = total.plus(run.each.plus(both_ends).times(run.count))
  }

  total
}

// `used` is the layout's total. Only the claims look at `cloth`.
fn warp_for(cloth: Cloth, layout: Layout, used: Stretch, ends: Nat) -> Warp {
  spec end = exact(result.end_length)
  spec shorter = Ratio { top: end.top - 1, bottom: 100 }
  spec parts = exact(used.length())
  spec with_waste = Ratio {
    top: parts.top - figures_of(layout).hundredths_from_waste(),
    bottom: 100,
  }.plus(exact(cloth.waste))

  proved require is_rest_of_waste(cloth, layout.waste, layout.fringe)

  // An end is the fewest hundredths that hold all of the parts, and that hold the waste beside
  // those that don't come out of it. There's that much for all of the ends.
  claim end.bottom == 100
  claim end.is_at_least(parts) and end.is_at_least(with_waste)
  claim not (shorter.is_at_least(parts) and shorter.is_at_least(with_waste))
  claim exact(result.total).equals(end.times(whole(ends.value())))

  // Fringes take all of the waste just when that leaves an end with nothing but its parts.
  claim if layout.waste.taken is not :nothing {
    (layout.waste.taken is :all_of_it(_)) == (end.top == parts.top)
  }

  end_length = Fraction.of_hundredths(used.hundredths.add(layout.waste.hundredths_left))
  Warp { end_length, total: end_length.times(Fraction.whole(ends)) }
}

fn weft_for(used: Stretch, loom_width: Fraction) -> Weft {
  // Each pick crosses the whole warp.
  claim result.picks == used.picks
  claim exact(result.total).equals(exact(loom_width).times(whole(result.picks.value())))

  Weft { picks: used.picks, total: loom_width.times(Fraction.whole(used.picks)) }
}
