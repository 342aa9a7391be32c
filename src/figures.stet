// The figures that say what to weave, and what they have to be, for claims about both the plan and
// the report.
import ./fraction { Fraction }
import ./pieces { Group }
import ./plan {
  Cloth, FromWaste, Layout, OuterFringes, Stretch, length_from_picks, length_of_groups,
  length_wanted, with_fringe_in_waste,
}
import ./ratio { Ratio, exact, times_keeps_order, whole }

part proofs/figures

// One part's picks, and its length on the loom.
pub spec data Span { picks: Int, hundredths: Int }

pub spec data Batch { count: Int, each: Span }

pub spec data Figures {
  sample: Span,
  fringe: Span,
  hem: Span,
  batches: List<Batch>,
  from_waste: FromWaste,
}

pub spec fn Span.length(self) -> Ratio { Ratio { top: @hundredths, bottom: 100 } }

pub spec fn span_of(stretch: Stretch) -> Span {
  Span { picks: stretch.picks.value(), hundredths: stretch.hundredths.value() }
}

pub spec fn figures_of(layout: Layout) -> Figures {
  Figures {
    sample: span_of(layout.sample),
    fringe: span_of(layout.fringe),
    hem: span_of(layout.hem),
    batches: layout.runs.map(run => Batch { count: run.count, each: span_of(run.each) }),
    from_waste: layout.waste.taken,
  }
}

pub spec fn fringes_in(from_waste: FromWaste) -> Int {
  match from_waste {
    :nothing => 0
    :some_of_it(:last) | :all_of_it(:last) => 1
    :some_of_it(:first_and_last) | :all_of_it(:first_and_last) => 2
  }
}

pub spec fn pieces_in(batches: [Batch]) -> Int { batches.sum(batch => batch.count) }

// The picks of the sample, and of every piece and both of its hems.
pub spec fn Figures.picks(self) -> Int {
  @sample.picks + 2 * pieces_in(@batches) * @hem.picks + picks_in(@batches)
}

// The length of all of the fringes, of which each piece has two.
pub spec fn Figures.fringe_hundredths(self) -> Int { 2 * pieces_in(@batches) * @fringe.hundredths }

// The length of those that come out of the waste.
pub spec fn Figures.hundredths_from_waste(self) -> Int {
  fringes_in(@from_waste) * @fringe.hundredths
}

// The length of every part, as often as it occurs.
pub spec fn Figures.hundredths(self) -> Int {
  @sample.hundredths
    + @fringe_hundredths()
    + 2 * pieces_in(@batches) * @hem.hundredths
    + hundredths_in(@batches)
}

// The warp that all of the parts take up, for a weaver who measures them.
pub spec fn Figures.length(self) -> Ratio { Ratio { top: @hundredths(), bottom: 100 } }

// The same, for one who counts picks and only measures the fringes.
pub spec fn Figures.length_by_picks(self, per_unit: Ratio) -> Ratio {
  require per_unit.top > 0

  whole(@picks()).over(per_unit).plus(Ratio { top: @fringe_hundredths(), bottom: 100 })
}

// The warp that the parts take up beside the waste, by each of those two ways.
pub spec fn Figures.length_beside_waste(self) -> Ratio {
  Ratio { top: @hundredths() - @hundredths_from_waste(), bottom: 100 }
}

pub spec fn Figures.length_by_picks_beside_waste(self, per_unit: Ratio) -> Ratio {
  require per_unit.top > 0

  whole(@picks())
    .over(per_unit)
    .plus(Ratio { top: @fringe_hundredths() - @hundredths_from_waste(), bottom: 100 })
}

pub spec fn picks_in(batches: [Batch]) -> Int {
  batches.sum(batch => batch.count * batch.each.picks)
}

pub spec fn hundredths_in(batches: [Batch]) -> Int {
  batches.sum(batch => batch.count * batch.each.hundredths)
}

// The finished length of a fringe that's this long on the loom.
pub spec fn washed_fringe(cloth: Cloth, hundredths: Int) -> Ratio {
  Ratio { top: hundredths, bottom: 100 }.times(whole(1).minus(exact(cloth.warp.shrinkage.share)))
}

// The length is the warp that the picks fill, rounded up to a hundredth.
pub spec fn Span.is_filled(self, per_unit: Ratio) -> Bool {
  require per_unit.top > 0

  filled = whole(@picks).over(per_unit)
  @picks >= 0
    and @length().is_at_least(filled)
    and not Ratio { top: @hundredths - 1, bottom: 100 }.is_at_least(filled)
}

// A piece or a hem has the fewest picks that give its length after both losses.
pub spec fn is_woven_for(cloth: Cloth, span: Span, wanted: Fraction) -> Bool {
  per_unit = exact(cloth.picks_per_unit().value)
  span.is_filled(per_unit)
    and length_from_picks(cloth, span.picks, per_unit).is_at_least(exact(wanted))
    and not length_from_picks(cloth, span.picks - 1, per_unit).is_at_least(exact(wanted))
}

// The sample has the fewest picks that reach its length on the loom.
pub spec fn is_sample_for(cloth: Cloth, span: Span) -> Bool {
  per_unit = exact(cloth.picks_per_unit().value)
  span.is_filled(per_unit)
    and whole(span.picks).over(per_unit).is_at_least(exact(cloth.sample))
    and not whole(span.picks - 1).over(per_unit).is_at_least(exact(cloth.sample))
}

// A fringe has no picks, and the fewest hundredths that give its length after shrinkage.
pub spec fn is_fringe_for(cloth: Cloth, span: Span) -> Bool {
  span.picks == 0
    and span.hundredths >= 0
    and washed_fringe(cloth, span.hundredths).is_at_least(exact(cloth.fringe))
    and not washed_fringe(cloth, span.hundredths - 1).is_at_least(exact(cloth.fringe))
}

// The last fringe is next to the waste, and so is the first unless there's a sample.
pub spec fn outer_fringes(cloth: Cloth) -> OuterFringes {
  if exact(cloth.sample).top > 0 { :last } else { :first_and_last }
}

// The length of those fringes together.
pub spec fn outer_length(cloth: Cloth, fringe: Span) -> Ratio {
  count = if outer_fringes(cloth) is :last { 1 } else { 2 }
  Ratio { top: count * fringe.hundredths, bottom: 100 }
}

// With --fringe-in-waste they come out of the waste, and take all of it if it's no longer than they
// are.
pub spec fn from_waste_for(cloth: Cloth, fringe: Span) -> FromWaste {
  if not cloth.fringe_in_waste or fringe.hundredths == 0 { return :nothing }
  if outer_length(cloth, fringe).is_at_least(exact(cloth.waste)) {
    :all_of_it(outer_fringes(cloth))
  } else {
    :some_of_it(outer_fringes(cloth))
  }
}

// There's a batch for each group, in the same order.
pub spec fn are_batches_for(cloth: Cloth, batches: [Batch], groups: [Group]) -> Bool {
  batches.size == groups.size and every at, group in groups {
    batches[at].count == group.count and is_woven_for(cloth, batches[at].each, group.length)
  }
}

pub spec fn Figures.are_for(self, cloth: Cloth) -> Bool {
  is_sample_for(cloth, @sample)
    and is_fringe_for(cloth, @fringe)
    and is_woven_for(cloth, @hem, cloth.hem)
    and are_batches_for(cloth, @batches, cloth.pieces.groups)
    and @from_waste == from_waste_for(cloth, @fringe)
}
