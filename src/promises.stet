// What happens to a weaver who goes by the printed report. These claims look only at the cloth that
// was asked for and at the report's text, and at none of the plan's own figures. The full length is
// that of every piece and hem together.
import ./density { Density }
import ./figures {
  Figures, Span, figures_of, fringes_in, from_waste_for, is_fringe_for, is_woven_for, outer_length,
  parts_ignore_fringe_in_waste, picks_fit, picks_give_it_all, span_of, washed_fringe,
}
import ./fraction { Fraction }
import ./numerals { number_value }
import ./plan {
  Cloth, Plan, Stretch, Warp, after, have_same_parts, length_from_end, length_from_picks,
  length_wanted, losses_never_add, plan_for, washed_width, with_fringe_in_waste,
}
import ./ratio {
  Ratio, exact, factor_changes_sides, order_carries, plus_keeps_order, times_keeps_order, whole,
}
import ./reading {
  after_summary, beat_in, beside, count_in, density_in, figures_in, length_in, only_fringe_gains,
  same_but_for_the_warp, says_balanced, waste_remark, without_balanced_remark, yard_or_meter,
  yarn_in,
}
import ./report { Unit, rows, rows_gain_remark }

part proofs/promises

// ---- The cloth is as large as was asked for ----

// The printed ends are the fewest whole repeats that are wide enough.
pub proof fn cloth_is_wide_enough(cloth: Cloth, unit: Unit) {
  spec printed = rows(cloth, plan_for(cloth), unit)
  spec repeat = cloth.ends_per_repeat.value()
  spec wanted = exact(cloth.width)
  claim count_in(beside(printed, :warp_ends)) is some(ends)
    and ends % repeat == 0
    and washed_width(cloth, ends).is_at_least(wanted)
    and not washed_width(cloth, ends - repeat).is_at_least(wanted)
}

// The printed picks per unit are those that were asked for, and the printed picks, beaten to that,
// give the full length.
pub proof fn cloth_is_long_enough(cloth: Cloth, unit: Unit) {
  spec cell = beside(rows(cloth, plan_for(cloth), unit), :weft_picks)
  claim count_in(cell) is some(picks)
    and density_in(cell, unit) is some(density)
    and number_value(density) is some(per_unit)
    and per_unit.top > 0
    and exact(cloth.picks_per_unit().value).equals(per_unit)
    and length_from_picks(cloth, picks, per_unit).is_at_least(length_wanted(cloth))

  plan_gives_it_all(cloth)
  spelling_has_its_value(cloth.picks_per_unit())
  if number_value(cloth.picks_per_unit().spelling) is some(per_unit) {
    printed_beat_gives_the_length(
      cloth,
      plan_for(cloth).weft.picks.value(),
      per_unit,
      length_wanted(cloth),
    )
  }
}

// Every piece that was asked for is listed in its place, and no piece, hem or fringe washes short.
pub proof fn no_part_washes_short(cloth: Cloth, unit: Unit) {
  spec printed = rows(cloth, plan_for(cloth), unit)
  claim figures_in(printed, unit) is some(figures)
    and beat_in(printed, unit) is some(per_unit)
    and washed_fringe(cloth, figures.fringe.hundredths).is_at_least(exact(cloth.fringe))
    and is_long_enough(cloth, figures.hem, per_unit, cloth.hem)
    and figures.batches.size == cloth.pieces.groups.size
    and every at, group in cloth.pieces.groups {
      figures.batches[at].count == group.count
        and is_long_enough(cloth, figures.batches[at].each, per_unit, group.length)
    }

  report_has_the_plan(cloth, unit)
  if beat_in(printed, unit) is some(per_unit) {
    figures = figures_of(plan_for(cloth).layout)
    woven_part_is_long_enough(cloth, figures.hem, per_unit, cloth.hem)
    prove every at, group in cloth.pieces.groups {
      is_long_enough(cloth, figures.batches[at].each, per_unit, group.length)
    } by {
      woven_part_is_long_enough(cloth, figures.batches[at].each, per_unit, group.length)
    }
  }
}

// Whether it's measured or its picks are counted, this part washes to at least the length wanted.
spec fn is_long_enough(cloth: Cloth, part: Span, per_unit: Ratio, wanted: Fraction) -> Bool {
  require per_unit.top > 0

  after(cloth.warp, part.length()).is_at_least(exact(wanted))
    and length_from_picks(cloth, part.picks, per_unit).is_at_least(exact(wanted))
}

// ---- The warp lasts ----

// There's at least one end, and the printed warp yarn is enough to cut all of the printed ends to
// the printed length.
pub proof fn every_end_can_be_cut(cloth: Cloth, unit: Unit) {
  spec printed = rows(cloth, plan_for(cloth), unit)
  claim count_in(beside(printed, :warp_ends)) is some(ends)
    and ends > 0
    and length_in(beside(printed, :end_length), unit) is some(end_length)
    and yarn_in(beside(printed, :warp_yarn), unit) is some(yarn)
    and yarn.times(yard_or_meter(unit)).is_at_least(end_length.times(whole(ends)))

  plan = plan_for(cloth)
  some_ends_are_needed(cloth, plan.threading.ends.value())
  if length_in(beside(printed, :end_length), unit) is some(cut)
      and yarn_in(beside(printed, :warp_yarn), unit) is some(yarn) {
    cuts_fit(plan.threading.ends.value(), plan.warp, cut, yarn, yard_or_meter(unit))
  }
}

// An end that's cut to the printed length gives the full length. Whatever the losses are, it's no
// shorter than the finished cloth and the waste together.
pub proof fn ends_are_long_enough(cloth: Cloth, unit: Unit) {
  spec printed = rows(cloth, plan_for(cloth), unit)
  claim length_in(beside(printed, :end_length), unit) is some(end_length)
    and length_from_end(cloth, end_length).is_at_least(length_wanted(cloth))
    and end_length.minus(exact(cloth.waste)).is_at_least(length_wanted(cloth))

  plan_gives_it_all(cloth)
  if length_in(beside(printed, :end_length), unit) is some(end_length) {
    longer_end_gives_the_length(cloth, end_length, exact(plan_for(cloth).warp.end_length))
    losses_never_add(cloth.warp, end_length.minus(exact(cloth.waste)), length_wanted(cloth))
  }
}

// By the printed lengths or by the printed picks, every part fits on the printed end, however small
// the waste is. So does the waste, which shares its warp only with the fringes that are said to be
// from it. Without --fringe-in-waste, there are none of those.
pub proof fn every_part_fits(cloth: Cloth, unit: Unit) {
  spec printed = rows(cloth, plan_for(cloth), unit)
  spec waste = exact(cloth.waste)
  claim figures_in(printed, unit) is some(figures)
    and beat_in(printed, unit) is some(per_unit)
    and length_in(beside(printed, :end_length), unit) is some(end_length)
    and end_length.is_at_least(figures.length())
    and end_length.is_at_least(figures.length_by_picks(per_unit))
    and end_length.is_at_least(figures.length_beside_waste().plus(waste))
    and end_length.is_at_least(figures.length_by_picks_beside_waste(per_unit).plus(waste))
    and (cloth.fringe_in_waste or figures.from_waste is :nothing)

  report_has_the_plan(cloth, unit)
  if beat_in(printed, unit) is some(per_unit)
      and length_in(beside(printed, :end_length), unit) is some(end_length) {
    plan = plan_for(cloth)
    printed_end_holds_every_part(
      cloth,
      figures_of(plan.layout),
      per_unit,
      exact(plan.warp.end_length),
      end_length,
    )
  }
}

// ---- The weft lasts ----

// The printed weft picks are those of every piece, hem and sample that's listed, and the printed
// weft yarn takes each of them across all of the printed ends.
pub proof fn weft_lasts(cloth: Cloth, unit: Unit) {
  spec printed = rows(cloth, plan_for(cloth), unit)
  spec scale = yard_or_meter(unit)
  spec sett = exact(cloth.sett.value)
  spec total = without_balanced_remark(beside(printed, :weft_yarn))
  claim figures_in(printed, unit) is some(figures)
    and count_in(beside(printed, :weft_picks)) == figures.picks()
    and count_in(beside(printed, :warp_ends)) is some(ends)
    and yarn_in(total, unit) is some(yarn)
    and yarn.times(scale).is_at_least(whole(ends).over(sett).times(whole(figures.picks())))

  if yarn_in(total, unit) is some(yarn) {
    weft_yarn_covers_the_picks(cloth, plan_for(cloth), yarn, scale)
  }
}

// The weft total says that it assumes a balanced weave when, and only when, no picks were given.
pub proof fn guessed_weft_says_so(cloth: Cloth, unit: Unit) {
  spec printed = rows(cloth, plan_for(cloth), unit)
  claim says_balanced(beside(printed, :weft_yarn)) == (cloth.given_picks is none)
}

// ---- Fringes from the waste ----

// --fringe-in-waste changes nothing in the report but the warp yarn, the length of an end and the
// remark on the fringe's row, which says which fringes come out of the waste.
pub proof fn fringe_in_waste_changes_nothing_else(cloth: Cloth, unit: Unit) {
  spec changed = with_fringe_in_waste(cloth)

  require not cloth.fringe_in_waste

  claim if rows(cloth, plan_for(cloth), unit) returns before
      and rows(changed, plan_for(changed), unit) returns printed {
    same_but_for_the_warp(before, printed)
      and figures_in(printed, unit) is some(figures)
      and figures.from_waste == from_waste_for(changed, figures.fringe)
      and only_fringe_gains(
        after_summary(before),
        after_summary(printed),
        waste_remark(figures.from_waste),
      )
  }

  report_has_the_plan(changed, unit)
  fringe_in_waste_keeps_the_rest_of_the_plan(cloth)
  rows_gain_remark(unit, cloth, plan_for(cloth), plan_for(changed))
}

// --fringe-in-waste never makes an end longer. If the waste has room for the fringes that come out
// of it, an end is shorter by just their printed length. If it hasn't, an end holds the parts and
// nothing more.
pub proof fn fringe_in_waste_never_lengthens_an_end(cloth: Cloth, unit: Unit) {
  spec changed = with_fringe_in_waste(cloth)
  spec before = rows(cloth, plan_for(cloth), unit)
  spec printed = rows(changed, plan_for(changed), unit)

  require not cloth.fringe_in_waste

  claim length_in(beside(before, :end_length), unit) is some(was)
    and length_in(beside(printed, :end_length), unit) is some(end_length)
    and figures_in(printed, unit) is some(figures)
    and was.is_at_least(end_length)
    and is_shortened(changed, figures, was, end_length)

  // Each report shows its plan, so it's enough to compare the plans.
  report_has_the_plan(cloth, unit)
  report_has_the_plan(changed, unit)
  plan_shortens_the_end(cloth)
  if length_in(beside(before, :end_length), unit) is some(was)
      and length_in(beside(printed, :end_length), unit) is some(end_length) {
    printed_ends_agree(
      changed,
      figures_of(plan_for(changed).layout),
      exact(plan_for(cloth).warp.end_length),
      exact(plan_for(changed).warp.end_length),
      was,
      end_length,
    )
  }
}

// `was` is the length that an end has without --fringe-in-waste.
spec fn is_shortened(cloth: Cloth, figures: Figures, was: Ratio, end_length: Ratio) -> Bool {
  outer = outer_length(cloth, figures.fringe)
  if exact(cloth.waste).is_at_least(outer) {
    end_length.equals(was.minus(outer))
  } else {
    end_length.equals(figures.length())
  }
}

// The fringe's row says that it leaves nothing for tying on when, and only when, a fringe comes
// from the waste and the printed end is just the printed pieces, hems, fringes and sample.
pub proof fn bare_end_says_so(cloth: Cloth, unit: Unit) {
  spec printed = rows(cloth, plan_for(cloth), unit)
  spec takes_a_fringe = cloth.fringe_in_waste and exact(cloth.fringe).top > 0
  claim figures_in(printed, unit) is some(figures)
    and length_in(beside(printed, :end_length), unit) is some(end_length)
    and (figures.from_waste is :all_of_it(_))
      == (takes_a_fringe and end_length.equals(figures.length()))

  plan = plan_for(cloth)
  report_has_the_plan(cloth, unit)
  only_no_fringe_is_empty(cloth, span_of(plan.layout.fringe))
  if length_in(beside(printed, :end_length), unit) is some(end_length) {
    same_end_is_as_bare(
      exact(plan.warp.end_length),
      end_length,
      figures_of(plan.layout).hundredths(),
    )
  }
}

// However the waste is split between the front and the back, every part fits on the printed end, so
// long as each side has what the fringe's row says that it assumes. A row that leaves nothing for
// tying on gives that warning instead.
pub proof fn row_says_what_each_side_needs(cloth: Cloth, unit: Unit, front: Fraction) {
  spec printed = rows(cloth, plan_for(cloth), unit)
  spec back = exact(cloth.waste).minus(exact(front))

  require back.top >= 0

  claim figures_in(printed, unit) is some(figures)
    and length_in(beside(printed, :end_length), unit) is some(end_length)
    and if has_what_the_row_assumes(figures, exact(front), back) {
      end_length.is_at_least(warp_needed(figures, exact(front), back))
    }

  every_part_fits(cloth, unit)
  if length_in(beside(printed, :end_length), unit) is some(end_length) {
    end_holds_any_split(cloth, figures_of(plan_for(cloth).layout), exact(front), end_length)
  }
}

// The waste on each side that the row names is as long as a fringe. No split will do for a row that
// leaves nothing for tying on.
spec fn has_what_the_row_assumes(figures: Figures, front: Ratio, back: Ratio) -> Bool {
  fringe = figures.fringe.length()
  match figures.from_waste {
    :nothing => true
    :some_of_it(:last) => back.is_at_least(fringe)
    :some_of_it(:first_and_last) => front.is_at_least(fringe) and back.is_at_least(fringe)
    :all_of_it(_) => false
  }
}

// The loom can't weave the waste on either side, so only a fringe that's next to it can lie there.
spec fn warp_needed(figures: Figures, front: Ratio, back: Ratio) -> Ratio {
  fringe = figures.fringe.length()
  first_bare = if figures.sample.picks > 0 { whole(0) } else { fringe }
  figures.length().plus(excess(front, first_bare)).plus(excess(back, fringe))
}

spec fn excess(waste: Ratio, bare: Ratio) -> Ratio {
  if waste.is_at_least(bare) { waste.minus(bare) } else { whole(0) }
}
