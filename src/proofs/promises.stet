// The lemmas behind the promises, in the same order. They carry what's proved of the plan's exact
// figures over to the printed ones.
part of promises

// ---- Shared by several promises ----

// What's read back from the report is what was planned.
proof fn report_has_the_plan(cloth: Cloth, unit: Unit) {
  spec plan = plan_for(cloth)
  spec printed = rows(cloth, plan, unit)
  spec figures = figures_of(plan.layout)

  claim figures.are_for(cloth) and figures_in(printed, unit) == figures
  claim plan.weft.picks.value() == figures.picks()
  claim beat_in(printed, unit) is some(per_unit)
    and exact(cloth.picks_per_unit().value).equals(per_unit)

  spelling_has_its_value(cloth.picks_per_unit())
}

proof fn spelling_has_its_value(density: Density) {
  claim number_value(density.spelling) is some(meant)
    and meant.top > 0
    and exact(density.value).equals(meant)
}

// The plan's picks give the full length, and so does its end.
proof fn plan_gives_it_all(cloth: Cloth) {
  spec plan = plan_for(cloth)
  spec per_unit = exact(cloth.picks_per_unit().value)
  spec end = exact(plan.warp.end_length)

  claim length_from_picks(cloth, plan.weft.picks.value(), per_unit)
    .is_at_least(length_wanted(cloth))
  claim length_from_end(cloth, end).is_at_least(length_wanted(cloth))

  figures = figures_of(plan.layout)
  woven = whole(figures.picks()).over(per_unit)
  picks_give_it_all(cloth, figures)
  picks_fit(cloth, figures)
  room_is_left(end, figures.length_beside_waste(), exact(cloth.waste))
  order_carries(end.minus(exact(cloth.waste)), figures.length_beside_waste(), woven)
  longer_weave_gives_the_length(cloth, end.minus(exact(cloth.waste)), woven, length_wanted(cloth))
}

proof fn room_is_left(end: Ratio, used: Ratio, waste: Ratio) {
  require end.is_at_least(used.plus(waste))
  claim end.minus(waste).is_at_least(used)
}

// If a length of warp finishes as long as is wanted, so does any longer one.
proof fn longer_weave_gives_the_length(cloth: Cloth, longer: Ratio, length: Ratio, wanted: Ratio) {
  require longer.is_at_least(length), after(cloth.warp, length).is_at_least(wanted)
  claim after(cloth.warp, longer).is_at_least(wanted)

  woven = whole(1).minus(exact(cloth.warp.take_up.share))
  washed = whole(1).minus(exact(cloth.warp.shrinkage.share))

  // It's still the longer one after take-up, and then after shrinkage.
  times_keeps_order(longer, length, woven)
  times_keeps_order(longer.times(woven), length.times(woven), washed)
}

// ---- The cloth is as large as was asked for ----

// Picks that give a length at the plan's picks per unit give it at the printed ones too.
proof fn printed_beat_gives_the_length(cloth: Cloth, picks: Int, per_unit: Ratio, wanted: Ratio) {
  spec planned = exact(cloth.picks_per_unit().value)

  require per_unit.top > 0, planned.equals(per_unit)
  require length_from_picks(cloth, picks, planned).is_at_least(wanted)

  claim length_from_picks(cloth, picks, per_unit).is_at_least(wanted)

  longer_weave_gives_the_length(
    cloth,
    whole(picks).over(per_unit),
    whole(picks).over(planned),
    wanted,
  )
}

// A piece or a hem that was planned for a length gives it, measured or counted.
proof fn woven_part_is_long_enough(cloth: Cloth, part: Span, per_unit: Ratio, wanted: Fraction) {
  spec planned = exact(cloth.picks_per_unit().value)

  require per_unit.top > 0, planned.equals(per_unit), is_woven_for(cloth, part, wanted)

  claim is_long_enough(cloth, part, per_unit, wanted)

  printed_beat_gives_the_length(cloth, part.picks, per_unit, exact(wanted))
  longer_weave_gives_the_length(
    cloth,
    part.length(),
    whole(part.picks).over(planned),
    exact(wanted),
  )
}

// ---- The warp lasts ----

proof fn some_ends_are_needed(cloth: Cloth, ends: Int) {
  require ends >= 0, washed_width(cloth, ends).is_at_least(exact(cloth.width))
  claim ends > 0
}

// Yarn that covers the plan's warp total can be cut into its ends.
proof fn cuts_fit(ends: Int, warp: Warp, cut: Ratio, yarn: Ratio, scale: Ratio) {
  spec end_length = exact(warp.end_length)
  spec total = exact(warp.total)

  require ends >= 0, scale.top > 0, yarn.is_at_least(total.over(scale))
  require total.equals(end_length.times(whole(ends))), cut.equals(end_length)

  claim yarn.times(scale).is_at_least(cut.times(whole(ends)))

  factor_changes_sides(yarn, total, scale)

  // The yarn covers the total, which is an end's length for every end.
  order_carries(yarn.times(scale), total, end_length.times(whole(ends)))

  // The ends that are cut are no longer than those that the total is made of.
  times_keeps_order(end_length, cut, whole(ends))

  // So the yarn covers those too.
  order_carries(yarn.times(scale), end_length.times(whole(ends)), cut.times(whole(ends)))
}

// If an end gives the full length, so does any longer one.
proof fn longer_end_gives_the_length(cloth: Cloth, longer: Ratio, end_length: Ratio) {
  require longer.is_at_least(end_length)
  require length_from_end(cloth, end_length).is_at_least(length_wanted(cloth))
  claim length_from_end(cloth, longer).is_at_least(length_wanted(cloth))

  waste = exact(cloth.waste)
  longer_weave_gives_the_length(
    cloth,
    longer.minus(waste),
    end_length.minus(waste),
    length_wanted(cloth),
  )
}

// If the plan's end holds the parts as they're measured, the printed end holds them, measured or
// counted.
proof fn printed_end_holds_every_part(
  cloth: Cloth,
  figures: Figures,
  per_unit: Ratio,
  end: Ratio,
  cut: Ratio,
) {
  spec planned = exact(cloth.picks_per_unit().value)
  spec waste = exact(cloth.waste)
  spec measured = figures.length_beside_waste()

  require per_unit.top > 0, planned.equals(per_unit), figures.are_for(cloth)
  require cut.is_at_least(end), end.is_at_least(figures.length())
  require end.is_at_least(measured.plus(waste))

  claim cut.is_at_least(figures.length())
  claim cut.is_at_least(figures.length_by_picks(per_unit))
  claim cut.is_at_least(measured.plus(waste))
  claim cut.is_at_least(figures.length_by_picks_beside_waste(per_unit).plus(waste))

  // The picks take the same room at the printed picks per unit as at the plan's.
  picks = whole(figures.picks())
  fringes = Ratio { top: figures.fringe_hundredths(), bottom: 100 }
  plus_keeps_order(picks.over(planned), picks.over(per_unit), fringes, fringes)

  // That's no more than the printed lengths take.
  picks_fit(cloth, figures)
  order_carries(
    figures.length(),
    figures.length_by_picks(planned),
    figures.length_by_picks(per_unit),
  )

  // The same goes for what lies beside the waste.
  counted = figures.length_by_picks_beside_waste(per_unit)
  order_carries(measured, figures.length_by_picks_beside_waste(planned), counted)
  order_carries(cut, measured.plus(waste), counted.plus(waste))
}

// ---- The weft lasts ----

// Yarn that covers the plan's weft total takes every pick across all of the ends.
proof fn weft_yarn_covers_the_picks(cloth: Cloth, plan: Plan, yarn: Ratio, scale: Ratio) {
  spec ends = whole(plan.threading.ends.value())
  spec picks = whole(plan.weft.picks.value())
  spec loom_width = exact(plan.threading.loom_width)
  spec total = exact(plan.weft.total)
  spec sett = exact(cloth.sett.value)

  require scale.top > 0, yarn.is_at_least(total.over(scale))
  require total.equals(loom_width.times(picks)), loom_width.times(sett).equals(ends)

  claim yarn.times(scale).is_at_least(ends.over(sett).times(picks))

  factor_changes_sides(yarn, total, scale)
  order_carries(yarn.times(scale), total, loom_width.times(picks))

  // The width on the loom is that of the ends at the sett.
  factor_changes_sides(loom_width, ends, sett)

  // So yarn that covers the total takes every pick across all of the ends.
  order_carries(yarn.times(scale), loom_width.times(picks), ends.over(sett).times(picks))
}

// ---- Fringes from the waste ----

proof fn fringe_in_waste_keeps_the_rest_of_the_plan(cloth: Cloth) {
  spec plan = plan_for(cloth)
  spec other = plan_for(with_fringe_in_waste(cloth))

  claim other.threading == plan.threading
  claim have_same_parts(plan.layout, other.layout)
  claim other.weft == plan.weft

  parts_ignore_fringe_in_waste(cloth, figures_of(plan.layout), figures_of(other.layout))
  same_stretch(plan.layout.sample, other.layout.sample)
  same_stretch(plan.layout.fringe, other.layout.fringe)
  same_stretch(plan.layout.hem, other.layout.hem)
  prove every at, run in plan.layout.runs { other.layout.runs[at] == run } by {
    prove figures_of(plan.layout).batches[at] == figures_of(other.layout).batches[at]
    same_stretch(run.each, other.layout.runs[at].each)
  }
}

proof fn same_stretch(a: Stretch, b: Stretch) {
  require span_of(a) == span_of(b)
  claim a == b

  a.picks.equals_by_value(b.picks)
  a.hundredths.equals_by_value(b.hundredths)
}

proof fn plan_shortens_the_end(cloth: Cloth) {
  spec other = plan_for(with_fringe_in_waste(cloth))
  spec was = exact(plan_for(cloth).warp.end_length)
  spec end = exact(other.warp.end_length)

  require not cloth.fringe_in_waste

  claim was.is_at_least(end)
  claim is_shortened(with_fringe_in_waste(cloth), figures_of(other.layout), was, end)

  parts_ignore_fringe_in_waste(cloth, figures_of(plan_for(cloth).layout), figures_of(other.layout))
  prove figures_of(other.layout).hundredths() == figures_of(plan_for(cloth).layout).hundredths()
  figures = figures_of(other.layout)
  end_is_the_shortest(cloth)
  end_is_the_shortest(with_fringe_in_waste(cloth))
  outer = outer_length(with_fringe_in_waste(cloth), figures.fringe)
  prove figures.hundredths_from_waste() == outer.top
  ends_differ(exact(cloth.waste), figures.hundredths(), outer.top, was.top, end.top)
}

proof fn end_is_the_shortest(cloth: Cloth) {
  spec figures = figures_of(plan_for(cloth).layout)
  spec end = exact(plan_for(cloth).warp.end_length)
  spec waste = exact(cloth.waste)

  claim end.bottom == 100
  claim holds(end.top, figures.hundredths(), figures.hundredths_from_waste(), waste)
  claim not holds(end.top - 1, figures.hundredths(), figures.hundredths_from_waste(), waste)
}

spec fn holds(end: Int, parts: Int, from_waste: Int, waste: Ratio) -> Bool {
  end >= parts
    and Ratio { top: end, bottom: 100 }.is_at_least(
      Ratio { top: parts - from_waste, bottom: 100 }.plus(waste)
    )
}

// All but the waste are in hundredths, and each end is the shortest that holds what it has to.
proof fn ends_differ(waste: Ratio, parts: Int, outer: Int, was: Int, end: Int) {
  require outer >= 0, holds(was, parts, 0, waste), not holds(was - 1, parts, 0, waste)
  require holds(end, parts, outer, waste), not holds(end - 1, parts, outer, waste)
  claim if waste.is_at_least(Ratio { top: outer, bottom: 100 }) {
    end == was - outer
  } else {
    end == parts
  }
}

proof fn printed_ends_agree(
  cloth: Cloth,
  figures: Figures,
  was: Ratio,
  end: Ratio,
  was_cut: Ratio,
  cut: Ratio,
) {
  require was.bottom == 100, end.bottom == 100, was_cut.equals(was), cut.equals(end)
  require was.is_at_least(end), is_shortened(cloth, figures, was, end)
  claim was_cut.is_at_least(cut)
  claim is_shortened(cloth, figures, was_cut, cut)
}

proof fn only_no_fringe_is_empty(cloth: Cloth, fringe: Span) {
  require is_fringe_for(cloth, fringe)
  claim (fringe.hundredths > 0) == (exact(cloth.fringe).top > 0)
}

proof fn same_end_is_as_bare(end: Ratio, cut: Ratio, parts: Int) {
  require end.bottom == 100, cut.equals(end)
  claim cut.equals(Ratio { top: parts, bottom: 100 }) == (end.top == parts)
}

// An end holds the parts and both sides' waste, if each side holds the fringe that's taken from it.
proof fn end_holds_any_split(cloth: Cloth, figures: Figures, front: Ratio, end: Ratio) {
  spec waste = exact(cloth.waste)
  spec back = waste.minus(front)
  spec fringe = figures.fringe.length()
  spec at_front = Ratio {
    top: if fringes_in(figures.from_waste) == 2 { fringe.top } else { 0 },
    bottom: 100,
  }

  spec at_back = Ratio {
    top: if fringes_in(figures.from_waste) > 0 { fringe.top } else { 0 },
    bottom: 100,
  }

  require figures.are_for(cloth), end.is_at_least(figures.length_beside_waste().plus(waste))

  claim if front.is_at_least(at_front) and back.is_at_least(at_back) {
    end.is_at_least(warp_needed(figures, front, back))
  }

  if front.is_at_least(at_front) and back.is_at_least(at_back) {
    first_bare = if figures.sample.picks > 0 { whole(0) } else { fringe }
    prove first_bare.is_at_least(at_front)

    // The front adds no more than its waste, less the fringe that the plan takes from it.
    excess_is_within(front, first_bare, at_front)

    // So does the back.
    excess_is_within(back, fringe, at_back)

    // Together, that's no more than the plan leaves room for.
    sides_add_up(
      figures.hundredths(),
      waste,
      front,
      at_front.top,
      at_back.top,
      excess(front, first_bare),
      excess(back, fringe),
    )
    order_carries(end, figures.length_beside_waste().plus(waste), warp_needed(figures, front, back))
  }
}

proof fn excess_is_within(waste: Ratio, bare: Ratio, shared: Ratio) {
  require waste.is_at_least(shared), bare.is_at_least(shared)
  claim waste.minus(shared).is_at_least(excess(waste, bare))
}

// The Ints are hundredths: of all of the parts, and of the fringe that lies in each side's waste.
proof fn sides_add_up(
  parts: Int,
  waste: Ratio,
  front: Ratio,
  at_front: Int,
  at_back: Int,
  over_front: Ratio,
  over_back: Ratio,
) {
  spec length = Ratio { top: parts, bottom: 100 }
  spec left_front = front.minus(Ratio { top: at_front, bottom: 100 })
  spec left_back = waste.minus(front).minus(Ratio { top: at_back, bottom: 100 })
  spec total = Ratio { top: parts - at_front - at_back, bottom: 100 }.plus(waste)

  require left_front.is_at_least(over_front), left_back.is_at_least(over_back)

  claim total.is_at_least(length.plus(over_front).plus(over_back))

  // Add the front to the parts.
  plus_keeps_order(length, length, left_front, over_front)

  // Then add the back.
  plus_keeps_order(length.plus(left_front), length.plus(over_front), left_back, over_back)
  order_carries(
    total,
    length.plus(left_front).plus(left_back),
    length.plus(over_front).plus(over_back),
  )
}
