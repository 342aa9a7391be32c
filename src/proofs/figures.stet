// The lemmas that carry what's true of each part over to the totals.
part of figures

// This many hundredths have room for this many picks.
spec fn has_room(hundredths: Int, picks: Int, per_unit: Ratio) -> Bool {
  picks >= 0 and hundredths * per_unit.top >= 100 * picks * per_unit.bottom
}

proof fn room_adds(hundredths: Int, picks: Int, count: Int, each: Span, per_unit: Ratio) {
  require per_unit.top > 0,
    count >= 0,
    each.is_filled(per_unit),
    has_room(hundredths, picks, per_unit)
  claim has_room(hundredths + count * each.hundredths, picks + count * each.picks, per_unit)
}

proof fn batches_have_room(cloth: Cloth, batches: [Batch], groups: [Group]) {
  spec per_unit = exact(cloth.picks_per_unit().value)

  require are_batches_for(cloth, batches, groups)
  decreases batches.size

  claim pieces_in(batches) >= batches.size
  claim has_room(hundredths_in(batches), picks_in(batches), per_unit)

  if batches.last() is some(last) {
    earlier = batches[..batches.size - 1]
    batches_have_room(cloth, earlier, groups[..earlier.size])
    room_adds(hundredths_in(earlier), picks_in(earlier), last.count, last.each, per_unit)
  }
}

// Counting picks never takes more warp than measuring does, and no pick lies in the waste.
pub proof fn picks_fit(cloth: Cloth, figures: Figures) {
  spec per_unit = exact(cloth.picks_per_unit().value)

  require figures.are_for(cloth)

  claim figures.picks() >= 0
  claim figures.length().is_at_least(figures.length_by_picks(per_unit))
  claim figures.length_beside_waste().is_at_least(figures.length_by_picks_beside_waste(per_unit))
  claim figures.length_beside_waste().is_at_least(whole(figures.picks()).over(per_unit))

  batches = figures.batches
  hems = 2 * pieces_in(batches)
  batches_have_room(cloth, batches, cloth.pieces.groups)
  room_adds(hundredths_in(batches), picks_in(batches), hems, figures.hem, per_unit)
  room_adds(
    hundredths_in(batches) + hems * figures.hem.hundredths,
    picks_in(batches) + hems * figures.hem.picks,
    1,
    figures.sample,
    per_unit,
  )
}

// This many picks finish at least this long.
spec fn gives(cloth: Cloth, picks: Int, length: Ratio) -> Bool {
  length_from_picks(cloth, picks, exact(cloth.picks_per_unit().value)).is_at_least(length)
}

proof fn lengths_add(
  cloth: Cloth,
  picks: Int,
  length: Ratio,
  count: Int,
  each_picks: Int,
  each_length: Ratio,
) {
  require count >= 0, gives(cloth, picks, length), gives(cloth, each_picks, each_length)
  claim gives(cloth, picks + count * each_picks, length.plus(each_length.times(whole(count))))

  one = length_from_picks(cloth, 1, exact(cloth.picks_per_unit().value))
  picks_scale(cloth, picks)
  picks_scale(cloth, each_picks)
  picks_scale(cloth, picks + count * each_picks)
  steps_add(one, picks, length, count, each_picks, each_length)
}

proof fn picks_scale(cloth: Cloth, picks: Int) {
  spec per_unit = exact(cloth.picks_per_unit().value)
  claim length_from_picks(cloth, picks, per_unit)
    == length_from_picks(cloth, 1, per_unit).times(whole(picks))
}

proof fn steps_add(
  step: Ratio,
  steps: Int,
  length: Ratio,
  count: Int,
  each_steps: Int,
  each_length: Ratio,
) {
  require count >= 0, step.times(whole(steps)).is_at_least(length)
  require step.times(whole(each_steps)).is_at_least(each_length)
  claim step.times(whole(steps + count * each_steps))
    .is_at_least(length.plus(each_length.times(whole(count))))

  times_keeps_order(step.times(whole(each_steps)), each_length, whole(count))
}

proof fn batches_give_their_length(
  cloth: Cloth,
  batches: [Batch],
  groups: [Group],
  hem_picks: Int,
) {
  spec hem = exact(cloth.hem)

  require are_batches_for(cloth, batches, groups), gives(cloth, hem_picks, hem)
  decreases batches.size

  claim gives(
    cloth,
    2 * pieces_in(batches) * hem_picks + picks_in(batches),
    length_of_groups(groups, hem),
  )

  if batches.last() is some(last) {
    earlier = batches[..batches.size - 1]
    length = exact(groups[earlier.size].length)
    batches_give_their_length(cloth, earlier, groups[..earlier.size], hem_picks)
    lengths_add(cloth, last.each.picks, length, 2, hem_picks, hem)
    prove picks_in(batches) == picks_in(earlier) + last.count * last.each.picks
    lengths_add(
      cloth,
      2 * pieces_in(earlier) * hem_picks + picks_in(earlier),
      length_of_groups(groups[..earlier.size], hem),
      last.count,
      last.each.picks + 2 * hem_picks,
      length.plus(hem.times(whole(2))),
    )
  }
}

// All of the picks together give all of the cloth that was asked for.
pub proof fn picks_give_it_all(cloth: Cloth, figures: Figures) {
  spec per_unit = exact(cloth.picks_per_unit().value)

  require figures.are_for(cloth)

  claim length_from_picks(cloth, figures.picks(), per_unit).is_at_least(length_wanted(cloth))

  batches_give_their_length(cloth, figures.batches, cloth.pieces.groups, figures.hem.picks)
  lengths_add(
    cloth,
    figures.picks() - figures.sample.picks,
    length_wanted(cloth),
    1,
    figures.sample.picks,
    whole(0),
  )
}

proof fn more_picks_give_more(cloth: Cloth, fewer: Int, more: Int, wanted: Ratio) {
  claim if fewer <= more and gives(cloth, fewer, wanted) { gives(cloth, more, wanted) }

  if fewer <= more and gives(cloth, fewer, wanted) {
    lengths_add(cloth, fewer, wanted, more - fewer, 1, whole(0))
  }
}

proof fn woven_is_unique(cloth: Cloth, a: Span, b: Span, wanted: Fraction) {
  require is_woven_for(cloth, a, wanted), is_woven_for(cloth, b, wanted)
  claim a == b

  more_picks_give_more(cloth, a.picks, b.picks - 1, exact(wanted))
  more_picks_give_more(cloth, b.picks, a.picks - 1, exact(wanted))
}

proof fn sample_is_unique(cloth: Cloth, a: Span, b: Span) {
  spec per_unit = exact(cloth.picks_per_unit().value)

  require is_sample_for(cloth, a), is_sample_for(cloth, b)

  claim a == b

  // Both have the fewest picks that reach the sample's length, so they fill the same warp.
  prove a.picks == b.picks
  prove whole(a.picks).over(per_unit) == whole(b.picks).over(per_unit)
}

proof fn fringe_is_unique(cloth: Cloth, a: Span, b: Span) {
  require is_fringe_for(cloth, a), is_fringe_for(cloth, b)
  claim a == b
}

// Only one set of parts is right for a cloth, and --fringe-in-waste has no say in it.
pub proof fn parts_ignore_fringe_in_waste(cloth: Cloth, without: Figures, with_it: Figures) {
  require without.are_for(cloth), with_it.are_for(with_fringe_in_waste(cloth))
  claim with_it.sample == without.sample
  claim with_it.fringe == without.fringe
  claim with_it.hem == without.hem
  claim with_it.batches == without.batches

  sample_is_unique(cloth, without.sample, with_it.sample)
  fringe_is_unique(cloth, without.fringe, with_it.fringe)
  woven_is_unique(cloth, without.hem, with_it.hem, cloth.hem)
  prove every at, group in cloth.pieces.groups { with_it.batches[at] == without.batches[at] } by {
    woven_is_unique(cloth, without.batches[at].each, with_it.batches[at].each, group.length)
  }
}
