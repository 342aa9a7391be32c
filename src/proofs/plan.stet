// The lemmas behind the plan's claims.
part of plan

// What reaches a size after its losses had reached it before them.
pub proof fn losses_never_add(losses: Losses, length: Ratio, wanted: Ratio) {
  require wanted.top >= 0
  require after(losses, length).is_at_least(wanted)
  claim length.is_at_least(wanted)

  take_up = exact(losses.take_up.share)
  shrinkage = exact(losses.shrinkage.share)
  product_grows(
    take_up.bottom - take_up.top,
    shrinkage.bottom - shrinkage.top,
    take_up.bottom,
    shrinkage.bottom,
  )
}

// The share of a length that's left after both losses.
spec fn left_by(losses: Losses) -> Ratio {
  claim 0 < result.top <= result.bottom

  after(losses, whole(1))
}

// Running forward from a number of picks agrees with running backward from the length.
proof fn picks_reach(cloth: Cloth, wanted: Ratio, needed: Ratio, picks: Int) {
  spec per_unit = exact(cloth.picks_per_unit().value)

  require needed == wanted.times(per_unit.over(left_by(cloth.warp)))

  claim length_from_picks(cloth, picks, per_unit).is_at_least(wanted)
    == whole(picks).is_at_least(needed)

  // A pick finishes at the inverse of the picks per washed unit.
  per_washed_unit = per_unit.over(left_by(cloth.warp))
  prove length_from_picks(cloth, picks, per_unit) == whole(picks).over(per_washed_unit)
  factor_changes_sides(whole(picks), wanted, per_washed_unit)
}
