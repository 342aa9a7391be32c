// The lemmas on comparing ratios.
part of ratio

pub proof fn order_carries(a: Ratio, b: Ratio, c: Ratio) {
  require a.is_at_least(b), b.is_at_least(c)
  claim a.is_at_least(c)
}

pub proof fn times_keeps_order(a: Ratio, b: Ratio, factor: Ratio) {
  require a.is_at_least(b), factor.top >= 0
  claim a.times(factor).is_at_least(b.times(factor))
}

pub proof fn factor_changes_sides(a: Ratio, b: Ratio, factor: Ratio) {
  require factor.top > 0
  claim a.times(factor).is_at_least(b) == a.is_at_least(b.over(factor))
  claim a.over(factor).is_at_least(b) == a.is_at_least(b.times(factor))
}

pub proof fn plus_keeps_order(a: Ratio, b: Ratio, c: Ratio, d: Ratio) {
  require a.is_at_least(b), c.is_at_least(d)
  claim a.plus(c).is_at_least(b.plus(d))
}
