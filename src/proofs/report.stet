// The lemmas that compare a report with --fringe-in-waste to one without it.
part of report

proof fn loom_rows_gain_remark(
  unit: Unit,
  layout: Layout,
  other: Layout,
  had_waste_left: Bool,
  has_waste_left: Bool,
) {
  require layout.from_waste is :neither, other == Layout { ..layout, from_waste: other.from_waste }
  claim if unit.loom_rows(layout, had_waste_left) returns before
      and unit.loom_rows(other, has_waste_left) returns printed {
    only_fringe_gains(before, printed, waste_remark(fringes_in(other.from_waste), has_waste_left))
  }
}

pub proof fn rows_gain_remark(unit: Unit, cloth: Cloth, plan: Plan, other: Plan) {
  spec remark = waste_remark(fringes_in(other.layout.from_waste), other.warp.has_waste_left)

  require plan.layout.from_waste is :neither
  require other.threading == plan.threading, other.weft == plan.weft
  require other.layout == Layout { ..plan.layout, from_waste: other.layout.from_waste }

  claim if rows(cloth, plan, unit) returns before
      and rows(with_option(cloth), other, unit) returns printed {
    same_but_for_the_warp(before, printed) and only_fringe_gains(before[9..], printed[9..], remark)
  }

  loom_rows_gain_remark(
    unit, plan.layout, other.layout, plan.warp.has_waste_left, other.warp.has_waste_left,
  )
}
