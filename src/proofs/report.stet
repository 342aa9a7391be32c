// The lemmas that compare a report with --fringe-in-waste to one without it.
part of report

proof fn loom_rows_gain_remark(unit: Unit, layout: Layout, other: Layout) {
  require layout.waste.taken is :nothing, have_same_parts(layout, other)
  claim if unit.loom_rows(layout) returns before and unit.loom_rows(other) returns printed {
    only_fringe_gains(before, printed, waste_remark(other.waste.taken))
  }
}

pub proof fn rows_gain_remark(unit: Unit, cloth: Cloth, plan: Plan, other: Plan) {
  require plan.layout.waste.taken is :nothing, have_same_parts(plan.layout, other.layout)
  require other.threading == plan.threading, other.weft == plan.weft

  claim if rows(cloth, plan, unit) returns before
      and rows(with_fringe_in_waste(cloth), other, unit) returns printed {
    same_but_for_the_warp(before, printed)
      and only_fringe_gains(
        after_summary(before),
        after_summary(printed),
        waste_remark(other.layout.waste.taken),
      )
  }

  loom_rows_gain_remark(unit, plan.layout, other.layout)
}
