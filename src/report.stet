// Words a plan for the weaver.
import big { Nat }
import unicode
import ./density { Density }
import ./figures { Span, figures_of, pieces_in, span_of }
import ./fraction { Fraction }
import ./numerals { decimal_value }
import ./pieces { PieceCount }
import ./plan { Cloth, FromWaste, Layout, Plan, Stretch, have_same_parts, with_fringe_in_waste }
import ./ratio { Ratio, exact }
import ./reading {
  after_summary, batches_in, beside, count_in, density_in, figures_in, fringe_in, from_waste_in,
  has_summary, is_rounded_up, length_in, loom_figures_in, only_fringe_gains, pieces_named,
  same_but_for_the_warp, says_balanced, unwoven_in, waste_remark, without_balanced_remark, woven_in,
  yard_or_meter, yarn_in,
}

part proofs/report

type Scale = u64 where it > 0

// The unit that the cloth is measured in, and the longer one that yarn is sold by.
pub table Unit | symbol: Str | yarn_symbol: Str | per_yarn_unit: Scale {
  inches       | "in"        | "yd"             | 36
  cm           | "cm"        | "m"              | 100
}

pub fn report(cloth: Cloth, plan: Plan, unit: Unit) -> Text {
  // Every plan gets a report.
  claim never panics except ["deep recursion"]
  claim terminates

  // The claims on `rows`, and the promises, say nothing of what's printed unless this stays true.
  claim result == unicode.format_table(rows(cloth, plan, unit), [])

  unicode.format_table(rows(cloth, plan, unit), [])
}

pub fn rows(cloth: Cloth, plan: Plan, unit: Unit) -> List<List<Text>> {
  spec weft_cell = beside(result, :weft_yarn)

  // Each label has its own figure beside it, in the unit that it names.
  claim has_summary(result)
  claim count_in(beside(result, :warp_ends)) == plan.threading.ends.value()
  claim shows_yarn(beside(result, :warp_yarn), plan.warp.total, unit)
  claim shows_yarn(without_balanced_remark(weft_cell), plan.weft.total, unit)
  claim shows_length(beside(result, :finished_width), plan.threading.finished_width, unit)
  claim shows_length(beside(result, :loom_width), plan.threading.loom_width, unit)
  claim shows_length(beside(result, :end_length), plan.warp.end_length, unit)
  claim count_in(beside(result, :weft_picks)) == plan.weft.picks.value()

  // The weft total is a guess just when no picks were given.
  claim says_balanced(weft_cell) == (cloth.given_picks is none)

  // The picks per unit, or else the sett, are just as the weaver wrote them.
  claim density_in(beside(result, :weft_picks), unit)
    == some((cloth.given_picks else cloth.sett).spelling.bytes)

  // The last rows give every part's length and picks, how many pieces each row is for, and what the
  // fringes take from the waste.
  claim figures_in(result, unit) == figures_of(plan.layout)

  // This lets a proof compare two reports row by row.
  claim summary_rows(cloth, plan, unit) returns _ and unit.loom_rows(plan.layout) returns _
  claim result == summary_rows(cloth, plan, unit) + unit.loom_rows(plan.layout)

  summary_rows(cloth, plan, unit) + unit.loom_rows(plan.layout)
}

// For the claims, `reading.SummaryRow` lists these rows in the same order.
fn summary_rows(cloth: Cloth, plan: Plan, unit: Unit) -> List<List<Text>> {
  threading = plan.threading
  repeats = if threading.repeats == Nat.from_u64(1) { "repeat" } else { "repeats" }
  [
    [
      "Warp ends",
      counted(threading.ends, "{threading.repeats} {repeats} of {cloth.ends_per_repeat}"),
    ],
    ["Warp yarn", unit.yarn(plan.warp.total)],
    ["Weft yarn", unit.weft_yarn(plan.weft.total, is_guess: cloth.given_picks is none)],
    ["Finished width", unit.length(threading.finished_width)],
    [],
    ["Width on loom", unit.length(threading.loom_width)],
    ["Length of an end", unit.length(plan.warp.end_length)],
    ["Weft picks", unit.picks(plan.weft.picks, cloth.picks_per_unit())],
    [],
  ]
}

// Says what to weave.
fn Unit.loom_rows(self, layout: Layout) -> List<List<Text>> {
  claim loom_figures_in(result, self) == figures_of(layout)
  claim @extra_rows(layout) returns _ and @piece_rows(layout) returns _
  claim result == @extra_rows(layout) + @piece_rows(layout)

  @extra_rows(layout) + @piece_rows(layout)
}

// A sample, a fringe or a hem that's 0 is left out.
fn Unit.extra_rows(self, layout: Layout) -> List<List<Text>> {
  var found = List<List<Text>>()
  if not layout.sample.is_empty() { found.push(["Sample", @woven(layout.sample)]) }
  if not layout.fringe.is_empty() {
    found.push(["Each fringe", @fringe(layout.fringe, layout.waste.taken)])
  }

  if not layout.hem.is_empty() { found.push(["Each hem", @woven(layout.hem)]) }
  found
}

// Gives each group a row. The pieces are numbered from 1, in weaving order.
fn Unit.piece_rows(self, layout: Layout) -> List<List<Text>> {
  spec batches = figures_of(layout).batches

  claim batches_in(result, self) == batches
  claim every row in result { row.size == 2 and row[0].starts_with("P") }

  hems = if layout.hem.is_empty() { "" } else { ", plus hems" }
  var found = List<List<Text>>(), before = 0
  for at, run in layout.runs {
    invariant before == pieces_in(batches[..at]) and 0 <= before <= 1000 * at
    invariant batches_in(found, self) == batches[..at]

    each = if run.count > 1 { " each" } else { "" }
    found.push([pieces_label(before, run.count), @woven(run.each, "{each}{hems}")])
    before += run.count
  }

  found
}

fn pieces_label(before: Int, count: PieceCount) -> Text {
  claim if before >= 0 { pieces_named(result, before) == count }

  if count == 1 { "Piece {before + 1}" } else { "Pieces {before + 1}-{before + count}" }
}

fn counted(count: Nat, remark: Str) -> Text {
  claim count_in(result) == count.value()

  "{count.decimal()} ({remark})"
}

fn Unit.picks(self, count: Nat, per_unit: Density) -> Text {
  claim count_in(result) == count.value()
  claim density_in(result, self) == some(per_unit.spelling.bytes)

  counted(count, "{per_unit.spelling} per {@symbol}")
}

fn Unit.woven(self, stretch: Stretch, remark: Str = "") -> Text {
  claim woven_in(result, self) == span_of(stretch)

  noun = if stretch.picks == Nat.from_u64(1) { "pick" } else { "picks" }
  "{@unwoven(stretch)} ({stretch.picks.decimal()} {noun}){remark}"
}

fn Unit.fringe(self, stretch: Stretch, from_waste: FromWaste) -> Text {
  claim fringe_in(result, self)
    == (Span { picks: 0, hundredths: stretch.hundredths.value() }, from_waste)
  claim result.bytes == @unwoven(stretch).bytes + waste_remark(from_waste)

  "{@unwoven(stretch)}{fringe_remark(from_waste)}"
}

fn fringe_remark(from_waste: FromWaste) -> Str {
  claim result.bytes == waste_remark(from_waste)
  claim from_waste_in(result) == from_waste
  claim result.is_empty() or result.size >= 2 and result[0] == ' ' and result[1] == '('

  match from_waste {
    :nothing => ""
    :some_of_it(:last) => " (last from the waste; assumes that much at the back)"
    :some_of_it(:first_and_last) =>
      " (first and last from the waste; assumes that much at front and back)"
    :all_of_it(:last) => " (last from the waste; leaves nothing for tying on)"
    :all_of_it(:first_and_last) => " (first and last from the waste; leaves nothing for tying on)"
  }
}

fn Unit.unwoven(self, stretch: Stretch) -> Text {
  claim unwoven_in(result, self) is some(shown) and shown.hundredths == stretch.hundredths.value()
  claim not result.has('(')

  @length(stretch.length())
}

spec fn shows_length(cell: [u8], length: Fraction, unit: Unit) -> Bool {
  is_rounded_up(length_in(cell, unit), exact(length))
}

spec fn shows_yarn(cell: [u8], length: Fraction, unit: Unit) -> Bool {
  is_rounded_up(yarn_in(cell, unit), exact(length).over(yard_or_meter(unit)))
}

fn Unit.length(self, length: Fraction) -> Text {
  claim shows_length(result, length, self)

  "{figure(length)} {@symbol}"
}

fn Unit.yarn(self, length: Fraction) -> Text {
  claim shows_yarn(result, length, self)

  "{figure(length.over(Fraction.whole(Nat.from_u64(@per_yarn_unit))))} {@yarn_symbol}"
}

fn Unit.weft_yarn(self, length: Fraction, is_guess: Bool) -> Text {
  claim shows_yarn(without_balanced_remark(result), length, self)
  claim says_balanced(result) == is_guess

  yarn = @yarn(length)
  if is_guess { "{yarn} (assumes a balanced weave; see --picks)" } else { yarn }
}

// Rounds up, so that a yarn total is never short and a width never looks narrower than was asked.
fn figure(number: Fraction) -> Text {
  claim is_rounded_up(decimal_value(result), exact(number))

  with_two_places(number.hundredths())
}

// Writes a number of hundredths as a decimal, with no zeros at the end of its places.
fn with_two_places(count: Nat) -> Text {
  claim decimal_value(result) is some(shown)
    and shown.equals(Ratio { top: count.value(), bottom: 100 })

  split = count.div_rem(Nat.from_u64(100)) else panic("100 isn't 0")
  part = split.remainder.to_u64() else panic("it's below 100")
  units = split.quotient.decimal()
  if part == 0 { return units }
  if part % 10 == 0 { "{units}.{part / 10}" } else { "{units}.{part / 10}{part % 10}" }
}
