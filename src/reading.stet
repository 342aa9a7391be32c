// How the weaver reads the report, for its claims. The units are spelled out again here, so that a
// slip in Unit's table can't pass.
import ./figures { Batch, Figures, Span, pieces_in }
import ./numerals { decimal_value, number_value, whole_value }
import ./plan { FromWaste }
import ./ratio { Ratio, whole }
import ./report { Unit }

// The rows that every report begins with, in order. The claims find them only through this table,
// so a row that's added to `summary_rows` just needs a line here.
pub table SummaryRow | label: Str {
  warp_ends          | "Warp ends"
  warp_yarn          | "Warp yarn"
  weft_yarn          | "Weft yarn"
  finished_width     | "Finished width"
  first_blank        | ""
  loom_width         | "Width on loom"
  end_length         | "Length of an end"
  weft_picks         | "Weft picks"
  second_blank       | ""
}

pub spec fn has_summary(rows: [List<Text>]) -> Bool { rows.size >= SummaryRow.all.size }

// The rows that say what to weave.
pub spec fn after_summary(rows: [List<Text>]) -> [List<Text>] {
  if has_summary(rows) { rows[SummaryRow.all.size..] } else { [] }
}

// The text beside a row's label, or nothing if that label isn't in its place.
pub spec fn beside(rows: [List<Text>], row: SummaryRow) -> [u8] {
  if rows.get(Int(row)) is some([label, cell]) and label == row.label { cell } else { [] }
}

// The 288 of "288 (36 repeats of 8)".
pub spec fn count_in(cell: [u8]) -> Int? { whole_value(cell.cut(' ').0) }

// The "12 1/8" of "5858 (12 1/8 per in)".
pub spec fn density_in(cell: [u8], unit: Unit) -> [u8]? {
  remark = try (try cell.cut(' ').1).strip_prefix("(")
  match unit {
    :inches => remark.strip_suffix(" per in)")
    :cm => remark.strip_suffix(" per cm)")
  }
}

// The picks per unit that the report says to beat to.
pub spec fn beat_in(rows: [List<Text>], unit: Unit) -> Ratio? {
  claim if result is some(per_unit) { per_unit.top > 0 }

  per_unit = try number_value(try density_in(beside(rows, :weft_picks), unit))
  if per_unit.top > 0 { per_unit } else { none }
}

// The inches or centimeters in a cell.
pub spec fn length_in(cell: [u8], unit: Unit) -> Ratio? {
  match unit {
    :inches => amount_in(cell, "in")
    :cm => amount_in(cell, "cm")
  }
}

// The yards or meters in a cell.
pub spec fn yarn_in(cell: [u8], unit: Unit) -> Ratio? {
  match unit {
    :inches => amount_in(cell, "yd")
    :cm => amount_in(cell, "m")
  }
}

const balanced_remark = " (assumes a balanced weave; see --picks)"

pub spec fn says_balanced(cell: [u8]) -> Bool { cell.ends_with(balanced_remark) }

pub spec fn without_balanced_remark(cell: [u8]) -> [u8] {
  cell.strip_suffix(balanced_remark) else cell
}

// A yard in inches, or a meter in centimeters.
pub spec fn yard_or_meter(unit: Unit) -> Ratio {
  match unit {
    :inches => whole(36)
    :cm => whole(100)
  }
}

spec fn amount_in(cell: [u8], symbol: [u8]) -> Ratio? {
  (number, rest) = cell.cut(' ')
  if rest == some(symbol) { decimal_value(number) } else { none }
}

// There's a figure, it isn't below the amount, and it's over by less than a hundredth. An amount
// that's in hundredths already is shown as it is.
pub spec fn is_rounded_up(figure: Ratio?, amount: Ratio) -> Bool {
  figure is some(shown)
    and shown.is_at_least(amount)
    and not shown.minus(Ratio { top: 1, bottom: 100 }).is_at_least(amount)
    and (amount.bottom != 100 or shown.equals(amount))
}

// What a whole report says to weave.
pub spec fn figures_in(rows: [List<Text>], unit: Unit) -> Figures? {
  if has_summary(rows) { loom_figures_in(after_summary(rows), unit) } else { none }
}

// Every row has to be read. A sample, a fringe or a hem that has no row is taken to be none.
pub spec fn loom_figures_in(rows: [List<Text>], unit: Unit) -> Figures? {
  no_span = Span { picks: 0, hundredths: 0 }
  (sample, after_sample) = first_if(rows, "Sample")
  (fringe, after_fringe) = first_if(after_sample, "Each fringe")
  (hem, pieces) = first_if(after_fringe, "Each hem")
  (bare, from_waste) = if fringe is some(cell) {
    try fringe_in(cell, unit)
  } else {
    (no_span, FromWaste.nothing)
  }

  Figures {
    sample: if sample is some(cell) { try woven_in(cell, unit) } else { no_span },
    fringe: bare,
    hem: if hem is some(cell) { try woven_in(cell, unit) } else { no_span },
    batches: try batches_in(pieces, unit),
    from_waste,
  }
}

// The text beside the first row's label if it's this one, and the rows that are left to read.
spec fn first_if(rows: [List<Text>], label: [u8]) -> ([u8]?, [List<Text>]) {
  if rows.first() is some([first, cell]) and first == label {
    (cell, rows[1..])
  } else {
    (none, rows)
  }
}

// Reads a batch from each row.
pub spec fn batches_in(rows: [List<Text>], unit: Unit) -> List<Batch>? {
  last = rows.last() else return []
  [label, cell] = last else return none
  earlier = try batches_in(rows[..rows.size - 1], unit)
  earlier
    + [Batch { count: try pieces_named(label, pieces_in(earlier)), each: try woven_in(cell, unit) }]
}

// How many pieces "Piece 5" or "Pieces 1-4" names. Their numbers have to follow those before.
pub spec fn pieces_named(label: [u8], before: Int) -> Int? {
  (noun, after_noun) = label.cut(' ')
  (first, last) = (try after_noun).cut('-')
  if whole_value(first) != before + 1 { return none }
  if noun == "Piece" and last is none { return 1 }
  if noun == "Pieces" { (try whole_value(try last)) - before } else { none }
}

// The length and the picks of "33.84 in (812 picks) each".
pub spec fn woven_in(cell: [u8], unit: Unit) -> Span? {
  (length, remark) = cell.cut('(')
  Span { ..try unwoven_in(try length.strip_suffix(" "), unit), picks: try count_in(try remark) }
}

// The length of "6.53 in (last from the waste; …)", and what it says is from the waste.
pub spec fn fringe_in(cell: [u8], unit: Unit) -> (Span, FromWaste)? {
  remark = if cell.find('(') is some(at) and at > 0 { cell[at - 1..] } else { [] }
  (try unwoven_in(try cell.strip_suffix(remark), unit), try from_waste_in(remark))
}

// What a remark says is from the waste, or none if it isn't one of `waste_remark`'s.
pub spec fn from_waste_in(remark: [u8]) -> FromWaste? {
  cases: [FromWaste] = [
    :nothing,
    :some_of_it(:last),
    :some_of_it(:first_and_last),
    :all_of_it(:last),
    :all_of_it(:first_and_last),
  ]
  cases.first_where(from_waste => waste_remark(from_waste) == remark)
}

// What follows the length on the fringe's row.
pub spec fn waste_remark(from_waste: FromWaste) -> [u8] {
  match from_waste {
    :nothing => ""
    :some_of_it(:last) => " (last from the waste; assumes that much at the back)"
    :some_of_it(:first_and_last) =>
      " (first and last from the waste; assumes that much at front and back)"
    :all_of_it(:last) => " (last from the waste; leaves nothing for tying on)"
    :all_of_it(:first_and_last) => " (first and last from the waste; leaves nothing for tying on)"
  }
}

// The length of "2.18 in", which has to be in whole hundredths.
pub spec fn unwoven_in(cell: [u8], unit: Unit) -> Span? {
  length = try length_in(cell, unit)
  span = Span { picks: 0, hundredths: length.top * 100 / length.bottom }
  if span.length().equals(length) { span } else { none }
}

// The summaries of two reports are the same, but for the warp yarn and the length of an end.
pub spec fn same_but_for_the_warp(before: [List<Text>], printed: [List<Text>]) -> Bool {
  has_summary(before) and has_summary(printed) and every row: SummaryRow {
    row is :warp_yarn | :end_length or printed[Int(row)] == before[Int(row)]
  }
}

// The rows are the same as before, except that the fringe's, if it has one, ends with this remark.
pub spec fn only_fringe_gains(before: [List<Text>], printed: [List<Text>], remark: [u8]) -> Bool {
  printed.size == before.size and every at, row in before {
    if row is [label, cell] and label == "Each fringe" {
      printed[at] is [same, marked] and same == label and marked.bytes == cell.bytes + remark
    } else {
      printed[at] == row
    }
  }
}
