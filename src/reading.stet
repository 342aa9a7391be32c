// How the weaver reads the report, for its claims. The units are spelled out again here, so that a
// slip in Unit's table can't pass.
import ./numerals { decimal_value, whole_value }
import ./ratio { Ratio, whole }
import ./report { Unit }

// The text beside a label, or nothing if that row doesn't have that label.
pub spec fn beside(rows: [List<Text>], at: Int, label: [u8]) -> [u8] {
  if rows.get(at) is some([first, second]) and first == label { second } else { [] }
}

// The 288 of "288 (36 repeats of 8)".
pub spec fn count_in(cell: [u8]) -> Int? { whole_value(cell.cut(' ').0) }

// The "12 1/8" of "5858 (12 1/8 per in)".
pub spec fn density_in(cell: [u8], unit: Unit) -> [u8]? {
  remark = try (try cell.cut(' ').1).strip_prefix("(")
  match unit {
    :inches => remark.strip_suffix(" per in)")
    :cm => remark.strip_suffix(" per cm)")
  }
}

// The inches or centimeters in a cell.
pub spec fn length_in(cell: [u8], unit: Unit) -> Ratio? {
  match unit {
    :inches => amount_in(cell, "in")
    :cm => amount_in(cell, "cm")
  }
}

// The yards or meters in a cell.
pub spec fn yarn_in(cell: [u8], unit: Unit) -> Ratio? {
  match unit {
    :inches => amount_in(cell, "yd")
    :cm => amount_in(cell, "m")
  }
}

const balanced_remark = " (assumes a balanced weave; see --picks)"

pub spec fn says_balanced(cell: [u8]) -> Bool { cell.ends_with(balanced_remark) }

pub spec fn without_balanced_remark(cell: [u8]) -> [u8] {
  cell.strip_suffix(balanced_remark) else cell
}

// A yard in inches, or a meter in centimeters.
pub spec fn yard_or_meter(unit: Unit) -> Ratio {
  match unit {
    :inches => whole(36)
    :cm => whole(100)
  }
}

spec fn amount_in(cell: [u8], symbol: [u8]) -> Ratio? {
  (number, rest) = cell.cut(' ')
  if rest == some(symbol) { decimal_value(number) } else { none }
}

// There's a figure, it isn't below the amount, and it's over by less than a hundredth. An amount
// that's in hundredths already is shown as it is.
pub spec fn is_rounded_up(figure: Ratio?, amount: Ratio) -> Bool {
  figure is some(shown)
    and shown.is_at_least(amount)
    and not shown.minus(Ratio { top: 1, bottom: 100 }).is_at_least(amount)
    and (amount.bottom != 100 or shown.equals(amount))
}
