// Words a plan for the weaver.
import big { Nat }
import unicode
import ./fraction { Fraction }
import ./numerals { decimal_value }
import ./plan { Cloth, Plan }
import ./ratio { Ratio, exact }

type Scale = u64 where it > 0

// The unit that the cloth is measured in, and the longer one that yarn is sold by.
pub table Unit | symbol: Str | yarn_symbol: Str | per_yarn_unit: Scale {
  inches       | "in"        | "yd"             | 36
  cm           | "cm"        | "m"              | 100
}

pub fn report(cloth: Cloth, plan: Plan, unit: Unit) -> Text {
  // Every plan gets a report.
  claim never panics except ["deep recursion"]
  claim terminates

  threading = plan.threading
  repeats = if threading.repeats == Nat.from_u64(1) { "repeat" } else { "repeats" }
  rows: List<List<Text>> = [
    ["Warp ends", "{threading.ends} ({threading.repeats} {repeats} of {cloth.ends_per_repeat})"],
    ["Warp yarn", unit.yarn(plan.warp.total)],
    ["Weft yarn", unit.yarn(plan.weft.total)],
    ["Finished width", unit.length(threading.finished_width)],
    [],
    ["Width on loom", unit.length(threading.loom_width)],
    ["Length of an end", unit.length(plan.warp.end_length)],
    ["Weft picks", "{plan.weft.picks} ({figure(cloth.picks_per_unit)} per {unit.symbol})"],
  ]
  unicode.format_table(rows, [])
}

fn Unit.length(self, length: Fraction) -> Text { "{figure(length)} {@symbol}" }

fn Unit.yarn(self, length: Fraction) -> Text {
  "{figure(length.over(Fraction.whole(Nat.from_u64(@per_yarn_unit))))} {@yarn_symbol}"
}

// The text is a decimal that isn't below the amount, and is over by less than a hundredth.
spec fn is_rounded_up(text: [u8], amount: Ratio) -> Bool {
  decimal_value(text) is some(shown)
    and shown.is_at_least(amount)
    and not shown.minus(Ratio { top: 1, bottom: 100 }).is_at_least(amount)
}

fn figure(number: Fraction) -> Text {
  claim is_rounded_up(result, exact(number))

  with_two_places(hundredths(number))
}

// Writes a number of hundredths as a decimal, with no zeros at the end of its places.
fn with_two_places(count: Nat) -> Text {
  claim decimal_value(result) is some(shown)
    and shown.equals(Ratio { top: count.value(), bottom: 100 })

  split = count.div_rem(Nat.from_u64(100)) else panic("100 isn't 0")
  part = split.remainder.to_u64() else panic("it's below 100")
  units = split.quotient.decimal()
  if part == 0 { return units }
  if part % 10 == 0 { "{units}.{part / 10}" } else { "{units}.{part / 10}{part % 10}" }
}

// Rounds up, so that a yarn total is never short and a width never looks narrower than was asked.
fn hundredths(number: Fraction) -> Nat {
  claim Ratio { top: result.value(), bottom: 100 }.is_at_least(exact(number))
  claim not Ratio { top: result.value() - 1, bottom: 100 }.is_at_least(exact(number))

  number.times(Fraction.whole(Nat.from_u64(100))).ceiling()
}
