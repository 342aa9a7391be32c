// A plain model of the whole command, written from SPEC.md, README.md and NOTES.md. It shares no
// code with the program. It searches for the least count that will do, where the program divides
// and rounds.

type Units = Int where 0 <= it <= 60
type AboveZero = Int where 1 <= it <= 60
type Parts = Int where 1 <= it <= 16
type Hundredths = Int where 1 <= it <= 99
type Percent = Int where 0 <= it <= 99
type Thousandths = Int where 0 <= it <= 999

// Each way to write a number that's above 0.
pub type Number =
  | whole(AboveZero)
  | decimal(Units, Hundredths)
  | quotient(AboveZero, Parts)
  | mixed(Units, Parts, Parts)

// Each way to write a loss.
pub type Share =
  | percent(Percent)
  | percent_and_a_half(Percent)
  | decimal(Thousandths)
  | odds(Units, Parts)

type Count = Int where 1 <= it <= 200

// With no count, only the length is written.
pub data Group { count: Count?, length: Number }

pub type Groups = List<Group> where 1 <= it.size <= 5

pub type System = unstated | inches | in | cm

pub data Request {
  width: Number,
  groups: Groups,
  sett: Number,
  repeat: AboveZero,
  waste: Number?,  // none is written as 0
  warp_take_up: Share,
  warp_shrinkage: Share,
  weft_take_up: Share,
  weft_shrinkage: Share,
  picks: Number?,
  hem: Number?,
  fringe: Number?,
  fringe_in_waste: Bool,
  sample: Number?,
  system: System,
}

data Exact { top: i128, bottom: i128 = 1 }

fn Exact.times(self, other: Exact) -> Exact {
  Exact { top: @top * other.top, bottom: @bottom * other.bottom }
}

fn Exact.plus(self, other: Exact) -> Exact {
  if @bottom == other.bottom { return Exact { top: @top + other.top, bottom: @bottom } }
  Exact { top: @top * other.bottom + other.top * @bottom, bottom: @bottom * other.bottom }
}

fn Exact.inverse(self) -> Exact { Exact { top: @bottom, bottom: @top } }

fn Exact.reaches(self, other: Exact) -> Bool { @top * other.bottom >= other.top * @bottom }

fn Number.written(self) -> Text {
  match self {
    :whole(units) => "{units}"
    :decimal(units, hundredths) => "{units}.{hundredths.zero_pad(2)}"
    :quotient(above, below) => "{above}/{below}"
    :mixed(units, above, below) => "{units} {above}/{below}"
  }
}

fn Number.value(self) -> Exact {
  match self {
    :whole(units) => Exact { top: units }
    :decimal(units, hundredths) => Exact { top: units * 100 + hundredths, bottom: 100 }
    :quotient(above, below) => Exact { top: above, bottom: below }
    :mixed(units, above, below) => Exact { top: units * below + above, bottom: below }
  }
}

fn Share.written(self) -> Text {
  match self {
    :percent(lost) => "{lost}%"
    :percent_and_a_half(lost) => "{lost}.5%"
    :decimal(lost) => "0.{lost.zero_pad(3)}"
    :odds(lost, left) => "{lost}/{lost + left}"
  }
}

fn Share.left(self) -> Exact {
  match self {
    :percent(lost) => Exact { top: 100 - lost, bottom: 100 }
    :percent_and_a_half(lost) => Exact { top: 199 - 2 * lost, bottom: 200 }
    :decimal(lost) => Exact { top: 1000 - lost, bottom: 1000 }
    :odds(lost, left) => Exact { top: left, bottom: lost + left }
  }
}

fn Group.written(self) -> Text {
  if @count is some(count) { "{count}x{@length.written()}" } else { @length.written() }
}

pub fn written_groups(groups: Groups) -> Text { groups.map(group => group.written()).join("+") }

fn optional(name: Str, value: Number?) -> Text {
  if value is some(number) { "{name} '{number.written()}'" } else { "" }
}

pub fn Request.arguments(self) -> Text {
  (@other_options() + ["--length '{written_groups(@groups)}'"]).join(" ")
}

// All but --length.
pub fn Request.other_options(self) -> List<Text> {
  [
    "--width '{@width.written()}' --sett '{@sett.written()}'",
    "--repeat {@repeat} --waste '{@waste?.written() else "0"}'",
    "--warp-take-up {@warp_take_up.written()} --warp-shrinkage {@warp_shrinkage.written()}",
    "--weft-take-up {@weft_take_up.written()} --weft-shrinkage {@weft_shrinkage.written()}",
    optional("--picks", @picks),
    optional("--hem", @hem),
    optional("--fringe", @fringe),
    if @fringe_in_waste { "--fringe-in-waste" } else { "" },
    optional("--sample", @sample),
    if @system is :unstated { "" } else { "--unit {@system.name}" },
  ]
}

// The least count of steps that reaches the goal, which is above 0.
fn steps_to_reach(goal: Exact, step: Exact) -> i128 {
  var too_few: i128 = 0, enough: i128 = 1
  while not step.times(Exact { top: enough }).reaches(goal) { enough *= 2 }
  while enough - too_few > 1 {
    middle = (too_few + enough) / 2
    if step.times(Exact { top: middle }).reaches(goal) { enough = middle } else { too_few = middle }
  }

  enough
}

fn rounded_up(amount: Exact) -> Exact {
  Exact { top: steps_to_reach(amount, Exact { top: 1, bottom: 100 }), bottom: 100 }
}

fn figure(amount: Exact) -> Text {
  hundredths = rounded_up(amount).top
  "{hundredths / 100}.{Int(hundredths % 100).zero_pad(2)}".without_trailing_zeros()
}

// Something to weave or to leave bare, as it's measured under tension.
data Part { length: Exact, picks: i128 }

// `left` is the share of its length on the loom that the part keeps.
fn woven(wanted: Exact, left: Exact, density: Exact) -> Part {
  picks = steps_to_reach(wanted, density.inverse().times(left))
  Part { length: rounded_up(density.inverse().times(Exact { top: picks })), picks }
}

fn Part.shown(self, unit: Str) -> Text {
  "{figure(@length)} {unit} ({@picks} pick{if @picks == 1 { "" } else { "s" }})"
}

fn row(label: Str, cell: Str) -> Text { "{label.pad_end(18)}{cell}\n" }

// `fringe` is a fringe's printed length.
fn Request.fringe_remark(self, fringe: Exact) -> Text {
  if not @fringe_in_waste { return "" }
  (which, count, sides) = if @sample is none {
    ("first and last", 2, "front and back")
  } else {
    ("last", 1, "the back")
  }

  is_used_up = fringe.times(Exact { top: count }).reaches(@waste?.value() else Exact { top: 0 })
  warning = if is_used_up { "leaves nothing for tying on" } else { "assumes that much at {sides}" }
  " ({which} from the waste; {warning})"
}

pub fn Request.report(self) -> Text {
  (unit, yarn_unit, units_in_it) = if @system is :cm { ("cm", "m", 100) } else { ("in", "yd", 36) }
  to_yarn_unit = Exact { top: 1, bottom: units_in_it }
  width_left = @weft_take_up.left().times(@weft_shrinkage.left())
  length_left = @warp_take_up.left().times(@warp_shrinkage.left())

  repeat_width = Exact { top: @repeat }.times(@sett.value().inverse())
  repeats = steps_to_reach(@width.value(), repeat_width.times(width_left))
  ends = repeats * @repeat
  loom_width = repeat_width.times(Exact { top: repeats })

  density = @picks else @sett

  // This lists every part that's on the warp, one at a time.
  var parts = List<Part>(), loom_rows = "", pieces = 0
  if @sample is some(wanted) {
    sample = woven(wanted.value(), Exact { top: 1 }, density.value())
    parts.push(sample)
    loom_rows += row("Sample", sample.shown(unit))
  }

  var at_each_end = List<Part>(), plus_hems = ""
  if @fringe is some(wanted) {
    washed_hundredth = Exact { top: 1, bottom: 100 }.times(@warp_shrinkage.left())
    length = Exact { top: steps_to_reach(wanted.value(), washed_hundredth), bottom: 100 }
    at_each_end.push(Part { length, picks: 0 })
    loom_rows += row("Each fringe", "{figure(length)} {unit}{@fringe_remark(length)}")
  }

  if @hem is some(wanted) {
    hem = woven(wanted.value(), length_left, density.value())
    at_each_end.push(hem)
    loom_rows += row("Each hem", hem.shown(unit))
    plus_hems = ", plus hems"
  }

  for group in @groups {
    piece = woven(group.length.value(), length_left, density.value())
    first = pieces + 1
    for _ in 0..(group.count else 1) {
      parts += at_each_end + [piece] + at_each_end.reversed()
      pieces += 1
    }

    loom_rows += if first == pieces {
      row("Piece {first}", "{piece.shown(unit)}{plus_hems}")
    } else {
      row("Pieces {first}-{pieces}", "{piece.shown(unit)} each{plus_hems}")
    }
  }

  // With the option, bare warp at either tip of the list lies in the waste.
  var used = Exact { top: 0, bottom: 100 }, beside_waste = used, picks: i128 = 0
  for at, part in parts {
    is_in_waste = @fringe_in_waste and part.picks == 0 and (at == 0 or at == parts.size - 1)
    if not is_in_waste { beside_waste = beside_waste.plus(part.length) }
    used = used.plus(part.length)
    picks += part.picks
  }

  with_waste = beside_waste.plus(@waste?.value() else Exact { top: 0 })
  end_length = rounded_up(if with_waste.reaches(used) { with_waste } else { used })
  weft = loom_width.times(Exact { top: picks }).times(to_yarn_unit)
  remark = if @picks is none { " (assumes a balanced weave; see --picks)" } else { "" }

  """
    Warp ends         {ends} ({repeats} repeat{if repeats == 1 { "" } else { "s" }} of {@repeat})
    Warp yarn         {figure(end_length.times(Exact { top: ends }).times(to_yarn_unit))} {yarn_unit}
    Weft yarn         {figure(weft)} {yarn_unit}{remark}
    Finished width    {figure(loom_width.times(width_left))} {unit}

    Width on loom     {figure(loom_width)} {unit}
    Length of an end  {figure(end_length)} {unit}
    Weft picks        {picks} ({density.written()} per {unit})

    {loom_rows}
    """
}
