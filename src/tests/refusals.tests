// The command lines that are refused, and what each is told.
import server/scenarios { CommandResult, run_command }
import ../main { only_one_length, refusal, run_plain, run_with, usual_options, with_tool }

// ---- Numbers and units ----

test "a number that's left out isn't guessed at" with scenarios {
  required = usual_options + ["--length 60"]
  left_out = required[each(0..required.size)]
  arguments = required.filter(option => option != left_out).join(" ")
  with_tool(() => {
    expect run_command(arguments) == refusal("{left_out.cut(' ').0} is needed")
  })
}

test "a size or a density of 0 is refused" with scenarios {
  option = each("--width", "--sett", "--picks")
  zero = each("0", "0.00", "0/5", "'0 0/5'")
  with_tool(() => {
    expect run_plain("{option} {zero}") == refusal("{option}: has to be more than 0")
    expect run_with("--length {zero}") == refusal("--length: has to be more than 0")
  })
}

test "a negative number, or one with a unit, is refused" with scenarios {
  option = each("--width", "--sett", "--picks", "--waste", "--hem", "--fringe", "--sample")
  value = each("-3", "3ft")
  rule = "has to be a number with no sign or unit, such as 12, 12.5 or '12 1/2'"
  with_tool(() => {
    expect run_plain("{option} {value}") == refusal("{option} {rule}")
  })
}

test "a loss of everything, or less than nothing, is refused" with scenarios {
  option = each("--warp-take-up", "--warp-shrinkage", "--weft-take-up", "--weft-shrinkage")
  value = each("100%", "10", "-5%")
  rule = "has to be from 0 to less than 100%, written as 10%, 0.1 or 1/10"
  with_tool(() => {
    expect run_plain("{option} {value}") == refusal("{option} {rule}")
  })
}

test "a repeat is a whole number of ends" with scenarios {
  with_tool(() => {
    expect run_plain("--repeat 0") == refusal("--repeat: has to be at least 1")
    expect run_plain("--repeat 2.5") == refusal("--repeat has to be an integer")
    expect run_plain("--repeat -8") == refusal("--repeat: has to be at least 1")
    expect run_plain("--repeat 9223372036854775808") == refusal("--repeat is out of range")
  })
}

test "an unknown unit isn't taken for inches" with scenarios {
  name = each("mm", "yd", "i", "inch", "IN", "in.")
  with_tool(() => {
    expect run_plain("--unit {name}") == refusal("--unit has to be one of inches, in, cm")
  })
}

// ---- The pieces ----

test "a length that isn't a number or groups, or that has too many pieces, is refused"
    with scenarios {
  value = each(
    "-3",
    "3ft",
    "",
    "0x28",
    "4x28+0x60",
    "2.5x28",
    "4x",
    "x28",
    "28+",
    "+28",
    "28++60",
    "2x3x4",
    "4X28",
    "4 x 28",
    "4x 28",
    "28 + 60",
    "28,60",
    "-4x28",
    "4x-28",
    "1001x4",
    "600x4+401x5",
    "18446744073709551617x4",
  )
  rule = "has to be a number with no sign or unit, such as 12, 12.5 or '12 1/2'"
  with_tool(() => {
    expect run_with("--length '{value}'")
      == refusal("--length {rule}, or up to 1000 pieces, such as 4x28+60")
  })
}

test "a piece with no length is refused in any group" with scenarios {
  value = each("4x0", "0+28", "28+2x0/5+60", "4x28+0.0")
  with_tool(() => {
    expect run_with("--length {value}") == refusal("--length: has to be more than 0")
  })
}

test "a second --length is refused, even if it's the same or miswritten" with scenarios {
  options = each(
    "--length 4x28 --length 60",
    "--length 1000x4 --length 60",
    "--length=60 --hem 1 --length 60",
    "--length 4x --length 60",
    "--length 60 --length 0",
  )
  with_tool(() => { expect run_with(options) == refusal(only_one_length) })
}

test "a second --length is reported ahead of an earlier mistake" with scenarios {
  with_tool(() => {
    expect run_with("--sett 0 --length 4x28 --length 60") == refusal(only_one_length)
  })
}
