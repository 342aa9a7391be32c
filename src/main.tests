// These tests run the real main on a simulated machine. Their fixed figures were worked out by
// hand.
import server/scenarios { CommandResult, run_command }
import ./model { Request, written_groups }

// Every required option but --length, as in README.md's first example. The four losses differ, so
// that mixing up the warp's and the weft's would show.
const usual_options: List<Text> = [
  "--width 20",
  "--sett 12",
  "--repeat 8",
  "--waste 24",
  "--warp-take-up 10%",
  "--warp-shrinkage 8%",
  "--weft-take-up 5%",
  "--weft-shrinkage 12%",
]

fn with_tool(scene: fn()) { scenarios.run(main, autostart: false, scene) }

// `options` has to give --length. Any other option in it replaces the usual one, by coming after.
fn run_with(options: Str) -> CommandResult { run_command("{usual_options.join(" ")} {options}") }

// README.md's plain cloth of 20 by 60.
fn run_plain(changes: Str = "") -> CommandResult { run_with("--length 60 {changes}") }

// README.md's scarf of 10 by 70, with fringes of 6.
fn run_scarf(changes: Str = "") -> CommandResult {
  run_with("--width 10 --length 70 --sett 15 --picks 14 --fringe 6 {changes}")
}

fn refusal(message: Str) -> CommandResult {
  CommandResult { exit_code: 2, stderr: "sett: {message} (see --help)\n" }
}

test "a balanced weave, in inches" with scenarios {
  stdout = """
    Warp ends         288 (36 repeats of 8)
    Warp yarn         772 yd
    Weft yarn         580 yd (assumes a balanced weave; see --picks)
    Finished width    20.07 in

    Width on loom     24 in
    Length of an end  96.5 in
    Weft picks        870 (12 per in)

    Piece 1           72.5 in (870 picks)

    """
  with_tool(() => { expect run_plain() == CommandResult { stdout } })
}

test "a weft with its own density, in centimeters, with one repeat and no waste" with scenarios {
  stdout = """
    Warp ends         300 (1 repeat of 300)
    Warp yarn         218.01 m
    Weft yarn         81.75 m
    Finished width    20.9 cm

    Width on loom     25 cm
    Length of an end  72.67 cm
    Weft picks        327 (4 1/2 per cm)

    Piece 1           72.67 cm (327 picks)

    """
  with_tool(() => {
    expect run_plain("--unit cm --picks '4 1/2' --repeat 300 --waste 0") == CommandResult { stdout }
  })
}

test "without --picks, a rug's weft total says that it's a guess" with scenarios {
  stdout = """
    Warp ends         96 (12 repeats of 8)
    Warp yarn         257.34 yd
    Weft yarn         193.34 yd (assumes a balanced weave; see --picks)
    Finished width    20.07 in

    Width on loom     24 in
    Length of an end  96.5 in
    Weft picks        290 (4 per in)

    Piece 1           72.5 in (290 picks)

    """
  with_tool(() => { expect run_plain("--sett 4") == CommandResult { stdout } })
}

test "with --picks, a rug's weft total has no remark" with scenarios {
  stdout = """
    Warp ends         96 (12 repeats of 8)
    Warp yarn         257.26 yd
    Weft yarn         1449.34 yd
    Finished width    20.07 in

    Width on loom     24 in
    Length of an end  96.47 in
    Weft picks        2174 (30 per in)

    Piece 1           72.47 in (2174 picks)

    """
  with_tool(() => {
    expect run_plain("--sett 4 --picks 30") == CommandResult { stdout }
  })
}

test "without --picks, a weft total in meters says that it's a guess" with scenarios {
  stdout = """
    Warp ends         280 (70 repeats of 4)
    Warp yarn         777 m
    Weft yarn         609 m (assumes a balanced weave; see --picks)
    Finished width    50.16 cm

    Width on loom     60 cm
    Length of an end  277.5 cm
    Weft picks        1015 (14/3 per cm)

    Piece 1           217.5 cm (1015 picks)

    """
  with_tool(() => {
    expect run_with("--width 50 --length 180 --sett 14/3 --repeat 4 --waste 60 --unit cm")
      == CommandResult { stdout }
  })
}

test "picks that were given get no remark, even if they equal the sett" with scenarios {
  stdout = """
    Warp ends         288 (36 repeats of 8)
    Warp yarn         772 yd
    Weft yarn         580 yd
    Finished width    20.07 in

    Width on loom     24 in
    Length of an end  96.5 in
    Weft picks        870 (12 per in)

    Piece 1           72.5 in (870 picks)

    """
  with_tool(() => { expect run_plain("--picks 12") == CommandResult { stdout } })
}

test "any cloth, however it's written, gets the model's report" (request: Request) with scenarios {
  with_tool(() => {
    expect run_command(request.arguments()) == CommandResult { stdout: request.report() }
  })
}

test "a perfect fit gains no repeat, even where no decimal could write it" with scenarios {
  with_tool(() => {
    expect run_plain("--width 20.064").stdout.contains("288 (36 repeats")
    expect run_plain("--width 20.06400000000000000000001").stdout.contains("296 (37 repeats")
    expect run_plain("--width '13 1/3' --weft-take-up 1/3 --weft-shrinkage 0").stdout
      .contains("240 (30 repeats")
  })
}

test "the warp yarn covers every end at the printed length" with scenarios {
  with_tool(() => {
    printed = run_plain("--width 50 --sett 48").stdout
    expect printed.contains("Warp ends         2872 (")
    expect printed.contains("Length of an end  96.48 in")
    expect printed.contains("Warp yarn         7696.96 yd")  // 2872 * 96.48 / 36
  })
}

test "beating to the printed picks per inch gives the full length" with scenarios {
  // At 12.13 per inch, these picks would finish at 399.87 in.
  stdout = """
    Warp ends         288 (36 repeats of 8)
    Warp yarn         4057.12 yd
    Weft yarn         3905.34 yd
    Finished width    20.07 in

    Width on loom     24 in
    Length of an end  507.14 in
    Weft picks        5858 (12 1/8 per in)

    Piece 1           483.14 in (5858 picks)

    """
  with_tool(() => {
    expect run_with("--length 400 --picks '12 1/8'") == CommandResult { stdout }
  })
}

test "the picks per unit, or else the sett, are shown just as they were written" with scenarios {
  option = each("--picks", "--sett")
  written = each("12.5", "12.50", "012.500", "25/2", "50/4", "12 1/2", "11 3/2")
  with_tool(() => {
    expect run_plain("{option} '{written}'").stdout
      .ends_with("  906 ({written} per in)\n\nPiece 1           72.48 in (906 picks)\n")
  })
}

test "a decimal density neither loses a place nor gains a digit" with scenarios {
  with_tool(() => {
    expect run_plain("--picks 12.125").stdout
      .ends_with("  879 (12.125 per in)\n\nPiece 1           72.5 in (879 picks)\n")
    expect run_plain("--picks .5").stdout
      .ends_with("  37 (.5 per in)\n\nPiece 1           74 in (37 picks)\n")
    expect run_plain("--picks 12.").stdout
      .ends_with("  870 (12. per in)\n\nPiece 1           72.5 in (870 picks)\n")
  })
}

test "of a density that's given twice, the one that counts is shown" with scenarios {
  stdout = """
    Warp ends         288 (36 repeats of 8)
    Warp yarn         771.84 yd
    Weft yarn         604 yd
    Finished width    20.07 in

    Width on loom     24 in
    Length of an end  96.48 in
    Weft picks        906 (12.50 per in)

    Piece 1           72.48 in (906 picks)

    """
  with_tool(() => {
    expect run_plain("--picks 16 --picks 12.50 --unit inches") == CommandResult { stdout }
  })
}

test "pieces share one waste, and every group has its own row" with scenarios {
  stdout = """
    Warp ends         288 (36 repeats of 8)
    Warp yarn         2434.24 yd
    Weft yarn         2242 yd (assumes a balanced weave; see --picks)
    Finished width    20.07 in

    Width on loom     24 in
    Length of an end  304.28 in
    Weft picks        3363 (12 per in)

    Pieces 1-4        33.84 in (406 picks) each
    Piece 5           72.5 in (870 picks)
    Piece 6           72.42 in (869 picks)

    """
  with_tool(() => {
    expect run_with("--length 4x28+60+1x59.9") == CommandResult { stdout }
  })
}

test "groups that are alike aren't merged" with scenarios {
  with_tool(() => {
    expect run_with("--length 998x60+2x60").stdout.ends_with("""
      Pieces 1-998      72.5 in (870 picks) each
      Pieces 999-1000   72.5 in (870 picks) each

      """)
  })
}

test "the most pieces, each with two hems" with scenarios {
  options = "--width 4 --length 1000x4 --sett 5 --repeat 2 --waste 18 --picks 3 --hem 1/2"
  stdout = """
    Warp ends         24 (12 repeats of 2)
    Warp yarn         4238.67 yd
    Weft yarn         2533.34 yd
    Finished width    4.02 in

    Width on loom     4.8 in
    Length of an end  6358 in
    Weft picks        19000 (3 per in)

    Each hem          0.67 in (2 picks)
    Pieces 1-1000     5 in (15 picks) each, plus hems

    """
  with_tool(() => { expect run_with(options) == CommandResult { stdout } })
}

test "a fringe shrinks, but has no take-up and takes no weft" with scenarios {
  options = "--width 8 --length 2x60 --repeat 4 --fringe 6"
  stdout = """
    Warp ends         116 (29 repeats of 4)
    Warp yarn         628.72 yd
    Weft yarn         467.23 yd (assumes a balanced weave; see --picks)
    Finished width    8.09 in

    Width on loom     9.67 in
    Length of an end  195.12 in
    Weft picks        1740 (12 per in)

    Each fringe       6.53 in
    Pieces 1-2        72.5 in (870 picks) each

    """
  with_tool(() => { expect run_with(options) == CommandResult { stdout } })
}

test "parts that fit perfectly gain no pick and no hundredth" with scenarios {
  options = "--width 8 --length 10x7.2 --sett 10 --repeat 4 --waste 20 --warp-shrinkage 20% "
    + "--weft-take-up 0 --weft-shrinkage 20% --picks 10 --hem 0.72 --fringe 0.8"
  stdout = """
    Warp ends         100 (25 repeats of 4)
    Warp yarn         444.45 yd
    Weft yarn         333.34 yd
    Finished width    8 in

    Width on loom     10 in
    Length of an end  160 in
    Weft picks        1200 (10 per in)

    Each fringe       1 in
    Each hem          1 in (10 picks)
    Pieces 1-10       10 in (100 picks) each, plus hems

    """
  with_tool(() => { expect run_with(options) == CommandResult { stdout } })
}

test "hemmed towels and a runner, with a sample that neither loss applies to" with scenarios {
  options = "--width 18 --length 4x28+60 --sett 24 --repeat 24 --picks 24 --hem 1 --sample 6"
  stdout = """
    Warp ends         528 (22 repeats of 24)
    Warp yarn         3666.08 yd
    Weft yarn         3313.45 yd
    Finished width    18.4 in

    Width on loom     22 in
    Length of an end  249.96 in
    Weft picks        5422 (24 per in)

    Sample            6 in (144 picks)
    Each hem          1.21 in (29 picks)
    Pieces 1-4        33.84 in (812 picks) each, plus hems
    Piece 5           72.5 in (1740 picks), plus hems

    """
  with_tool(() => { expect run_with(options) == CommandResult { stdout } })
}

test "every kind of part, in centimeters, with a waste that isn't in hundredths" with scenarios {
  options = "--width 30 --length '45+3x32 1/2+45' --sett 14/3 --repeat 4 --waste 60.125 "
    + "--unit cm --picks 5.5 --hem 1.5 --fringe 4 --sample 1/10"
  stdout = """
    Warp ends         168 (42 repeats of 4)
    Warp yarn         585.65 m
    Weft yarn         484.92 m
    Finished width    30.1 cm

    Width on loom     36 cm
    Length of an end  348.6 cm
    Weft picks        1347 (5.5 per cm)

    Sample            0.19 cm (1 pick)
    Each fringe       4.35 cm
    Each hem          1.82 cm (10 picks)
    Piece 1           54.37 cm (299 picks), plus hems
    Pieces 2-4        39.28 cm (216 picks) each, plus hems
    Piece 5           54.37 cm (299 picks), plus hems

    """
  with_tool(() => { expect run_with(options) == CommandResult { stdout } })
}

test "a hem, a fringe or a sample of 0 is none, and the last one counts" with scenarios {
  zero = each("0", "0.00", "0/5", "'0 0/5'")
  options =
    "--length 1x60 --hem 2 --fringe 2 --sample 2 --hem {zero} --fringe {zero} --sample {zero}"
  with_tool(() => { expect run_with(options) == run_plain() })
}

test "a scarf's fringes are wound on top of the waste by default" with scenarios {
  stdout = """
    Warp ends         184 (23 repeats of 8)
    Warp yarn         621.72 yd
    Weft yarn         403.44 yd
    Finished width    10.26 in

    Width on loom     12.27 in
    Length of an end  121.64 in
    Weft picks        1184 (14 per in)

    Each fringe       6.53 in
    Piece 1           84.58 in (1184 picks)

    """
  with_tool(() => { expect run_scarf() == CommandResult { stdout } })
}

test "with --fringe-in-waste, both of a scarf's fringes come out of the waste" with scenarios {
  stdout = """
    Warp ends         184 (23 repeats of 8)
    Warp yarn         554.97 yd
    Weft yarn         403.44 yd
    Finished width    10.26 in

    Width on loom     12.27 in
    Length of an end  108.58 in
    Weft picks        1184 (14 per in)

    Each fringe       6.53 in (first and last from the waste; assumes that much at front and back)
    Piece 1           84.58 in (1184 picks)

    """
  with_tool(() => {
    expect run_scarf("--fringe-in-waste") == CommandResult { stdout }
  })
}

test "only the outer fringes come from the waste, even with --sample 0 or the flag given twice"
    with scenarios {
  options = "--fringe-in-waste --width 10 --length 2x70+50 --sett 15 --picks 14 --fringe 6 "
    + "--sample 0 --fringe-in-waste"
  stdout = """
    Warp ends         184 (23 repeats of 8)
    Warp yarn         1429.63 yd
    Weft yarn         1095.15 yd
    Finished width    10.26 in

    Width on loom     12.27 in
    Length of an end  279.71 in
    Weft picks        3214 (14 per in)

    Each fringe       6.53 in (first and last from the waste; assumes that much at front and back)
    Pieces 1-2        84.58 in (1184 picks) each
    Piece 3           60.43 in (846 picks)

    """
  with_tool(() => { expect run_with(options) == CommandResult { stdout } })
}

test "after a sample, only the last fringe comes out of the waste" with scenarios {
  options = "--width 18 --length 4x28+60 --sett 24 --repeat 24 --picks 24 --hem 1 --fringe 2 "
    + "--sample 6 --fringe-in-waste"
  stdout = """
    Warp ends         528 (22 repeats of 24)
    Warp yarn         3953.84 yd
    Weft yarn         3313.45 yd
    Finished width    18.4 in

    Width on loom     22 in
    Length of an end  269.58 in
    Weft picks        5422 (24 per in)

    Sample            6 in (144 picks)
    Each fringe       2.18 in (last from the waste; assumes that much at the back)
    Each hem          1.21 in (29 picks)
    Pieces 1-4        33.84 in (812 picks) each, plus hems
    Piece 5           72.5 in (1740 picks), plus hems

    """
  with_tool(() => { expect run_with(options) == CommandResult { stdout } })
}

test "fringes come out of a waste that isn't in hundredths, in centimeters" with scenarios {
  options = "--unit cm --width 30 --length 180 --sett 6 --repeat 4 --waste 200/3 "
    + "--fringe-in-waste --fringe 12.5"
  stdout = """
    Warp ends         216 (54 repeats of 4)
    Warp yarn         613.81 m
    Weft yarn         469.8 m (assumes a balanced weave; see --picks)
    Finished width    30.1 cm

    Width on loom     36 cm
    Length of an end  284.17 cm
    Weft picks        1305 (6 per cm)

    Each fringe       13.59 cm (first and last from the waste; assumes that much at front and back)
    Piece 1           217.5 cm (1305 picks)

    """
  with_tool(() => { expect run_with(options) == CommandResult { stdout } })
}

test "a front waste of 4 lacks 2.53 for its fringe, and adding that lengthens the end"
    with scenarios {
  options = "--fringe-in-waste --waste 26.53"
  stdout = """
    Warp ends         184 (23 repeats of 8)
    Warp yarn         567.9 yd
    Weft yarn         403.44 yd
    Finished width    10.26 in

    Width on loom     12.27 in
    Length of an end  111.11 in
    Weft picks        1184 (14 per in)

    Each fringe       6.53 in (first and last from the waste; assumes that much at front and back)
    Piece 1           84.58 in (1184 picks)

    """
  with_tool(() => { expect run_scarf(options) == CommandResult { stdout } })
}

test "after a sample, only the back has to hold a fringe" with scenarios {
  options = "--fringe-in-waste --waste 10 --sample 4"
  stdout = """
    Warp ends         184 (23 repeats of 8)
    Warp yarn         537.23 yd
    Weft yarn         422.52 yd
    Finished width    10.26 in

    Width on loom     12.27 in
    Length of an end  105.11 in
    Weft picks        1240 (14 per in)

    Sample            4 in (56 picks)
    Each fringe       6.53 in (last from the waste; assumes that much at the back)
    Piece 1           84.58 in (1184 picks)

    """
  with_tool(() => { expect run_scarf(options) == CommandResult { stdout } })
}

test "the help says what to do if a side's waste can't hold its fringe" with scenarios {
  advice = "If the waste at the front or the back is shorter than the printed fringe that comes "
    + "out of it, add what it lacks to --waste."
  with_tool(() => { expect help().contains(advice) })
}

test "with no fringe, --fringe-in-waste changes nothing" with scenarios {
  with_tool(() => { expect run_plain("--fringe-in-waste") == run_plain() })
}

test "with a fringe of 0, --fringe-in-waste takes nothing from the waste" with scenarios {
  options = "--fringe 0 --sample 4 --fringe-in-waste"
  stdout = """
    Warp ends         288 (36 repeats of 8)
    Warp yarn         804 yd
    Weft yarn         612 yd (assumes a balanced weave; see --picks)
    Finished width    20.07 in

    Width on loom     24 in
    Length of an end  100.5 in
    Weft picks        918 (12 per in)

    Sample            4 in (48 picks)
    Piece 1           72.5 in (870 picks)

    """
  with_tool(() => { expect run_plain(options) == CommandResult { stdout } })
}

test "fringes that use up the waste keep their full length, and the row says so" with scenarios {
  // The piece is 84.58 and a fringe of 6 is 6.53, so 97.64 holds them with nothing over.
  used_up = "leaves nothing for tying on"
  (changes, yarn, end_length, fringe, remark) = each(
    ("--waste 0", "499.05", "97.64", "6.53", used_up),
    ("--waste 10", "499.05", "97.64", "6.53", used_up),
    ("--waste 13.059", "499.05", "97.64", "6.53", used_up),
    ("--waste 13.06", "499.05", "97.64", "6.53", used_up),
    ("--waste 13.061", "499.1", "97.65", "6.53", "assumes that much at front and back"),
    ("--fringe 12", "565.7", "110.68", "13.05", used_up),
    ("--fringe 92", "1454.52", "284.58", "100", used_up),
  )
  stdout = """
    Warp ends         184 (23 repeats of 8)
    Warp yarn         {yarn} yd
    Weft yarn         403.44 yd
    Finished width    10.26 in

    Width on loom     12.27 in
    Length of an end  {end_length} in
    Weft picks        1184 (14 per in)

    Each fringe       {fringe} in (first and last from the waste; {remark})
    Piece 1           84.58 in (1184 picks)

    """
  with_tool(() => {
    expect run_scarf("--fringe-in-waste {changes}") == CommandResult { stdout }
  })
}

test "with a sample and no waste, the last fringe leaves nothing for tying on" with scenarios {
  options = "--unit cm --width 30 --length 2x180 --sett 6 --repeat 4 --waste 0 --fringe 12.5 "
    + "--sample 10 --fringe-in-waste"
  stdout = """
    Warp ends         216 (54 repeats of 4)
    Warp yarn         1078.62 m
    Weft yarn         961.2 m (assumes a balanced weave; see --picks)
    Finished width    30.1 cm

    Width on loom     36 cm
    Length of an end  499.36 cm
    Weft picks        2670 (6 per cm)

    Sample            10 cm (60 picks)
    Each fringe       13.59 cm (last from the waste; leaves nothing for tying on)
    Pieces 1-2        217.5 cm (1305 picks) each

    """
  with_tool(() => { expect run_with(options) == CommandResult { stdout } })
}

test "a waste of 0 gets no remark if no fringe comes from it" with scenarios {
  options = each("--fringe 6", "--fringe-in-waste", "--fringe 0 --fringe-in-waste")
  with_tool(() => {
    printed = run_plain("--waste 0 {options}").stdout
    expect printed.contains("Piece 1") and not printed.contains("waste")
  })
}

const only_one_length = "--length can be given only once: join the pieces with +, as in 4x28+60"

test "a second --length is refused, even if it's the same or miswritten" with scenarios {
  options = each(
    "--length 4x28 --length 60",
    "--length 1000x4 --length 60",
    "--length=60 --hem 1 --length 60",
    "--length 4x --length 60",
    "--length 60 --length 0",
  )
  with_tool(() => { expect run_with(options) == refusal(only_one_length) })
}

// One --length, and how many of the other options come before it.
data GivenLength { groups: model.Groups, has_equals_sign: Bool, place: u8 }

type GivenLengths = List<GivenLength> where 1 <= it.size <= 4

test "no piece on the command line is left out of a report" (
  request: Request,
  lengths: GivenLengths,
) with scenarios {
  var options = request.other_options()
  for length in lengths {
    joint = if length.has_equals_sign { "=" } else { " " }
    options.insert(
      Int(length.place) % (options.size + 1),
      "--length{joint}'{written_groups(length.groups)}'",
    )
  }

  expected = if lengths is [only] {
    CommandResult { stdout: Request { ..request, groups: only.groups }.report() }
  } else {
    refusal(only_one_length)
  }

  with_tool(() => { expect run_command(options.join(" ")) == expected })
}

test "of any option but --length that's given twice, the last one counts" (request: Request)
    with scenarios {
  // Each option that the request gives comes first with another value.
  earlier = request.arguments().words().filter_map(word => match word {
    "--length" | "--fringe-in-waste" => none
    "--repeat" => "--repeat 61"
    "--unit" => "--unit cm"
    else => if word.starts_with("--") { "{word} 1/17" } else { none }
  })

  with_tool(() => {
    expect run_command("{earlier.join(" ")} {request.arguments()}")
      == CommandResult { stdout: request.report() }
  })
}

// The help, with its lines run together.
fn help() -> Text { run_command("--help").stdout.words().list().join(" ") }

test "the help says what happens to an option that's given twice" with scenarios {
  with_tool(() => {
    expect help().contains("A second --length is refused, so join the pieces with +.")
    expect help().contains("If any other option is given twice, the last one counts.")
    expect run_with("--length 4x28 --length 60 --help") == run_command("--help")
  })
}

test "the help says how to measure the lengths to weave" with scenarios {
  with_tool(() => {
    expect help().contains("lengths of warp before take-up, so measure them under full tension.")
    expect help().contains("Weaving slack cloth to them runs out of warp.")
    expect not help().contains("measured on the loom")
  })
}

test "the help says that selvedge ends are extra" with scenarios {
  advice = "Nothing is added for floating or doubled selvedge ends. Each takes one more length of "
    + "an end."
  with_tool(() => { expect help().contains(advice) })
}

test "one pick isn't called picks" with scenarios {
  with_tool(() => {
    expect run_with("--length 1/20").stdout.ends_with("\nPiece 1           0.09 in (1 pick)\n")
  })
}

test "a size or a density of 0 is refused" with scenarios {
  option = each("--width", "--sett", "--picks")
  zero = each("0", "0.00", "0/5", "'0 0/5'")
  with_tool(() => {
    expect run_plain("{option} {zero}") == refusal("{option}: has to be more than 0")
    expect run_with("--length {zero}") == refusal("--length: has to be more than 0")
  })
}

test "a negative number, or one with a unit, is refused" with scenarios {
  option = each("--width", "--sett", "--picks", "--waste", "--hem", "--fringe", "--sample")
  value = each("-3", "3ft")
  rule = "has to be a number with no sign or unit, such as 12, 12.5 or '12 1/2'"
  with_tool(() => {
    expect run_plain("{option} {value}") == refusal("{option} {rule}")
  })
}

test "a length that isn't a number or groups, or that has too many pieces, is refused"
    with scenarios {
  value = each(
    "-3",
    "3ft",
    "",
    "0x28",
    "4x28+0x60",
    "2.5x28",
    "4x",
    "x28",
    "28+",
    "+28",
    "28++60",
    "2x3x4",
    "4X28",
    "4 x 28",
    "4x 28",
    "28 + 60",
    "28,60",
    "-4x28",
    "4x-28",
    "1001x4",
    "600x4+401x5",
    "18446744073709551617x4",
  )
  rule = "has to be a number with no sign or unit, such as 12, 12.5 or '12 1/2'"
  with_tool(() => {
    expect run_with("--length '{value}'")
      == refusal("--length {rule}, or up to 1000 pieces, such as 4x28+60")
  })
}

test "a piece with no length is refused in any group" with scenarios {
  value = each("4x0", "0+28", "28+2x0/5+60", "4x28+0.0")
  with_tool(() => {
    expect run_with("--length {value}") == refusal("--length: has to be more than 0")
  })
}

test "a loss of everything, or less than nothing, is refused" with scenarios {
  option = each("--warp-take-up", "--warp-shrinkage", "--weft-take-up", "--weft-shrinkage")
  value = each("100%", "10", "-5%")
  rule = "has to be from 0 to less than 100%, written as 10%, 0.1 or 1/10"
  with_tool(() => {
    expect run_plain("{option} {value}") == refusal("{option} {rule}")
  })
}

test "a repeat is a whole number of ends" with scenarios {
  with_tool(() => {
    expect run_plain("--repeat 0") == refusal("--repeat: has to be at least 1")
    expect run_plain("--repeat 2.5") == refusal("--repeat has to be an integer")
    expect run_plain("--repeat -8") == refusal("--repeat: has to be at least 1")
    expect run_plain("--repeat 9223372036854775808") == refusal("--repeat is out of range")
  })
}

test "--unit in means just what --unit inches does" with scenarios {
  picks = each("", "--picks 12")
  name = each("in", "inches")
  with_tool(() => {
    expect run_plain("{picks} --unit {name}") == run_plain(picks)
  })
}

test "an unknown unit isn't taken for inches" with scenarios {
  name = each("mm", "yd", "i", "inch", "IN", "in.")
  with_tool(() => {
    expect run_plain("--unit {name}") == refusal("--unit has to be one of inches, in, cm")
  })
}

test "a number that's left out isn't guessed at" with scenarios {
  required = usual_options + ["--length 60"]
  left_out = required[each(0..required.size)]
  arguments = required.filter(option => option != left_out).join(" ")
  with_tool(() => {
    expect run_command(arguments) == refusal("{left_out.cut(' ').0} is needed")
  })
}

test "a width that's just over a perfect fit takes another repeat" with scenarios {
  stdout = """
    Warp ends         296 (37 repeats of 8)
    Warp yarn         793.45 yd
    Weft yarn         596.12 yd (assumes a balanced weave; see --picks)
    Finished width    20.63 in

    Width on loom     24.67 in
    Length of an end  96.5 in
    Weft picks        870 (12 per in)

    Piece 1           72.5 in (870 picks)

    """
  with_tool(() => {
    expect run_plain("--width 20.0641") == CommandResult { stdout }
  })
}

test "values may follow an equals sign, with each loss in another form" with scenarios {
  arguments = "--width='13 1/3' --length=60 --sett=12 --repeat=8 --waste=24 --warp-take-up=0.1 "
    + "--warp-shrinkage='7 1/2%' --weft-take-up=1/3 --weft-shrinkage=0"
  stdout = """
    Warp ends         240 (30 repeats of 8)
    Warp yarn         640.6 yd
    Weft yarn         480.56 yd (assumes a balanced weave; see --picks)
    Finished width    13.34 in

    Width on loom     20 in
    Length of an end  96.09 in
    Weft picks        865 (12 per in)

    Piece 1           72.09 in (865 picks)

    """
  with_tool(() => { expect run_command(arguments) == CommandResult { stdout } })
}

test "with no waste, an end is just its pieces and both fringes of each" with scenarios {
  options = "--length 60+60 --repeat 300 --waste 0 --fringe 6"
  stdout = """
    Warp ends         300 (1 repeat of 300)
    Warp yarn         1426 yd
    Weft yarn         1208.34 yd (assumes a balanced weave; see --picks)
    Finished width    20.9 in

    Width on loom     25 in
    Length of an end  171.12 in
    Weft picks        1740 (12 per in)

    Each fringe       6.53 in
    Piece 1           72.5 in (870 picks)
    Piece 2           72.5 in (870 picks)

    """
  with_tool(() => { expect run_with(options) == CommandResult { stdout } })
}

test "after a sample, a waste of one fringe or less leaves nothing for tying on" with scenarios {
  (waste, yarn, end_length, remark) = each(
    ("6", "504.16", "98.64", "leaves nothing for tying on"),
    ("6.53", "504.16", "98.64", "leaves nothing for tying on"),
    ("6.54", "504.22", "98.65", "assumes that much at the back"),
  )
  options = "--fringe-in-waste --sample 1 --waste {waste}"
  stdout = """
    Warp ends         184 (23 repeats of 8)
    Warp yarn         {yarn} yd
    Weft yarn         408.21 yd
    Finished width    10.26 in

    Width on loom     12.27 in
    Length of an end  {end_length} in
    Weft picks        1198 (14 per in)

    Sample            1 in (14 picks)
    Each fringe       6.53 in (last from the waste; {remark})
    Piece 1           84.58 in (1184 picks)

    """
  with_tool(() => { expect run_scarf(options) == CommandResult { stdout } })
}

test "a second --length is reported ahead of an earlier mistake" with scenarios {
  with_tool(() => {
    expect run_with("--sett 0 --length 4x28 --length 60") == refusal(only_one_length)
  })
}

test "the whole help is printed, even after a second --length" with scenarios {
  stdout = """
    usage: sett [options]
    Works out the warp ends and the yarn for a cloth, from its size after washing.
    Nothing is added for floating or doubled selvedge ends. Each takes one more length of an end.
    Write a number as 12, 12.5, 25/2 or '12 1/2', and a loss as 10%, 0.1 or 1/10.
    For several pieces on one warp, join groups with +, in weaving order, up to 1000 pieces in all.
    Four towels of 28 and then a runner of 60, all hemmed, with a sample first, are
    --length 4x28+60 --hem 1 --sample 6. A piece's length leaves out its hems and fringe.
    A second --length is refused, so join the pieces with +.
    If any other option is given twice, the last one counts.
    A scarf of 70, whose fringes of 6 are the warp that's tied on and left over, is
    --length 70 --fringe 6 --fringe-in-waste. That shortens each end, by no more than the waste.
    If the waste at the front or the back is shorter than the printed fringe that comes out of it,
    add what it lacks to --waste.
    The report ends with what to weave. Those are lengths of warp before take-up, so measure them
    under full tension. Weaving slack cloth to them runs out of warp.
      --width LENGTH         the width wanted after washing (required)
      --length PIECES        each piece's length after washing, as 60 or 4x28+60 (required)
      --sett ENDS            ends per inch or cm on the loom (required)
      --repeat ENDS          ends in one pattern repeat (required)
      --waste LENGTH         the length of each end that's wasted in tying on (required)
      --warp-take-up LOSS    length lost in weaving (required)
      --warp-shrinkage LOSS  length then lost in washing (required)
      --weft-take-up LOSS    width lost in weaving (required)
      --weft-shrinkage LOSS  width then lost in washing (required)
      --picks PICKS          weft rows per inch or cm on the loom (default: the sett)
      --hem LENGTH           cloth at each end of every piece, after washing (default: 0)
      --fringe LENGTH        unwoven warp at each end of every piece, after washing (default: 0)
      --fringe-in-waste      take the first and last fringe from the waste (after a sample, the last)
      --sample LENGTH        woven once before the first piece, under tension (default: 0)
      --unit NAME            the unit of every length, and of the sett (one of inches, in, cm) (inches by default)
      -h, --help

    """
  with_tool(() => {
    expect run_command("--length 4x28 --length 60 --help") == CommandResult { stdout }
  })
}
