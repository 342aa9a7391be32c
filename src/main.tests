// Runs the real main on a simulated machine. The tests here compare it with the model, on drawn
// command lines. Those in tests/ use these helpers, and have figures that were worked out by hand.
import server/scenarios { CommandResult, run_command }
import ./model { Request, written_groups }

// ---- Helpers ----

// Every required option but --length, as in README.md's first example. The four losses differ, so
// that mixing up the warp's and the weft's would show.
pub const usual_options: List<Text> = [
  "--width 20",
  "--sett 12",
  "--repeat 8",
  "--waste 24",
  "--warp-take-up 10%",
  "--warp-shrinkage 8%",
  "--weft-take-up 5%",
  "--weft-shrinkage 12%",
]

pub fn with_tool(scene: fn()) { scenarios.run(main, autostart: false, scene) }

// `options` has to give --length. Any other option in it replaces the usual one, by coming after.
pub fn run_with(options: Str) -> CommandResult {
  run_command("{usual_options.join(" ")} {options}")
}

// README.md's plain cloth of 20 by 60.
pub fn run_plain(changes: Str = "") -> CommandResult { run_with("--length 60 {changes}") }

// README.md's scarf of 10 by 70, with fringes of 6.
pub fn run_scarf(changes: Str = "") -> CommandResult {
  run_with("--width 10 --length 70 --sett 15 --picks 14 --fringe 6 {changes}")
}

pub fn refusal(message: Str) -> CommandResult {
  CommandResult { exit_code: 2, stderr: "sett: {message} (see --help)\n" }
}

pub const only_one_length = "--length can be given only once: join the pieces with +, as in 4x28+60"

// ---- Drawn command lines ----

test "any cloth, however it's written, gets the model's report" (request: Request) with scenarios {
  with_tool(() => {
    expect run_command(request.arguments()) == CommandResult { stdout: request.report() }
  })
}

test "of any option but --length that's given twice, the last one counts" (request: Request)
    with scenarios {
  // Each option that the request gives comes first with another value.
  earlier = request.arguments().words().filter_map(word => match word {
    "--length" | "--fringe-in-waste" => none
    "--repeat" => "--repeat 61"
    "--unit" => "--unit cm"
    else => if word.starts_with("--") { "{word} 1/17" } else { none }
  })

  with_tool(() => {
    expect run_command("{earlier.join(" ")} {request.arguments()}")
      == CommandResult { stdout: request.report() }
  })
}

// One --length, and how many of the other options come before it.
data GivenLength { groups: model.Groups, has_equals_sign: Bool, place: u8 }

type GivenLengths = List<GivenLength> where 1 <= it.size <= 4

test "no piece on the command line is left out of a report" (
  request: Request,
  lengths: GivenLengths,
) with scenarios {
  var options = request.other_options()
  for length in lengths {
    joint = if length.has_equals_sign { "=" } else { " " }
    options.insert(
      Int(length.place) % (options.size + 1),
      "--length{joint}'{written_groups(length.groups)}'",
    )
  }

  expected = if lengths is [only] {
    CommandResult { stdout: Request { ..request, groups: only.groups }.report() }
  } else {
    refusal(only_one_length)
  }

  with_tool(() => { expect run_command(options.join(" ")) == expected })
}
