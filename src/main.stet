import big { Nat }
import cli
import io
import ./density { Density }
import ./fraction { Fraction, Positive }
import ./loss { Loss, Losses }
import ./pieces { Pieces }
import ./plan { Cloth, plan_for }
import ./report { Unit, report }

// Careful: `cli` prints the next comment, and the one on each field, word for word as --help.

// Works out the warp ends and the yarn for a cloth, from its size after washing.
// Nothing is added for floating or doubled selvedge ends. Each takes one more length of an end.
// Write a number as 12, 12.5, 25/2 or '12 1/2', and a loss as 10%, 0.1 or 1/10.
// For several pieces on one warp, join groups with +, in weaving order, up to 1000 pieces in all.
// Four towels of 28 and then a runner of 60, all hemmed, with a sample first, are
// --length 4x28+60 --hem 1 --sample 6. A piece's length leaves out its hems and fringe.
// A second --length is refused, so join the pieces with +.
// If any other option is given twice, the last one counts.
// A scarf of 70, whose fringes of 6 are the warp that's tied on and left over, is
// --length 70 --fringe 6 --fringe-in-waste. That shortens each end, by no more than the waste.
// If the waste at the front or the back is shorter than the printed fringe that comes out of it,
// add what it lacks to --waste.
// The report ends with what to weave. Those are lengths of warp before take-up, so measure them
// under full tension. Weaving slack cloth to them runs out of warp.
data Options {
  // the width wanted after washing
  width: Positive,
  // each piece's length after washing, as 60 or 4x28+60
  length: Pieces,
  // ends per inch or cm on the loom
  sett: Density,
  // ends in one pattern repeat
  repeat: Repeat,
  // the length of each end that's wasted in tying on
  waste: Fraction,
  // length lost in weaving
  warp_take_up: Loss,
  // length then lost in washing
  warp_shrinkage: Loss,
  // width lost in weaving
  weft_take_up: Loss,
  // width then lost in washing
  weft_shrinkage: Loss,
  // weft rows per inch or cm on the loom (default: the sett)
  picks: Density?,
  // cloth at each end of every piece, after washing (default: 0)
  hem: Fraction?,
  // unwoven warp at each end of every piece, after washing (default: 0)
  fringe: Fraction?,
  // take the first and last fringe from the waste (after a sample, the last)
  fringe_in_waste: Bool,
  // woven once before the first piece, under tension (default: 0)
  sample: Fraction?,
  // the unit of every length, and of the sett
  unit: UnitName = :inches,
}

type Repeat = Int where it >= 1, "has to be at least 1"

table UnitName | meaning: Unit {
  inches       | :inches
  in           | :inches
  cm           | :cm
}

Options is cli.Cli {
  width as "--width LENGTH",
  length as "--length PIECES",
  sett as "--sett ENDS",
  repeat as "--repeat ENDS",
  waste as "--waste LENGTH",
  warp_take_up as "--warp-take-up LOSS",
  warp_shrinkage as "--warp-shrinkage LOSS",
  weft_take_up as "--weft-take-up LOSS",
  weft_shrinkage as "--weft-shrinkage LOSS",
  picks as "--picks PICKS",
  hem as "--hem LENGTH",
  fringe as "--fringe LENGTH",
  fringe_in_waste as "--fringe-in-waste",
  sample as "--sample LENGTH",
  unit as "--unit"
}

fn Options.cloth(self) -> Cloth {
  // The report has to know whether --picks was left out, and how each density was written.
  claim result.given_picks == @picks and result.sett == @sett

  Cloth {
    width: @width,
    pieces: @length,
    hem: @hem else Fraction.zero(),
    fringe: @fringe else Fraction.zero(),
    fringe_in_waste: @fringe_in_waste,
    sample: @sample else Fraction.zero(),
    sett: @sett,
    given_picks: @picks,
    ends_per_repeat: Nat.from_u64(u64(@repeat)),
    waste: @waste,
    warp: Losses { take_up: @warp_take_up, shrinkage: @warp_shrinkage },
    weft: Losses { take_up: @weft_take_up, shrinkage: @weft_shrinkage },
  }
}

// `cli` keeps only the last use of an option, which for --length would lose pieces. It could list
// them all, but its help would then say that --length can be repeated. So they're counted here.
fn has_second_length() -> Bool {
  Env.args().count(word => word == "--length" or word.starts_with("--length=")) > 1
}

// For --help, this prints the help and ends the program.
fn read_options() -> Options {
  // The options are those that `cli` read, and they're refused only by it or for a second --length.
  claim if succeeds { cli.read<Options>(_, _, _, _, _) returned result }
  claim fails == (cli.read<Options>(_, _, _, _, _) failed or has_second_length returned true)
  claim if succeeds { has_second_length returned false }

  if has_second_length() {
    // `cli` still reads the line, so that --help wins. Any mistake that it finds is dropped, since
    // the second --length is reported first.
    _ = cli.read<Options>("sett") catch _ {}
    fail cli.invalid(
      "sett",
      "--length can be given only once: join the pieces with +, as in 4x28+60",
    )
  }

  cli.read<Options>("sett")
}

fn main() -> u8 {
  // No command line can crash it. The exception is for `big`, which splits a long number in halves
  // by recursion. test/run.sh tries that on the longest numbers that a command line can hold.
  claim never panics except ["deep recursion"]

  // A run that succeeds has printed the report for the options that it read, and nothing else.
  claim if result == 0 {
    any read_options returned options {
      cloth = options.cloth()
      io.printed() == report(cloth, plan_for(cloth), options.unit.meaning).bytes
    }
  }

  // Options that were accepted get their report unless it can't be written, and no others do.
  claim after read_options returned _ { io.write_stdout called }
  claim result == 0 or read_options failed or io.write_stdout failed
  claim before io.write_stdout(_) { read_options returned _ }

  // Nothing reaches standard output by another route, except what `cli` prints itself.
  claim never uses Console except [cli.read, cli.report, io.write_stdout]

  // For --help, the program ends here, so the claims on `result` don't apply.
  options = read_options() catch e { return cli.report(e) }
  cloth = options.cloth()
  io.write_stdout(report(cloth, plan_for(cloth), options.unit.meaning)) catch e {
    return io.report(1, "sett: the output is incomplete: {e}")
  }

  0
}
