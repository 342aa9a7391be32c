// What --help prints.
import server/scenarios { CommandResult, run_command }
import ../main { run_with, with_tool }

test "the whole help is printed, even after a second --length" with scenarios {
  stdout = """
    usage: sett [options]
    Works out the warp ends and the yarn for a cloth, from its size after washing.
    Nothing is added for floating or doubled selvedge ends. Each takes one more length of an end.
    Write a number as 12, 12.5, 25/2 or '12 1/2', and a loss as 10%, 0.1 or 1/10.
    For several pieces on one warp, join groups with +, in weaving order, up to 1000 pieces in all.
    Four towels of 28 and then a runner of 60, all hemmed, with a sample first, are
    --length 4x28+60 --hem 1 --sample 6. A piece's length leaves out its hems and fringe.
    A second --length is refused, so join the pieces with +.
    If any other option is given twice, the last one counts.
    A scarf of 70, whose fringes of 6 are the warp that's tied on and left over, is
    --length 70 --fringe 6 --fringe-in-waste. That shortens each end, by no more than the waste.
    If the waste at the front or the back is shorter than the printed fringe that comes out of it,
    add what it lacks to --waste.
    The report ends with what to weave. Those are lengths of warp before take-up, so measure them
    under full tension. Weaving slack cloth to them runs out of warp.
      --width LENGTH         the width wanted after washing (required)
      --length PIECES        each piece's length after washing, as 60 or 4x28+60 (required)
      --sett ENDS            ends per inch or cm on the loom (required)
      --repeat ENDS          ends in one pattern repeat (required)
      --waste LENGTH         the length of each end that's wasted in tying on (required)
      --warp-take-up LOSS    length lost in weaving (required)
      --warp-shrinkage LOSS  length then lost in washing (required)
      --weft-take-up LOSS    width lost in weaving (required)
      --weft-shrinkage LOSS  width then lost in washing (required)
      --picks PICKS          weft rows per inch or cm on the loom (default: the sett)
      --hem LENGTH           cloth at each end of every piece, after washing (default: 0)
      --fringe LENGTH        unwoven warp at each end of every piece, after washing (default: 0)
      --fringe-in-waste      take the first and last fringe from the waste (after a sample, the last)
      --sample LENGTH        woven once before the first piece, under tension (default: 0)
      --unit NAME            the unit of every length, and of the sett (one of inches, in, cm) (inches by default)
      -h, --help

    """
  with_tool(() => {
    expect run_command("--length 4x28 --length 60 --help") == CommandResult { stdout }
  })
}

// ---- The advice that any new wording has to keep ----

// The help, with its lines run together.
fn help() -> Text { run_command("--help").stdout.words().list().join(" ") }

test "the help says how to measure the lengths to weave" with scenarios {
  with_tool(() => {
    expect help().contains("lengths of warp before take-up, so measure them under full tension.")
    expect help().contains("Weaving slack cloth to them runs out of warp.")
    expect not help().contains("measured on the loom")
  })
}

test "the help says that selvedge ends are extra" with scenarios {
  advice = "Nothing is added for floating or doubled selvedge ends. Each takes one more length of "
    + "an end."
  with_tool(() => { expect help().contains(advice) })
}

test "the help says what to do if a side's waste can't hold its fringe" with scenarios {
  advice = "If the waste at the front or the back is shorter than the printed fringe that comes "
    + "out of it, add what it lacks to --waste."
  with_tool(() => { expect help().contains(advice) })
}

test "the help says what happens to an option that's given twice" with scenarios {
  with_tool(() => {
    expect help().contains("A second --length is refused, so join the pieces with +.")
    expect help().contains("If any other option is given twice, the last one counts.")
    expect run_with("--length 4x28 --length 60 --help") == run_command("--help")
  })
}
