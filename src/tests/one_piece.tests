// The report on one plain piece.
import server/scenarios { CommandResult, run_command }
import ../main { run_plain, run_with, with_tool }

test "a balanced weave, in inches" with scenarios {
  stdout = """
    Warp ends         288 (36 repeats of 8)
    Warp yarn         772 yd
    Weft yarn         580 yd (assumes a balanced weave; see --picks)
    Finished width    20.07 in

    Width on loom     24 in
    Length of an end  96.5 in
    Weft picks        870 (12 per in)

    Piece 1           72.5 in (870 picks)

    """
  with_tool(() => { expect run_plain() == CommandResult { stdout } })
}

test "a weft with its own density, in centimeters, with one repeat and no waste" with scenarios {
  stdout = """
    Warp ends         300 (1 repeat of 300)
    Warp yarn         218.01 m
    Weft yarn         81.75 m
    Finished width    20.9 cm

    Width on loom     25 cm
    Length of an end  72.67 cm
    Weft picks        327 (4 1/2 per cm)

    Piece 1           72.67 cm (327 picks)

    """
  with_tool(() => {
    expect run_plain("--unit cm --picks '4 1/2' --repeat 300 --waste 0") == CommandResult { stdout }
  })
}

test "one pick isn't called picks" with scenarios {
  with_tool(() => {
    expect run_with("--length 1/20").stdout.ends_with("\nPiece 1           0.09 in (1 pick)\n")
  })
}

// ---- The warp ----

test "a perfect fit gains no repeat, even where no decimal could write it" with scenarios {
  with_tool(() => {
    expect run_plain("--width 20.064").stdout.contains("288 (36 repeats")
    expect run_plain("--width 20.06400000000000000000001").stdout.contains("296 (37 repeats")
    expect run_plain("--width '13 1/3' --weft-take-up 1/3 --weft-shrinkage 0").stdout
      .contains("240 (30 repeats")
  })
}

test "a width that's just over a perfect fit takes another repeat" with scenarios {
  stdout = """
    Warp ends         296 (37 repeats of 8)
    Warp yarn         793.45 yd
    Weft yarn         596.12 yd (assumes a balanced weave; see --picks)
    Finished width    20.63 in

    Width on loom     24.67 in
    Length of an end  96.5 in
    Weft picks        870 (12 per in)

    Piece 1           72.5 in (870 picks)

    """
  with_tool(() => {
    expect run_plain("--width 20.0641") == CommandResult { stdout }
  })
}

test "the warp yarn covers every end at the printed length" with scenarios {
  with_tool(() => {
    printed = run_plain("--width 50 --sett 48").stdout
    expect printed.contains("Warp ends         2872 (")
    expect printed.contains("Length of an end  96.48 in")
    expect printed.contains("Warp yarn         7696.96 yd")  // 2872 * 96.48 / 36
  })
}

// ---- The weft's remark ----

test "without --picks, a rug's weft total says that it's a guess" with scenarios {
  stdout = """
    Warp ends         96 (12 repeats of 8)
    Warp yarn         257.34 yd
    Weft yarn         193.34 yd (assumes a balanced weave; see --picks)
    Finished width    20.07 in

    Width on loom     24 in
    Length of an end  96.5 in
    Weft picks        290 (4 per in)

    Piece 1           72.5 in (290 picks)

    """
  with_tool(() => { expect run_plain("--sett 4") == CommandResult { stdout } })
}

test "with --picks, a rug's weft total has no remark" with scenarios {
  stdout = """
    Warp ends         96 (12 repeats of 8)
    Warp yarn         257.26 yd
    Weft yarn         1449.34 yd
    Finished width    20.07 in

    Width on loom     24 in
    Length of an end  96.47 in
    Weft picks        2174 (30 per in)

    Piece 1           72.47 in (2174 picks)

    """
  with_tool(() => {
    expect run_plain("--sett 4 --picks 30") == CommandResult { stdout }
  })
}

test "without --picks, a weft total in meters says that it's a guess" with scenarios {
  stdout = """
    Warp ends         280 (70 repeats of 4)
    Warp yarn         777 m
    Weft yarn         609 m (assumes a balanced weave; see --picks)
    Finished width    50.16 cm

    Width on loom     60 cm
    Length of an end  277.5 cm
    Weft picks        1015 (14/3 per cm)

    Piece 1           217.5 cm (1015 picks)

    """
  with_tool(() => {
    expect run_with("--width 50 --length 180 --sett 14/3 --repeat 4 --waste 60 --unit cm")
      == CommandResult { stdout }
  })
}

test "picks that were given get no remark, even if they equal the sett" with scenarios {
  stdout = """
    Warp ends         288 (36 repeats of 8)
    Warp yarn         772 yd
    Weft yarn         580 yd
    Finished width    20.07 in

    Width on loom     24 in
    Length of an end  96.5 in
    Weft picks        870 (12 per in)

    Piece 1           72.5 in (870 picks)

    """
  with_tool(() => { expect run_plain("--picks 12") == CommandResult { stdout } })
}

// ---- The picks per unit ----

test "beating to the printed picks per inch gives the full length" with scenarios {
  // At 12.13 per inch, these picks would finish at 399.87 in.
  stdout = """
    Warp ends         288 (36 repeats of 8)
    Warp yarn         4057.12 yd
    Weft yarn         3905.34 yd
    Finished width    20.07 in

    Width on loom     24 in
    Length of an end  507.14 in
    Weft picks        5858 (12 1/8 per in)

    Piece 1           483.14 in (5858 picks)

    """
  with_tool(() => {
    expect run_with("--length 400 --picks '12 1/8'") == CommandResult { stdout }
  })
}

test "the picks per unit, or else the sett, are shown just as they were written" with scenarios {
  option = each("--picks", "--sett")
  written = each("12.5", "12.50", "012.500", "25/2", "50/4", "12 1/2", "11 3/2")
  with_tool(() => {
    expect run_plain("{option} '{written}'").stdout
      .ends_with("  906 ({written} per in)\n\nPiece 1           72.48 in (906 picks)\n")
  })
}

test "a decimal density neither loses a place nor gains a digit" with scenarios {
  with_tool(() => {
    expect run_plain("--picks 12.125").stdout
      .ends_with("  879 (12.125 per in)\n\nPiece 1           72.5 in (879 picks)\n")
    expect run_plain("--picks .5").stdout
      .ends_with("  37 (.5 per in)\n\nPiece 1           74 in (37 picks)\n")
    expect run_plain("--picks 12.").stdout
      .ends_with("  870 (12. per in)\n\nPiece 1           72.5 in (870 picks)\n")
  })
}

test "of a density that's given twice, the one that counts is shown" with scenarios {
  stdout = """
    Warp ends         288 (36 repeats of 8)
    Warp yarn         771.84 yd
    Weft yarn         604 yd
    Finished width    20.07 in

    Width on loom     24 in
    Length of an end  96.48 in
    Weft picks        906 (12.50 per in)

    Piece 1           72.48 in (906 picks)

    """
  with_tool(() => {
    expect run_plain("--picks 16 --picks 12.50 --unit inches") == CommandResult { stdout }
  })
}

// ---- Ways to write the options ----

test "values may follow an equals sign, with each loss in another form" with scenarios {
  arguments = "--width='13 1/3' --length=60 --sett=12 --repeat=8 --waste=24 --warp-take-up=0.1 "
    + "--warp-shrinkage='7 1/2%' --weft-take-up=1/3 --weft-shrinkage=0"
  stdout = """
    Warp ends         240 (30 repeats of 8)
    Warp yarn         640.6 yd
    Weft yarn         480.56 yd (assumes a balanced weave; see --picks)
    Finished width    13.34 in

    Width on loom     20 in
    Length of an end  96.09 in
    Weft picks        865 (12 per in)

    Piece 1           72.09 in (865 picks)

    """
  with_tool(() => { expect run_command(arguments) == CommandResult { stdout } })
}

test "--unit in means just what --unit inches does" with scenarios {
  picks = each("", "--picks 12")
  name = each("in", "inches")
  with_tool(() => {
    expect run_plain("{picks} --unit {name}") == run_plain(picks)
  })
}
