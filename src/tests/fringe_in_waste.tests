// The report with --fringe-in-waste.
import server/scenarios { CommandResult }
import ../main { run_plain, run_scarf, run_with, with_tool }

// ---- Fringes that leave some of the waste ----

test "a scarf's fringes are wound on top of the waste by default" with scenarios {
  stdout = """
    Warp ends         184 (23 repeats of 8)
    Warp yarn         621.72 yd
    Weft yarn         403.44 yd
    Finished width    10.26 in

    Width on loom     12.27 in
    Length of an end  121.64 in
    Weft picks        1184 (14 per in)

    Each fringe       6.53 in
    Piece 1           84.58 in (1184 picks)

    """
  with_tool(() => { expect run_scarf() == CommandResult { stdout } })
}

test "with --fringe-in-waste, both of a scarf's fringes come out of the waste" with scenarios {
  stdout = """
    Warp ends         184 (23 repeats of 8)
    Warp yarn         554.97 yd
    Weft yarn         403.44 yd
    Finished width    10.26 in

    Width on loom     12.27 in
    Length of an end  108.58 in
    Weft picks        1184 (14 per in)

    Each fringe       6.53 in (first and last from the waste; assumes that much at front and back)
    Piece 1           84.58 in (1184 picks)

    """
  with_tool(() => {
    expect run_scarf("--fringe-in-waste") == CommandResult { stdout }
  })
}

test "only the outer fringes come from the waste, even with --sample 0 or the flag given twice"
    with scenarios {
  options = "--fringe-in-waste --width 10 --length 2x70+50 --sett 15 --picks 14 --fringe 6 "
    + "--sample 0 --fringe-in-waste"
  stdout = """
    Warp ends         184 (23 repeats of 8)
    Warp yarn         1429.63 yd
    Weft yarn         1095.15 yd
    Finished width    10.26 in

    Width on loom     12.27 in
    Length of an end  279.71 in
    Weft picks        3214 (14 per in)

    Each fringe       6.53 in (first and last from the waste; assumes that much at front and back)
    Pieces 1-2        84.58 in (1184 picks) each
    Piece 3           60.43 in (846 picks)

    """
  with_tool(() => { expect run_with(options) == CommandResult { stdout } })
}

test "fringes come out of a waste that isn't in hundredths, in centimeters" with scenarios {
  options = "--unit cm --width 30 --length 180 --sett 6 --repeat 4 --waste 200/3 "
    + "--fringe-in-waste --fringe 12.5"
  stdout = """
    Warp ends         216 (54 repeats of 4)
    Warp yarn         613.81 m
    Weft yarn         469.8 m (assumes a balanced weave; see --picks)
    Finished width    30.1 cm

    Width on loom     36 cm
    Length of an end  284.17 cm
    Weft picks        1305 (6 per cm)

    Each fringe       13.59 cm (first and last from the waste; assumes that much at front and back)
    Piece 1           217.5 cm (1305 picks)

    """
  with_tool(() => { expect run_with(options) == CommandResult { stdout } })
}

test "a front waste of 4 lacks 2.53 for its fringe, and adding that lengthens the end"
    with scenarios {
  options = "--fringe-in-waste --waste 26.53"
  stdout = """
    Warp ends         184 (23 repeats of 8)
    Warp yarn         567.9 yd
    Weft yarn         403.44 yd
    Finished width    10.26 in

    Width on loom     12.27 in
    Length of an end  111.11 in
    Weft picks        1184 (14 per in)

    Each fringe       6.53 in (first and last from the waste; assumes that much at front and back)
    Piece 1           84.58 in (1184 picks)

    """
  with_tool(() => { expect run_scarf(options) == CommandResult { stdout } })
}

test "after a sample, only the last fringe comes out of the waste" with scenarios {
  options = "--width 18 --length 4x28+60 --sett 24 --repeat 24 --picks 24 --hem 1 --fringe 2 "
    + "--sample 6 --fringe-in-waste"
  stdout = """
    Warp ends         528 (22 repeats of 24)
    Warp yarn         3953.84 yd
    Weft yarn         3313.45 yd
    Finished width    18.4 in

    Width on loom     22 in
    Length of an end  269.58 in
    Weft picks        5422 (24 per in)

    Sample            6 in (144 picks)
    Each fringe       2.18 in (last from the waste; assumes that much at the back)
    Each hem          1.21 in (29 picks)
    Pieces 1-4        33.84 in (812 picks) each, plus hems
    Piece 5           72.5 in (1740 picks), plus hems

    """
  with_tool(() => { expect run_with(options) == CommandResult { stdout } })
}

test "after a sample, only the back has to hold a fringe" with scenarios {
  options = "--fringe-in-waste --waste 10 --sample 4"
  stdout = """
    Warp ends         184 (23 repeats of 8)
    Warp yarn         537.23 yd
    Weft yarn         422.52 yd
    Finished width    10.26 in

    Width on loom     12.27 in
    Length of an end  105.11 in
    Weft picks        1240 (14 per in)

    Sample            4 in (56 picks)
    Each fringe       6.53 in (last from the waste; assumes that much at the back)
    Piece 1           84.58 in (1184 picks)

    """
  with_tool(() => { expect run_scarf(options) == CommandResult { stdout } })
}

// ---- Fringes that take all of it ----

test "fringes that use up the waste keep their full length, and the row says so" with scenarios {
  // The piece is 84.58 and a fringe of 6 is 6.53, so 97.64 holds them with nothing over.
  used_up = "leaves nothing for tying on"
  (changes, yarn, end_length, fringe, remark) = each(
    ("--waste 0", "499.05", "97.64", "6.53", used_up),
    ("--waste 10", "499.05", "97.64", "6.53", used_up),
    ("--waste 13.059", "499.05", "97.64", "6.53", used_up),
    ("--waste 13.06", "499.05", "97.64", "6.53", used_up),
    ("--waste 13.061", "499.1", "97.65", "6.53", "assumes that much at front and back"),
    ("--fringe 12", "565.7", "110.68", "13.05", used_up),
    ("--fringe 92", "1454.52", "284.58", "100", used_up),
  )
  stdout = """
    Warp ends         184 (23 repeats of 8)
    Warp yarn         {yarn} yd
    Weft yarn         403.44 yd
    Finished width    10.26 in

    Width on loom     12.27 in
    Length of an end  {end_length} in
    Weft picks        1184 (14 per in)

    Each fringe       {fringe} in (first and last from the waste; {remark})
    Piece 1           84.58 in (1184 picks)

    """
  with_tool(() => {
    expect run_scarf("--fringe-in-waste {changes}") == CommandResult { stdout }
  })
}

test "after a sample, a waste of one fringe or less leaves nothing for tying on" with scenarios {
  (waste, yarn, end_length, remark) = each(
    ("6", "504.16", "98.64", "leaves nothing for tying on"),
    ("6.53", "504.16", "98.64", "leaves nothing for tying on"),
    ("6.54", "504.22", "98.65", "assumes that much at the back"),
  )
  options = "--fringe-in-waste --sample 1 --waste {waste}"
  stdout = """
    Warp ends         184 (23 repeats of 8)
    Warp yarn         {yarn} yd
    Weft yarn         408.21 yd
    Finished width    10.26 in

    Width on loom     12.27 in
    Length of an end  {end_length} in
    Weft picks        1198 (14 per in)

    Sample            1 in (14 picks)
    Each fringe       6.53 in (last from the waste; {remark})
    Piece 1           84.58 in (1184 picks)

    """
  with_tool(() => { expect run_scarf(options) == CommandResult { stdout } })
}

test "with a sample and no waste, the last fringe leaves nothing for tying on" with scenarios {
  options = "--unit cm --width 30 --length 2x180 --sett 6 --repeat 4 --waste 0 --fringe 12.5 "
    + "--sample 10 --fringe-in-waste"
  stdout = """
    Warp ends         216 (54 repeats of 4)
    Warp yarn         1078.62 m
    Weft yarn         961.2 m (assumes a balanced weave; see --picks)
    Finished width    30.1 cm

    Width on loom     36 cm
    Length of an end  499.36 cm
    Weft picks        2670 (6 per cm)

    Sample            10 cm (60 picks)
    Each fringe       13.59 cm (last from the waste; leaves nothing for tying on)
    Pieces 1-2        217.5 cm (1305 picks) each

    """
  with_tool(() => { expect run_with(options) == CommandResult { stdout } })
}

// ---- No fringe from the waste ----

test "with no fringe, --fringe-in-waste changes nothing" with scenarios {
  with_tool(() => { expect run_plain("--fringe-in-waste") == run_plain() })
}

test "with a fringe of 0, --fringe-in-waste takes nothing from the waste" with scenarios {
  options = "--fringe 0 --sample 4 --fringe-in-waste"
  stdout = """
    Warp ends         288 (36 repeats of 8)
    Warp yarn         804 yd
    Weft yarn         612 yd (assumes a balanced weave; see --picks)
    Finished width    20.07 in

    Width on loom     24 in
    Length of an end  100.5 in
    Weft picks        918 (12 per in)

    Sample            4 in (48 picks)
    Piece 1           72.5 in (870 picks)

    """
  with_tool(() => { expect run_plain(options) == CommandResult { stdout } })
}

test "a waste of 0 gets no remark if no fringe comes from it" with scenarios {
  options = each("--fringe 6", "--fringe-in-waste", "--fringe 0 --fringe-in-waste")
  with_tool(() => {
    printed = run_plain("--waste 0 {options}").stdout
    expect printed.contains("Piece 1") and not printed.contains("waste")
  })
}
