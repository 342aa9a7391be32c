// The report on several pieces, and on hems, fringes and a sample.
import server/scenarios { CommandResult }
import ../main { run_plain, run_with, with_tool }

// ---- Several pieces ----

test "pieces share one waste, and every group has its own row" with scenarios {
  stdout = """
    Warp ends         288 (36 repeats of 8)
    Warp yarn         2434.24 yd
    Weft yarn         2242 yd (assumes a balanced weave; see --picks)
    Finished width    20.07 in

    Width on loom     24 in
    Length of an end  304.28 in
    Weft picks        3363 (12 per in)

    Pieces 1-4        33.84 in (406 picks) each
    Piece 5           72.5 in (870 picks)
    Piece 6           72.42 in (869 picks)

    """
  with_tool(() => {
    expect run_with("--length 4x28+60+1x59.9") == CommandResult { stdout }
  })
}

test "groups that are alike aren't merged" with scenarios {
  with_tool(() => {
    expect run_with("--length 998x60+2x60").stdout.ends_with("""
      Pieces 1-998      72.5 in (870 picks) each
      Pieces 999-1000   72.5 in (870 picks) each

      """)
  })
}

test "the most pieces, each with two hems" with scenarios {
  options = "--width 4 --length 1000x4 --sett 5 --repeat 2 --waste 18 --picks 3 --hem 1/2"
  stdout = """
    Warp ends         24 (12 repeats of 2)
    Warp yarn         4238.67 yd
    Weft yarn         2533.34 yd
    Finished width    4.02 in

    Width on loom     4.8 in
    Length of an end  6358 in
    Weft picks        19000 (3 per in)

    Each hem          0.67 in (2 picks)
    Pieces 1-1000     5 in (15 picks) each, plus hems

    """
  with_tool(() => { expect run_with(options) == CommandResult { stdout } })
}

// ---- Hems, fringes and a sample ----

test "a fringe shrinks, but has no take-up and takes no weft" with scenarios {
  options = "--width 8 --length 2x60 --repeat 4 --fringe 6"
  stdout = """
    Warp ends         116 (29 repeats of 4)
    Warp yarn         628.72 yd
    Weft yarn         467.23 yd (assumes a balanced weave; see --picks)
    Finished width    8.09 in

    Width on loom     9.67 in
    Length of an end  195.12 in
    Weft picks        1740 (12 per in)

    Each fringe       6.53 in
    Pieces 1-2        72.5 in (870 picks) each

    """
  with_tool(() => { expect run_with(options) == CommandResult { stdout } })
}

test "with no waste, an end is just its pieces and both fringes of each" with scenarios {
  options = "--length 60+60 --repeat 300 --waste 0 --fringe 6"
  stdout = """
    Warp ends         300 (1 repeat of 300)
    Warp yarn         1426 yd
    Weft yarn         1208.34 yd (assumes a balanced weave; see --picks)
    Finished width    20.9 in

    Width on loom     25 in
    Length of an end  171.12 in
    Weft picks        1740 (12 per in)

    Each fringe       6.53 in
    Piece 1           72.5 in (870 picks)
    Piece 2           72.5 in (870 picks)

    """
  with_tool(() => { expect run_with(options) == CommandResult { stdout } })
}

test "parts that fit perfectly gain no pick and no hundredth" with scenarios {
  options = "--width 8 --length 10x7.2 --sett 10 --repeat 4 --waste 20 --warp-shrinkage 20% "
    + "--weft-take-up 0 --weft-shrinkage 20% --picks 10 --hem 0.72 --fringe 0.8"
  stdout = """
    Warp ends         100 (25 repeats of 4)
    Warp yarn         444.45 yd
    Weft yarn         333.34 yd
    Finished width    8 in

    Width on loom     10 in
    Length of an end  160 in
    Weft picks        1200 (10 per in)

    Each fringe       1 in
    Each hem          1 in (10 picks)
    Pieces 1-10       10 in (100 picks) each, plus hems

    """
  with_tool(() => { expect run_with(options) == CommandResult { stdout } })
}

test "hemmed towels and a runner, with a sample that neither loss applies to" with scenarios {
  options = "--width 18 --length 4x28+60 --sett 24 --repeat 24 --picks 24 --hem 1 --sample 6"
  stdout = """
    Warp ends         528 (22 repeats of 24)
    Warp yarn         3666.08 yd
    Weft yarn         3313.45 yd
    Finished width    18.4 in

    Width on loom     22 in
    Length of an end  249.96 in
    Weft picks        5422 (24 per in)

    Sample            6 in (144 picks)
    Each hem          1.21 in (29 picks)
    Pieces 1-4        33.84 in (812 picks) each, plus hems
    Piece 5           72.5 in (1740 picks), plus hems

    """
  with_tool(() => { expect run_with(options) == CommandResult { stdout } })
}

test "every kind of part, in centimeters, with a waste that isn't in hundredths" with scenarios {
  options = "--width 30 --length '45+3x32 1/2+45' --sett 14/3 --repeat 4 --waste 60.125 "
    + "--unit cm --picks 5.5 --hem 1.5 --fringe 4 --sample 1/10"
  stdout = """
    Warp ends         168 (42 repeats of 4)
    Warp yarn         585.65 m
    Weft yarn         484.92 m
    Finished width    30.1 cm

    Width on loom     36 cm
    Length of an end  348.6 cm
    Weft picks        1347 (5.5 per cm)

    Sample            0.19 cm (1 pick)
    Each fringe       4.35 cm
    Each hem          1.82 cm (10 picks)
    Piece 1           54.37 cm (299 picks), plus hems
    Pieces 2-4        39.28 cm (216 picks) each, plus hems
    Piece 5           54.37 cm (299 picks), plus hems

    """
  with_tool(() => { expect run_with(options) == CommandResult { stdout } })
}

test "a hem, a fringe or a sample of 0 is none, and the last one counts" with scenarios {
  zero = each("0", "0.00", "0/5", "'0 0/5'")
  options =
    "--length 1x60 --hem 2 --fringe 2 --sample 2 --hem {zero} --fringe {zero} --sample {zero}"
  with_tool(() => { expect run_with(options) == run_plain() })
}
