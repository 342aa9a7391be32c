# sett

Works backward from the size that a handwoven cloth should be after washing, to the number of warp
ends and the yarn that it takes. It picks the fewest whole pattern repeats that won't leave the
cloth too narrow, and calculates in exact fractions.

Build it with `stet build`, which writes tmp/main.

    $ tmp/main --width 20 --length 60 --sett 12 --repeat 8 --waste 24 \
        --warp-take-up 10% --warp-shrinkage 8% --weft-take-up 5% --weft-shrinkage 12%
    Warp ends         288 (36 repeats of 8)
    Warp yarn         771.72 yd
    Weft yarn         580 yd
    Finished width    20.07 in

    Width on loom     24 in
    Length of an end  96.47 in
    Weft picks        870 (12 per in)

All of those options are required, and `--help` describes them. There are two more:
- `--picks 16` sets the weft rows per inch or cm on the loom. Without it, they equal the sett.
- `--unit cm` takes centimeters, with the sett per cm, and gives yarn in meters. Without it, the
  program takes inches and gives yarn in yards.

Write a number as `12`, `12.5`, `25/2` or `'12 1/2'`, and a loss as `10%`, `0.1` or `1/10`. Each
length is rounded up to a hundredth, only as it's printed. The totals have no safety margin beyond
that. The exit code is 2 for a missing or senseless number, and 1 if the report can't be written.

## What's proved
For every cloth that the calculation finishes on:
- The ends make whole repeats, the cloth is at least as wide as you asked, and with one repeat less
  it wouldn't be. The widths, on the loom and finished, are exactly those of that many ends.
- Each end gives exactly the length that you asked for, after the waste and both losses, and the
  warp total is that much for every end.
- The picks are the fewest that reach that length, and the weft total is that many crossings of the
  whole warp.
- The warp is never narrower on the loom than the cloth should be, and no end is shorter than the
  cloth and the waste together.
- Rounding a figure to hundredths never lowers it, and adds less than a hundredth.

## What's only tested
Reading the options, converting to yards or meters, and writing each figure in its place in the
report. That a size, a sett or a repeat is above 0, and a loss is below 100%, is checked on every run.
