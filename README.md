# sett

Works backward from the size that a handwoven cloth should be after washing, to the number of warp
ends and the yarn that it takes. It picks the fewest whole pattern repeats that won't leave the
cloth too narrow, and calculates in exact fractions.

Build it with `stet build`, which writes tmp/main.

    $ tmp/main --width 20 --length 60 --sett 12 --repeat 8 --waste 24 \
        --warp-take-up 10% --warp-shrinkage 8% --weft-take-up 5% --weft-shrinkage 12%
    Warp ends         288 (36 repeats of 8)
    Warp yarn         772 yd
    Weft yarn         580 yd (assumes a balanced weave; see --picks)
    Finished width    20.07 in

    Width on loom     24 in
    Length of an end  96.5 in
    Weft picks        870 (12 per in)

    Piece 1           72.5 in (870 picks)

The yarn totals are for exactly the ends that are printed. Nothing is added for floating or doubled
selvedge ends, and each takes one more length of an end.

Every option in that example is required, and `--help` describes them. These are optional:
- `--picks 16` sets the weft rows per inch or cm on the loom. Without it, they equal the sett,
  and the weft total says that it assumes a balanced weave. A weft-faced rug takes far more.
- `--unit cm` takes centimeters, with the sett per cm, and gives yarn in meters. Without it, the
  program takes inches and gives yarn in yards, as it does with `--unit inches` or `--unit in`.
- `--hem`, `--fringe`, `--fringe-in-waste` and `--sample` are described below.

Write a number as `12`, `12.5`, `25/2` or `'12 1/2'`, and a loss as `10%`, `0.1` or `1/10`. Each
length is rounded up to a hundredth as it's printed, and the warp total allows for cutting every end
to its printed length. The totals have no safety margin beyond that. The picks per unit are shown
just as you wrote them. The exit code is 2 for a missing or senseless number, and 1 if the report
can't be written.

A second `--length` is refused with exit code 2, even if it's the same, so join the pieces with `+`.
If any other option is given twice, the last one counts.

## Several pieces on one warp
`--length` takes groups joined by `+`, in weaving order. A group is a length, or a count, `x` and a
length, as in `4x28` or `'3x32 1/2'`. Each length is after washing, without hems or fringe. There
can be 1000 pieces in all, and they share one waste. Each of these options is 0, or none, by default:
- `--hem` is woven cloth at each end of every piece, measured after washing. Both warp losses apply.
- `--fringe` is unwoven warp at each end of every piece, outside any hem, measured after washing. It
  shrinks, but has no take-up and takes no weft. Neighbors don't share a fringe, and none comes out
  of the waste without `--fringe-in-waste`.
- `--sample` is woven once, before the first piece, and measured under tension. Neither loss applies.

Here are four towels and a runner:

    $ tmp/main --width 18 --length 4x28+60 --sett 24 --repeat 24 --waste 24 \
        --warp-take-up 10% --warp-shrinkage 8% --weft-take-up 5% --weft-shrinkage 12% \
        --picks 24 --hem 1 --fringe 2 --sample 6
    Warp ends         528 (22 repeats of 24)
    Warp yarn         3985.82 yd
    Weft yarn         3313.45 yd
    Finished width    18.4 in

    Width on loom     22 in
    Length of an end  271.76 in
    Weft picks        5422 (24 per in)

    Sample            6 in (144 picks)
    Each fringe       2.18 in
    Each hem          1.21 in (29 picks)
    Pieces 1-4        33.84 in (812 picks) each, plus hems
    Piece 5           72.5 in (1740 picks), plus hems

The last rows say what to weave. The sample, each hem and each piece get the fewest whole picks that
reach their length, and the length shown is the warp that those picks fill. An end is the waste and
all of those lengths, each as often as it occurs.

**These are lengths of warp before take-up, so measure them under full tension.** Slack cloth has
taken up already, and weaving it to these lengths runs out of warp. The program takes it that take-up
shows only once the tension is off, so it doesn't allow for cloth that takes up while it's taut.

## Fringes from the loom waste
The unwoven warp that's tied on at the front and left over at the back can be a scarf's fringe. With
`--fringe-in-waste`, which takes no value, the fringe before the first piece and the one after the
last piece come out of the waste. Each end of this scarf would be 121.64 in without it:

    $ tmp/main --width 10 --length 70 --sett 15 --repeat 8 --waste 24 \
        --warp-take-up 10% --warp-shrinkage 8% --weft-take-up 5% --weft-shrinkage 12% \
        --picks 14 --fringe 6 --fringe-in-waste
    Warp ends         184 (23 repeats of 8)
    Warp yarn         554.97 yd
    Weft yarn         403.44 yd
    Finished width    10.26 in

    Width on loom     12.27 in
    Length of an end  108.58 in
    Weft picks        1184 (14 per in)

    Each fringe       6.53 in (first and last from the waste; assumes that much at front and back)
    Piece 1           84.58 in (1184 picks)

- A sample lies between the front waste and the first piece, so then only the last fringe comes out
  of the waste, and the row says `(last from the waste; assumes that much at the back)`.
- The fringes between pieces are still counted. With no fringe, the option changes nothing.
- The waste is one number, so the program assumes that each side's waste holds the fringe there, and
  the row says so. If a side's waste is shorter than the printed fringe that comes out of it, add
  what it lacks to `--waste`, or your cloth can come out short. For a fringe of 6.53 in and only 4 in
  of waste at the front, add 2.53.
- If the waste is no more than the fringes that come out of it, at their printed length, they use all
  of it, and the end is long enough for the rest of them. In place of what it assumes, the row then
  says `leaves nothing for tying on`. The scarf gets that with `--fringe 12` or with `--waste 13.06`.

## What's proved
These hold for every cloth, in both units. The last two sections say what they leave out.

**If you go by the report's figures** (src/promises.stet):
- The ends make whole repeats, the cloth is at least as wide as you asked, and with one repeat less
  it wouldn't be.
- Every piece of `--length` is listed, and numbered in weaving order. Noticing a second `--length`
  is only tested.
- No piece, hem or fringe washes shorter than you asked. You can measure the printed lengths under
  full tension, or count the printed picks at the printed picks per inch or cm.
- Either way, the pieces, hems, fringes, sample and waste add up to no more than the printed length
  of an end. A fringe that the report says is from the waste may overlap the waste, and nothing else
  may. Without `--fringe-in-waste`, no fringe does.
- The fringe's row says that it leaves nothing for tying on when, and only when, a fringe comes from
  the waste and the end is just its pieces, hems, fringes and sample.
- Without that warning, the printed lengths fit on the end however your waste is split between the
  front and the back, so long as each side has what the fringe's row says that it assumes.
- An end is never less than the finished pieces, their hems and the waste together.
- The warp yarn is enough to cut every end to the printed length.
- The weft picks are those of every piece, hem and sample together, and the weft yarn takes each
  pick across all of the ends, at the sett that you gave.
- The weft total says that it assumes a balanced weave when, and only when, you gave no `--picks`.

**`--fringe-in-waste` never makes an end longer** (src/promises.stet):
- It changes only the warp yarn, the length of an end and the remark on the fringe's row.
- It takes two printed fringes off an end, or one if there's a sample. If the waste is less than
  that, the end is just the pieces, hems, fringes and sample, with nothing extra for tying on.

**The figures are exact, apart from rounding up** (src/plan.stet, src/figures.stet and src/report.stet):
- The sample, each hem and each piece get the fewest picks that reach their length. The length shown
  is the warp that those picks fill.
- A fringe takes no picks, and is just long enough to give its length after shrinkage.
- An end is just long enough for all of those, as they're printed, and the waste.
- The warp yarn is that length for every end, and the weft yarn is one crossing for each pick.
- Both widths are those of the printed number of ends, and the width on the loom is never less than
  the width that you asked for.
- Printing a length, width or total rounds it up by less than a hundredth of the unit that's shown.
- The picks per inch or cm are shown just as you wrote them, or else as you wrote the sett.

**A number is read at its written value** (src/numerals.stet):
- Every length, sett, `--picks` and loss in one of the forms above is read exactly, and any other
  text is refused. So is a loss of 100% or more.
- The groups of `--length` are read exactly and in order. They're refused if one is miswritten or
  there are over 1000 pieces (src/pieces.stet).

**Every accepted cloth gets its report, unless it can't be written** (src/main.stet):
- No command line crashes the program, and reading the numbers and working out the report always
  finish.
- Apart from `--help`, a run that exits with 0 has printed that report and nothing else. Refused
  options get no report.

## Where the proofs stop
- With `--fringe-in-waste`, they can't know that your loom's front and back each have room for their
  fringe. That's for you to check, as "Fringes from the loom waste" describes.
- They take the weaving to be as NOTES.md describes, with no yarn for selvedges, and with no take-up
  until the tension is off.
- They leave out running out of memory, or of stack on very long numbers. A script tries the longest
  numbers that a command line can hold.
- They rely on the claims of Stet's own libraries, such as `big`'s arithmetic.

## What's only tested
- That each option is used for the right thing, such as `--hem` for the hem, which the rules above
  rely on.
- How `--repeat` and `--unit` are read, and that the unit defaults to inches and the hem, fringe and
  sample to 0.
- The report's layout: lining the rows up, the "(36 repeats of 8)" after the ends, the words "each"
  and "plus hems", and leaving out the row of a part that's 0.
- Noticing a second `--length`, so that no piece on the command line is left out of a report.
- That the last one counts, if another option is given twice, and that `--fringe-in-waste` may be
  repeated.
- The help, the messages, and the exit codes for a refusal and for a report that can't be written.

One test covers the first three together: it draws cloths, written in every form, and compares the
command's whole output with that of a plain model (src/model.tests).

That the width, each piece's length, the sett, `--picks` and `--repeat` are above 0 is checked on
every run, as the options are read.
