# sett

This command tells a handweaver how to set up the loom for a cloth that has to be a certain size
after washing. It works backward from that size to the number of threads, the yarn that they take
and the lengths to weave. It picks the fewest whole pattern repeats that won't leave the cloth too
narrow, and it calculates in exact fractions.

It uses these weaving words:
- The **warp** is the set of lengthwise threads, and each of them is an **end**. The **sett** is the
  number of ends per inch or cm on the loom, and a **repeat** is the ends that make the pattern
  once.
- The **weft** runs across the warp. Each row of it is a **pick**. A weave is **balanced** if it has
  as many picks per inch or cm as ends.
- **Take-up** is the share of a length that's lost in weaving, as the threads bend around each
  other. **Shrinkage** is the share of what's left that's then lost in washing, so two losses of 10%
  leave 81%. The warp's losses shorten the cloth, and the weft's losses narrow it.
- The **waste** is the part of each end that can't be woven, because it's tied on at the front of
  the loom or left over at the back. It's added once to each end, and neither loss applies to it.

## Planning a cloth
Build the program with `stet build`, which writes tmp/main. This plans a plain cloth of 20 by 60
inches:

    $ tmp/main --width 20 --length 60 --sett 12 --repeat 8 --waste 24 \
        --warp-take-up 10% --warp-shrinkage 8% --weft-take-up 5% --weft-shrinkage 12%
    Warp ends         288 (36 repeats of 8)
    Warp yarn         772 yd
    Weft yarn         580 yd (assumes a balanced weave; see --picks)
    Finished width    20.07 in

    Width on loom     24 in
    Length of an end  96.5 in
    Weft picks        870 (12 per in)

    Piece 1           72.5 in (870 picks)

So you cut 288 ends of 96.5 in each, and weave 72.5 in, which is 870 picks.

**The lengths to weave are lengths of warp before take-up, so measure them under full tension.**
Slack cloth has taken up already, and weaving it to these lengths runs out of warp. The program
takes it that take-up shows only once the tension is off, so it doesn't allow for cloth that takes
up while it's taut.

**The yarn totals are for exactly the ends that are printed.** Nothing is added for floating or
doubled ends at the selvedges, which are the cloth's side edges. Each of those takes one more length
of an end. Every length is rounded up to a hundredth as it's printed, and the warp total allows for
cutting every end to its printed length. The totals have no safety margin beyond that.

Every option in the example is required, and `--help` describes them all. You can add these:
- `--picks 16` sets the picks per inch or cm on the loom. Without it, they equal the sett, and the
  weft total says that it assumes a balanced weave. A rug whose weft hides the warp takes far more.
  The report shows the picks per unit just as you wrote them.
- `--unit cm` takes centimeters, with the sett per cm, and gives yarn in meters. Without it, the
  program takes inches and gives yarn in yards, as it does with `--unit inches` or `--unit in`.

Write a number as `12`, `12.5`, `25/2` or `'12 1/2'`, and a loss as `10%`, `0.1` or `1/10`. A loss
has to be less than 100%. The width, each piece's length, the sett, `--picks` and `--repeat` have to
be above 0. A second `--length` is refused, even if it's the same, so join the pieces with `+`. If
any other option is given twice, the last one counts.

The exit code is 2 for a missing or senseless number or a second `--length`, and 1 if the report
can't be written.

## Several pieces on one warp
`--length` takes groups joined by `+`, in weaving order. A group is a length, or a count, `x` and a
length, as in `4x28` or `'3x32 1/2'`. Each length is after washing, without hems or fringe. There
can be 1000 pieces in all, and they share one waste. Each of these options is 0 by default, and a
part that's 0 has no row in the report:
- `--hem` is woven cloth at each end of every piece, measured after washing. Both warp losses apply.
- `--fringe` is unwoven warp at each end of every piece, outside any hem, measured after washing. It
  shrinks, but has no take-up and takes no weft. Neighbors don't share a fringe, and none comes out
  of the waste without `--fringe-in-waste`.
- `--sample` is woven once, before the first piece, and measured under tension. Neither loss
  applies.

Here are four towels and a runner:

    $ tmp/main --width 18 --length 4x28+60 --sett 24 --repeat 24 --waste 24 \
        --warp-take-up 10% --warp-shrinkage 8% --weft-take-up 5% --weft-shrinkage 12% \
        --picks 24 --hem 1 --fringe 2 --sample 6
    Warp ends         528 (22 repeats of 24)
    Warp yarn         3985.82 yd
    Weft yarn         3313.45 yd
    Finished width    18.4 in

    Width on loom     22 in
    Length of an end  271.76 in
    Weft picks        5422 (24 per in)

    Sample            6 in (144 picks)
    Each fringe       2.18 in
    Each hem          1.21 in (29 picks)
    Pieces 1-4        33.84 in (812 picks) each, plus hems
    Piece 5           72.5 in (1740 picks), plus hems

The last rows say what to weave. The sample, each hem and each piece get the fewest whole picks that
reach their length, and the length shown is the warp that those picks fill. A fringe is just long
enough to give its length after washing. An end is the waste and all of those printed lengths, each
as often as it occurs.

## Fringes from the loom waste
The unwoven warp that's tied on at the front and left over at the back can be a scarf's fringe. With
`--fringe-in-waste`, which takes no value, the fringe before the first piece and the one after the
last piece come out of the waste. Each end of this scarf would be 121.64 in without it:

    $ tmp/main --width 10 --length 70 --sett 15 --repeat 8 --waste 24 \
        --warp-take-up 10% --warp-shrinkage 8% --weft-take-up 5% --weft-shrinkage 12% \
        --picks 14 --fringe 6 --fringe-in-waste
    Warp ends         184 (23 repeats of 8)
    Warp yarn         554.97 yd
    Weft yarn         403.44 yd
    Finished width    10.26 in

    Width on loom     12.27 in
    Length of an end  108.58 in
    Weft picks        1184 (14 per in)

    Each fringe       6.53 in (first and last from the waste; assumes that much at front and back)
    Piece 1           84.58 in (1184 picks)

**Check the waste on each side.** The waste is one number, so the program assumes that each side's
waste holds the fringe there, and the row says so. If a side's waste is shorter than the printed
fringe that comes out of it, add what it lacks to `--waste`, or your cloth can come out short. For a
fringe of 6.53 in and only 4 in of waste at the front, add 2.53.

- A sample lies between the front waste and the first piece, so then only the last fringe comes out
  of the waste, and the row says `(last from the waste; assumes that much at the back)`.
- The fringes between pieces are still counted. With no fringe, the option changes nothing.
- If the waste is no more than the fringes that come out of it, at their printed length, they use
  all of it, and the end is long enough for the rest of them. In place of what it assumes, the row
  then says `leaves nothing for tying on`. The scarf gets that with `--fringe 12` or with
  `--waste 13.06`.

## What's proved, and what's only tested
What's proved holds for every cloth, in both units. `stet prove` checks the proofs, and
`stet test --scripts` runs the tests. The promises to a weaver who goes by the report are in
src/promises.stet, and the other claims are beside the code that they're about.

**The cloth is as large as you asked.** It's proved that the ends are the fewest whole repeats that
make it wide enough, and that every piece of `--length` is listed and numbered in weaving order. No
piece, hem or fringe washes short, whether you measure the printed lengths under full tension or
count the printed picks.

**The yarn lasts.** It's proved that the warp yarn is enough to cut every end to the printed length,
and that such an end holds the pieces, hems, fringes, sample and waste, measured or counted. Only a
fringe that the report says is from the waste may overlap the waste. The weft yarn takes every pick
of every piece, hem and sample across all of the ends, and its total says that it assumes a balanced
weave when, and only when, you gave no `--picks`.

**`--fringe-in-waste` never makes an end longer.** It's proved to change only the warp yarn, the
length of an end and the remark on the fringe's row. It takes two printed fringes off an end, or one
if there's a sample, but never leaves less than the pieces, hems, fringes and sample. The row says
that it leaves nothing for tying on when, and only when, a fringe comes from the waste and the end
is just those parts. Without that warning, the printed lengths fit however your waste is split, so
long as each side has what the row assumes. No proof can know that your loom does, so that's for you
to check.

**The figures are exact, apart from rounding up.** It's proved that no part has a pick more than it
needs, that no fringe or end has a hundredth more, and that the widths and the yarn totals are those
of the printed ends and picks. Printing a figure rounds it up by less than a hundredth of its unit,
and the picks per unit are shown as you wrote them. The report's layout is only tested: how the rows
line up, the "(36 repeats of 8)", the words "each" and "plus hems", and leaving out the row of a
part that's 0.

**A number is read at its written value.** It's proved that every length, sett, `--picks` and loss
is read exactly, and that the groups of `--length` are read in order. Miswritten text is refused,
and so are a loss of 100% or more and over 1000 pieces. That the sizes and counts which have to be
above 0 are so is checked on every run. It's only tested that each option is used for the right
thing, such as `--hem` for the hem, and every promise relies on that. The reading of `--repeat` and
`--unit`, the defaults, noticing a second `--length`, and what happens to any other option that's
given twice are only tested too.

**Every accepted cloth gets its report, unless it can't be written.** It's proved that no command
line crashes the program, and that reading the numbers and working out the report always finish.
Apart from `--help`, a run that exits with 0 has printed that report and nothing else, and refused
options get no report. The help, the messages and the exit codes 1 and 2 are only tested.

The proofs allow no yarn for selvedges, and no take-up until the tension is off. They rely on the
claims of Stet's own libraries, such as `big`'s arithmetic, and they leave out running out of
memory, or of stack on very long numbers. So test/run.sh tries the longest numbers that a command
line can hold. The broadest test draws cloths, written in every form, and compares the command's
whole output with that of a plain model (src/model.tests). The tests with fixed figures are in
src/tests/.
