# Reviews

## 2027-01-06, at 104f981: no bug found

### What was tried, on the built program
- 6,000 drawn command lines, against a separate model in exact fractions. Every report matched,
  byte for byte. They mixed the number forms, both units, up to 1000 pieces, hems, fringes, samples
  and `--fringe-in-waste`. About 1,800 had a width that fits perfectly or misses by 10^-30, and
  about 1,000 had a waste shorter than the fringes that come out of it.
- Odd text by hand: miswritten groups, 1001 pieces, a count past 2^64, losses at and near 100%, the
  largest `--repeat`, bytes that aren't UTF-8, a value given to `--fringe-in-waste`, repeated
  options, and a full or closed standard output. Each got a report or a refusal, as documented.
- The largest input. All twelve numbers at about 131,000 digits take under a second. The worst found
  is 1000 groups with losses of 131,000 nines: 14 s and 1.2 GB, for a report of 527 MB. No weaver
  has that.

### Gaps for the owner to decide
NOTES.md names all three, so they aren't bugs, but each can leave a weaver short. The examples are
the scarf in README.md: `--length 70 --waste 24 --fringe 6 --fringe-in-waste`.

1. **A fringe that's longer than the waste on its own side leaves the cloth short, with no warning.**
   Say that 4 of the 24 in is at the front, and the loom can't weave the last 20. The end has to be
   6.53 + 84.58 + 20 = 111.11 in, and the report says 108.58, as the ticket asks. A weaver who leaves
   a full fringe at the front, as README.md advises, finishes at 67.9 in and not 70. With
   `--fringe 12` it's 64.3 in. Adding what the front lacks (`--waste 26.53`) gives the right end.
   Should the front and the back be given separately, or should the report say how much each needs?
2. **Fringes that use all of the waste get the usual remark, and no warning.** Every `--waste` from
   0 to 13.06 gives an end of 97.64 in, which is just the piece and its two fringes. So the knots
   have to be tied in the fringes. The row says `(first and last from the waste)` even with
   `--waste 0`. Ordinary numbers reach this: with `--fringe 12`, two fringes are 26.1 in of a 24 in
   waste. Should the report say so, or refuse?
3. **Nothing is added for selvedges, and only the closing part of README.md says so.** The scarf's
   warp yarn is for exactly 184 ends. Two floating selvedges take another 6.04 yd, and there's no
   margin. Should the help say so?

## 2027-01-06, at 976f5fc, a second look: no bug found

### What was tried, on the built program
- The shape of the command line, in about 90 ways: `--name=value`, empty and forgotten values, `--`,
  shortened and misspelled options, an unquoted `12 1/2` or `60 + 28`, pasted dashes, `12½`, `1,000`,
  and `--repeat` as `010`, `0x10` or `8.0`. Each was read as documented or refused with exit code 2.
  Leaving out any required option names it.
- Runs compared with each other, with no model: 500 drawn cloths, in 7,500 runs. The order of the
  options doesn't matter, and splitting or shuffling the groups changes no total. More width, pieces,
  waste, hem, fringe, sample or loss never lowers a total. The same cloth in inches and in cm has the
  same ends and picks, and the same end and weft to within rounding. The owner's 22 cases all pass.
- A 50 KB report arrives whole through a slow pipe, blocking or not, and is the same with an empty
  environment or other locale settings. A file that's cut short partway gives exit code 1 and a message.
- Two roundings that NOTES.md names, and neither leaves a weaver short. The scarf's weft is 0.11 yd
  under its picks times the printed width, but covers the true width. Asking for the printed width of
  20.07 in, in place of 20, takes one more repeat.

### Gaps for the owner to decide
The tickets ask for both rules, so they aren't bugs. The three gaps above are still open. The examples
are the first command in README.md, with another `--length`.

1. **A second `--length` drops the pieces of the first, with no warning.** `--length 4x28 --length 60`
   is a natural way to ask for four towels and a runner. It plans only the runner: an end of 96.5 in
   and 772 yd of warp, where `--length 4x28+60` needs 231.86 in and 1854.88 yd. The only sign is that
   the towels have no row. The help doesn't say that the last one counts, and README.md says so only
   under "What's only tested". Should a second `--length` be refused, or should the help say so?
2. **The lengths to weave assume that take-up shows only once the cloth is off the loom.** They're
   lengths of warp, before take-up. But the help says that they're "measured on the loom", and also
   that take-up is "lost in weaving". A weaver whose cloth has taken up already when it's measured
   weaves each piece too long, and runs out of warp. With `--length 4x28+60`, the 207.86 in of warp
   for the pieces then makes at worst 187.07 in of cloth. Four towels measured to 33.84 in leave a
   runner that washes to 47.6 in, and not 60. That's worked out on paper from the report. Should the
   help say to measure under tension, and to count as take-up only what's lost after that?
