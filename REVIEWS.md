# Reviews

## 2027-01-06, at 104f981: no bug found

### What was tried, on the built program
- 6,000 drawn command lines, against a separate model in exact fractions. Every report matched,
  byte for byte. They mixed the number forms, both units, up to 1000 pieces, hems, fringes, samples
  and `--fringe-in-waste`. About 1,800 had a width that fits perfectly or misses by 10^-30, and
  about 1,000 had a waste shorter than the fringes that come out of it.
- Odd text by hand: miswritten groups, 1001 pieces, a count past 2^64, losses at and near 100%, the
  largest `--repeat`, bytes that aren't UTF-8, a value given to `--fringe-in-waste`, repeated
  options, and a full or closed standard output. Each got a report or a refusal, as documented.
- The largest input. All twelve numbers at about 131,000 digits take under a second. The worst found
  is 1000 groups with losses of 131,000 nines: 14 s and 1.2 GB, for a report of 527 MB. No weaver
  has that.

### Gaps for the owner to decide
NOTES.md names all three, so they aren't bugs, but each can leave a weaver short. The examples are
the scarf in README.md: `--length 70 --waste 24 --fringe 6 --fringe-in-waste`.

1. **A fringe that's longer than the waste on its own side leaves the cloth short, with no warning.**
   Say that 4 of the 24 in is at the front, and the loom can't weave the last 20. The end has to be
   6.53 + 84.58 + 20 = 111.11 in, and the report says 108.58, as the ticket asks. A weaver who leaves
   a full fringe at the front, as README.md advises, finishes at 67.9 in and not 70. With
   `--fringe 12` it's 64.3 in. Adding what the front lacks (`--waste 26.53`) gives the right end.
   Should the front and the back be given separately, or should the report say how much each needs?
2. **Fringes that use all of the waste get the usual remark, and no warning.** Every `--waste` from
   0 to 13.06 gives an end of 97.64 in, which is just the piece and its two fringes. So the knots
   have to be tied in the fringes. The row says `(first and last from the waste)` even with
   `--waste 0`. Ordinary numbers reach this: with `--fringe 12`, two fringes are 26.1 in of a 24 in
   waste. Should the report say so, or refuse?
3. **Nothing is added for selvedges, and only the closing part of README.md says so.** The scarf's
   warp yarn is for exactly 184 ends. Two floating selvedges take another 6.04 yd, and there's no
   margin. Should the help say so?
