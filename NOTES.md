# Notes

## Open questions about the spec
None.

## Rules that must always hold
1. My cloth never comes out narrower than I asked for.
2. I get whole pattern repeats, and no more than I need. A perfect fit gains no extra repeat.
3. I don't run out of warp: there's enough to cut every end to the printed length, and that gives my
   full finished length, after the waste and both losses.
4. I don't run out of weft: with a remark beside it or without, the printed weft yarn takes every
   pick across all of those ends, for the full length.
5. The figures that I read are never less than what was worked out.
6. A number that makes no sense, such as a sett of 0 or a loss of 100%, is refused and not guessed at.
7. If I weave the printed number of picks at the printed picks per unit, my cloth is never shorter
   than I asked for.
8. The weft total says that it assumes a balanced weave when, and only when, I didn't give the picks.
9. Whether I go by the printed lengths, under full tension, or the printed picks, no piece, hem or
   fringe washes shorter than I asked for.
10. Either way, all of them, the sample and the waste fit on an end of the printed length. Only the
    fringes that the report says are from the waste may share their warp with it.
11. The printed weft yarn takes every pick of every piece, hem and sample across all of the ends.
12. `--fringe-in-waste` changes nothing in the report but the length of an end, the warp yarn and the
    remark on the fringe's row.
13. `--fringe-in-waste` never makes an end longer.
14. No piece that I put on the command line is left out of a report.
15. The fringe's row says that it leaves nothing for tying on when, and only when, a fringe comes from
    the waste and the end is just its pieces, hems, fringes and sample.
16. Without that warning, everything fits on an end however my waste is split between the front and
    the back, so long as each side has what the fringe's row says that it assumes.

## Other rules
- Shrinkage is a share of what's left after take-up, so two losses of 10% leave 81%.
- The warp's losses shorten the cloth, and the weft's losses narrow it.
- The waste is added once to each end, and neither loss applies to it.
- The warp total comes from the printed length of an end, since that's what the weaver cuts.
- Picks are counted over the warp that gets woven, before take-up and shrinkage.
- A pick is as long as the warp is wide on the loom. A part of a pick counts as a whole one.
- The sample, each hem and each piece separately get the fewest whole picks that reach their length.
  Such a part's printed length is the warp that those picks fill, rounded up to a hundredth.
- A fringe's printed length is the fewest hundredths that give it after washing.
- An end is the waste and the printed length of every part, as often as it occurs, rounded up to a
  hundredth. That holds for one plain piece too. The weft picks are the total over all parts.
- `--fringe-in-waste` takes the first and the last fringe off that length, as they're printed, or
  only the last if there's a sample above 0. It never takes off more than the waste, rounded up to a
  hundredth. With no fringe, it changes nothing.
- Every group of `--length` has its own row, even if two are alike. A sample, fringe or hem of 0 has
  no row.
- The weft total comes from the exact width on the loom, which is what a pick crosses. So it can be
  a little under the picks times the width that's printed, which is rounded up.
- The finished width is printed rounded up, so it never looks narrower than was asked for. Asking
  for that printed width can take another repeat.
- A loss with no % sign is a plain fraction: `0.5` is 50%, and `10` is refused.
- A second `--length` is reported ahead of any other mistake, but `--help` still prints the help.
