# Notes

## Open questions about the spec
None.

## Rules that must always hold
1. My cloth never comes out narrower than I asked for.
2. I get whole pattern repeats, and no more than I need. A perfect fit gains no extra repeat.
3. I don't run out of warp. There's enough to cut every end to the printed length. Whether I then go
   by the printed lengths, under full tension, or by the printed picks at the printed picks per
   unit, no piece, hem or fringe washes shorter than I asked for, and all of them, the sample and
   the waste fit on that end. Only the fringes that the report says are from the waste may share
   their warp with it. Unless their row warns that nothing is left for tying on, everything fits
   however my waste is split between the front and the back, so long as each side has what the row
   assumes.
4. I don't run out of weft. With a remark beside it or without, the printed weft yarn takes every
   pick of every piece, hem and sample across all of the ends.
5. The figures that I read are never less than what was worked out.
6. A number that makes no sense, such as a sett of 0 or a loss of 100%, is refused and not guessed
   at.
7. No piece that I put on the command line is left out of a report.
8. The weft total says that it assumes a balanced weave when, and only when, I didn't give the
   picks.
9. `--fringe-in-waste` never makes an end longer, and changes nothing in the report but the length
   of an end, the warp yarn and the remark on the fringe's row.
10. The fringe's row says that it leaves nothing for tying on when, and only when, a fringe comes
    from the waste and the end is just its pieces, hems, fringes and sample.

## Other rules
- A loss with no % sign is a plain fraction: `0.5` is 50%, and `10` is refused.
- Every group of `--length` has its own row, even if two are alike.
- The weft total comes from the exact width on the loom, which is what a pick crosses. So it can be
  a little under the picks times the width that's printed, which is rounded up.
- The finished width is printed rounded up, so it never looks narrower than was asked for. Asking
  for that printed width can take another repeat.
- A second `--length` is reported ahead of any other mistake, but `--help` still prints the help.
