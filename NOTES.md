# Notes

## Open questions about the spec
- **How closely is the weft packed?** The weft total depends on it, and the spec's inputs leave it
  out. The program assumes a balanced weave, with as many picks (weft rows) per unit as the sett.
  `--picks` says otherwise, and the report always shows which was used. A weft-faced rug at a
  sett of 4 and 30 picks gets under a seventh of its weft if that's left out. Should it be required?
- **Over what length are the picks counted?** The program counts them over the warp that gets woven,
  before take-up and shrinkage, as the sett counts ends before either loss. Counting them after
  take-up would give less weft, so this is the reading that can't leave the weaver short.
- **Should the warp total come from an end's printed length, or its exact one?** The weaver cuts each
  end to the length that's printed, which is rounded up to a hundredth, so the program multiplies
  that. The exact length would save up to a hundredth of an inch or cm for each end, 0.04 yd in the
  README's example, but would leave the last end short.
- **Should the finished width be rounded up?** It is, so that it never looks narrower than was asked
  for. But the README's 20.07 in is really 20.064, and asking for 20.07 takes another repeat.
  Rounding down would mend that, and show a perfect fit of 13 1/3 as 13.33.

## Rules that must always hold
1. My cloth never comes out narrower than I asked for.
2. I get whole pattern repeats, and no more than I need. A perfect fit gains no extra repeat.
3. I don't run out of warp: there's enough to cut every end to the printed length, and that gives my
   full finished length, after the waste and both losses.
4. I don't run out of weft: there's enough to cross all of those ends, for the full length.
5. The figures that I read are never less than what was worked out.
6. A number that makes no sense, such as a sett of 0 or a loss of 100%, is refused and not guessed at.
7. If I weave the printed number of picks at the printed picks per unit, my cloth is never shorter
   than I asked for.

## Other rules
- Shrinkage is a share of what's left after take-up, so two losses of 10% leave 81%.
- The warp's losses shorten the cloth, and the weft's losses narrow it.
- The waste is added once to each end, and neither loss applies to it.
- A pick is as long as the warp is wide on the loom. A part of a pick counts as a whole one.
- Nothing is added for selvedges, hems, fringe or samples.
- The weft total comes from the exact width on the loom, which is what a pick crosses. So it can be
  a little under the picks times the width that's printed, which is rounded up.
- A loss with no % sign is a plain fraction: `0.5` is 50%, and `10` is refused.
- If an option is given twice, the last one counts.
