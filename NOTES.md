# Notes

## Open questions about the spec
README.md's "Where it does worse" has the figures for these.
1. Should counts without a total be withheld when the areas are doubtful, as when a group is broad
   or touches the solvent? Today they're offered whenever they fit, and a broad OH can make 3 and 4
   come out as 9 and 11. Withholding them would also lose many right answers.
2. Should a long run of exact zeros be ignored like a solvent region? Today it's taken as data.
3. Should a phase that leaves some peaks inverted be refused? Today the best one in range is returned,
   since some experiments do invert peaks.

## Rules that must always hold
1. Phasing turns my points and never resizes them: each keeps its magnitude, within rounding.
2. Whatever is inside my solvent regions, I get the same phase, baseline, groups and counts.
3. No point is integrated twice, and no solvent point is integrated at all.
4. I'm offered hydrogen counts only when every area is near its whole number: within 0.2 hydrogens
   with a total, and 0.1 without.
5. The counts add up to exactly the total that I supplied.
6. A call that fails leaves my spectrum as it was.
7. Without a total, I'm never offered counts that add up to more than 60, traces included.
8. Without a total, no group of at least 3% of the largest is counted as zero.
9. No spectrum, however odd, makes a call abort my program or run forever.
10. An area is the sum of its range in the points that I get back, and those are my points, turned
    by the phase that I'm told, less the baseline.
11. Every peak that's picked is in some group's range.

## Other rules that a user would notice
- Solvent regions may overlap, be empty and come in any order.
- Points in the solvent are rotated and lose the baseline like any others, but may hold anything,
  even NaN. One that's near the largest double may overflow.
- The phase is a zero-order and a first-order angle. The search for the second covers 720° each way,
  and prefers a gentle slope. With one group, the slope isn't determined and may be off.
- The limit of 1e200 applies before each step, so an analysis also refuses a point that only exceeds
  it once it's corrected.
- The baseline is subtracted from the real part alone. So a corrected point's magnitude does change.
- The tails that a solvent line leaves outside its region are subtracted with the baseline, for the
  eight widest regions. They're fitted from the points outside, so those do affect the fit.
- A region needn't be centered on its line, and may hold more than one. The line nearest each edge is
  found from the quiet stretch beside that edge, which has to span about 0.5% of the spectrum.
  Without one, the line is taken to be in the middle.
- A hump that's as broad as the baseline's own wander, some 100 Hz, may be taken for baseline.
- An area is a plain sum of points, with no factor for their spacing. It takes in about 98% of a
  sharp line, and less if its range meets another group, the solvent or an end of the spectrum.
- Lines within 20 Hz of each other are one group, which covers ordinary proton couplings. So the
  caller has to pass the spacing of its points in hertz.
- A peak that's under 2% of those on both sides of it doesn't join them. If their ranges don't
  reach it, the gap between those is a group of its own.
- If every point from a group's first summit to its last is zero, its center is midway between them.
- Only upright peaks make groups. An inverted one isn't reported.
- Zero is a whole number, so a satellite or a speck of impurity needn't block the counts.
- A count is never nudged to meet the total. If the rounded counts miss it, none are offered.
- Without a total, the counts are the smallest that fit well, with at most 6 for the smallest group
  that isn't a trace. The true counts may be a multiple of them.
- A trace that isn't near a whole number at the others' scale blocks all the counts, even if another
  scale would suit it. A negative area is a trace too, and can only count as zero.
