# Notes

## Open questions about the spec
None.

## Rules that must always hold
These hold with or without marks or joining. Rules 4, 5, 7 and 8 are about the groups that aren't
asides.
1. Phasing turns my points and never resizes them: each keeps its magnitude, within rounding.
2. Whatever is inside my solvent regions, I get the same phase, baseline, groups and counts.
3. No point is integrated twice, and no solvent point is integrated at all.
4. I'm offered hydrogen counts only when every area is near its whole number: within 0.2 hydrogens
   with a total or a reference, and 0.1 with neither.
5. The counts add up to exactly the total that I supplied.
6. A call that fails leaves my spectrum as it was.
7. With neither a total nor a reference, I'm never offered counts that add up to more than 60,
   traces included.
8. With neither, no group of at least 3% of the largest is counted as zero.
9. No spectrum, however odd, makes a call abort my program or run forever.
10. An area is the sum of its range in the points that I get back, and those are my points, turned
    by the phase that I'm told, less the baseline.
11. Every peak that's picked is in some group's range.
12. Every range that I mark comes back as one group of exactly those points.
13. Marks never change the phase or the points that I get back.
14. With a reference, any counts that I'm offered give it exactly the hydrogens that I said.
15. An aside's area has no part in the scale or the counts.
16. Nothing is joined unless I ask, and then only satellites are.
17. If my spectrum has no satellite, asking to join them changes nothing.
18. Joining never changes the phase or the corrected spectrum that I save.

## Other rules that a user would notice
- Solvent regions may overlap, be empty and come in any order.
- Points in the solvent are rotated and lose the baseline like any others, but may hold anything,
  even NaN. One that's near the largest double may overflow.
- The phase is a zero-order and a first-order angle. The search for the second covers 720° each way,
  and prefers a gentle slope. With one group, the slope isn't determined and may be off. With two,
  it's the gentlest that leaves both upright.
- The limit of 1e200 applies before each step, so an analysis also refuses a point that only exceeds
  it once it's corrected.
- The baseline is subtracted from the real part alone. So a corrected point's magnitude does change.
- The tails that a solvent line leaves outside its region are subtracted with the baseline, for the
  eight widest regions. They're fitted from the points outside, so those do affect the fit.
- A tail is only subtracted if it stands clear of the noise and of the product's own tails. So a weak
  line's may be left in, and that of a product's line that lies inside a region may be taken out.
- A region needn't be centered on its line, and may hold more than one. If they're strong, the line
  nearest each edge is found from the quiet stretch beside that edge, which has to span about 0.5% of
  the spectrum. Otherwise, or without such a stretch, the line is taken to be in the middle.
- An aside's tail is never subtracted from other groups.
- A hump that's as broad as the baseline's own wander, some 100 Hz, may be taken for baseline.
- An area is a plain sum of points, with no factor for their spacing. It takes in about 98% of a
  sharp line, and less if its range meets another group, the solvent or an end of the spectrum.
- Lines within 20 Hz of each other are one group, which covers ordinary proton couplings. So the
  caller has to pass the spacing of its points in hertz.
- A peak under 1/5,000 of the tallest is faint. It's picked only if it's at most 40 Hz wide and 16
  times as high as the noise. Within some 120 Hz, no point may be over 100 times as high, and no dip
  over a quarter as deep. Nothing under 1/200,000 is picked. These heights are taken after smoothing.
- Those limits are judged where the peak is, so it doesn't matter which side of a taller line it's on.
- A peak that's under 2% of those on both sides of it doesn't join them. If their ranges don't
  reach it, the gap between those is a group of its own.
- If every point from a group's first summit to its last is zero, its center is midway between them.
- Only upright peaks make automatic groups. An inverted one isn't reported, and a phase that leaves
  some peaks inverted isn't refused.
- Exact zeros are data, however long their run.
- Counts that fit are offered even if a group is broad or touches the solvent.
- Zero is a whole number, so a satellite or a speck of impurity needn't block the counts.
- A count is never nudged to meet the total. If the rounded counts miss it, none are offered.
- With neither a total nor a reference, the counts are the smallest that fit well, with at most 6 for
  the smallest group that isn't a trace. The true counts may be a multiple of them.
- A trace that isn't near a whole number at the others' scale blocks all the counts, even if another
  scale would suit it. A negative area is a trace too, and can only count as zero.
- Marks may come in any order and meet end to end. One is refused if it's empty, is backward, leaves
  the spectrum, holds a solvent point, gives under 1 hydrogen, overlaps another or is a second
  reference. The first such mark in my list is named, and of two that clash, that's the later one.
- A bad mark is reported after a bad total, spacing, region or raw point, and before anything's fitted.
- An automatic group that shares no point with a mark stays as it is. Any other loses the marked
  points, and each piece that's left is a group only if it holds a picked peak's summit.
- A marked group with no peak has its center of mass taken over its whole range.
- A reference sets the scale even if there's a total, which then only checks the sum of the counts.
- If the area that would set the scale isn't above zero, there's no scale and there are no counts.
  Nor are there if its share for one hydrogen is too small for a double.
- A group misses the 0.2 if it's only near a negative number, or one that's too large for 64 bits. A
  sum that's too large for 64 bits isn't reported. The reference misses if rounding keeps it from its
  own hydrogens, which takes some 10^15 of them or an area near the smallest double.
- An aside's amount is per mole of product, and not a share of the mixture, so it can pass 100 mol%.
- The small caller's solvent regions hold both of their ends. A point is exactly on an end if the
  file gives it that shift, even a rounded one.
- The small caller takes a mark's two shifts in either order. A point that's exactly on the end that
  comes later in the file is left out, and so is one where the mark just meets a solvent region.
- An automatic group is a satellite of another, its parent, if its area is above zero and at most
  1.5% of the parent's, and their centers are 55 to 110 Hz apart, both ends included. Of several
  parents it takes the largest, and of equal ones the earliest. It needs no twin.
- Satellites are judged before any group is joined or marked. So one that I set aside may be a parent
  or a satellite, and bear on how far its neighbor's range reaches. Rule 15 is about what follows.
- A joined group reaches the far end of each satellite, and of their own satellites. Its area takes in
  the points between them, its center stays, and it touches the solvent if its new range does.
- A satellite is joined unless solvent, or a group that doesn't end up in the same joined group, lies
  between it and its parent. So two that have each passed the other on the way from their parents both
  stay listed. One that stays still takes in those of its own satellites that it can reach. It isn't
  given to a smaller group that could also be its parent.
- Marks cut a joined group like any other. So a mark on just the parent's own lines leaves its
  satellites as groups again, and a piece's center is that of all its peaks.
