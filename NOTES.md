# Notes

## Open questions about the spec
None.

## Rules that must always hold
These hold for every call. Rules 5 to 7 are about the groups that aren't asides.
1. Phasing turns my points and never resizes them: each keeps its magnitude, within rounding.
2. Whatever is inside my solvent regions, I get the same phase, baseline, groups and counts.
3. Every peak that's picked is in some group's range. No point is integrated twice, and no solvent
   point is integrated at all.
4. An area is the sum of its range in the points that I get back, and those are my points, turned
   by the phase that I'm told, less the baseline.
5. I'm offered hydrogen counts only when every area is near its whole number: within 0.2 hydrogens
   with a total or a reference, and 0.1 with neither.
6. The counts add up to exactly the total that I supplied, and give a reference exactly the hydrogens
   that I said.
7. With neither a total nor a reference, the counts never add up to more than 60, traces included,
   and no group of at least 3% of the largest is counted as zero.
8. Every range that I mark comes back as one group of exactly those points.
9. An aside's area has no part in the scale or the counts.
10. Nothing is joined unless I ask, and then only satellites are. If there's none, asking changes
    nothing.
11. Neither marks nor joining ever change the phase, or the points that I get back or save.
12. A call that fails leaves my spectrum as it was.
13. No spectrum, however odd, makes a call abort my program or run forever.

## Other rules that a user would notice
These are the ones that neither SPEC.md nor README.md gives.

### Phase, baseline and solvent
- The search for the first-order angle prefers a gentle slope. With one group, the slope isn't
  determined and may be off. A phase that leaves some peaks inverted isn't refused.
- A hump that's as broad as the baseline's own wander, some 100 Hz, may be taken for baseline.
- The limit of 1e200 applies before each step, so an analysis also refuses a point that only exceeds
  it once it's corrected.
- Solvent regions may overlap, be empty and come in any order. Their points are rotated and lose the
  baseline like any others, but may hold anything, even NaN. One near the largest double may overflow.
- Only the eight widest regions have their tails subtracted. Those are fitted from the points outside,
  so they do affect the fit.
- A tail is only subtracted if it stands clear of the noise and of the product's own tails. So a weak
  line's may be left in, and that of a product's line that lies inside a region may be taken out.
- A region needn't be centered on its line, and may hold more than one. If they're strong, the line
  nearest each edge is found from the quiet stretch beside that edge, which has to span about 0.5% of
  the spectrum. Otherwise, or without such a stretch, the line is taken to be in the middle.

### Groups
- Only upright peaks make automatic groups. An inverted one isn't reported.
- The heights in README.md's limits on weak signals are taken after smoothing. A peak under 1/5,000
  of the tallest isn't picked either if a dip within some 120 Hz is over a quarter as deep as it's high.
- Lines within 20 Hz of each other are one group, which covers ordinary proton couplings.
- A peak that's under 2% of those on both sides of it doesn't join them. If their ranges don't
  reach it, the gap between those is a group of its own.
- An area has no factor for the points' spacing. It takes in about 98% of a sharp line, and less if
  its range meets another group, the solvent or an end of the spectrum.
- A group's center weighs the points from its first summit to its last, or its whole range if it's a
  mark with no peak. If those points are all zero, it's midway along them.

### Counts
- Without a reference, the groups that aren't asides get the counts that their areas alone would.
- Counts that fit are offered even if a group is broad or touches the solvent. Zero is a whole number,
  so a satellite or a speck of impurity needn't block them.
- A count is never nudged to meet the total. If the rounded counts miss it, none are offered.
- With neither a total nor a reference, the counts are the smallest that fit well, with at most 6 for
  the smallest group that isn't a trace. A trace that isn't near a whole number at that scale blocks
  all the counts, even if another scale would suit it. A negative area is a trace too, and can only
  count as zero.
- There's no scale, and there are no counts, if one hydrogen's area is too small for a double.
- A group misses the 0.2 if it's only near a negative number, or one that's too large for 64 bits. A
  sum that's too large for 64 bits isn't reported. The reference misses if rounding keeps it from its
  own hydrogens, which takes some 10^15 of them or an area near the smallest double.

### Marks
- Marks may come in any order. One is also refused if it's empty, is backward or gives under 1
  hydrogen. The first bad mark in my list is named, and of two that clash, that's the later one.
- A bad mark is reported after a bad total, spacing, region or raw point, and before anything's fitted.
- An automatic group that shares points with a mark loses them, and each piece that's left is a group
  only if it holds a picked peak's summit. A piece's center is that of all its peaks. A joined group
  is cut in the same way, so a mark on just the parent's lines leaves its satellites as groups again.
- A reference sets the scale even if there's a total, which then only checks the sum of the counts.
- An aside's amount is per mole of product, and not a share of the mixture, so it can pass 100 mol%.

### Satellites
- The 55 to 110 Hz are between the two groups' centers, with both ends included. Of equal parents, a
  satellite takes the earliest. It needs no twin.
- Satellites are judged before any group is joined or marked. So one that I set aside may be a parent
  or a satellite, and bear on how far its neighbor's range reaches. Rule 9 is about what follows.
- A joined group reaches the far end of each satellite, and of their own satellites. It touches the
  solvent if its new range does.
- The unrelated group that cuts off a satellite is any that doesn't end up in the same joined group.
  So two satellites that have each passed the other on the way from their parents both stay listed.
  One that stays still takes in those of its own satellites that it can reach. It isn't given to a
  smaller group that could also be its parent.

### The small caller
- A solvent region holds both of its ends. A point is exactly on an end if the file gives it that
  shift, even a rounded one.
- A mark's two shifts may come in either order. A point that's exactly on the end that comes later in
  the file is left out, and so is one where the mark just meets a solvent region.
