# Notes

## Open questions about the spec
- **How near is "near a whole number"?** Taken as 0.2 hydrogens when a total is supplied. Without
  one it's 0.1, because a scale that's free to move fits by chance far more easily.
- **Is zero a whole number here?** Taken as yes, so that a satellite or a trace of impurity doesn't
  block the counts. Without a total, only a group under 1% of the largest may count as zero.
- **What makes lines one group?** Taken as lying within 20 Hz of each other, which covers ordinary
  proton couplings. So the caller has to pass the spacing of its points in hertz.

## Rules that must always hold
1. Phasing turns my points and never resizes them: each keeps its magnitude, within rounding.
2. Whatever is inside my solvent regions, I get the same phase, baseline, groups and counts.
3. No point is integrated twice, and no solvent point is integrated at all.
4. I'm offered hydrogen counts only when every area is near its whole number.
5. The counts add up to exactly the total that I supplied.
6. A call that fails leaves my spectrum as it was.
