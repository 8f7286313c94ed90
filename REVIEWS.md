# Reviews

## 2027-01-08, at 8e224ce
Two bugs were found, and both give wrong counts with no warning. Neither is in the joining step.

The raw samples below are printed by this program, with each one's fields in place of the dots.
`report` is the small caller.
```c
#define FIRST_PPM 12.0
#define LAST_PPM 0.0
#include "demo/raw.h"
int main(void) { print_raw(&(Sample){.size = 32768, .sweep = 4800, .zero_order = 70, ...}); }
```

### Bug 1: a first-order error of 270° is missed, and 1 and 2 hydrogens are counted as 0 and 3
**Input.** A quintet of 1 H and a triplet of 2 H, at the survey's "noisy" level, where the quintet
is about 25 times as high as the noise. Run `report -f 400 -t 3`.
```c
.first_order = 270, .noise = 0.01, .count = 2,
.multiplets = {{hertz_at(8.6), 1.6, 4, 5, 1}, {hertz_at(4.4), 0.9, 6, 3, 2}}
```
**Right answer.** Both multiplets upright, as SPEC.md asks, and counts of 1, 2. NOTES.md says that the
search covers 720° each way, and README.md only warns of errors beyond that. The same sample gets 1, 2
with `.first_order = 180`, or with `.noise = 0.007`.

**What it did.** It reports a slope of 11°, leaves the quintet about 90° out of phase in the saved
spectrum, and offers `0 (0.06)` and `3 (2.94)`, although it was given the total. 13 of 20 noise seeds
do that. With `.first_order = 540`, all 20 leave the quintet out and offer one group of 3 H. The survey
only draws first-order errors of up to 120°.

### Bug 2: a tall aside hides a clear group of the product, and counts are offered without it
**Input.** A product of 2, 1 and 6 H, whose 1 H is an isopropyl septet, with a water line of 2,000 H
that's 720 Hz from it. Run `report -f 400 -r 1.1:1.3:6 -x 4.2:5.2`.
```c
.first_order = -45, .noise = 1e-4, .count = 4,
.multiplets = {{hertz_at(7.3), 1, 7, 2, 2}, {hertz_at(4.7), 1, 0, 1, 2000},
               {hertz_at(2.9), 1, 7, 7, 1}, {hertz_at(1.2), 1, 7, 2, 6}}
```
**Right answer.** Counts of 2, 1, 6, since an aside's area has no part in the counts (NOTES.md, rule
15). In the saved spectrum the septet is some 3,000 times as high as the noise, and sums to 1.01 H. The
program gives 2, 1, 6 if the water is 1,500 H, or is passed with `-s` instead.

**What it did.** It lists no group at 2.90 ppm, and offers 2, 6, with or without `-j`. Without the
reference it offers 1, 3. With `-t 9` in its place there are no counts, and the two sound groups are
blamed.

**A small case,** for `nmr_integrate_marked` with no total. There are 3,000 points 1 Hz apart, all zero
but for 1 at 500, 2 at 1,000, 3 at 1,500 and a line at 2,500, which has an aside on 2,400 to 2,599. If
that line is 4,000, the counts are 1, 2, 3. If it's 6,000, the first group is gone and they're 2, 3.

### For the owner to decide
These follow the rules as they're written, but could mislead a user. All were seen at 400 MHz or on
made-up points.
- **A large aside's satellites can be counted as product.** Take singlets of 2 H at 7.3 ppm and 3 H at
  2.3, and an impurity of 85 H at 5.0, all with satellites. `-r 2.1:2.5:3 -x 4.95:5.05 -j` offers
  2, 1, 1, 3. Without `-j` there are no counts, and `-x 4.75:5.25` gives 2, 3. README.md says to widen
  a reference, but not an aside.
- **With `-j`, an aside's area can decide whether there are counts,** as NOTES.md allows. On 3,000
  points 1 Hz apart, put a reference of 1 H and area 100 at 500, 2,772 at 1,500, 28 at 1,563, and an
  aside at 1,650. If the aside is 2,000, the counts are 1, 28. If it's 3,000, there are none.
- **A joined range takes in an inverted peak,** which is never listed. With 200 at 500, 298 at 1,000,
  -100 at 1,050 and 2 at 1,100, the marked step gives 2, 3, 0 and the joining step gives 1, 1.
- **A real hydrogen is joined even if the total is given,** as README.md warns. Singlets of 2, 1 and
  80 H at 4.00, 1.50 and 1.26 ppm get 2, 81 from `-t 83 -j`.
- **NOTES.md's open question can cost the counts.** With singlets of 1, 28 and 3 H at 3.00, 1.26 and
  1.00 ppm, two satellites pass each other and stay listed. So `-t 32 -j` reads 27.66, and has no counts.
- **A broad line's satellites aren't joined,** since its tails take their areas over 1.5%. Methyl
  stearate gets its counts if the chain's line is 5 Hz wide, but at 8 Hz it reads 26.75 with `-j`.
- **Without a total, an exact ratio can lose to a smaller one.** Areas of exactly 6 and 13 give 1, 2,
  and 6, 13 and 19 give 1, 2, 3.

### What else was tried, with no bug found
- README.md's example reports, which match.
- Joining, against the ticket's words written out in C, on 30,895 spectra that are full of ties and
  edge values, and in which no satellite is cut off. All agree.
- About 5,800 simulated molecules, with and without joining and a total. They had crowded, broad or
  Gaussian lines, a poor shim, a truncated or zero-filled decay, faded ends, offsets, rounded points or
  steep phases. With the total, only one got wrong counts, and it led to bug 1. Without it, up to 9% did,
  with Gaussian lines or much noise.
- The small caller on its own output, saving over its input, and on a full disk. Also on a file that's
  reversed, doubled, cut short, has CR LF or has no imaginary part.
- Areas that are NaN, infinite or negative, and a million points in 20 layouts, where no call took
  over 1.4 s.

No spectrum from a real instrument was at hand.
