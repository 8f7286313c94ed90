# Reviews
Bugs 1 to 6 have since been mended.

## 2027-01-08, at 8e224ce
Two bugs were found, and both give wrong counts with no warning. Neither is in the joining step.

The raw samples below are printed by this program, with each one's fields in place of the dots.
`report` is the small caller.
```c
#define FIRST_PPM 12.0
#define LAST_PPM 0.0
#include "demo/raw.h"
int main(void) { print_raw(&(Sample){.size = 32768, .sweep = 4800, .zero_order = 70, ...}); }
```

### Bug 1: a first-order error of 270° is missed, and 1 and 2 hydrogens are counted as 0 and 3
**Input.** A quintet of 1 H and a triplet of 2 H, at the survey's "noisy" level, where the quintet
is about 25 times as high as the noise. Run `report -f 400 -t 3`.
```c
.first_order = 270, .noise = 0.01, .count = 2,
.multiplets = {{hertz_at(8.6), 1.6, 4, 5, 1}, {hertz_at(4.4), 0.9, 6, 3, 2}}
```
**Right answer.** Both multiplets upright, as SPEC.md asks, and counts of 1, 2. NOTES.md says that the
search covers 720° each way, and README.md only warns of errors beyond that. The same sample gets 1, 2
with `.first_order = 180`, or with `.noise = 0.007`.

**What it did.** It reports a slope of 11°, leaves the quintet about 90° out of phase in the saved
spectrum, and offers `0 (0.06)` and `3 (2.94)`, although it was given the total. 13 of 20 noise seeds
do that. With `.first_order = 540`, all 20 leave the quintet out and offer one group of 3 H. The survey
only draws first-order errors of up to 120°.

### Bug 2: a tall aside hides a clear group of the product, and counts are offered without it
**Input.** A product of 2, 1 and 6 H, whose 1 H is an isopropyl septet, with a water line of 2,000 H
that's 720 Hz from it. Run `report -f 400 -r 1.1:1.3:6 -x 4.2:5.2`.
```c
.first_order = -45, .noise = 1e-4, .count = 4,
.multiplets = {{hertz_at(7.3), 1, 7, 2, 2}, {hertz_at(4.7), 1, 0, 1, 2000},
               {hertz_at(2.9), 1, 7, 7, 1}, {hertz_at(1.2), 1, 7, 2, 6}}
```
**Right answer.** Counts of 2, 1, 6, since an aside's area has no part in the counts (NOTES.md, rule
15). In the saved spectrum the septet is some 3,000 times as high as the noise, and sums to 1.01 H. The
program gives 2, 1, 6 if the water is 1,500 H, or is passed with `-s` instead.

**What it did.** It lists no group at 2.90 ppm, and offers 2, 6, with or without `-j`. Without the
reference it offers 1, 3. With `-t 9` in its place there are no counts, and the two sound groups are
blamed.

**A small case,** for `nmr_integrate_marked` with no total. There are 3,000 points 1 Hz apart, all zero
but for 1 at 500, 2 at 1,000, 3 at 1,500 and a line at 2,500, which has an aside on 2,400 to 2,599. If
that line is 4,000, the counts are 1, 2, 3. If it's 6,000, the first group is gone and they're 2, 3.

### For the owner to decide
These follow the rules as they're written, but could mislead a user. All were seen at 400 MHz or on
made-up points.
- **A large aside's satellites can be counted as product.** Take singlets of 2 H at 7.3 ppm and 3 H at
  2.3, and an impurity of 85 H at 5.0, all with satellites. `-r 2.1:2.5:3 -x 4.95:5.05 -j` offers
  2, 1, 1, 3. Without `-j` there are no counts, and `-x 4.75:5.25` gives 2, 3. README.md says to widen
  a reference, but not an aside.
- **With `-j`, an aside's area can decide whether there are counts,** as NOTES.md allows. On 3,000
  points 1 Hz apart, put a reference of 1 H and area 100 at 500, 2,772 at 1,500, 28 at 1,563, and an
  aside at 1,650. If the aside is 2,000, the counts are 1, 28. If it's 3,000, there are none.
- **A joined range takes in an inverted peak,** which is never listed. With 200 at 500, 298 at 1,000,
  -100 at 1,050 and 2 at 1,100, the marked step gives 2, 3, 0 and the joining step gives 1, 1.
- **A real hydrogen is joined even if the total is given,** as README.md warns. Singlets of 2, 1 and
  80 H at 4.00, 1.50 and 1.26 ppm get 2, 81 from `-t 83 -j`.
- **NOTES.md's open question can cost the counts.** With singlets of 1, 28 and 3 H at 3.00, 1.26 and
  1.00 ppm, two satellites pass each other and stay listed. So `-t 32 -j` reads 27.66, and has no counts.
- **A broad line's satellites aren't joined,** since its tails take their areas over 1.5%. Methyl
  stearate gets its counts if the chain's line is 5 Hz wide, but at 8 Hz it reads 26.75 with `-j`.
- **Without a total, an exact ratio can lose to a smaller one.** Areas of exactly 6 and 13 give 1, 2,
  and 6, 13 and 19 give 1, 2, 3.

### What else was tried, with no bug found
- README.md's example reports, which match.
- Joining, against the ticket's words written out in C, on 30,895 spectra that are full of ties and
  edge values, and in which no satellite is cut off. All agree.
- About 5,800 simulated molecules, with and without joining and a total. They had crowded, broad or
  Gaussian lines, a poor shim, a truncated or zero-filled decay, faded ends, offsets, rounded points or
  steep phases. With the total, only one got wrong counts, and it led to bug 1. Without it, up to 9% did,
  with Gaussian lines or much noise.
- The small caller on its own output, saving over its input, and on a full disk. Also on a file that's
  reversed, doubled, cut short, has CR LF or has no imaginary part.
- Areas that are NaN, infinite or negative, and a million points in 20 layouts, where no call took
  over 1.4 s.

No spectrum from a real instrument was at hand.

## 2027-01-08, a second look, at 57b8a72
Four more bugs were found. Three give wrong counts with no warning, and one refuses a good file.
Bugs 1 and 2 are still open. The samples are printed by the program above, unless another axis is given.

### Bug 3: pivalic acid's broad line is left 84° out of phase, and is counted as 0 hydrogens
This looks like bug 1, but it happens at the survey's usual noise and with a modest slope.

**Input.** Pivalic acid, whose COOH is 8 Hz wide and over 100 times as high as the noise. Set
`FIRST_PPM` to 14.0, `LAST_PPM` to -2.0 and `.sweep` to 6400. Run `report -f 400 -t 10`.
```c
.first_order = 140, .noise = 1e-3, .count = 2,
.multiplets = {{hertz_at(11.5), 8, 0, 1, 1}, {hertz_at(1.23), 1, 0, 1, 9}}
```
**Right answer.** Both lines upright, as SPEC.md asks, and counts of 1, 9. The program gives those if
the line is 5 Hz wide, or with `.first_order = 90`. README.md warns of a broad OH with one other
multiplet, but only of its area, and says that a total nearly always means right counts or none.

**What it did.** It reports a slope of 10°, and offers `0 (0.03)` and `10 (9.97)`. 17 of 20 noise seeds
give 0, 10. With `.first_order = 120` the phase is wrong too: there are no counts with the total, and
without it they're 1, 28. Of 400 random molecules of one multiplet and an 8 Hz line, under the
survey's usual settings, 39 were phased over 10° wrong. With three or more multiplets, none was.

### Bug 4: with a tall aside, a group that's marked by hand gets a negative area and a count of 0
Unlike bug 2, this is in the saved spectrum, so marking the group doesn't get it back.

**Input.** A product of 1, 2 and 6 H, whose 1 H is an NH that's 8 Hz wide. It's 1,720 Hz from water of
3,000 H. Run `report -f 400 -r 1.1:1.3:6 -g 8.7:9.3 -x 4.2:5.2`.
```c
.first_order = 60, .noise = 1e-3, .count = 4,
.multiplets = {{hertz_at(9.0), 8, 0, 1, 1}, {hertz_at(7.3), 2, 7, 3, 2},
               {hertz_at(4.7), 1, 0, 1, 3000}, {hertz_at(1.2), 1, 7, 2, 6}}
```
**Right answer.** A slope of 60°, a level baseline under the NH, and counts of 1, 2, 6. The program
gives those counts with water of 2,000 H, or with `-s` in place of `-x`. README.md says that an aside's
peaks bear on the phase and the baseline, but a clear line over 100 times the noise isn't 0 hydrogens.

**What it did.** It reports a slope of 10°, and offers 0, 2, 6, on all 20 seeds. The NH reads
`0 (-0.11)`, though it still stands in the saved spectrum, on a baseline that's sunk below zero.

### Bug 5: strong water that's passed as solvent turns the phase of a multiplet near it
**Input.** A quartet of 1 H and a doublet of 3 H. Water of 10,000 H is in the middle of its region,
whose edge is 60 Hz from the quartet. Run `report -f 400 -s 4.7:4.9`.
```c
.first_order = -45, .noise = 1e-3, .water_hertz = hertz_at(4.8), .water_hydrogens = 10000, .count = 2,
.multiplets = {{hertz_at(5.05), 1.3, 3.5, 4, 1}, {hertz_at(1.4), 1.3, 7, 2, 3}}
```
**Right answer.** A slope of -45° and counts of 1, 3, which all 20 seeds get with water of 3,000 H.
README.md says that with water of 10,000 H, nine molecules in ten are phased to within 1° if they keep
about 60 Hz from its region. It gives no width for the region. The survey's is twice as wide as this.

**What it did.** It reports a slope of -128°, which leaves the quartet 25° out, and offers 2, 5. No
group touches the solvent. 15 of 20 seeds get wrong counts, such as 1, 7 or 3, 14, and in only 4 of those
does a group touch the solvent. With `-t 4`, 9 of 20 get no counts, and the rest get the right ones.

### Bug 6: `-s` can leave out the point that's exactly on its end, and then refuse the file
**Input.** A spectrum whose solvent is blanked with NaN from 4.65 to 4.85 ppm.
```sh
awk 'BEGIN { for (p = 10000; p >= 0; p--) { x = (p - 1200) / 2; y = 300 / (1 + x * x)
  print p / 1000, (p >= 4650 && p <= 4850 ? "nan nan" : y " " (-x * y)) } }' | report -f 400 -s 4.65:4.85
```
**Right answer.** One group at 1.20 ppm, as `-s 4.6499:4.85` gives. demo/report.c says that a region
holds both of its ends, and NOTES.md lets the solvent hold NaN. The same file blanked from 4.6 to 4.8
works with `-s 4.6:4.8`.

**What it did.** It fails with "a point outside the solvent is huge, or isn't a number". So did 4 of 20
such regions with round ends.

### For the owner to decide
- **A marked group's center isn't its center of mass,** though nmr.h calls it that. For a singlet of 2 H
  at 8.10 ppm and a triplet of 2 H at 7.30, `-g 7.2:8.2` reports 7.60, and not 7.70.
- **A file that has lost a few rows is read without warning,** as the limit of 0.01 ppm allows. Drop the
  27 rows between 2.045 and 2.055 ppm from README.md's first example, and leave out `-t`. The counts
  are then 18, 4, 27.
- **A solvent region that's wholly outside the spectrum is ignored,** though such a mark is refused. With
  `-s 72:73` for `-s 7.2:7.3` in that example and no total, the chloroform is counted as 1 H.
- **A spike of one point can turn the phase.** With one in the middle, 0.3 times as high as a singlet of
  1 H, 2 of 100 molecules were phased about 15° wrong. Both had just two multiplets, and kept their counts.

### What else was tried, with no other bug found
- Over 30,000 simulated molecules, given their total. They had sweeps of 250 Hz to 100 kHz, a far-off
  hydride, sizes that aren't powers of two, a crop with the solvent just outside it, or solvent at
  either end. Others had a true delay before the decay, line broadening, resolution enhancement,
  eightfold zero filling, the other sign of the imaginary part, single precision or a scale of 1e-300.
  Besides cases like those above, the only wrong counts came from a multiplet that runs off the
  spectrum's end, a huge spike, or an OH of 15 Hz or more, which README.md warns of.
- Eight threads calling at once, on stacks of 128 KB, which all got the same points. Valgrind found no
  leak or bad access in the marked analysis, and nmr.h compiles and links as C++.
- Mixtures of up to 400 separate lines, which took at most 0.3 s.
- A reference on bare noise in nine places, which never got counts.

README.md's list of what's proved wasn't checked again. No spectrum from a real instrument was at hand.
