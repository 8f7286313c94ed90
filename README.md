# nmr
Synthetic chemists identify a product from its proton magnetic resonance spectrum, whose peak areas
are proportional to numbers of hydrogens. But raw peaks arrive lopsided, on a wandering baseline. A
lab's C program calls this library to correct the phase and the baseline in place, integrate the peak
groups and propose whole-number hydrogen counts.

It has only been tried on simulated spectra, so read [Limits](#limits) before you trust a count.

## Try it
This builds the library and its small caller, and reports on simulated ethyl acetate in wet chloroform.
The options give a frequency of 400 MHz, two solvent regions in ppm and a total of 8 hydrogens.
```sh
stet release nmr.stet --lib c -o out
cc -O2 -Iout demo/report.c out/libnmr.a -pthread -lm -o out/report
cc -O2 demo/ethyl_acetate.c -lm -o out/ethyl_acetate
out/ethyl_acetate | out/report -f 400 -s 7.2:7.3 -s 1.5:1.62 -t 8
```
```text
phase: 69 degrees at the first point, and -44 more across the spectrum
    ppm    from      to       area  hydrogens
   4.12    4.19    4.05   3.25e+04  2 (2.01)
   2.05    2.09    2.01   4.82e+04  3 (2.98)
   1.26    1.32    1.20   4.86e+04  3 (3.01)
```
For your own data, give it evenly spaced lines of `ppm real imaginary`. The total is optional, and
leaves out hydrogens under the solvent. There are five more options, of which the first three are *marks*.

| Option | What it does |
|-|-|
| `-g PPM:PPM` | It marks a group of the product, to split, join or add to the automatic groups. |
| `-r PPM:PPM:H` | It marks the one *reference*, a group of H hydrogens that sets the scale. |
| `-x PPM:PPM[:H]` | It marks an *aside*, such as an impurity, which is integrated but is left out of the counts and the total. Given its hydrogens, you get its mol% of the product. |
| `-j` | It joins carbon-13 satellites to their groups. Otherwise they're listed as 0 hydrogens, and hold about 1% of a signal's area, which can cost a large group its count. |
| `-o FILE` | It saves the corrected spectrum. |

Marks may meet end to end, but can't overlap, hold solvent or leave the spectrum. With a total or a
reference, you also get unrounded hydrogens, amounts and the reason for having no counts.

A satellite is a group with a positive area of at most 1.5% of another's, 55 to 110 Hz away. It joins
the largest such parent, before any marks apply.

The first report below counts caffeine beside 20 mol% of ethyl acetate. In the second, `-j` turns
nine rows into three.
```sh
cc -O2 demo/caffeine.c -lm -o out/caffeine
out/caffeine | out/report -f 400 -r 3.36:3.46:3 -x 4.06:4.18 -x 2.00:2.10:3 -x 1.20:1.32
cc -O2 demo/dry_ethyl_acetate.c -lm -o out/dry_ethyl_acetate
out/dry_ethyl_acetate | out/report -f 400 -t 8 -j
```

## Call it from C
```c
#include <stdio.h>
#include "nmr.h"

void print_counts(nmr_Point *points, size_t size, double hertz_per_point) {
  nmr_Region water = {.start = 9000, .end = 9400};  // Points 9000 to 9399.
  nmr_IntOrNone total = {.is_some = true, .value = 8};
  nmr_AnalysisOrProblem result = nmr_analyze(
      (nmr_MutablePointSlice){points, size}, (nmr_RegionSlice){&water, 1}, hertz_per_point, total);
  if (result.kind != nmr_AnalysisOrProblem_ok) return;  // result.failed says why.

  for (size_t i = 0; result.ok.hydrogens.is_some && i < result.ok.groups.size; i++) {
    printf("%d H at point %.0f\n", (int)result.ok.hydrogens.value.counts.data[i],
           result.ok.groups.data[i].center);
  }
  nmr_drop_Analysis(&result.ok);
}
```
The single steps are `nmr_correct_phase`, `nmr_correct_baseline`, `nmr_integrate` and
`nmr_propose_hydrogens`. For marks, call `nmr_analyze_marked`. On a corrected spectrum, call
`nmr_integrate_marked`, or `nmr_integrate_joined` to join satellites too. The built `nmr.h` describes
each call, demo/report.c shows marks and joining, and NOTES.md has the finer rules.

## Limits
**Supply the total if you know it.** Areas that are off then nearly always give right counts or none.

### Input
- The spacing has to be positive and finite, and regions have to run forward inside the spectrum.
  Both parts of each point outside the solvent have to be numbers within 1e200 of zero. A total has
  to be at least 1.
- Pass any stretch that you've blanked with zeros as solvent, or noise is taken for peaks.
- The small caller refuses a shift that's over 0.01 ppm out of step. So it reads a file that has lost
  under 0.01 ppm of rows without warning, which can spoil the counts. It ignores an `-s` that's wholly
  outside the spectrum.
- 32,768 points take about 0.03 s. A million take about 1 s and 100 MB, or 3 s if they're packed with
  lines, and a mark on each adds about 150 MB. Running out of memory aborts the process, unless the
  call is inside `nmr_TRY`.

### Phase and baseline
- Take out a digital filter's delay first. A first-order error of over 720° gets a wrong phase, with
  no warning.
- Two signals can't always settle the first-order angle. You get the gentlest slope that leaves both
  upright, which may not be the instrument's.
- With only two or three signals, one may be left over 5° out if the shim is poor, if it's crowded and
  lopsided, or if it's over 15 Hz wide or runs into another broad line.
- A baseline that rises and falls over about 8 times across the spectrum is taken for peaks.

### Weak and broad signals
A signal that's clear of the noise and of other lines is kept down to 1/50,000 of the height of the
tallest line outside the solvent, on either side of it and even if that's an aside. Counts may be
offered without a signal that's missed.
- Nothing under about 1/200,000 of the tallest line is picked.
- A peak under 1/5,000 of it isn't picked if it's over 40 Hz wide, under 16 times the noise, under 1%
  of a line within 120 Hz, or lower than the tail that it sits on.
- A broad OH that overlaps a sharp group can lose half of its area. Mark one that stands alone as an
  aside.

### Beside a solvent region
A region that hides nothing, or a line no larger than your product's own, costs little more than the
signal inside it, even in a crowded stretch. With multiplets 10 Hz or more from its edges, areas move
by under 0.1 hydrogens, plus 2% of the hidden line's. Of 2,000 drawn molecules, 7 missed that, and
none by twice as much.
- That was measured on sharp multiplets of up to 9 H, and a large, broad signal can lose more. With
  methyl stearate's chain 8 Hz wide and its quintet at 1.66 ppm, the chain's 28 H reads about 27.0 with
  `-j` and the methoxy as reference, and about 26.5 with `-s 1.52:1.60` too.
- A strong solvent's tails are subtracted, but among crowded multiplets they may be misjudged. Menthol
  with `-s 1.52:1.60 -t 20` gets its counts on nine draws in ten with water of 100 H, and on half with
  10,000 H.
- A line that's right on a region's edge may be taken for solvent, and lose its outer part too. One
  such molecule in ten has an area out by over 0.1 H, and a few by over 1 H.
- So may the flank of an OH of 15 to 40 Hz, within 200 Hz of a region in a crowded stretch. That costs
  one molecule in six over 0.1 H in some area.
- A trace near a region can read a little below zero.
- If a group touches the solvent, try another width for that region, and center it on its line.

### Marks and satellites
- A marked group's center can be off its center of mass. Over a singlet at 8.10 ppm and a triplet at
  7.30 of 2 H each, it's 7.60 and not 7.70.
- Make an aside wide enough to hold its satellites, up to 110 Hz from its lines, or they may be counted
  as product. With `-j`, do the same for a reference, or the other groups read 1 to 2% high.
- An aside's tail isn't subtracted, so pass a tall line as solvent. A line of H hydrogens that's W Hz
  wide adds about H × W × R / (6 × D²) to a range of R Hz that's D Hz away. For a septet 720 Hz from
  1 Hz water of 15,000 H, that's 0.3, which costs you the counts, and more can give wrong ones.
- A speck of impurity in a satellite's place is joined too, unless it's an aside. So is one hydrogen
  of your product beside 67 or more, unless you mark it with `-g`.
- A satellite stays listed if solvent or an unrelated group lies between it and its parent.
- A broad line's satellites may not be joined, since its tail takes them over 1.5%.

### Without a total or a reference
- A group under 3% of the largest is a *trace*. It has no part in choosing the scale, and only a trace
  may count as zero, so areas of 1 and 34 give 0 and 1.
- If the counts that fit best add up to more than 60, traces included, you get the groups but no
  counts. Asides have no part in this limit or the last.
- At best, you get the true counts in lowest terms, such as 1 and 3 for 2 and 6. Even an exact ratio
  can lose to a smaller one, so areas of 6 and 13 give 1 and 2.
- Wrong counts are common in these cases, which were measured once and which no test keeps.

| Case | Wrong counts |
|-|-|
| An OH that's 15 Hz wide, with just one other multiplet | 10% |
| An OH that's 30 Hz wide, which loses about 15% of its area | 13% |
| An OH that's 60 Hz wide, which loses about 25% | 55% |
| Lines that are all over 40 Hz wide, or only 256 points | 50% |
| Lines that are under a point wide | 25% |
| Multiplets 15 Hz from both edges of a 40 Hz region that hides up to 3 H | None of 2,000 |
| The same, with water of 100 H | 0.3% |
| The same, with water of 10,000 H | 2% |
| The same, with water of 100 H in a region up to 300 Hz wider on one side | 24%, and 0.3% with a total |

## What's proved
These hold for every input, given that Stet's own libraries do what they claim. They don't cover the
code that passes values to and from C, a caller's bad pointer, or the small caller.

- **No call aborts or runs forever,** unless it runs out of memory or stack. One that fails leaves the
  spectrum as it was.
- **The solvent never affects the fit.** Spectra that differ only inside its regions get the very same
  phase, groups, counts and corrected points outside them, or else both fail.
- **The corrected points are yours, rotated by the finite phase that's returned, less the fitted
  baseline** in their real parts. Marks change neither the phase nor the points.
- **A whole analysis agrees with its single steps,** and describes the points that it leaves.
- **Ranges are in order, never overlap, are never empty and hold no solvent.** Each area is the sum of
  the real parts in its range. Each picked peak is in a group, and each unmarked group holds one.
- **Counts are offered only when every counted area is within 0.2 hydrogens of its count.** They add up
  exactly to a supplied total, and a reference gets exactly its hydrogens.
- **With no total or reference,** every counted area is within 0.1, the counts add up to at most 60,
  and only a trace counts as zero.
- **A marked call's scale is the reference's area over its hydrogens,** or else the counted area over
  the total, if that's above zero. Unrounded hydrogens, amounts and the groups that miss follow from it.
- **Given a total or a reference, counts that fit at its scale are always offered,** up to a million
  hydrogens, unless they miss your total. A marked call then tells you their sum.
- **Each mark comes back as one group of exactly its points,** and an automatic group that shares no
  point with a mark stays as it is.
- **An aside's area has no part in the scale or the counts,** once the groups are set. Before that, its
  peaks bear on the phase, the baseline, the picking of peaks and the joining of satellites.
- **Only satellites are joined,** and if there's none, joining changes nothing. A joined group keeps one
  member's center, and runs from its first member to its last, even over an inverted peak.
- **Integration refuses just bad input and bad marks,** and a mark that's named has the fault that's
  given. The baseline's step refuses valid input only with `no_quiet_parts`.

## What's only tested
- **Only tests show that the fits are good, and that signals are found.** The proofs would allow a wrong
  phase, any baseline, any choice of peaks and a fit that gives up needlessly.
- A rotation keeps each point's magnitude to 1 part in 10^15, and corrected points outside the solvent
  are finite.
- Tests alone check which peaks share a group, its range, its center, whether it touches the solvent,
  and the pieces that a mark cuts it into.
- Satellites do get joined, to the largest parent, and `-j` changes neither the phase nor what's saved.
- The bad mark that's named is the first, and no sum is told if a group misses.
- Without a total, the right counts are offered, traces have no part in the scale, and a best fit
  that's refused isn't replaced by a poorer one.

`stet prove` checks the proofs, and `stet test --scripts` runs the tests. Each script in test/ begins
by saying what it checks. test/survey.c measures the accuracy on random molecules, whose multiplets
are 30 Hz apart and about 60 Hz from any solvent region.

| Condition | Nine in ten are phased to within |
|-|-|
| Usual, crowded, poorly shimmed, or on a strongly wandering baseline | 0.3° |
| Water, even if it's off center or shares its region with another solvent | 0.3° |
| Only 4,096 points, or 3 Hz water of 10,000 H that's centered in a region of 40 to 400 Hz | 1° |
| An OH that's 15 Hz wide | 1.5° |
| Signal to noise of about 100 | 2° |

Under each condition, nine molecules in ten have every area right to 0.1 hydrogens. Given their total,
at least 95% get the true counts, or about 94% with clear satellites that aren't joined, and none gets
wrong ones. Without it, at least 98% of those that the limit of 60 allows get their lowest terms, or 97%
with the broad OH and 85% with satellites. Up to 1% then get wrong counts, or 3% with the broad OH.
