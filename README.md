# nmr
A library for C programs that cleans up a proton magnetic resonance spectrum. It corrects the phase
and the baseline in place, integrates the peak groups, and proposes whole-number hydrogen counts.
You can mark ranges by hand, as groups, as a reference, or as impurities to leave out, and you can
have carbon-13 satellites joined to their groups.

## Try it
This builds the library, simulates raw ethyl acetate in wet chloroform at 400 MHz, and reports on
it, with two solvent regions in ppm and a total of 8 hydrogens.
```sh
stet release nmr.stet --lib c -o out
cc -O2 -Iout demo/report.c out/libnmr.a -pthread -lm -o out/report
cc -O2 demo/ethyl_acetate.c -lm -o out/ethyl_acetate
out/ethyl_acetate | out/report -f 400 -s 7.2:7.3 -s 1.5:1.62 -t 8
```
```text
phase: 69 degrees at the first point, and -44 more across the spectrum
    ppm    from      to       area  hydrogens
   4.12    4.19    4.05   3.25e+04  2 (2.01)
   2.05    2.09    2.01   4.82e+04  3 (2.98)
   1.26    1.32    1.20   4.86e+04  3 (3.01)
```
For your own data, give it evenly spaced lines of `ppm real imaginary`. It refuses a file with a
shift that's more than 0.01 ppm out of step. Add `-o FILE` to save the corrected spectrum.

## An impure sample
This caffeine holds 20 mol% of ethyl acetate, so even with `-t 10` it gets no counts. Give the singlet
at 3.41 ppm as a reference of 3 hydrogens, and the report names the three groups that then miss a
whole number. Set those aside, and the rest are counted.
```sh
cc -O2 demo/caffeine.c -lm -o out/caffeine
out/caffeine | out/report -f 400 -r 3.36:3.46:3
out/caffeine | out/report -f 400 -r 3.36:3.46:3 -x 4.06:4.18 -x 2.00:2.10:3 -x 1.20:1.32
```
The second report is:
```text
phase: 71 degrees at the first point, and -46 more across the spectrum
    ppm    from      to       area  hydrogens
   7.51    7.55    7.47   3.21e+04  1 (0.99)
   4.12    4.18    4.06   1.35e+04  - (0.42)  -x 4.06:4.18
   4.00    4.04    3.96   9.64e+04  3 (2.98)
   3.59    3.63    3.55   9.65e+04  3 (2.99)
   3.41    3.46    3.36   9.69e+04  3 (3.00)  -r 3.36:3.46:3
   2.05    2.10    2.00   1.93e+04  - (0.60)  19.9 mol%  -x 2.00:2.10:3
   1.26    1.32    1.20   1.95e+04  - (0.60)  -x 1.20:1.32
```

| Mark | What it is |
|-|-|
| `-g PPM:PPM` | A group of the product. Use it to split or join automatic groups, or to add one. |
| `-r PPM:PPM:H` | The reference, a group of H hydrogens. It sets the scale, and there can be only one. |
| `-x PPM:PPM[:H]` | An aside, such as an impurity or a broad OH. It's integrated but not counted, so leave it out of the total. With its hydrogens per molecule, you get its mol% of the product. |

Each mark becomes one group of exactly its range. Marks may meet end to end, but can't overlap, hold
solvent or leave the spectrum. With a reference, you get counts if every counted group is within 0.2
of a whole number, and those add up to any total. Unrounded hydrogens for every group, amounts, and
the reason for having no counts all need a total or a reference.
- **Make an aside wide enough to hold its own satellites,** which lie up to 110 Hz from its lines.
  Those of a large aside may otherwise be counted as product.
- **A tall aside's tail adds to the areas of other groups.** A line of H hydrogens that's W Hz wide
  adds about H × W × R / (6 × D²) hydrogens to a range of R Hz that's D Hz away. For a septet 720 Hz
  from 1 Hz water of 15,000 H, that's 0.3, which costs you the counts, and more can give wrong ones.
  Pass such a line as solvent, whose tails are subtracted.

## Carbon-13 satellites
In a good spectrum, each signal has a small satellite on each side. Those are listed as groups of 0
hydrogens, and hold about 1% of the signal's area, which can keep a large group from its count. So
this dry ethyl acetate fills nine rows, until `-j` joins the satellites to their groups.
```sh
cc -O2 demo/dry_ethyl_acetate.c -lm -o out/dry_ethyl_acetate
out/dry_ethyl_acetate | out/report -f 400 -t 8 -j
```
```text
phase: 70 degrees at the first point, and -45 more across the spectrum
    ppm    from      to       area  hydrogens
   4.12    4.35    3.89   6.53e+04  2 (2.00)
   2.05    2.25    1.85   9.79e+04  3 (3.00)
   1.26    1.48    1.04    9.8e+04  3 (3.00)
```
A group is a satellite of one that's 55 to 110 Hz away, if its area is above zero and at most 1.5% of
that one's. It joins the largest such parent, whose range grows to take it in, and whose center stays.
The phase and the spectrum that `-o` saves are the same with or without `-j`.
- **A speck of impurity in a satellite's place is joined too,** since shifts and areas can't tell
  them apart. An aside keeps it out, as `-x 2.17:2.25` would here. The same goes for one hydrogen of
  your product beside 67 or more, which `-g` keeps apart.
- A satellite stays listed if solvent or an unrelated group lies between it and its parent.
- Marks apply after joining. So make a reference wide enough to hold its satellites, as
  `-r 1.85:2.25:3` is. A narrower one leaves them out, and the other groups then read 1 to 2% high.

## Call it
```c
#include <stdio.h>
#include "nmr.h"

void print_counts(nmr_Point *points, size_t size, double hertz_per_point) {
  nmr_Region water = {.start = 9000, .end = 9400};  // Points 9000 to 9399.
  nmr_IntOrNone total = {.is_some = true, .value = 8};
  nmr_AnalysisOrProblem result = nmr_analyze(
      (nmr_MutablePointSlice){points, size}, (nmr_RegionSlice){&water, 1}, hertz_per_point, total);
  if (result.kind != nmr_AnalysisOrProblem_ok) return;  // result.failed says why.

  for (size_t i = 0; result.ok.hydrogens.is_some && i < result.ok.groups.size; i++) {
    printf("%d H at point %.0f\n", (int)result.ok.hydrogens.value.counts.data[i],
           result.ok.groups.data[i].center);
  }
  nmr_drop_Analysis(&result.ok);
}
```
A point is laid out like a `double complex`. The total is optional, and leaves out any hydrogens
that lie under the solvent. To run one step at a time, call `nmr_correct_phase`,
`nmr_correct_baseline`, `nmr_integrate` and `nmr_propose_hydrogens`. The built `nmr.h` describes each
call, field and problem, and NOTES.md has the finer rules.

To pass marks, call `nmr_analyze_marked`, or `nmr_integrate_marked` on a corrected spectrum.
```c
void print_amounts(nmr_Point *points, size_t size, double hertz_per_point) {
  nmr_Mark marks[] = {
      {.range = {37815, 38142}, .role = {.kind = nmr_Role_reference, .reference = 3}},
      {.range = {42271, 42599}, .role = {.kind = nmr_Role_aside, .aside = {true, 3}}},
  };
  nmr_MarkedAnalysisOrBadMarkOrProblem result =
      nmr_analyze_marked((nmr_MutablePointSlice){points, size}, (nmr_RegionSlice){0},
                         hertz_per_point, (nmr_IntOrNone){0}, (nmr_MarkSlice){marks, 2});
  // For a bad mark, result.failed.BadMark has its position and its fault.
  if (result.kind != nmr_MarkedAnalysisOrBadMarkOrProblem_ok) return;

  nmr_Integration found = result.ok.integration;  // Any counts are in found.hydrogens.
  for (size_t i = 0; found.scale.is_some && i < found.groups.size; i++) {
    nmr_F64OrNone amount = found.scale.value.readings.data[i].amount;
    if (amount.is_some) printf("mark %d: %.2f\n", (int)found.groups.data[i].mark.value, amount.value);
  }
  nmr_drop_MarkedAnalysis(&result.ok);
}
```

To join satellites, call `nmr_integrate_joined` on a corrected spectrum, such as the one that
`nmr_analyze` leaves. It takes, returns and refuses what `nmr_integrate_marked` does.
```c
void print_joined(const nmr_Point *corrected, size_t size, double hertz_per_point) {
  nmr_IntegrationOrBadMarkOrProblem result =
      nmr_integrate_joined((nmr_PointSlice){corrected, size}, (nmr_RegionSlice){0}, hertz_per_point,
                           (nmr_IntOrNone){true, 8}, (nmr_MarkSlice){0});
  if (result.kind != nmr_IntegrationOrBadMarkOrProblem_ok) return;

  for (size_t i = 0; i < result.ok.groups.size; i++) {
    nmr_Group group = result.ok.groups.data[i].group;
    printf("%g at point %.0f\n", group.area, group.center);
  }
  nmr_drop_Integration(&result.ok);
}
```

32,768 points take about 0.03 s, and a million take about 1 s and 100 MB, or 3 s if they're packed
with lines. A mark on each of those adds about 150 MB. Running out of memory aborts the process,
unless the call is inside `nmr_TRY`.

## Without a total or a reference
Areas can't always tell a speck from one hydrogen of a large molecule, so two limits apply.
**Supplying the total or a reference gets past both.** Asides have no part in either.
- **A group under 3% of the largest group's area is a trace,** and has no part in choosing the scale.
  It's rounded at that scale like any other group, and only a trace may count as zero. So areas of
  2, 3, 3 and 0.04 give 2, 3, 3 and 0, but areas of 1 and 34 give 0 and 1.
- **If the counts that fit best add up to more than 60,** traces included, none are offered. You
  still get the corrected spectrum, the groups and their areas.

## Weak signals
**A signal that's clear of the noise and of other lines is found and kept down to 1/50,000 of the
tallest line's height.** That's the tallest outside the solvent, even if it's an aside. It holds on
either side of any taller line, whichever way the axis runs. These limits remain, and counts may be
offered without a signal that's beyond them.
- Nothing under about 1/200,000 of the tallest line is picked.
- A peak under 1/5,000 of it isn't picked if it's over 40 Hz wide, or under 16 times the noise. Nor is
  it if it's under 1% of a line within 120 Hz, or lower than the tail that it sits on.

**Two signals can't always settle the first-order angle,** since a slope that adds a whole turn
between them fits as well. You get the gentlest slope that leaves both upright, which may not be the
instrument's.

## Beside a solvent region
**A region that hides nothing, or a line no larger than your product's own, costs you little more than
the part of each signal that lies inside it.** That holds in a crowded stretch too, with or without
satellites. With multiplets 10 Hz or more from its edges, the areas move by under 0.1 hydrogens, plus
2% of the hidden line's. Of 2,000 drawn molecules, 7 missed that, and none by twice as much.

A strong solvent's tails are subtracted. **Where a strong line lies among crowded multiplets, the points
outside its region may not settle its tails,** and the areas beside it may then be wrong. Menthol with
`-s 1.52:1.60 -t 20` gets its counts on nine draws in ten with water of 100 hydrogens, and on half of
them with 10,000. "Where it does worse" has more such figures, and two limits that apply to any region.

## What's proved
These hold for every input, given that Stet's own libraries do what they claim. They don't cover the
code that passes values to and from C, a caller's bad pointer, or the small caller.

**It isn't proved that every signal is found.** The rules are about the peaks that the library picks
out, and picking them is only tested, within the limits above.

For every call:
- **No call aborts or runs forever,** unless it runs out of memory or stack.
- **The solvent never affects the fit.** Two spectra that differ only inside the solvent regions get
  the very same phase, groups, counts and corrected points outside those regions, or else both fail.
- **A call that fails leaves the spectrum as it was.**

Without marks:
- **Phase correction does nothing to a point but rotate it** by the phase that it returns, which is
  finite.
- **Baseline correction subtracts the baseline that it fits** from every real part, and leaves the
  imaginary parts alone. It refuses valid input only with `no_quiet_parts`.
- **Integration ranges never overlap,** are never empty, and hold no solvent point. **Each area is
  the sum of the real parts in its range.** `nmr_integrate` never refuses valid input.
- **No peak that's picked is left out.** Each has its summit in some group's range, and every range
  holds such a summit.
- **Counts are offered only when every area is within 0.2 hydrogens of its count,** at the scale
  that's returned with them, and they **add up exactly to a supplied total.**
- **Counts that fit a supplied total are always offered,** for a total of up to a million. They fit
  if none is negative, they add up to it, and each is within 0.2 of its group's share of it. The
  areas have to add up to more than zero.
- **Without a total, counts never add up to more than 60.** Every area is then within 0.1 hydrogens
  of its count, and no group of at least 3% of the largest is counted as zero.
- **`nmr_analyze` describes the points that it leaves.** They're your points, rotated by the phase
  that it returns, less the baseline that's fitted after that. Its groups and areas are those of
  these points, and its counts are those of these areas. If the single steps succeed in turn, and
  the total isn't under 1, it succeeds too, with the same results.

With marks:
- **Marks never change the phase or the points.** `nmr_analyze_marked` leaves those of `nmr_analyze`,
  and returns what `nmr_integrate_marked` gives for them.
- **Bad marks are refused, and good ones aren't.** The mark that's named has the fault that's given.
- **Each mark comes back as one group of exactly its points.** The groups are in order, never overlap,
  are never empty and hold no solvent point, and each area is the sum of its range.
- **No picked peak is left out,** and every group that isn't from a mark holds one's summit. An
  automatic group that shares no point with a mark stays just as it is.
- **Counts are offered only when every counted group is within 0.2 of its count,** and they add up
  exactly to a supplied total. Asides get none, and **a reference gets exactly its hydrogens.**
- **Without a reference, the counts are those of `nmr_propose_hydrogens`** for the areas that aren't
  asides, so all that's proved of those holds too.
- **An aside's area has no part in the scale or the counts.** That's proved from the point where the
  groups and their areas are set. Before that, its peaks still bear on the phase, the baseline, which
  peaks are picked and where satellites are joined. Only a solvent region keeps a line out of those.
- **The scale is the reference's area over its hydrogens,** or else the counted area over the total,
  and is given just when that's above zero. Unrounded hydrogens and amounts are worked out from it.
- **Counts that fit at that scale are always offered, unless they miss your total.** Then you're told
  their sum. A counted group is said to miss just when it isn't within 0.2 of a count that it could
  have. All this is proved for up to a million hydrogens.

With satellites joined:
- **The rules for marked groups and their counts hold for `nmr_integrate_joined` too,** with the joined
  groups as the automatic ones. It refuses just what `nmr_integrate_marked` does, for the same reason.
- **If there's no satellite, it gives exactly what `nmr_integrate_marked` gives.**
- **Only satellites are joined.** Before marks apply, each automatic group ends up whole in a joined
  group, alone or with others. The joined group keeps one member's center, and each other member has
  the size and distance of some member's satellite. Its range runs from its first member to its last,
  so its area also takes in whatever lies between them, even an inverted peak.

Input is valid if the spacing is positive and finite, no region is backward or leaves the spectrum,
and both parts of each point outside the solvent are numbers within 1e200 of zero.

## What's only tested
- **A rotation keeps each point's magnitude,** to 1 part in 10^15. The proof stops at the formula,
  since it can't follow the rounding of a sine.
- **That the fits are good.** The proofs would allow a wrong phase, any baseline and any choice of
  peaks, even none. They'd also allow phasing or the baseline's fit to give up needlessly.
- Which peaks share a group, how far its range reaches, its center and its `touches_solvent`.
- Where the pieces of an automatic group that a mark cuts begin and end. They're compared with a
  plain search.
- **That satellites do get joined,** to the largest parent, and which ones stay because they're cut
  off. The proofs would allow joining none. The groups are compared with a plain search.
- That `-j` changes neither the phase nor the saved spectrum.
- That the bad mark that's named is the first, and that no sum is told if a group misses.
- That corrected points outside the solvent are finite.
- That without a total, the right counts are offered, traces have no part in choosing the scale, and
  a best fit that's refused isn't replaced by a poorer one.

test/odd.c checks the rules from C, on 1,500 odd spectra of up to 20,000 points. It gives each one
to the whole analysis and to the single steps, with and without noise, solvent, a total and marks.
The joining step gets each with faint echoes added. test/marks.sh runs the small caller on the
caffeine and on two close singlets, and test/satellites.sh on ethyl acetate and methyl stearate.
test/ends.sh checks which points it puts in a region or a mark, on 200 drawn axes.

test/signals.c draws 100 molecules of each of three kinds. Every signal has to be phased to within 5°,
and get its true count, given the total. test/hard_samples.sh runs the small caller on some such samples.
- Two signals at any slope up to 720°. They're up to 15 Hz wide, and at least 25 times the noise.
- An aside that's 5,000 to 50,000 times as high as the lowest signal, whose tail adds under 0.1 H.
- Water of 10,000 hydrogens, with a multiplet 60 to 90 Hz from its region.

test/regions.c draws 100 crowded stretches around a region that hides nothing, and 100 around a weak
line of any phase. Every area has to be within the limit under "Beside a solvent region".
test/hard_samples.sh runs the small caller on menthol, whose counts have to be right on every draw.

test/survey.c measures the accuracy on random molecules from a simulated spectrometer. No spectrum
from a real instrument has been tried. Under each condition below, nine molecules in ten have every
area right to 0.1 hydrogens. Given their total, at least 95% get the true counts, and none gets
wrong ones. Where carbon-13 satellites stand clear of the noise, it's about 94%. (With them joined, it
was 999 of 1,000 when measured once, and no test keeps that.) These molecules keep their multiplets
30 Hz apart, and about 60 Hz from a solvent region.

| Condition | Nine in ten are phased to within |
|-|-|
| Usual, crowded, poorly shimmed, on a strongly wandering baseline, or with water | 0.3° |
| Water that's off center in its region, or shares it with another solvent | 0.3° |
| Only 4,096 points, or water of 10,000 hydrogens | 1° |
| An OH that's 15 Hz wide | 1.5° |
| Signal to noise of about 100 | 2° |

**The figures for water of 10,000 hydrogens hold for a region that's 40 to 400 Hz wide,** or 0.1 to
1 ppm at 400 MHz, and centered on a line that's 3 Hz wide.

Without their total, the best that areas can give is the true counts in lowest terms, such as 1 and
3 for 2 and 6. Of the molecules whose lowest terms add up to at most 60, at least 98% get those. That
falls to 97% with the broad OH, and to 85% with the satellites.
**Up to 3% get wrong counts with the broad OH,** such as 2 and 19 for 1 and 9, and up to 1% under
the other conditions, such as 1 and 4 for 2 and 9. The rest get no counts.

## Where it does worse
In these cases the areas are off. With a total, that nearly always means right counts or none.
**Without a total, wrong counts are common, so supply one.** These figures were measured once, on
simulated spectra, and no test keeps them.

| Case | Wrong counts without a total |
|-|-|
| An OH that's 15 Hz wide, with just one other multiplet | 10% |
| An OH that's 30 Hz wide, which loses about 15% of its area | 13% |
| An OH that's 60 Hz wide, which loses about 25% | 55% |
| Lines that are all over 40 Hz wide, or only 256 points | 50% |
| Lines that are under a point wide | 25% |
| Multiplets 15 Hz from both edges of a 40 Hz solvent region, which hides up to 3 hydrogens | None of 2,000 |
| The same, with water of 100 hydrogens | 0.3% |
| The same, with water of 10,000 hydrogens | 2% |
| The same, with water of 100 hydrogens, in a region that's up to 300 Hz wider on one side | 24%, and 0.3% with a total |

- A broad OH that overlaps a sharp group can lose half of its area. One that stands alone can be
  marked as an aside, which keeps it out of the counts.
- A line that's right on a region's edge may be taken for solvent, and lose the part that's outside
  too. Of molecules with multiplets at or across the edges, one in ten has an area that's out by over
  0.1 hydrogens for that reason, and a few by over 1.
- So may the flank of an OH that's 15 to 40 Hz wide, within 200 Hz of a region in a crowded stretch.
  The region then costs one molecule in six over 0.1 hydrogens in some area.
- If a group touches the solvent, try another width for that region, and center it on its line.
- A trace near a solvent region can read a little below zero.
- With only two or three signals, one may be left over 5° out of phase if the shim is poor, if its
  multiplet is crowded and lopsided, or if it's over 15 Hz wide or runs into another broad line.
- Pass any stretch that you've blanked with zeros as a solvent region. Otherwise it makes the noise
  seem smaller than it is, and noise is taken for peaks.
- Take out a digital filter's delay first. A first-order error of over 720° gets a wrong phase, with
  no warning.
- The baseline may rise and fall up to about 8 times across the spectrum. A faster ripple is taken
  for peaks.
