// Draws crowded stretches around a solvent region that hides nothing, or a line no larger than the
// product's own. Each group's area has to be what its range holds in a perfect spectrum of the
// product alone. An argument sets how many of each kind are tried.
#include <stdio.h>

#include "molecules.h"

enum { SIZE = 32768, SWEEP = 4800 };

// Adds a multiplet whose lines begin at `from` and go on toward `side`. It returns where they end.
static double add_beyond(Sample *s, double from, int side) {
  Multiplet m = draw_multiplet(from, uniform(0.8, 1.6), 7);
  double span = (m.lines - 1) * m.coupling;
  m.hertz += side * span / 2;
  s->multiplets[s->count++] = m;
  return from + side * span;
}

// The nearest lines are 10 to 40 Hz from the region's edges.
static Sample crowded_sample(double middle, double reach) {
  Sample s = {.size = SIZE, .sweep = SWEEP};
  draw_phase(&s, 120);
  s.noise = 1e-4 * pow(30, uniform(0, 1));
  s.wander = uniform(0, 1) < 0.5 ? 0 : 0.03;
  s.has_satellites = uniform(0, 1) < 0.5;
  add_beyond(&s, uniform(300, 1500), 1);
  for (int side = -1; side <= 1; side += 2) {
    double at = middle + side * (reach + uniform(10, 40));
    for (int left = uniform(1, 6); left > 0; left--) {
      at = add_beyond(&s, at, side);
      at += side * uniform(10, 70);
    }
  }
  return s;
}

// Returns the worst error in any group's area, as a share of what's allowed. That's 0.1 hydrogens,
// and 2% of the hidden line's, whose tails can only be told so well from the product's.
static double worst_error(int hides_line) {
  double middle = uniform(2500, 3800), reach = 12 * pow(4, uniform(0, 1));
  Sample s = crowded_sample(middle, reach), perfect = s;
  perfect.zero_order = perfect.first_order = perfect.noise = perfect.wander = 0;

  // The line has a phase of its own, and is anywhere in the middle half of the region.
  double largest = 0;
  for (int i = 0; i < s.count; i++) largest = fmax(largest, s.multiplets[i].hydrogens);
  s.water_hertz = middle + reach * uniform(-0.5, 0.5);
  s.water_hydrogens = hides_line * uniform(0, largest);

  double complex *points = record(&s), *truth = record(&perfect);
  nmr_Region region = {(middle - reach) / SWEEP * SIZE, (middle + reach) / SWEEP * SIZE};
  nmr_AnalysisOrProblem result =
      nmr_analyze((nmr_MutablePointSlice){(nmr_Point *)points, SIZE}, (nmr_RegionSlice){&region, 1},
                  (double)SWEEP / SIZE, (nmr_IntOrNone){0});
  if (result.kind != nmr_AnalysisOrProblem_ok || result.ok.groups.size == 0) abort();

  double worst = 0;
  for (size_t g = 0; g < result.ok.groups.size; g++) {
    nmr_Group group = result.ok.groups.data[g];
    double area = 0;
    for (int64_t at = group.range.start; at < group.range.end; at++) area += creal(truth[at]);
    worst = fmax(worst, fabs(group.area - area) / (SIZE / 2));
  }
  nmr_drop_Analysis(&result.ok);
  free(points);
  free(truth);
  return worst / (0.1 + 0.02 * s.water_hydrogens);
}

// Returns how many molecules of one kind have a flaw.
static int try_kind(const char *name, int hides_line, int trials) {
  int flawed = 0;
  for (int trial = 1; trial <= trials; trial++) {
    seed_draws(trial);
    double error = worst_error(hides_line);
    if (error > 1) printf("%s, molecule %d: an error is %.1f times the limit\n", name, trial, error);
    flawed += error > 1;
  }
  printf("%s: %d of %d have a flaw\n", name, flawed, trials);
  return flawed;
}

int main(int argc, char **argv) {
  int trials = argc > 1 ? atoi(argv[1]) : 100, flawed = 0;
  flawed += try_kind("nothing hidden", 0, trials);
  flawed += try_kind("a weak line", 1, trials);
  return flawed > 0;
}
