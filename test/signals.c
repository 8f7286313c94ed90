// Draws molecules whose signals are clear, but easy to lose. Each signal has to come back upright,
// in a group of its own, with its true count. An argument sets how many of each kind are tried.
#include <stdio.h>

#include "molecules.h"

enum { SIZE = 32768, SWEEP = 4800 };

typedef struct {
  Sample sample;
  int signals;  // The first so many multiplets are the product's.
  nmr_Region solvent, aside;
} Drawn;

static int64_t point_at(double hertz) { return hertz / SWEEP * SIZE; }

static nmr_Region around(double hertz, double reach) {
  return (nmr_Region){point_at(hertz - reach), point_at(hertz + reach)};
}

static Sample empty_sample(double max_first_order) {
  Sample s = {.size = SIZE, .sweep = SWEEP, .noise = 1e-3, .wander = 0.03};
  draw_phase(&s, max_first_order);
  return s;
}

static Multiplet sharp_multiplet(void) {
  double hertz = uniform(300, 4500);
  return draw_multiplet(hertz, uniform(0.8, 1.6), 5);
}

static Multiplet broad_line(void) {
  Multiplet m = {.lines = 1, .hydrogens = 1};
  m.hertz = uniform(300, 4500);
  m.width = uniform(3, 15);
  return m;
}

// Returns the height of the lowest signal's tallest line, in the units of a sample's noise.
static double lowest_height(const Sample *s) {
  static const double shares[] = {0, 1, 0.5, 0.5, 0.375, 0.375};
  double lowest = INFINITY;
  for (int i = 0; i < s->count; i++) {
    Multiplet m = s->multiplets[i];
    lowest = fmin(lowest, shares[m.lines] * m.hydrogens / m.width);
  }
  return lowest;
}

static double half_span(Multiplet m) { return (m.lines - 1) * m.coupling / 2 + 16 * m.width; }

static void add_if_clear(Sample *s, Multiplet m) {
  for (int i = 0; i < s->count; i++) {
    if (fabs(m.hertz - s->multiplets[i].hertz) < half_span(m) + half_span(s->multiplets[i]) + 30) return;
  }
  s->multiplets[s->count++] = m;
}

// Water of 10,000 hydrogens is in the middle of a solvent region of 40 to 400 Hz, and one multiplet
// is 60 to 90 Hz outside that.
static Drawn strong_water(void) {
  Sample s = empty_sample(120);
  s.water_hertz = uniform(2000, 3000);
  s.water_hydrogens = 1e4;
  double reach = 20 * pow(10, uniform(0, 1)), side = uniform(0, 1) < 0.5 ? -1 : 1;
  for (int wanted = uniform(2, 5); s.count < wanted;) {
    Multiplet m = sharp_multiplet();
    if (s.count == 0) m.hertz = s.water_hertz + side * (reach + uniform(60, 90));
    if (fabs(m.hertz - s.water_hertz) >= reach + 60) add_if_clear(&s, m);
  }
  return (Drawn){s, s.count, .solvent = around(s.water_hertz, reach)};
}

// The slope is any that the search covers, and the lower signal is 25 to 1,000 times the noise.
static Drawn two_signals(void) {
  Sample s = empty_sample(720);
  if (uniform(0, 1) < 0.5) add_if_clear(&s, broad_line());
  while (s.count < 2) add_if_clear(&s, sharp_multiplet());
  s.noise = lowest_height(&s) / 25 / pow(40, uniform(0, 1));
  return (Drawn){.sample = s, .signals = 2};
}

// An aside is 5,000 to 50,000 times as high as the lowest signal. Its tail adds to the areas, so the
// signals are far enough away for that to be under 0.1 hydrogens.
static Drawn tall_aside(void) {
  Sample s = empty_sample(120);
  double ratio = 5000 * pow(10, uniform(0, 1));
  for (;;) {
    s.count = 0;
    if (uniform(0, 1) < 0.5) add_if_clear(&s, broad_line());
    for (int wanted = uniform(2, 5); s.count < wanted;) add_if_clear(&s, sharp_multiplet());
    s.noise = lowest_height(&s) / 50 / pow(100, uniform(0, 1));

    Multiplet tall = {uniform(600, 4200), 1, 0, 1, ratio * lowest_height(&s)};
    double added = 0;
    for (int i = 0; i < s.count; i++) {
      double distance = SWEEP / M_PI * sin(M_PI * (s.multiplets[i].hertz - tall.hertz) / SWEEP);
      added = fmax(added, tall.hydrogens * half_span(s.multiplets[i]) / M_PI / distance / distance);
    }
    if (added > 0.1) continue;

    s.multiplets[s.count++] = tall;
    return (Drawn){s, s.count - 1, .aside = around(tall.hertz, 100)};
  }
}

// Returns what's wrong with the analysis, or NULL.
static const char *flaw_of(const Drawn *d, const nmr_MarkedAnalysis *analysis) {
  const Sample *s = &d->sample;
  const nmr_Integration *found = &analysis->integration;
  if (phase_error(s, analysis->phase) > 5) return "a signal isn't upright";
  if (!found->hydrogens.is_some) return "there are no counts";
  for (int i = 0; i < d->signals; i++) {
    int64_t at = point_at(s->multiplets[i].hertz), count = 0;
    for (size_t g = 0; g < found->groups.size; g++) {
      nmr_Region range = found->groups.data[g].group.range;
      nmr_IntOrNone offered = found->hydrogens.value.counts.data[g];
      if (range.start <= at && at < range.end && offered.is_some) count = offered.value;
    }
    if (count != s->multiplets[i].hydrogens) return "a signal doesn't have its count";
  }
  return NULL;
}

static const char *analyze(const Drawn *d) {
  nmr_IntOrNone total = {true, 0};
  for (int i = 0; i < d->signals; i++) total.value += d->sample.multiplets[i].hydrogens;

  double complex *points = record(&d->sample);
  nmr_Mark aside = {d->aside, {.kind = nmr_Role_aside}};
  nmr_MarkedAnalysisOrBadMarkOrProblem result = nmr_analyze_marked(
      (nmr_MutablePointSlice){(nmr_Point *)points, SIZE}, (nmr_RegionSlice){&d->solvent, 1},
      (double)SWEEP / SIZE, total, (nmr_MarkSlice){&aside, d->aside.end > 0});
  free(points);
  if (result.kind != nmr_MarkedAnalysisOrBadMarkOrProblem_ok) return "the call failed";

  const char *flaw = flaw_of(d, &result.ok);
  nmr_drop_MarkedAnalysis(&result.ok);
  return flaw;
}

// Returns how many molecules of one kind have a flaw.
static int try_kind(const char *name, Drawn draw(void), int trials) {
  int flawed = 0;
  for (int trial = 1; trial <= trials; trial++) {
    seed_draws(trial);
    Drawn d = draw();
    const char *flaw = analyze(&d);
    if (flaw) printf("%s, molecule %d: %s\n", name, trial, flaw);
    flawed += flaw != NULL;
  }
  printf("%s: %d of %d have a flaw\n", name, flawed, trials);
  return flawed;
}

int main(int argc, char **argv) {
  int trials = argc > 1 ? atoi(argv[1]) : 100, flawed = 0;
  flawed += try_kind("strong water", strong_water, trials);
  flawed += try_kind("two signals", two_signals, trials);
  flawed += try_kind("tall aside", tall_aside, trials);
  return flawed > 0;
}
