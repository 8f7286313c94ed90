// Runs the library on many random molecules under each of several conditions, and fails if it's
// less accurate than README.md says. An argument sets how many molecules are tried.
#include <stdio.h>

#include "molecules.h"

typedef struct {
  const char *name;
  size_t size;
  int multiplets;  // The most that a molecule has.
  double width;    // Of the narrowest line, in hertz.
  double noise, wander, shoulder, broad_width;
  double water, water_margin;  // Its hydrogens, and how far its region reaches in hertz.
  double max_extra;            // The region reaches up to this much further, on one side.
  int second_solvent;          // The hydrogens of another line, at the margin from that edge.
  int is_zero_filled, has_satellites;
  double max_degrees, max_hydrogens;  // What nine in ten molecules meet, at their worst multiplet.
  double min_right;                   // The share that get the true counts, given their total.
  // Without a total: the share that get the true counts or their lowest terms, of those that the
  // limit of 60 allows, and the share of all that get wrong counts.
  double min_guessed, max_misguessed;
} Condition;

#define USUAL .size = 32768, .multiplets = 8, .width = 0.8, .noise = 1e-3, .wander = 0.03, \
  .max_degrees = 0.3, .max_hydrogens = 0.1, .min_right = 0.95, .min_guessed = 0.98, \
  .max_misguessed = 0.01

// Each row overrides some of the usual settings.
#pragma GCC diagnostic ignored "-Woverride-init"
static const Condition conditions[] = {
  {"usual", USUAL},
  {"no noise", USUAL, .noise = 0},
  {"noisy", USUAL, .noise = 1e-2, .max_degrees = 2},
  {"strong wander", USUAL, .wander = 0.5},
  {"only wander", USUAL, .wander = 2, .noise = 0},
  {"poor shim", USUAL, .shoulder = 0.3},
  {"broad OH", USUAL, .broad_width = 15, .max_degrees = 1.5, .min_guessed = 0.97,
   .max_misguessed = 0.03},
  {"water", USUAL, .water = 100, .water_margin = 80},
  {"tight region", USUAL, .water = 100, .water_margin = 20},
  {"strong water", USUAL, .water = 1e4, .water_margin = 80, .max_degrees = 1},
  {"strong, narrow", USUAL, .water = 1e4, .water_margin = 20, .max_degrees = 1},
  {"strong, wide", USUAL, .water = 1e4, .water_margin = 200, .max_degrees = 1},
  {"off center", USUAL, .water = 100, .water_margin = 20, .max_extra = 300},
  {"two solvents", USUAL, .water = 100, .water_margin = 20, .max_extra = 300,
   .second_solvent = 100},
  {"crowded", USUAL, .multiplets = 24},
  {"few points", USUAL, .size = 4096, .width = 2, .max_degrees = 1},
  // Its limit is README.md's 94%, to the nearest percent. Of 1,000 molecules, 936 are right.
  {"satellites", USUAL, .noise = 1e-4, .is_zero_filled = 1, .has_satellites = 1, .min_right = 0.935,
   .min_guessed = 0.85},
};

enum { SWEEP = 4800, WATER_HERTZ = 2900 };

static double half_span(Multiplet m) { return (m.lines - 1) * m.coupling / 2 + 2 * m.width; }

// The solvent region's middle and how far it reaches each way, in hertz.
typedef struct { double middle, reach; } Band;

// Multiplets are kept far enough apart that the right grouping is beyond doubt.
static int has_room(const Condition *c, Band band, const Sample *s, Multiplet m) {
  if (c->water && fabs(m.hertz - band.middle) < band.reach + 60) return 0;
  for (int i = 0; i < s->count; i++) {
    Multiplet other = s->multiplets[i];
    if (fabs(m.hertz - other.hertz) < half_span(m) + half_span(other) + 30) return 0;
  }
  return 1;
}

static int by_hertz(const void *a, const void *b) {
  return ((const Multiplet *)a)->hertz < ((const Multiplet *)b)->hertz ? -1 : 1;
}

static Sample random_sample(const Condition *c, Band band) {
  Sample s = {.size = c->size, .sweep = SWEEP, .noise = c->noise, .wander = c->wander,
              .shoulder = c->shoulder, .water_hertz = WATER_HERTZ, .water_hydrogens = c->water,
              .is_zero_filled = c->is_zero_filled, .has_satellites = c->has_satellites};
  draw_phase(&s, 120);

  int wanted = uniform(c->multiplets / 3, c->multiplets + 1);
  while (s.count < wanted) {
    double hertz = uniform(600, 4200);
    Multiplet m = draw_multiplet(hertz, c->width * uniform(1, 2), 5);
    if (s.count == 0 && c->broad_width) m = (Multiplet){m.hertz, c->broad_width, 0, 1, 1};
    if (has_room(c, band, &s, m)) s.multiplets[s.count++] = m;
  }
  qsort(s.multiplets, s.count, sizeof *s.multiplets, by_hertz);
  return s;
}

// Returns the multiplet that's the only one in a group's range, or else -1 for none and -2 for many.
static int multiplet_of(const Sample *s, nmr_Group group) {
  int found = -1;
  for (int i = 0; i < s->count; i++) {
    double at = s->multiplets[i].hertz / SWEEP * s->size;
    if (group.range.start <= at && at < group.range.end) found = found == -1 ? i : -2;
  }
  return found;
}

static int total_hydrogens(const Sample *s) {
  int total = 0;
  for (int i = 0; i < s->count; i++) total += s->multiplets[i].hydrogens;
  return total;
}

// Returns the worst error in any multiplet's share of the area, in hydrogens.
static double area_error(const Sample *s, nmr_GroupList groups) {
  double areas[MAX_MULTIPLETS] = {0}, sum = 0, worst = 0;
  for (size_t g = 0; g < groups.size; g++) {
    int i = multiplet_of(s, groups.data[g]);
    if (i >= 0) sum += areas[i] = groups.data[g].area;
  }
  for (int i = 0; i < s->count; i++) {
    double share = sum ? areas[i] / sum : 0;
    worst = fmax(worst, fabs(share * total_hydrogens(s) - s->multiplets[i].hydrogens));
  }
  return worst;
}

static int gcd(int a, int b) { return b ? gcd(b, a % b) : a; }

static int common_factor(const Sample *s) {
  int factor = 0;
  for (int i = 0; i < s->count; i++) factor = gcd(factor, s->multiplets[i].hydrogens);
  return factor;
}

// Whether the counts times `factor` are the true ones, with a group for every multiplet.
static int has_true_counts(const Sample *s, nmr_GroupList groups, nmr_IntList counts, int factor) {
  int matched = 0;
  for (size_t g = 0; g < groups.size; g++) {
    int i = multiplet_of(s, groups.data[g]);
    if (i == -2) return 0;
    if (counts.data[g] * factor != (i < 0 ? 0 : s->multiplets[i].hydrogens)) return 0;
    matched += i >= 0;
  }
  return matched == s->count;
}

// Without a total, areas can't do better than the true counts in LOWEST terms, and no counts are
// due if even those are TOO_MANY.
typedef enum { RIGHT, LOWEST, TOO_MANY, NONE, WRONG, OUTCOMES } Outcome;

static Outcome outcome_with_total(const Sample *s, const nmr_Analysis *a) {
  if (!a->hydrogens.is_some) return NONE;
  return has_true_counts(s, a->groups, a->hydrogens.value.counts, 1) ? RIGHT : WRONG;
}

static Outcome outcome_without_total(const Sample *s, nmr_GroupList groups) {
  double areas[groups.size + 1];
  for (size_t g = 0; g < groups.size; g++) areas[g] = groups.data[g].area;
  nmr_HydrogensOrNone guess =
      nmr_propose_hydrogens((nmr_F64Slice){areas, groups.size}, (nmr_IntOrNone){0});

  int factor = common_factor(s);
  if (!guess.is_some) return total_hydrogens(s) / factor > 60 ? TOO_MANY : NONE;
  Outcome outcome = has_true_counts(s, groups, guess.value.counts, 1)        ? RIGHT
                    : has_true_counts(s, groups, guess.value.counts, factor) ? LOWEST
                                                                             : WRONG;
  nmr_drop_HydrogensOrNone(&guess);
  return outcome;
}

static int by_value(const void *a, const void *b) {
  return (*(const double *)a > *(const double *)b) - (*(const double *)a < *(const double *)b);
}

// Prints the median, the ninth decile and the worst of the values, and returns the ninth decile.
static double summarize(double *values, int count) {
  qsort(values, count, sizeof *values, by_value);
  printf(" | %6.2f %6.2f %6.2f", values[count / 2], values[count * 9 / 10], values[count - 1]);
  return values[count * 9 / 10];
}

static int survey(const Condition *c, int trials) {
  double degrees[trials], hydrogens[trials];
  int told[OUTCOMES] = {0}, untold[OUTCOMES] = {0};
  for (int trial = 0; trial < trials; trial++) {
    random_state = 7919 * (uint64_t)trial + 1;
    double extra = c->max_extra ? uniform(-c->max_extra, c->max_extra) : 0;
    Band band = {WATER_HERTZ + extra / 2, c->water_margin + fabs(extra) / 2};
    Sample s = random_sample(c, band), with_solvent = s;
    if (c->second_solvent) {
      with_solvent.multiplets[with_solvent.count++] =
          (Multiplet){WATER_HERTZ + extra, 2, 0, 1, c->second_solvent};
    }
    double complex *points = record(&with_solvent);
    double spacing = s.sweep / s.size;
    nmr_Region water = {(band.middle - band.reach) / spacing, (band.middle + band.reach) / spacing};

    nmr_AnalysisOrProblem result = nmr_analyze(
        (nmr_MutablePointSlice){(nmr_Point *)points, s.size}, (nmr_RegionSlice){&water, c->water > 0},
        spacing, (nmr_IntOrNone){true, total_hydrogens(&s)});
    free(points);
    if (result.kind != nmr_AnalysisOrProblem_ok) {
      printf("%s: molecule %d FAILED with problem %d\n", c->name, trial, result.failed.kind);
      return 0;
    }

    degrees[trial] = phase_error(&s, result.ok.phase);
    hydrogens[trial] = area_error(&s, result.ok.groups);
    told[outcome_with_total(&s, &result.ok)]++;
    untold[outcome_without_total(&s, result.ok.groups)]++;
    nmr_drop_Analysis(&result.ok);
  }

  printf("%-14s", c->name);
  int passed = summarize(degrees, trials) <= c->max_degrees;
  passed &= summarize(hydrogens, trials) <= c->max_hydrogens;
  passed &= told[RIGHT] >= c->min_right * trials && told[WRONG] == 0;
  passed &= untold[RIGHT] + untold[LOWEST] >= c->min_guessed * (trials - untold[TOO_MANY]);
  passed &= untold[WRONG] <= c->max_misguessed * trials;
  printf(" | %5d %5d %5d", told[RIGHT], told[NONE], told[WRONG]);
  printf(" | %5d %6d %7d %5d %5d", untold[RIGHT], untold[LOWEST], untold[TOO_MANY], untold[NONE],
         untold[WRONG]);
  puts(passed ? "" : "  FAILED");
  return passed;
}

int main(int argc, char **argv) {
  int trials = argc > 1 ? atoi(argv[1]) : 100, passed = 1;
  if (trials < 1 || trials > 10000) return 2;

  printf("%-14s | %-20s | %-20s | %-17s | counts without it\n", "", "phase error, degrees",
         "area error, H", "with the total");
  printf("%-14s | median    90%%  worst | median    90%%  worst | right  none wrong"
         " | right lowest over 60  none wrong\n", "");
  for (size_t i = 0; i < sizeof conditions / sizeof *conditions; i++) {
    passed &= survey(&conditions[i], trials);
  }
  return !passed;
}
