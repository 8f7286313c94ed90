// Runs the library on a million points, which is more than an instrument records, and on the
// layouts that give it the most to do. It prints how long each took.
#include <assert.h>
#include <stdio.h>
#include <string.h>
#include <time.h>

#include "instrument.h"
#include "nmr.h"

enum { SIZE = 1 << 20, MANY = 20000 };

static const nmr_RegionSlice no_solvent = {0};
static const nmr_IntOrNone no_total = {0};

// Analyzes the points, and frees them.
static nmr_Analysis timed(const char *name, double complex *points, nmr_RegionSlice solvent,
                          double hertz_per_point, nmr_IntOrNone total) {
  clock_t start = clock();
  nmr_AnalysisOrProblem result = nmr_analyze((nmr_MutablePointSlice){(nmr_Point *)points, SIZE},
                                             solvent, hertz_per_point, total);
  printf("%-22s %5.1f s\n", name, (double)(clock() - start) / CLOCKS_PER_SEC);
  assert(result.kind == nmr_AnalysisOrProblem_ok);
  free(points);
  return result.ok;
}

static void expect_counts(nmr_Analysis analysis, size_t size, int64_t first, int64_t others) {
  assert(analysis.groups.size == size && analysis.hydrogens.is_some);
  for (size_t i = 0; i < size; i++) {
    assert(analysis.hydrogens.value.counts.data[i] == (i == 0 ? first : others));
  }
  nmr_drop_Analysis(&analysis);
}

// Marks every `step`th point, in a scattered order, and returns how many groups that gives.
static size_t count_marked_groups(const char *name, const double complex *raw, size_t step) {
  static nmr_Point points[SIZE];
  static nmr_Mark marks[SIZE];
  memcpy(points, raw, sizeof points);
  size_t count = SIZE / step;
  for (size_t i = 0; i < count; i++) {
    int64_t at = i * 7919 % count * step;
    marks[i] = (nmr_Mark){{at, at + 1}, {.kind = i % 2 ? nmr_Role_aside : nmr_Role_group}};
  }

  clock_t start = clock();
  nmr_MarkedAnalysisOrBadMarkOrProblem result =
      nmr_analyze_marked((nmr_MutablePointSlice){points, SIZE}, no_solvent, 1,
                         (nmr_IntOrNone){true, MANY}, (nmr_MarkSlice){marks, count});
  printf("%-22s %5.1f s\n", name, (double)(clock() - start) / CLOCKS_PER_SEC);
  assert(result.kind == nmr_MarkedAnalysisOrBadMarkOrProblem_ok);
  size_t groups = result.ok.integration.groups.size;
  nmr_drop_MarkedAnalysis(&result.ok);
  return groups;
}

// Joins the satellites of spikes that are 32 points apart, of which every third is a large one.
// It returns how many groups that gives.
static size_t count_joined_groups(const char *name, nmr_RegionSlice solvent, double hertz_per_point) {
  static nmr_Point points[SIZE];
  memset(points, 0, sizeof points);
  for (size_t i = 0; i < SIZE / 32; i++) points[32 * i + 16].real = i % 3 == 1 ? 200 : 2;

  clock_t start = clock();
  nmr_IntegrationOrBadMarkOrProblem result = nmr_integrate_joined(
      (nmr_PointSlice){points, SIZE}, solvent, hertz_per_point, no_total, (nmr_MarkSlice){0});
  printf("%-22s %5.1f s\n", name, (double)(clock() - start) / CLOCKS_PER_SEC);
  assert(result.kind == nmr_IntegrationOrBadMarkOrProblem_ok);
  size_t groups = result.ok.groups.size;
  nmr_drop_Integration(&result.ok);
  return groups;
}

int main(void) {
  Sample s = {.size = SIZE, .sweep = 4800, .count = 3, .zero_order = 70, .first_order = -45,
              .noise = 1e-3, .wander = 0.1,
              .multiplets = {{1000, 1, 7, 4, 2}, {2000, 1, 0, 1, 3}, {2500, 1, 7, 3, 3}}};
  expect_counts(timed("a molecule", record(&s), no_solvent, s.sweep / SIZE, no_total), 3, 2, 3);

  static nmr_Region regions[MANY];
  for (int i = 0; i < MANY; i++) regions[i] = (nmr_Region){SIZE - 10 * i - 5, SIZE - 10 * i};
  nmr_RegionSlice solvent = {regions, MANY};
  expect_counts(timed("many solvent regions", record(&s), solvent, s.sweep / SIZE, no_total), 3, 2, 3);

  for (int i = 0; i < MANY; i++) regions[i] = (nmr_Region){SIZE * 3 / 4 + i, SIZE};
  expect_counts(timed("overlapping regions", record(&s), solvent, s.sweep / SIZE, no_total), 3, 2, 3);

  // Lines that are 25 Hz apart fill half of a very wide spectrum.
  s.count = 0;
  double complex *comb = record(&s);
  for (int line = 0; line < MANY; line++) {
    for (int offset = -12; offset <= 12; offset++) {
      comb[SIZE / 4 + 25 * line + offset] += 1e4 * exp(-offset * offset / 4.0);
    }
  }
  assert(count_marked_groups("every point marked", comb, 1) == SIZE);

  // One line in 32 has its summit marked. Each of the others leaves one piece.
  assert(count_marked_groups("many groups cut", comb, 32) == SIZE / 32 + MANY - MANY / 32);

  double complex *same_comb = malloc(SIZE * sizeof *comb);
  assert(same_comb);
  memcpy(same_comb, comb, SIZE * sizeof *comb);
  expect_counts(timed("many groups", comb, no_solvent, 1, (nmr_IntOrNone){true, MANY}), MANY, 1, 1);

  nmr_Analysis uncounted = timed("many groups, no total", same_comb, no_solvent, 1, no_total);
  assert(uncounted.groups.size == MANY && !uncounted.hydrogens.is_some);
  nmr_drop_Analysis(&uncounted);

  assert(count_joined_groups("many satellites", no_solvent, 2) == SIZE / 32 / 3 + 1);

  // A score of groups could be each small one's parent, but solvent parts them all.
  static nmr_Region walls[SIZE / 32];
  for (int i = 0; i < SIZE / 32; i++) walls[i] = (nmr_Region){32 * i, 32 * i + 1};
  solvent = (nmr_RegionSlice){walls, SIZE / 32};
  assert(count_joined_groups("satellites cut off", solvent, 0.05) == SIZE / 32);
}
