// Makes each of the library's calls from C, and checks the spec's rules on what comes back.
#include <assert.h>
#include <float.h>
#include <string.h>

#include "instrument.h"
#include "nmr.h"

enum { SIZE = 16384, WATER_START = 9000, WATER_END = 9400 };

static const double spacing = 0.25;
static const nmr_Region water = {WATER_START, WATER_END};
static const nmr_RegionSlice solvent = {&water, 1};
static const nmr_IntOrNone eight = {true, 8};

static nmr_Point raw[SIZE], stepwise[SIZE];

static long double magnitude(nmr_Point point) { return hypotl(point.real, point.imag); }

static void record_raw(void) {
  Sample s = {.size = SIZE, .sweep = SIZE * spacing, .count = 3, .zero_order = -130,
              .first_order = 80, .noise = 1e-3, .wander = 0.1, .water_hertz = 2300,
              .water_hydrogens = 50,
              .multiplets = {{1000, 1, 7, 4, 2}, {2000, 1, 0, 1, 3}, {3000, 1, 7, 3, 3}}};
  double complex *points = record(&s);
  memcpy(raw, points, sizeof raw);
  free(points);
}

// Leaves the corrected spectrum in `stepwise`, and returns its groups.
static nmr_GroupList test_each_step(void) {
  memcpy(stepwise, raw, sizeof raw);
  nmr_MutablePointSlice points = {stepwise, SIZE};

  assert(nmr_correct_phase(points, solvent, spacing).kind == nmr_PhaseOrProblem_ok);
  for (int i = 0; i < SIZE; i++) {
    assert(fabsl(magnitude(stepwise[i]) / magnitude(raw[i]) - 1) <= 2 * DBL_EPSILON);
  }

  assert(nmr_correct_baseline(points, solvent, spacing).kind == nmr_NothingOrProblem_ok);
  nmr_GroupListOrProblem groups = nmr_integrate((nmr_PointSlice){stepwise, SIZE}, solvent, spacing);
  assert(groups.kind == nmr_GroupListOrProblem_ok && groups.ok.size == 3);

  double areas[3];
  for (int i = 0; i < 3; i++) areas[i] = groups.ok.data[i].area;
  nmr_HydrogensOrNone proposal = nmr_propose_hydrogens((nmr_F64Slice){areas, 3}, eight);
  assert(proposal.is_some && !memcmp(proposal.value.counts.data, (int64_t[]){2, 3, 3}, 3 * 8));
  nmr_drop_HydrogensOrNone(&proposal);
  assert(!nmr_propose_hydrogens((nmr_F64Slice){areas, 3}, (nmr_IntOrNone){true, 7}).is_some);
  return groups.ok;
}

static void test_one_call_matches_with_junk_in_the_solvent(nmr_GroupList expected) {
  static nmr_Point points[SIZE];
  memcpy(points, raw, sizeof raw);
  for (int i = WATER_START; i < WATER_END; i++) points[i] = (nmr_Point){NAN, INFINITY};

  nmr_AnalysisOrProblem result =
      nmr_analyze((nmr_MutablePointSlice){points, SIZE}, solvent, spacing, eight);
  assert(result.kind == nmr_AnalysisOrProblem_ok && result.ok.groups.size == expected.size);
  for (size_t i = 0; i < expected.size; i++) {
    assert(result.ok.groups.data[i].area == expected.data[i].area);
  }
  for (int i = 0; i < SIZE; i++) {
    if (i < WATER_START || i >= WATER_END) assert(!memcmp(&points[i], &stepwise[i], sizeof *points));
  }
  nmr_drop_Analysis(&result.ok);
}

static nmr_Problem problem_with(size_t size, nmr_Region region, double hertz_per_point) {
  static nmr_Point points[SIZE];
  memcpy(points, raw, sizeof raw);
  nmr_AnalysisOrProblem result =
      nmr_analyze((nmr_MutablePointSlice){size ? points : NULL, size},
                  (nmr_RegionSlice){&region, 1}, hertz_per_point, eight);
  assert(result.kind == nmr_AnalysisOrProblem_failed && !memcmp(points, raw, sizeof raw));
  return result.failed;
}

static void test_problems(void) {
  assert(problem_with(SIZE, water, 0).kind == nmr_Problem_bad_spacing);
  assert(problem_with(SIZE, (nmr_Region){0, SIZE + 1}, spacing).kind == nmr_Problem_bad_region);
  assert(problem_with(SIZE, (nmr_Region){0, SIZE}, spacing).kind == nmr_Problem_no_peaks);
  assert(problem_with(0, (nmr_Region){0, 0}, spacing).kind == nmr_Problem_no_peaks);

  raw[77].imag = NAN;
  nmr_Problem problem = problem_with(SIZE, water, spacing);
  assert(problem.kind == nmr_Problem_bad_point && problem.bad_point == 77);
}

int main(void) {
  record_raw();
  nmr_GroupList groups = test_each_step();
  test_one_call_matches_with_junk_in_the_solvent(groups);
  nmr_drop_GroupList(&groups);
  test_problems();
}
