// Gives each of the library's calls odd spectra, such as no instrument would record, and checks the
// rules in NOTES.md on whatever comes back. Its arguments are how many spectra to try, and the
// number of the first.
#include <float.h>
#include <stdio.h>
#include <string.h>

#include "instrument.h"
#include "nmr.h"

enum { MAX_SIZE = 20000, MAX_REGIONS = 12, MAX_MARKS = 6 };

// One drawn input. `points` is what the calls work on, and `before` is what the last one was given.
static long number;
static size_t size;
static nmr_Point raw[MAX_SIZE], points[MAX_SIZE], before[MAX_SIZE];
static nmr_Region regions[MAX_REGIONS];
static nmr_RegionSlice solvent = {regions, 0};
static bool is_solvent[MAX_SIZE];
static double spacing;
static nmr_IntOrNone total;
static nmr_Mark marks[MAX_MARKS];
static nmr_MarkSlice marked = {marks, 0};

// How many calls gave an answer to check.
static long phased, leveled, integrated, counted, analyzed, counted_with_marks, referenced, joined;

#define CHECK(rule) ((rule) ? (void)0 : broken(#rule, __LINE__))

static void broken(const char *rule, int line) {
  fprintf(stderr, "spectrum %ld breaks line %d: %s\n", number, line, rule);
  exit(1);
}

static int below(int limit) { return uniform(0, limit); }
static double ten_to(double low, double high) { return pow(10, uniform(low, high)); }

// Adds a line, a spike, a box, a comb, a step, a wave, a bell or a wedge.
static void add_shape(double complex *x) {
  int shape = below(10);
  double place = below(size), width = below(2) ? 1 + below(8) : ten_to(-1, 3);
  double complex height = below(2) ? 1 + below(3) : ten_to(below(8) ? -4 : -200, 2);
  if (below(2)) height *= below(2) ? cexp(I * uniform(0, 2 * M_PI)) : below(2) ? I : -1;
  for (size_t i = 0; i < size; i++) {
    double offset = (i - place) / width;
    switch (shape) {
      case 0: x[i] += height * (offset == 0); break;
      case 1: x[i] += height * (fabs(offset) <= 1); break;
      case 2: x[i] += height * (offset == round(offset) && fabs(offset) < 20); break;
      case 3: x[i] += height * (offset > 0); break;
      case 4: x[i] += height * sin(offset); break;
      case 5: x[i] += height * exp(-offset * offset); break;
      case 6: x[i] += height * fmax(1 - fabs(offset), 0); break;
      default: x[i] += height / (1 + I * offset);
    }
  }
}

// A third of the spectra start from a molecule, so that some get as far as counts.
static double complex *draw_start(void) {
  if (below(3)) {
    size = below(4) ? ten_to(1, log10(MAX_SIZE)) : below(2) ? below(40) : 2046 + below(5);
    return calloc(size + 1, sizeof(double complex));
  }

  size = 64 << below(8);
  Sample s = {.size = size, .sweep = size, .count = 1 + below(4)};
  for (int i = 0; i < s.count; i++) {
    s.multiplets[i] = (Multiplet){.hertz = below(size), .width = 3, .coupling = 7, .lines = 1 + i};
    s.multiplets[i].hydrogens = 1 + below(3);
  }
  if (below(2)) s.zero_order = uniform(-180, 180);
  if (below(2)) s.first_order = uniform(-1000, 1000);
  return record(&s);
}

static void draw_spectrum(void) {
  double complex *x = draw_start();
  if (!x) abort();
  for (int shapes = below(below(5) ? 5 : 40); shapes > 0; shapes--) add_shape(x);

  double noise = below(2) ? 0 : ten_to(-8, 0), scale = below(4) ? 1 : ten_to(-325, 200);
  bool is_rounded = !below(6);
  for (size_t i = 0; i < size; i++) {
    double complex z = x[i] + noise * normal_pair();
    if (is_rounded) z = round(4 * creal(z)) + I * round(4 * cimag(z));
    raw[i] = (nmr_Point){creal(z) * scale, cimag(z) * scale};
  }
  free(x);
}

static void draw_solvent(void) {
  static const double junk[] = {NAN, INFINITY, -DBL_MAX, 0};
  memset(is_solvent, 0, sizeof is_solvent);
  solvent.size = below(2) ? 0 : 1 + below(below(3) ? 2 : MAX_REGIONS);
  for (size_t r = 0; r < solvent.size; r++) {
    int start = below(8) ? below(size + 1) : 0, room = size - start;
    int length = !below(8) ? room : below(1 + (below(3) ? room / 20 : room));
    regions[r] = (nmr_Region){start, start + length};
    for (int i = start; i < start + length; i++) {
      is_solvent[i] = true;
      raw[i].real = junk[below(4)];
    }
  }
}

// Whether a call should accept this mark, given that it accepts those before it.
static bool is_good_mark(size_t m) {
  nmr_Region range = marks[m].range;
  nmr_Role role = marks[m].role;
  bool is_good = 0 <= range.start && range.start < range.end && range.end <= (int64_t)size;
  if (role.kind == nmr_Role_reference) is_good &= role.reference >= 1;
  if (role.kind == nmr_Role_aside && role.aside.is_some) is_good &= role.aside.value >= 1;
  for (int64_t i = range.start; is_good && i < range.end; i++) is_good = !is_solvent[i];
  for (size_t earlier = 0; earlier < m; earlier++) {
    is_good &= marks[earlier].range.end <= range.start || range.end <= marks[earlier].range.start;
    is_good &= role.kind != nmr_Role_reference || marks[earlier].role.kind != nmr_Role_reference;
  }
  return is_good;
}

// Only the last mark may be a bad one.
static void draw_marks(void) {
  marked.size = 0;
  for (int tries = below(MAX_MARKS + 1); tries > 0; tries--) {
    size_t m = marked.size++;
    int64_t start = m > 0 && !below(3) ? marks[m - 1].range.end : below(size + 1) - !below(10);
    int64_t known = below(10) ? below(7) : INT64_MAX >> below(63);
    nmr_Role roles[] = {{.kind = nmr_Role_group},
                        {.kind = nmr_Role_reference, .reference = known},
                        {.kind = nmr_Role_aside, .aside = {below(2), known}}};
    marks[m].range = (nmr_Region){start, start + below(below(2) ? size / 2 : 20) - !below(10)};
    marks[m].role = roles[below(3)];
    if (is_good_mark(m)) continue;
    if (!below(10)) return;
    marked.size--;
  }
}

static void draw(void) {
  seed_draws(number);
  draw_spectrum();
  draw_solvent();
  spacing = below(10) ? ten_to(-2.5, 2) : ten_to(-320, 308);
  total.is_some = below(2);
  total.value = below(10) ? below(13) : INT64_MAX >> below(63);
  draw_marks();
}

static bool are_same(const void *a, const void *b, size_t bytes) { return !memcmp(a, b, bytes); }
static bool is_unchanged(void) { return are_same(points, before, size * sizeof *points); }
static long double magnitude(nmr_Point point) { return hypotl(point.real, point.imag); }

static void start_again(void) { memcpy(points, raw, size * sizeof *points); }

static nmr_MutablePointSlice lend_points(void) {
  memcpy(before, points, size * sizeof *points);
  return (nmr_MutablePointSlice){points, size};
}

static bool try_phase(void) {
  nmr_PhaseOrProblem result = nmr_correct_phase(lend_points(), solvent, spacing);
  if (result.kind != nmr_PhaseOrProblem_ok) {
    CHECK(is_unchanged());
    return false;
  }

  CHECK(fabs(result.ok.zero_order) <= 180 && isfinite(result.ok.first_order));
  for (size_t i = 0; i < size; i++) {
    if (is_solvent[i]) continue;
    long double was = magnitude(before[i]);
    CHECK(fabsl(magnitude(points[i]) - was) <= 1e-15 * was + 1e-322);
  }
  phased++;
  return true;
}

static bool try_baseline(void) {
  if (nmr_correct_baseline(lend_points(), solvent, spacing).kind != nmr_NothingOrProblem_ok) {
    CHECK(is_unchanged());
    return false;
  }

  for (size_t i = 0; i < size; i++) CHECK(is_solvent[i] || isfinite(points[i].real));
  leveled++;
  return true;
}

static void check_groups(nmr_GroupList groups) {
  int64_t taken = 0;
  for (size_t g = 0; g < groups.size; g++) {
    nmr_Group group = groups.data[g];
    int64_t start = group.range.start, end = group.range.end;
    CHECK(taken <= start && start < end && end <= (int64_t)size);
    CHECK(start <= group.center && group.center < end);
    CHECK(group.touches_solvent ==
          ((start > 0 && is_solvent[start - 1]) || (end < (int64_t)size && is_solvent[end])));

    long double sum = 0, mass = 0;
    for (int64_t i = start; i < end; i++) {
      CHECK(!is_solvent[i]);
      sum += points[i].real;
      mass += fabs(points[i].real);
    }
    CHECK(fabsl(group.area - sum) <= 1e-12 * mass);
    taken = end;
  }
}

static void check_counts(nmr_GroupList groups, nmr_HydrogensOrNone proposal) {
  if (!proposal.is_some) return;
  CHECK(proposal.value.counts.size == groups.size);

  double largest = 0;
  for (size_t g = 0; g < groups.size; g++) largest = fmax(largest, groups.data[g].area);

  int64_t sum = 0;
  for (size_t g = 0; g < groups.size; g++) {
    double area = groups.data[g].area;
    int64_t count = proposal.value.counts.data[g];
    CHECK(fabs(area / proposal.value.area_per_hydrogen - count) <= (total.is_some ? 0.2 : 0.1));
    CHECK(count >= (total.is_some || area < 0.03 * largest ? 0 : 1));
    sum += count;
  }
  CHECK(total.is_some ? sum == total.value : sum <= 60);
  counted++;
}

static void try_counts(nmr_GroupList groups) {
  static double areas[MAX_SIZE];
  for (size_t g = 0; g < groups.size; g++) areas[g] = groups.data[g].area;
  nmr_HydrogensOrNone proposal = nmr_propose_hydrogens((nmr_F64Slice){areas, groups.size}, total);
  check_counts(groups, proposal);
  nmr_drop_HydrogensOrNone(&proposal);
}

static void try_integration(void) {
  nmr_GroupListOrProblem result = nmr_integrate((nmr_PointSlice){points, size}, solvent, spacing);
  if (result.kind != nmr_GroupListOrProblem_ok) {
    CHECK(result.failed.kind == nmr_Problem_bad_point);
    CHECK(magnitude(points[result.failed.bad_point]) > 1e200);
    return;
  }

  check_groups(result.ok);
  try_counts(result.ok);
  integrated += result.ok.size > 0;
  nmr_drop_GroupList(&result.ok);
}

static nmr_Role role_of(nmr_MarkedGroup group) {
  return group.mark.is_some ? marks[group.mark.value].role : (nmr_Role){.kind = nmr_Role_group};
}

static void check_marked_groups(nmr_MarkedGroupList found) {
  static nmr_Group groups[MAX_SIZE];
  int uses[MAX_MARKS] = {0};
  for (size_t g = 0; g < found.size; g++) {
    groups[g] = found.data[g].group;
    if (!found.data[g].mark.is_some) continue;
    size_t m = found.data[g].mark.value;
    CHECK(m < marked.size && are_same(&groups[g].range, &marks[m].range, sizeof(nmr_Region)));
    uses[m]++;
  }
  for (size_t m = 0; m < marked.size; m++) CHECK(uses[m] == 1 && is_good_mark(m));
  check_groups((nmr_GroupList){groups, found.size, 0});
}

static void check_marked_counts(const nmr_Integration *found, bool is_joined) {
  if (!found->hydrogens.is_some) return;
  nmr_Counts proposal = found->hydrogens.value;
  CHECK(proposal.counts.size == found->groups.size);

  bool has_reference = false;
  for (size_t m = 0; m < marked.size; m++) has_reference |= marks[m].role.kind == nmr_Role_reference;
  bool is_guess = !total.is_some && !has_reference;
  CHECK(found->scale.is_some == !is_guess);

  __int128 sum = 0;
  for (size_t g = 0; g < found->groups.size; g++) {
    nmr_Role role = role_of(found->groups.data[g]);
    nmr_IntOrNone count = proposal.counts.data[g];
    CHECK(count.is_some == (role.kind != nmr_Role_aside));
    if (!count.is_some) continue;
    double unrounded = found->groups.data[g].group.area / proposal.area_per_hydrogen;
    CHECK(count.value >= 0 && fabs(unrounded - count.value) <= (is_guess ? 0.1 : 0.2));
    CHECK(role.kind != nmr_Role_reference || count.value == role.reference);
    sum += count.value;
  }
  CHECK(total.is_some ? sum == total.value : has_reference || sum <= 60);
  if (is_joined) return;  // These would make up for a marked call that counted too seldom.
  counted_with_marks++;
  referenced += has_reference;
}

// `plain_kind` is the problem that the same call had without marks, if it had one.
static void check_refusal(nmr_BadMarkOrProblem why, int plain_kind) {
  if (why.kind == nmr_BadMarkOrProblem_BadMark) {
    CHECK(why.BadMark.mark == (int64_t)marked.size - 1 && !is_good_mark(why.BadMark.mark));
  } else if (why.Problem.kind == nmr_Problem_bad_total) {
    CHECK(total.is_some && total.value < 1);
  } else {
    CHECK(why.Problem.kind == plain_kind);
  }
}

static void try_marked_integration(void) {
  nmr_PointSlice lent = {points, size};
  nmr_IntegrationOrBadMarkOrProblem result =
      nmr_integrate_marked(lent, solvent, spacing, total, marked);
  if (result.kind != nmr_IntegrationOrBadMarkOrProblem_ok) {
    nmr_GroupListOrProblem plain = nmr_integrate(lent, solvent, spacing);
    bool is_ok = plain.kind == nmr_GroupListOrProblem_ok;
    check_refusal(result.failed, is_ok ? -1 : plain.failed.kind);
    if (is_ok) nmr_drop_GroupList(&plain.ok);
    return;
  }

  check_marked_groups(result.ok.groups);
  check_marked_counts(&result.ok, false);
  nmr_drop_Integration(&result.ok);
}

// Adds a faint copy of the spectrum on each side, at about a satellite's size and distance.
static void add_echoes(void) {
  for (int side = -1; side <= 1; side += 2) {
    double share = uniform(0, 0.02), offset = side * round(uniform(45, 120) / spacing);
    for (size_t i = 0; i < size; i++) {
      if (is_solvent[i] || !(0 <= i + offset && i + offset < size)) continue;
      points[(size_t)(i + offset)].real += share * raw[i].real;
    }
  }
}

// Whether some automatic group is as small beside another, and as far from it, as a satellite is.
static bool has_satellite(void) {
  nmr_GroupListOrProblem found = nmr_integrate((nmr_PointSlice){points, size}, solvent, spacing);
  CHECK(found.kind == nmr_GroupListOrProblem_ok);
  bool has_one = false;
  for (size_t g = 0; g < found.ok.size; g++) {
    for (size_t p = 0; p < found.ok.size; p++) {
      nmr_Group group = found.ok.data[g], parent = found.ok.data[p];
      double hertz = fabs(group.center - parent.center) * spacing;
      bool is_small = 0 < group.area && 200 * group.area <= 3 * parent.area;
      has_one |= is_small && 55 <= hertz && hertz <= 110;
    }
  }
  nmr_drop_GroupList(&found.ok);
  return has_one;
}

static bool have_same_ranges(nmr_MarkedGroupList a, nmr_MarkedGroupList b) {
  bool is_same = a.size == b.size;
  for (size_t g = 0; is_same && g < a.size; g++) {
    is_same = are_same(&a.data[g].group.range, &b.data[g].group.range, sizeof(nmr_Region));
  }
  return is_same;
}

static void try_joining(void) {
  nmr_PointSlice lent = {points, size};
  nmr_IntegrationOrBadMarkOrProblem
      apart = nmr_integrate_marked(lent, solvent, spacing, total, marked),
      result = nmr_integrate_joined(lent, solvent, spacing, total, marked);
  CHECK(result.kind == apart.kind);
  if (result.kind != nmr_IntegrationOrBadMarkOrProblem_ok) {
    CHECK(result.failed.kind == apart.failed.kind);
    return;
  }

  check_marked_groups(result.ok.groups);
  check_marked_counts(&result.ok, true);
  if (!have_same_ranges(result.ok.groups, apart.ok.groups)) {
    CHECK(has_satellite());
    joined++;
  }
  nmr_drop_Integration(&apart.ok);
  nmr_drop_Integration(&result.ok);
}

// Takes what the plain analysis gave, whose points are still in `points`.
static void try_marked_analysis(nmr_AnalysisOrProblem plain) {
  static nmr_Point corrected[MAX_SIZE];
  memcpy(corrected, points, size * sizeof *points);
  start_again();
  bool is_ok = plain.kind == nmr_AnalysisOrProblem_ok;
  nmr_MarkedAnalysisOrBadMarkOrProblem result =
      nmr_analyze_marked(lend_points(), solvent, spacing, total, marked);
  if (result.kind != nmr_MarkedAnalysisOrBadMarkOrProblem_ok) {
    CHECK(is_unchanged());
    check_refusal(result.failed, is_ok ? -1 : plain.failed.kind);
    return;
  }

  CHECK(is_ok && are_same(&result.ok.phase, &plain.ok.phase, sizeof(nmr_Phase)));
  CHECK(are_same(points, corrected, size * sizeof *points));
  check_marked_groups(result.ok.integration.groups);
  check_marked_counts(&result.ok.integration, false);
  nmr_drop_MarkedAnalysis(&result.ok);
}

static void try_analysis(void) {
  nmr_AnalysisOrProblem result = nmr_analyze(lend_points(), solvent, spacing, total);
  if (result.kind != nmr_AnalysisOrProblem_ok) {
    CHECK(is_unchanged());
    try_marked_analysis(result);
    return;
  }

  check_groups(result.ok.groups);
  check_counts(result.ok.groups, result.ok.hydrogens);
  analyzed++;
  try_marked_analysis(result);
  nmr_drop_Analysis(&result.ok);
}

int main(int argc, char **argv) {
  long trials = argc > 1 ? atol(argv[1]) : 1000, first = argc > 2 ? atol(argv[2]) : 0;
  for (number = first; number < first + trials; number++) {
    draw();

    // Each step gets the raw spectrum, and then whatever the steps leave in the wrong order.
    start_again();
    try_integration();
    try_marked_integration();
    if (try_phase()) try_integration();
    start_again();
    if (try_baseline()) {
      try_integration();
      try_phase();
    }
    start_again();
    try_analysis();
    start_again();
    add_echoes();
    try_joining();
  }

  printf("%ld phased, %ld leveled, %ld integrated, %ld counted and %ld analyzed\n", phased, leveled,
         integrated, counted, analyzed);
  printf("%ld counted with marks, %ld of them by a reference\n", counted_with_marks, referenced);
  printf("%ld had satellites joined\n", joined);

  // A library that refused everything would keep every rule above.
  long least = trials < 100 ? 0 : trials / 3;
  return phased < least || leveled < least || integrated < least || counted < least ||
         analyzed < least || counted_with_marks < least / 2 || referenced < least / 20 ||
         joined < least / 20;
}
