// A small caller of the library. It reads a raw spectrum from standard input, as evenly spaced lines
// of "ppm real imaginary", and prints its peak groups.
#include <inttypes.h>
#include <math.h>
#include <stdio.h>
#include <stdlib.h>
#include <unistd.h>

#include "nmr.h"

static const char usage[] =
    "usage: report -f MEGAHERTZ [-t TOTAL_HYDROGENS] [-s PPM:PPM]... [-o CORRECTED] < SPECTRUM";

typedef struct {
  nmr_Point *points;
  size_t size;
  double first_ppm, ppm_per_point;
} Spectrum;

static _Noreturn void quit(const char *message) {
  fprintf(stderr, "report: %s\n", message);
  exit(1);
}

static void *resize(void *items, size_t count, size_t item_size) {
  items = realloc(items, count * item_size);
  if (!items) quit("out of memory");
  return items;
}

static double ppm_at(const Spectrum *s, double index) {
  return s->first_ppm + index * s->ppm_per_point;
}

// Sets the spectrum's axis from the shift of each point. A shift may have been rounded, so it may be
// off that axis by as much as the last digit that's reported.
static void set_axis(Spectrum *s, const double *shifts) {
  s->first_ppm = shifts[0];
  s->ppm_per_point = (shifts[s->size - 1] - shifts[0]) / (s->size - 1);
  for (size_t i = 0; i < s->size; i++) {
    if (!(fabs(shifts[i] - ppm_at(s, i)) <= 0.01)) quit("the shifts have to be evenly spaced");
  }
}

static Spectrum read_spectrum(FILE *file) {
  Spectrum s = {0};
  double *shifts = NULL;
  char *line = NULL;
  size_t capacity = 0, line_capacity = 0;
  while (getline(&line, &line_capacity, file) != -1) {
    double ppm;
    nmr_Point point;
    char extra;
    int fields = sscanf(line, "%lf %lf %lf %c", &ppm, &point.real, &point.imag, &extra);
    if (fields == EOF) continue;  // The line is blank.
    if (fields != 3) quit("each line has to be \"ppm real imaginary\"");

    if (s.size == capacity) {
      capacity += capacity + 1024;
      s.points = resize(s.points, capacity, sizeof point);
      shifts = resize(shifts, capacity, sizeof ppm);
    }
    shifts[s.size] = ppm;
    s.points[s.size++] = point;
  }
  if (!feof(file)) quit("can't read the spectrum");
  if (s.size < 2) quit("the spectrum needs at least two points");

  set_axis(&s, shifts);
  free(shifts);
  free(line);
  return s;
}

// Returns the points that lie between two shifts, which are written as "7.2:7.3" in either order.
static nmr_Region parse_region(const Spectrum *s, const char *text) {
  double a, b;
  char extra;
  if (sscanf(text, "%lf:%lf%c", &a, &b, &extra) != 2 || !isfinite(a - b)) quit(usage);

  a = (a - s->first_ppm) / s->ppm_per_point;
  b = (b - s->first_ppm) / s->ppm_per_point;
  return (nmr_Region){.start = fmin(fmax(ceil(fmin(a, b)), 0), s->size),
                      .end = fmin(fmax(floor(fmax(a, b)) + 1, 0), s->size)};
}

static const char *describe(nmr_Problem problem) {
  switch (problem.kind) {
    case nmr_Problem_bad_spacing: return "the shifts and the frequency give no spacing in hertz";
    case nmr_Problem_bad_region: return "a solvent region isn't inside the spectrum";
    case nmr_Problem_bad_point: return "a point outside the solvent is huge, or isn't a number";
    case nmr_Problem_bad_total: return "the total has to be at least 1";
    case nmr_Problem_no_peaks: return "no peak stands clear of the noise";
    case nmr_Problem_no_quiet_parts: return "no part is quiet enough to draw a baseline through";
  }
  abort();
}

// Prints a group's count and its unrounded hydrogens, as far as they're known.
static void print_hydrogens(const nmr_Integration *found, size_t i) {
  nmr_IntOrNone count = {0};
  if (found->hydrogens.is_some) count = found->hydrogens.value.counts.data[i];

  if (count.is_some) {
    printf("  %" PRId64 " (%.2f)", count.value,
           found->groups.data[i].group.area / found->hydrogens.value.area_per_hydrogen);
  } else if (found->scale.is_some) {
    nmr_Reading reading = found->scale.value.readings.data[i];
    printf("  - (%.2f)%s", reading.hydrogens, reading.misses ? "  misses by over 0.2" : "");
  }
}

// `expects_scale` says whether a total or a reference was given.
static void explain_no_counts(nmr_ScaleOrNone scale, bool expects_scale) {
  if (!expects_scale) {
    puts("The areas aren't near whole numbers of hydrogens, or those add up to more than 60. "
         "If you know the total, give it with -t.");
  } else if (!scale.is_some) {
    puts("The area that would set the scale isn't above zero.");
  } else if (scale.value.wrong_sum.is_some) {
    printf("The counts add up to %" PRId64 ", which isn't the total.\n", scale.value.wrong_sum.value);
  } else {
    puts("The areas aren't near whole numbers of hydrogens.");
  }
}

static void print_analysis(const Spectrum *s, const nmr_MarkedAnalysis *analysis,
                           bool expects_scale) {
  const nmr_Integration *found = &analysis->integration;
  printf("phase: %.0f degrees at the first point, and %.0f more across the spectrum\n",
         analysis->phase.zero_order, analysis->phase.first_order);
  printf("%7s %7s %7s %10s%s\n", "ppm", "from", "to", "area",
         found->hydrogens.is_some || found->scale.is_some ? "  hydrogens" : "");

  for (size_t i = 0; i < found->groups.size; i++) {
    nmr_Group group = found->groups.data[i].group;
    printf("%7.2f %7.2f %7.2f %10.3g", ppm_at(s, group.center), ppm_at(s, group.range.start),
           ppm_at(s, group.range.end - 1), group.area);
    print_hydrogens(found, i);
    puts(group.touches_solvent ? "  touches the solvent" : "");
  }
  if (!found->hydrogens.is_some) explain_no_counts(found->scale, expects_scale);
}

static void write_spectrum(const Spectrum *s, const char *path) {
  FILE *file = fopen(path, "w");
  if (!file) quit("can't create the file for the corrected spectrum");
  for (size_t i = 0; i < s->size; i++) {
    fprintf(file, "%.7f %.17g %.17g\n", ppm_at(s, i), s->points[i].real, s->points[i].imag);
  }
  if (ferror(file) | fclose(file)) quit("can't write the corrected spectrum");
}

int main(int argc, char **argv) {
  double megahertz = 0;
  nmr_IntOrNone total = {0};
  const char *output = NULL, *shifts[argc];
  size_t regions = 0;
  for (int option; (option = getopt(argc, argv, ":f:t:s:o:")) != -1;) {
    char *rest = "";
    switch (option) {
      case 'f': megahertz = strtod(optarg, &rest); break;
      case 't': total = (nmr_IntOrNone){.is_some = true, .value = strtoll(optarg, &rest, 10)}; break;
      case 's': shifts[regions++] = optarg; break;
      case 'o': output = optarg; break;
      default: quit(usage);
    }
    if (*rest) quit(usage);
  }
  if (!(megahertz > 0) || optind != argc) quit(usage);

  Spectrum s = read_spectrum(stdin);
  nmr_Region solvent[argc];
  for (size_t i = 0; i < regions; i++) solvent[i] = parse_region(&s, shifts[i]);

  nmr_MarkedAnalysisOrBadMarkOrProblem result = nmr_analyze_marked(
      (nmr_MutablePointSlice){s.points, s.size}, (nmr_RegionSlice){solvent, regions},
      fabs(s.ppm_per_point) * megahertz, total, (nmr_MarkSlice){0});
  if (result.kind != nmr_MarkedAnalysisOrBadMarkOrProblem_ok) quit(describe(result.failed.Problem));

  print_analysis(&s, &result.ok, total.is_some);
  if (fflush(stdout) || ferror(stdout)) quit("can't write the report");
  if (output) write_spectrum(&s, output);
  nmr_drop_MarkedAnalysis(&result.ok);
  free(s.points);
}
