// A small caller of the library. It reads a raw spectrum from standard input, as evenly spaced lines
// of "ppm real imaginary", and prints its peak groups.
#include <errno.h>
#include <inttypes.h>
#include <math.h>
#include <stdio.h>
#include <stdlib.h>
#include <unistd.h>

#include "nmr.h"

static const char usage[] =
    "usage: report -f MEGAHERTZ [-t TOTAL_HYDROGENS] [-s PPM:PPM]... [-o CORRECTED] [-j]\n"
    "         [-g PPM:PPM]... [-r PPM:PPM:HYDROGENS] [-x PPM:PPM[:HYDROGENS]]... < SPECTRUM";

// A shift may have been rounded, so it may be off the axis by the last digit that's reported.
static const double max_ppm_off_axis = 0.01;

// Two shifts are the same if they're within this many points, which only allows for rounding.
static const double same_shift_points = 1e-6;

// Beyond the file, an end is taken to be on a point if it's within this many points of it.
static const double near_point_beyond_file = 0.01;

// A mark as it was typed, such as 'r' and "3.36:3.46:3".
typedef struct { char letter; const char *text; } MarkOption;

// The solvent regions and the marks are kept as text, since reading them takes the spectrum's axis.
typedef struct {
  double megahertz;
  nmr_IntOrNone total;
  bool joins_satellites;
  const char *output;
  const char **solvent;
  MarkOption *marks;
  size_t solvent_count, mark_count;
} Options;

typedef struct {
  nmr_Point *points;
  double *shifts;  // As the file gives them.
  size_t size;
  double first_ppm, ppm_per_point;
} Spectrum;

// A stretch of the axis, whose ends are fractional indexes of points.
typedef struct { double low, high; } Span;

// The first point that's on or after one end of a span, and the first that's after it. Both are
// whole numbers, but may be far outside the spectrum.
typedef struct { double on_or_after, after; } Boundary;

// The options' solvent regions and marks, as the library takes them.
typedef struct { nmr_Region *solvent; nmr_Mark *marks; } Ranges;

static _Noreturn void quit(const char *message) {
  fprintf(stderr, "report: %s\n", message);
  exit(1);
}

static void *resize(void *items, size_t count, size_t item_size) {
  items = realloc(items, count * item_size);
  if (!items) quit("out of memory");
  return items;
}

static Options parse_options(int argc, char **argv) {
  Options o = {.solvent = resize(NULL, argc, sizeof *o.solvent),
               .marks = resize(NULL, argc, sizeof *o.marks)};
  for (int option; (option = getopt(argc, argv, ":f:t:s:o:jg:r:x:")) != -1;) {
    char *rest = "";
    switch (option) {
      case 'f': o.megahertz = strtod(optarg, &rest); break;
      case 't': o.total = (nmr_IntOrNone){true, strtoll(optarg, &rest, 10)}; break;
      case 's': o.solvent[o.solvent_count++] = optarg; break;
      case 'o': o.output = optarg; break;
      case 'j': o.joins_satellites = true; break;
      case 'g': case 'r': case 'x': o.marks[o.mark_count++] = (MarkOption){option, optarg}; break;
      default: quit(usage);
    }
    if (*rest) quit(usage);
  }
  if (!(o.megahertz > 0) || optind != argc) quit(usage);
  return o;
}

static double ppm_at(const Spectrum *s, double index) {
  return s->first_ppm + index * s->ppm_per_point;
}

static double index_of(const Spectrum *s, double ppm) {
  return (ppm - s->first_ppm) / s->ppm_per_point;
}

// Sets the spectrum's axis from the shift of each point.
static void set_axis(Spectrum *s) {
  s->first_ppm = s->shifts[0];
  s->ppm_per_point = (s->shifts[s->size - 1] - s->shifts[0]) / (s->size - 1);
  for (size_t i = 0; i < s->size; i++) {
    double miss = fabs(s->shifts[i] - ppm_at(s, i));
    if (!(miss <= max_ppm_off_axis)) quit("the shifts have to be evenly spaced");
  }
}

static Spectrum read_spectrum(FILE *file) {
  Spectrum s = {0};
  char *line = NULL;
  size_t capacity = 0, line_capacity = 0;
  while (getline(&line, &line_capacity, file) != -1) {
    double ppm;
    nmr_Point point;
    char extra;
    int fields = sscanf(line, "%lf %lf %lf %c", &ppm, &point.real, &point.imag, &extra);
    if (fields == EOF) continue;  // The line is blank.
    if (fields != 3) quit("each line has to be \"ppm real imaginary\"");

    if (s.size == capacity) {
      capacity += capacity + 1024;
      s.points = resize(s.points, capacity, sizeof point);
      s.shifts = resize(s.shifts, capacity, sizeof ppm);
    }
    s.shifts[s.size] = ppm;
    s.points[s.size++] = point;
  }
  if (!feof(file)) quit("can't read the spectrum");
  if (s.size < 2) quit("the spectrum needs at least two points");

  set_axis(&s);
  free(line);
  return s;
}

// Reads two shifts, which are written as "7.2:7.3" in either order, and moves `text` past them.
static Span parse_span(const Spectrum *s, const char **text) {
  double a, b;
  int length;
  if (sscanf(*text, "%lf:%lf%n", &a, &b, &length) != 2 || !isfinite(a - b)) quit(usage);
  *text += length;

  a = index_of(s, a);
  b = index_of(s, b);
  return (Span){fmin(a, b), fmax(a, b)};
}

// An index is seldom exactly whole, so a point is on the end if the file gives it that shift. Beyond
// the file, there's only the axis to go by, which rounded shifts leave less exact.
static Boundary boundary_at(const Spectrum *s, double end) {
  Boundary found = {INFINITY, -INFINITY};
  for (size_t i = 0; i < s->size; i++) {
    bool is_on_end = fabs(index_of(s, s->shifts[i]) - end) < same_shift_points;
    if (is_on_end) found = (Boundary){fmin(found.on_or_after, i), i + 1};
  }
  if (found.on_or_after < found.after) return found;

  double nearest = round(end);
  bool is_beyond_file = nearest < 0 || nearest >= s->size;
  if (is_beyond_file && fabs(end - nearest) < near_point_beyond_file) end = nearest;
  return (Boundary){ceil(end), floor(end) + 1};
}

// Returns the spectrum's points that lie in the span, with both of its ends.
static nmr_Region solvent_region(const Spectrum *s, Span span) {
  return (nmr_Region){.start = fmin(fmax(boundary_at(s, span.low).on_or_after, 0), s->size),
                      .end = fmin(fmax(boundary_at(s, span.high).after, 0), s->size)};
}

// Returns the points of a mark. Its high end is left out, so that marks that meet share no point,
// and so is its low end if a solvent region ends there.
static nmr_Region mark_region(const Spectrum *s, Span span, const Span *solvent, size_t regions) {
  double start = boundary_at(s, span.low).on_or_after, end = boundary_at(s, span.high).on_or_after;
  for (size_t i = 0; i < regions; i++) {
    if (solvent[i].high == span.low && start < end) start = boundary_at(s, span.low).after;
  }

  // A mark isn't cut to fit the spectrum, since the library refuses one that leaves it. But its ends
  // have to be numbers that a region can hold.
  if (!(fabs(start) < 1e18 && fabs(end) < 1e18)) return (nmr_Region){-1, 0};
  return (nmr_Region){start, end};
}

// Reads what follows a mark's shifts, which is nothing or its hydrogens, as in ":3".
static nmr_Role parse_role(char letter, const char *text) {
  nmr_IntOrNone hydrogens = {.is_some = *text};
  if (hydrogens.is_some) {
    char *rest;
    errno = 0;
    hydrogens.value = strtoll(text + 1, &rest, 10);
    if (*text != ':' || rest == text + 1 || *rest || errno) quit(usage);
  }

  if (letter == 'x') return (nmr_Role){.kind = nmr_Role_aside, .aside = hydrogens};
  if (hydrogens.is_some != (letter == 'r')) quit(usage);
  if (letter == 'r') return (nmr_Role){.kind = nmr_Role_reference, .reference = hydrogens.value};
  return (nmr_Role){.kind = nmr_Role_group};
}

static Ranges parse_ranges(const Spectrum *s, const Options *o) {
  // Each list has a spare item, so that none is of size zero.
  Span solvent_spans[o->solvent_count + 1];
  Ranges r = {resize(NULL, o->solvent_count + 1, sizeof *r.solvent),
              resize(NULL, o->mark_count + 1, sizeof *r.marks)};
  for (size_t i = 0; i < o->solvent_count; i++) {
    const char *text = o->solvent[i];
    solvent_spans[i] = parse_span(s, &text);
    if (*text) quit(usage);
    r.solvent[i] = solvent_region(s, solvent_spans[i]);
  }

  for (size_t i = 0; i < o->mark_count; i++) {
    const char *text = o->marks[i].text;
    r.marks[i].range = mark_region(s, parse_span(s, &text), solvent_spans, o->solvent_count);
    r.marks[i].role = parse_role(o->marks[i].letter, text);
  }
  return r;
}

static const char *describe(nmr_Problem problem) {
  switch (problem.kind) {
    case nmr_Problem_bad_spacing: return "the shifts and the frequency give no spacing in hertz";
    case nmr_Problem_bad_region: return "a solvent region isn't inside the spectrum";
    case nmr_Problem_bad_point: return "a point outside the solvent is huge, or isn't a number";
    case nmr_Problem_bad_total: return "the total has to be at least 1";
    case nmr_Problem_no_peaks: return "no peak stands clear of the noise";
    case nmr_Problem_no_quiet_parts: return "no part is quiet enough to draw a baseline through";
  }
  abort();
}

static const char *describe_fault(nmr_Fault fault) {
  switch (fault) {
    case nmr_Fault_empty: return "holds no point";
    case nmr_Fault_backward: return "is backward";
    case nmr_Fault_leaves_spectrum: return "leaves the spectrum";
    case nmr_Fault_holds_solvent: return "holds a solvent point";
    case nmr_Fault_bad_hydrogens: return "has to give at least 1 hydrogen";
    case nmr_Fault_overlaps: return "overlaps an earlier mark";
    case nmr_Fault_second_reference: return "is a second reference";
  }
  abort();
}

static _Noreturn void refuse(nmr_BadMarkOrProblem why, const MarkOption *typed) {
  if (why.kind == nmr_BadMarkOrProblem_Problem) quit(describe(why.Problem));
  MarkOption mark = typed[why.BadMark.mark];
  fprintf(stderr, "report: the mark -%c %s %s\n", mark.letter, mark.text,
          describe_fault(why.BadMark.fault));
  exit(1);
}

// Corrects the spectrum in place. The caller drops the result.
static nmr_MarkedAnalysis analyze(Spectrum *s, const Options *o, Ranges ranges) {
  nmr_RegionSlice solvent = {ranges.solvent, o->solvent_count};
  nmr_MarkSlice marks = {ranges.marks, o->mark_count};
  double hertz_per_point = fabs(s->ppm_per_point) * o->megahertz;
  nmr_MarkedAnalysisOrBadMarkOrProblem result = nmr_analyze_marked(
      (nmr_MutablePointSlice){s->points, s->size}, solvent, hertz_per_point, o->total, marks);
  if (result.kind != nmr_MarkedAnalysisOrBadMarkOrProblem_ok) refuse(result.failed, o->marks);
  if (!o->joins_satellites) return result.ok;

  // This step only reads the corrected points, so the phase and what's saved don't depend on it.
  nmr_IntegrationOrBadMarkOrProblem joined = nmr_integrate_joined(
      (nmr_PointSlice){s->points, s->size}, solvent, hertz_per_point, o->total, marks);
  if (joined.kind != nmr_IntegrationOrBadMarkOrProblem_ok) refuse(joined.failed, o->marks);
  nmr_drop_Integration(&result.ok.integration);
  return (nmr_MarkedAnalysis){.phase = result.ok.phase, .integration = joined.ok};
}

// Prints a group's count, its unrounded hydrogens and its amount, as far as they're known.
static void print_hydrogens(const nmr_Integration *found, size_t i) {
  nmr_IntOrNone count = {0};
  if (found->hydrogens.is_some) count = found->hydrogens.value.counts.data[i];

  if (count.is_some) {
    printf("  %" PRId64 " (%.2f)", count.value,
           found->groups.data[i].group.area / found->hydrogens.value.area_per_hydrogen);
  } else if (found->scale.is_some) {
    nmr_Reading reading = found->scale.value.readings.data[i];
    printf("  - (%.2f)%s", reading.hydrogens, reading.misses ? "  misses by over 0.2" : "");
    if (reading.amount.is_some) printf("  %.1f mol%%", 100 * reading.amount.value);
  } else if (found->hydrogens.is_some) {
    printf("  -");
  }
}

static bool has_total_or_reference(const Options *o) {
  for (size_t i = 0; i < o->mark_count; i++) {
    if (o->marks[i].letter == 'r') return true;
  }
  return o->total.is_some;
}

static void explain_no_counts(const Options *o, nmr_ScaleOrNone scale) {
  if (!has_total_or_reference(o)) {
    puts("The areas aren't near whole numbers of hydrogens, or those add up to more than 60. "
         "If you know the total, give it with -t.");
  } else if (!scale.is_some) {
    puts("The area that would set the scale isn't above zero.");
  } else if (scale.value.wrong_sum.is_some) {
    printf("The counts add up to %" PRId64 ", which isn't the total.\n", scale.value.wrong_sum.value);
  } else {
    puts("The areas aren't near whole numbers of hydrogens.");
  }
}

static void print_analysis(const Spectrum *s, const Options *o, const nmr_MarkedAnalysis *analysis) {
  const nmr_Integration *found = &analysis->integration;
  printf("phase: %.0f degrees at the first point, and %.0f more across the spectrum\n",
         analysis->phase.zero_order, analysis->phase.first_order);
  printf("%7s %7s %7s %10s%s\n", "ppm", "from", "to", "area",
         found->hydrogens.is_some || found->scale.is_some ? "  hydrogens" : "");

  for (size_t i = 0; i < found->groups.size; i++) {
    nmr_Group group = found->groups.data[i].group;
    printf("%7.2f %7.2f %7.2f %10.3g", ppm_at(s, group.center), ppm_at(s, group.range.start),
           ppm_at(s, group.range.end - 1), group.area);
    print_hydrogens(found, i);
    nmr_IntOrNone mark = found->groups.data[i].mark;
    if (mark.is_some) printf("  -%c %s", o->marks[mark.value].letter, o->marks[mark.value].text);
    puts(group.touches_solvent ? "  touches the solvent" : "");
  }
  if (!found->hydrogens.is_some) explain_no_counts(o, found->scale);
  if (fflush(stdout) || ferror(stdout)) quit("can't write the report");
}

static void write_spectrum(const Spectrum *s, const char *path) {
  FILE *file = fopen(path, "w");
  if (!file) quit("can't create the file for the corrected spectrum");
  for (size_t i = 0; i < s->size; i++) {
    fprintf(file, "%.7f %.17g %.17g\n", ppm_at(s, i), s->points[i].real, s->points[i].imag);
  }
  if (ferror(file) | fclose(file)) quit("can't write the corrected spectrum");
}

int main(int argc, char **argv) {
  Options options = parse_options(argc, argv);
  Spectrum spectrum = read_spectrum(stdin);
  Ranges ranges = parse_ranges(&spectrum, &options);
  nmr_MarkedAnalysis analysis = analyze(&spectrum, &options, ranges);
  print_analysis(&spectrum, &options, &analysis);
  if (options.output) write_spectrum(&spectrum, options.output);

  nmr_drop_MarkedAnalysis(&analysis);
  free(ranges.solvent);
  free(ranges.marks);
  free(spectrum.points);
  free(spectrum.shifts);
  free(options.solvent);
  free(options.marks);
}
