// The small caller, with a stand-in for the analysis that prints the solvent regions and marks.
#include <inttypes.h>
#include <stdio.h>
#include <stdlib.h>

#include "nmr.h"

static void print_range(char letter, nmr_Region range) {
  printf("-%c %" PRId64 " %" PRId64 "\n", letter, range.start, range.end);
}

static nmr_MarkedAnalysisOrBadMarkOrProblem print_ranges(
    nmr_MutablePointSlice points, nmr_RegionSlice solvent, double spacing, nmr_IntOrNone total,
    nmr_MarkSlice marks) {
  (void)points, (void)spacing, (void)total;
  for (size_t i = 0; i < solvent.size; i++) print_range('s', solvent.data[i]);
  for (size_t i = 0; i < marks.size; i++) print_range('g', marks.data[i].range);
  exit(0);
}

#define nmr_analyze_marked print_ranges
#include "../demo/report.c"
