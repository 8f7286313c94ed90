// Simulates a 400 MHz spectrometer, whose axis runs from FIRST_PPM down to LAST_PPM.
#include <stdio.h>

#include "../test/instrument.h"

static double hertz_at(double ppm) { return (FIRST_PPM - ppm) * 400; }

// Prints the sample's raw spectrum, for report.c to read.
static void print_raw(const Sample *s) {
  double complex *points = record(s);
  for (size_t i = 0; i < s->size; i++) {
    double ppm = FIRST_PPM + (LAST_PPM - FIRST_PPM) * i / s->size;
    printf("%.7f %.6g %.6g\n", ppm, creal(points[i]), cimag(points[i]));
  }
  free(points);
}
