// Simulates a 400 MHz spectrometer, and prints what it records for report.c to read.
#include <stdio.h>

#include "../test/instrument.h"

// The shifts run from the first down to the last.
typedef struct { double first_ppm, last_ppm; size_t size; } Axis;

static double hertz_at(Axis axis, double ppm) { return (axis.first_ppm - ppm) * 400; }

// The axis sets the sample's size and sweep.
static void print_raw(Axis axis, Sample s) {
  s.size = axis.size;
  s.sweep = hertz_at(axis, axis.last_ppm);
  double complex *points = record(&s);
  for (size_t i = 0; i < s.size; i++) {
    double ppm = axis.first_ppm + (axis.last_ppm - axis.first_ppm) * i / s.size;
    printf("%.7f %.6g %.6g\n", ppm, creal(points[i]), cimag(points[i]));
  }
  free(points);
}
