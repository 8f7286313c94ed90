// Prints a simulated raw spectrum for report.c to read: ethyl acetate in wet chloroform, at 400 MHz.
#include <stdio.h>

#include "../test/instrument.h"

// test/hosts.sh also builds rougher samples, by defining these.
#ifndef NOISE
#define NOISE 1e-3
#endif
#ifndef HAS_SATELLITES
#define HAS_SATELLITES 0
#endif
#ifndef WATER
#define WATER 2.5
#endif

static const double megahertz = 400, first_ppm = 10, last_ppm = -2;

static double hertz_at(double ppm) { return (first_ppm - ppm) * megahertz; }

int main(void) {
  Sample s = {
    .size = 32768,
    .sweep = hertz_at(last_ppm),
    .multiplets = {
      {.hertz = hertz_at(7.26), .width = 0.8, .lines = 1, .hydrogens = 1},  // The chloroform.
      {.hertz = hertz_at(4.12), .width = 1, .lines = 4, .coupling = 7.1, .hydrogens = 2},
      {.hertz = hertz_at(2.05), .width = 1, .lines = 1, .hydrogens = 3},
      {.hertz = hertz_at(1.26), .width = 1, .lines = 3, .coupling = 7.1, .hydrogens = 3},
    },
    .count = 4,
    .water_hertz = hertz_at(1.56),
    .water_hydrogens = WATER,
    .zero_order = 70,
    .first_order = -45,
    .noise = NOISE,
    .wander = 0.1,
    .has_satellites = HAS_SATELLITES,
  };

  double complex *points = record(&s);
  for (size_t i = 0; i < s.size; i++) {
    double ppm = first_ppm + (last_ppm - first_ppm) * i / s.size;
    printf("%.7f %.6g %.6g\n", ppm, creal(points[i]), cimag(points[i]));
  }
  free(points);
}
