// Prints a simulated raw spectrum for report.c to read: ethyl acetate in wet chloroform, at 400 MHz.
#define FIRST_PPM 10.0
#define LAST_PPM -2.0
#include "raw.h"

// test/hosts.sh also builds rougher samples, by defining these.
#ifndef NOISE
#define NOISE 1e-3
#endif
#ifndef HAS_SATELLITES
#define HAS_SATELLITES 0
#endif
#ifndef WATER
#define WATER 2.5
#endif

int main(void) {
  Sample s = {
    .size = 32768,
    .sweep = hertz_at(LAST_PPM),
    .multiplets = {
      {.hertz = hertz_at(7.26), .width = 0.8, .lines = 1, .hydrogens = 1},  // The chloroform.
      {.hertz = hertz_at(4.12), .width = 1, .lines = 4, .coupling = 7.1, .hydrogens = 2},
      {.hertz = hertz_at(2.05), .width = 1, .lines = 1, .hydrogens = 3},
      {.hertz = hertz_at(1.26), .width = 1, .lines = 3, .coupling = 7.1, .hydrogens = 3},
    },
    .count = 4,
    .water_hertz = hertz_at(1.56),
    .water_hydrogens = WATER,
    .zero_order = 70,
    .first_order = -45,
    .noise = NOISE,
    .wander = 0.1,
    .has_satellites = HAS_SATELLITES,
  };
  print_raw(&s);
}
