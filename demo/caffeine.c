// Prints a simulated raw spectrum for report.c to read: caffeine with 20 mol% of ethyl acetate.
#define FIRST_PPM 15.0
#define LAST_PPM -5.0
#include "raw.h"

int main(void) {
  Sample s = {
    .size = 65536,
    .sweep = hertz_at(LAST_PPM),
    .multiplets = {
      {.hertz = hertz_at(7.51), .width = 1, .lines = 1, .hydrogens = 1},
      {.hertz = hertz_at(4.00), .width = 1, .lines = 1, .hydrogens = 3},
      {.hertz = hertz_at(3.59), .width = 1, .lines = 1, .hydrogens = 3},
      {.hertz = hertz_at(3.41), .width = 1, .lines = 1, .hydrogens = 3},
      // The ethyl acetate.
      {.hertz = hertz_at(4.12), .width = 1, .lines = 4, .coupling = 7.1, .hydrogens = 0.4},
      {.hertz = hertz_at(2.05), .width = 1, .lines = 1, .hydrogens = 0.6},
      {.hertz = hertz_at(1.26), .width = 1, .lines = 3, .coupling = 7.1, .hydrogens = 0.6},
    },
    .count = 7,
    .zero_order = 70,
    .first_order = -45,
    .noise = 1e-3,
    .wander = 0.1,
  };
  print_raw(&s);
}
