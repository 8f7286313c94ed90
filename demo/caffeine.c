// Prints a simulated raw spectrum for report.c to read: caffeine with 20 mol% of ethyl acetate.
#include "raw.h"

int main(void) {
  Axis axis = {.first_ppm = 15, .last_ppm = -5, .size = 65536};
  Sample s = {
    .multiplets = {
      {.hertz = hertz_at(axis, 7.51), .width = 1, .lines = 1, .hydrogens = 1},
      {.hertz = hertz_at(axis, 4.00), .width = 1, .lines = 1, .hydrogens = 3},
      {.hertz = hertz_at(axis, 3.59), .width = 1, .lines = 1, .hydrogens = 3},
      {.hertz = hertz_at(axis, 3.41), .width = 1, .lines = 1, .hydrogens = 3},
      // The ethyl acetate.
      {.hertz = hertz_at(axis, 4.12), .width = 1, .lines = 4, .coupling = 7.1, .hydrogens = 0.4},
      {.hertz = hertz_at(axis, 2.05), .width = 1, .lines = 1, .hydrogens = 0.6},
      {.hertz = hertz_at(axis, 1.26), .width = 1, .lines = 3, .coupling = 7.1, .hydrogens = 0.6},
    },
    .count = 7,
    .zero_order = 70,
    .first_order = -45,
    .noise = 1e-3,
    .wander = 0.1,
  };
  print_raw(axis, s);
}
