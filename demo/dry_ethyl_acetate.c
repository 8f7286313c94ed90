// Prints a simulated raw spectrum for report.c to read: dry ethyl acetate at 400 MHz, with so little
// noise that its carbon-13 satellites stand clear.
#include "raw.h"

int main(void) {
  Axis axis = {.first_ppm = 15, .last_ppm = -5, .size = 65536};
  Sample s = {
    .multiplets = {
      {.hertz = hertz_at(axis, 4.12), .width = 1, .lines = 4, .coupling = 7.1, .hydrogens = 2},
      {.hertz = hertz_at(axis, 2.05), .width = 1, .lines = 1, .hydrogens = 3},
      {.hertz = hertz_at(axis, 1.26), .width = 1, .lines = 3, .coupling = 7.1, .hydrogens = 3},
    },
    .count = 3,
    .zero_order = 70,
    .first_order = -45,
    .noise = 1e-4,
    .wander = 0.1,
    .has_satellites = 1,
  };
  print_raw(axis, s);
}
