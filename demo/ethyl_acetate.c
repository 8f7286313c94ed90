// Prints a simulated raw spectrum for report.c to read: ethyl acetate in wet chloroform, at 400 MHz.
#include "raw.h"

int main(void) {
  Axis axis = {.first_ppm = 10, .last_ppm = -2, .size = 32768};
  Sample s = {
    .multiplets = {
      {.hertz = hertz_at(axis, 7.26), .width = 0.8, .lines = 1, .hydrogens = 1},  // The chloroform.
      {.hertz = hertz_at(axis, 4.12), .width = 1, .lines = 4, .coupling = 7.1, .hydrogens = 2},
      {.hertz = hertz_at(axis, 2.05), .width = 1, .lines = 1, .hydrogens = 3},
      {.hertz = hertz_at(axis, 1.26), .width = 1, .lines = 3, .coupling = 7.1, .hydrogens = 3},
    },
    .count = 4,
    .water_hertz = hertz_at(axis, 1.56),
    .water_hydrogens = 2.5,
    .zero_order = 70,
    .first_order = -45,
    .noise = 1e-3,
    .wander = 0.1,
  };
  print_raw(axis, s);
}
