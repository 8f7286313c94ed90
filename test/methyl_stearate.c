// Prints a raw spectrum of methyl stearate, whose 28 chain hydrogens have large satellites.
#define FIRST_PPM 15.0
#define LAST_PPM -5.0
#include "../demo/raw.h"

int main(void) {
  Sample s = {.size = 65536, .sweep = hertz_at(LAST_PPM), .count = 5, .zero_order = 70,
              .first_order = -45, .noise = 1e-4, .wander = 0.1, .has_satellites = 1,
              .multiplets = {{hertz_at(3.67), 1, 0, 1, 3}, {hertz_at(2.30), 1, 7.5, 3, 2},
                             {hertz_at(1.62), 1, 7.3, 5, 2}, {hertz_at(1.26), 1, 0, 1, 28},
                             {hertz_at(0.88), 1, 6.9, 3, 3}}};
  print_raw(&s);
}
