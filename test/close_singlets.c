// Prints a simulated raw spectrum in which two singlets are close enough to make one group.
#define FIRST_PPM 15.0
#define LAST_PPM -5.0
#include "../demo/raw.h"

int main(void) {
  Sample s = {.size = 65536, .sweep = hertz_at(LAST_PPM), .count = 4, .zero_order = -130,
              .first_order = 80, .noise = 1e-3, .wander = 0.1,
              .multiplets = {{hertz_at(7.34), 1, 0, 1, 2}, {hertz_at(7.30), 1, 0, 1, 1},
                             {hertz_at(3.80), 1, 0, 1, 3}, {hertz_at(3.60), 1, 0, 1, 3}}};
  print_raw(&s);
}
