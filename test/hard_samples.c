// Prints a simulated raw spectrum that's hard to correct. Its arguments are the sample's name, a
// number that varies the sample, and a seed for the noise.
#include <string.h>

static double first_ppm = 12, last_ppm = 0;
#define FIRST_PPM first_ppm
#define LAST_PPM last_ppm
#include "../demo/raw.h"

// An isopropyl group's septet, 720 Hz from water.
static Sample septet(double water) {
  return (Sample){.first_order = -45, .noise = 1e-4, .count = 4,
                  .multiplets = {{hertz_at(7.3), 1, 7, 2, 2}, {hertz_at(4.7), 1, 0, 1, water},
                                 {hertz_at(2.9), 1, 7, 7, 1}, {hertz_at(1.2), 1, 7, 2, 6}}};
}

// A quartet that's 100 Hz from water, which has a phase of its own.
static Sample quartet(double water) {
  return (Sample){.first_order = -45, .noise = 1e-3, .count = 2,
                  .water_hertz = hertz_at(4.8), .water_hydrogens = water,
                  .multiplets = {{hertz_at(5.05), 1.3, 3.5, 4, 1}, {hertz_at(1.4), 1.3, 7, 2, 3}}};
}

static Sample pivalic_acid(double first_order) {
  first_ppm = 14, last_ppm = -2;
  return (Sample){.first_order = first_order, .noise = 1e-3, .count = 2,
                  .multiplets = {{hertz_at(11.5), 8, 0, 1, 1}, {hertz_at(1.23), 1, 0, 1, 9}}};
}

// A quintet that's about 25 times as high as the noise, and a triplet.
static Sample quintet(double first_order) {
  return (Sample){.first_order = first_order, .noise = 0.01, .count = 2,
                  .multiplets = {{hertz_at(8.6), 1.6, 4, 5, 1}, {hertz_at(4.4), 0.9, 6, 3, 2}}};
}

// An NH that's 8 Hz wide, far from water.
static Sample amide(double water) {
  return (Sample){.first_order = 60, .noise = 1e-3, .count = 4,
                  .multiplets = {{hertz_at(9.0), 8, 0, 1, 1}, {hertz_at(7.3), 2, 7, 3, 2},
                                 {hertz_at(4.7), 1, 0, 1, water}, {hertz_at(1.2), 1, 7, 2, 6}}};
}

// Water would lie between two of its multiplets, and their satellites leave no quiet gap.
static Sample menthol(double water, double noise) {
  return (Sample){.first_order = -45, .noise = noise, .has_satellites = 1, .count = 12,
                  .multiplets = {{hertz_at(3.41), 1, 7, 4, 1}, {hertz_at(2.17), 1, 7, 7, 1},
                                 {hertz_at(1.97), 1, 6, 4, 1}, {hertz_at(1.66), 1, 5, 4, 2},
                                 {hertz_at(1.42), 1, 6.5, 5, 1}, {hertz_at(1.35), 8, 0, 1, 1},
                                 {hertz_at(1.11), 1, 7, 5, 1}, {hertz_at(0.97), 1, 9, 4, 2},
                                 {hertz_at(0.92), 1, 6.8, 2, 6}, {hertz_at(0.85), 1, 9, 4, 1},
                                 {hertz_at(0.81), 1, 7, 2, 3}, {hertz_at(1.56), 3, 0, 1, water}}};
}

static Sample wide_menthol(double water) {
  first_ppm = 16, last_ppm = -4;
  Sample s = menthol(water, 1e-3);
  s.size = 65536;
  return s;
}

int main(int argc, char **argv) {
  if (argc != 4) return 2;
  double number = atof(argv[2]);
  Sample s;
  if (!strcmp(argv[1], "septet")) s = septet(number);
  else if (!strcmp(argv[1], "quartet")) s = quartet(number);
  else if (!strcmp(argv[1], "pivalic_acid")) s = pivalic_acid(number);
  else if (!strcmp(argv[1], "quintet")) s = quintet(number);
  else if (!strcmp(argv[1], "amide")) s = amide(number);
  else if (!strcmp(argv[1], "menthol")) s = menthol(number, number ? 2e-4 : 5e-4);
  else if (!strcmp(argv[1], "wide_menthol")) s = wide_menthol(number);
  else return 2;

  if (!s.size) s.size = 32768;
  s.sweep = hertz_at(LAST_PPM);
  s.zero_order = 70;
  random_state = atoi(argv[3]) * 0x9e3779b97f4a7c15u;
  print_raw(&s);
}
