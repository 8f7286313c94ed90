// Prints the raw spectrum of one of the scripts' samples. Its arguments are the sample's name, the
// number that varies the sample if it has one, and a seed for the noise.
#include <string.h>

#include "../demo/raw.h"

static const Axis usual = {12, 0, 32768}, wide = {15, -5, 65536};

// This is demo/ethyl_acetate.c, for making rougher versions of it.
static void ethyl_acetate(double water, double noise, int has_satellites) {
  Axis axis = {10, -2, 32768};
  print_raw(axis, (Sample){
    .zero_order = 70, .first_order = -45, .noise = noise, .wander = 0.1, .count = 4,
    .water_hertz = hertz_at(axis, 1.56), .water_hydrogens = water, .has_satellites = has_satellites,
    .multiplets = {{hertz_at(axis, 7.26), 0.8, 0, 1, 1}, {hertz_at(axis, 4.12), 1, 7.1, 4, 2},
                   {hertz_at(axis, 2.05), 1, 0, 1, 3}, {hertz_at(axis, 1.26), 1, 7.1, 3, 3}}});
}

// Two of the singlets are close enough to make one group.
static void close_singlets(void) {
  print_raw(wide, (Sample){
    .zero_order = -130, .first_order = 80, .noise = 1e-3, .wander = 0.1, .count = 4,
    .multiplets = {{hertz_at(wide, 7.34), 1, 0, 1, 2}, {hertz_at(wide, 7.30), 1, 0, 1, 1},
                   {hertz_at(wide, 3.80), 1, 0, 1, 3}, {hertz_at(wide, 3.60), 1, 0, 1, 3}}});
}

// Its 28 chain hydrogens have large satellites.
static void methyl_stearate(void) {
  print_raw(wide, (Sample){
    .zero_order = 70, .first_order = -45, .noise = 1e-4, .wander = 0.1, .count = 5,
    .has_satellites = 1,
    .multiplets = {{hertz_at(wide, 3.67), 1, 0, 1, 3}, {hertz_at(wide, 2.30), 1, 7.5, 3, 2},
                   {hertz_at(wide, 1.62), 1, 7.3, 5, 2}, {hertz_at(wide, 1.26), 1, 0, 1, 28},
                   {hertz_at(wide, 0.88), 1, 6.9, 3, 3}}});
}

// An isopropyl group's septet, 720 Hz from water.
static void septet(double water) {
  print_raw(usual, (Sample){
    .zero_order = 70, .first_order = -45, .noise = 1e-4, .count = 4,
    .multiplets = {{hertz_at(usual, 7.3), 1, 7, 2, 2}, {hertz_at(usual, 4.7), 1, 0, 1, water},
                   {hertz_at(usual, 2.9), 1, 7, 7, 1}, {hertz_at(usual, 1.2), 1, 7, 2, 6}}});
}

// A quartet that's 100 Hz from water, which has a phase of its own.
static void quartet(double water) {
  print_raw(usual, (Sample){
    .zero_order = 70, .first_order = -45, .noise = 1e-3, .count = 2,
    .water_hertz = hertz_at(usual, 4.8), .water_hydrogens = water,
    .multiplets = {{hertz_at(usual, 5.05), 1.3, 3.5, 4, 1}, {hertz_at(usual, 1.4), 1.3, 7, 2, 3}}});
}

// Its COOH is 8 Hz wide, and there's only one other signal to set the slope.
static void pivalic_acid(double first_order) {
  Axis axis = {14, -2, 32768};
  print_raw(axis, (Sample){
    .zero_order = 70, .first_order = first_order, .noise = 1e-3, .count = 2,
    .multiplets = {{hertz_at(axis, 11.5), 8, 0, 1, 1}, {hertz_at(axis, 1.23), 1, 0, 1, 9}}});
}

// A quintet that's about 25 times as high as the noise, and a triplet.
static void quintet(double first_order) {
  print_raw(usual, (Sample){
    .zero_order = 70, .first_order = first_order, .noise = 0.01, .count = 2,
    .multiplets = {{hertz_at(usual, 8.6), 1.6, 4, 5, 1}, {hertz_at(usual, 4.4), 0.9, 6, 3, 2}}});
}

// An NH that's 8 Hz wide, far from water.
static void amide(double water) {
  print_raw(usual, (Sample){
    .zero_order = 70, .first_order = 60, .noise = 1e-3, .count = 4,
    .multiplets = {{hertz_at(usual, 9.0), 8, 0, 1, 1}, {hertz_at(usual, 7.3), 2, 7, 3, 2},
                   {hertz_at(usual, 4.7), 1, 0, 1, water}, {hertz_at(usual, 1.2), 1, 7, 2, 6}}});
}

// Water would lie between two of its multiplets, and their satellites leave no quiet gap.
static void menthol(Axis axis, double water, double noise) {
  print_raw(axis, (Sample){
    .zero_order = 70, .first_order = -45, .noise = noise, .has_satellites = 1, .count = 12,
    .multiplets = {{hertz_at(axis, 3.41), 1, 7, 4, 1}, {hertz_at(axis, 2.17), 1, 7, 7, 1},
                   {hertz_at(axis, 1.97), 1, 6, 4, 1}, {hertz_at(axis, 1.66), 1, 5, 4, 2},
                   {hertz_at(axis, 1.42), 1, 6.5, 5, 1}, {hertz_at(axis, 1.35), 8, 0, 1, 1},
                   {hertz_at(axis, 1.11), 1, 7, 5, 1}, {hertz_at(axis, 0.97), 1, 9, 4, 2},
                   {hertz_at(axis, 0.92), 1, 6.8, 2, 6}, {hertz_at(axis, 0.85), 1, 9, 4, 1},
                   {hertz_at(axis, 0.81), 1, 7, 2, 3}, {hertz_at(axis, 1.56), 3, 0, 1, water}}});
}

int main(int argc, char **argv) {
  if (argc < 2 || argc > 4) return 2;
  const char *name = argv[1];
  double number = argc > 2 ? atof(argv[2]) : 0;
  if (argc > 3) seed_draws(atoi(argv[3]));

  if (!strcmp(name, "noisy_acetate")) ethyl_acetate(2.5, 0.005, 1);
  else if (!strcmp(name, "very_wet_acetate")) ethyl_acetate(100, 1e-3, 0);
  else if (!strcmp(name, "close_singlets")) close_singlets();
  else if (!strcmp(name, "methyl_stearate")) methyl_stearate();
  else if (!strcmp(name, "septet")) septet(number);
  else if (!strcmp(name, "quartet")) quartet(number);
  else if (!strcmp(name, "pivalic_acid")) pivalic_acid(number);
  else if (!strcmp(name, "quintet")) quintet(number);
  else if (!strcmp(name, "amide")) amide(number);
  else if (!strcmp(name, "menthol")) menthol(usual, number, 2e-4);
  else if (!strcmp(name, "noisy_menthol")) menthol(usual, number, 5e-4);
  else if (!strcmp(name, "wide_menthol")) menthol((Axis){16, -4, 65536}, number, 1e-3);
  else return 2;
}
