// Draws the parts of random molecules, and measures how well they were phased. The order of the
// draws decides which molecules a seed gives.
#include "instrument.h"
#include "nmr.h"

// Draws the sample's phase error, with a first-order angle of up to this many degrees each way.
static inline void draw_phase(Sample *s, double max_first_order) {
  s->zero_order = uniform(-180, 180);
  s->first_order = uniform(-max_first_order, max_first_order);
}

// Draws a multiplet's coupling, its number of lines and its hydrogens.
static inline Multiplet draw_multiplet(double hertz, double width, int max_lines) {
  static const int hydrogens[] = {1, 1, 1, 2, 2, 2, 3, 3, 6, 9};
  Multiplet m = {.hertz = hertz, .width = width};
  m.coupling = uniform(2, 12);
  m.lines = uniform(1, max_lines + 1);
  m.hydrogens = hydrogens[(int)uniform(0, 10)];
  return m;
}

// Returns the worst phase error at any multiplet, in degrees.
static inline double phase_error(const Sample *s, nmr_Phase phase) {
  double worst = 0;
  for (int i = 0; i < s->count; i++) {
    double position = s->multiplets[i].hertz / s->sweep;
    double error = phase.zero_order - s->zero_order + (phase.first_order - s->first_order) * position;
    worst = fmax(worst, fabs(remainder(error, 360)));
  }
  return worst;
}
