// A simulated spectrometer. It records a decay in time and Fourier transforms it, as a real one
// does, so it shares no line shape or formula with the library.
#include <complex.h>
#include <math.h>
#include <stdint.h>
#include <stdlib.h>

enum { MAX_MULTIPLETS = 32 };

typedef struct {
  double hertz;     // From the first point.
  double width;     // At half height, in hertz.
  double coupling;  // In hertz.
  int lines;
  double hydrogens;
} Multiplet;

typedef struct {
  size_t size;   // A power of two.
  double sweep;  // In hertz.
  Multiplet multiplets[MAX_MULTIPLETS];
  int count;
  double zero_order, first_order;  // The rotation that would correct it, in degrees.
  double noise, wander;            // As shares of the height of a 1 Hz singlet of one hydrogen.
  double shoulder;                 // The share of each line that a poor shim moves to one side.
  double water_hertz, water_hydrogens;
  int is_zero_filled, has_satellites;
} Sample;

static uint64_t random_state;

static inline void seed_draws(uint64_t seed) { random_state = seed * 0x9e3779b97f4a7c15u; }

static double uniform(double low, double high) {
  random_state = random_state * 6364136223846793005u + 1442695040888963407u;
  return low + (high - low) * ((random_state >> 11) + 0.5) / 9007199254740992.0;
}

static double complex normal_pair(void) {
  double radius = sqrt(-2 * log(uniform(0, 1)));
  return radius * cexp(I * uniform(0, 2 * M_PI));
}

static void transform(double complex *x, size_t size) {
  for (size_t i = 1, j = 0; i < size; i++) {
    size_t bit = size >> 1;
    for (; j & bit; bit >>= 1) j ^= bit;
    j ^= bit;
    if (i < j) {
      double complex held = x[i];
      x[i] = x[j];
      x[j] = held;
    }
  }
  for (size_t half = 1; half < size; half *= 2) {
    for (size_t k = 0; k < half; k++) {
      double complex twiddle = cexp(-I * M_PI * k / half);
      for (size_t at = k; at < size; at += 2 * half) {
        double complex turned = twiddle * x[at + half];
        x[at + half] = x[at] - turned;
        x[at] += turned;
      }
    }
  }
}

static void add_line(const Sample *s, double complex *decay, double hertz, double width,
                     double complex amplitude) {
  double complex step = cexp((2 * I * hertz - width) * M_PI / s->sweep);
  for (size_t t = 0; t < s->size && fabs(creal(amplitude)) + fabs(cimag(amplitude)) > 1e-12; t++) {
    decay[t] += amplitude;
    amplitude *= step;
  }
}

static void add_multiplet(const Sample *s, double complex *decay, Multiplet m) {
  double share = m.hydrogens / pow(2, m.lines - 1);
  for (int line = 0; line < m.lines; line++) {
    double hertz = m.hertz + (line - (m.lines - 1) / 2.0) * m.coupling;
    add_line(s, decay, hertz, m.width, share * (1 - s->shoulder - 0.011 * s->has_satellites));
    add_line(s, decay, hertz + 0.9, m.width + 0.8, share * s->shoulder);
    add_line(s, decay, hertz - 64, m.width, share * 0.0055 * s->has_satellites);
    add_line(s, decay, hertz + 64, m.width, share * 0.0055 * s->has_satellites);
    share *= (m.lines - 1.0 - line) / (line + 1);
  }
}

// Returns the raw spectrum, which the caller frees.
static double complex *record(const Sample *s) {
  double complex *x = calloc(s->size, sizeof *x);
  if (!x) abort();
  for (int i = 0; i < s->count; i++) add_multiplet(s, x, s->multiplets[i]);
  add_line(s, x, s->water_hertz, 3, s->water_hydrogens * cexp(I * uniform(0, 2 * M_PI)));

  double height = s->sweep / M_PI;
  for (size_t t = 0; t < s->size; t++) {
    x[t] += s->noise * height / sqrt(s->size) * normal_pair();
    if (s->is_zero_filled) x[t] *= t < s->size / 2 ? 2 * exp(-M_PI * 0.3 * t / s->sweep) : 0;
  }
  x[0] /= 2;
  transform(x, s->size);

  for (int wave = 1; wave <= 3; wave++) {
    double cycles = uniform(wave - 1, wave);
    double complex forward = normal_pair(), backward = normal_pair();
    for (size_t i = 0; i < s->size; i++) {
      double complex turn = cexp(2 * M_PI * I * cycles * i / s->size);
      x[i] += s->wander * height / (2 * wave) * (forward * turn + backward * conj(turn));
    }
  }
  for (size_t i = 0; i < s->size; i++) {
    x[i] *= cexp(-I * (s->zero_order + s->first_order * i / s->size) * M_PI / 180);
  }
  return x;
}
