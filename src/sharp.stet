// Finds the sharp lines of a spectrum whose phase and baseline are still unknown. It goes by the
// size of the complex curvature, which doesn't depend on the phase, and hardly on the baseline.

import ./signal { significance }
import ./spectrum { Masked, Point, Region }

// A run of points that curves more than noise does. It holds one line, or several that are close.
pub data Feature {
  region: Region,
  // The sum of each point's curvature times its size. A symmetric line's dispersion cancels out of
  // that, so its angle is the line's phase.
  direction: Point,
  // The sum of the squared curvatures, in units of the threshold that they passed.
  strength: F64,
}

pub data SharpLines {
  // Roughly the width of the main lines, in points.
  width: Int,
  features: List<Feature>,
}

// The search for the lines' width starts here, below which no instrument resolves anything.
const min_width_hertz = 0.25

// Anything that's wider than this share of the spectrum is taken for baseline.
const max_width_share = 1.0 / 24.0

// The lower quartile of the squared size of complex noise, in variances of one of its parts.
const noise_quartile = 0.5754

// In a very clean spectrum, a tall line's tails would pass the noise test for a long way.
const min_share_of_tallest = 1e-3

// Curvature that's smaller than this, in a spectrum scaled to 1, may only be rounding.
const min_curvature = 1e-9

// Looks at ever wider scales, and stops at the first where the lines stand out more than at the
// next. A wider one would blur a multiplet into a single line.
pub fn find(masked: Masked) -> SharpLines {
  reals = masked.points.map(point => point.real)
  imags = masked.points.map(point => point.imag)
  stretches = masked.stretches()

  var width = masked.points_in(min_width_hertz)
  var best = SharpLines { width, features: [] }, best_response = 0.0
  while F64(width) <= F64(reals.size) * max_width_share {
    curves = stretches.map(stretch => Curve.new(reals, imags, stretch, width))
    threshold = squared_threshold(curves) else break
    features = curves.flat_map(curve => curve.features(threshold))

    // For a Lorentzian line, this is largest near its width at half height.
    response = threshold * features.sum(feature => feature.strength) / F64(width).powi(2)
    if response < best_response { break }
    if response > 0.0 {
      (best, best_response) = (SharpLines { width, features }, response)
    }

    width *= 2
  }

  best
}

// The curvature of one stretch, at one scale. Its first value belongs to the point `start`.
type Curve { start: Int, width: Int, values: List<Point> }

fn Curve.new(reals: [F64], imags: [F64], stretch: Region, width: Int) -> Curve {
  real = signal.curvatures(reals[stretch.start..stretch.end], width)
  imag = signal.curvatures(imags[stretch.start..stretch.end], width)
  values = List.filled_by(real.size, at => Point { real: real[at], imag: imag[at] })
  Curve { start: stretch.start + 3 * width / 2, width, values }
}

// Returns the squared curvature that a line has to exceed, or none if no stretch is wide enough.
fn squared_threshold(curves: [Curve]) -> F64? {
  squares = curves.flat_map(curve => curve.values.map(value => value.squared_magnitude()))
  tallest = try squares.max()
  variance = (try signal.lower_quartile(squares)) / noise_quartile
  floor = max(tallest * min_share_of_tallest.powi(2), min_curvature.powi(2))
  max(variance * significance.powi(2), floor)
}

// A run goes on down to half the threshold, and over short dips, so that noise doesn't chop a long
// tail into features of its own.
fn Curve.features(self, threshold: F64) -> List<Feature> {
  raised = spectrum.runs(@values, value => value.squared_magnitude() > threshold / 4.0)
  runs = spectrum.join_close(raised, 2 * @width + 2)
  runs.filter(run => @has_summit(run, threshold)).map(run => @feature(run, threshold))
}

// A run that only climbs toward an edge is the tail of something that's out of sight, such as the
// solvent, whose phase needn't be the sample's.
fn Curve.has_summit(self, run: Region, threshold: F64) -> Bool {
  offset =
    @values[run.start..run.end].find_max_by(value => value.squared_magnitude()) else return false

  at = run.start + offset
  @values[at].squared_magnitude() > threshold and @width < at < @values.size - 1 - @width
}

fn Curve.feature(self, run: Region, threshold: F64) -> Feature {
  var direction = Point.zero(), energy = 0.0
  for value in @values[run.start..run.end] {
    square = value.squared_magnitude()
    direction.real += value.real * square.sqrt()
    direction.imag += value.imag * square.sqrt()
    energy += square
  }

  region = Region { start: @start + run.start, end: @start + run.end }
  Feature { region, direction, strength: energy / threshold }
}
