// Finds the sharp lines of a spectrum whose phase and baseline are still unknown. It goes by the
// size of the complex curvature, which doesn't depend on the phase, and hardly on the baseline.

import ./background
import ./signal { significance }
import ./spectrum { Masked, Point, Region }

// A run of points that curves more than noise does. It holds one line, or several that are close.
pub data Feature {
  region: Region,
  // The sum of each point's curvature times its size. A symmetric line's dispersion cancels out of
  // that, so its angle is the line's phase.
  direction: Point,
  // The sum of the squared curvatures.
  energy: F64,
  // This grows as the square of the error that noise and the background may leave in `direction`.
  doubt: F64,
  // How much of the energy would have to move to make the feature its own mirror image.
  asymmetry: F64,
}

pub data SharpLines {
  // Roughly the width of the main lines, in points.
  width: Size,
  // These are in order, and don't overlap.
  features: List<Feature>,
  // All that the wider scales show, where one feature may cover a multiplet, or several.
  blurred: List<Feature> = [],
}

// Whether the lines could be those of a spectrum of `size` points.
pub spec fn SharpLines.are_within(self, size: Int) -> Bool {
  @width <= max(size, 1) and every feature in @features { feature.region.is_within(size) }
}

// The search for the lines' width starts here, below which no instrument resolves anything.
const min_width_hertz = 0.25

// The search for broad lines among sharp ones ends here.
const max_broad_hertz = 30.0

// Anything that's wider than this share of the spectrum is taken for baseline.
const max_width_share = 1.0 / 24.0

// The lower quartile of the squared size of complex noise, in variances of one of its parts.
const noise_quartile = 0.5754

// Points that were saved with six digits are rough by about this share near the tallest line.
const min_share_of_tallest = 1e-6

// Curvature that's smaller than this, in a spectrum scaled to 1, may only be rounding.
const min_curvature = 1e-9

// A background under this share of the threshold is left in, as it seldom lifts noise over that.
const min_background = 0.4

// The points of a multiplet may nearly cancel each other's directions. What's left is then down to
// its shape, by this share of its energy, and may even point the wrong way.
const shape_error = 0.01

// The features that show when the curvature is taken over `width` points.
data Scale { width: Size, features: List<Feature> }

// Finds the main lines, and then adds the broad ones that wider scales show clear of those.
pub fn find(masked: Masked) -> SharpLines {
  claim result.are_within(masked.points.size)

  (main, next) = main_scale(masked)
  var lines = SharpLines { width: main.width, features: main.features }
  wider = next else return lines
  lines.add_broad(wider.features)

  var width = 2 * wider.width
  while can_be_line(width, masked) and width <= masked.points_in(max_broad_hertz) {
    decreases masked.points.size - width

    lines.add_broad(features_at(masked, width))
    width *= 2
  }

  lines
}

// Returns roughly the width of the main lines, in points.
pub fn line_width(masked: Masked) -> Size { main_scale(masked).0.width }

// Looks at ever wider scales. The main lines are those of the first scale where they stand out more
// than at the next, since a wider one would blur a multiplet into a single line. Returns that
// scale, and the next unless the spectrum is too short for one.
fn main_scale(masked: Masked) -> (Scale, Scale?) {
  claim result.0.is_within(masked.points.size)
  claim if result.1 is some(next) { next.is_within(masked.points.size) }

  var width = masked.points_in(min_width_hertz)
  var best = Scale { width, features: [] }, best_response = 0.0
  while can_be_line(width, masked) {
    decreases masked.points.size - width

    scale = Scale { width, features: features_at(masked, width) }

    // For a Lorentzian line, this is largest near its width at half height.
    response = scale.features.sum(feature => feature.energy) / F64(width).powi(2)
    if response < best_response { return (best, scale) }
    if response > 0.0 { (best, best_response) = (scale, response) }
    width *= 2
  }

  (best, none)
}

spec fn Scale.is_within(self, size: Int) -> Bool {
  1 <= @width <= max(size, 1) and every feature in @features { feature.region.is_within(size) }
}

fn can_be_line(width: Int, masked: Masked) -> Bool {
  F64(width) <= F64(masked.points.size) * max_width_share
}

// Takes in the features of a wider scale. Only those that overlap no known line are new lines.
fn SharpLines.add_broad(edit self, features: [Feature]) {
  new = features.filter(feature => {
    next = @features.partition_point(known => known.region.end <= feature.region.start)
    next == @features.size or feature.region.end <= @features[next].region.start
  })

  @features.append(new)
  @features.sort_by(feature => feature.region.start)
  @blurred.extend(features)
}

fn features_at(masked: Masked, width: Size) -> List<Feature> {
  proved require 1 <= width <= masked.points.size

  claim every feature in result { feature.region.is_within(masked.points.size) }

  curves = masked.stretches().map(stretch => Curve.new(masked, stretch, width))
  squared_threshold = squared_threshold_of(curves) else return []
  curves.flat_map(curve => curve.features(squared_threshold))
}

// The curvature of one stretch, at one scale. Its first value belongs to the point `start`.
type Curve { start: Size, width: Size, values: List<Point> }

fn Curve.new(masked: Masked, stretch: Region, width: Size) -> Curve {
  proved require stretch.is_within(masked.points.size), 1 <= width <= masked.points.size

  claim result.values.is_empty() or result.start + result.values.size <= masked.points.size

  points = masked.points[stretch.start..stretch.end]
  real = signal.curvatures(points.map(point => point.real), width)
  imag = signal.curvatures(points.map(point => point.imag), width)
  values = List.filled_by(real.size, at => Point { real: real[at], imag: imag[at] })
  Curve { start: stretch.start + 3 * width / 2, width, values }
}

// Returns the squared curvature that a line has to exceed, or none if no stretch is wide enough.
fn squared_threshold_of(curves: [Curve]) -> F64? {
  squares = curves.flat_map(curve => curve.values.map(value => value.squared_magnitude()))
  tallest = try squares.max()
  variance = (try signal.lower_quartile(squares)) / noise_quartile
  floor = max(tallest * min_share_of_tallest.powi(2), min_curvature.powi(2))
  max(variance * significance.powi(2), floor)
}

// A run goes on down to half the threshold, and over short dips, so that noise doesn't chop a long
// tail into features of its own.
fn Curve.features(self, squared_threshold: F64) -> List<Feature> {
  proved require @width >= 1

  claim every feature in result {
    @start <= feature.region.start < feature.region.end <= @start + @values.size
  }

  bare = background.removed(@values, @width, squared_threshold * min_background.powi(2))
  raised = spectrum.runs(bare, value => value.squared_magnitude() > squared_threshold / 4.0)
  spectrum.join_close(raised, 2 * @width + 2)
    .filter(run => @has_summit(run, bare, squared_threshold))
    .map(run => @feature(run, bare, squared_threshold))
}

// A run that only climbs toward an edge is the tail of something that's out of sight, such as the
// solvent, whose phase needn't be the sample's. So a summit has to be twice as high as the edge.
// `bare` is the curvature without its background. A summit has to be larger than that background
// too, or it may only be an error in it.
fn Curve.has_summit(self, run: Region, bare: [Point], squared_threshold: F64) -> Bool {
  proved require run.is_within(@values.size), bare.size == @values.size

  squares = @values[run.start..run.end].map(value => value.squared_magnitude())
  var needed_square = squared_threshold
  if run.start <= 2 * @width { needed_square = max(needed_square, 4.0 * squares[0]) }
  if run.end >= @values.size - 2 * @width {
    needed_square = max(needed_square, 4.0 * squares[squares.size - 1])
  }

  for at in run.start..run.end {
    beneath = @values[at].minus(bare[at])
    if bare[at].squared_magnitude() > needed_square + beneath.squared_magnitude() { return true }
  }

  false
}

// Inside a strong multiplet, the background picks up the lines' own tails, and a straight one is
// better. Beside a strong solvent, it's worse. So this takes whichever removes less.
fn Curve.feature(self, run: Region, bare: [Point], squared_threshold: F64) -> Feature {
  proved require run.is_within(@values.size), bare.size == @values.size

  whole = @values[run.start..run.end]
  curved = bare[run.start..run.end]
  straight = background.straightened(whole, curved)
  curved_energy = background.energy(whole, curved)
  straight_energy = background.energy(whole, straight)
  own = if curved_energy < straight_energy { curved } else { straight[..] }

  var direction = Point.zero(), energy = 0.0
  for value in own {
    square = value.squared_magnitude()
    direction.real += value.real * square.sqrt()
    direction.imag += value.imag * square.sqrt()
    energy += square
  }

  region = Region { start: @start + run.start, end: @start + run.end }
  doubt = @doubt(energy, min(curved_energy, straight_energy), squared_threshold)
  asymmetry = signal.asymmetry(own.map(value => value.squared_magnitude()))
  Feature { region, direction, energy, doubt, asymmetry }
}

// Returns about the square of the error in a feature's direction. Each curvature's error is
// multiplied by that curvature's size, so the squared errors are multiplied by the energy. They
// have two sources: noise, which is under the threshold but moves `width` neighbors together, and
// the background that was removed, which may be wholly wrong. The error from the feature's shape is
// added.
fn Curve.doubt(self, energy: F64, removed_energy: F64, squared_threshold: F64) -> F64 {
  energy * (squared_threshold * F64(@width) + removed_energy) + (shape_error * energy).powi(2)
}
