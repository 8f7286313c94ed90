// Finds the phase to within a few degrees, from the centers of the sharp lines. It searches the
// whole range of angles, so it needs no starting point.

import ./phase { Phase, rotate }
import ./sharp { Feature, SharpLines }
import ./spectrum { Masked, Point, Region, max_coupling_hertz, max_size }

// The search for the first-order angle covers this many degrees each way, a degree at a time.
pub const max_first_order = 720

// The usual size of the first-order angle, in degrees. A steeper slope has to fit better to be
// chosen. Otherwise two groups would fit a whole series of slopes equally well.
const usual_first_order = 100.0

// How much that preference weighs. With two multiplets, the steepest slope costs less than a sure
// vote that's 5 degrees out. With more, it has to keep a slope from fitting their errors by chance,
// but still costs less than a sure vote that's lost.
const slope_weight_for_two = 0.1
const slope_weight_for_more = 0.4

// How far a strong multiplet's own phase usually is from the true one.
const usual_error = 5.0.to_radians()

// A vote that's out by this many usual errors is lost, and costs no more for being further out.
const max_miss = 4.0

// How many times the zero-order angle is moved toward the votes that are nearest to it.
const consensus_rounds = 6

// Blurring a lopsided multiplet moves its direction by about this many times its asymmetry.
const asymmetry_error = 2.0

// One or more features, taken as one. Its direction and its doubt mean what a feature's do.
data Multiplet { region: Region, direction: Point, doubt: F64 }

// What one multiplet says about the phase. The lines of a multiplet vote together, since each one
// bends the others' angles in a way that would look like a steep first-order error.
data Vote { position: F64, direction: Point, weight: F64 }

// A vote's cost grows only with the logarithm of its miss, so that a spike or a folded peak, which
// has a phase of its own, can be outvoted.
pub fn find(masked: Masked, lines: SharpLines) -> Phase {
  proved require lines.are_within(masked.points.size)

  claim result.is_within(720.0)

  var found = multiplets(lines.features, masked.points_in(max_coupling_hertz))
  for view in lines.blurred { take_surer(edit found, view) }
  votes = found.map(multiplet => Vote.new(multiplet, masked.points.size))
  slope_weight = if votes.size <= 2 { slope_weight_for_two } else { slope_weight_for_more }

  var best = Phase { zero_order: 0.0, first_order: 0.0 }, best_cost = F64.infinity()
  for degrees in -max_first_order..=max_first_order {
    first_order = F64(degrees)
    leveled = votes.map(vote => vote.without_slope(first_order))
    direction = consensus(leveled)
    cost = leveled.sum(vote => vote.cost(direction))
      + slope_weight * (first_order / usual_first_order).powi(2).log1p()
    candidate = Phase { zero_order: direction.angle().to_degrees(), first_order }

    // Every candidate that has a cost is in range, but the prover can't follow an arctangent.
    if cost < best_cost and candidate.is_within(F64(max_first_order)) {
      (best, best_cost) = (candidate, cost)
    }
  }

  best
}

// Adds up each series of features that are less than `gap` points apart.
fn multiplets(features: [Feature], gap: Int) -> List<Multiplet> {
  proved require every feature in features { has_indexes(feature.region) }

  claim every multiplet in result { has_indexes(multiplet.region) }

  var merged = List<Multiplet>()
  for feature in features {
    if edit merged.last() is some(last) and feature.region.start - last.region.end < gap {
      last.region.end = feature.region.end
      last.direction.real += feature.direction.real
      last.direction.imag += feature.direction.imag
      last.doubt += feature.doubt
    } else {
      merged.push(Multiplet {
        region: feature.region,
        direction: feature.direction,
        doubt: feature.doubt,
      })
    }
  }

  merged
}

// A broad line, or a weak or tight multiplet, hardly shows its phase at the scale of the main
// lines. So a multiplet takes its direction from a wider view of it alone, if that's surer.
fn take_surer(edit found: [Multiplet], view: Feature) {
  claim every at, multiplet in found { multiplet.region == (old found)[at].region }

  first = found.partition_point(multiplet => multiplet.region.end <= view.region.start)
  end = found.partition_point(multiplet => multiplet.region.start < view.region.end)
  if end != first + 1 { return }

  region = found[first].region
  is_covered = view.region.start <= region.start and region.end <= view.region.end
  doubt = view.doubt + (asymmetry_error * view.asymmetry).powi(2)
  wider = Multiplet { region, direction: view.direction, doubt }
  if is_covered and wider.sureness() > found[first].sureness() { found[first] = wider }
}

// Returns how far the direction can be trusted, from 0 to 1.
fn Multiplet.sureness(self) -> F64 {
  square = @direction.squared_magnitude()
  square / (square + @doubt)
}

// Whether both ends could be indexes of a list, so that they can be added or subtracted.
spec fn has_indexes(region: Region) -> Bool {
  0 <= region.start <= max_size and 0 <= region.end <= max_size
}

fn Vote.new(multiplet: Multiplet, size: Int) -> Vote {
  proved require has_indexes(multiplet.region)

  Vote {
    position: F64(multiplet.region.start + multiplet.region.end) / 2.0 / F64(size),
    direction: unit(-multiplet.direction.angle()),
    weight: multiplet.sureness(),
  }
}

fn Vote.without_slope(self, first_order: F64) -> Vote {
  Vote { ..self, direction: rotate(@direction, -first_order.to_radians() * @position) }
}

fn Vote.cost(self, direction: Point) -> F64 {
  @weight * min(@squared_miss(direction), max_miss * max_miss).log1p()
}

// Returns the squared distance between the vote and a direction, in usual errors.
fn Vote.squared_miss(self, direction: Point) -> F64 {
  real = @direction.real - direction.real
  imag = @direction.imag - direction.imag
  (real * real + imag * imag) / (usual_error * usual_error)
}

// Returns the direction that most of the votes agree on.
fn consensus(votes: [Vote]) -> Point {
  var direction = mean_direction(votes, vote => vote.weight)
  for _ in 0..consensus_rounds {
    direction = mean_direction(votes, vote => vote.weight / (1.0 + vote.squared_miss(direction)))
  }

  direction
}

fn mean_direction(votes: [Vote], weight_of: fn(Vote) -> F64) -> Point {
  var sum = Point.zero()
  for vote in votes {
    weight = weight_of(vote)
    sum.real += weight * vote.direction.real
    sum.imag += weight * vote.direction.imag
  }

  unit(sum.angle())
}

fn unit(radians: F64) -> Point { Point { real: radians.cos(), imag: radians.sin() } }
