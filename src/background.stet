// Takes the tails of distant lines out of a spectrum's curvature. A strong line's tail can curve
// more than a weak line that sits on it, and its angle has nothing to do with that line's phase.
//
// A tail only climbs or only falls, so it's the median of the values around it. A line isn't.

import ./spectrum { Point }

// A median takes in this many samples on each side, so that's how far a line's own tails are kept.
const reach = 12
const window = 2 * reach + 1

// A sample that's within this share of its median is all tail.
const tail_error = 0.2

data Estimate { tail: Point, is_all_tail: Bool }

// Returns the values without their tails, which are sampled every `step` values. Where most squared
// magnitudes are under `squared_noise`, there's no tail to remove.
pub fn removed(values: [Point], step: Size, squared_noise: F64) -> List<Point> {
  proved require step >= 1

  claim result.size == values.size

  if values.is_empty() { return [] }

  // The values at the ends are repeated, so a tail that climbs into the solvent is still a median.
  count = (values.size - 1) / step + 1
  samples =
    List.filled_by(count + window, index => { values[(index - reach).clamp(0, count - 1) * step] })

  estimates = List.filled_by(count + 1, index => {
    Estimate.new(samples[index..index + window], squared_noise)
  })

  var bare = copy values
  for index in 0..count {
    (left, right) = (estimates[index], estimates[index + 1])
    if left.tail == Point.zero() and right.tail == Point.zero() { continue }

    start = index * step
    for at in start..min(start + step, values.size) {
      tail = between(left.tail, right.tail, F64(at - start) / F64(step))
      bare[at] = if left.is_all_tail and right.is_all_tail {
        Point.zero()
      } else {
        bare[at].minus(tail)
      }
    }
  }

  bare
}

// Given values with and without their background, returns them less the straight line between that
// background's ends.
pub fn straightened(values: [Point], bare: [Point]) -> List<Point> {
  proved require bare.size == values.size, values.size > 0

  claim result.size == values.size

  first = values[0].minus(bare[0])
  last = values[values.size - 1].minus(bare[values.size - 1])
  List.filled_by(values.size, at => {
    values[at].minus(between(first, last, (F64(at) + 0.5) / F64(values.size)))
  })
}

// Returns the sum of the squares of what was taken from the values to leave `bare`.
pub fn energy(values: [Point], bare: [Point]) -> F64 {
  proved require bare.size == values.size

  var sum = 0.0
  for at, value in values { sum += value.minus(bare[at]).squared_magnitude() }
  sum
}

// Estimates the tail at the middle one of the samples.
fn Estimate.new(samples: [Point], squared_noise: F64) -> Estimate {
  proved require samples.size == window

  if samples.count(sample => sample.squared_magnitude() > squared_noise) <= reach {
    return Estimate { tail: Point.zero(), is_all_tail: false }
  }

  tail = Point {
    real: median(samples, sample => sample.real),
    imag: median(samples, sample => sample.imag),
  }

  miss = samples[reach].minus(tail)
  Estimate { tail, is_all_tail: miss.magnitude() < tail_error * tail.magnitude() }
}

// For so few values, counting the ones below each is quicker than sorting them.
fn median(samples: [Point], part: fn(Point) -> F64) -> F64 {
  proved require samples.size == window

  var values = [0.0; window], ranks = [0.0; window]
  for at in 0..window { values[at] = part(samples[at]) }
  for other in values {
    for at in 0..window {
      ranks[at] += if other < values[at] { 1.0 } else { 0.0 }
    }
  }

  var middle = -F64.infinity()
  for at, value in values {
    if ranks[at] <= F64(reach) and value > middle { middle = value }
  }

  middle
}

fn between(from: Point, to: Point, share: F64) -> Point {
  Point {
    real: from.real + share * (to.real - from.real),
    imag: from.imag + share * (to.imag - from.imag),
  }
}
