// A phase rotation, and how it's applied.

import ./spectrum { Point }

// Point i of n is multiplied by exp(i * angle), where the angle in degrees is
// `zero_order + first_order * i / n`.
pub data Phase { zero_order: F64, first_order: F64 }

// Whether both angles are numbers, and within this many degrees of zero.
pub fn Phase.is_within(self, degrees: F64) -> Bool {
  @zero_order.abs() <= degrees and @first_order.abs() <= degrees
}

// Returns the same rotation with a zero-order angle from -180 to 180 degrees.
pub fn Phase.wrapped(self) -> Phase {
  claim if @is_within(1e6) { result.zero_order.abs() <= 180.0 }
  claim identical(result.first_order, @first_order)

  Phase { ..self, zero_order: (@zero_order + 180.0).floor_mod(360.0) - 180.0 }
}

// Returns the angle in radians, at a position from 0 at the first point to 1 just past the last.
pub fn Phase.radians_at(self, position: F64) -> F64 {
  (@zero_order + @first_order * position).to_radians()
}

// Whether each point in `after` is the one in `before`, rotated by this phase's angle there. The
// formula is written out again, so that a slip in `rotate` or `radians_at` can't change the claims
// too.
pub spec fn Phase.turns(self, before: [Point], after: [Point]) -> Bool {
  after.size == before.size and every at, point in before {
    radians = (@zero_order + @first_order * (F64(at) / F64(before.size))).to_radians()
    cos = radians.cos_full_range()
    sin = radians.sin_full_range()
    identical(after[at].real, point.real * cos - point.imag * sin)
      and identical(after[at].imag, point.real * sin + point.imag * cos)
  }
}

// Each point's angle is worked out afresh, since errors would build up in a running product.
pub fn Phase.apply(self, edit points: [Point]) {
  require @zero_order.is_finite(), @first_order.is_finite()

  claim @turns(old points, points)

  size = F64(points.size)
  for at in 0..points.size { points[at] = rotate(points[at], @radians_at(F64(at) / size)) }
}

// Returns a rotated copy of the points, which a claim can name.
pub fn Phase.applied_to(self, points: [Point]) -> List<Point> {
  require @zero_order.is_finite(), @first_order.is_finite()

  claim @turns(points, result)

  var turned = copy points
  @apply(edit turned)
  turned
}

pub fn rotate(point: Point, radians: F64) -> Point {
  // The last term is the rounding of numbers that are too small to have all of their digits.
  tested claim if radians.is_finite() and point.magnitude() <= 1e300 {
    (result.magnitude() - point.magnitude()).abs() <= 1e-15 * point.magnitude() + 1e-322
  }

  cos = radians.cos_full_range()
  sin = radians.sin_full_range()
  Point { real: point.real * cos - point.imag * sin, imag: point.real * sin + point.imag * cos }
}
