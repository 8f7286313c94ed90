// A phase rotation, and how it's applied.

import ./spectrum { Point }

// Point i of n is multiplied by exp(i * angle), where the angle in degrees is
// `zero_order + first_order * i / n`.
pub data Phase { zero_order: F64, first_order: F64 }

// Returns the same rotation with a zero-order angle from -180 to 180 degrees.
pub fn Phase.wrapped(self) -> Phase {
  Phase { ..self, zero_order: (@zero_order + 180.0).floor_mod(360.0) - 180.0 }
}

// Returns the angle in radians, at a position from 0 at the first point to 1 just past the last.
pub fn Phase.radians_at(self, position: F64) -> F64 {
  (@zero_order + @first_order * position).to_radians()
}

// Each point's angle is worked out afresh, since errors would build up in a running product.
pub fn Phase.apply(self, edit points: [Point]) {
  size = F64(points.size)
  for at in 0..points.size { points[at] = rotate(points[at], @radians_at(F64(at) / size)) }
}

pub fn rotate(point: Point, radians: F64) -> Point {
  cos = radians.cos()
  sin = radians.sin()
  Point { real: point.real * cos - point.imag * sin, imag: point.real * sin + point.imag * cos }
}
