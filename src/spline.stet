// Fits a smooth curve through scattered values, and lets the values decide how stiff it is.

import math
import ./least_squares { Column, Equations }
import ./spectrum { Masked }

// Another shape that's fitted along with the curve. Its coefficient's square, times `penalty`, is
// added to the squared misfit.
pub data Term { values: List<F64>, penalty: F64 = 0.0 }

// Each list of values has an item for every position, whether or not it was used.
pub data Fit {
  curve: List<F64>,
  // Each term's coefficient, and how much it lowers the squared misfit beyond those before it.
  coefficients: List<F64>,
  gains: List<F64>,
  // What's left of the target without the curve and the terms, times its weight.
  misfits: List<F64>,
  // The mean square of the misfits that were used.
  variance: F64,
}

pub spec fn Fit.has_sizes(self, positions: Int, terms: Int) -> Bool {
  @curve.size == positions
    and @misfits.size == positions
    and @coefficients.size == terms
    and @gains.size == terms
}

// The penalty is on third differences, so a gap is bridged with the curvature that it has on each
// side, and a parabola costs nothing.
const roughness = [1.0, -3.0, 3.0, -1.0]

// The stiffnesses that are tried, as powers of ten.
const min_stiffness = -5
const max_stiffness = 8

// A piece of a baseline is about this wide, so that it can't follow a broad peak.
const piece_hertz = 100.0
const min_pieces = 12
const max_pieces = 32

// Returns how many pieces the spectrum's baseline has.
pub fn pieces_for(masked: Masked) -> Size {
  sweep = F64(masked.points.size) * masked.hertz_per_point
  (sweep / piece_hertz).to_int_clamped(min_pieces, max_pieces)
}

// Fits a cubic spline, whose `pieces` evenly cover the positions from 0 to 1. Those have to be in
// order. Each misfit is multiplied by its weight, so a value whose weight is 0 isn't used.
pub fn fit(positions: [F64], target: [F64], weights: [F64], pieces: Size, terms: [Term]) -> Fit {
  proved require target.size == positions.size, weights.size == positions.size
  proved require every term in terms { term.values.size == positions.size }

  claim result.has_sizes(positions.size, terms.size)

  splines = List.filled_by(pieces + 3, index => bump_at(F64(index - 1), positions, pieces))
  var columns = splines.map(spline => {
    Column { ..spline, values: weighted(spline.values, weights[spline.start..spline.end()]) }
  })

  for term in terms {
    columns.push(Column { values: weighted(term.values, weights) })
  }

  weighted_target = weighted(target, weights)
  used_count = F64(weights.count(weight => weight > 0.0))

  var equations = Equations.new(columns, weighted_target)
  for index, term in terms {
    equations.penalize(splines.size + index, [1.0], term.penalty)
  }

  // The score is minus twice the logarithm of how likely the values are at that stiffness.
  var best = (copy equations).solve(), best_score = F64.infinity()
  for power in min_stiffness..=max_stiffness {
    stiffness = 10.0.powi(power)
    var stiffened = copy equations
    for first in 0..pieces { stiffened.penalize(first, roughness, stiffness) }
    solution = stiffened.solve()

    misfits = misfits_of(columns, solution.coefficients, weighted_target)
    var cost = math.dot(misfits, misfits)
    for first in 0..pieces {
      cost += stiffness * math.dot(roughness, solution.coefficients[first..first + 4]).powi(2)
    }

    score = used_count * cost.ln() + solution.log_determinant - F64(pieces) * stiffness.ln()
    if score < best_score { (best, best_score) = (solution, score) }
  }

  misfits = misfits_of(columns, best.coefficients, weighted_target)
  Fit {
    curve: least_squares.mix(splines, best.coefficients, positions.size),
    coefficients: copy best.coefficients[splines.size..],
    gains: copy best.gains[splines.size..],
    misfits,
    variance: math.dot(misfits, misfits) / used_count,
  }
}

// Returns the spline that's centered this many pieces along, as far as it isn't zero.
fn bump_at(center: F64, positions: [F64], pieces: Size) -> Column {
  claim result.end() <= positions.size

  start = positions.partition_point(position => position * F64(pieces) <= center - 2.0)
  size = positions[start..].partition_point(position => position * F64(pieces) < center + 2.0)
  covered = positions[start..start + size]
  Column { start, values: covered.map(position => cubic_bump(position * F64(pieces) - center)) }
}

// The cubic B-spline with knots at the whole numbers, centered on 0.
fn cubic_bump(x: F64) -> F64 {
  outer = max(2.0 - x.abs(), 0.0)
  inner = max(1.0 - x.abs(), 0.0)
  (outer * outer * outer - 4.0 * inner * inner * inner) / 6.0
}

fn weighted(values: [F64], weights: [F64]) -> List<F64> {
  proved require weights.size == values.size

  List.filled_by(values.size, at => if weights[at] > 0.0 { weights[at] * values[at] } else { 0.0 })
}

fn misfits_of(columns: [Column], coefficients: [F64], target: [F64]) -> List<F64> {
  proved require coefficients.size == columns.size
  proved require every column in columns { column.end() <= target.size }

  fitted = least_squares.mix(columns, coefficients, target.size)
  List.filled_by(target.size, at => target[at] - fitted[at])
}
