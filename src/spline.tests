import random

const positions: List<F64> = List.filled_by(400, at => F64(at) / 400.0)
const outside_gap: List<F64> = List.filled_by(400, at => if 180 <= at < 220 { 0.0 } else { 1.0 })

fn worst_miss(curve: [F64], truth: fn(F64) -> F64) -> F64 {
  var worst = 0.0
  for at, value in curve { worst = max(worst, (value - truth(positions[at])).abs()) }
  worst
}

test "a wave is followed across a gap, whatever the gap holds" {
  var target = positions.map(x => (15.0 * x).sin())
  target[200] = 1e6
  expect worst_miss(fit(positions, target, outside_gap, 32, []).curve, x => (15.0 * x).sin())
    < 0.002
}

test "noise around a straight line makes the curve stiff" {
  var rng = random.new(3)
  target = List.filled_by(400, at => positions[at] + 0.1 * rng.normal())
  expect worst_miss(fit(positions, target, outside_gap, 32, []).curve, x => x) < 0.03
}

test "a term's share is kept out of the curve" {
  step = positions.map(x => if x < 0.25 { 0.0 } else { 1.0 })
  target = List.filled_by(400, at => positions[at] + 3.0 * step[at])
  found = fit(positions, target, outside_gap, 16, [Term { values: step }])
  expect found.coefficients[0].is_near(3.0, 1e-6)
  expect worst_miss(found.curve, x => x) < 1e-6
  expect found.misfits.all(misfit => misfit.abs() < 1e-6)
}

test "a value counts by the square of its weight" {
  target = List.filled_by(400, at => if at % 2 == 0 { 0.0 } else { 5.0 })
  weights = List.filled_by(400, at => if at % 2 == 0 { 1.0 } else { 0.5 })
  expect worst_miss(fit(positions, target, weights, 16, []).curve, _ => 1.0) < 0.03
}
