import ./spectrum { Point }

// The points are 1 Hz apart, and the tallest line is 50,000 high, so a peak of up to 10 is faint.
fn limits(neighbors: [(Int, F64)] = [], noise: F64 = 0.0) -> Limits {
  var row = List.filled(1000, 0.0)
  for (at, value) in neighbors { row[at] = value }
  Limits.new(Masked.new(List.filled(1000, Point.zero()), [], 1.0), row, 50_000.0, noise)
}

test "only a faint peak has to be narrow" {
  expect limits().allow(500, 9.0, 9.0, 40) and not limits().allow(500, 9.0, 9.0, 41)
  expect limits().allow(500, 11.0, 11.0, 41)
}

test "a faint peak has to stand clear of the noise, of dips and of its neighbors" {
  for clear in [limits(noise: 0.49), limits([(600, -1.9)]), limits([(400, 790.0)])] {
    expect clear.allow(500, 8.0, 8.0, 1)
  }

  for unclear in [limits(noise: 0.5), limits([(600, -2.0)]), limits([(400, 810.0)])] {
    expect not unclear.allow(500, 8.0, 8.0, 1)
  }
}

test "points that are over some 120 Hz away have no part in it" {
  expect limits([(389, 5000.0), (620, -5000.0)]).allow(500, 8.0, 8.0, 1)
}

test "a peak on a tail is judged by its rise" {
  beside = limits([(450, 5000.0)])
  expect beside.allow(500, 30.0, 11.0, 1) and not beside.allow(500, 30.0, 9.0, 1)
}
