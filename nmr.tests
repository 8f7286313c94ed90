import ./src/synthetic { Sample, hertz_per_point }

fn magnitude(point: Point) -> F64 { point.real.hypot(point.imag) }

test "phasing stands the peaks up, and keeps every magnitude" {
  raw = Sample { zero_order: 140.0, first_order: -70.0 }.points()
  var points = copy raw
  _ = correct_phase(edit points, [Region { start: 100, end: 200 }], hertz_per_point)

  expect points[3200].real > 0.99 * magnitude(points[3200])
  for at, point in points {
    expect (magnitude(point) - magnitude(raw[at])).abs() <= 1e-15 * magnitude(raw[at])
  }
}

test "a spectrum with no peaks is left as it was" {
  raw = Sample { multiplets: [], wander: 0.1 }.points()[..each(0, 1, 30, 4096)]
  var points = copy raw
  expect correct_phase(edit points, [], hertz_per_point) fails :no_peaks
  expect points == raw
}

test "the baseline is subtracted from the real part alone" {
  raw = Sample { wander: 0.1 }.points()
  var points = copy raw
  correct_baseline(edit points, [], hertz_per_point)

  for at, flat in Sample { wander: 0.0 }.points() {
    expect (points[at].real - flat.real).abs() < 1e-4
    expect points[at].imag == raw[at].imag
  }
}

test "an area is the sum of the real parts in its range" {
  points = Sample {}.points()
  found = integrate(points, [], hertz_per_point)
  expect found.size == 3
  for group in found {
    sum = points[group.range.start..group.range.end].sum(point => point.real)
    expect group.area.is_near(sum, 1e-12)
  }
}
