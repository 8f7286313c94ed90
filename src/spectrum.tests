fn ramp(size: Size) -> List<Point> {
  List.filled_by(size, at => Point { real: F64(at), imag: -1.0 })
}

fn region(start: Int, end: Int) -> Region { Region { start, end } }

test "solvent regions may overlap, be empty and come in any order" {
  masked = Masked.new(ramp(10), [region(8, 10), region(2, 4), region(6, 6), region(3, 5)], 1.0)
  expect masked.stretches() == [region(0, 2), region(5, 8)]
}

test "the solvent has no say in the scale, and may hold anything" {
  var points = ramp(4)
  points[3].real = each(1e300, F64.nan(), F64.infinity())
  masked = Masked.new(points, [region(3, 4)], 1.0)
  expect masked.exponent == 2
  expect masked.points[2..] == [Point { real: 0.5, imag: -0.25 }, Point.zero()]
}

test "a region that's backward or outside the spectrum is refused" {
  bad = each(region(-1, 2), region(3, 2), region(8, 11), region(Int.min_value(), Int.max_value()))
  expect Masked.new(ramp(10), [region(0, 1), bad], 1.0) fails :bad_region(1)
}

test "a point that can't be worked with is refused" {
  var points = ramp(4)
  points[2].imag = each(-1e201, F64.nan(), F64.infinity())
  expect Masked.new(points, [], 1.0) fails :bad_point(2)
}

test "the spacing has to be positive and finite" {
  expect Masked.new(ramp(4), [], each(0.0, -0.5, F64.nan(), F64.infinity())) fails :bad_spacing
}

test "a width in hertz is at least one point, and at most all of them" {
  masked = Masked.new(ramp(100), [], 0.5)
  expect [0.01, 20.0, 1e30].map(hertz => masked.points_in(hertz)) == [1, 40, 100]
}

test "regions are joined only across short gaps" {
  regions = [region(0, 2), region(4, 5), region(8, 9)]
  expect join_close(regions, 3) == [region(0, 5), region(8, 9)]
}
