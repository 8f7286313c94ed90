import random

expect moving_means([1.0, 3.0, 5.0, 1.0], 2) == [2.0, 4.0, 3.0]

test "curvature ignores a straight baseline" {
  expect curvatures([1.0, 2.0, 3.0, 4.0], 1) == [0.0, 0.0]
  expect curvatures([1.0, 2.0, 8.0, 4.0, 5.0], 1) == [-2.5, 5.0, -2.5]
}

test "curvature needs three whole windows" {
  expect curvatures([0.0, 0.0, 1.0, 3.0, 0.0, 0.0], 2) == [2.0]
  expect curvatures([0.0, 0.0, 1.0, 3.0, 0.0], 2).is_empty()
}

expect asymmetry([1.0, 3.0, 3.0, 1.0, 0.0]) == 0.0
expect asymmetry([3.0, 0.0, 0.0, 0.0, 1.0]) > 1.0

expect lower_quartile([9.0, 2.0, 7.0, 1.0, 8.0]) == 2.0
expect lower_quartile([]) is none

test "the noise is measured, and peaks hardly add to it" {
  var rng = random.new(1)
  values = List.filled_by(4000, at => 3.0 * rng.normal() + if at < 200 { 1000.0 } else { 0.0 })
  expect noise(values) is some(deviation) and 2.8 < deviation < 3.5
}

test "a gap is bridged from the values beside it" {
  values = [1.0, 9.0, 9.0, 4.0]
  expect bridge(values, Region { start: 1, end: 3 }) == [2.0, 3.0]
  expect bridge(values, Region { start: 0, end: 3 }) == [4.0, 4.0, 4.0]
  expect bridge(values, Region { start: 1, end: 4 }) == [1.0, 1.0, 1.0]
}
