// An empty list stands for no proposal.
fn with_total(areas: [F64], total: Int) -> List<Int> { propose(areas, total)?.counts else [] }
fn without_total(areas: [F64]) -> List<Int> { propose(areas, none)?.counts else [] }

test with_total {
  [20.3, 29.8, 30.1], 8  => [2, 3, 3]
  [20.3, 29.8, 30.1], 16 => [4, 6, 6]
  [20.3, 29.8, 30.1], 7  => []
  [5.0], 12              => [12]
  [1.19, 1.81], 3        => [1, 2]
  [1.21, 1.79], 3        => []
  [1.5, 1.5], 3          => []
  [3.0, 0.05, 2.0], 5    => [3, 0, 2]
  [3.0, -1.0], 2         => []
  [-1.0, -2.0], 3        => []
  [1.0, 2.0], 0          => []
  [1.0, 2.0], -3         => []
  [], 3                  => []
  [1.0], Int.max_value() => []
}

test without_total {
  [20.3, 29.8, 30.1]     => [2, 3, 3]
  [7.0]                  => [1]
  [1.0, 1.05]            => [1, 1]
  [3.0, 4.0]             => [3, 4]
  [5.0, 6.0]             => [5, 6]
  [0.97, 18.05, 2.0]     => [1, 18, 2]
  [1.0, 60.0]            => [0, 1]
  [0.05, 9.0, 0.05, 2.0] => [0, 9, 0, 2]
  [1.0, 1.27, 1.62, 2.4] => []
  [0.0, 0.0]             => []
  [-1.0, -2.0]           => []
  []                     => []
}

test "without a total, a speck counts as zero" {
  expect without_total([2.0, 3.0, 3.0, 0.04]) == [2, 3, 3, 0]
  expect without_total([1.0, 3.0, 3.0, 3.0, 0.06]) == [1, 3, 3, 3, 0]
  expect without_total([2.01, 0.033, 2.98, 0.034, 3.007]) == [2, 0, 3, 0, 3]
}

test "a speck that's too large to be a trace needs a total" {
  expect without_total([2.0, 3.0, 3.0, 0.15]) == []
  expect with_total([2.0, 3.0, 3.0, 0.15], 8) == [2, 3, 3, 0]
}

test "a trace is under 3% of the largest area" {
  expect without_total([1.0, 33.0]) == [1, 33]
  expect without_total([3.0, 100.0]) == [1, 33]
  expect without_total([2.999, 100.0]) == [0, 1]
  expect without_total([1.0, 34.0]) == [0, 1]
  expect with_total([1.0, 34.0], 35) == [1, 34]
}

test "a trace is rounded like any other group" {
  expect without_total([1.0, 2.0, 36.0, 3.0]) == [1, 2, 36, 3]
  expect without_total([each(0.0, -0.09), 2.0, 3.0]) == [0, 2, 3]
  expect without_total([-0.11, 2.0, 3.0]) == []

  // Doubling the counts would make this one fit.
  expect without_total([0.5, 1.0, 20.0]) == []
}

test "without a total, a best fit of more than 60 hydrogens gets no counts" {
  expect without_total([1.0, 29.0, 30.0]) == [1, 29, 30]
  expect without_total([1.0, 30.0, 30.0]) == []
  expect with_total([1.0, 30.0, 30.0], 61) == [1, 30, 30]
  expect without_total([1.0, 2.0, 55.0, 3.0]) == []
  expect without_total(List.filled(60, 1.0)) == List.filled(60, 1)
  expect without_total(List.filled(61, 1.0)) == []
}

test "areas that each round well are refused if their counts miss the total" {
  expect with_total(List.filled(7, 8.0 / 7.0), 8) == []
  expect with_total(List.filled(7, 6.0 / 7.0), 6) == []
}

test "an area that isn't a number gets no counts" {
  areas = [1.0, each(F64.nan(), F64.infinity(), -F64.infinity())]
  expect with_total(areas, 2) == []
  expect without_total(areas) == []
}

type Count = Int where 1 <= it <= 9
type Permille = Int where -10 <= it <= 10
type Molecule = List<(Count, Permille)> where 1 <= it.size <= 30

test "areas that are right to 1% give the true counts" (molecule: Molecule) {
  counts: List<Int> = molecule.map(((count, _)) => Int(count))
  areas = molecule.map(((count, error)) => 37.0 * F64(count) * (1.0 + F64(error) / 1000.0))
  expect with_total(areas, counts.sum()) == counts
}

// Beside a group of up to 33 hydrogens, a lone hydrogen isn't a trace.
type LargeCount = Int where 1 <= it <= 33
type OtherGroups = List<LargeCount> where it.size <= 6

test "exact areas give the true counts up to a sum of 60, and none beyond" (others: OtherGroups) {
  counts = others.map(count => Int(count)) + [1]
  areas = counts.map(count => 37.0 * F64(count))
  expect without_total(areas) == if counts.sum() <= 60 { counts } else { [] }
}

// A trace is a place in the list, and an area in thousandths of the largest.
type TraceSize = Int where 0 <= it < 30
type Traces = List<(u8, TraceSize)> where 1 <= it.size <= 3

test "traces are rounded at the scale that the other groups have without them" (
  molecule: Molecule,
  traces: Traces,
) {
  var areas = molecule.map(((count, error)) => F64(count) * (1.0 + F64(error) / 1000.0))

  // Beside the larger of these, a trace can be near one hydrogen.
  areas.push(each(3.0, 32.0))
  largest = areas.max() else panic("there's an area")
  clean = propose(areas, none)
  for (place, size) in traces {
    areas.insert(Int(place) % (areas.size + 1), largest * F64(size) / 1000.0)
  }

  expected = if clean is some(proposal) { rounded(areas, proposal.area_per_hydrogen) } else { none }
  expect propose(areas, none) == expected
}

// What should be offered without a total, once the scale is known.
fn rounded(areas: [F64], area_per_hydrogen: F64) -> Hydrogens? {
  unrounded = areas.map(area => area / area_per_hydrogen)
  if unrounded.any(value => (value - value.round()).abs() > 0.1) { return none }
  counts = unrounded.map(value => value.round().to_int() else panic("a count is small"))
  if counts.sum() > 60 { none } else { Hydrogens { counts, area_per_hydrogen } }
}
