import math { pi }
import random
import ./sharp
import ./synthetic { Multiplet, Sample }

test "each line is a peak, and neither noise nor tails are" {
  found = find(Sample { noise: each(0.0, 1e-5, 1e-3) }.masked(), 2)
  expect found.map(peak => peak.summit) == [879, 893, 907, 921, 2501, 3186, 3200, 3214]
  expect found[6].core == Region { start: 3199, end: 3202 }
}

test "a broad peak that's hardly above the noise is found, with its width" {
  multiplets: List<Multiplet> = [Multiplet { center: 1700.0, hydrogens: 1.0, width: 60.0 }]
  found = find(Sample { multiplets, noise: each(1e-3, 4e-3) }.masked(), 2)  // It's 0.011 high.
  expect found.all(peak => 1670 < peak.summit < 1730)
  expect found.any(peak => 40 < peak.core.size() < 80)
}

test "a slope up to the solvent or to an end isn't a peak" {
  masked = Sample {}.masked([Region { start: 0, end: 930 }, Region { start: 2498, end: 2504 }])
  expect find(masked, 2).map(peak => peak.summit) == [3186, 3200, 3214]
}

expect summits([5.0, 0.0, 3.0, 2.5, 4.0, 0.0, 0.5, 0.0, 9.0], 0.0, 1.0) == [(4, 4.0)]
expect summits([0.0, 2.0, 2.0, 1.5, 2.0, 0.0, 2.0, 0.0], 0.0, 1.0) == [(1, 2.0), (6, 2.0)]

// The values are made to differ, so there are no ties.
test "the same summits and rises are found from either end" (values: List<u8>, needed: u8) {
  row = List.filled_by(values.size, at => F64(values[at]) + F64(at) / F64(values.size))
  (min_height, min_rise) = (each(-1.0, 100.0), each(0.0, F64(needed) / 2.0))
  backward = summits(row.reversed(), min_height, min_rise)
  expect summits(row, min_height, min_rise)
    == backward.map(((at, rise)) => (row.size - 1 - at, rise)).reversed()
}

// The tall line is up to 4 Hz wide, and the other up to 16 Hz.
test "a clear line is picked, down to 1/50,000 of the tallest" (
  lowering: u8,
  tall_width: u8,
  width: u8,
  distance: u8,
  is_noisy: Bool,
  seed: u64,
) {
  ratio = 50_000.0.pow(1.0 - F64(lowering) / 255.0)
  line = Multiplet {
    center: 2000.0 + 7.3 * F64(distance),
    hydrogens: 1.0,
    width: 2.0 + F64(width) / 8.5,
  }

  var tall = Multiplet { center: 400.0, hydrogens: 0.0, width: 2.0 + F64(tall_width) / 42.5 }
  tall.hydrogens = ratio * tall.width / line.width

  height = 2.0 / pi / line.width
  noise = if is_noisy { height / 50.0 } else { 0.0 }
  masked = Sample { multiplets: [tall, line], noise, seed }.masked()
  found = find(masked, sharp.line_width(masked))
  expect found.any(peak => (F64(peak.summit) - line.center).abs() <= line.width)
}

// Each line is a height, a width and a shift from its usual place.
type Lines = List<(u8, u8, u8)> where it.size <= 9

// These lines have no tails, so the lowest point between two of them may be anywhere.
test "clear lines are all picked, in any order and whichever way the axis runs" (
  lines: Lines,
  is_noisy: Bool,
  seed: u64,
) {
  var rng = random.new(seed)
  var points = List.filled_by(4000, _ => {
    spectrum.Point { real: if is_noisy { 0.02 * rng.normal() } else { 0.0 }, imag: 0.0 }
  })

  var centers = List<Int>()
  for slot, (height, width, shift) in lines {
    center = 200 + 400 * slot + Int(shift)
    centers.push(center)
    for offset in -20..=20 {
      points[center + offset].real += 50_000.0.pow(F64(height) / 255.0)
        * (-(F64(offset) / (0.5 + F64(width) / 100.0)).powi(2)).exp()
    }
  }

  if each(false, true) {
    points.reverse()
    centers = centers.map(center => points.size - 1 - center)
  }

  masked = Masked.new(points, [], 1.0)
  found = find(masked, sharp.line_width(masked))
  for center in centers { expect found.any(peak => (peak.summit - center).abs() <= 2) }
}

test "a faint satellite, hump or ripple isn't a peak" {
  var points = List.filled(4000, spectrum.Point.zero())
  for (at, real) in [(300, 1.0), (1000, 0.01), (1064, 5.5e-5)] { points[at].real = real }
  for step in 0..300 {
    points[2000 + step].real = 1e-5 * (pi * F64(step) / 300.0).sin()
    points[3000 + step].real = 1e-5 * (pi * F64(step) / 20.0).sin()
  }

  expect find(Masked.new(points, [], 1.0), 1).map(peak => peak.summit) == [300, 1000]
}
