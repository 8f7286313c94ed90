import ./sharp
import ./synthetic { Multiplet, Sample, ethyl_acetate }

// Returns the largest distance between the fitted baseline and the true one.
fn worst_error(sample: Sample, solvent: [Region] = []) -> F64 {
  masked = sample.masked(solvent)
  var points = List.filled(synthetic.size, Point.zero())
  find(masked, bins.divide(masked, sharp.find(masked))).subtract_from(edit points)

  var worst = 0.0
  for at, point in points { worst = max(worst, (point.real + sample.baseline(at)).abs()) }
  worst
}

test "the baseline is found to within the noise, even under the peaks" {
  expect worst_error(Sample { wander: each(0.0, 0.01, 0.3), noise: each(0.0, 1e-4) }) < 1e-4
}

test "a broad peak isn't taken for baseline" {
  broad = Multiplet { center: 1700.0, hydrogens: 1.0, width: 40.0 }  // It's 0.016 high.
  expect worst_error(Sample { multiplets: ethyl_acetate() + [broad], wander: 0.02 }) < 2e-4
}

test "the baseline carries on through the solvent" {
  expect worst_error(Sample { wander: 0.05 }, [Region { start: 1500, end: 1700 }]) < 1e-4
}

test "a spectrum that's nearly all solvent has no baseline" {
  expect worst_error(Sample {}, [Region { start: 20, end: 4096 }]) fails :no_quiet_parts
}

test "a strong solvent's tails are subtracted, whatever its phase" {
  water = Sample {
    multiplets: [Multiplet { center: 2100.0, hydrogens: 200.0 }],
    zero_order: each(0.0, 70.0),
    noise: 0.0,
  }.points()

  clean = Sample {}.points()
  var points = copy clean
  for at in 0..points.size { points[at].real += water[at].real }

  masked = Masked.new(points, [Region { start: 2000, end: 2230 }], synthetic.hertz_per_point)
  find(masked, bins.divide(masked, sharp.find(masked))).subtract_from(edit points)
  for at in 2240..points.size { expect (points[at].real - clean[at].real).abs() < 1e-4 }
}
