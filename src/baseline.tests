import ./spectrum { Region }
import ./synthetic { Multiplet, Sample, ethyl_acetate }

// Returns the largest distance between the fitted baseline and the true one.
fn worst_error(sample: Sample, solvent: [Region] = []) -> F64 {
  var worst = 0.0
  for at, height in find(sample.masked(solvent)) {
    worst = max(worst, (height - sample.baseline(at)).abs())
  }

  worst
}

test "the baseline is found to within the noise, even under the peaks" {
  expect worst_error(Sample { wander: each(0.0, 0.01, 0.3), noise: each(0.0, 1e-4) }) < 1e-4
}

test "a broad peak isn't taken for baseline" {
  broad = Multiplet { center: 1700.0, hydrogens: 1.0, width: 40.0 }  // It's 0.016 high.
  expect worst_error(Sample { multiplets: ethyl_acetate() + [broad], wander: 0.02 }) < 2e-4
}

test "the baseline carries on through the solvent" {
  expect worst_error(Sample { wander: 0.05 }, [Region { start: 1500, end: 1700 }]) < 1e-4
}

test "a spectrum that's nearly all solvent has no baseline" {
  expect worst_error(Sample {}, [Region { start: 20, end: 4096 }]) fails :no_quiet_parts
}

test "a strong solvent's tails are found right up to its region, whatever its phase" {
  water = Sample {
    multiplets: [Multiplet { center: 2100.0, hydrogens: 200.0 }],
    zero_order: each(0.0, 70.0),
    noise: 0.0,
  }.points()

  var points = Sample {}.points()
  for at in 0..points.size { points[at].real += water[at].real }

  region = Region { start: 2001, end: 2231 }
  fitted = find(Masked.new(points, [region], synthetic.hertz_per_point))
  for at in 0..points.size {
    if not region.start <= at < region.end { expect (fitted[at] - water[at].real).abs() < 1e-4 }
  }
}

test "regions that hold nothing don't bend the baseline beside them" {
  solvent = List.filled_by(8, index => Region { start: 1501 + 2 * index, end: 1502 + 2 * index })
  expect worst_error(Sample { noise: 1e-3, seed: each(1, 2, 3) }, solvent) < 5e-4
}
