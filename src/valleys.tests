import ./sharp
import ./solvent_tails { Tail }
import ./spectrum { Region }
import ./synthetic { Multiplet, Sample }

// No bin within 150 Hz of the region is quiet. Its middle is point 2,000.
fn crowded(dispersion: F64) -> (Valleys, List<Term>) {
  centers = [1690.0, 1770.0, 1850.0, 1930.0, 2070.0, 2150.0, 2230.0, 2310.0]
  multiplets = centers.map(center => Multiplet { center, hydrogens: 2.0, lines: 3 })
  var points = Sample { multiplets, wander: 0.05 }.points()
  for at in 0..points.size { points[at].real += dispersion / F64(at - 2000) }

  masked = Masked.new(points, [Region { start: 1970, end: 2031 }], synthetic.hertz_per_point)
  lines = sharp.find(masked)
  binned = bins.divide(masked, lines)

  // This term is scaled so that its coefficient is the dispersion.
  size = F64(points.size)
  values = Tail { center: 2000.0 / size, power: 1 }.term(binned).values
  term = Term { values: values.map(value => value.ldexp(-masked.exponent) / size) }
  (Valleys.new(masked, binned, lines.width), [term])
}

test "a tail is measured between crowded multiplets" {
  dispersion = each(-1.0, 0.3)
  (under, terms) = crowded(dispersion)
  estimate = under.fit(terms)
  expect (estimate.coefficients[0] - dispersion).abs() < 0.02 and estimate.evidence[0] > 100.0
}

// Noise alone gives about 1, and a tail is believed above 9.
test "crowded multiplets aren't evidence for a tail" {
  (under, terms) = crowded(0.0)
  expect under.fit(terms).evidence[0] < 9.0
}
