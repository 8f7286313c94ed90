import ./sharp
import ./spectrum { Region }
import ./synthetic { Multiplet, Sample }

fn refined(masked: Masked, rough: Phase) -> Phase {
  lines = sharp.find(masked)
  refine(masked, bins.divide(masked, lines), lines.width, rough)
}

test "a rough phase that's 20 degrees out is mended" {
  sample = Sample { zero_order: 50.0, first_order: -30.0, wander: 0.1 }
  phase = refined(sample.masked(), Phase { zero_order: 70.0, first_order: -60.0 })
  expect sample.phase_error(phase) < 0.2
}

// Nothing determines the slope here. Noise moves it by about 13 degrees, with the multiplet as its
// pivot, so it only has to stay within three times that.
test "a lone multiplet is phased, and the slope doesn't run away" {
  multiplets: List<Multiplet> = [Multiplet { center: 3000.0, hydrogens: 3.0, lines: 3 }]
  sample = Sample { multiplets, zero_order: 10.0, noise: each(0.0, 1e-4) }
  phase = refined(sample.masked(), Phase { zero_order: 0.0, first_order: 0.0 })
  expect sample.phase_error(phase) < 0.2 and phase.first_order.abs() < 40.0
}

test "a strong solvent that's out of phase doesn't pull the phase its way" {
  multiplets: List<Multiplet> = [Multiplet { center: 1700.0, hydrogens: 300.0 }]
  sample = Sample {}
  var points = sample.points()
  for at, water in Sample { multiplets, zero_order: 70.0, noise: 0.0 }.points() {
    points[at].real += water.real
    points[at].imag += water.imag
  }

  masked = Masked.new(points, [Region { start: 1600, end: 1830 }], synthetic.hertz_per_point)
  expect sample.phase_error(refined(masked, Phase { zero_order: 3.0, first_order: 0.0 })) < 0.2
}

test "tails that are lost in the noise leave the rough phase as it is" {
  rough = Phase { zero_order: 0.1, first_order: 0.0 }
  expect refined(Sample { noise: 1e-2 }.masked(), rough) == rough
}
