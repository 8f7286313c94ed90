import ./synthetic { Sample }

fn rough(masked: Masked) -> Phase { find(masked, sharp.find(masked)) }

test "any phase error is found on a wandering baseline" {
  sample = Sample {
    zero_order: each(-179.0, -60.0, 0.0, 90.0),
    first_order: each(-400.0, 0.0, 75.0),
    wander: 0.1,
  }

  expect sample.phase_error(rough(sample.masked())) < 2.0
}

test "a lone multiplet gets no slope" {
  multiplets = [synthetic.Multiplet { center: 3000.0, hydrogens: 3.0, lines: 3 }]
  sample = Sample { multiplets, zero_order: 130.0 }
  phase = rough(sample.masked())
  expect phase.first_order == 0.0 and sample.phase_error(phase) < 1.0
}

test "a spike with a phase of its own is outvoted" {
  sample = Sample { zero_order: 40.0, first_order: 30.0 }
  var points = sample.points()
  points[2048].imag += 0.5
  expect sample.phase_error(rough(Masked.new(points, [], synthetic.hertz_per_point))) < 5.0
}

test "a lopsided row of lines is phased, though blurring it would turn it" {
  spacing = each(6.0, 8.0, 12.0)
  multiplets = List.filled_by(8, line => {
    synthetic.Multiplet {
      center: 2000.0 + spacing * F64(line),
      hydrogens: if line < 4 { 0.8 } else { 1.2 },
    }
  })

  sample = Sample { multiplets, zero_order: 40.0, noise: each(1e-4, 1e-3) }
  expect sample.phase_error(rough(sample.masked())) < 10.0
}
