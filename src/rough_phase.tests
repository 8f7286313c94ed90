import ./synthetic { Multiplet, Sample, degrees_apart, size }

fn rough(masked: Masked) -> Phase { find(masked, sharp.find(masked)) }

fn worst_error(sample: Sample, phase: Phase) -> F64 {
  errors = sample.multiplets.map(multiplet => {
    position = multiplet.center / F64(size)
    truth = sample.zero_order + sample.first_order * position
    degrees_apart(phase.radians_at(position).to_degrees(), truth)
  })

  errors.max() else panic("the sample has no peaks")
}

test "any phase error is found on a wandering baseline" {
  sample = Sample {
    zero_order: each(-179.0, -60.0, 0.0, 90.0),
    first_order: each(-400.0, 0.0, 75.0),
    wander: 0.1,
  }

  expect worst_error(sample, rough(sample.masked())) < 2.0
}

test "a lone multiplet gets no slope" {
  multiplets: List<Multiplet> = [Multiplet { center: 3000.0, hydrogens: 3.0, lines: 3 }]
  sample = Sample { multiplets, zero_order: 130.0 }
  phase = rough(sample.masked())
  expect phase.first_order == 0.0 and worst_error(sample, phase) < 1.0
}

test "a spike with a phase of its own is outvoted" {
  sample = Sample { zero_order: 40.0, first_order: 30.0 }
  var points = sample.points()
  points[2048].imag += 0.5
  expect worst_error(sample, rough(Masked.new(points, [], synthetic.hertz_per_point))) < 5.0
}
