import ./synthetic { Multiplet, Sample }

fn covers(lines: SharpLines, at: Int) -> Bool {
  lines.features.any(feature => feature.region.start <= at < feature.region.end)
}

test "lines are found whatever the phase and the baseline" {
  lines = find(Sample { zero_order: each(0.0, 90.0, 200.0), wander: each(0.0, 0.3) }.masked())
  expect [879, 893, 907, 921, 2500, 3186, 3200, 3214].all(at => covers(lines, at))
  expect not [100, 800, 1000, 2400, 2600, 4000].any(at => covers(lines, at))
}

test "the width follows the lines" {
  width = each(2.0, 6.0, 40.0)
  multiplets: List<Multiplet> = [Multiplet { center: 2000.0, hydrogens: 3.0, width }]
  expect width / 2.0 <= F64(find(Sample { multiplets }.masked()).width) <= width * 2.0
}

test "the width doesn't depend on the search for broad lines" {
  other = Multiplet { center: 1700.0, hydrogens: each(1.0, 500.0), width: each(2.0, 40.0) }
  masked = Sample { multiplets: synthetic.ethyl_acetate() + [other] }.masked()
  expect line_width(masked) == find(masked).width
}

test "noise and baseline alone have no lines" {
  sample = Sample { multiplets: [], wander: each(0.0, 0.3), noise: each(0.0, 1e-3) }
  expect find(sample.masked()).features.is_empty()
}

test "a solvent's tails aren't lines" {
  sample = Sample { multiplets: [Multiplet { center: 2000.0, hydrogens: 500.0 }] }
  expect find(sample.masked([Region { start: 1980, end: 2020 }])).features.is_empty()
}

test "a broad line is found among sharp ones" {
  broad = Multiplet { center: 1700.0, hydrogens: 1.0, width: 40.0 }
  lines = find(Sample { multiplets: synthetic.ethyl_acetate() + [broad], noise: 1e-3 }.masked())
  expect lines.width <= 4 and covers(lines, 1700) and not covers(lines, 2100)
}
