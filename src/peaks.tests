import ./synthetic { Multiplet, Sample }

test "each line is a peak, and neither noise nor tails are" {
  found = find(Sample { noise: each(0.0, 1e-5, 1e-3) }.masked(), 2)
  expect found.map(peak => peak.summit) == [879, 893, 907, 921, 2501, 3186, 3200, 3214]
  expect found[6].core == Region { start: 3199, end: 3202 }
}

test "a broad peak that's hardly above the noise is found, with its width" {
  multiplets: List<Multiplet> = [Multiplet { center: 1700.0, hydrogens: 1.0, width: 60.0 }]
  found = find(Sample { multiplets, noise: each(1e-3, 4e-3) }.masked(), 2)  // It's 0.011 high.
  expect found.all(peak => 1670 < peak.summit < 1730)
  expect found.any(peak => 40 < peak.core.size() < 80)
}

test "a slope up to the solvent or to an end isn't a peak" {
  masked = Sample {}.masked([Region { start: 0, end: 930 }, Region { start: 2498, end: 2504 }])
  expect find(masked, 2).map(peak => peak.summit) == [3186, 3200, 3214]
}

expect summits([5.0, 0.0, 3.0, 2.5, 4.0, 0.0, 0.5, 0.0, 9.0], 1.0) == [4]
