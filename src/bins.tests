import ./synthetic { Sample }

fn quiet_bins(count: Size) -> List<Bin> {
  List.filled(count, Bin { position: 0.0, mean: Point.zero(), kind: :quiet })
}

fn hiss(count: Size) -> List<F64> { List.filled_by(count, at => F64(at * at).sin()) }

test "a bin is quiet unless it has a line or any solvent" {
  masked = Sample { wander: 0.1 }.masked([Region { start: 101, end: 200 }])
  bins = divide(masked, sharp.find(masked))
  expect [49, 50, 99, 100, 450, 800, 1250].map(at => bins[at].kind)
    == [:quiet, :solvent, :solvent, :quiet, :peak, :quiet, :peak]
  expect bins[1].position == 2.5 / 4096.0
  expect bins[1].mean.real == (masked.points[2].real + masked.points[3].real) / 2.0
}

test "noise and misfits under the floor stay quiet" {
  var bins = quiet_bins(500), misfits = hiss(500)
  expect not mark_misfits(edit bins, misfits, 0.0)
  misfits[100] = 50.0
  expect not mark_misfits(edit bins, misfits, 60.0)
}

test "a low, broad misfit is marked, though no one bin stands out" {
  var bins = quiet_bins(500), misfits = hiss(500)
  for at in 200..230 { misfits[at] += 2.5 }
  expect mark_misfits(edit bins, misfits, 0.0)
  expect bins[200..230].all(bin => bin.kind is :peak)
  expect (bins[..150] + bins[280..]).all(bin => bin.kind is :quiet)
}
