import ./sharp
import ./spectrum { Region }
import ./synthetic { Multiplet, Sample, ethyl_acetate }

// Returns the points at which lines are found in the region, given the solvent's true ones.
fn found_in(region: Region, centers: [F64], zero_order: F64 = 0.0) -> List<F64> {
  solvent = centers.map(center => Multiplet { center, hydrogens: 100.0 })
  sample = Sample { multiplets: ethyl_acetate() + solvent, zero_order, wander: 0.1 }
  masked = sample.masked([region])
  size = F64(synthetic.size)
  binned = bins.divide(masked, sharp.find(masked))
  find(binned, F64(region.start) / size, F64(region.end - 1) / size).map(line => line * size)
}

const wide = Region { start: 1500, end: 1901 }

test "a line is found wherever it is in its region, whatever its phase" {
  center = each(1530.0, 1600.0, 1700.0, 1860.0)
  [line] = found_in(wide, [center], each(0.0, 70.0)) else panic("not one")
  expect (line - center).abs() < 0.05 * min(center - 1500.0, 1900.0 - center)
}

test "a line near each edge is found" {
  [low, high] = found_in(wide, [1540.0, 1870.0]) else panic("not two")
  expect (low - 1540.0).abs() < 2.0 and (high - 1870.0).abs() < 2.0
}

test "a region may run to an end of the spectrum" {
  expect (found_in(Region { start: 3500, end: 4096 }, [3540.0])[0] - 3540.0).abs() < 2.0
}

test "with nothing to go by, a line is taken to be in the middle" {
  expect found_in(wide, []) == [1700.0]
  expect found_in(Region { start: 0, end: 4096 }, []) == [2047.5]
}
