import ./sharp
import ./spectrum { Region }
import ./synthetic { Multiplet, Sample, ethyl_acetate }

// Returns the powers for each of two regions, of which the first hides a line.
fn powers(hydrogens: F64) -> List<Size> {
  multiplets = ethyl_acetate() + [Multiplet { center: 1700.0, hydrogens }]
  solvent = [Region { start: 1600, end: 1801 }, Region { start: 2540, end: 2600 }]
  masked = Sample { multiplets, wander: 0.1 }.masked(solvent)
  lines = sharp.find(masked)
  candidates(masked, bins.divide(masked, lines), lines.width).map(tail => tail.power)
}

test "only a region that hides a strong line has the high powers" {
  expect powers(each(0.0, 0.3)) == [1, 2, 1, 2]
  expect powers(1000.0) == [1, 2, 3, 4, 5, 1, 2]
}
