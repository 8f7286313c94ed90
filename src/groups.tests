import ./spectrum { Point }
import ./synthetic { Multiplet, Sample }

fn groups_of(multiplets: List<Multiplet>, solvent: [Region] = []) -> List<Group> {
  find(Sample { multiplets }.masked(solvent), 2)
}

fn singlet(center: F64, hydrogens: F64) -> Multiplet { Multiplet { center, hydrogens } }

test "each multiplet is one group, with its center and nearly all of its area" {
  multiplets = synthetic.ethyl_acetate()
  found = groups_of(multiplets)
  expect found.size == 3
  for at, group in found {
    expect (group.center - multiplets[at].center).abs() < 0.5
    expect 0.975 < group.area / multiplets[at].hydrogens < 1.0
    expect not group.touches_solvent
  }
}

test "lines are one group up to 20 Hz apart" {
  expect groups_of([singlet(1000.0, 1.0), singlet(1040.0, 1.0)]).size == 1
  expect groups_of([singlet(1000.0, 1.0), singlet(1041.0, 1.0)]).size == 2
}

test "close groups meet in the valley between them" {
  [left, right] = groups_of([singlet(1000.0, 8.0), singlet(1060.0, 1.0)]) else panic("not two")
  expect left.range.end == right.range.start
  expect 1035 <= left.range.end <= 1045
}

test "a satellite between two groups doesn't join them" {
  expect groups_of([singlet(1000.0, 9.0), singlet(1035.0, 0.05), singlet(1070.0, 6.0)]).size == 2
}

test "a range stops at the solvent, and says so" {
  [group] = groups_of([singlet(1000.0, 1.0)], [Region { start: 1010, end: 1100 }]) else {
    panic("not one")
  }

  expect group.range.end == 1010 and group.touches_solvent
}

test "a range stops at the ends of the spectrum" {
  [first, last] = groups_of([singlet(10.0, 1.0), singlet(4085.0, 1.0)]) else panic("not two")
  expect first.range.start == 0 and last.range.end == 4096
  expect not first.touches_solvent and not last.touches_solvent
}

test "a group has a center even if the point at its summit is zero" {
  var points = List.filled(200, Point.zero())
  points[99].real = 1.0
  points[101].real = 1.0

  // Smoothing over three points puts the only summit between the two spikes.
  expect find(Masked.new(points, [], 1.0), 6).map(group => group.center) == [100.0]
}
