import ./spectrum { Point }

pub fn mark(start: Int, end: Int, role: Role = :group) -> Mark {
  Mark { range: Region { start, end }, role }
}

// Checks the marks against 100 points, of which 40 to 49 are solvent.
fn checked(marks: [Mark]) {
  check(marks, Masked.new(List.filled(100, Point.zero()), [Region { start: 40, end: 50 }], 1.0))
}

test "marks may come in any order, and meet each other, the solvent and both ends" {
  expect checked([]) succeeds
  expect checked([
    mark(50, 100, :aside(none)),
    mark(0, 1, :reference(1)),
    mark(20, 40),
    mark(1, 20, :aside(1)),
  ]) succeeds
}

test "a bad mark is named, with the reason" {
  (bad, fault) = each(
    (mark(5, 5), Fault.empty),
    (mark(6, 5), Fault.backward),
    (mark(Int.max_value(), Int.min_value()), Fault.backward),
    (mark(-1, 5), Fault.leaves_spectrum),
    (mark(90, 101), Fault.leaves_spectrum),
    (mark(Int.min_value(), Int.max_value()), Fault.leaves_spectrum),
    (mark(35, 41), Fault.holds_solvent),
    (mark(49, 55), Fault.holds_solvent),
    (mark(35, 55), Fault.holds_solvent),
    (mark(0, 5, :reference(0)), Fault.bad_hydrogens),
    (mark(0, 5, :aside(0)), Fault.bad_hydrogens),
    (mark(0, 5, :aside(-3)), Fault.bad_hydrogens),
    (mark(19, 25), Fault.overlaps),
    (mark(5, 11), Fault.overlaps),
    (mark(12, 13), Fault.overlaps),
    (mark(5, 25), Fault.overlaps),
    (mark(0, 5, :reference(2)), Fault.second_reference),
  )

  marks = [mark(10, 20, :reference(2)), mark(60, 70), bad, mark(80, 80)]
  expect checked(marks) fails BadMark { mark: 2, fault }
}
