import ./spectrum { Region }

// Each line is a place and an area, and its group is just that point.
fn groups_at(lines: [(Int, F64)]) -> List<Group> {
  lines.map(((at, area)) => {
    range = Region { start: at, end: at + 1 }
    Group { range, center: F64(at), area, touches_solvent: false }
  })
}

fn parents(lines: [(Int, F64)], hertz_per_point: F64 = 1.0) -> List<Int?> {
  automatic = groups_at(lines)
  automatic.map(group => parent_of(group, automatic, hertz_per_point))
}

test "a satellite is 55 to 110 Hz from its parent, on either side" {
  (hertz, is_in_reach) = each((54, false), (55, true), (110, true), (111, false))
  points_per_hertz = each(1, 2, 10)
  offset = hertz * points_per_hertz
  lines = [(2000 - offset, 2.0), (2000, 200.0), (2000 + offset, 2.0)]
  parent: Int? = if is_in_reach { 1 } else { none }
  expect parents(lines, 1.0 / F64(points_per_hertz)) == [parent, none, parent]
}

test "a satellite's area is above zero, and at most 1.5% of its parent's" {
  expect parents([(930, 3.0), (1000, 200.0), (1070, 3.03125)]) == [1, none, none]
  expect parents([(930, each(0.0, -1.0)), (1000, each(200.0, 0.0, -200.0))]) == [none, none]
}

test "exactly 1.5% is a satellite at any size" {
  unit = F64(each(1..60)).ldexp(each(-1074, 0, 600))
  expect parents([(930, 3.0 * unit), (1000, 200.0 * unit)]) == [1, none]
}

test "the parent is the largest, and of equal ones the earliest" {
  expect parents([(1000, 200.0), (1060, 2.0), (1160, 300.0)]) == [none, 2, none]
  expect parents([(1000, 300.0), (1100, 2.0), (1160, 200.0)]) == [none, 0, none]
  expect parents([(1000, 200.0), (1100, 2.0), (1160, 200.0)]) == [none, 0, none]
}

test "a larger group that's too near or too far isn't the parent" {
  expect parents([(989, 900.0), (1100, 2.0), (1130, 900.0), (1160, 200.0)]) == [none, 3, none, none]
}
