import random
import ./spectrum { Point }

// Each line is a place and an area, and its group is just that point.
fn groups_at(lines: [(Int, F64)]) -> List<Group> {
  lines.map(((at, area)) => {
    range = Region { start: at, end: at + 1 }
    Group { range, center: F64(at), area, touches_solvent: false }
  })
}

fn parents(lines: [(Int, F64)], hertz_per_point: F64 = 1.0) -> List<Int?> {
  automatic = groups_at(lines)
  automatic.map(group => parent_of(group, automatic, hertz_per_point))
}

test "a satellite is 55 to 110 Hz from its parent, on either side" {
  (hertz, is_in_reach) = each((54, false), (55, true), (110, true), (111, false))
  points_per_hertz = each(1, 2, 10)
  offset = hertz * points_per_hertz
  lines = [(2000 - offset, 2.0), (2000, 200.0), (2000 + offset, 2.0)]
  parent: Int? = if is_in_reach { 1 } else { none }
  expect parents(lines, 1.0 / F64(points_per_hertz)) == [parent, none, parent]
}

test "a satellite's area is above zero, and at most 1.5% of its parent's" {
  expect parents([(930, 3.0), (1000, 200.0), (1070, 3.03125)]) == [1, none, none]
  expect parents([(930, each(0.0, -1.0)), (1000, each(200.0, 0.0, -200.0))]) == [none, none]
}

test "exactly 1.5% is a satellite at any size" {
  unit = F64(each(1..60)).ldexp(each(-1074, 0, 600))
  expect parents([(930, 3.0 * unit), (1000, 200.0 * unit)]) == [1, none]
}

test "the parent is the largest, and of equal ones the earliest" {
  expect parents([(1000, 200.0), (1060, 2.0), (1160, 300.0)]) == [none, 2, none]
  expect parents([(1000, 300.0), (1100, 2.0), (1160, 200.0)]) == [none, 0, none]
  expect parents([(1000, 200.0), (1100, 2.0), (1160, 200.0)]) == [none, 0, none]
}

test "a larger group that's too near or too far isn't the parent" {
  expect parents([(989, 900.0), (1100, 2.0), (1130, 900.0), (1160, 200.0)]) == [none, 3, none, none]
}

fn masked_with(lines: [(Int, F64)], solvent: [Region]) -> Masked {
  var points = List.filled(1500, Point.zero())
  for (at, area) in lines { points[at].real = area }
  Masked.new(points, solvent, 1.0)
}

// Returns each joined group's first point, its center and its last point.
fn layout(lines: [(Int, F64)], solvent: [Region] = []) -> List<(Int, F64, Int)> {
  joined = join(masked_with(lines, solvent), groups_at(lines))
  joined.map(group => (group.range.start, group.center, group.range.end - 1))
}

test "a joined group keeps its center, and its area takes in the points between" {
  lines = [(900, 2.0), (936, 1.0), (1000, 200.0), (1064, 2.0)]
  masked = masked_with(lines + [(950, 0.25)], [Region { start: 1065, end: 1100 }])
  range = Region { start: 900, end: 1065 }
  expect join(masked, groups_at(lines))
    == [Group { range, center: 1000.0, area: 205.25, touches_solvent: true }]
}

test "a satellite's own satellites go with it, wherever they lie" {
  expect layout([(1000, 1e4), (1100, 100.0), (1200, 1.0)]) == [(1000, 1000.0, 1200)]
  expect layout([(1000, 1e4), (1030, 1.0), (1100, 100.0)]) == [(1000, 1000.0, 1100)]
  expect layout([(960, 1.0), (1000, 1e4), (1060, 100.0)]) == [(960, 1000.0, 1060)]
}

test "a satellite stays if solvent lies between it and its parent" {
  solvent = [Region { start: 1030, end: 1031 }]
  expect layout([(936, 2.0), (1000, 200.0), (1064, 2.0)], solvent)
    == [(936, 1000.0, 1000), (1064, 1064.0, 1064)]

  // It isn't given to a smaller parent, and it keeps a satellite of its own.
  expect layout([(1000, 300.0), (1064, 2.0), (1128, 200.0)], solvent).size == 3
  expect layout([(1000, 1e4), (1064, 100.0), (1128, 1.0)], solvent)
    == [(1000, 1000.0, 1000), (1064, 1064.0, 1128)]
}

test "a satellite stays if an unrelated group lies between it and its parent" {
  expect layout([(936, 2.0), (1000, 200.0), (1035, each(100.0, 2.0, -2.0)), (1070, 2.0)])
    == [(936, 1000.0, 1000), (1035, 1035.0, 1035), (1070, 1070.0, 1070)]
}

test "satellites that have passed each other both stay" {
  expect layout([(1000, 200.0), (1036, 2.0), (1064, 2.0), (1100, 200.0)]).size == 4
}

// Gives each group the largest parent that it could have, and then takes it away from those that
// are cut off, until none is. Returns the position of the group that each ends up in.
fn plain_heads(masked: Masked, automatic: [Group]) -> List<Int> {
  positions = List.filled_by(automatic.size, at => at)
  var parent_at = positions.map(at => {
    possible = positions.filter(other => {
      apart = (automatic[at].center - automatic[other].center).abs() * masked.hertz_per_point
      share = automatic[at].area / automatic[other].area
      automatic[at].area > 0.0 and 0.0 < share <= 0.015 and 55.0 <= apart <= 110.0
    })

    possible.sorted_by(other => -automatic[other].area).first() else at
  })

  loop {
    var heads = copy parent_at
    for _ in positions { heads = heads.map(head => parent_at[head]) }

    cut_off = positions.find_where(at => {
      (low, high) = (min(at, parent_at[at]), max(at, parent_at[at]))
      heads[low..=high].any(head => head != heads[at])
        or masked.is_solvent[automatic[low].range.start..automatic[high].range.end].has(true)
    }) else return heads

    parent_at[cut_off] = cut_off
  }
}

// The gaps and the areas are drawn so that ties, chains and crossings are all common.
test "any groups are joined as a plain search joins them" (seed: u64) {
  var rng = random.new(seed)
  for _ in 0..20 {
    var lines = List<(Int, F64)>(), solvent = List<Region>(), at = 0
    for _ in 0..rng.below(13) {
      if rng.below(12) == 0 { solvent.push(Region { start: at + 1, end: at + 2 }) }
      at += [10, 22, 33, 45, 55, 66, 110, 111][rng.below(8)]
      lines.push(
        (at, [-1.0, 0.0, 0.03125, 0.03125, 2.0, 3.0, 3.0, 200.0, 200.0, 2e4][rng.below(10)])
      )
    }

    masked = masked_with(lines, solvent)
    heads = plain_heads(masked, groups_at(lines))
    var expected = List<(Int, F64, Int)>()
    for index, (place, _) in lines {
      if heads[index] != index { continue }
      first = heads.find(index) else panic("it's its own head")
      last = heads.find_last_where(head => head == index) else panic("it's its own head")
      expected.push((lines[first].0, F64(place), lines[last].0))
    }

    expect layout(lines, solvent) == expected
  }
}
