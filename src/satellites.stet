// Joins carbon-13 satellites to the groups that they belong to.

import ./groups { Group }

// A satellite has at most this much of its parent's area, and its center is this far away.
const max_percent = 1.5
const min_hertz = 55.0
const max_hertz = 110.0

// Returns the position of the largest group that this one is a satellite of, and of equal ones the
// earliest. The groups are in the spectrum's order.
fn parent_of(group: Group, automatic: [Group], hertz_per_point: F64) -> Int? {
  first = automatic.partition_point(it => (group.center - it.center) * hertz_per_point > max_hertz)
  end = automatic.partition_point(it => (it.center - group.center) * hertz_per_point <= max_hertz)

  var parent: Int? = none
  for at in first..end {
    if not is_satellite(group, automatic[at], hertz_per_point) { continue }
    if parent is some(best) and automatic[best].area >= automatic[at].area { continue }
    parent = at
  }

  parent
}

fn is_satellite(group: Group, parent: Group, hertz_per_point: F64) -> Bool {
  // A double holds 1.5 exactly, and not 0.015, so this way rounding never loses an exact 1.5%.
  group.area > 0.0
    and 100.0 * group.area <= max_percent * parent.area
    and min_hertz <= (group.center - parent.center).abs() * hertz_per_point <= max_hertz
}
