// Joins carbon-13 satellites to the groups that they belong to.

import ./groups { Group }
import ./spectrum { Masked, Region }

// A satellite has at most this much of its parent's area, and its center is this far away.
const max_percent = 1.5
const min_hertz = 55.0
const max_hertz = 110.0

// A group and the satellites that are joined to it, as positions in the list of automatic groups.
data Family { members: Region, head: Int }

// Whether the group is small enough to be a satellite of the other, and at the right distance.
spec fn could_belong(group: Group, parent: Group, hertz_per_point: F64) -> Bool {
  group.area > 0.0
    and 100.0 * group.area <= 1.5 * parent.area
    and 55.0 <= (group.center - parent.center).abs() * hertz_per_point <= 110.0
}

// Whether no group could be a satellite of another.
pub spec fn are_absent(automatic: [Group], hertz_per_point: F64) -> Bool {
  every group in automatic {
    every parent in automatic { not could_belong(group, parent, hertz_per_point) }
  }
}

// Whether each automatic group is inside a joined one. That has its center, or else holds a group
// that it could be a satellite of.
pub spec fn are_all_that_go(joined: [Group], automatic: [Group], hertz_per_point: F64) -> Bool {
  every group in automatic {
    any whole in joined { is_member(group, whole, automatic, hertz_per_point) }
  }
}

spec fn is_member(group: Group, whole: Group, automatic: [Group], hertz_per_point: F64) -> Bool {
  lies_in(group, whole)
    and (identical(group.center, whole.center) or any parent in automatic {
      lies_in(parent, whole) and could_belong(group, parent, hertz_per_point)
    })
}

spec fn lies_in(group: Group, whole: Group) -> Bool {
  whole.range.start <= group.range.start and group.range.end <= whole.range.end
}

// Whether each joined group starts where an automatic one does, and ends where one does.
pub spec fn reach_no_further(joined: [Group], automatic: [Group]) -> Bool {
  every whole in joined {
    (any group in automatic {
      group.range.start == whole.range.start and lies_in(group, whole)
    }) and any group in automatic { group.range.end == whole.range.end }
  }
}

// Returns the automatic groups, with each satellite joined to its parent. One stays as it is if its
// parent's range would have to grow over solvent, or over a group that isn't joined to it.
pub fn join(masked: Masked, automatic: [Group]) -> List<Group> {
  proved require groups.are_apart(automatic),
    every group in automatic { group.is_integral_of(masked) }

  claim groups.are_apart(result) and every group in result { group.is_integral_of(masked) }
  claim are_all_that_go(result, automatic, masked.hertz_per_point)
  claim reach_no_further(result, automatic)
  claim if are_absent(automatic, masked.hertz_per_point) { identical(result, automatic) }

  var joined = List<Group>(), start = 0
  while start < automatic.size {
    decreases automatic.size - start
    invariant groups.are_apart(joined) and every group in joined {
      group.is_integral_of(masked)
        and start > 0
        and group.range.end <= automatic[start - 1].range.end
    }

    invariant every at in 0..start {
      any whole in joined {
        is_member(automatic[at], whole, automatic, masked.hertz_per_point)
      }
    }

    Family { members, head } = family_from(start, masked, automatic)
    range = Region {
      start: automatic[start].range.start,
      end: automatic[members.end - 1].range.end,
    }

    joined.push(automatic[head].grown_to(range, masked))
    start = members.end
  }

  joined
}

// Whether no solvent lies among the members, and each but the head could be another's satellite.
spec fn Family.is_joinable(self, masked: Masked, automatic: [Group]) -> Bool {
  Region { start, end } = @members
  0 <= start <= @head < end <= automatic.size
    and masked.is_clear(Region {
      start: automatic[start].range.start,
      end: automatic[end - 1].range.end,
    })
    and every member in start..end {
      member == @head or any parent in start..end {
        could_belong(automatic[member], automatic[parent], masked.hertz_per_point)
      }
    }
}

// Returns the longest run of groups from `start` that has no solvent in it, and that holds the
// parent of every member but the largest.
fn family_from(start: Int, masked: Masked, automatic: [Group]) -> Family {
  proved require 0 <= start < automatic.size,
    groups.are_apart(automatic),
    every group in automatic { group.is_integral_of(masked) }

  claim result.members.start == start and result.is_joinable(masked, automatic)

  var family = Family { members: Region { start, end: start + 1 }, head: start }
  var head = start, last_parent = start
  for at in start + 1..automatic.size {
    invariant start <= head < at and start <= last_parent < automatic.size
    invariant masked.is_clear(Region {
      start: automatic[start].range.start,
      end: automatic[at - 1].range.end,
    })

    invariant every member in start..at {
      member == head or any parent in start..last_parent + 1 {
        could_belong(automatic[member], automatic[parent], masked.hertz_per_point)
      }
    }

    if masked.is_solvent[automatic[at - 1].range.end..automatic[at].range.start].has(true) { break }

    var satellite = at
    if automatic[at].area > automatic[head].area { (head, satellite) = (at, head) }
    parent = parent_of(automatic[satellite], automatic, masked.hertz_per_point) else break
    if parent < start { break }

    last_parent = max(last_parent, parent)
    if last_parent <= at {
      family = Family { members: Region { start, end: at + 1 }, head }
    }
  }

  family
}

// Returns the position of the largest group that this one is a satellite of, and of equal ones the
// earliest. The groups are in the spectrum's order.
fn parent_of(group: Group, automatic: [Group], hertz_per_point: F64) -> Int? {
  claim if result is some(at) {
    0 <= at < automatic.size and could_belong(group, automatic[at], hertz_per_point)
  }

  first = automatic.partition_point(it => (group.center - it.center) * hertz_per_point > max_hertz)
  end = automatic.partition_point(it => (it.center - group.center) * hertz_per_point <= max_hertz)

  var parent: Int? = none
  for at in first..end {
    if not is_satellite(group, automatic[at], hertz_per_point) { continue }
    if parent is some(best) and automatic[best].area >= automatic[at].area { continue }
    parent = at
  }

  parent
}

fn is_satellite(group: Group, parent: Group, hertz_per_point: F64) -> Bool {
  // A double holds 1.5 exactly, and not 0.015, so this way rounding never loses an exact 1.5%.
  group.area > 0.0
    and 100.0 * group.area <= max_percent * parent.area
    and min_hertz <= (group.center - parent.center).abs() * hertz_per_point <= max_hertz
}
