// Joins carbon-13 satellites to the groups that they belong to.

import ./groups { Group }
import ./spectrum { Masked, Region }

// A satellite has at most this much of its parent's area, and its center is this far away.
const max_percent = 1.5
const min_hertz = 55.0
const max_hertz = 110.0

// A group and the satellites that are joined to it, as positions in the list of automatic groups.
data Family { members: Region, head: Int }

// Returns the automatic groups, with each satellite joined to its parent. One stays as it is if its
// parent's range would have to grow over solvent, or over a group that isn't joined to it.
pub fn join(masked: Masked, automatic: [Group]) -> List<Group> {
  var joined = List<Group>(), start = 0
  while start < automatic.size {
    Family { members, head } = family_from(start, masked, automatic)
    range = Region {
      start: automatic[start].range.start,
      end: automatic[members.end - 1].range.end,
    }

    joined.push(automatic[head].grown_to(range, masked))
    start = members.end
  }

  joined
}

// Returns the longest run of groups from `start` that has no solvent in it, and that holds the
// parent of every member but the largest.
fn family_from(start: Int, masked: Masked, automatic: [Group]) -> Family {
  var family = Family { members: Region { start, end: start + 1 }, head: start }
  var head = start, last_parent = start
  for at in start + 1..automatic.size {
    if masked.is_solvent[automatic[at - 1].range.end..automatic[at].range.start].has(true) { break }

    var satellite = at
    if automatic[at].area > automatic[head].area { (head, satellite) = (at, head) }
    parent = parent_of(automatic[satellite], automatic, masked.hertz_per_point) else break
    if parent < start { break }

    last_parent = max(last_parent, parent)
    if last_parent <= at {
      family = Family { members: Region { start, end: at + 1 }, head }
    }
  }

  family
}

// Returns the position of the largest group that this one is a satellite of, and of equal ones the
// earliest. The groups are in the spectrum's order.
fn parent_of(group: Group, automatic: [Group], hertz_per_point: F64) -> Int? {
  first = automatic.partition_point(it => (group.center - it.center) * hertz_per_point > max_hertz)
  end = automatic.partition_point(it => (it.center - group.center) * hertz_per_point <= max_hertz)

  var parent: Int? = none
  for at in first..end {
    if not is_satellite(group, automatic[at], hertz_per_point) { continue }
    if parent is some(best) and automatic[best].area >= automatic[at].area { continue }
    parent = at
  }

  parent
}

fn is_satellite(group: Group, parent: Group, hertz_per_point: F64) -> Bool {
  // A double holds 1.5 exactly, and not 0.015, so this way rounding never loses an exact 1.5%.
  group.area > 0.0
    and 100.0 * group.area <= max_percent * parent.area
    and min_hertz <= (group.center - parent.center).abs() * hertz_per_point <= max_hertz
}
