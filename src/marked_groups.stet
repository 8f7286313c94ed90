// Gives each mark a group of its own, and keeps what's left of the automatic groups between them.

import ./groups { Group }
import ./marks { Mark }
import ./peaks { Peak }
import ./spectrum { Masked, Region, max_size }
import ./tally { Entry }

pub data MarkedGroup {
  group: Group,
  // The position in the list of the mark that it came from, or none if it was found automatically.
  mark: Int?,
}

// Whether each group's range ends before any later one starts.
pub spec fn are_apart(found: [MarkedGroup]) -> Bool {
  every index, it in found {
    every earlier in 0..index { found[earlier].group.range.end <= it.group.range.start }
  }
}

// Whether each mark has a group, and each group that names a mark has exactly its range.
pub spec fn honor(found: [MarkedGroup], marked: [Mark]) -> Bool {
  every index in 0..marked.size {
    any it in found { it.mark == index }
  }
    and every it in found {
      if it.mark is some(index) {
        0 <= index < marked.size and it.group.range == marked[index].range
      }
    }
}

// Whether each peak is in a group, and each group that isn't from a mark holds a peak.
pub spec fn account_for(found: [MarkedGroup], picked: [Peak]) -> Bool {
  every peak in picked { is_integrated(peak, found) }
    and every it in found { it.mark is not none or holds_peak(it.group, picked) }
}

spec fn is_integrated(peak: Peak, found: [MarkedGroup]) -> Bool {
  any it in found { it.group.range.holds(peak.summit) }
}

spec fn holds_peak(group: Group, picked: [Peak]) -> Bool {
  any peak in picked { group.range.holds(peak.summit) }
}

// Whether each automatic group that shares no point with a mark is there, just as it was.
pub spec fn keep(found: [MarkedGroup], automatic: [Group], marked: [Mark]) -> Bool {
  every group in automatic {
    is_kept(group, found) or any mark in marked { mark.range.overlaps(group.range) }
  }
}

spec fn is_kept(group: Group, found: [MarkedGroup]) -> Bool {
  any it in found { it.mark is none and identical(it.group, group) }
}

// Returns the marks' groups among the automatic ones, in the spectrum's order.
pub fn among(
  masked: Masked,
  automatic: [Group],
  picked: [Peak],
  marked: [Mark],
) -> List<MarkedGroup> {
  proved require marks.are_usable(marked, masked), peaks.are_in_order(picked, max_size)
  proved require groups.are_apart(automatic),
    every group in automatic { group.is_integral_of(masked) }
  proved require groups.account_for(automatic, picked)

  claim are_apart(result) and every it in result { it.group.is_integral_of(masked) }
  claim honor(result, marked)
  claim account_for(result, picked)
  claim keep(result, automatic, marked)

  var found = List<MarkedGroup>(), taken = 0
  order = in_order(marked, masked)
  for done, index in order {
    invariant are_apart(found) and every it in found {
      it.group.is_integral_of(masked)
        and it.group.range.end <= taken
        and if it.mark is some(at) {
          0 <= at < marked.size and it.group.range == marked[at].range
        } else {
          holds_peak(it.group, picked)
        }
    }

    invariant every earlier in 0..done {
      any it in found { it.mark == order[earlier] }
    }

    invariant every peak in picked {
      if peak.summit < taken { is_integrated(peak, found) }
    }

    invariant every group in automatic {
      if group.range.start < taken {
        is_kept(group, found) or any mark in marked { mark.range.overlaps(group.range) }
      }
    }

    range = marked[index].range
    found.append(unmarked(masked, Region { start: taken, end: range.start }, automatic, picked))
    found.push(MarkedGroup { group: Group.over(masked, range, picked), mark: index })
    taken = range.end
  }

  found + unmarked(masked, Region { start: taken, end: masked.points.size }, automatic, picked)
}

// Returns the marks' positions in their list, in the spectrum's order.
fn in_order(marked: [Mark], masked: Masked) -> List<Int> {
  proved require marks.are_usable(marked, masked)

  claim every index in 0..marked.size { result.has(index) }
  claim every at, index in result {
    0 <= index < marked.size
      and (at == 0 or marked[result[at - 1]].range.end <= marked[index].range.start)
  }

  List.filled_by(marked.size, index => index).sorted_by(index => marked[index].range.start)
}

// Returns what the automatic groups leave in a gap between marks.
fn unmarked(masked: Masked, gap: Region, automatic: [Group], picked: [Peak]) -> List<MarkedGroup> {
  proved require gap.start <= gap.end, peaks.are_in_order(picked, max_size)
  proved require groups.are_apart(automatic),
    every group in automatic { group.is_integral_of(masked) }
  proved require groups.account_for(automatic, picked)

  claim are_apart(result) and every it in result {
    it.mark is none
      and it.group.is_integral_of(masked)
      and gap.start <= it.group.range.start
      and it.group.range.end <= gap.end
      and holds_peak(it.group, picked)
  }

  claim every peak in picked {
    if gap.holds(peak.summit) { is_integrated(peak, result) }
  }

  claim every group in automatic {
    if gap.start <= group.range.start and group.range.end <= gap.end { is_kept(group, result) }
  }

  first = automatic.partition_point(group => group.range.end <= gap.start)
  end = automatic.partition_point(group => group.range.start < gap.end)

  var found = List<MarkedGroup>()
  for index in first..end {
    invariant every earlier in 0..index {
      every peak in picked {
        if gap.holds(peak.summit) and automatic[earlier].range.holds(peak.summit) {
          is_integrated(peak, found)
        }
      }
    }

    group = automatic[index]
    piece = Region { start: max(group.range.start, gap.start), end: min(group.range.end, gap.end) }
    if piece == group.range {
      found.push(MarkedGroup { group, mark: none })
    } else if not peaks.inside(picked, piece).is_empty() {
      found.push(MarkedGroup { group: Group.over(masked, piece, picked), mark: none })
    }
  }

  found
}

// Returns each group's area and role. An automatic group is part of the product.
pub fn entries(found: [MarkedGroup], marked: [Mark]) -> List<Entry> {
  proved require every it in found {
    if it.mark is some(index) { 0 <= index < marked.size }
  }

  claim result.size == found.size and every at, it in found {
    identical(result[at].area, it.group.area)
      and if it.mark is some(index) {
        result[at].role == marked[index].role
      } else {
        result[at].role is :group
      }
  }

  found.map(it => {
    Entry {
      area: it.group.area,
      role: if it.mark is some(index) { marked[index].role } else { :group },
    }
  })
}
