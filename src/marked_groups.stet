// Gives each mark a group of its own, and keeps what's left of the automatic groups between them.

import ./groups { Group }
import ./marks { Mark }
import ./peaks { Peak }
import ./spectrum { Masked, Region, max_size }
import ./tally { Entry }

pub data MarkedGroup {
  group: Group,
  // The position in the list of the mark that it came from, or none if it was found automatically.
  mark: Int?,
}

// Returns the groups in the spectrum's order.
pub fn find(masked: Masked, line_width: Size, marked: [Mark]) -> List<MarkedGroup> {
  proved require marks.are_usable(marked, masked)

  picked = peaks.find(masked, line_width)
  automatic = groups.around(masked, picked)

  var found = List<MarkedGroup>(), taken = 0
  for index in in_order(marked) {
    range = marked[index].range
    found.append(unmarked(masked, Region { start: taken, end: range.start }, automatic, picked))
    found.push(MarkedGroup { group: Group.over(masked, range, picked), mark: index })
    taken = range.end
  }

  found + unmarked(masked, Region { start: taken, end: masked.points.size }, automatic, picked)
}

// Returns the marks' positions in their list, in the spectrum's order.
fn in_order(marked: [Mark]) -> List<Int> {
  List.filled_by(marked.size, index => index).sorted_by(index => marked[index].range.start)
}

// Returns what the automatic groups leave in a gap between marks.
fn unmarked(masked: Masked, gap: Region, automatic: [Group], picked: [Peak]) -> List<MarkedGroup> {
  proved require gap.start <= gap.end, peaks.are_in_order(picked, max_size)
  proved require groups.are_apart(automatic),
    every group in automatic { group.is_integral_of(masked) }

  first = automatic.partition_point(group => group.range.end <= gap.start)
  end = automatic.partition_point(group => group.range.start < gap.end)

  var found = List<MarkedGroup>()
  for group in automatic[first..end] {
    piece = Region { start: max(group.range.start, gap.start), end: min(group.range.end, gap.end) }
    if piece == group.range {
      found.push(MarkedGroup { group, mark: none })
    } else if not peaks.inside(picked, piece).is_empty() {
      found.push(MarkedGroup { group: Group.over(masked, piece, picked), mark: none })
    }
  }

  found
}

// Returns each group's area and role. An automatic group is part of the product.
pub fn entries(found: [MarkedGroup], marked: [Mark]) -> List<Entry> {
  proved require every it in found {
    if it.mark is some(index) { 0 <= index < marked.size }
  }

  found.map(it => {
    Entry {
      area: it.group.area,
      role: if it.mark is some(index) { marked[index].role } else { :group },
    }
  })
}
