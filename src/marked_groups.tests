import ./marks { mark }
import ./spectrum { Point }
import ./synthetic { Multiplet, Sample }

// The first three lines make one automatic group, and the last makes another.
fn four_singlets(solvent: [Region] = []) -> Masked {
  multiplets = [1000.0, 1030.0, 1060.0, 2000.0].map(center => Multiplet { center, hydrogens: 1.0 })
  Sample { multiplets }.masked(solvent)
}

fn groups_with(masked: Masked, marked: [Mark]) -> List<MarkedGroup> {
  among(masked, groups.find(masked, 2), peaks.find(masked, 2), marked)
}

// Returns each group's start, end and mark.
fn layout(marked: [Mark]) -> List<(Int, Int, Int?)> {
  groups_with(four_singlets(), marked)
    .map(it => (it.group.range.start, it.group.range.end, it.mark))
}

test layout {
  []                 => [(952, 1109, none), (1952, 2049, none)]
  [mark(1109, 1952)] => [(952, 1109, none), (1109, 1952, 0), (1952, 2049, none)]
  [mark(1015, 1045)] => [(952, 1015, none), (1015, 1045, 0), (1045, 1109, none), (1952, 2049, none)]
  [mark(1990, 2010)] => [(952, 1109, none), (1990, 2010, 0)]
  [mark(1045, 1990)] => [(952, 1045, none), (1045, 1990, 0), (1990, 2049, none)]
  [mark(0, 4096)]    => [(0, 4096, 0)]
}

test "marks come back in the spectrum's order, even if they meet inside a group" {
  found = layout([mark(1900, 2100), mark(1015, 1200), mark(0, 1), mark(990, 1015)])
  expect found == [(0, 1, 2), (990, 1015, 3), (1015, 1200, 1), (1900, 2100, 0)]
}

test "a mark's center is that of its peaks, or else that of its range" {
  found = groups_with(four_singlets(), [mark(1045, 1500)])
  for at, center in [1015.0, 1060.0, 2000.0] {
    expect (found[at].group.center - center).abs() < 0.5
  }

  blank = Masked.new(List.filled(100, Point.zero()), [], 1.0)
  expect groups_with(blank, [mark(10, 20)]).map(it => it.group.center) == [14.5]
}

test "only the part of a group that reaches the solvent touches it" {
  found = groups_with(four_singlets([Region { start: 1080, end: 1200 }]), [mark(1045, 1080)])
  expect found.map(it => it.group.touches_solvent) == [false, true, false]
}

// Finds the groups a point at a time. Each mark is one, and so is each unmarked piece of an
// automatic group that holds a summit.
fn plain_layout(masked: Masked, marked: [Mark]) -> List<(Region, Int?)> {
  summits = peaks.find(masked, 2).map(peak => peak.summit)
  is_marked = spectrum.mark(marked.map(it => it.range), masked.points.size)
  var found = List<(Region, Int?)>()
  for index, it in marked { found.push((it.range, index)) }
  for group in groups.find(masked, 2) {
    is_left = List.filled_by(is_marked.size, at => {
      group.range.start <= at < group.range.end and not is_marked[at]
    })

    for piece in spectrum.runs(is_left, it => it) {
      if summits.any(summit => piece.start <= summit < piece.end) { found.push((piece, none)) }
    }
  }

  found.sorted_by(((range, _)) => range.start)
}

type Few = List<(u8, u8)> where it.size <= 6

test "any marks give the groups that a plain search does" (spikes: Few, drawn: Few) {
  var points = List.filled(300, Point.zero())
  for (at, height) in spikes { points[at].real = F64(height) }
  masked = Masked.new(points, [Region { start: 120, end: 125 }], 1.0)

  var marked = List<Mark>()
  for (start, size) in drawn {
    marked.push(mark(start, Int(start) + Int(size) % 40))
    marks.check(marked, masked) catch _ { _ = marked.pop() }
  }

  found = groups_with(masked, marked)
  expect found.map(it => (it.group.range, it.mark)) == plain_layout(masked, marked)
  for group in groups.find(masked, 2) {
    if marked.all(it => it.range.end <= group.range.start or group.range.end <= it.range.start) {
      expect found.has(MarkedGroup { group, mark: none })
    }
  }
}
