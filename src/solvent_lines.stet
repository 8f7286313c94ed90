// Works out where the lines lie inside a solvent region, from the quiet bins on each side of it. A
// region needn't be centered on its line, and may hide more than one.

import math
import ./bins { Bin }
import ./least_squares { Column, Equations }

// A flank is the quiet bins beside a region. One that's shorter than the minimum mostly shows the
// tail of whatever ends it.
const min_flank = 10
const max_flank = 32

// Each place that's tried is this share as deep inside the region as the one before, since a tail
// changes faster the nearer its line is. The last is within a bin of any region's edge.
const depth_ratio = 0.95
const steps = 140

// One line in the middle is assumed at first. Another layout has to cut the misfit by this factor.
const min_improvement = 4.0

// Returns the positions of one line or two, in the region that runs from `first` to `last`. Any
// others are too far from an edge to need their own. A spare one does no harm, since only
// the tails that there's evidence for are kept.
pub fn find(binned: [Bin], first: F64, last: F64) -> List<F64> {
  below = flank_of(binned.filter(bin => bin.position < first).reversed())
  above = flank_of(binned.filter(bin => bin.position > last))
  both = below + above
  middle = (first + last) / 2.0

  // A line's tail falls as 1 / distance, or as its square if the line has no imaginary part.
  var layouts = List<(List<F64>, Size)>()
  for power in 1..=2 {
    low = locate(below, power, first, middle)
    high = locate(above, power, last, middle)
    layouts.extend([([low], power), ([high], power), ([low, high], power)])
  }

  // Single lines come first, since two can mimic one.
  var best: List<F64> = [middle], least = misfit([middle], 1, both)
  for (lines, power) in layouts.sorted_by(((lines, _)) => lines.size) {
    left = misfit(lines, power, both)
    if min_improvement * left < least { (best, least) = (lines, left) }
  }

  best
}

// Returns the quiet bins that come straight after the solvent, going outward.
fn flank_of(outward: [Bin]) -> List<Bin> {
  start = outward.find_where(bin => bin.kind is not :solvent) else return []
  beside = outward[start..].first_items(max_flank)
  size = beside.find_where(bin => bin.kind is not :quiet) else beside.size
  if size < min_flank { [] } else { copy beside[..size] }
}

// Returns where one line would fit a flank best, between the region's middle and the edge that the
// flank adjoins. It looks no further, or a peak beyond the other edge could pass for a line.
fn locate(flank: [Bin], power: Size, edge: F64, middle: F64) -> F64 {
  if flank.is_empty() { return middle }
  places = List.filled_by(steps, step => edge + (middle - edge) * depth_ratio.powi(step))
  places.min_by(place => misfit([place], power, flank)) else panic("there's a place")
}

// Returns the squared misfit of this power of 1 / distance, on top of a straight baseline under
// each flank. The two parts of a bin are fitted apart, so a line may have any phase.
fn misfit(lines: [F64], power: Size, flanks: [Bin]) -> F64 {
  proved require lines.size > 0

  offsets = flanks.map(bin => bin.position - lines[0])
  var columns: List<Column> = [
    Column { values: offsets.map(_ => 1.0) },
    Column { values: offsets },
    Column { values: offsets.map(offset => if offset < 0.0 { -1.0 } else { 1.0 }) },
    Column { values: offsets.map(offset => offset.abs()) },
  ]

  for line in lines {
    columns.push(Column { values: flanks.map(bin => (bin.position - line).powi(-power)) })
  }

  left_over(columns, flanks.map(bin => bin.mean.real))
    + left_over(columns, flanks.map(bin => bin.mean.imag))
}

fn left_over(columns: [Column], target: [F64]) -> F64 {
  proved require every column in columns { column.end() <= target.size }

  math.dot(target, target) - math.sum(Equations.new(columns, target).solve().gains)
}
