// Picks the peaks of a corrected spectrum.

import ./faint
import ./signal { significance }
import ./spectrum { Masked, Region, max_size }

pub data Peak {
  summit: Int,
  height: F64,
  // The points above half height, as far as the valley on each side.
  core: Region,
}

// Whether the summit is in the core, and the core is inside a row of `size` points.
pub spec fn Peak.is_within(self, size: Int) -> Bool {
  0 <= @core.start <= @summit < @core.end <= size
}

pub spec fn Peak.is_among(self, found: [Peak]) -> Bool {
  any peak in found { identical(peak, self) }
}

// Whether the peaks are in order of their summits, and inside a row of `size` points.
pub spec fn are_in_order(found: [Peak], size: Int) -> Bool {
  every index, peak in found {
    peak.is_within(size) and every earlier in 0..index { found[earlier].summit <= peak.summit }
  }
}

// A peak has to rise this many standard deviations above the valley on each side. That's more than
// `significance`, since the valley's own noise adds to the rise.
const min_prominence = 8.0

// With little or no noise, a ripple under this share of the tallest peak still isn't a peak. It's
// well under 1/50,000, since smoothing lowers a sharp line more than a broad one.
const min_share_of_tallest = 5e-6

// The spectrum is smoothed over these numbers of half line widths, to bring out weak, broad peaks.
const smoothings = [1, 4, 16]

// Noise is measured over this many smoothing widths, since zero filling and line broadening make
// neighboring points move together.
const noise_lag = 4

// Returns the peaks outside the solvent, in order of their summits.
pub fn find(masked: Masked, line_width: Size) -> List<Peak> {
  claim are_in_order(result, masked.points.size)
  claim every peak in result { spectrum.covers(masked.stretches(), peak.summit) }

  reals = masked.points.map(point => point.real)
  stretches = masked.stretches()
  var found = List<Peak>()
  for smoothing in smoothings {
    width = smoothing * max(line_width / 2, 1)
    var added = List<Peak>()
    for peak in find_smoothed(masked, reals, stretches, width) {
      if peak.adds_to(found, width) { added.push(peak) }
    }

    found.append(added)
    found.sort_by(peak => peak.summit)
  }

  found
}

// Returns the peaks whose summits are in the region.
pub fn inside(found: [Peak], region: Region) -> [Peak] {
  proved require are_in_order(found, max_size), region.start <= region.end

  claim are_in_order(result, max_size)
  claim every peak in result { region.holds(peak.summit) and peak.is_among(found) }
  claim every peak in found {
    if region.holds(peak.summit) { peak.is_among(result) }
  }

  first = found.partition_point(peak => peak.summit < region.start)
  end = found.partition_point(peak => peak.summit < region.end)
  found[first..end]
}

// A smoothed peak is usually just sharper ones blurred. It's kept if none lie under it, or if it's
// truly broad and those are only the noise on its top.
fn Peak.adds_to(self, sharper: [Peak], width: Int) -> Bool {
  proved require @is_within(max_size), are_in_order(sharper, max_size), 1 <= width <= 8 * max_size

  under = inside(sharper, Region { start: @core.start - width, end: @core.end + width })
  is_broad = @core.size() >= 3 * width
  under.all(peak => is_broad and peak.height < 2.0 * @height)
}

fn find_smoothed(masked: Masked, reals: [F64], stretches: [Region], width: Int) -> List<Peak> {
  proved require 1 <= width <= 8 * max_size,
    every stretch in stretches { stretch.is_within(reals.size) }

  claim every peak in result {
    peak.is_within(reals.size) and spectrum.covers(stretches, peak.summit)
  }

  wide_enough = stretches.filter(stretch => stretch.size() >= width)
  rows = wide_enough.map(stretch => signal.moving_means(reals[stretch.start..stretch.end], width))
  noise = signal.noise(rows.flat_map(row => jitter(row, noise_lag * width))) else return []
  tallest = rows.filter_map(row => row.max()).max() else return []
  ripple = min_share_of_tallest * tallest
  min_height = max(significance * noise, ripple)
  min_rise = max(min_prominence * noise, ripple)

  var found = List<Peak>()
  for index, row in rows {
    invariant every peak in found {
      peak.is_within(reals.size) and spectrum.covers(stretches, peak.summit)
    }

    prove stretches.has(wide_enough[index])
    offset = wide_enough[index].start + width / 2
    limits = faint.Limits.new(masked, row, tallest, noise)
    for (summit, rise) in summits(row, min_height, min_rise) {
      peak = Peak { summit, height: row[summit], core: core(row, summit, noise) }
      if limits.allow(summit, peak.height, rise, peak.core.size()) {
        found.push(peak.moved(offset))
      }
    }
  }

  found
}

// Returns each value's distance from the line between two others, scaled to have the same noise as
// the values have.
fn jitter(row: [F64], lag: Int) -> List<F64> {
  proved require 0 <= lag <= 32 * max_size

  List.filled_by(max(row.size - 2 * lag, 0), at => {
    (row[at + lag] - (row[at] + row[at + 2 * lag]) / 2.0) / 1.5.sqrt()
  })
}

// Returns each point above `min_height` from which the row falls by more than `min_rise` on both
// sides, before it gets any higher. Each comes with its rise, which is the lesser of those falls.
// Of equal points with no such fall between them, it takes the first.
fn summits(row: [F64], min_height: F64, min_rise: F64) -> List<(Int, F64)> {
  claim every (summit, _) in result { 0 <= summit < row.size }

  // Each such point that nothing has risen above yet, with the lowest value since the one before.
  var standing = List<(Int, F64)>(), lowest = F64.infinity(), found = List<(Int, F64)>()
  for at in 0..=row.size {
    // The end of the row closes them all.
    value = row.get(at) else F64.infinity()
    lowest = min(lowest, value)
    if value <= min_height { continue }

    while standing.last() is some((top, before)) and row[top] < value {
      decreases standing.size

      rise = row[top] - max(before, lowest)
      if rise > min_rise { found.push((top, rise)) }
      lowest = min(lowest, before)
      _ = standing.pop()
    }

    if at < row.size { standing.push((at, lowest)) }
    lowest = F64.infinity()
  }

  found.sorted_by(((top, _)) => top)
}

fn core(row: [F64], summit: Int, noise: F64) -> Region {
  proved require 0 <= summit < row.size

  Region { start: foot(row, summit, -1, noise), end: foot(row, summit, 1, noise) + 1 }
}

// Walks from a summit by `step`, and returns the lowest point before it drops under half height or
// begins to climb another peak.
fn foot(row: [F64], summit: Int, step: Int, noise: F64) -> Int {
  proved require 0 <= summit < row.size, step is -1 | 1

  claim if step < 0 { 0 <= result <= summit } else { summit <= result < row.size }

  var lowest = summit, at = summit + step
  while row.get(at) is some(value) and value > row[summit] / 2.0 {
    decreases if step < 0 { at + 1 } else { row.size - at }

    if value > row[lowest] + min_prominence * noise { break }
    if value <= row[lowest] { lowest = at }
    at += step
  }

  lowest
}

fn Peak.moved(self, offset: Size) -> Peak {
  proved require @is_within(max_size)

  core = Region { start: @core.start + offset, end: @core.end + offset }
  Peak { summit: @summit + offset, height: @height, core }
}
