// The caller's spectrum, and the checked copy of it that every fit works from.

import math

// One point of a spectrum. It's laid out like C's `double complex`.
pub data Point { real: F64, imag: F64 }

// The points from `start` up to, but not including, `end`.
pub data Region { start: Int, end: Int }

// Why a call did nothing.
pub type Problem =
  // The spacing isn't a positive, finite number of hertz.
  | bad_spacing
  // The solvent region at this position in the list is backward, or isn't inside the spectrum.
  | bad_region(Int)
  // The point at this index is outside the solvent, and is NaN, infinite or beyond 1e200.
  | bad_point(Int)
  // The supplied number of hydrogens is less than 1.
  | bad_total
  // Nothing outside the solvent stands clear of the noise, so there's no phase to find.
  | no_peaks
  // Peaks and solvent cover so much that there's nothing to draw a baseline through.
  | no_quiet_parts

// Lines that are further apart than this aren't split by an ordinary coupling between protons.
pub const max_coupling_hertz = 20.0

// No list is longer than this, so a sum of a few indexes or widths can't overflow.
pub const max_size = 1 << 56

// This leaves room for any rotated point, baseline or area to be finite.
const max_intensity = 1e200

pub fn Point.zero() -> Point { Point { real: 0.0, imag: 0.0 } }
pub fn Point.angle(self) -> F64 { @imag.atan2(@real) }
pub fn Point.magnitude(self) -> F64 { @real.hypot(@imag) }
pub fn Point.squared_magnitude(self) -> F64 { @real * @real + @imag * @imag }

pub fn Point.minus(self, other: Point) -> Point {
  Point { real: @real - other.real, imag: @imag - other.imag }
}

// Whether the region has at least one point, and lies inside a row of `size` points.
pub spec fn Region.is_within(self, size: Int) -> Bool { 0 <= @start < @end <= size }

pub spec fn Region.holds(self, at: Int) -> Bool { @start <= at < @end }

pub spec fn Region.overlaps(self, other: Region) -> Bool {
  max(@start, other.start) < min(@end, other.end)
}

pub fn Region.size(self) -> Int {
  proved require 0 <= @start <= @end

  @end - @start
}

// Adds a margin on each side, as far as a spectrum of `size` points allows.
pub fn Region.widened(self, margin: Size, size: Size) -> Region {
  proved require @is_within(size)

  Region { start: max(@start - margin, 0), end: min(@end + margin, size) }
}

// Whether the point at this index is in any of the regions.
pub spec fn covers(regions: [Region], at: Int) -> Bool {
  any region in regions { region.start <= at < region.end }
}

// Whether each region runs forward, and ends before any later one starts.
pub spec fn are_in_order(regions: [Region]) -> Bool {
  every index, region in regions {
    region.start <= region.end
      and every earlier in 0..index { regions[earlier].end <= region.start }
  }
}

// A spectrum with its solvent blanked out. A fit is only ever given one of these, so it can't see
// what the solvent regions held.
pub type Masked {
  // These are scaled so that the largest part is near 1, where squares and cubes are safe to take.
  pub readonly points: List<Point>,
  // The real parts in the caller's units, which areas are summed from.
  pub readonly reals: List<F64>,
  pub readonly is_solvent: List<Bool>,
  // A scaled intensity times 2 to this power is in the caller's units.
  pub readonly exponent: Int,
  pub readonly hertz_per_point: F64,
}
  claim @reals.size == @points.size and @is_solvent.size == @points.size

// Whether the spacing, the regions and the points outside them are all ones that a call accepts.
pub spec fn is_usable(points: [Point], solvent: [Region], hertz_per_point: F64) -> Bool {
  0.0 < hertz_per_point <= F64.max_value()
    and every region in solvent { 0 <= region.start <= region.end <= points.size }
    and every at, point in points {
      covers(solvent, at) or (point.real.abs() <= 1e200 and point.imag.abs() <= 1e200)
    }
}

pub fn Masked.new(points: [Point], solvent: [Region], hertz_per_point: F64) -> Masked
    fails Problem {
  claim if succeeds {
    result.points.size == points.size
      and result.is_solvent.size == points.size
      and every at in 0..points.size { result.is_solvent[at] == covers(solvent, at) }
  }

  claim if succeeds {
    every at, point in points {
      covers(solvent, at) or identical(result.reals[at], point.real)
    }
  }

  claim succeeds == is_usable(points, solvent, hertz_per_point)

  if not (hertz_per_point.is_finite() and hertz_per_point > 0.0) { fail :bad_spacing }
  if solvent.find_where(region => not 0 <= region.start <= region.end <= points.size) is some(at) {
    fail :bad_region(at)
  }

  is_solvent = mark(solvent, points.size)
  var visible = blank(points, is_solvent)
  if visible.find_where(point => not point.is_in_range()) is some(at) { fail :bad_point(at) }

  reals = visible.map(point => point.real)
  exponent = normalize(edit visible)
  Masked { points: visible, reals, is_solvent, exponent, hertz_per_point }
}

// Returns the runs of points between the solvent regions, in order.
pub fn Masked.stretches(self) -> List<Region> {
  claim are_in_order(result)
  claim every stretch in result { @is_clear(stretch) }

  runs(@is_solvent, is_solvent => not is_solvent)
}

// Whether the region is inside the spectrum, isn't empty, and has no solvent in it.
pub spec fn Masked.is_clear(self, region: Region) -> Bool {
  region.is_within(@is_solvent.size)
    and every at in region.start..region.end { not @is_solvent[at] }
}

// Returns the sum of the real parts in the range, in the caller's units.
pub fn Masked.area(self, range: Region) -> F64 {
  proved require range.is_within(@reals.size)

  math.sum(@reals[range.start..range.end])
}

// Returns the solvent regions in order, with any that touch or overlap joined into one.
pub fn Masked.solvent_runs(self) -> List<Region> { runs(@is_solvent, is_solvent => is_solvent) }

// Returns how many points span this many hertz, from one up to the whole spectrum.
pub fn Masked.points_in(self, hertz: F64) -> Int {
  (hertz / @hertz_per_point).round().to_int_clamped(1, max(@points.size, 1))
}

// Returns each longest run of items that pass the test, in order.
pub fn runs<T>(items: [T], passes: fn(T) -> Bool) -> List<Region> {
  claim are_in_order(result)
  claim every run in result {
    run.is_within(items.size) and every at in run.start..run.end { passes(items[at]) }
  }

  var found = List<Region>(), start = 0
  for at, item in items {
    if passes(item) { continue }
    if start < at { found.push(Region { start, end: at }) }
    start = at + 1
  }

  if start < items.size { found.push(Region { start, end: items.size }) }
  found
}

// Joins each region to the one before it if fewer than `gap` points lie between them. The regions
// have to be in order.
pub fn join_close(regions: [Region], gap: Int) -> List<Region> {
  proved require every region in regions { 0 <= region.start < region.end }

  claim every joined in result {
    0 <= joined.start < joined.end and any region in regions { region.end == joined.end }
  }

  var joined = List<Region>()
  for region in regions {
    if edit joined.last() is some(last) and region.start - last.end < gap {
      last.end = max(last.end, region.end)
    } else {
      joined.push(region)
    }
  }

  joined
}

// Returns whether each of `size` points is in any of the regions.
pub fn mark(regions: [Region], size: Size) -> List<Bool> {
  proved require every region in regions { 0 <= region.start <= region.end <= size }

  claim result.size == size and every at in 0..size { result[at] == covers(regions, at) }

  var is_marked = List.filled(size, false)
  for region in regions { is_marked[region.start..region.end].fill(true) }
  is_marked
}

fn blank(points: [Point], is_solvent: [Bool]) -> List<Point> {
  proved require is_solvent.size == points.size

  List.filled_by(points.size, at => if is_solvent[at] { Point.zero() } else { points[at] })
}

fn Point.is_in_range(self) -> Bool {
  @real.abs() <= max_intensity and @imag.abs() <= max_intensity
}

// Divides the points by a power of two, which loses no digits, and returns that power.
fn normalize(edit points: [Point]) -> Int {
  var largest = 0.0
  for point in points {
    largest = max(largest, max(point.real.abs(), point.imag.abs()))
  }

  (_, exponent) = largest.frexp()
  for edit point in points {
    point = Point { real: point.real.ldexp(-exponent), imag: point.imag.ldexp(-exponent) }
  }

  exponent
}
