// Turns the areas of peak groups into whole numbers of hydrogens.

import math

// A proposal, with a count for each area.
pub data Hydrogens {
  counts: List<Int>,
  // Dividing an area by this gives its unrounded number of hydrogens.
  area_per_hydrogen: F64,
}

// How far an area may be from its count, in hydrogens. A total that we chose ourselves fits by
// chance more easily than the chemist's does, so it has to fit better.
pub const supplied_tolerance = 0.2
const guessed_tolerance = 0.1

// A group with less than this share of the largest area is a trace, such as a carbon-13 satellite.
const trace_share = 0.03

// Areas can't tell a speck from one hydrogen of a large molecule, so a larger guess isn't offered.
const max_guessed_total = 60

// Any areas at all fit some large enough counts, so a guess stops at this for the smallest group.
const max_smallest_count = 6.0

// No integral is known better than this, in hydrogens, so a closer fit is only luck.
const best_precision = 0.01

// Whether each area has a count, and is within `tolerance` hydrogens of it.
pub spec fn Hydrogens.fits(self, areas: [F64], tolerance: F64) -> Bool {
  @area_per_hydrogen > 0.0 and @counts.size == areas.size and every at, count in @counts {
    count >= 0 and (areas[at] / @area_per_hydrogen - F64(count)).abs() <= tolerance
  }
}

// Whether the counts add up to the total, and fit the areas once those are scaled to add up to it.
pub spec fn Hydrogens.shares_out(self, areas: [F64], total: Int) -> Bool {
  @counts.sum() == total
    and identical(@area_per_hydrogen, math.sum(areas) / F64(total))
    and @fits(areas, 0.2)
}

// Whether these counts may be offered when no total was supplied.
pub spec fn Hydrogens.is_fair_guess(self, areas: [F64]) -> Bool {
  @fits(areas, 0.1) and @counts.sum() <= 60 and every at, count in @counts {
    count > 0 or (areas.max() is some(largest) and areas[at] < largest * 0.03)
  }
}

// Whether each count is what its area rounds to, at the proposal's scale.
pub spec fn Hydrogens.rounds(self, areas: [F64]) -> Bool {
  @counts.size == areas.size
    and every at, count in @counts { nearest_count(areas[at] / @area_per_hydrogen, 0.2) == count }
}

// Whether every area is within `tolerance` of a count at this scale.
pub spec fn are_near_counts(areas: [F64], area_per_hydrogen: F64, tolerance: F64) -> Bool {
  every area in areas {
    nearest_count(area / area_per_hydrogen, tolerance) is not none
  }
}

// Proposes a count for each area, or returns none if the areas aren't near whole numbers.
pub fn propose(areas: [F64], total: Int?) -> Hydrogens? {
  claim if result is some(proposal) {
    if total is some(supplied) {
      proposal.fits(areas, 0.2) and proposal.counts.sum() == supplied
    } else {
      proposal.is_fair_guess(areas)
    }
  }

  if total is some(supplied) { share_out(areas, supplied) } else { guess(areas) }
}

// Scales the areas so that they add up to `total`, and rounds them. A count is never nudged to make
// the sum come out, since that would hide a missing or an extra peak.
fn share_out(areas: [F64], total: Int) -> Hydrogens? {
  if total < 1 { return none }
  proposal = try round_areas(areas, math.sum(areas) / F64(total), supplied_tolerance)
  if sum_up_to(proposal.counts, total) == total { proposal } else { none }
}

// Returns the sum of the counts, or none if it's over the limit.
pub fn sum_up_to(counts: [Int], limit: Int) -> Int? {
  proved require limit >= 0, every count in counts { count >= 0 }

  claim if result is some(sum) {
    sum == counts.sum() and sum <= limit
  } else {
    counts.sum() > limit
  }

  var sum = 0
  for count in counts {
    if count > limit - sum { return none }
    sum += count
  }

  sum
}

// Chooses the scale without the traces, and then rounds every area at it. If a trace doesn't fit or
// the sum is too large, no other scale is tried, since a poorer fit would give wrong counts.
fn guess(areas: [F64]) -> Hydrogens? {
  claim if result is some(proposal) { proposal.is_fair_guess(areas) and proposal.rounds(areas) }

  trace_area = (try areas.max()) * trace_share
  main_areas = areas.filter(area => area >= trace_area)
  proposal = try round_areas(areas, try best_scale(main_areas), guessed_tolerance)
  if sum_up_to(proposal.counts, max_guessed_total) is not none { proposal } else { none }
}

// Tries each plausible total, and returns the area per hydrogen of the one that best combines small
// counts with a close fit.
fn best_scale(areas: [F64]) -> F64? {
  // None of these areas is rounded down to nothing.
  claim if result is some(scale) {
    every area in areas { area / scale >= 0.5 }
  }

  sum = math.sum(areas)
  smallest = try areas.min()
  max_total = try (sum / smallest * (max_smallest_count + guessed_tolerance)).to_int()

  var best: F64? = none, best_cost = F64.infinity()
  for total in 1..=max_total {
    if best_precision * F64(total) >= best_cost { break }

    area_per_hydrogen = sum / F64(total)
    if not smallest / area_per_hydrogen >= 0.5 { continue }
    if round_areas(areas, area_per_hydrogen, guessed_tolerance) is none { continue }
    prove every area in areas { area / area_per_hydrogen >= 0.5 } by {
      larger_is_half_too(area, smallest, area_per_hydrogen)
    }

    cost = (worst_miss(areas, area_per_hydrogen) + best_precision) * F64(total)
    if cost < best_cost { (best, best_cost) = (area_per_hydrogen, cost) }
  }

  best
}

pub fn round_areas(areas: [F64], area_per_hydrogen: F64, tolerance: F64) -> Hydrogens? {
  claim if result is some(proposal) { area_per_hydrogen > 0.0 and proposal.fits(areas, tolerance) }
  claim (result is not none)
    == (area_per_hydrogen > 0.0 and are_near_counts(areas, area_per_hydrogen, tolerance))
  claim if tolerance <= 0.2 and result is some(proposal) {
    identical(proposal.area_per_hydrogen, area_per_hydrogen) and proposal.rounds(areas)
  }

  claim if tolerance < 0.5 and result is some(proposal) {
    every at, count in proposal.counts { count > 0 or areas[at] / area_per_hydrogen < 0.5 }
  }

  claim every fitting: Hydrogens {
    if tolerance <= 0.2
        and identical(fitting.area_per_hydrogen, area_per_hydrogen)
        and fitting.fits(areas, tolerance)
        and fitting.counts.all(count => count <= 1_000_000) {
      result is some(proposal) and proposal.counts == fitting.counts
    }
  }

  if not area_per_hydrogen > 0.0 { return none }

  var counts = List<Int>()
  for done, area in areas {
    invariant counts.size == done
      and every at, count in counts { (areas[at] / area_per_hydrogen).round().to_int(0) == count }

    unrounded = area / area_per_hydrogen
    proof rounds_to_nearest(unrounded)
    counts.push(try nearest_count(unrounded, tolerance))
  }

  prove every at in 0..counts.size {
    every near in 0..=1_000_000 {
      if (areas[at] / area_per_hydrogen - F64(near)).abs() <= 0.2 { counts[at] == near }
    }
  }

  Hydrogens { counts, area_per_hydrogen }
}

// Returns the nearest whole number, unless that's negative or further off than `tolerance`.
pub fn nearest_count(unrounded: F64, tolerance: F64) -> Int? {
  claim every near in 0..=1_000_000 {
    if tolerance <= 0.2 and (unrounded - F64(near)).abs() <= tolerance { result == near }
  }

  proof rounds_to_nearest(unrounded)
  count = try unrounded.round().to_int(0)
  if (unrounded - F64(count)).abs() <= tolerance { count } else { none }
}

// Returns the largest distance between an area and a whole number, in hydrogens.
fn worst_miss(areas: [F64], area_per_hydrogen: F64) -> F64 {
  var worst = 0.0
  for area in areas {
    unrounded = area / area_per_hydrogen
    worst = max(worst, (unrounded - unrounded.round()).abs())
  }

  worst
}

proof fn larger_is_half_too(area: F64, smallest: F64, scale: F64) {
  claim if area >= smallest and scale > 0.0 and smallest / scale >= 0.5 { area / scale >= 0.5 }
}

proof fn rounds_to_nearest(value: F64) {
  claim every near in 0..=1_000_000 {
    if (value - F64(near)).abs() <= 0.2 { value.round().to_int(0) == near }
  }
}
