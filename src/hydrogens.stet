// Turns the areas of peak groups into whole numbers of hydrogens.

import math

// A proposal, with a count for each area.
pub data Hydrogens {
  counts: List<Int>,
  // Dividing an area by this gives its unrounded number of hydrogens.
  area_per_hydrogen: F64,
}

// How far an area may be from its count, in hydrogens. A total that we chose ourselves fits by
// chance more easily than the chemist's does, so it has to fit better.
const supplied_tolerance = 0.2
const guessed_tolerance = 0.1

// A group with less than this share of the largest area may be a carbon-13 satellite (0.55%).
const trace_share = 0.01

// Any areas at all fit some large enough counts, so a guess stops at this for the smallest group.
const max_smallest_count = 6.0

// No integral is known better than this, in hydrogens, so a closer fit is only luck.
const best_precision = 0.01

// Whether each area has a count, and is within `tolerance` hydrogens of it.
pub spec fn Hydrogens.fits(self, areas: [F64], tolerance: F64) -> Bool {
  @area_per_hydrogen > 0.0 and @counts.size == areas.size and every at, count in @counts {
    count >= 0 and (areas[at] / @area_per_hydrogen - F64(count)).abs() <= tolerance
  }
}

// Whether these counts may be offered when no total was supplied.
pub spec fn Hydrogens.is_fair_guess(self, areas: [F64]) -> Bool {
  @fits(areas, 0.1) and @counts.sum() <= 60 and every at, count in @counts {
    count > 0 or (areas.max() is some(largest) and areas[at] < largest * 0.03)
  }
}

// Proposes a count for each area, or returns none if the areas aren't near whole numbers.
pub fn propose(areas: [F64], total: Int?) -> Hydrogens? {
  claim if result is some(proposal) {
    if total is some(supplied) {
      proposal.fits(areas, 0.2) and proposal.counts.sum() == supplied
    } else {
      proposal.is_fair_guess(areas)
    }
  }

  if total is some(supplied) { share_out(areas, supplied) } else { guess(areas) }
}

// Scales the areas so that they add up to `total`, and rounds them. A count is never nudged to make
// the sum come out, since that would hide a missing or an extra peak.
fn share_out(areas: [F64], total: Int) -> Hydrogens? {
  if total < 1 { return none }
  proposal = try round_areas(areas, math.sum(areas) / F64(total), supplied_tolerance)

  var left = total
  for count in proposal.counts {
    if count > left { return none }
    left -= count
  }

  if left == 0 { proposal } else { none }
}

// Tries each plausible total, and keeps the one that best combines small counts with a close fit.
// Traces have no part in setting the scale.
fn guess(areas: [F64]) -> Hydrogens? {
  trace_area = (try areas.max()) * trace_share
  main_areas = areas.filter(area => area >= trace_area)
  sum = math.sum(main_areas)
  smallest = try main_areas.min()
  max_total = try (sum / smallest * (max_smallest_count + guessed_tolerance)).to_int()

  var best: Hydrogens? = none, best_cost = F64.infinity()
  for total in 1..=max_total {
    if best_precision * F64(total) >= best_cost { break }

    // Only a trace may be rounded down to nothing.
    area_per_hydrogen = sum / F64(total)
    if smallest < area_per_hydrogen / 2.0 { continue }

    candidate = round_areas(areas, area_per_hydrogen, guessed_tolerance) else continue
    cost = (worst_miss(main_areas, area_per_hydrogen) + best_precision) * F64(total)
    if cost < best_cost { (best, best_cost) = (candidate, cost) }
  }

  best
}

fn round_areas(areas: [F64], area_per_hydrogen: F64, tolerance: F64) -> Hydrogens? {
  claim if result is some(proposal) { proposal.fits(areas, tolerance) }

  if not area_per_hydrogen > 0.0 { return none }

  var counts = List<Int>()
  for area in areas {
    unrounded = area / area_per_hydrogen
    count = try unrounded.round().to_int(0)
    if not (unrounded - F64(count)).abs() <= tolerance { return none }
    counts.push(count)
  }

  Hydrogens { counts, area_per_hydrogen }
}

// Returns the largest distance between an area and a whole number, in hydrogens.
fn worst_miss(areas: [F64], area_per_hydrogen: F64) -> F64 {
  var worst = 0.0
  for area in areas {
    unrounded = area / area_per_hydrogen
    worst = max(worst, (unrounded - unrounded.round()).abs())
  }

  worst
}
