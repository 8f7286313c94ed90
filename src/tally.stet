// Counts the hydrogens of groups that may include a reference and asides.

import math
import ./hydrogens { supplied_tolerance }
import ./marks { Role }

// What counting needs to know of a group.
pub data Entry { area: F64, role: Role }

// A proposal, with an item for each group.
pub data Counts {
  // An aside's is none.
  counts: List<Int?>,
  area_per_hydrogen: F64,
}

// What the areas come to at the scale that a reference or a total sets.
pub data Scale {
  area_per_hydrogen: F64,
  // There's one for each group.
  readings: List<Reading>,
  // What the counts add up to, if no group misses and that isn't the total. A sum that's too large
  // for 64 bits is left out.
  wrong_sum: Int?,
}

pub data Reading {
  // The group's unrounded number of hydrogens.
  hydrogens: F64,
  // Whether the group is counted, and isn't within 0.2 of a count that it could have.
  misses: Bool,
  // For an aside whose hydrogens are known, its moles per mole of product.
  amount: F64?,
}

// Proposes a count for each entry that isn't an aside, or returns none if they don't all fit.
pub fn propose(entries: [Entry], total: Int?) -> Counts? {
  area_per_hydrogen = try if total is none and reference_of(entries) is none {
    hydrogens.propose(counted_areas(entries), none)?.area_per_hydrogen
  } else {
    known_scale(entries, total)
  }

  counts = try counts_at(entries, area_per_hydrogen)
  if total is some(supplied) and sum_of(counts) != supplied { return none }
  Counts { counts, area_per_hydrogen }
}

// Reads each entry at the scale that a reference or a total sets, or returns none if neither does.
pub fn measure(entries: [Entry], total: Int?) -> Scale? {
  area_per_hydrogen = try known_scale(entries, total)
  sum = if counts_at(entries, area_per_hydrogen) is some(counts) { sum_of(counts) } else { none }
  Scale {
    area_per_hydrogen,
    readings: entries.map(entry => entry.reading(area_per_hydrogen)),
    wrong_sum: if total is none or sum == total { none } else { sum },
  }
}

// Returns the area per hydrogen that the reference sets, or without one, that the total does.
fn known_scale(entries: [Entry], total: Int?) -> F64? {
  (area, count) = reference_of(entries) else (math.sum(counted_areas(entries)), try total)
  area_per_hydrogen = area / F64(count)
  if count >= 1 and area_per_hydrogen > 0.0 { area_per_hydrogen } else { none }
}

// Returns the reference's area and its hydrogens.
fn reference_of(entries: [Entry]) -> (F64, Int)? {
  for entry in entries {
    if entry.role is :reference(known) { return (entry.area, known) }
  }

  none
}

pub fn counted_areas(entries: [Entry]) -> List<F64> {
  entries.filter_map(entry => if entry.role is :aside(_) { none } else { entry.area })
}

// Returns each entry's count, or none if any of them misses.
fn counts_at(entries: [Entry], area_per_hydrogen: F64) -> List<Int?>? {
  if entries.any(entry => entry.misses(area_per_hydrogen)) { return none }
  entries.map(entry => entry.count(area_per_hydrogen))
}

fn Entry.reading(self, area_per_hydrogen: F64) -> Reading {
  unrounded = @area / area_per_hydrogen
  Reading {
    hydrogens: unrounded,
    misses: @misses(area_per_hydrogen),
    amount: if @role is :aside(some(known)) { unrounded / F64(known) } else { none },
  }
}

fn Entry.misses(self, area_per_hydrogen: F64) -> Bool {
  @role is not :aside(_) and @count(area_per_hydrogen) is none
}

fn Entry.count(self, area_per_hydrogen: F64) -> Int? {
  nearest = try hydrogens.nearest_count(@area / area_per_hydrogen, supplied_tolerance)
  match @role {
    :group => nearest
    // With a tiny area or a huge count, rounding can take a reference to another whole number.
    :reference(known) => if nearest == known { known } else { none }
    :aside(_) => none
  }
}

// Returns none if the sum is too large for an Int.
fn sum_of(counts: [Int?]) -> Int? {
  proved require every count in counts { (count else 0) >= 0 }

  hydrogens.sum_up_to(counts.filter_map(count => count), Int.max_value())
}
