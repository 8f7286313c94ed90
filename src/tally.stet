// Counts the hydrogens of groups that may include a reference and asides.

import math
import ./hydrogens { Hydrogens, supplied_tolerance }
import ./marks { Role }

// What counting needs to know of a group.
pub data Entry { area: F64, role: Role }

// A proposal, with an item for each group.
pub data Counts {
  // An aside's is none.
  counts: List<Int?>,
  area_per_hydrogen: F64,
}

// What the areas come to at the scale that a reference or a total sets.
pub data Scale {
  area_per_hydrogen: F64,
  // There's one for each group.
  readings: List<Reading>,
  // What the counts add up to, if no group misses and that isn't the total. A sum that's too large
  // for 64 bits is left out.
  wrong_sum: Int?,
}

pub data Reading {
  // The group's unrounded number of hydrogens.
  hydrogens: F64,
  // Whether the group is counted, and isn't within 0.2 of a count that it could have.
  misses: Bool,
  // For an aside whose hydrogens are known, its moles per mole of product.
  amount: F64?,
}

// Whether just the asides have no count, each other entry is within `tolerance` hydrogens of its
// count, and a reference has exactly its own.
pub spec fn Counts.fits(self, entries: [Entry], tolerance: F64) -> Bool {
  @area_per_hydrogen > 0.0 and @counts.size == entries.size and every at, entry in entries {
    if @counts[at] is some(count) {
      entry.role is not :aside(_) and entry.is_near(count, @area_per_hydrogen, tolerance)
    } else {
      entry.role is :aside(_)
    }
  }
}

// Whether the entry could have this count, and is within `tolerance` hydrogens of it.
spec fn Entry.is_near(self, count: Int, area_per_hydrogen: F64, tolerance: F64) -> Bool {
  count >= 0
    and (@area / area_per_hydrogen - F64(count)).abs() <= tolerance
    and if @role is :reference(known) { count == known }
}

// Returns the counts of the entries that aren't asides.
pub spec fn Counts.given(self) -> [Int] { @counts.filter_map(count => count) }

pub spec fn has_reference(entries: [Entry]) -> Bool {
  any entry in entries { entry.role is :reference(_) }
}

// Whether these are the counts and the scale that the other entries get when the asides are gone.
pub spec fn are_same(marked: Counts?, plain: Hydrogens?) -> Bool {
  if marked is some(a) and plain is some(b) {
    a.given() == b.counts and identical(a.area_per_hydrogen, b.area_per_hydrogen)
  } else {
    marked is none and plain is none
  }
}

// Whether this is the area per hydrogen that a reference sets, or without one, that the total does.
pub spec fn is_known_scale(scale: F64?, entries: [Entry], total: Int?) -> Bool {
  if has_reference(entries) {
    any entry in entries {
      entry.role is :reference(known) and is_share(scale, entry.area, known)
    }
  } else if total is some(supplied) {
    is_share(scale, math.sum(counted_areas(entries)), supplied)
  } else {
    scale is none
  }
}

spec fn is_share(scale: F64?, area: F64, count: Int) -> Bool {
  if count >= 1 and area / F64(count) > 0.0 {
    scale is some(share) and identical(share, area / F64(count))
  } else {
    scale is none
  }
}

// Whether each entry's hydrogens and amount are what its area gives. One that isn't named is an
// aside or is near a count, and one that's named is near none of up to a million.
pub spec fn Scale.reads(self, entries: [Entry]) -> Bool {
  @area_per_hydrogen > 0.0 and @readings.size == entries.size and every at, entry in entries {
    Reading { hydrogens: unrounded, misses, amount } = @readings[at]
    identical(unrounded, entry.area / @area_per_hydrogen)
      and if entry.role is :aside(some(known)) {
        amount is some(moles) and identical(moles, unrounded / F64(known))
      } else {
        amount is none
      }
      and if misses {
        entry.role is not :aside(_)
          and every count in 0..=1_000_000 { not entry.is_near(count, @area_per_hydrogen, 0.2) }
      } else {
        entry.role is :aside(_) or any count: Int { entry.is_near(count, @area_per_hydrogen, 0.2) }
      }
  }
}

// Proposes a count for each entry that isn't an aside, or returns none if they don't all fit.
pub fn propose(entries: [Entry], total: Int?) -> Counts? {
  claim if result is some(proposal) {
    proposal.fits(entries, 0.2)
      and if total is some(supplied) { proposal.given().sum() == supplied }
  }

  claim if not has_reference(entries) {
    are_same(result, hydrogens.propose(counted_areas(entries), total))
  }

  area_per_hydrogen = try if total is none and reference_of(entries) is none {
    hydrogens.propose(counted_areas(entries), none)?.area_per_hydrogen
  } else {
    known_scale(entries, total)
  }

  prove if not has_reference(entries) { rounds_like_its_areas(entries, area_per_hydrogen) } by {
    asides_drop_out(entries, area_per_hydrogen)
  }

  counts = try counts_at(entries, area_per_hydrogen)

  // These are the counts of a plain proposal, and have the same sum even where that refuses them.
  prove if not has_reference(entries)
      and hydrogens.propose(counted_areas(entries), total) is some(plain) {
    identical(plain.area_per_hydrogen, area_per_hydrogen)
      and plain.rounds(counted_areas(entries))
      and counts.filter_map(count => count) == plain.counts
  }

  prove if not has_reference(entries)
      and hydrogens.round_areas(counted_areas(entries), area_per_hydrogen, 0.2) is some(plain) {
    counts.filter_map(count => count) == plain.counts
  }

  if total is some(supplied) and sum_of(counts) != supplied { return none }
  Counts { counts, area_per_hydrogen }
}

// Reads each entry at the scale that a reference or a total sets, or returns none if neither does.
pub fn measure(entries: [Entry], total: Int?) -> Scale? {
  claim is_known_scale(result?.area_per_hydrogen, entries, total)
  claim if result is some(scale) { scale.reads(entries) }

  area_per_hydrogen = try known_scale(entries, total)
  sum = if counts_at(entries, area_per_hydrogen) is some(counts) { sum_of(counts) } else { none }
  Scale {
    area_per_hydrogen,
    readings: entries.map(entry => entry.reading(area_per_hydrogen)),
    wrong_sum: if total is none or sum == total { none } else { sum },
  }
}

// Returns the area per hydrogen that the reference sets, or without one, that the total does.
fn known_scale(entries: [Entry], total: Int?) -> F64? {
  (area, count) = reference_of(entries) else (math.sum(counted_areas(entries)), try total)
  area_per_hydrogen = area / F64(count)
  if count >= 1 and area_per_hydrogen > 0.0 { area_per_hydrogen } else { none }
}

// Returns the reference's area and its hydrogens.
pub fn reference_of(entries: [Entry]) -> (F64, Int)? {
  claim if result is some((area, known)) {
    any at, entry in entries {
      entry.role == :reference(known)
        and identical(entry.area, area)
        and every earlier in 0..at { entries[earlier].role is not :reference(_) }
    }
  } else {
    not has_reference(entries)
  }

  for entry in entries {
    if entry.role is :reference(known) { return (entry.area, known) }
  }

  none
}

pub fn counted_areas(entries: [Entry]) -> List<F64> {
  entries.filter_map(entry => if entry.role is :aside(_) { none } else { entry.area })
}

// Returns each entry's count, or none if any of them misses.
pub fn counts_at(entries: [Entry], area_per_hydrogen: F64) -> List<Int?>? {
  claim every fitting: Counts {
    if identical(fitting.area_per_hydrogen, area_per_hydrogen)
        and fitting.fits(entries, 0.2)
        and fitting.counts.all(count => (count else 0) <= 1_000_000) {
      result is some(counts) and counts == fitting.counts
    }
  }

  if entries.any(entry => entry.misses(area_per_hydrogen)) { return none }
  entries.map(entry => entry.count(area_per_hydrogen))
}

fn Entry.reading(self, area_per_hydrogen: F64) -> Reading {
  unrounded = @area / area_per_hydrogen
  Reading {
    hydrogens: unrounded,
    misses: @misses(area_per_hydrogen),
    amount: if @role is :aside(some(known)) { unrounded / F64(known) } else { none },
  }
}

fn Entry.misses(self, area_per_hydrogen: F64) -> Bool {
  @role is not :aside(_) and @count(area_per_hydrogen) is none
}

fn Entry.count(self, area_per_hydrogen: F64) -> Int? {
  claim if result is some(count) {
    @role is not :aside(_) and @is_near(count, area_per_hydrogen, 0.2)
  } else {
    @role is :aside(_)
      or every count in 0..=1_000_000 { not @is_near(count, area_per_hydrogen, 0.2) }
  }

  nearest = try hydrogens.nearest_count(@area / area_per_hydrogen, supplied_tolerance)
  match @role {
    :group => nearest
    // With a tiny area or a huge count, rounding can take a reference to another whole number.
    :reference(known) => if nearest == known { known } else { none }
    :aside(_) => none
  }
}

// Returns none if the sum is too large for an Int.
fn sum_of(counts: [Int?]) -> Int? {
  proved require every count in counts { (count else 0) >= 0 }

  hydrogens.sum_up_to(counts.filter_map(count => count), Int.max_value())
}

// Whether rounding the entries comes to the same as rounding the areas that are counted.
spec fn rounds_like_its_areas(entries: [Entry], area_per_hydrogen: F64) -> Bool {
  areas = entries.filter_map(entry => if entry.role is :aside(_) { none } else { entry.area })
  counts = entries.map(entry => entry.count(area_per_hydrogen)).filter_map(count => count)
  if entries.any(entry => entry.misses(area_per_hydrogen)) {
    not hydrogens.are_near_counts(areas, area_per_hydrogen, 0.2)
  } else {
    counts.size == areas.size and every at, count in counts {
      hydrogens.nearest_count(areas[at] / area_per_hydrogen, 0.2) == count
    }
  }
}

proof fn asides_drop_out(entries: [Entry], area_per_hydrogen: F64) {
  require not has_reference(entries)

  claim rounds_like_its_areas(entries, area_per_hydrogen)

  if entries.size > 0 {
    asides_drop_out(entries[..entries.size - 1], area_per_hydrogen)
  }
}
