// Proves how a marked call's counts, its scale and its asides bear on each other. The claims on
// `integrate_marked` say that its counts are those of `tally.propose`, and its scale that of
// `tally.measure`.

import ./src/tally { Counts, Entry }

// Whether the two lists differ in nothing but the areas of their asides.
pub spec fn agree_but_for_asides(a: [Entry], b: [Entry]) -> Bool {
  a.size == b.size and every at in 0..a.size {
    a[at].role == b[at].role and (a[at].role is :aside(_) or identical(a[at].area, b[at].area))
  }
}

pub proof fn asides_have_no_part(a: [Entry], b: [Entry], total: Int?) {
  require agree_but_for_asides(a, b)

  claim identical(tally.propose(a, total), tally.propose(b, total))
  claim identical(
    tally.measure(a, total)?.area_per_hydrogen,
    tally.measure(b, total)?.area_per_hydrogen,
  )

  counted_areas_agree(a, b)
  prove identical(tally.reference_of(a), tally.reference_of(b))
  prove every scale: F64 { tally.counts_at(a, scale) == tally.counts_at(b, scale) }
}

proof fn counted_areas_agree(a: [Entry], b: [Entry]) {
  require agree_but_for_asides(a, b)

  claim identical(tally.counted_areas(a), tally.counted_areas(b))

  if a.size > 0 { counted_areas_agree(a[..a.size - 1], b[..b.size - 1]) }
}

// With a total or a reference, counts come at the scale that's reported, and with no complaint.
pub proof fn counts_agree_with_the_scale(entries: [Entry], total: Int?) {
  require total is not none or tally.has_reference(entries)

  claim if tally.propose(entries, total) is some(proposal) {
    tally.measure(entries, total) is some(scale)
      and identical(scale.area_per_hydrogen, proposal.area_per_hydrogen)
      and scale.wrong_sum is none
      and every reading in scale.readings { not reading.misses }
  }
}

// Counts that fit at that scale are offered if they meet any total, and otherwise their sum is
// told. The limit keeps each count exact as a float.
pub proof fn counts_that_fit_are_offered(entries: [Entry], total: Int?, fitting: Counts) {
  require fitting.fits(entries, 0.2), fitting.given().sum() <= 1_000_000

  claim if tally.measure(entries, total) is some(scale)
      and identical(scale.area_per_hydrogen, fitting.area_per_hydrogen) {
    if total is some(supplied) and supplied != fitting.given().sum() {
      scale.wrong_sum is some(sum) and sum == fitting.given().sum()
    } else {
      tally.propose(entries, total) is some(proposal) and proposal.counts == fitting.counts
    }
  }
}
