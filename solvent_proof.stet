// Proves that the solvent never affects the fit. Each lemma makes the same call on two spectra that
// differ only inside the solvent. They get the same answer, or both fail.

import ./nmr
import ./src/marks { Mark }
import ./src/spectrum { Masked, Point, Region }
import ./steps_proof { analyzed, analyzed_with, leveled, phased }

pub spec fn agree_outside(a: [Point], b: [Point], solvent: [Region]) -> Bool {
  a.size == b.size
    and every at in 0..a.size { spectrum.covers(solvent, at) or identical(a[at], b[at]) }
}

// This is the reason for all the rest, since every fit works from a Masked.
pub proof fn masks_agree(a: [Point], b: [Point], solvent: [Region], spacing: F64) {
  require agree_outside(a, b, solvent)

  claim if Masked.new(a, solvent, spacing) returns masked {
    identical(Masked.new(b, solvent, spacing), masked)
  }

  claim if Masked.new(a, solvent, spacing) fails problem {
    Masked.new(b, solvent, spacing) fails problem
  }
}

pub proof fn phases_agree(a: [Point], b: [Point], solvent: [Region], spacing: F64) {
  require agree_outside(a, b, solvent)

  claim if phased(a, solvent, spacing) returns (phase_a, new_a)
      and phased(b, solvent, spacing) returns (phase_b, new_b) {
    identical(phase_a, phase_b) and agree_outside(new_a, new_b, solvent)
  }

  claim if phased(a, solvent, spacing) fails problem { phased(b, solvent, spacing) fails problem }

  masks_agree(a, b, solvent, spacing)
}

pub proof fn baselines_agree(a: [Point], b: [Point], solvent: [Region], spacing: F64) {
  require agree_outside(a, b, solvent)

  claim if leveled(a, solvent, spacing) returns new_a
      and leveled(b, solvent, spacing) returns new_b {
    agree_outside(new_a, new_b, solvent)
  }

  claim if leveled(a, solvent, spacing) fails problem { leveled(b, solvent, spacing) fails problem }

  masks_agree(a, b, solvent, spacing)
}

pub proof fn groups_agree(a: [Point], b: [Point], solvent: [Region], spacing: F64) {
  require agree_outside(a, b, solvent)

  claim if nmr.integrate(a, solvent, spacing) returns found {
    identical(nmr.integrate(b, solvent, spacing), found)
  }

  claim if nmr.integrate(a, solvent, spacing) fails problem {
    nmr.integrate(b, solvent, spacing) fails problem
  }

  // The groups are found from the masked spectrum alone.
  masks_agree(a, b, solvent, spacing)
}

pub proof fn analyses_agree(a: [Point], b: [Point], solvent: [Region], spacing: F64, total: Int?) {
  require agree_outside(a, b, solvent)

  claim if analyzed(a, solvent, spacing, total) returns (analysis_a, new_a)
      and analyzed(b, solvent, spacing, total) returns (analysis_b, new_b) {
    identical(analysis_a, analysis_b) and agree_outside(new_a, new_b, solvent)
  }

  claim if analyzed(b, solvent, spacing, total) returns _ {
    not (analyzed(a, solvent, spacing, total) fails)
  }

  phases_agree(a, b, solvent, spacing)
  if phased(a, solvent, spacing) returns (_, phased_a)
      and phased(b, solvent, spacing) returns (_, phased_b) {
    baselines_agree(phased_a, phased_b, solvent, spacing)
    if leveled(phased_a, solvent, spacing) returns leveled_a
        and leveled(phased_b, solvent, spacing) returns leveled_b {
      groups_agree(leveled_a, leveled_b, solvent, spacing)
    }
  }
}

pub proof fn marked_groups_agree(
  a: [Point],
  b: [Point],
  solvent: [Region],
  spacing: F64,
  total: Int?,
  marked: [Mark],
) {
  require agree_outside(a, b, solvent)

  claim if nmr.integrate_marked(a, solvent, spacing, total, marked) returns found {
    identical(nmr.integrate_marked(b, solvent, spacing, total, marked), found)
  }

  claim if nmr.integrate_marked(b, solvent, spacing, total, marked) returns _ {
    not (nmr.integrate_marked(a, solvent, spacing, total, marked) fails)
  }

  masks_agree(a, b, solvent, spacing)
}

pub proof fn marked_analyses_agree(
  a: [Point],
  b: [Point],
  solvent: [Region],
  spacing: F64,
  total: Int?,
  marked: [Mark],
) {
  require agree_outside(a, b, solvent)

  claim if analyzed_with(marked, a, solvent, spacing, total) returns (analysis_a, new_a)
      and analyzed_with(marked, b, solvent, spacing, total) returns (analysis_b, new_b) {
    identical(analysis_a, analysis_b) and agree_outside(new_a, new_b, solvent)
  }

  claim if analyzed_with(marked, b, solvent, spacing, total) returns _ {
    not (analyzed_with(marked, a, solvent, spacing, total) fails)
  }

  masks_agree(a, b, solvent, spacing)
  phases_agree(a, b, solvent, spacing)
  if phased(a, solvent, spacing) returns (_, phased_a)
      and phased(b, solvent, spacing) returns (_, phased_b) {
    baselines_agree(phased_a, phased_b, solvent, spacing)
    if leveled(phased_a, solvent, spacing) returns leveled_a
        and leveled(phased_b, solvent, spacing) returns leveled_b {
      marked_groups_agree(leveled_a, leveled_b, solvent, spacing, total, marked)
    }
  }
}

pub proof fn joined_groups_agree(
  a: [Point],
  b: [Point],
  solvent: [Region],
  spacing: F64,
  total: Int?,
  marked: [Mark],
) {
  require agree_outside(a, b, solvent)

  claim if nmr.integrate_joined(a, solvent, spacing, total, marked) returns found {
    identical(nmr.integrate_joined(b, solvent, spacing, total, marked), found)
  }

  claim if nmr.integrate_joined(b, solvent, spacing, total, marked) returns _ {
    not (nmr.integrate_joined(a, solvent, spacing, total, marked) fails)
  }

  masks_agree(a, b, solvent, spacing)
}
