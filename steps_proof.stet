// Proves that the whole analysis is the same as its steps, called one after another, that marks
// don't change how it corrects the spectrum, and that joining doesn't change what's refused.

import ./nmr { Analysis, MarkedAnalysis }
import ./src/marks { Mark }
import ./src/phase { Phase }
import ./src/spectrum { Masked, Point, Region }

// The groups and the counts follow from the points, by the claims on `analyze`.
pub proof fn analysis_follows_the_steps(
  points: [Point],
  solvent: [Region],
  spacing: F64,
  total: Int?,
) {
  require (total else 1) >= 1

  claim if phased(points, solvent, spacing) returns (rotation, turned)
      and leveled(turned, solvent, spacing) returns corrected
      and nmr.integrate(corrected, solvent, spacing) returns _ {
    (analysis, left) = analyzed(points, solvent, spacing, total)
    identical(analysis.phase, rotation) and identical(left, corrected)
  }
}

// The rest of a marked analysis follows from the points, by the claims on `analyze_marked`.
pub proof fn marks_change_no_point(
  points: [Point],
  solvent: [Region],
  spacing: F64,
  total: Int?,
  marked: [Mark],
) {
  claim if analyzed_with(marked, points, solvent, spacing, total) returns (analysis, left)
      and analyzed(points, solvent, spacing, total) returns (plain, corrected) {
    identical(analysis.phase, plain.phase) and identical(left, corrected)
  }

  claim if analyzed_with(marked, points, solvent, spacing, total) returns _ {
    not (analyzed(points, solvent, spacing, total) fails)
  }

  // Good marks are never a reason to fail.
  claim if analyzed(points, solvent, spacing, total) returns _
      and Masked.new(points, solvent, spacing) returns masked
      and marks.are_usable(marked, masked) {
    not (analyzed_with(marked, points, solvent, spacing, total) fails)
  }
}

pub proof fn joining_refuses_the_same(
  points: [Point],
  solvent: [Region],
  spacing: F64,
  total: Int?,
  marked: [Mark],
) {
  claim if nmr.integrate_marked(points, solvent, spacing, total, marked) fails why {
    nmr.integrate_joined(points, solvent, spacing, total, marked) fails why
  }

  claim if nmr.integrate_marked(points, solvent, spacing, total, marked) returns _ {
    not (nmr.integrate_joined(points, solvent, spacing, total, marked) fails)
  }
}

// A claim can't make a call that edits its argument, so these make each call on a copy.

pub fn phased(points: [Point], solvent: [Region], spacing: F64) -> (Phase, List<Point>) {
  var edited = copy points
  rotation = nmr.correct_phase(edit edited, solvent, spacing)
  (rotation, edited)
}

pub fn leveled(points: [Point], solvent: [Region], spacing: F64) -> List<Point> {
  var edited = copy points
  nmr.correct_baseline(edit edited, solvent, spacing)
  edited
}

pub fn analyzed(
  points: [Point],
  solvent: [Region],
  spacing: F64,
  total: Int?,
) -> (Analysis, List<Point>) {
  var edited = copy points
  analysis = nmr.analyze(edit edited, solvent, spacing, total)
  (analysis, edited)
}

pub fn analyzed_with(
  marked: [Mark],
  points: [Point],
  solvent: [Region],
  spacing: F64,
  total: Int?,
) -> (MarkedAnalysis, List<Point>) {
  var edited = copy points
  analysis = nmr.analyze_marked(edit edited, solvent, spacing, total, marked)
  (analysis, edited)
}
