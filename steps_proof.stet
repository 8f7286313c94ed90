// Proves that the whole analysis is the same as its steps, called one after another.

import ./nmr { Analysis }
import ./src/phase { Phase }
import ./src/spectrum { Point, Region }

// The groups and the counts follow from the points, by the claims on `analyze`.
pub proof fn analysis_follows_the_steps(
  points: [Point],
  solvent: [Region],
  spacing: F64,
  total: Int?,
) {
  require (total else 1) >= 1

  claim if phased(points, solvent, spacing) returns (rotation, turned)
      and leveled(turned, solvent, spacing) returns corrected
      and nmr.integrate(corrected, solvent, spacing) returns _ {
    (analysis, left) = analyzed(points, solvent, spacing, total)
    identical(analysis.phase, rotation) and identical(left, corrected)
  }
}

// A claim can't make a call that edits its argument, so these make each call on a copy.

pub fn phased(points: [Point], solvent: [Region], spacing: F64) -> (Phase, List<Point>) {
  var edited = copy points
  rotation = nmr.correct_phase(edit edited, solvent, spacing)
  (rotation, edited)
}

pub fn leveled(points: [Point], solvent: [Region], spacing: F64) -> List<Point> {
  var edited = copy points
  nmr.correct_baseline(edit edited, solvent, spacing)
  edited
}

pub fn analyzed(
  points: [Point],
  solvent: [Region],
  spacing: F64,
  total: Int?,
) -> (Analysis, List<Point>) {
  var edited = copy points
  analysis = nmr.analyze(edit edited, solvent, spacing, total)
  (analysis, edited)
}
