// Cleans up a proton magnetic resonance spectrum, and says how many hydrogens each peak group has.

// A panic would abort the lab's program. These lines cover every module that's imported below.
must not panic
must terminate

import math
import ./src/baseline
import ./src/bins
import ./src/fine_phase
import ./src/groups { Group }
import ./src/hydrogens { Hydrogens }
import ./src/marked_groups { MarkedGroup }
import ./src/marks { BadMark, Mark }
import ./src/peaks { Peak }
import ./src/phase { Phase }
import ./src/rough_phase
import ./src/satellites
import ./src/sharp
import ./src/spectrum { Masked, Point, Problem, Region }
import ./src/tally { Counts, Scale }

pub data Analysis {
  // The rotation that was applied.
  phase: Phase,
  groups: List<Group>,
  // A count for each group, or none if `propose_hydrogens` offers none.
  hydrogens: Hydrogens?,
}

// The groups of a marked spectrum, and their hydrogens.
pub data Integration {
  groups: List<MarkedGroup>,
  // A count for each group that isn't an aside, or none if they don't all fit.
  hydrogens: Counts?,
  // With or without counts, this is given if a reference sets the scale, or else a total does. The
  // area that sets it has to be above zero.
  scale: Scale?,
}

pub data MarkedAnalysis {
  // The rotation that was applied.
  phase: Phase,
  integration: Integration,
}

// Corrects the phase and the baseline in place, integrates the peak groups and proposes hydrogen
// counts. `total` is the molecule's number of hydrogens outside the solvent, if that's known.
export fn analyze(
  edit points: [Point],
  solvent: [Region],
  hertz_per_point: F64,
  total: Int?,
) -> Analysis fails Problem {
  claim if fails { identical(points, old points) }
  claim if succeeds {
    result.phase.zero_order.is_finite() and result.phase.first_order.is_finite()
  }

  // The points that it leaves are the caller's, turned by the phase that it returns and then
  // leveled.
  claim if succeeds {
    turned = result.phase.applied_to(old points)
    baseline.is_subtracted(baseline_of(turned, solvent, hertz_per_point), turned, points)
  }

  // The groups are those of the points that it leaves.
  claim if succeeds { have_clean_ranges(result.groups, points.size, solvent) }
  claim if succeeds { have_true_areas(result.groups, points) }
  claim if succeeds {
    identical(result.groups, integrate(points, solvent, hertz_per_point))
  }

  claim if succeeds {
    identical(result.hydrogens, propose_hydrogens(groups.areas(result.groups), total))
  }

  claim if succeeds and result.hydrogens is some(proposal) {
    proposal.fits(groups.areas(result.groups), 0.2)
      and if total is some(supplied) { proposal.counts.sum() == supplied }
  }

  claim if succeeds and total is none and result.hydrogens is some(proposal) {
    proposal.is_fair_guess(groups.areas(result.groups))
  }

  if total is some(supplied) and supplied < 1 { fail :bad_total }

  // The work is done on a draft, so that a late failure leaves the caller's points alone.
  var draft = copy points
  rotation = correct_phase(edit draft, solvent, hertz_per_point)
  correct_baseline(edit draft, solvent, hertz_per_point)
  found = integrate(draft, solvent, hertz_per_point)
  points.copy_from(draft)

  proposal = propose_hydrogens(groups.areas(found), total)
  Analysis { phase: rotation, groups: found, hydrogens: proposal }
}

// Rotates the points so that the peaks stand upright in the real part, and returns the rotation.
export fn correct_phase(edit points: [Point], solvent: [Region], hertz_per_point: F64) -> Phase
    fails Problem {
  claim if fails { identical(points, old points) } else { result.turns(old points, points) }
  claim if succeeds {
    result.zero_order.abs() <= 180.0 and result.first_order.is_finite()
  }

  masked = Masked.new(points, solvent, hertz_per_point)
  lines = sharp.find(masked)
  if lines.features.is_empty() { fail :no_peaks }

  rough = rough_phase.find(masked, lines)
  rotation = fine_phase.refine(masked, bins.divide(masked, lines), lines.width, rough).wrapped()
  rotation.apply(edit points)
  rotation
}

// Subtracts the baseline from the real part of a spectrum whose phase is right.
export fn correct_baseline(edit points: [Point], solvent: [Region], hertz_per_point: F64)
    fails Problem {
  claim if fails { identical(points, old points) }
  claim every at, point in points { identical(point.imag, (old points)[at].imag) }
  claim if succeeds {
    baseline.is_subtracted(baseline_of(old points, solvent, hertz_per_point), old points, points)
  }

  claim if spectrum.is_usable(old points, solvent, hertz_per_point) {
    succeeds or fails :no_quiet_parts
  } else {
    fails
  }

  baseline.subtract(baseline.find(Masked.new(points, solvent, hertz_per_point)), edit points)
}

// Returns the baseline that's fitted to a spectrum.
fn baseline_of(points: [Point], solvent: [Region], hertz_per_point: F64) -> List<F64> {
  baseline.find(Masked.new(points, solvent, hertz_per_point))
}

// Finds and integrates the peak groups of a corrected spectrum, in order from its first point.
export fn integrate(points: [Point], solvent: [Region], hertz_per_point: F64) -> List<Group>
    fails Problem {
  claim succeeds == spectrum.is_usable(points, solvent, hertz_per_point)
  claim if succeeds { have_clean_ranges(result, points.size, solvent) }
  claim if succeeds { have_true_areas(result, points) }
  claim if succeeds {
    groups.account_for(result, peaks_of(points, solvent, hertz_per_point))
  }

  masked = Masked.new(points, solvent, hertz_per_point)
  groups.find(masked, sharp.line_width(masked))
}

// Returns the peaks that `integrate` gathers into groups.
fn peaks_of(points: [Point], solvent: [Region], hertz_per_point: F64) -> List<Peak> {
  masked = Masked.new(points, solvent, hertz_per_point)
  peaks.find(masked, sharp.line_width(masked))
}

// Whether the ranges are in order and don't overlap, and hold only points outside the solvent.
spec fn have_clean_ranges(found: [Group], size: Int, solvent: [Region]) -> Bool {
  groups.are_apart(found) and every group in found {
    every at in group.range.start..group.range.end {
      0 <= at < size and not spectrum.covers(solvent, at)
    }
  }
}

// Whether each range has points in it, and its area is the sum of their real parts.
spec fn have_true_areas(found: [Group], points: [Point]) -> Bool {
  every group in found {
    group.range.is_within(points.size)
      and identical(
        group.area,
        math.sum(points[group.range.start..group.range.end].map(point => point.real)),
      )
  }
}

proof fn integrals_are_true(found: [Group], points: [Point], masked: Masked) {
  require masked.reals.size == points.size and every at, point in points {
    masked.is_solvent[at] or identical(masked.reals[at], point.real)
  }

  require every group in found { group.is_integral_of(masked) }

  claim have_true_areas(found, points)
}

// Proposes a number of hydrogens for each area, or returns none if some area isn't near a whole
// number. `total` is the molecule's number of hydrogens, if that's known. Without it, the counts
// are the smallest that fit well, and the true ones may be a multiple of them. Two limits then
// apply. An area under 3% of the largest has no part in choosing the scale, and may count as zero.
// If the counts that fit best add up to more than 60, none are offered.
export fn propose_hydrogens(areas: [F64], total: Int?) -> Hydrogens? {
  claim if result is some(proposal) {
    proposal.fits(areas, 0.2) and if total is some(supplied) { proposal.counts.sum() == supplied }
  }

  claim if total is none and result is some(proposal) { proposal.is_fair_guess(areas) }

  // Given a total, counts that fit are always offered. The limit keeps each count exact as a float.
  claim every fitting: Hydrogens {
    if total is some(supplied)
        and 1 <= supplied <= 1_000_000
        and fitting.shares_out(areas, supplied) {
      result is some(proposal) and proposal.counts == fitting.counts
    }
  }

  hydrogens.propose(areas, total)
}

// Corrects the phase and the baseline in place, just as `analyze` does, and then integrates and
// counts as `integrate_marked` does.
export fn analyze_marked(
  edit points: [Point],
  solvent: [Region],
  hertz_per_point: F64,
  total: Int?,
  marked: [Mark],
) -> MarkedAnalysis fails Problem | BadMark {
  claim if fails { identical(points, old points) }
  claim if succeeds {
    identical(result.integration, integrate_marked(points, solvent, hertz_per_point, total, marked))
  }

  claim if (total else 1) >= 1 and Masked.new(old points, solvent, hertz_per_point) returns masked {
    if fails BadMark { mark, fault } {
      marks.has_fault(marked, mark, fault, masked.is_solvent)
    } else {
      marks.are_usable(marked, masked)
    }
  }

  // A bad mark is named even if the spectrum couldn't be corrected.
  _ = check_and_mask(points, solvent, hertz_per_point, total, marked)

  var draft = copy points
  rotation = correct_phase(edit draft, solvent, hertz_per_point)
  correct_baseline(edit draft, solvent, hertz_per_point)
  integration = integrate_marked(draft, solvent, hertz_per_point, total, marked)
  points.copy_from(draft)
  MarkedAnalysis { phase: rotation, integration }
}

// Integrates and counts a corrected spectrum, with a group for each of the marks. They may come in
// any order. Asides aren't counted, so `total` leaves them out. Without a reference, the other
// groups get what `propose_hydrogens` gives their areas. With one, they get counts if each is
// within 0.2 of one at the reference's scale, and those add up to any total.
export fn integrate_marked(
  points: [Point],
  solvent: [Region],
  hertz_per_point: F64,
  total: Int?,
  marked: [Mark],
) -> Integration fails Problem | BadMark {
  claim succeeds == is_usable_with_marks(points, solvent, hertz_per_point, total, marked)
  claim if fails BadMark { mark, fault } {
    marks.has_fault(marked, mark, fault, Masked.new(points, solvent, hertz_per_point).is_solvent)
  }

  claim if succeeds {
    automatic = integrate(points, solvent, hertz_per_point)
    result.has_true_groups(points, solvent, hertz_per_point, automatic, marked)
      and result.has_true_counts(total, marked)
  }

  masked = check_and_mask(points, solvent, hertz_per_point, total, marked)
  picked = peaks.find(masked, sharp.line_width(masked))
  mark_and_count(masked, groups.around(masked, picked), picked, total, marked)
}

// Does what `integrate_marked` does, but first joins carbon-13 satellites to their groups. An
// automatic group is a satellite of the largest one that's 55 to 110 Hz away, if its area is above
// zero and at most 1.5% of that one's. The parent keeps its center, and its range grows to take the
// satellite in. A satellite stays listed if solvent or an unrelated group lies between the two.
export fn integrate_joined(
  points: [Point],
  solvent: [Region],
  hertz_per_point: F64,
  total: Int?,
  marked: [Mark],
) -> Integration fails Problem | BadMark {
  claim succeeds == is_usable_with_marks(points, solvent, hertz_per_point, total, marked)
  claim if fails BadMark { mark, fault } {
    marks.has_fault(marked, mark, fault, Masked.new(points, solvent, hertz_per_point).is_solvent)
  }

  claim if succeeds {
    automatic = joined_of(points, solvent, hertz_per_point)
    result.has_true_groups(points, solvent, hertz_per_point, automatic, marked)
      and result.has_true_counts(total, marked)
  }

  claim if succeeds {
    satellites.reach_no_further(
      joined_of(points, solvent, hertz_per_point),
      integrate(points, solvent, hertz_per_point),
    )
  }

  claim if succeeds {
    satellites.are_all_that_go(
      joined_of(points, solvent, hertz_per_point),
      integrate(points, solvent, hertz_per_point),
      hertz_per_point,
    )
  }

  claim if succeeds
      and satellites.are_absent(integrate(points, solvent, hertz_per_point), hertz_per_point) {
    identical(result, integrate_marked(points, solvent, hertz_per_point, total, marked))
  }

  masked = check_and_mask(points, solvent, hertz_per_point, total, marked)
  picked = peaks.find(masked, sharp.line_width(masked))
  joined = satellites.join(masked, groups.around(masked, picked))
  found = mark_and_count(masked, joined, picked, total, marked)
  proof integrals_are_true(found.groups.map(it => it.group), points, masked)
  found
}

// Returns the groups that `integrate_joined` has before it takes in the marks.
fn joined_of(points: [Point], solvent: [Region], hertz_per_point: F64) -> List<Group> {
  masked = Masked.new(points, solvent, hertz_per_point)
  satellites.join(masked, groups.find(masked, sharp.line_width(masked)))
}

// Whether a marked call accepts all that it's given.
spec fn is_usable_with_marks(
  points: [Point],
  solvent: [Region],
  hertz_per_point: F64,
  total: Int?,
  marked: [Mark],
) -> Bool {
  (total else 1) >= 1
    and Masked.new(points, solvent, hertz_per_point) returns masked
    and marks.are_usable(marked, masked)
}

// Whether the groups are true integrals of the points, give each mark its range, leave out no peak,
// and keep each of the `automatic` groups that no mark cuts.
spec fn Integration.has_true_groups(
  self,
  points: [Point],
  solvent: [Region],
  hertz_per_point: F64,
  automatic: [Group],
  marked: [Mark],
) -> Bool {
  plain = @groups.map(it => it.group)
  have_clean_ranges(plain, points.size, solvent)
    and have_true_areas(plain, points)
    and marked_groups.honor(@groups, marked)
    and peaks_of(points, solvent, hertz_per_point) returns picked
    and marked_groups.account_for(@groups, picked)
    and marked_groups.keep(@groups, automatic, marked)
}

// Whether the counts and the scale are those of the groups, and a reference has its own hydrogens.
spec fn Integration.has_true_counts(self, total: Int?, marked: [Mark]) -> Bool {
  entries = marked_groups.entries(@groups, marked)
  identical(@hydrogens, tally.propose(entries, total))
    and identical(@scale, tally.measure(entries, total))
    and if @hydrogens is some(proposal) {
      proposal.counts.size == @groups.size and every at, it in @groups {
        if it.mark is some(index) and marked[index].role is :reference(known) {
          proposal.counts[at] == known
        }
      }
    }
}

// Sets the marks' groups among the automatic ones, and counts the hydrogens of them all.
fn mark_and_count(
  masked: Masked,
  automatic: [Group],
  picked: [Peak],
  total: Int?,
  marked: [Mark],
) -> Integration {
  proved require marks.are_usable(marked, masked), peaks.are_in_order(picked, spectrum.max_size)
  proved require groups.are_apart(automatic),
    every group in automatic { group.is_integral_of(masked) }
  proved require groups.account_for(automatic, picked)

  found = marked_groups.among(masked, automatic, picked, marked)
  entries = marked_groups.entries(found, marked)
  Integration {
    groups: found,
    hydrogens: tally.propose(entries, total),
    scale: tally.measure(entries, total),
  }
}

// Checks all that a marked call is given, and returns the spectrum with its solvent blanked out.
fn check_and_mask(
  points: [Point],
  solvent: [Region],
  hertz_per_point: F64,
  total: Int?,
  marked: [Mark],
) -> Masked fails Problem | BadMark {
  if total is some(supplied) and supplied < 1 { fail Problem.bad_total }
  masked = Masked.new(points, solvent, hertz_per_point)
  marks.check(marked, masked)
  masked
}
