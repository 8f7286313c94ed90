// Refines the phase from the tails of the peaks.
//
// A phase error leaks some of the imaginary part's long tails into the real part, where they lift
// the quiet bins on one side of a peak and lower them on the other. The size of that leak doesn't
// depend on the shape of the lines, so it's right even when a poor shim makes their centers lean.

import ./bins { Bin }
import ./phase { Phase }
import ./quiet_parts
import ./solvent_tails
import ./spectrum { Masked, Problem, max_coupling_hertz }
import ./spline { Term }

// Each round leaves less of the error, since the peaks' own tails are then better known.
const rounds = 3

// One multiplet's tails fit any slope, so a penalty holds the slope still. It starts at this size,
// in a spectrum that's scaled to 1.
const max_slope_penalty = 1e-7

// That would outweigh a second multiplet that's far lower than the first. So once the fit's errors
// are known, it drops to this many times their variance.
const penalty_variances = 100.0

// Noise alone lets the two angles gain this many of its variances about one time in five. Only
// what they gain beyond that is believed, so the rough phase stands when the tails are too weak.
const chance_gain = 3.0

// If the imaginary part is only rounding, the fit can ask for any step at all. No true error is
// this many degrees, which is as far as the rough search goes.
const max_step = 720.0

pub fn refine(masked: Masked, binned: [Bin], line_width: Size, rough: Phase) -> Phase
    fails Problem {
  proved require rough.is_within(720.0)

  claim if succeeds { result.is_within(3000.0) }

  tails = solvent_tails.candidates(masked, turned_by(rough, binned), line_width)
  var current = rough, slope_penalty = max_slope_penalty
  for round in 0..rounds {
    invariant current.is_within(720.0 + 750.0 * F64(round))

    var turned = turned_by(current, binned)
    var terms = solvent_tails.terms_of(tails, binned)
    first = terms.size
    terms.push(Term { values: turned.map(bin => bin.mean.imag) })
    terms.push(Term {
      values: turned.map(bin => bin.mean.imag * bin.position),
      penalty: slope_penalty,
    })

    fit = quiet_parts.fit(masked, edit turned, terms)
    needed_penalty = penalty_variances * (fit.variance + quiet_parts.leeway(fit).powi(2))
    was_held_back = slope_penalty > 2.0 * needed_penalty and has_two_multiplets(masked, binned)
    if was_held_back { slope_penalty = needed_penalty }

    gain = fit.gains[first] + fit.gains[first + 1]
    if gain <= chance_gain * fit.variance {
      if was_held_back { continue } else { break }
    }

    trust = 1.0 - chance_gain * fit.variance / gain
    zero_step = trust * fit.coefficients[first].to_degrees()
    first_step = trust * fit.coefficients[first + 1].to_degrees()
    if not (zero_step.abs() <= max_step and first_step.abs() <= max_step) { break }

    current.zero_order += zero_step
    current.first_order += first_step
  }

  current
}

fn turned_by(rotation: Phase, binned: [Bin]) -> List<Bin> {
  binned.map(bin => Bin { ..bin, mean: phase.rotate(bin.mean, rotation.radians_at(bin.position)) })
}

// Whether a gap between two peaks is too wide for a coupling.
fn has_two_multiplets(masked: Masked, binned: [Bin]) -> Bool {
  coupling = F64(masked.points_in(max_coupling_hertz)) / F64(masked.points.size)
  peaks = binned.filter(bin => bin.kind is :peak)
  for at in 1..peaks.size {
    if peaks[at].position - peaks[at - 1].position > coupling { return true }
  }

  false
}
