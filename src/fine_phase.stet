// Refines the phase from the tails of the peaks.
//
// A phase error leaks some of the imaginary part's long tails into the real part, where they lift
// the quiet bins on one side of a peak and lower them on the other. The size of that leak doesn't
// depend on the shape of the lines, so it's right even when a poor shim makes their centers lean.

import ./bins { Bin }
import ./phase { Phase }
import ./quiet_parts
import ./rough_phase
import ./solvent_tails { Tail }
import ./spectrum { Masked, Problem, max_coupling_hertz }
import ./spline { Term }

// Each round leaves less of the error, since the peaks' own tails are then better known.
const rounds = 3

// One multiplet's tails fit any slope, so a penalty holds the slope still. It starts at this size,
// in a spectrum that's scaled to 1.
const max_slope_penalty = 1e-7

// That would outweigh a second multiplet that's far lower than the first. So once the fit's errors
// are known, it drops to this many times their variance.
const penalty_variances = 100.0

// Noise alone lets the two angles gain this many of its variances about one time in five. Only
// what they gain beyond that is believed, so the rough phase stands when the tails are too weak.
const chance_gain = 3.0

// If the imaginary part is only rounding, the fit can ask for any step at all. No true error is
// more degrees than the rough search covers, so a larger step ends the refining.
const max_step = F64(rough_phase.max_first_order)

// Returns how many degrees either angle can reach, from the rough phase and this many steps. Each
// step is allowed one more degree, so that the proof needn't follow how the sum is rounded.
spec fn reach_after(steps: Int) -> F64 { max_step + (max_step + 1.0) * F64(steps) }

// What one round learns from the tails.
data Leak {
  // The rotation that would stop the leak, or none if noise could explain it.
  step: Phase?,
  // The slope's penalty that the fit's own errors call for.
  needed_penalty: F64,
}

pub fn refine(masked: Masked, binned: [Bin], line_width: Size, rough: Phase) -> Phase
    fails Problem {
  proved require rough.is_within(max_step)

  claim if succeeds { result.is_within(reach_after(rounds)) }

  tails = solvent_tails.candidates(masked, turned_by(rough, binned), line_width)
  var current = rough, slope_penalty = max_slope_penalty
  for round in 0..rounds {
    invariant current.is_within(reach_after(round))

    leak = Leak.measure(masked, turned_by(current, binned), tails, slope_penalty)
    next_penalty = eased(slope_penalty, leak.needed_penalty, masked, binned)
    if leak.step is some(step) {
      if not step.is_within(max_step) { break }
      current.zero_order += step.zero_order
      current.first_order += step.first_order
    } else if next_penalty == slope_penalty {
      break  // Another round would only repeat this one.
    }

    slope_penalty = next_penalty
  }

  current
}

// Fits the imaginary part to the real one, along with the baseline and the solvent's tails.
fn Leak.measure(masked: Masked, take turned: List<Bin>, tails: [Tail], slope_penalty: F64) -> Leak
    fails Problem {
  var terms = solvent_tails.terms_of(tails, turned)
  first = terms.size
  terms.push(Term { values: turned.map(bin => bin.mean.imag) })
  terms.push(Term {
    values: turned.map(bin => bin.mean.imag * bin.position),
    penalty: slope_penalty,
  })

  fit = quiet_parts.fit(masked, edit turned, terms)
  needed_penalty = penalty_variances * (fit.variance + quiet_parts.leeway(fit).powi(2))
  gain = fit.gains[first] + fit.gains[first + 1]
  if gain <= chance_gain * fit.variance { return Leak { step: none, needed_penalty } }

  trust = 1.0 - chance_gain * fit.variance / gain
  step = Phase {
    zero_order: trust * fit.coefficients[first].to_degrees(),
    first_order: trust * fit.coefficients[first + 1].to_degrees(),
  }

  Leak { step, needed_penalty }
}

// Returns the slope's penalty for the next round. It drops to what's needed if it's over twice
// that, and there's a second multiplet to settle the slope.
fn eased(penalty: F64, needed: F64, masked: Masked, binned: [Bin]) -> F64 {
  if penalty > 2.0 * needed and has_two_multiplets(masked, binned) { needed } else { penalty }
}

fn turned_by(rotation: Phase, binned: [Bin]) -> List<Bin> {
  binned.map(bin => Bin { ..bin, mean: phase.rotate(bin.mean, rotation.radians_at(bin.position)) })
}

// Whether a gap between two peaks is too wide for a coupling.
fn has_two_multiplets(masked: Masked, binned: [Bin]) -> Bool {
  coupling = F64(masked.points_in(max_coupling_hertz)) / F64(masked.points.size)
  peaks = binned.filter(bin => bin.kind is :peak)
  for at in 1..peaks.size {
    if peaks[at].position - peaks[at - 1].position > coupling { return true }
  }

  false
}
