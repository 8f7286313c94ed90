// Refines the phase from the tails of the peaks.
//
// A phase error leaks some of the imaginary part's long tails into the real part, where they lift
// the quiet bins on one side of a peak and lower them on the other. The size of that leak doesn't
// depend on the shape of the lines, so it's right even when a poor shim makes their centers lean.

import ./baseline
import ./bins { Bin }
import ./phase { Phase }
import ./solvent_tails
import ./spectrum { Masked, Problem }
import ./spline { Term }

// Each round leaves less of the error, since the peaks' own tails are then better known.
const rounds = 3

// One multiplet's tails fit any slope. This holds the slope still then, and is too small to matter
// when there's a second multiplet.
const slope_penalty = 1e-7

pub fn refine(masked: Masked, binned: [Bin], rough: Phase) -> Phase fails Problem {
  var current = rough
  for _ in 0..rounds {
    var turned = binned.map(bin => {
      Bin { ..bin, mean: phase.rotate(bin.mean, current.radians_at(bin.position)) }
    })

    terms: List<Term> = [
      Term { values: turned.map(bin => bin.mean.imag) },
      Term { values: turned.map(bin => bin.mean.imag * bin.position), penalty: slope_penalty },
    ]
    leaks = baseline.fit_quiet_parts(
      masked,
      edit turned,
      terms + solvent_tails.terms(binned),
    ).coefficients
    current.zero_order += leaks[0].to_degrees()
    current.first_order += leaks[1].to_degrees()
  }

  current
}
