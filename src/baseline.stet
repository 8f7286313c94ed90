// Finds the baseline of the real part. The solvent's tails are fitted first, from the points
// outside its regions, and then a curve through the quiet parts of what they leave. The baseline is
// the sum of the two.

import ./bins { Bin }
import ./least_squares { Column }
import ./quiet_parts
import ./sharp
import ./solvent_tails { Tail }
import ./spectrum { Masked, Point, Problem }
import ./spline { Term }
import ./valleys { Valleys }

// A solvent's tail is believed if it takes this many variances of the noise off the squared misfit.
const min_gain = 9.0

// How many times the solvent's tails are fitted before they're judged. Each fit shows better where
// the product is.
const solvent_rounds = 3

// Returns the baseline's height at each point, in the caller's units.
pub fn find(masked: Masked) -> List<F64> fails Problem {
  claim if succeeds { result.size == masked.points.size }

  lines = sharp.find(masked)
  whole = bins.divide(masked, lines)
  (tails, coefficients) = fit_solvent(masked, whole, lines.width)
  var binned = without(whole, tails.map(tail => tail.term(whole)), coefficients)
  fit = quiet_parts.fit(masked, edit binned, [])

  var heights = solvent_tails.heights(masked, binned, tails, coefficients), left = 0
  for at in 0..heights.size {
    position = F64(at) / F64(heights.size)
    while left + 2 < binned.size and binned[left + 1].position < position { left += 1 }
    share = (position - binned[left].position) / (binned[left + 1].position - binned[left].position)
    curve = fit.curve[left] + share * (fit.curve[left + 1] - fit.curve[left])
    heights[at] = (heights[at] + curve).ldexp(masked.exponent)
  }

  heights
}

// Returns the solvent's tails that there's evidence for, and their coefficients.
fn fit_solvent(masked: Masked, binned: [Bin], line_width: Size) -> (List<Tail>, List<F64>)
    fails Problem {
  claim if succeeds { result.0.size == result.1.size } else { fails :no_quiet_parts }

  var tails = solvent_tails.find(masked, binned, line_width)
  if tails.is_empty() { return ([], []) }

  var terms = tails.map(tail => tail.term(binned))
  var under = Valleys.new(masked, binned, line_width)
  under.trust_quiet_bins()
  for round in 0..solvent_rounds {
    estimate = under.fit(terms)
    var bare = without(binned, terms, estimate.coefficients)

    // The first estimate's curve follows any broad peak, which a fit of the quiet parts leaves out.
    curve = if round == 0 { quiet_parts.fit(masked, edit bare, []).curve } else { estimate.curve }
    under.revise(List.filled_by(bare.size, at => bare[at].mean.real - curve[at]))
  }

  // A tail that only fits the noise, or the product, would take some of that with it.
  for index, gain in reverse under.fit(terms).gains {
    if gain <= min_gain { _ = (tails.remove(index), terms.remove(index)) }
  }

  (tails, under.fit(terms).coefficients)
}

// Returns the bins with a mix of the terms taken off their real parts.
fn without(binned: [Bin], terms: [Term], coefficients: [F64]) -> List<Bin> {
  proved require coefficients.size == terms.size,
    every term in terms { term.values.size == binned.size }

  claim result.size == binned.size and every at, bin in result { bin.kind == binned[at].kind }

  mixed =
    least_squares.mix(terms.map(term => Column { values: term.values }), coefficients, binned.size)
  var bare = copy binned
  for at in 0..bare.size { bare[at].mean.real -= mixed[at] }
  bare
}

// Whether each point in `after` is the one in `before`, with its height taken off the real part.
pub spec fn is_subtracted(heights: [F64], before: [Point], after: [Point]) -> Bool {
  heights.size == before.size == after.size and every at, point in before {
    identical(after[at], Point { ..point, real: point.real - heights[at] })
  }
}

pub fn subtract(heights: [F64], edit points: [Point]) {
  proved require heights.size == points.size

  claim is_subtracted(heights, old points, points)

  for at in 0..points.size { points[at].real -= heights[at] }
}
