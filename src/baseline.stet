// Fits the baseline of the real part through the quiet bins.
//
// No part of a spectrum is free of peaks, whose tails fall only as the square of the distance. A
// curve through those would arch up under each peak and take away area. So each peak's tails are
// fitted along with the curve, and aren't subtracted. The solvent's tails are fitted first, from
// the points outside its regions, and those are subtracted.

import ./bins { Bin }
import ./least_squares { Column }
import ./sharp
import ./signal
import ./solvent_tails { Tail }
import ./spectrum { Masked, Point, Problem, Region }
import ./spline { Fit, Term }
import ./valleys { Valleys }

// How many times the curve is fitted again without the parts that it missed.
const max_rounds = 8

// A misfit under this share of the tallest peak is small even beside a line of 1/50,000 its height.
const negligible_share = 1e-6

// The curve can miss a true baseline by this share of its swing, and that's no sign of a peak.
const curve_error = 1e-3

// With fewer quiet bins than this, the curve would be a guess.
const min_quiet_bins = 16

// Bins under this share of their peak's height are tail themselves, and not a source of tails.
const tail_share = 0.02

// A solvent's tail is believed if it takes this many variances of the noise off the squared misfit.
const min_gain = 9.0

// How many times the solvent's tails are fitted before they're judged. Each fit shows better where
// the product is.
const solvent_rounds = 3

// Returns the baseline's height at each point, in the caller's units.
pub fn find(masked: Masked) -> List<F64> fails Problem {
  claim if succeeds { result.size == masked.points.size }

  lines = sharp.find(masked)
  whole = bins.divide(masked, lines)
  (tails, coefficients) = fit_solvent(masked, whole, lines.width)
  var binned = without(whole, tails.map(tail => tail.term(whole)), coefficients)
  fit = fit_quiet_parts(masked, edit binned, [])

  var heights = solvent_tails.heights(masked, binned, tails, coefficients), left = 0
  for at in 0..heights.size {
    position = F64(at) / F64(heights.size)
    while left + 2 < binned.size and binned[left + 1].position < position { left += 1 }
    share = (position - binned[left].position) / (binned[left + 1].position - binned[left].position)
    curve = fit.curve[left] + share * (fit.curve[left + 1] - fit.curve[left])
    heights[at] = (heights[at] + curve).ldexp(masked.exponent)
  }

  heights
}

// Returns the solvent's tails that there's evidence for, and their coefficients.
fn fit_solvent(masked: Masked, binned: [Bin], line_width: Size) -> (List<Tail>, List<F64>)
    fails Problem {
  claim if succeeds { result.0.size == result.1.size } else { fails :no_quiet_parts }

  var tails = solvent_tails.find(masked, binned, line_width)
  if tails.is_empty() { return ([], []) }

  var terms = tails.map(tail => tail.term(binned))
  var under = Valleys.new(masked, binned, line_width)
  under.trust_quiet_bins()
  for round in 0..solvent_rounds {
    estimate = under.fit(terms)
    var bare = without(binned, terms, estimate.coefficients)

    // The first estimate's curve follows any broad peak, which a fit of the quiet parts leaves out.
    curve = if round == 0 { fit_quiet_parts(masked, edit bare, []).curve } else { estimate.curve }
    under.revise(List.filled_by(bare.size, at => bare[at].mean.real - curve[at]))
  }

  // A tail that only fits the noise, or the product, would take some of that with it.
  for index, gain in reverse under.fit(terms).gains {
    if gain <= min_gain { _ = (tails.remove(index), terms.remove(index)) }
  }

  (tails, under.fit(terms).coefficients)
}

// Returns the bins with a mix of the terms taken off their real parts.
fn without(binned: [Bin], terms: [Term], coefficients: [F64]) -> List<Bin> {
  proved require coefficients.size == terms.size,
    every term in terms { term.values.size == binned.size }

  claim result.size == binned.size and every at, bin in result { bin.kind == binned[at].kind }

  mixed =
    least_squares.mix(terms.map(term => Column { values: term.values }), coefficients, binned.size)
  var bare = copy binned
  for at in 0..bare.size { bare[at].mean.real -= mixed[at] }
  bare
}

// Whether each point in `after` is the one in `before`, with its height taken off the real part.
pub spec fn is_subtracted(heights: [F64], before: [Point], after: [Point]) -> Bool {
  heights.size == before.size == after.size and every at, point in before {
    identical(after[at], Point { ..point, real: point.real - heights[at] })
  }
}

pub fn subtract(heights: [F64], edit points: [Point]) {
  proved require heights.size == points.size

  claim is_subtracted(heights, old points, points)

  for at in 0..points.size { points[at].real -= heights[at] }
}

// Fits the curve, the tails and `terms`, and returns just the terms' coefficients. Bins that turn
// out not to be quiet, as under a broad peak, are marked as peaks on the way.
pub fn fit_quiet_parts(masked: Masked, edit binned: [Bin], terms: [Term]) -> Fit fails Problem {
  proved require every term in terms { term.values.size == binned.size }

  claim if succeeds { result.has_sizes(binned.size, terms.size) } else { fails :no_quiet_parts }
  claim if succeeds {
    binned.size >= min_quiet_bins and (old binned).any(bin => bin.kind is :quiet)
  }

  pieces = spline.pieces_for(masked)
  positions = binned.map(bin => bin.position)
  reals = binned.map(bin => bin.mean.real)

  var rounds = 0
  loop {
    invariant 0 <= rounds < max_rounds
    invariant identical(binned, old binned) or (old binned).any(bin => bin.kind is :quiet)
    decreases max_rounds - rounds

    is_quiet = binned.map(bin => bin.kind is :quiet)
    if is_quiet.count(quiet => quiet) < min_quiet_bins { fail :no_quiet_parts }

    peaks =
      spectrum.runs(binned, bin => bin.kind is not :quiet).map(gap => Peak.new(binned, reals, gap))
    tails = peaks.map(peak => Term { values: peak.tails(binned) })
    weights = is_quiet.map(quiet => if quiet { 1.0 } else { 0.0 })
    var fit = spline.fit(positions, reals, weights, pieces, tails + terms)
    fit.coefficients.remove_range(0, tails.size)
    fit.gains.remove_range(0, tails.size)

    rounds += 1
    tallest = peaks.map(peak => peak.height).max() else 0.0
    floor = max(negligible_share * tallest, leeway(fit))
    if rounds == max_rounds or not bins.mark_misfits(edit binned, fit.misfits, floor) { return fit }
  }
}

// Returns how far the fitted curve may be from a true baseline, however little noise there is.
pub fn leeway(fit: Fit) -> F64 {
  curve_error * ((fit.curve.max() else 0.0) - (fit.curve.min() else 0.0))
}

// What lies in one gap between quiet bins.
type Peak { height: F64, sources: List<Source> }
data Source { position: F64, height: F64 }

// Heights are taken from the straight line across the gap, which is near enough for a tail's shape.
fn Peak.new(binned: [Bin], reals: [F64], gap: Region) -> Peak {
  proved require reals.size == binned.size, gap.is_within(binned.size), gap.size() < binned.size

  line = signal.bridge(reals, gap)
  var sources = List<Source>(), tallest = 0.0
  for at in gap.start..gap.end {
    if binned[at].kind is :solvent { continue }
    height = (reals[at] - line[at - gap.start]).abs()
    sources.push(Source { position: binned[at].position, height })
    tallest = max(tallest, height)
  }

  sources.retain(source => source.height > tail_share * tallest)
  Peak { height: tallest, sources }
}

// Returns the shape of the peak's tails at each quiet bin.
fn Peak.tails(self, binned: [Bin]) -> List<F64> {
  shares = @sources.map(source => (source.position, source.height / @height - tail_share))
  binned.map(bin => {
    if bin.kind is not :quiet { return 0.0 }
    shares.sum(((position, share)) => share / (position - bin.position).powi(2))
  })
}
