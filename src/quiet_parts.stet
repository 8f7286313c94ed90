// Fits a smooth curve to the real part, through the quiet bins.
//
// No part of a spectrum is free of peaks, whose tails fall only as the square of the distance. A
// curve through those would arch up under each peak and take away area. So each peak's tails are
// fitted along with the curve, and aren't part of it.

import ./bins { Bin }
import ./signal
import ./spectrum { Masked, Problem, Region }
import ./spline { Fit, Term }

// How many times the curve is fitted again without the parts that it missed.
const max_rounds = 8

// A misfit under this share of the tallest peak is small even beside a line of 1/50,000 its height.
const negligible_share = 1e-6

// The curve can miss a true baseline by this share of its swing, and that's no sign of a peak.
const curve_error = 1e-3

// With fewer quiet bins than this, the curve would be a guess.
const min_quiet_bins = 16

// Bins under this share of their peak's height are tail themselves, and not a source of tails.
const tail_share = 0.02

// Fits the curve, the peaks' tails and `terms`, and returns just the terms' coefficients. Bins that
// turn out not to be quiet, as under a broad peak, are marked as peaks on the way.
pub fn fit(masked: Masked, edit binned: [Bin], terms: [Term]) -> Fit fails Problem {
  proved require every term in terms { term.values.size == binned.size }

  claim if succeeds { result.has_sizes(binned.size, terms.size) } else { fails :no_quiet_parts }
  claim if succeeds {
    binned.size >= min_quiet_bins and (old binned).any(bin => bin.kind is :quiet)
  }

  pieces = spline.pieces_for(masked)
  positions = binned.map(bin => bin.position)
  reals = binned.map(bin => bin.mean.real)

  var rounds = 0
  loop {
    invariant identical(binned, old binned) or (old binned).any(bin => bin.kind is :quiet)
    decreases max_rounds - rounds

    is_quiet = binned.map(bin => bin.kind is :quiet)
    if is_quiet.count(quiet => quiet) < min_quiet_bins { fail :no_quiet_parts }

    gaps =
      spectrum.runs(binned, bin => bin.kind is not :quiet).map(run => Gap.new(binned, reals, run))
    tails = gaps.map(gap => Term { values: gap.tails(binned) })
    weights = is_quiet.map(quiet => if quiet { 1.0 } else { 0.0 })
    var found = spline.fit(positions, reals, weights, pieces, tails + terms)
    found.coefficients.remove_range(0, tails.size)
    found.gains.remove_range(0, tails.size)

    rounds += 1
    tallest = gaps.map(gap => gap.height).max() else 0.0
    floor = max(negligible_share * tallest, leeway(found))
    if rounds == max_rounds or not bins.mark_misfits(edit binned, found.misfits, floor) {
      return found
    }
  }
}

// Returns how far the fitted curve may be from a true baseline, however little noise there is.
pub fn leeway(found: Fit) -> F64 {
  curve_error * ((found.curve.max() else 0.0) - (found.curve.min() else 0.0))
}

// What lies between two runs of quiet bins: its greatest height, and the bins that cast tails.
type Gap { height: F64, sources: List<Source> }
data Source { position: F64, height: F64 }

// Heights are taken from the straight line across the gap, which is near enough for a tail's shape.
fn Gap.new(binned: [Bin], reals: [F64], run: Region) -> Gap {
  proved require reals.size == binned.size, run.is_within(binned.size), run.size() < binned.size

  line = signal.bridge(reals, run)
  var sources = List<Source>(), tallest = 0.0
  for at in run.start..run.end {
    if binned[at].kind is :solvent { continue }
    height = (reals[at] - line[at - run.start]).abs()
    sources.push(Source { position: binned[at].position, height })
    tallest = max(tallest, height)
  }

  sources.retain(source => source.height > tail_share * tallest)
  Gap { height: tallest, sources }
}

// Returns the shape of the gap's tails at each quiet bin.
fn Gap.tails(self, binned: [Bin]) -> List<F64> {
  shares = @sources.map(source => (source.position, source.height / @height - tail_share))
  binned.map(bin => {
    if bin.kind is not :quiet { return 0.0 }
    shares.sum(((position, share)) => share / (position - bin.position).powi(2))
  })
}
