// Fits a solvent's tails under the product's signals, through the valleys between them.
//
// In a crowded stretch the nearest quiet bin may be hundreds of hertz from the solvent, and a tail
// that's fitted out there can do anything on its way in. So here every bin outside the solvent
// counts, but the more of the product it may hold, the less it does.

import math { tau }
import ./bins { Bin }
import ./quiet_parts
import ./signal
import ./spectrum { Masked, Problem }
import ./spline { Term }

// The product's own tails are followed for this many bins each way. Beyond that, they're noise.
const reach = 256
const window = 2 * reach + 1

// They're taken to be this many times as high as its main lines' width would make them, since some
// of its lines are broader.
const tail_margin = 1.5

// A bin may be out by those tails, and by this many times whatever product stands above them.
const doubt_per_height = 2.0

// Even a spectrum with no noise is rounded by about this much, once it's scaled to 1.
const min_noise = 1e-12

// How many times the terms are fitted to learn where the product is. Each fit shows that better.
const learning_rounds = 3

pub type Valleys {
  binned: List<Bin>,
  pieces: Size,
  // What a product of 1 in the middle bin of a window adds to each of the others.
  tail_shape: [F64; window],
  // How high the product is thought to be in each bin.
  product: List<F64>,
  noise: F64,
}
  claim @product.size == @binned.size

pub spec fn Valleys.size(self) -> Int { @binned.size }

pub data Estimate {
  // The baseline in each bin, without the terms.
  curve: List<F64>,
  coefficients: List<F64>,
  // How much each term lowers the squared misfit beyond those before it, in variances of the noise.
  evidence: List<F64>,
}

// Before any fit, the product only shows by its sharp lines, since a solvent's tail is smooth.
pub fn Valleys.new(masked: Masked, binned: [Bin], line_width: Size) -> Valleys {
  claim result.size() == binned.size

  // Within two widths of a line its tail levels off, so the tails never add up to the line itself.
  width = F64(line_width) * F64(binned.size) / F64(masked.points.size)
  var tail_shape = [0.0; window]
  for at in 0..window {
    if at != reach {
      tail_shape[at] = width / tau / F64(at - reach).hypot(2.0 * width).powi(2)
    }
  }

  product = roughness(binned, binned.map(bin => bin.mean.real))
  pieces = spline.pieces_for(masked)
  Valleys { binned, pieces, tail_shape, product, noise: noise_of(binned, product) }
}

// Returns a truer view than `new` does, by fitting the solvent's terms and seeing what they leave.
pub fn Valleys.learned(masked: Masked, binned: [Bin], line_width: Size, terms: [Term]) -> Valleys
    fails Problem {
  proved require every term in terms { term.values.size == binned.size }

  claim if succeeds { result.size() == binned.size } else { fails :no_quiet_parts }

  var under = Valleys.new(masked, binned, line_width)
  under.trust_quiet_bins()
  for round in 0..learning_rounds {
    estimate = under.fit(terms)
    var bare = bins.without(binned, terms, estimate.coefficients)

    // The first estimate's curve follows any broad peak, which a fit of the quiet parts leaves out.
    curve = if round == 0 { quiet_parts.fit(masked, edit bare, []).curve } else { estimate.curve }
    under.revise(List.filled_by(bare.size, at => bare[at].mean.real - curve[at]))
  }

  under
}

// Fits a smooth curve and the terms to what's under the product.
pub fn Valleys.fit(self, terms: [Term]) -> Estimate {
  proved require every term in terms { term.values.size == @size() }

  claim result.curve.size == @size()
  claim result.coefficients.size == terms.size and result.evidence.size == terms.size

  noise = max(@noise, @tail_shape[0] * @product.sum())
  margin = List.filled(reach, 0.0)
  padded = margin + @product + margin
  var target = List.filled(@binned.size, 0.0), weights = List.filled(@binned.size, 0.0)
  for at, bin in @binned {
    if bin.kind is :solvent { continue }
    tails = math.dot(@tail_shape, padded[at..at + window])
    doubt = tails + doubt_per_height * max(@product[at] - tail_margin * tails, 0.0)
    target[at] = bin.mean.real - tail_margin * tails
    weights[at] = noise / noise.hypot(doubt)
  }

  fit = spline.fit(@binned.map(bin => bin.position), target, weights, @pieces, terms)
  Estimate {
    curve: fit.curve,
    coefficients: fit.coefficients,
    evidence: fit.gains.map(gain => gain / noise.powi(2)),
  }
}

// Beside a strong solvent even a quiet bin is rough, though it holds none of the product.
fn Valleys.trust_quiet_bins(edit self) {
  claim @size() == (old self).size()

  for at, bin in @binned {
    if bin.kind is :quiet { @product[at] = 0.0 }
  }
}

// Learns where the product is from what a fit has left in each bin. The product is never below
// zero, so where the fit ran too high, only its sharp lines lessen a bin's weight.
fn Valleys.revise(edit self, left: [F64]) {
  proved require left.size == @size()

  claim @size() == (old self).size()

  rough = roughness(@binned, left)
  for at, bin in @binned {
    if bin.kind is not :solvent { @product[at] = max(left[at], rough[at] / 2.0) }
  }

  @noise = noise_of(@binned, left)
}

// Returns how far each bin's value is from the mean of its neighbors'. A bin at an end, or beside
// the solvent, is taken to be as rough as the next.
fn roughness(binned: [Bin], values: [F64]) -> List<F64> {
  proved require values.size == binned.size

  claim result.size == binned.size

  var sizes = List.filled(binned.size, 0.0)
  for run in spectrum.runs(binned, bin => bin.kind is not :solvent) {
    curvatures = signal.curvatures(values[run.start..run.end], 1)
    if curvatures.is_empty() { continue }
    for at in run.start..run.end {
      sizes[at] = curvatures[(at - run.start - 1).clamp(0, curvatures.size - 1)].abs()
    }
  }

  sizes
}

fn noise_of(binned: [Bin], values: [F64]) -> F64 {
  proved require values.size == binned.size

  var outside = List<F64>()
  for at, bin in binned {
    if bin.kind is not :solvent { outside.push(values[at]) }
  }

  max(signal.noise(outside) else min_noise, min_noise)
}
