// Smoothing and noise estimates for a row of real values.

import sorted
import ./spectrum { Region }

// How many standard deviations of noise something has to exceed to count as signal. Noise does that
// about once in a billion points.
pub const significance = 6.0

// The lower quartile of the size of normal noise, in standard deviations.
const noise_quartile = 0.3186

// Returns the mean of each run of `width` values, so item i covers `values[i..i + width]`.
pub fn moving_means(values: [F64], width: Int) -> List<F64> {
  require 1 <= width <= values.size

  claim result.size == values.size - width + 1

  var sums = List.filled(values.size + 1, 0.0)
  for at, value in values { sums[at + 1] = sums[at] + value }
  List.filled_by(values.size - width + 1, at => (sums[at + width] - sums[at]) / F64(width))
}

// Returns how far the mean of `width` values rises above the means on each side of it, which no
// straight baseline can change. Item i covers `values[i..i + 3 * width]`.
pub fn curvatures(values: [F64], width: Size) -> List<F64> {
  require width >= 1

  claim result.size == max(values.size - 3 * width + 1, 0)

  if values.size < 3 * width { return [] }
  means = moving_means(values, width)
  List.filled_by(means.size - 2 * width, at => {
    means[at + width] - (means[at] + means[at + 2 * width]) / 2.0
  })
}

// Returns the straight line across a gap, between the values on each side. At an end of the row,
// it's level with the one side that there is.
pub fn bridge(values: [F64], gap: Region) -> List<F64> {
  proved require gap.is_within(values.size), gap.size() < values.size

  left = values[if gap.start > 0 { gap.start - 1 } else { gap.end }]
  right = if gap.end < values.size { values[gap.end] } else { left }
  List.filled_by(gap.size(), at => left + (right - left) * F64(at + 1) / F64(gap.size() + 1))
}

// Returns half the difference between masses and their mirror image about their center of mass.
pub fn asymmetry(masses: [F64]) -> F64 {
  var moment = 0.0, difference = 0.0
  for at, mass in masses { moment += F64(at) * mass }

  center = moment / masses.sum()
  for at, mass in masses {
    mirror = 2.0 * center - F64(at)

    // There's no mass beyond the ends.
    below = mirror.floor().to_int_clamped(-2, masses.size)
    low = masses.get(below) else 0.0
    high = masses.get(below + 1) else 0.0
    difference += (low + (mirror - mirror.floor()) * (high - low) - mass).abs()
  }

  difference / 2.0
}

// Returns the value that a quarter of the values lie below, or none if there are none. That still
// measures the noise when over half of a spectrum is signal, which a median wouldn't.
pub fn lower_quartile(take values: List<F64>) -> F64? {
  if values.is_empty() { return none }
  at = values.size / 4
  sorted.select_nth(edit values, at, (a, b) => a < b)
  values[at]
}

// Estimates the standard deviation of the noise in values that are centered on zero.
pub fn noise(values: [F64]) -> F64? {
  (try lower_quartile(values.map(value => value.abs()))) / noise_quartile
}
