// Finds the baseline of the real part. The solvent's tails are fitted first, from the points
// outside its regions, and then a curve through the quiet parts of what they leave. The baseline is
// the sum of the two.

import ./bins
import ./quiet_parts
import ./sharp
import ./solvent_tails
import ./spectrum { Masked, Point, Problem }

// Returns the baseline's height at each point, in the caller's units.
pub fn find(masked: Masked) -> List<F64> fails Problem {
  claim if succeeds { result.size == masked.points.size }

  lines = sharp.find(masked)
  whole = bins.divide(masked, lines)
  solvent = solvent_tails.fit(masked, whole, lines.width)
  var binned = solvent.removed_from(whole)
  fit = quiet_parts.fit(masked, edit binned, [])

  var heights = solvent.heights(masked, binned), left = 0
  for at in 0..heights.size {
    position = F64(at) / F64(heights.size)
    while left + 2 < binned.size and binned[left + 1].position < position { left += 1 }
    share = (position - binned[left].position) / (binned[left + 1].position - binned[left].position)
    curve = fit.curve[left] + share * (fit.curve[left + 1] - fit.curve[left])
    heights[at] = (heights[at] + curve).ldexp(masked.exponent)
  }

  heights
}

// Whether each point in `after` is the one in `before`, with its height taken off the real part.
pub spec fn is_subtracted(heights: [F64], before: [Point], after: [Point]) -> Bool {
  heights.size == before.size == after.size and every at, point in before {
    identical(after[at], Point { ..point, real: point.real - heights[at] })
  }
}

pub fn subtract(heights: [F64], edit points: [Point]) {
  proved require heights.size == points.size

  claim is_subtracted(heights, old points, points)

  for at in 0..points.size { points[at].real -= heights[at] }
}
