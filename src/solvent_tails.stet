// A strong solvent line reaches far beyond its region, and its phase needn't be the sample's. Seen
// from outside, any such line is a sum of powers of 1 / distance, so its tails can be fitted with
// no look at the region itself.

import ./bins { Bin }
import ./least_squares
import ./signal
import ./spectrum { Region }
import ./spline { Term }

const max_power = 4

// Only this many of the widest regions get tails of their own, since each one slows the fit. The
// baseline's curve follows the others as well as it can.
const max_regions = 8

pub fn terms(binned: [Bin]) -> List<Term> {
  regions = spectrum.runs(binned, bin => bin.kind is :solvent).sorted_by(run => -run.size())
  regions.first_items(max_regions).flat_map(region => {
    List.filled_by(max_power, index => Term { values: tail(binned, region, index + 1) })
  })
}

fn tail(binned: [Bin], region: Region, power: Int) -> List<F64> {
  center = (binned[region.start].position + binned[region.end - 1].position) / 2.0
  binned.map(bin => if bin.kind is :solvent { 0.0 } else { (bin.position - center).powi(-power) })
}

// Returns the fitted tails at each bin. Between the solvent and the nearest quiet bins, nothing
// holds the powers in check, so a straight line takes their place.
pub fn heights(binned: [Bin], fitted: [Term], coefficients: [F64]) -> List<F64> {
  var sums = least_squares.mix(fitted.map(term => term.values), coefficients, binned.size)
  for gap in spectrum.runs(binned, bin => bin.kind is not :quiet) {
    if binned[gap.start..gap.end].any(bin => bin.kind is :solvent) {
      sums[gap.start..gap.end].copy_from(signal.bridge(sums, gap))
    }
  }

  sums
}
