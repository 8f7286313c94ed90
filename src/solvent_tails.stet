// A strong solvent line reaches far beyond its region, and its phase needn't be the sample's. Seen
// from outside, any such line is a sum of powers of 1 / distance, so its tails can be fitted with
// no look at the region itself.
//
// This module decides which tails are believed, in two steps. `candidates` chooses each region's
// powers by the evidence for its line, and `fit` keeps those that have enough evidence of their
// own. Evidence is how much a tail lowers the squared misfit, in variances of the noise.

import ./bins { Bin }
import ./signal
import ./solvent_lines
import ./spectrum { Masked, Problem }
import ./spline { Term }
import ./valleys { Valleys }

// One power of 1 / distance, from the position of a line in a solvent region.
pub data Tail { center: F64, power: Size }

// The tails that are believed, each with its coefficient.
pub type Fitted { tails: List<Tail>, coefficients: List<F64> }
  claim @coefficients.size == @tails.size

// A line that's hardly seen only has these powers, which are its dispersion and its absorption.
// More could take the shape of the product's own tails, and would hide the product's phase.
const min_power = 2

// One with this much evidence for those two has a third, as it may be off center.
const clear_evidence = 500.0

// One with this much is strong. It has all the powers, from where it's found to lie.
const strong_evidence = 2000.0
const max_power = 5

// A tail with no more than this may only fit the noise, or the product, and would take some of that
// with it.
const min_evidence = 9.0

// Only this many of the widest regions get tails of their own, since each one slows the fit. The
// baseline's curve follows the others as well as it can.
const max_regions = 8

// Between the solvent and the nearest bin that's clear of it, nothing holds a tail in check. So
// it's followed until it has grown this many times over, and is level from there on.
const max_growth = 10.0

// Fits the tails that there's evidence for. The bins have to be in phase.
pub fn fit(masked: Masked, binned: [Bin], line_width: Size) -> Fitted fails Problem {
  claim if fails { fails :no_quiet_parts }

  var tails = candidates(masked, binned, line_width)
  if tails.is_empty() { return Fitted { tails, coefficients: [] } }

  var terms = terms_of(tails, binned)
  under = Valleys.learned(masked, binned, line_width, terms)
  for index, evidence in reverse under.fit(terms).evidence {
    if evidence <= min_evidence { _ = (tails.remove(index), terms.remove(index)) }
  }

  Fitted { tails, coefficients: under.fit(terms).coefficients }
}

// Returns the tails that the solvent may have. The bins have to be roughly in phase.
pub fn candidates(masked: Masked, binned: [Bin], line_width: Size) -> List<Tail> {
  size = F64(masked.points.size)
  regions = masked.solvent_runs().sorted_by(run => -run.size())
  spans = regions.first_items(max_regions)
    .map(region => { (F64(region.start) / size, F64(region.end - 1) / size) })

  if spans.is_empty() { return [] }
  lines = spans.map(((first, last)) => solvent_lines.find(binned, first, last))
  trial = lines.flat_map(centers => tails_of(centers, min_power))
  estimate = Valleys.new(masked, binned, line_width).fit(terms_of(trial, binned))

  var tails = List<Tail>()
  for index, (first, last) in spans {
    var evidence = 0.0
    for at, tail in trial {
      if lines[index].has(tail.center) { evidence += estimate.evidence[at] }
    }

    middle = (first + last) / 2.0
    tails.append(
      if evidence > strong_evidence {
        tails_of(lines[index], max_power)
      } else {
        tails_of([middle], if evidence > clear_evidence { min_power + 1 } else { min_power })
      }
    )
  }

  tails
}

fn tails_of(centers: [F64], powers: Size) -> List<Tail> {
  centers.flat_map(center => List.filled_by(powers, index => Tail { center, power: index + 1 }))
}

pub fn terms_of(tails: [Tail], binned: [Bin]) -> List<Term> { tails.map(tail => tail.term(binned)) }

// A bin holds the mean of its points, and a strong tail bends enough for that to differ from its
// height in the middle. The mean of two points with the bin's own spread allows for that.
pub fn Tail.term(self, binned: [Bin]) -> Term {
  Term {
    values: binned.map(bin => {
      if bin.kind is :solvent { return 0.0 }
      offset = bin.position - @center
      ((offset - bin.spread).powi(-@power) + (offset + bin.spread).powi(-@power)) / 2.0
    }),
  }
}

// Returns the bins with the tails taken off their real parts.
pub fn Fitted.removed_from(self, binned: [Bin]) -> List<Bin> {
  bins.without(binned, terms_of(@tails, binned), @coefficients)
}

// Returns the sum of the tails at each point, with a straight line across the solvent.
pub fn Fitted.heights(self, masked: Masked, binned: [Bin]) -> List<F64> {
  proved require masked.is_solvent.has(false)

  claim result.size == masked.points.size

  var sums = List.filled(masked.points.size, 0.0)
  for index, tail in @tails {
    left = tail.trusted_distance(binned, -1.0)
    right = tail.trusted_distance(binned, 1.0)
    for at in 0..sums.size {
      if masked.is_solvent[at] { continue }
      offset = F64(at) / F64(sums.size) - tail.center
      held = if offset < 0.0 { min(offset, -left) } else { max(offset, right) }
      sums[at] += @coefficients[index] * held.powi(-tail.power)
    }
  }

  for run in masked.solvent_runs() { sums[run.start..run.end].copy_from(signal.bridge(sums, run)) }
  sums
}

// Returns how near to its center the tail is followed, on the side that `sign` points to. With
// only solvent on that side, that's infinitely far, so the tail is zero there.
fn Tail.trusted_distance(self, binned: [Bin], sign: F64) -> F64 {
  var nearest = F64.infinity()
  for bin in binned {
    distance = sign * (bin.position - @center)
    if bin.kind is not :solvent and distance > 0.0 { nearest = min(nearest, distance) }
  }

  nearest / max_growth.pow(1.0 / F64(@power))
}
