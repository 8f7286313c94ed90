// A coarse version of the spectrum that says where its quiet parts are. A baseline has no fine
// detail, so fitting it here is as good as fitting every point, and far quicker.

import ./least_squares { Column }
import ./sharp { SharpLines }
import ./signal { significance }
import ./spectrum { Masked, Point, Region, max_coupling_hertz }
import ./spline { Term }

pub type Kind = quiet | peak | solvent

pub data Bin {
  // From 0 at the first point to 1 just past the last.
  position: F64,
  // The standard deviation of its points' positions.
  spread: F64 = 0.0,
  mean: Point,
  kind: Kind,
}

const max_bins = 2048

// Fewer quiet bins than this between two peaks say more about the peaks than about the baseline.
const min_quiet_run = 3

// The widths in bins at which misfit is looked for. A weak, broad peak only shows at the larger.
const misfit_widths = [1, 4, 16]

// A peak that the fit missed makes it ripple elsewhere too. Those ripples are under this share of
// the worst misfit, and go away once the peak is left out.
const ripple_share = 0.4

// Everything is quiet at first, apart from the solvent and the sharp lines.
pub fn divide(masked: Masked, lines: SharpLines) -> List<Bin> {
  proved require lines.are_within(masked.points.size)

  claim if result.any(bin => bin.kind is :quiet) { masked.is_solvent.has(false) }

  size = masked.points.size
  count = min(size, max_bins)
  margin = 2 * lines.width + size / max_bins
  sharp_regions = lines.features.map(feature => feature.region.widened(margin, size))
  is_peak = spectrum.mark(
    spectrum.join_close(sharp_regions, masked.points_in(max_coupling_hertz / 2.0)),
    size,
  )

  var bins = List.filled_by(count, index => {
    start = index * size / count
    end = (index + 1) * size / count
    prove masked.is_solvent[start..end][0] or masked.is_solvent.has(false)
    Bin {
      position: F64(start + end - 1) / 2.0 / F64(size),
      spread: ((F64(end - start).powi(2) - 1.0) / 12.0).sqrt() / F64(size),
      mean: mean(masked.points[start..end]),
      kind: kind_of(masked.is_solvent[start..end].has(true), is_peak[start..end].has(true)),
    }
  })

  drop_short_quiet_runs(edit bins)
  bins
}

table kind_of(has_solvent: Bool, has_peak: Bool) -> Kind {
  true  | _     => :solvent
  false | true  => :peak
  false | false => :quiet
}

fn mean(points: [Point]) -> Point {
  count = F64(points.size)
  Point {
    real: points.sum(point => point.real) / count,
    imag: points.sum(point => point.imag) / count,
  }
}

fn drop_short_quiet_runs(edit bins: [Bin]) {
  claim every at, bin in bins { bin.kind is not :quiet or (old bins)[at].kind is :quiet }

  for run in spectrum.runs(bins, bin => bin.kind is :quiet) {
    if run.size() < min_quiet_run { mark_peak(edit bins[run.start..run.end]) }
  }
}

fn mark_peak(edit bins: [Bin]) {
  for edit bin in bins {
    if bin.kind is :quiet { bin.kind = :peak }
  }
}

// Returns the bins with a mix of the terms taken off their real parts.
pub fn without(binned: [Bin], terms: [Term], coefficients: [F64]) -> List<Bin> {
  proved require coefficients.size == terms.size,
    every term in terms { term.values.size == binned.size }

  claim result.size == binned.size and every at, bin in result { bin.kind == binned[at].kind }

  mixed =
    least_squares.mix(terms.map(term => Column { values: term.values }), coefficients, binned.size)
  var bare = copy binned
  for at in 0..bare.size { bare[at].mean.real -= mixed[at] }
  bare
}

// Marks the quiet parts that a fit missed worst as peaks, and returns whether there were any.
// `misfits` has an item for each bin, and any that's under `floor` is let be.
pub fn mark_misfits(edit bins: [Bin], misfits: [F64], floor: F64) -> Bool {
  proved require misfits.size == bins.size

  quiet_runs = spectrum.runs(bins, bin => bin.kind is :quiet)
  var found = List<Region>()
  for width in misfit_widths {
    found.append(find_misfits(quiet_runs, misfits, width, floor))
  }

  for region in found { mark_peak(edit bins[region.start..region.end]) }
  drop_short_quiet_runs(edit bins)
  not found.is_empty()
}

fn find_misfits(quiet_runs: [Region], misfits: [F64], width: Int, floor: F64) -> List<Region> {
  proved require width >= 1, every run in quiet_runs { run.is_within(misfits.size) }

  claim every region in result { region.is_within(misfits.size) }

  runs = quiet_runs.filter(run => run.size() >= width)
  means = runs.map(run => signal.moving_means(misfits[run.start..run.end], width))
  sizes = means.flat_map(row => row.map(value => value.abs()))
  worst = sizes.max() else return []
  noise = signal.noise(sizes) else return []
  threshold = max(max(significance * noise, ripple_share * worst), floor)

  var found = List<Region>()
  for index, run in runs {
    for high in spectrum.runs(means[index], value => value.abs() > threshold) {
      region = Region { start: run.start + high.start, end: run.start + high.end + width - 1 }
      found.push(region.widened(high.size(), misfits.size))
    }
  }

  found
}
