// Gathers peaks into groups, and integrates each group over a range of its own.

import ./peaks { Peak }
import ./spectrum { Masked, Region, max_coupling_hertz, max_size }

// A multiplet, or several that overlap.
pub data Group {
  // The points that were integrated.
  range: Region,
  // A fractional index of a point. It's the mean of the points from the group's first summit to its
  // last, each weighed by the size of its real part, so it can be off the whole range's center of
  // mass. A mark with no peak weighs its whole range, and a joined group keeps its parent's center.
  center: F64,
  // The sum of the real parts in the range.
  area: F64,
  // Whether the range stops at a solvent region. If so, part of the area may be hidden there.
  touches_solvent: Bool,
}

// A range reaches this many line widths beyond its outer peaks, which takes in 98% of a Lorentzian
// line. Since it follows the width, sharp and less sharp lines lose the same share.
const margin_widths = 16

// Beyond this reach, errors in the baseline cost more than the tails add, so a broad peak's range
// stops here, or at `min_margin_widths` if that's further.
const long_margin_hertz = 60.0
const min_margin_widths = 8

// A peak that's under this share of the peaks on both sides of it, as a satellite is, doesn't join
// those into one group.
const min_link_share = 0.02

// The peaks of one group, and how far beyond them it would like to be integrated.
data Cluster { span: Region, margin: Int }

// Whether the clusters are in order, with their spans inside the stretch.
spec fn lie_in(clusters: [Cluster], stretch: Region) -> Bool {
  every index, cluster in clusters {
    stretch.start <= cluster.span.start < cluster.span.end <= stretch.end
      and 0 <= cluster.margin <= margin_widths * max_size
      and (index == 0 or clusters[index - 1].span.end <= cluster.span.start)
  }
}

pub fn areas(groups: [Group]) -> List<F64> {
  claim result.size == groups.size
    and every at, group in groups { identical(result[at], group.area) }

  groups.map(group => group.area)
}

// Whether each group's range ends before any later one starts.
pub spec fn are_apart(groups: [Group]) -> Bool {
  every index, group in groups {
    every earlier in 0..index { groups[earlier].range.end <= group.range.start }
  }
}

pub spec fn Group.is_integral_of(self, masked: Masked) -> Bool {
  masked.is_clear(@range) and identical(@area, masked.area(@range))
}

// Whether each group holds a peak, and each peak is in a group.
pub spec fn account_for(groups: [Group], picked: [Peak]) -> Bool {
  every group in groups {
    any peak in picked { group.range.holds(peak.summit) }
  } and every peak in picked { is_integrated(peak, groups) }
}

spec fn is_integrated(peak: Peak, groups: [Group]) -> Bool {
  any group in groups { group.range.holds(peak.summit) }
}

pub fn find(masked: Masked, line_width: Size) -> List<Group> {
  claim are_apart(result)
  claim every group in result { group.is_integral_of(masked) }
  claim account_for(result, peaks.find(masked, line_width))

  around(masked, peaks.find(masked, line_width))
}

// Returns the groups of peaks that have already been picked.
pub fn around(masked: Masked, picked: [Peak]) -> List<Group> {
  proved require peaks.are_in_order(picked, max_size),
    every peak in picked { spectrum.covers(masked.stretches(), peak.summit) }

  claim are_apart(result)
  claim every group in result { group.is_integral_of(masked) }
  claim account_for(result, picked)

  var found = List<Group>()
  stretches = masked.stretches()
  for number, stretch in stretches {
    spec done = if number == 0 { 0 } else { stretches[number - 1].end }

    invariant every group in found { group.is_integral_of(masked) and group.range.end <= done }
    invariant every peak in picked {
      if peak.summit < done { is_integrated(peak, found) }
    }

    found.append(find_in(masked, stretch, peaks.inside(picked, stretch)))
  }

  found
}

// Returns the groups of one stretch, given the peaks that are in it.
fn find_in(masked: Masked, stretch: Region, picked: [Peak]) -> List<Group> {
  proved require masked.is_clear(stretch)
  proved require peaks.are_in_order(picked, max_size),
    every peak in picked { stretch.holds(peak.summit) }

  claim are_groups_of(result, masked, stretch, picked)

  clusters = gather(masked, picked)
  ranges = share_stretch(masked.reals, stretch, clusters)
  var found = List<Group>(), taken = stretch.start
  for index, range in ranges {
    invariant taken == if index == 0 { stretch.start } else { ranges[index - 1].end }
    invariant are_groups_of(found, masked, Region { start: stretch.start, end: taken }, picked)

    found.append(leftovers(masked, Region { start: taken, end: range.start }, picked))
    found.push(Group.new(masked, range, clusters[index].span))
    taken = range.end
  }

  found + leftovers(masked, Region { start: taken, end: stretch.end }, picked)
}

// Whether the groups are apart and inside the region, each holds a peak, and they hold all of the
// region's peaks.
spec fn are_groups_of(groups: [Group], masked: Masked, region: Region, picked: [Peak]) -> Bool {
  are_apart(groups)
    and every group in groups {
      group.is_integral_of(masked)
        and region.start <= group.range.start
        and group.range.end <= region.end
        and any peak in picked { group.range.holds(peak.summit) }
    }
    and every peak in picked {
      if region.holds(peak.summit) { is_integrated(peak, groups) }
    }
}

// Returns a group for the gap between two clusters' ranges, if any weak links lie there. They may
// be satellites, but may as well be broad multiplets of several hydrogens.
fn leftovers(masked: Masked, gap: Region, picked: [Peak]) -> List<Group> {
  proved require gap.start == gap.end or masked.is_clear(gap), peaks.are_in_order(picked, max_size)

  claim are_groups_of(result, masked, gap, picked)

  links = peaks.inside(picked, gap)
  if links.is_empty() { [] } else { [Group.new(masked, gap, span_of(links))] }
}

// Returns the group of exactly this range, whether or not any peak is in it.
pub fn Group.over(masked: Masked, range: Region, picked: [Peak]) -> Group {
  proved require masked.is_clear(range), peaks.are_in_order(picked, max_size)

  claim result.range == range and result.is_integral_of(masked)

  held = peaks.inside(picked, range)
  Group.new(masked, range, if held.is_empty() { range } else { span_of(held) })
}

// Returns the group with a range that takes in its own, and with the same center.
pub fn Group.grown_to(self, range: Region, masked: Masked) -> Group {
  proved require masked.is_clear(range)

  if range == @range { self } else { Group { ..Group.new(masked, range, range), center: @center } }
}

// `span` runs from the group's first summit to its last.
fn Group.new(masked: Masked, range: Region, span: Region) -> Group {
  proved require masked.is_clear(range), span.is_within(masked.reals.size)

  claim result.range == range and result.is_integral_of(masked)

  Group {
    range,
    center: center_of(masked.reals, span),
    area: masked.area(range),
    touches_solvent: masked.is_solvent.get(range.start - 1) == true
      or masked.is_solvent.get(range.end) == true,
  }
}

fn gather(masked: Masked, found: [Peak]) -> List<Cluster> {
  proved require peaks.are_in_order(found, max_size)

  claim if found.is_empty() { result.is_empty() } else { lie_in(result, span_of(found)) }
  claim every cluster in result {
    any peak in found { cluster.span.start == peak.summit }
  }

  reach = masked.points_in(max_coupling_hertz)
  var strong = List<Peak>()
  linked = chains(found, reach)
  for index, chain in linked {
    spec done = if index == 0 { 0 } else { linked[index - 1].end }

    invariant every peak in strong {
      done > 0 and found[0].summit <= peak.summit <= found[done - 1].summit and peak.is_among(found)
    }

    strong.append(without_weak_links(found[chain.start..chain.end]))
  }

  long_margin = masked.points_in(long_margin_hertz)
  chains(strong, reach).map(chain => Cluster.new(strong[chain.start..chain.end], long_margin))
}

// Splits the peaks wherever two summits are out of reach, and the valley between them is under half
// height. Each part is returned as a range of indexes in `found`.
fn chains(found: [Peak], reach: Size) -> List<Region> {
  proved require peaks.are_in_order(found, max_size)

  claim spectrum.are_in_order(result) and every chain in result {
    chain.is_within(found.size)
      and (chain.start == 0 or found[chain.start - 1].summit < found[chain.start].summit)
  }

  var parts = List<Region>(), start = 0, chain_end = 0
  for index, peak in found {
    invariant start == 0 or (0 < start < index and found[start - 1].summit < found[start].summit)

    is_far = index > 0 and peak.summit - found[index - 1].summit > reach
    if is_far and chain_end <= peak.core.start {
      parts.push(Region { start, end: index })
      start = index
    }

    chain_end = max(chain_end, peak.core.end)
  }

  if start < found.size { parts.push(Region { start, end: found.size }) }
  parts
}

// Returns the points from the first summit to the last.
fn span_of(chain: [Peak]) -> Region {
  proved require chain.size > 0, peaks.are_in_order(chain, max_size)

  Region { start: chain[0].summit, end: chain[chain.size - 1].summit + 1 }
}

fn without_weak_links(chain: [Peak]) -> List<Peak> {
  proved require peaks.are_in_order(chain, max_size)

  claim peaks.are_in_order(result, max_size)
  claim every peak in result { peak.is_among(chain) }
  claim every peak in result {
    chain.size > 0 and chain[0].summit <= peak.summit <= chain[chain.size - 1].summit
  }

  var tallest_after = List.filled(chain.size, 0.0)
  for at in reverse 1..chain.size {
    tallest_after[at - 1] = max(tallest_after[at], chain[at].height)
  }

  var kept = List<Peak>(), tallest_before = 0.0
  for at, peak in chain {
    if peak.height >= min_link_share * min(tallest_before, tallest_after[at]) { kept.push(peak) }
    tallest_before = max(tallest_before, peak.height)
  }

  kept
}

// The line width is that of the peak with the most area.
fn Cluster.new(chain: [Peak], long_margin: Int) -> Cluster {
  proved require chain.size > 0, peaks.are_in_order(chain, max_size)

  claim result.span == span_of(chain) and 0 <= result.margin <= margin_widths * max_size

  main = chain.max_by(peak => peak.height * F64(peak.core.size())) else panic("a chain has a peak")
  width = main.core.size()
  Cluster {
    span: span_of(chain),
    margin: min(margin_widths * width, max(long_margin, min_margin_widths * width)),
  }
}

// Gives each cluster its span and its margins. Where two margins meet, the cut is at the lowest
// point that both want.
fn share_stretch(reals: [F64], stretch: Region, clusters: [Cluster]) -> List<Region> {
  proved require stretch.is_within(reals.size), lie_in(clusters, stretch)

  claim spectrum.are_in_order(result)
  claim result.size == clusters.size and every index, range in result {
    range.start <= clusters[index].span.start
      and clusters[index].span.end <= range.end <= stretch.end
      and range.start >= if index == 0 { stretch.start } else { result[index - 1].end }
  }

  var ranges = List<Region>(), taken = stretch.start
  for index, cluster in clusters {
    start = max(cluster.span.start - cluster.margin, taken)
    var end = min(cluster.span.end + cluster.margin, stretch.end)
    if clusters.get(index + 1) is some(next) {
      contested = max(next.span.start - next.margin, cluster.span.end)
      end = min(end, next.span.start)
      if contested < end and reals[contested..end].find_min_by(real => real) is some(lowest) {
        end = contested + lowest
      }
    }

    ranges.push(Region { start, end })
    taken = end
  }

  ranges
}

fn center_of(reals: [F64], span: Region) -> F64 {
  proved require span.is_within(reals.size)

  var mass = 0.0, moment = 0.0
  for at, real in reals[span.start..span.end] {
    mass += real.abs()
    moment += real.abs() * F64(at)
  }

  // Summits are found in a smoothed spectrum, so the points themselves may all be zero.
  F64(span.start) + if mass > 0.0 { moment / mass } else { F64(span.size() - 1) / 2.0 }
}
