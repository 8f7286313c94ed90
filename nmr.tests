import ./src/marks { Fault, mark }
import ./src/synthetic { Multiplet, Sample, hertz_per_point }

fn magnitude(point: Point) -> F64 { point.real.hypot(point.imag) }

test "phasing stands the peaks up, and keeps every magnitude" {
  raw = Sample { zero_order: 140.0, first_order: -70.0 }.points()
  var points = copy raw
  _ = correct_phase(edit points, [Region { start: 100, end: 200 }], hertz_per_point)

  expect points[3200].real > 0.99 * magnitude(points[3200])
  for at, point in points {
    expect (magnitude(point) - magnitude(raw[at])).abs() <= 1e-15 * magnitude(raw[at])
  }
}

test "lines that have no imaginary part are stood upright too" {
  angle = each(0.0, 40.0, 90.0, 180.0).to_radians()
  var points = Sample { noise: each(0.0, 1e-4), wander: each(0.0, 0.1) }.points()
  for edit point in points { point = phase.rotate(Point { ..point, imag: 0.0 }, angle) }

  _ = correct_phase(edit points, [], hertz_per_point)
  for at in [893, 2501, 3200] { expect points[at].real > 0.999 * magnitude(points[at]) }
}

test "a spectrum with no peaks is left as it was" {
  raw = Sample { multiplets: [], wander: 0.1 }.points()[..each(0, 1, 30, 4096)]
  var points = copy raw
  expect correct_phase(edit points, [], hertz_per_point) fails :no_peaks
  expect points == raw
}

test "the baseline is subtracted from the real part alone" {
  raw = Sample { wander: 0.1 }.points()
  var points = copy raw
  correct_baseline(edit points, [], hertz_per_point)

  for at, flat in Sample { wander: 0.0 }.points() {
    expect (points[at].real - flat.real).abs() < 1e-4
    expect points[at].imag == raw[at].imag
  }
}

// The offset, the slope and the bow are each up to some 60% of a singlet's height.
test "a smooth baseline is taken off and the peaks are left, wherever the solvent is" (
  offset: i8,
  slope: i8,
  bow: i8,
  solvent_start: u8,
  solvent_size: u8,
  seed: u64,
) {
  flat = Sample { seed }.points()
  var points = Sample { seed, wander: 0.05 }.points()
  for at in 0..points.size {
    position = F64(at) / F64(points.size)
    points[at].real += (F64(offset) + F64(slope) * position + F64(bow) * position * position)
      / 1000.0
  }

  // This lies between the first two multiplets.
  start = 1100 + 4 * Int(solvent_start)
  correct_baseline(edit points, [Region { start, end: start + Int(solvent_size) }], hertz_per_point)
  for at, point in points { expect (point.real - flat[at].real).abs() < 2e-4 }
}

test "an area is the sum of the real parts in its range" {
  points = Sample {}.points()
  found = integrate(points, [], hertz_per_point)
  expect found.size == 3
  for group in found {
    sum = points[group.range.start..group.range.end].sum(point => point.real)
    expect group.area.is_near(sum, 1e-12)
  }
}

fn lopsided() -> Sample {
  Sample { zero_order: -115.0, first_order: 65.0, wander: 0.1 }
}

test "a raw spectrum is corrected, integrated and counted" {
  var points = lopsided().points()
  analysis = analyze(edit points, [], hertz_per_point, each(none, 8))
  expect analysis.hydrogens?.counts == [2, 3, 3]
  expect lopsided().phase_error(analysis.phase) < 0.2
  for at, ideal in Sample { noise: 0.0 }.points() {
    expect (points[at].real - ideal.real).abs() < 1e-3
  }
}

test "the axis may run either way, and the units may be of any size" {
  scale = each(1e-300, 1e199)
  var points = lopsided().points().reversed()
  for edit point in points {
    point = Point { real: point.real * scale, imag: point.imag * scale }
  }

  expect analyze(edit points, [], hertz_per_point, none).hydrogens?.counts == [3, 3, 2]
}

test "low multiplets between two tall singlets are counted" {
  quartet = Multiplet { center: 900.0, hydrogens: 2.0, lines: 4 }

  // Centered on a point, each would have neighbors at exactly half height, so noise would decide
  // its width and its range.
  singlets = [2000.25, 2280.25].map(center => Multiplet { center, hydrogens: 9.0, width: 2.0 })
  quintets = [2060.0, 2140.0, 2220.0].map(center => {
    Multiplet { center, hydrogens: 1.0, lines: 5, width: 6.0 }
  })

  sample = Sample { ..lopsided(), multiplets: singlets + quintets + [quartet] }

  var wandering = sample.points(), flat = Sample { ..sample, wander: 0.0 }.points()
  expect analyze(edit flat, [], hertz_per_point, 23).hydrogens?.counts == [2, 9, 3, 9]

  // This baseline takes too much of such broad peaks for them to get a count, but they're reported.
  [_, _, low, _] = analyze(edit wandering, [], hertz_per_point, 23).groups else panic("not four")
  expect low.range.start < 2060 and 2220 < low.range.end
}

test "a total that doesn't fit gets the groups, but no counts" {
  var points = lopsided().points()
  analysis = analyze(edit points, [], hertz_per_point, 7)
  expect analysis.groups.size == 3 and analysis.hydrogens is none
}

test "more than 60 hydrogens need a total, but are corrected and integrated without one" {
  var sample = lopsided()
  for at, count in [1.0, 30.0, 32.0] { sample.multiplets[at].hydrogens = count }
  var told = sample.points(), untold = sample.points()

  expected = analyze(edit told, [], hertz_per_point, 63)
  expect expected.hydrogens?.counts == [1, 30, 32]
  expect analyze(edit untold, [], hertz_per_point, none) == Analysis { ..expected, hydrogens: none }
  expect untold == told
}

test "with no total, an exact ratio can lose to a smaller one" {
  expect propose_hydrogens([6.0, 13.0], none)?.counts == [1, 2]
  expect propose_hydrogens([6.0, 13.0], 19)?.counts == [6, 13]
}

test "a total under 1 is refused" {
  var points = lopsided().points()
  expect analyze(edit points, [], hertz_per_point, each(0, -8)) fails :bad_total
  expect points == lopsided().points()
}

test "a point that phasing takes beyond 1e200 is refused, and the spectrum is left as it was" {
  var raw =
    Sample { multiplets: [Multiplet { center: 2500.0, hydrogens: 1.0 }], zero_order: 45.0 }.points()
  scale = 1.1e200 / magnitude(raw[2500])
  for edit point in raw {
    point = Point { real: point.real * scale, imag: point.imag * scale }
  }

  var points = copy raw
  expect analyze(edit points, [], hertz_per_point, 8) fails :bad_point(2500)
  expect analyze_marked(edit points, [], hertz_per_point, 8, []) fails Problem.bad_point(2500)
  expect points == raw
  expect correct_phase(edit points, [], hertz_per_point) succeeds
}

test "nothing in the solvent changes anything outside it" {
  solvent = [Region { start: 2530, end: 2600 }]
  var plain = lopsided().points(), spoiled = lopsided().points()
  junk = each(0.0, 1e6, F64.max_value(), F64.nan())
  for at in 2530..2600 { spoiled[at] = Point { real: junk, imag: -junk / F64(at) } }

  expected = analyze(edit plain, solvent, hertz_per_point, 8)
  expect analyze(edit spoiled, solvent, hertz_per_point, 8) == expected
  expect spoiled[..2530] == plain[..2530] and spoiled[2600..] == plain[2600..]
}

type Scrap = List<(u8, i8, u8)> where it.size <= 6
type Blanks = List<(u8, u8)> where it.size <= 3

table Spacing | hertz: F64 {
  tiny        | 1e-300
  fine        | 0.1
  usual       | 1.0
  coarse      | 30.0
  huge        | 1e300
}

// Each line is a place, a signed height and a width.
fn odd_spectrum(size: Size, lines: Scrap) -> List<Point> {
  List.filled_by(size, at => {
    var point = Point.zero()
    for (place, height, width) in lines {
      offset = (F64(at) - F64(place)) / (0.1 + F64(width) / 16.0)
      point.real += F64(height) / (1.0 + offset * offset)
      point.imag += F64(height) * offset / (1.0 + offset * offset)
    }

    point
  })
}

test "an odd spectrum gives finite answers, or is left alone" (
  missing: u8,
  lines: Scrap,
  blanks: Blanks,
  spacing: Spacing,
) {
  size = 255 - Int(missing)
  raw = odd_spectrum(size, lines)
  solvent = blanks.map(((start, length)) => {
    Region { start: min(Int(start), size), end: min(Int(start) + Int(length) / 4, size) }
  })

  var points = copy raw
  analysis = analyze(edit points, solvent, spacing.hertz, none) catch problem {
    expect problem is :no_peaks | :no_quiet_parts
    expect points == raw
    return
  }

  expect points.all(point => point.real.is_finite() and point.imag.is_finite())
  var uses = spectrum.mark(solvent, size).map(is_solvent => Int(is_solvent))
  for group in analysis.groups {
    expect group.area.is_finite() and F64(group.range.start) <= group.center <= F64(group.range.end)
    for at in group.range.start..group.range.end { uses[at] += 1 }
  }

  expect uses.all(count => count <= 1)
}

// A corrected spectrum of 3,000 points, which are all zero but for these real parts.
fn zero_but(reals: [(Int, F64)]) -> List<Point> {
  var points = List.filled(3000, Point.zero())
  for (at, real) in reals { points[at].real = real }
  points
}

fn spikes(middle: F64 = 144.75) -> List<Point> {
  zero_but([(500, 8.0), (1500, middle), (2500, 216.0)])
}

test "a reference sets the scale, and allows 0.2 hydrogens and more than 60" {
  found = integrate_marked(spikes(), [], 1.0, none, [mark(480, 520, :reference(2))])
  expect found.groups.map(it => it.mark) == [0, none, none]
  expect found.hydrogens == Counts { counts: [2, 36, 54], area_per_hydrogen: 4.0 }
  expect found.scale?.area_per_hydrogen == 4.0
}

test "a group that misses the 0.2 is named" {
  found = integrate_marked(spikes(145.0), [], 1.0, none, [mark(480, 520, :reference(2))])
  readings = found.scale?.readings else panic("there's a scale")
  expect found.hydrogens is none
  expect readings.map(it => (it.hydrogens, it.misses))
    == [(2.0, false), (36.25, true), (54.0, false)]
}

test "a reference with no area gives the groups, but no scale or counts" {
  found = integrate_marked(spikes(), [], 1.0, each(none, 92), [mark(100, 120, :reference(2))])
  expect found.groups.map(it => it.group.area) == [0.0, 8.0, 144.75, 216.0]
  expect found.scale is none and found.hydrogens is none
}

test "an aside over every point leaves nothing to share a total" {
  found = integrate_marked(spikes(), [], 1.0, 5, [mark(0, 3000, :aside(none))])
  expect found.groups.size == 1 and found.scale is none and found.hydrogens is none
}

test "a tall aside hides no group" {
  tall = each(6000.0, 40_000.0)
  points = zero_but([(500, 1.0), (1000, 2.0), (1500, 3.0), (2500, tall)])
  found = integrate_marked(points, [], 1.0, none, [mark(2400, 2600, :aside(none))])
  expect found.groups.map(it => it.group.area) == [1.0, 2.0, 3.0, tall]
  expect found.hydrogens?.counts == [1, 2, 3, none]
}

test "a tall aside hides no group that comes after it" {
  tall = each(6000.0, 40_000.0)
  points = zero_but([(500, tall), (1500, 1.0), (2000, 2.0), (2500, 3.0)])
  found = integrate_marked(points, [], 1.0, none, [mark(400, 600, :aside(none))])
  expect found.groups.map(it => it.group.area) == [tall, 1.0, 2.0, 3.0]
  expect found.hydrogens?.counts == [none, 1, 2, 3]
}

test "a faint line after a taller one is only left out if it's near that one" {
  near = zero_but([(1000, 200.0), (1100, 1.5), (2500, 30_000.0)])
  expect groups.areas(integrate(near, [], 1.0)) == [200.0, 30_000.0]

  clear = zero_but([(1000, 200.0), (1200, 1.5), (2500, 30_000.0)])
  expect groups.areas(integrate(clear, [], 1.0)) == [200.0, 1.5, 30_000.0]
}

// Returns a group's first point, its last point and its area.
fn row(group: Group) -> (Int, Int, F64) { (group.range.start, group.range.end - 1, group.area) }

fn rows(found: Integration) -> List<(Int, Int, F64)> { found.groups.map(it => row(it.group)) }

fn integrated(reals: [(Int, F64)]) -> List<(Int, Int, F64)> {
  integrate(zero_but(reals), [], 1.0).map(group => row(group))
}

test "nothing under 1/200,000 of the tallest line is picked" {
  expect integrated([(500, 1.0), (2500, 150_000.0)]) == [(484, 516, 1.0), (2484, 2516, 150_000.0)]
  expect integrated([(500, 1.0), (2500, 250_000.0)]) == [(2484, 2516, 250_000.0)]
}

test "a faint line that's over 1% of its neighbor is picked" {
  expect integrated([(1000, 200.0), (1100, 2.5), (2500, 30_000.0)])
    == [(984, 1016, 200.0), (1084, 1116, 2.5), (2484, 2516, 30_000.0)]
}

test "an inverted peak is in a mark's area, but has no part in its center" {
  points = zero_but([(1000, 4.0), (1100, -1.0)])
  found = integrate_marked(points, [], 1.0, none, [mark(900, 1200)])
  expect rows(found) == [(900, 1199, 3.0)] and found.groups[0].group.center == 1000.0
}

const blanked = [Region { start: 1000, end: 1100 }]

test "a mark may touch the solvent" {
  group = integrate_marked(spikes(), blanked, 1.0, none, [mark(990, 1000)]).groups[1].group
  expect group.range == Region { start: 990, end: 1000 } and group.touches_solvent
}

test "each call refuses bad marks, and leaves the spectrum as it was" {
  (marked, index, fault): (List<Mark>, Int, Fault) = each(
    ([mark(990, 1001)], 0, :holds_solvent),
    ([mark(480, 520), mark(519, 531)], 1, :overlaps),
    ([mark(2990, 3001)], 0, :leaves_spectrum),
    ([mark(480, 480)], 0, :empty),
    ([mark(480, 520, :reference(2)), mark(2480, 2520, :reference(54))], 1, :second_reference),
    ([mark(480, 520, :reference(0))], 0, :bad_hydrogens),
    ([mark(480, 520, :aside(0))], 0, :bad_hydrogens),
  )

  expect integrate_marked(spikes(), blanked, 1.0, none, marked) fails BadMark { mark: index, fault }
  expect integrate_joined(spikes(), blanked, 1.0, none, marked) fails BadMark { mark: index, fault }
  var points = spikes()
  expect analyze_marked(edit points, blanked, 1.0, none, marked) fails BadMark {
    mark: index,
    fault,
  }

  expect points == spikes()
}

test "a marked step refuses a bad total or spacing too" {
  expect integrate_marked(spikes(), [], 1.0, 0, []) fails Problem.bad_total
  expect integrate_marked(spikes(), [], 0.0, 1, []) fails Problem.bad_spacing
  expect integrate_joined(spikes(), [], 1.0, 0, []) fails Problem.bad_total
  expect integrate_joined(spikes(), [], 0.0, 1, []) fails Problem.bad_spacing
}

test "a bad mark is named even if there's no peak to phase" {
  var points = List.filled(100, Point.zero())
  expect analyze_marked(edit points, [], 1.0, none, [mark(5, 5)]) fails BadMark {
    fault: :empty,
    ..,
  }

  expect analyze_marked(edit points, [], 1.0, none, [mark(5, 6)]) fails Problem.no_peaks
}

test "with no marks, the groups and the counts are those of a plain analysis" {
  total: Int? = each(none, 7, 8)
  var plain = lopsided().points(), points = lopsided().points()
  expected = analyze(edit plain, [], hertz_per_point, total)
  found = analyze_marked(edit points, [], hertz_per_point, total, []).integration
  expect found.groups == expected.groups.map(group => MarkedGroup { group, mark: none })
  expect found.hydrogens.map(it => it.counts.filter_map(n => n)) == expected.hydrogens?.counts
}

test "an impurity that's set aside lets the rest be counted, and changes no point" {
  var sample = lopsided()
  sample.multiplets.push(Multiplet { center: 1700.0, hydrogens: 0.6 })
  var plain = sample.points(), points = sample.points()
  expected = analyze(edit plain, [], hertz_per_point, 8)
  expect expected.hydrogens is none

  marked = [mark(2450, 2550, each(:group, :reference(3))), mark(1650, 1750, :aside(3))]
  analysis = analyze_marked(edit points, [], hertz_per_point, 8, marked)
  expect analysis.phase == expected.phase and points == plain
  expect analysis.integration.hydrogens?.counts == [2, none, 3, 3]

  scale = analysis.integration.scale else panic("there's a scale")
  expect scale.readings[1].amount is some(amount) and (amount - 0.2).abs() < 0.01
}

fn joined(reals: [(Int, F64)], spacing: F64 = 1.0) -> Integration {
  integrate_joined(zero_but(reals), [], spacing, none, [])
}

fn two_signals() -> List<Point> {
  zero_but([(437, 2.0), (500, 196.0), (563, 2.0), (1437, 3.0), (1500, 294.0), (1563, 3.0)])
}

test "satellites are joined to their groups, but only on request" {
  expect integrate_marked(two_signals(), [], 1.0, 5, []).groups.size == 6

  found = integrate_joined(two_signals(), [], 1.0, 5, [])
  expect rows(found) == [(421, 579, 200.0), (1421, 1579, 300.0)]
  expect found.groups.map(it => it.group.center) == [500.0, 1500.0]
  expect found.hydrogens == Counts { counts: [2, 3], area_per_hydrogen: 100.0 }
}

test "a large group needs its satellites to get a count" {
  points =
    zero_but([(437, 1.0), (500, 98.0), (563, 1.0), (1437, 28.0), (1500, 2744.0), (1563, 28.0)])
  expect integrate_marked(points, [], 1.0, 29, []).hydrogens is none
  expect integrate_joined(points, [], 1.0, 29, []).hydrogens?.counts == [1, 28]
}

test "satellites are joined from 55 to 110 Hz away" {
  found = joined([(945, 2.0), (1000, 200.0), (1110, 2.0)])
  expect rows(found) == [(929, 1126, 204.0)] and found.groups[0].group.center == 1000.0
  expect rows(joined([(890, 2.0), (1000, 200.0), (1220, 2.0)], 0.5)) == [(874, 1236, 204.0)]

  outside = [(946, 2.0), (1000, 200.0), (1111, 2.0)]
  expect joined(outside).groups.size == 3
  expect joined(outside) == integrate_marked(zero_but(outside), [], 1.0, none, [])
}

test "a group of over 1.5% isn't joined, though its twin is" {
  expect rows(joined([(930, 3.0), (1000, 200.0), (1070, 3.03125)]))
    == [(914, 1016, 203.0), (1054, 1086, 3.03125)]
}

test "a satellite joins the larger group, or else the earlier" {
  expect rows(joined([(1000, 200.0), (1060, 2.0), (1160, 300.0)]))
    == [(984, 1016, 200.0), (1044, 1176, 302.0)]
  expect rows(joined([(1000, 200.0), (1100, 2.0), (1160, 200.0)]))
    == [(984, 1116, 202.0), (1144, 1176, 200.0)]
}

test "a satellite that's cut off still takes in its own" {
  found = joined([(920, 3.0), (1000, 200.0), (1050, 600.0), (1100, 14_000.0)])
  expect rows(found) == [(904, 1016, 203.0), (1034, 1066, 600.0), (1084, 1116, 14_000.0)]
  expect found.groups[0].group.center == 1000.0
}

test "an aside keeps a speck out of a joined group" {
  found = integrate_joined(two_signals(), [], 1.0, 5, [mark(1550, 1580, :aside(none))])
  expect rows(found) == [(421, 579, 200.0), (1421, 1549, 297.0), (1550, 1579, 3.0)]
  expect found.hydrogens?.counts == [2, 3, none]
}

test "a mark cuts a joined group like any other" {
  found = integrate_joined(two_signals(), [], 1.0, none, [mark(480, 520, :reference(2))])
  expect rows(found) == [(421, 479, 2.0), (480, 519, 196.0), (520, 579, 2.0), (1421, 1579, 300.0)]
  expect found.groups.map(it => it.mark) == [none, 0, none, none]
  expect found.hydrogens?.counts == [0, 2, 0, 3]
  expect integrate_joined(two_signals(), [], 1.0, none, [mark(480, 480)]) fails BadMark {
    mark: 0,
    fault: :empty,
  }
}

test "joining never takes in solvent or another signal" {
  points =
    zero_but([(437, 2.0), (500, 200.0), (563, 2.0), (1500, 300.0), (1540, 100.0), (1580, 2.0)])
  found = integrate_joined(points, [Region { start: 525, end: 535 }], 1.0, 6, [])
  expect found.groups.map(it => it.group.area) == [202.0, 2.0, 300.0, 100.0, 2.0]
  expect found.hydrogens?.counts == [2, 0, 3, 1, 0]
}
