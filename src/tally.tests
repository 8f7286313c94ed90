fn group(area: F64) -> Entry { Entry { area, role: :group } }
fn reference(area: F64, known: Int) -> Entry { Entry { area, role: :reference(known) } }
fn aside(area: F64, known: Int? = none) -> Entry { Entry { area, role: :aside(known) } }

// An empty list stands for no proposal.
fn counted(entries: [Entry], total: Int?) -> List<Int?> { propose(entries, total)?.counts else [] }

test counted {
  [group(2.0), aside(0.7), group(3.0)], none        => [2, none, 3]
  [group(2.0), aside(0.7, 1), group(3.0)], 10       => [4, none, 6]
  [group(2.0), aside(1.0), group(3.0)], 6           => []
  [group(1.0), aside(1000.0), group(2.0)], none     => [1, none, 2]
  [aside(1.0)], none                                => []
  [aside(1.0)], 5                                   => []
  [group(2.0), reference(3.0, 6)], none             => [4, 6]
  [group(2.0), reference(3.0, 6)], 10               => [4, 6]
  [group(2.0), reference(3.0, 6)], 5                => []
  [group(1.19), reference(1.0, 1), group(-0.19)], 2 => [1, 1, 0]
  [group(1.21), reference(1.0, 1)], none            => []
  [group(-1.0), reference(1.0, 1)], none            => []
  [group(1.0), reference(0.0, 1)], 1                => []
  [group(-1.0), reference(-1.0, 1)], none           => []
  [group(1e200), reference(1e-200, 1)], none        => []
}

test "a reference lifts the limits of 3% and of 60" {
  expect counted([group(1.0), reference(34.0, 34)], none) == [1, 34]
  expect counted([group(0.15), reference(3.0, 3)], none) == [0, 3]
  expect counted([reference(1.0, 1), group(30.0), group(32.0)], none) == [1, 30, 32]
}

test "a reference is never given another count than its own" {
  // A third of this area rounds to a quarter of it.
  expect counted([reference(4.0 * F64.from_bits(1), 3)], none) == []
  expect counted([reference(1.0, (1 << 53) + 1)], none) == []
}

test "every group is read, those that miss are named, and a known aside has an amount" {
  entries = [group(5.0), aside(3.0, 3), group(8.0), aside(2.0), group(-4.0), group(3.0)]
  scale = each(measure(entries, 3), measure(entries + [reference(8.0, 2)], 99)) else panic("none")
  expect scale.area_per_hydrogen == 4.0 and scale.wrong_sum is none
  expect scale.readings[..6] == [
    Reading { hydrogens: 1.25, misses: true, amount: none },
    Reading { hydrogens: 0.75, misses: false, amount: 0.25 },
    Reading { hydrogens: 2.0, misses: false, amount: none },
    Reading { hydrogens: 0.5, misses: false, amount: none },
    Reading { hydrogens: -1.0, misses: true, amount: none },
    Reading { hydrogens: 0.75, misses: true, amount: none },
  ]
}

fn wrong_sum(entries: [Entry], total: Int?) -> Int? {
  (measure(entries, total) else panic("there's a scale")).wrong_sum
}

test "the sum is told only if it's all that's wrong" {
  entries = [group(2.0), aside(1.0), reference(3.0, 3)]
  expect wrong_sum(entries, each(4, 6)) == 5
  expect wrong_sum(entries, each(5, none)) is none
  expect wrong_sum(entries + [group(0.5)], 6) is none
  expect wrong_sum(List.filled(7, group(1.0)), 8) == 7
  expect wrong_sum([reference(1.0, 1), group(8e18), group(8e18)], 6) is none
}

test "there's no scale without a total or a reference, or if its area isn't above zero" {
  expect measure([group(1.0), aside(1.0, 1)], none) is none
  expect measure([group(1.0), group(each(-1.0, -2.0)), aside(5.0)], 3) is none
  expect measure([group(3.0), reference(each(0.0, -1.0), 1)], each(3, none)) is none
}

type Count = Int where 0 <= it <= 9
type Percent = Int where -22 <= it <= 22
type Groups = List<(Count, Percent)> where it.size <= 5
type Asides = List<(u8, F64)> where it.size <= 3

fn with_asides(areas: [F64], asides: Asides) -> List<Entry> {
  var entries = areas.map(area => group(area))
  for (place, area) in asides { entries.insert(Int(place) % (entries.size + 1), aside(area)) }
  entries
}

test "without a reference, the other groups are counted as if the asides weren't there" (
  drawn: Groups,
  asides: Asides,
  has_total: Bool,
) {
  areas = drawn.map(((count, error)) => F64(count) + F64(error) / 100.0)
  total: Int? = if has_total { drawn.sum(((count, _)) => Int(count)) } else { none }
  proposal = propose(with_asides(areas, asides), total)
  expected = hydrogens.propose(areas, total)
  expect proposal?.area_per_hydrogen == expected?.area_per_hydrogen
  expect proposal.map(it => it.counts.filter_map(count => count)) == expected?.counts
}

test "with a reference, counts are offered just when each is near and they meet the total" (
  drawn: Groups,
  asides: Asides,
) {
  // The extra thousandth keeps each area clear of the limit itself.
  areas = drawn.map(((count, error)) => 37.0 * (F64(count) + F64(error) / 100.0 + 0.001))
  counts: List<Int> = drawn.map(((count, _)) => Int(count)) + [2]
  total: Int? = each(none, counts.sum(), counts.sum() + 1)
  fits = drawn.all(((_, error)) => -20 <= error < 20) and total != counts.sum() + 1

  offered = counted(with_asides(areas, asides) + [reference(74.0, 2)], total)
  expect offered.filter_map(count => count) == if fits { counts } else { [] }
}
