import ../share/measures { Grind }
import ./state { sharpened }

fn bands_of(history: [(Int, Grind)]) -> List<Band> { bands(sharpened(history).sharpenings) }

fn lengths(gears: [Int]) -> List<(Int, Int)> {
  bands_of(gears.map(count => (count, Grind(0.01)))).map(band => (band.shortest, band.longest))
}

expect lengths([]) == []
expect lengths([60, 10, 50, 20, 40, 30]) == [(10, 20), (30, 40), (50, 60)]
expect lengths([10, 20, 20, 20, 20, 30]) == [(10, 30)]
expect lengths([0, 7, 7, 7, 7, 7, 7]) == [(7, 7)]

test "every run that cut gears is in exactly one band" (gears: List<u8>) {
  found = bands_of(gears.map(count => (Int(count), Grind(0.01))))
  expect found.size <= 3
  for band in found {
    expect band.runs == gears.count(count => band.shortest <= Int(count) <= band.longest)
  }

  expect found.sum(band => band.runs) == gears.count(count => count > 0)
}

// A slow model, which tries every split. It returns each group's lengths, in order.
fn best_split(counted: [Int]) -> List<List<Int>> {
  all = counted.sorted()
  var splits = List<List<List<Int>>>()
  for low in Set.of(all) {
    (short, rest) = (all.filter(it => it <= low), all.filter(it => it > low))
    splits.push([short, rest])
    for high in Set.of(rest) {
      splits.push([short, rest.filter(it => it <= high), rest.filter(it => it > high)])
    }
  }

  splits.retain(split => split.all(group => group.size >= 2))
  splits.sort_by(split => {
    (-split.size, split.sum(group => group.size * group.size), split[0].size, split[1].size)
  })

  if splits.first() is some(best) { return best }
  if all.is_empty() { [] } else { [all] }
}

fn expect_best_split(gears: [Int]) {
  found = bands_of(gears.map(count => (count, Grind(0.01))))
  expected = best_split(gears.filter(count => count > 0))
  expect found.map(band => (band.shortest, band.longest, band.runs))
    == expected.map(group => (group[0], group[group.size - 1], group.size))
  expect (verdict(found) is :too_few) == (expected.size < 2)
}

// Few lengths and many repeats, so that batches often straddle the place for an even split.
type Length = Int where 0 <= it <= 20
type Repeats = Int where 1 <= it <= 30

test "the bands are the most even split of any batches" (batches: List<(Length, Repeats)>) {
  expect_best_split(batches.flat_map(((gears, runs)) => List.filled(runs, Int(gears))))
}

test "the bands are the most even split of runs of any lengths" (gears: List<u8>) {
  expect_best_split(gears.map(count => Int(count)))
}

// Ties, and bands with barely enough runs, are commonest in a short history.
test "the bands are the most even split of every history with up to four runs at five lengths" {
  for history in 0..Int(5).pow(5) {
    // Each digit in base five is the number of runs of one length.
    gears =
      [0, 1, 2, 3, 4].flat_map(place => List.filled(history / Int(5).pow(place) % 5, place + 1))
    expect_best_split(gears)
  }
}

// Two runs each of 50, 100 and 200 gears, which cost these grinds.
fn judged(short: Grind, middle: Grind, long: Grind) -> Verdict {
  runs = [(50, short), (100, middle), (200, long)].list()
  verdict(bands_of(runs + runs))
}

test "long runs are judged by their metal for each gear, and not for each sharpening" {
  expect judged(0.1, 0.2, 0.4) is :same(found) and found.percent == 0
  expect judged(0.1, 0.2, 0.3) is :costs_less(found) and found.percent == 25
  expect judged(0.1, 0.3, 0.8) is :costs_more(found) and found.percent == 100
}

test "a cost that falls and then rises is measured from its lowest" {
  expect judged(0.2, 0.2, 0.6) is :costs_more(found)
    and found.percent == 50
    and found.shorter.shortest == 100
}

test "a difference counts from ten percent" {
  expect judged(0.1, 0.2, each(0.364, 0.436)) is :same(_)
  expect judged(0.1, 0.2, 0.44) is :costs_more(_) and judged(0.1, 0.2, 0.36) is :costs_less(_)
}

test "a verdict needs at least two runs at each of two lengths" {
  expect verdict(bands_of([])) is :too_few
  expect verdict(bands_of([(50, 0.1), (100, 0.2), (200, 0.9)])) is :too_few
  expect verdict(bands_of([(50, 0.1), (50, 0.1), (50, 0.1), (50, 0.1), (200, 0.9)])) is :too_few
  expect verdict(bands_of([(50, 0.1), (50, 0.1), (200, 0.9), (200, 0.9)])) is :costs_more(_)
}
