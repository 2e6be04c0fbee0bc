import ../share/measures { Grind, Mm }
import ./support/samples { sharpened }

fn bands_of(history: [(Int, Grind)]) -> List<Band> { bands(sharpened(history).sharpenings) }

fn lengths(gears: [Int]) -> List<(Int, Int)> {
  bands_of(gears.map(count => (count, Grind(0.01)))).map(band => (band.shortest, band.longest))
}

expect lengths([]) == []
expect lengths([60, 10, 50, 20, 40, 30]) == [(10, 20), (30, 40), (50, 60)]
expect lengths([10, 20, 20, 20, 20, 30]) == [(10, 30)]
expect lengths([0, 7, 7, 7, 7, 7, 7]) == [(7, 7)]

test "every run that cut gears is in exactly one band" (gears: List<u8>) {
  found = bands_of(gears.map(count => (Int(count), Grind(0.01))))
  expect found.size <= 3
  for band in found {
    expect band.runs == gears.count(count => band.shortest <= Int(count) <= band.longest)
  }

  expect found.sum(band => band.runs) == gears.count(count => count > 0)
}

// A slow model, which tries every split. It returns each group's lengths, in order.
fn best_split(counted: [Int]) -> List<List<Int>> {
  all = counted.sorted()
  var splits = List<List<List<Int>>>()
  for low in Set.of(all) {
    (short, rest) = (all.filter(it => it <= low), all.filter(it => it > low))
    splits.push([short, rest])
    for high in Set.of(rest) {
      splits.push([short, rest.filter(it => it <= high), rest.filter(it => it > high)])
    }
  }

  splits.retain(split => split.all(group => group.size >= 2))
  splits.sort_by(split => {
    (-split.size, split.sum(group => group.size * group.size), split[0].size, split[1].size)
  })

  if splits.first() is some(best) { return best }
  if all.is_empty() { [] } else { [all] }
}

fn expect_best_split(gears: [Int]) {
  found = bands_of(gears.map(count => (count, Grind(0.01))))
  expected = best_split(gears.filter(count => count > 0))
  expect found.map(band => (band.shortest, band.longest, band.runs))
    == expected.map(group => (group[0], group[group.size - 1], group.size))
  expect (verdict(found) is :too_few) == (expected.size < 2)
}

// Few lengths and many repeats, so that batches often straddle the place for an even split.
type Length = Int where 0 <= it <= 20
type Repeats = Int where 1 <= it <= 30

test "the bands are the most even split of any batches" (batches: List<(Length, Repeats)>) {
  expect_best_split(batches.flat_map(((gears, runs)) => List.filled(runs, Int(gears))))
}

test "the bands are the most even split of runs of any lengths" (gears: List<u8>) {
  expect_best_split(gears.map(count => Int(count)))
}

// Ties, and bands with barely enough runs, are commonest in a short history.
test "the bands are the most even split of every history with up to four runs at five lengths" {
  for history in 0..Int(5).pow(5) {
    // Each digit in base five is the number of runs of one length.
    gears =
      [0, 1, 2, 3, 4].flat_map(place => List.filled(history / Int(5).pow(place) % 5, place + 1))
    expect_best_split(gears)
  }
}

// Two runs each of 50, 100 and 200 gears, which cost these grinds.
fn judged(short: Grind, middle: Grind, long: Grind) -> Verdict {
  runs = [(50, short), (100, middle), (200, long)].list()
  verdict(bands_of(runs + runs))
}

test "long runs are judged by their metal for each gear, and not for each sharpening" {
  expect judged(0.1, 0.2, 0.4) is :same(found) and found.percent == 0
  expect judged(0.1, 0.2, 0.3) is :costs_less(found) and found.percent == 25
  expect judged(0.1, 0.3, 0.8) is :costs_more(found) and found.percent == 100
}

test "a cost that falls and then rises is measured from its lowest" {
  expect judged(0.2, 0.2, 0.6) is :costs_more(found)
    and found.percent == 50
    and found.shorter.shortest == 100
}

test "a difference counts from ten percent" {
  expect judged(0.1, 0.2, each(0.364, 0.436)) is :same(_)
  expect judged(0.1, 0.2, 0.44) is :costs_more(_) and judged(0.1, 0.2, 0.36) is :costs_less(_)
}

// The shorter runs cost 2 µm for each gear, so each µm of the long runs' grind is a quarter
// percent.
test "a difference is rounded to the nearest percent before it's judged, and a half goes up" {
  (ground, percent) = each((Grind(0.437), 9), (Grind(0.438), 10), (Grind(0.439), 10))
  dearer = judged(0.1, 0.2, ground)
  cheaper = judged(0.1, 0.2, Grind(0.8 - ground))
  if percent == 9 {
    expect dearer is :same(found) and found.percent == 9
    expect cheaper is :same(found) and found.percent == 9
  } else {
    expect dearer is :costs_more(found) and found.percent == 10
    expect cheaper is :costs_less(found) and found.percent == 10
  }
}

test "exactly nine and a half percent counts, whatever the runs' lengths and costs" {
  for short in 1..=60 {
    for cost in 1..=40 {
      // The long runs cut 200 times the gears, with 219 or 181 times the metal.
      (dearer, cheaper) = (cost * 219, cost * 181)
      expect compared((short, cost), (short * 200, dearer)) is :costs_more(it) and it.percent == 10
      expect compared((short, cost), (short * 200, cheaper)) is :costs_less(it) and it.percent == 10
    }
  }
}

type Batches = Int where 1 <= it <= 6
type BatchCost = Int where 100 <= it <= 130
data Worn { batches: Batches, microns: BatchCost, was_damaged: Bool }

// Each batch is ten gears, and costs are close enough for ties and small differences to be common.
test "each band's cost, the cheapest other band and the answer match a slow model" (
  worn: List<Worn>,
) {
  var sharpenings = sharpened(
    worn.map(it => (it.batches * 10, Grind(Mm.units(it.batches * it.microns))))
  ).sharpenings
  for i, it in worn { sharpenings[i].was_damaged = it.was_damaged }
  counted = sharpenings.filter(it => not it.was_damaged)

  // Each group's `(microns, gears)`.
  costs = best_split(counted.map(it => Int(it.run.gears))).map(group => {
    (counted.filter(it => group.has(it.run.gears)).sum(it => it.ground.units), group.sum())
  })

  found = bands(sharpenings)
  expect found.map(band => (Int(band.microns), Int(band.gears))) == costs
  expect found.map(band => band.microns_per_gear) == costs.map(it => F64(it.0) / F64(it.1))
  if costs.size < 2 { return }

  // Over this many gears, each group's metal is a whole number.
  var common = 1
  for (_, gears) in costs { common *= gears }
  var metal = costs.map(((microns, gears)) => microns * (common / gears))
  long = metal.pop() else panic("there are two or three")
  least = metal.min() else panic("there are one or two")

  var percent = 0
  while 200 * (long - least).abs() >= (2 * percent + 1) * least { percent += 1 }
  comparison = Comparison {
    longest: found[metal.size],
    shorter: found[metal.find(least) else panic("it's one of them")],
    percent,
  }

  expected: Verdict = if percent <= 9 {
    :same(comparison)
  } else if long > least {
    :costs_more(comparison)
  } else {
    :costs_less(comparison)
  }

  expect verdict(found) == expected
}

test "of two groups that cost the same, the shorter is the cheapest" {
  expect judged(0.1, 0.2, 0.8) is :costs_more(found) and found.shorter.shortest == 50
}

test "the dearest and the cheapest runs that can be recorded are compared exactly" {
  (dearest, cheapest_run) =
    (List.filled(5_000, (1, Grind(1_000))), List.filled(5_000, (1_000_000, Grind(0.001))))
  expect verdict(bands_of(dearest + cheapest_run)) is :costs_less(found) and found.percent == 100
  dear_long = List.filled(5_000, (1_000_000, Grind(1_000)))
  cheap_long = List.filled(5_000, (999_999, Grind(0.001)))
  expect verdict(bands_of(dear_long + cheap_long)) is :costs_more(found)
    and found.percent == 99_999_800
}

// Two runs of each `(gears, microns)`.
fn compared(short: (Int, Int), long: (Int, Int)) -> Verdict {
  runs = [short, short, long, long].map(((gears, microns)) => (gears, Grind(Mm.units(microns))))
  verdict(bands_of(runs))
}

test "a verdict needs at least two runs at each of two lengths" {
  expect verdict(bands_of([])) is :too_few
  expect verdict(bands_of([(50, 0.1), (100, 0.2), (200, 0.9)])) is :too_few
  expect verdict(bands_of([(50, 0.1), (50, 0.1), (50, 0.1), (50, 0.1), (200, 0.9)])) is :too_few
  expect verdict(bands_of([(50, 0.1), (50, 0.1), (200, 0.9), (200, 0.9)])) is :costs_more(_)
}
