// Whether longer runs cost more metal per gear, among the runs of one type of cutter.
//
// Every sharpening takes some metal, however short the run, and wear speeds up as an edge dulls. So
// the cost often falls and then rises again. A straight line through the runs would hide that, and
// so they're compared in three bands where that's possible.
part proofs/trend

import ./cutter { Sharpening }
import ./life
import ./meaning { is_counted }

// Some runs of about the same length, which cut from `shortest` to `longest` gears each. `gears`
// and `microns` are their totals. Bands are compared by those, since a float can fall on the wrong
// side of half a percent, and `microns_per_gear` is only for showing.
pub data Band {
  shortest: Int,
  longest: Int,
  runs: Int,
  gears: Size,
  microns: Size,
  microns_per_gear: F64,
} where gears > 0 and microns > 0

// How the longest runs compare with the cheapest band of shorter ones.
pub type Verdict = too_few | costs_more(Comparison) | costs_less(Comparison) | same(Comparison)

// `percent` is how much more or less the longest runs cost.
pub data Comparison { longest: Band, shorter: Band, percent: Int }

// One run isn't a pattern, and a small difference may be only the scatter in the measurements.
const least_runs_in_band = 2
const least_percent = 10

// The counted runs in bands that are as even as they can be, shortest first. There are three if
// that's possible, and otherwise two, or else one that can't be compared with anything.
pub fn bands(sharpenings: [Sharpening]) -> List<Band> {
  // There are bands to compare whenever the runs can be divided into shorter and longer ones.
  claim (result.size >= 2) == can_be_divided(sharpenings)

  // No band that's compared rests on a single run.
  claim if result.size >= 2 {
    every band in result { band.runs >= 2 }
  }

  // Every counted run is in exactly one band, with all the others of its length.
  claim every it in sharpenings {
    if is_counted(it) { result.count(band => spans(band, it)) == 1 }
  }

  claim every band in result {
    band.runs == sharpenings.count(it => is_counted(it) and spans(band, it))
  }

  // A band's cost is the metal of those runs over their gears, and the longest band is the last.
  claim every band in result {
    band.gears == total_in(sharpenings, band.shortest, band.longest, it => it.run.gears)
      and band.microns == total_in(sharpenings, band.shortest, band.longest, it => it.ground.units)
      and band.microns_per_gear == F64(band.microns) / F64(band.gears)
  }

  claim every i in 1..result.size { result[i - 1].longest < result[i].shortest }

  runs = sharpenings.filter(it => it.is_counted()).sorted_by(it => it.run.gears)
  proof cuts_divide(sharpenings, runs)
  if cuts_in_three(runs) is some((first, second)) {
    proof holds_its_lengths(sharpenings, runs, 0, first)
    proof holds_its_lengths(sharpenings, runs, first, second)
    proof holds_its_lengths(sharpenings, runs, second, runs.size)
    return [band_of(runs[..first]), band_of(runs[first..second]), band_of(runs[second..])]
  }

  if cut_in_two(runs) is some(cut) {
    proof holds_its_lengths(sharpenings, runs, 0, cut)
    proof holds_its_lengths(sharpenings, runs, cut, runs.size)
    return [band_of(runs[..cut]), band_of(runs[cut..])]
  }

  if runs.is_empty() { return [] }
  proof holds_its_lengths(sharpenings, runs, 0, runs.size)
  [band_of(runs)]
}

// Whether a band may start here. Runs of equal length stay together, and each side needs enough.
fn can_cut(sorted_runs: [Sharpening], at: Int) -> Bool {
  least_runs_in_band <= at <= sorted_runs.size - least_runs_in_band
    and sorted_runs[at - 1].run.gears < sorted_runs[at].run.gears
}

// The most even cut, or the earlier of two that tie. It's just before or just after the runs that
// are as long as the middle one, since any other cut leaves one side with fewer.
fn cut_in_two(sorted_runs: [Sharpening]) -> Int? {
  proved require is_sorted(sorted_runs)
  claim if result is some(cut) { can_cut(sorted_runs, cut) }
  claim if result is none {
    every at in 0..sorted_runs.size { not can_cut(sorted_runs, at) }
  }

  // No cut is nearer the middle.
  claim if result is some(cut) {
    every at in 0..sorted_runs.size {
      if can_cut(sorted_runs, at) {
        (2 * cut - sorted_runs.size).abs() <= (2 * at - sorted_runs.size).abs()
      }
    }
  }

  middle = try sorted_runs.get(sorted_runs.size / 2)
  before = sorted_runs.partition_point(it => it.run.gears < middle.run.gears)
  after = sorted_runs.partition_point(it => it.run.gears <= middle.run.gears)
  cut = if before >= sorted_runs.size - after { before } else { after }
  if can_cut(sorted_runs, cut) { cut } else { none }
}

// The most even pair of cuts, or the earliest of those that tie. Wherever the first is, the best
// second is the one that divides the rest most evenly.
fn cuts_in_three(sorted_runs: [Sharpening]) -> (Int, Int)? {
  proved require is_sorted(sorted_runs)
  claim if result is some((first, second)) {
    can_cut(sorted_runs, first)
      and can_cut(sorted_runs, second)
      and second - first >= least_runs_in_band
  }

  // It finds three bands whenever that's possible.
  claim every first in 0..sorted_runs.size {
    every second in first + least_runs_in_band..sorted_runs.size {
      if can_cut(sorted_runs, first) and can_cut(sorted_runs, second) { result is not none }
    }
  }

  var splits = List<(Int, Int)>()
  for first in 0..sorted_runs.size {
    if not can_cut(sorted_runs, first) { continue }
    if cut_in_two(sorted_runs[first..]) is some(cut) { splits.push((first, first + cut)) }
  }

  splits.min_by(((first, second)) => {
    first.pow(2) + (second - first).pow(2) + (sorted_runs.size - second).pow(2)
  })
}

// A band's cost is all its metal over all its gears, so each gear counts the same.
fn band_of(sorted_runs: [Sharpening]) -> Band {
  claim result.runs == sorted_runs.size
  claim result.shortest == sorted_runs[0].run.gears
  claim result.longest == sorted_runs[sorted_runs.size - 1].run.gears
  claim result.gears == meaning.sums_of(sorted_runs).gears
  claim result.microns == meaning.sums_of(sorted_runs).microns
  claim result.microns_per_gear == F64(result.microns) / F64(result.gears)

  total = life.tally_of(sorted_runs)
  Band {
    shortest: sorted_runs[0].run.gears,
    longest: sorted_runs[sorted_runs.size - 1].run.gears,
    runs: sorted_runs.size,
    gears: total.gears,
    microns: total.ground.units,
    microns_per_gear: F64(total.ground.units) / F64(total.gears),
  }
}

pub fn verdict(all_bands: [Band]) -> Verdict {
  // It's only too soon to say when there's nothing to compare.
  claim (result is :too_few) == (all_bands.size < 2)

  // The last band is compared with the cheapest of the others.
  claim if comparison_in(result) is some(it) {
    others = all_bands[..all_bands.size - 1]
    identical(it.longest, all_bands[others.size])
      and is_first_cheapest(it.shorter, others)
      and is_nearest_percent(it.percent, it.shorter, it.longest)
  }

  // It's Yes from 9.5% more, and the longest runs cost less from 9.5% less.
  claim if comparison_in(result) is some(it) {
    (result is :costs_more(_))
        == (1_000 * metal(it.longest, it.shorter) >= 1_095 * metal(it.shorter, it.longest))
      and (result is :costs_less(_))
        == (1_000 * metal(it.longest, it.shorter) <= 905 * metal(it.shorter, it.longest))
  }

  // Operators are never advised to aim for runs that cost more than some others.
  claim if result is :costs_more(it) {
    every band in all_bands { metal(it.shorter, band) <= metal(band, it.shorter) }
  }

  if all_bands.size < 2 { return :too_few }
  longest = all_bands[all_bands.size - 1]
  shorter = cheapest(all_bands[..all_bands.size - 1])
  percent = percent_from(shorter, longest)
  comparison = Comparison { longest, shorter, percent }
  if percent < least_percent { return :same(comparison) }
  if shorter.is_cheaper_than(longest) { :costs_more(comparison) } else { :costs_less(comparison) }
}

// The first of those that tie.
fn cheapest(some_bands: [Band]) -> Band {
  require not some_bands.is_empty()
  claim is_first_cheapest(result, some_bands)

  var best = 0
  for at, band in some_bands {
    if band.is_cheaper_than(some_bands[best]) {
      prove every i in 0..at { metal(band, some_bands[i]) < metal(some_bands[i], band) } by {
        cheaper_is_transitive(band, some_bands[best], some_bands[i])
      }

      best = at
    }
  }

  some_bands[best]
}

fn Band.is_cheaper_than(self, other: Band) -> Bool {
  i128(@microns) * other.gears < i128(other.microns) * @gears
}

// How much more or less `other` costs for each gear, to the nearest percent. A half goes up.
fn percent_from(base: Band, other: Band) -> Int {
  claim is_nearest_percent(result, base, other)

  (base_cost, other_cost) = (i128(base.microns) * other.gears, i128(other.microns) * base.gears)
  Int((200 * (other_cost - base_cost).abs() + base_cost) / (2 * base_cost))
}

// These say what the claims mean, without the code that makes and compares the bands.
spec fn spans(band: Band, it: Sharpening) -> Bool { band.shortest <= it.run.gears <= band.longest }

spec fn can_be_divided(sharpenings: [Sharpening]) -> Bool {
  any length: Int { divides(sharpenings, length) }
}

spec fn divides(sharpenings: [Sharpening], length: Int) -> Bool {
  sharpenings.count(it => is_counted(it) and it.run.gears < length) >= 2
    and sharpenings.count(it => is_counted(it) and it.run.gears >= length) >= 2
}

spec fn total_in(
  sharpenings: [Sharpening],
  shortest: Int,
  longest: Int,
  amount: fn(Sharpening) -> Int,
) -> Int {
  sharpenings.filter(it => is_counted(it) and shortest <= it.run.gears <= longest).sum(amount)
}

spec fn comparison_in(found: Verdict) -> Comparison? {
  match found {
    :too_few => none
    :costs_more(it) | :costs_less(it) | :same(it) => it
  }
}

// What `band` would cost over `band.gears * other.gears` gears, which compares the two exactly.
spec fn metal(band: Band, other: Band) -> Int { band.microns * other.gears }

spec fn is_first_cheapest(band: Band, among: [Band]) -> Bool {
  (every other in among { metal(band, other) <= metal(other, band) }) and any at in 0..among.size {
    identical(among[at], band)
      and every i in 0..at { metal(band, among[i]) < metal(among[i], band) }
  }
}

// The difference is at least `percent` less a half, and is under `percent` and a half.
spec fn is_nearest_percent(percent: Int, base: Band, other: Band) -> Bool {
  difference = (metal(other, base) - metal(base, other)).abs()
  (2 * percent - 1) * metal(base, other)
    <= 200 * difference
    < (2 * percent + 1) * metal(base, other)
}
