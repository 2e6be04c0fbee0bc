// Whether longer runs cost more metal per gear, among the runs of one type of cutter.
//
// Every sharpening takes some metal, however short the run, and wear speeds up as an edge dulls. So
// the cost often falls and then rises again. A straight line through the runs would hide that, and
// so they're compared in thirds.
import ./cutter { Sharpening }
import ./life

// Some runs of about the same length, which cut from `shortest` to `longest` gears each.
pub data Band { shortest: Int, longest: Int, runs: Int, microns_per_gear: F64 }

// How the longest runs compare with the cheapest band of shorter ones.
pub type Verdict = too_few | costs_more(Comparison) | costs_less(Comparison) | same(Comparison)

// `percent` is how much more or less the longest runs cost.
pub data Comparison { longest: Band, shorter: Band, percent: Int }

// One run isn't a pattern, and a small difference may be only the scatter in the measurements.
const least_runs_in_band = 2
const least_percent = 10

// The ordinary runs in up to three bands, shortest first. Runs of equal length stay together.
pub fn bands(sharpenings: [Sharpening]) -> List<Band> {
  // There are bands to compare whenever the runs can be divided into shorter and longer ones.
  claim (result.size >= 2) == can_be_divided(sharpenings)

  // Every counted run is in exactly one band, with all the others of its length.
  claim every it in sharpenings {
    if is_counted(it) { result.count(band => spans(band, it)) == 1 }
  }

  claim every band in result {
    band.runs == sharpenings.count(it => is_counted(it) and spans(band, it))
  }

  runs = sharpenings.filter(it => it.is_ordinary()).sorted_by(it => it.run.gears)
  var found = List<Band>(), start = 0
  for third in 1..=3 {
    var end = max(start, runs.size * third / 3)
    while 0 < end < runs.size and runs[end].run.gears == runs[end - 1].run.gears { end += 1 }
    if end > start { found.push(band_of(runs[start..end])) }
    start = end
  }

  found
}

// A band's cost is all its metal over all its gears, so each gear counts the same.
fn band_of(sorted_runs: [Sharpening]) -> Band {
  total = life.tally_of(sorted_runs)
  Band {
    shortest: sorted_runs[0].run.gears,
    longest: sorted_runs[sorted_runs.size - 1].run.gears,
    runs: total.runs,
    microns_per_gear: F64(total.ground.units) / F64(total.gears),
  }
}

pub fn verdict(all_bands: [Band]) -> Verdict {
  // It's only too soon to say when there's nothing to compare.
  claim (result is :too_few) == (all_bands.size < 2)

  var others = all_bands.filter(band => band.runs >= least_runs_in_band)
  longest = others.pop() else return :too_few
  shorter = others.min_by(band => band.microns_per_gear) else return :too_few
  change = 100.0 * (longest.microns_per_gear / shorter.microns_per_gear - 1.0)
  percent = change.abs().round().to_int() else panic("a band's metal and gears are both limited")
  comparison = Comparison { longest, shorter, percent }
  if percent < least_percent { return :same(comparison) }
  if change > 0.0 { :costs_more(comparison) } else { :costs_less(comparison) }
}

// These three say what the claims mean, without the code that makes the bands.
spec fn is_counted(it: Sharpening) -> Bool { it.run.gears > 0 and not it.was_damaged }

spec fn spans(band: Band, it: Sharpening) -> Bool { band.shortest <= it.run.gears <= band.longest }

spec fn can_be_divided(sharpenings: [Sharpening]) -> Bool {
  any length: Int {
    sharpenings.count(it => is_counted(it) and it.run.gears < length) >= 2
      and sharpenings.count(it => is_counted(it) and it.run.gears >= length) >= 2
  }
}
