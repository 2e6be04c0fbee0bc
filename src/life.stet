// The estimate of how much life a cutter has left.
import ../share/measures { Mm }
import ./cutter { Cutter, Sharpening }
import ./meaning { fits, is_young, spare_microns, sums_in, sums_of, sums_of_type }

// A cutter needs this many counted runs to go by its own, so that one odd run can't outweigh its
// type's history.
const own_runs_needed = 3

// The totals of some counted runs, from which the averages come.
pub data Tally { runs: Size = 0, gears: Size = 0, ground: Mm = 0 } where runs == 0 or ground > 0

pub fn tally_of(sharpenings: [Sharpening]) -> Tally {
  // It has every counted run, and nothing that's damage or that cut no gears.
  claim sums_in(result) == sums_of(sharpenings)

  var total = Tally {}
  for sharpening in sharpenings {
    if not sharpening.is_counted() { continue }
    total = total.plus(Tally { runs: 1, gears: sharpening.run.gears, ground: sharpening.ground })
  }

  total
}

fn Tally.plus(self, other: Tally) -> Tally {
  Tally { runs: @runs + other.runs, gears: @gears + other.gears, ground: @ground + other.ground }
}

// Each type's tally, by its key.
pub fn tallies_by_type(cutters: [(Text, Cutter)]) -> Map<Text, Tally> {
  // Each has the counted runs of all that type's cutters, even scrapped ones, and of no others.
  claim every type_key: Text {
    sums_in(result.get(type_key) else Tally {}) == sums_of_type(cutters, type_key)
  }

  var tallies = Map<Text, Tally>()
  for done, (_, saved) in cutters {
    invariant every type_key: Text {
      sums_in(tallies.get(type_key) else Tally {}) == sums_of_type(cutters[..done], type_key)
    }

    edit total = tallies.get_or_insert(saved.details.type_key(), Tally {})
    total = total.plus(tally_of(saved.sharpenings))
  }

  tallies
}

// How an estimate was worked out. `is_borrowed` says that the history is that of the cutter's type,
// `has_edge` that the cutter can be used before its next sharpening, and `edge_left` for how many
// gears.
pub data Working {
  history: Tally,
  is_borrowed: Bool,
  sharpenings_left: Int,
  has_edge: Bool,
  gears_per_run: Int,
  edge_left: Int,
  gears_left: Int,
}

// A cutter is `finished` if it's worn out or scrapped, and `unknown` if there's no history to go
// by.
pub type Life = finished | unknown | estimated(Working)

pub fn Life.gears_left(self) -> Int? {
  match self {
    :finished => 0
    :unknown => none
    :estimated(working) => working.gears_left
  }
}

pub fn Life.sharpenings_left(self) -> Int? {
  match self {
    :finished => 0
    :unknown => none
    :estimated(working) => working.sharpenings_left
  }
}

pub fn Life.average_run(self) -> Int? {
  if self is :estimated(working) { working.gears_per_run } else { none }
}

// A cutter goes by its own history once it has enough, and until then by `of_type`, which includes
// its own runs.
pub fn estimate(saved: Cutter, of_type: Tally) -> Life {
  // A cutter that's below its minimum or scrapped contributes nothing, and no other is written off.
  claim (result is :finished) == (spare_microns(saved) < 0 or saved.scrapped_for is not none)
  claim if spare_microns(saved) < 0 or saved.scrapped_for is not none {
    result.gears_left() == 0 and result.sharpenings_left() == 0
  }

  // Any other has an estimate exactly when it has three counted runs, or its type has one.
  claim if result is not :finished {
    (result is :unknown) == (is_young(saved) and of_type.runs == 0)
  }

  // The averages come from its type's counted runs while it's young, and then from its own alone,
  // and it says which.
  claim if result is :estimated(working) {
    working.is_borrowed == is_young(saved)
      and sums_in(working.history)
        == if working.is_borrowed { sums_in(of_type) } else { sums_of(saved.sharpenings) }
  }

  // One or two runs never decide an estimate while its type has more to go by.
  claim if result is :estimated(working) { working.history.runs >= min(of_type.runs, 3) }

  // Its sharpenings, at the average grind, never take it below its minimum. One more would.
  claim if result is :estimated(working) {
    fits(working.sharpenings_left, working.history, spare_microns(saved))
      and not fits(working.sharpenings_left + 1, working.history, spare_microns(saved))
  }

  // It gets an average run from each sharpening, and what's left of one from its present edge.
  claim if result is :estimated(working) {
    average = working.history.gears / working.history.runs
    working.gears_left == working.sharpenings_left * average + meaning.edge_worth(saved, average)
  }

  // However much an edge has cut, it takes nothing from the runs after it, and is never worth more
  // than one of them.
  claim if result is :estimated(working) { 0 <= working.edge_left <= working.gears_per_run }

  // The page shows these steps of that sum.
  claim if result is :estimated(working) {
    working.has_edge == (saved.place is :cabinet | :out(_))
      and working.gears_per_run == working.history.gears / working.history.runs
      and working.edge_left == meaning.edge_worth(saved, working.gears_per_run)
  }

  // What the cabinet, a cutter's screen and the stock show is claimed in these terms.
  claim result.sharpenings_left() == meaning.sharpenings_in(saved, sums_in(of_type))
  claim result.gears_left() == meaning.gears_in(saved, sums_in(of_type))
  claim result.average_run() == meaning.average_run(saved, sums_in(of_type))

  // No cutter can make the cabinet's total smaller.
  claim (result.gears_left() else 0) >= 0

  if saved.is_worn_out() or saved.is_scrapped() { return :finished }

  own = tally_of(saved.sharpenings)
  is_borrowed = own.runs < own_runs_needed
  history = if is_borrowed { of_type } else { own }
  if history.runs == 0 { return :unknown }

  sharpenings_left = grinds_within(saved.thickness() - saved.details.minimum_thickness, history)
  has_edge = saved.place is not :waiting(_)
  gears_per_run = history.gears / history.runs
  edge_left = if has_edge { max(gears_per_run - saved.edge_gears(), 0) } else { 0 }
  :estimated(Working {
    history,
    is_borrowed,
    sharpenings_left,
    has_edge,
    gears_per_run,
    edge_left,
    gears_left: sharpenings_left * gears_per_run + edge_left,
  })
}

// How many average grinds fit in `spare`, rounded down. It multiplies first, since an average that
// had been rounded could gain or lose a sharpening.
fn grinds_within(spare: Mm, history: Tally) -> Int {
  require spare >= 0 and history.runs > 0

  spare.units * history.runs / history.ground.units
}
