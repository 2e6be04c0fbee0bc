// The estimate of how much life a cutter has left.
import ../share/measures { Mm }
import ./cutter { Cutter, Sharpening }

// The totals of some ordinary runs, from which the averages come.
pub data Tally { runs: Size = 0, gears: Size = 0, ground: Mm = 0 } where runs == 0 or ground > 0

pub fn tally_of(sharpenings: [Sharpening]) -> Tally {
  var total = Tally {}
  for sharpening in sharpenings {
    if not sharpening.is_ordinary() { continue }
    total = total.plus(Tally { runs: 1, gears: sharpening.run.gears, ground: sharpening.ground })
  }

  total
}

fn Tally.plus(self, other: Tally) -> Tally {
  Tally { runs: @runs + other.runs, gears: @gears + other.gears, ground: @ground + other.ground }
}

// Each type's tally, by its key.
pub fn tallies_by_type(cutters: Map<Text, Cutter>) -> Map<Text, Tally> {
  var tallies = Map<Text, Tally>()
  for _, saved in cutters {
    edit total = tallies.get_or_insert(saved.details.type_key(), Tally {})
    total = total.plus(tally_of(saved.sharpenings))
  }

  tallies
}

// How an estimate was worked out. `is_borrowed` says that the history is that of the cutter's type,
// and `has_edge` that the cutter has a run in it before its next sharpening.
pub data Working {
  history: Tally,
  is_borrowed: Bool,
  sharpenings_left: Int,
  has_edge: Bool,
  gears_per_run: Int,
  gears_left: Int,
}

// A cutter is `finished` if it can never be used again, and `unknown` if there's no history to go
// by.
pub type Life = finished | unknown | estimated(Working)

pub fn Life.gears_left(self) -> Int? {
  match self {
    :finished => 0
    :unknown => none
    :estimated(working) => working.gears_left
  }
}

pub fn Life.sharpenings_left(self) -> Int? {
  match self {
    :finished => 0
    :unknown => none
    :estimated(working) => working.sharpenings_left
  }
}

// A cutter goes by its own history if it has any, and otherwise by its type's.
pub fn estimate(saved: Cutter, of_type: Tally) -> Life {
  spec thickness =
    saved.details.starting_thickness.units - saved.sharpenings.sum(it => it.ground.units)
  spec spare = thickness - saved.details.minimum_thickness.units

  // A cutter below its minimum thickness contributes no future gears, and no other is written off.
  claim if spare < 0 { result.gears_left() == 0 and result.sharpenings_left() == 0 }
  claim (result is :finished) == (spare < 0)

  claim if result is :estimated(working) {
    // The sharpenings that are counted on, at the average grind, never take it below its minimum.
    working.sharpenings_left * working.history.ground.units <= spare * working.history.runs
      // One more would.
      and (working.sharpenings_left + 1) * working.history.ground.units
        > spare * working.history.runs
  }

  // It never promises a negative number of gears, or more than an average run from each edge.
  claim if result is :estimated(working) {
    0 <= working.gears_left
      and working.gears_left * working.history.runs
        <= (working.sharpenings_left + 1) * working.history.gears
  }

  if saved.is_worn_out() { return :finished }

  own = tally_of(saved.sharpenings)
  history = if own.runs > 0 { own } else { of_type }
  if history.runs == 0 { return :unknown }

  sharpenings_left = grinds_within(saved.thickness() - saved.details.minimum_thickness, history)
  has_edge = saved.place is not :waiting(_)
  gears_per_run = history.gears / history.runs
  runs_left = if has_edge { sharpenings_left + 1 } else { sharpenings_left }
  :estimated(Working {
    history,
    is_borrowed: own.runs == 0,
    sharpenings_left,
    has_edge,
    gears_per_run,
    gears_left: runs_left * gears_per_run,
  })
}

// How many average grinds fit in `spare`, rounded down. It multiplies first, since an average that
// had been rounded could gain or lose a sharpening.
fn grinds_within(spare: Mm, history: Tally) -> Int {
  require spare >= 0 and history.runs > 0

  spare.units * history.runs / history.ground.units
}
