// How long each type of cutter will last, which tells the toolroom what to order.
import fields
import unicode
import server/backend { Now, User }
import ./cutter { Cutter, Job }
import ./cutter_types { CutterType }
import ./life
import ./meaning { gears_in_all, gears_of_type, rows_of_type, sums_of }
import ./state { State }

const week = 168h

// The pace is taken from this far back, and isn't known until a type has been in use for a while.
const longest_lookback = week * 12
const shortest_lookback = week * 2

// `in_service` counts the cutters that aren't worn out or scrapped. A figure is none if there's too
// little history. A type that isn't in use has a pace of zero and no `weeks_left`.
pub data Supply {
  key name: Text,
  in_service: Int,
  ready: Int,
  gears_left: Int?,
  gears_per_week: Int?,
  weeks_left: Int?,
}

pub Supply is fields.Fields

// A type that has run out has no weeks left, however long ago it was used, until it's retired. One
// that has a cutter out never has the pace of a type that isn't in use. Any other is retired at
// once if it's all scrapped and has no job.
spec fn Supply.is_flagged_fairly(self, cutters: [Cutter]) -> Bool {
  is_retired = cutters.all(it => it.scrapped_for is not none) and @gears_per_week == 0
  is_unused = cutters.all(it => {
    it.scrapped_for is not none
      and it.sharpenings.is_empty()
      and it.edge is none
      and it.place is not :out(_)
  })

  (if is_unused { is_retired and @weeks_left is none })
    and (if @gears_left == 0 {
      if is_retired { @weeks_left is none } else { @weeks_left == 0 }
    })
    and (if cutters.any(it => it.place is :out(_)) { @gears_per_week != 0 })
}

export query by_type(user: User, db: State, now: Now) -> List<Supply> {
  spec register = db.cutters.entries()

  // Each type is listed once, with the sum of the same estimates that the cabinet shows.
  claim succeeds and every supply in result {
    supply.gears_left == gears_of_type(register, unicode.name_key(supply.name))
  }

  claim succeeds and every (_, saved) in register {
    result.count(supply => unicode.name_key(supply.name) == saved.details.type_key()) == 1
  }

  claim succeeds and every supply in result {
    supply.is_flagged_fairly(rows_of_type(register, unicode.name_key(supply.name)).map(it => it.1))
  }

  cutter_types.all(db, user).map(group => supply_of(group, now))
}

fn supply_of(group: CutterType, now: Moment) -> Supply {
  claim result.name == group.name
  claim result.gears_left
    == gears_in_all(group.cutters, sums_of(group.cutters.flat_map(it => it.sharpenings)))
  claim result.is_flagged_fairly(group.cutters)

  of_type = life.tally_of(group.sharpenings())
  lives = group.cutters.map(saved => life.estimate(saved, of_type))
  gears_left: Int? = if lives.any(it => it is :unknown) {
    none
  } else {
    lives.sum(it => it.gears_left() else 0)
  }

  // A type that was scrapped without ever being used has no pace to wait for.
  jobs = group.cutters.flat_map(saved => saved.jobs())
  is_all_scrapped = group.cutters.all(saved => saved.is_scrapped())
  from_jobs: Int? = if jobs.is_empty() and is_all_scrapped { 0 } else { gears_per_week(jobs, now) }

  // A cutter that's out is in use, though its gears aren't known until the job ends.
  is_any_out = group.cutters.any(saved => saved.place is :out(_))
  pace: Int? = if from_jobs == 0 and is_any_out { none } else { from_jobs }

  Supply {
    name: group.name,
    in_service: lives.count(it => it is not :finished),
    ready: group.cutters.count(saved => saved.status() is :ready),
    gears_left,
    gears_per_week: pace,
    weeks_left: weeks_left(gears_left, pace, is_all_scrapped),
  }
}

// A type that has run out comes first whatever its pace, since there may have been nothing to use.
// That only ends once it's unused and all its cutters are scrapped.
fn weeks_left(gears_left: Int?, pace: Int?, is_all_scrapped: Bool) -> Int? {
  if gears_left == 0 and not (is_all_scrapped and pace == 0) { return 0 }
  if pace == 0 { return none }
  (try gears_left) / (try pace)
}

// This is rounded up, so that the weeks that are left err on the short side.
fn gears_per_week(jobs: [Job], now: Moment) -> Int? {
  first_use = try jobs.map(job => job.loan.taken_at).min()
  lookback = min(now - first_use, longest_lookback)
  if lookback < shortest_lookback { return none }

  gears = jobs.filter(job => job.counted_at >= now - lookback).sum(job => Int(job.gears))
  (gears * hours_in(week)).ceil_div(hours_in(lookback))
}

fn hours_in(length: Duration) -> Int { length.ms() / 1h.ms() }
