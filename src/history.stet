// All that's known about one cutter.
import fields
import server/backend { User }
import ../share/measures { Gears, Mm }
import ./access
import ./account
import ./cutter { Cutter, Details, Grinding }
import ./events { Event }
import ./life { Life }
import ./listing { Listed, ListedJob }
import ./meaning
import ./state { State }

// A run that has been followed by its sharpening. `ordinal` counts from 1, and `thickness` is what
// the sharpening left. `operators` is for sorting by.
pub data PastRun {
  key id: Text,
  ordinal: Int,
  jobs: List<ListedJob>,
  operators: Text,
  gears: Gears,
  grinding: Grinding,
  microns_per_gear: F64?,
  thickness: Mm,
  grinder: Text,
  sharpened_at: Moment,
}

pub PastRun is fields.Fields

// `operator` names whose job was recounted, if that was someone else's.
pub data Logged { key id: Text, event: Event, name: Text, operator: Text?, at: Moment }

// This is different after every change to the cutter, even one that has been undone.
pub data Version { id: Text, changes: Int }

pub fn version_of(db: State, id: Str) -> Version {
  Version { id, changes: access.log_size(db, id) }
}

// The runs are oldest first, and the log is newest first.
pub data History {
  cutter: Listed,
  version: Version,
  details: Details,
  life: Life,
  gears_cut: Int,
  runs: List<PastRun>,
  log: List<Logged>,
}

export query of_cutter(user: User, db: State, id: Text) -> History {
  claim succeeds == (db.cutters.row(id) is not none)
  claim if db.cutters.row(id) is some(it) { succeeds and result.cutter.describes(it) }

  // It has the same estimate as the cabinet does, and the sums that it shows end in that estimate.
  claim if succeeds {
    result.cutter.id == id and result.cutter.is_estimated_from(db)
  }

  claim if succeeds {
    result.life.gears_left() == result.cutter.gears_left
      and result.life.sharpenings_left() == result.cutter.sharpenings_left
  }

  // Every recorded gear is counted once, whether or not it has been sharpened.
  claim if succeeds and db.cutters.row(id) is some(it) {
    result.gears_cut == it.sharpenings.sum(past => past.run.gears) + meaning.gears_on_edge(it)
  }

  saved = access.cutter(db, id)
  left =
    life.estimate(saved, life.tally_of(access.sharpenings_of_type(db, saved.details.type_key())))
  History {
    cutter: listing.listed(db, user, id, saved, left),
    version: version_of(db, id),
    details: saved.details,
    life: left,
    gears_cut: saved.sharpenings.sum(it => Int(it.run.gears)) + saved.edge_gears(),
    runs: past_runs(db, user, saved),
    log: access.log_of(db, id).map((key, entry) => Logged {
      id: key.1,
      event: entry.event,
      name: account.name_of(db, entry.user_id),
      operator: match entry.event {
        :job_recounted(it) if it.operator_id != entry.user_id => account.name_of(db, it.operator_id)
        else => none
      },
      at: entry.at,
    }),
  }
}

pub fn past_runs(db: State, user: User, saved: Cutter) -> List<PastRun> {
  var runs = List<PastRun>(), thickness: Mm = saved.details.starting_thickness
  for i, sharpening in saved.sharpenings {
    run = sharpening.run
    jobs = listing.listed_jobs(db, user, run, is_sharpened: true)
    thickness -= sharpening.ground
    runs.push(PastRun {
      id: run.id(),
      ordinal: i + 1,
      operators: jobs.map(it => it.operator).join(", "),
      jobs,
      gears: run.gears,
      grinding: sharpening.grinding(),
      microns_per_gear: sharpening.microns_per_gear(),
      thickness,
      grinder: account.name_of(db, sharpening.grinder_id),
      sharpened_at: sharpening.at,
    })
  }

  runs
}
