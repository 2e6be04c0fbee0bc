// What the claims of several modules mean, in the words of NOTES.md. None of this is built, and it
// doesn't call the code that works out an estimate or tests a user. A `register` is every cutter,
// with its id.
import server/backend { Tx }
import ./cutter { Cutter, Job, JobPosition, Loan, Run, Sharpening }
import ./life { Tally }

pub spec fn is_counted(it: Sharpening) -> Bool { it.run.gears > 0 and not it.was_damaged }

// A Tally as a proof sees it, with no limit on its numbers.
pub spec data Sums { runs: Int, gears: Int, microns: Int }

pub spec fn sums_in(tally: Tally) -> Sums {
  Sums { runs: tally.runs, gears: tally.gears, microns: tally.ground.units }
}

pub spec fn sums_of(sharpenings: [Sharpening]) -> Sums {
  Sums {
    runs: sharpenings.count(is_counted),
    gears: sharpenings.sum(it => if is_counted(it) { it.run.gears } else { 0 }),
    microns: sharpenings.sum(it => if is_counted(it) { it.ground.units } else { 0 }),
  }
}

pub spec fn rows_of_type(register: [(Text, Cutter)], type_key: Str) -> [(Text, Cutter)] {
  register.filter(it => it.1.details.type_key() == type_key)
}

pub spec fn sharpenings_of_type(register: [(Text, Cutter)], type_key: Str) -> [Sharpening] {
  rows_of_type(register, type_key).flat_map(it => it.1.sharpenings)
}

pub spec fn sums_of_type(register: [(Text, Cutter)], type_key: Str) -> Sums {
  sums_of(sharpenings_of_type(register, type_key))
}

pub spec fn spare_microns(saved: Cutter) -> Int {
  saved.details.starting_thickness.units
    - saved.sharpenings.sum(it => it.ground.units)
    - saved.details.minimum_thickness.units
}

pub spec fn fits(grinds: Int, history: Tally, microns: Int) -> Bool {
  grinds * history.ground.units <= microns * history.runs
}

pub spec fn is_finished(saved: Cutter) -> Bool {
  spare_microns(saved) < 0 or saved.scrapped_for is not none
}

pub spec fn jobs_on_edge(saved: Cutter) -> [Job] {
  if saved.edge is some(run) { run.jobs } else { [] }
}

pub spec fn gears_on_edge(saved: Cutter) -> Int { jobs_on_edge(saved).sum(it => it.gears) }

pub spec fn is_ready_of_type(saved: Cutter, type_key: Str) -> Bool {
  saved.details.type_key() == type_key and saved.place is :cabinet and not is_finished(saved)
}

pub spec fn can_be_called_in(saved: Cutter) -> Bool {
  saved.place is :cabinet and gears_on_edge(saved) > 0 and saved.scrapped_for is none
}

pub spec fn run_at(saved: Cutter, position: Int) -> Run? {
  if position == saved.sharpenings.size { saved.edge } else { saved.sharpenings.get(position)?.run }
}

pub spec fn job_at(saved: Cutter, at: JobPosition) -> Job? {
  run_at(saved, at.run)?.jobs.get(at.job)
}

pub spec fn is_young(saved: Cutter) -> Bool { saved.sharpenings.count(is_counted) < 3 }

spec fn history_of(saved: Cutter, of_type: Sums) -> Sums {
  if is_young(saved) { of_type } else { sums_of(saved.sharpenings) }
}

// What a cutter has left is none if there's no history to go by.
pub spec fn sharpenings_in(saved: Cutter, of_type: Sums) -> Int? {
  if is_finished(saved) { return 0 }
  history = history_of(saved, of_type)
  if history.runs == 0 or history.microns == 0 { return none }
  spare_microns(saved) * history.runs / history.microns
}

pub spec fn gears_in(saved: Cutter, of_type: Sums) -> Int? {
  if is_finished(saved) { return 0 }
  sharpenings = try sharpenings_in(saved, of_type)
  history = history_of(saved, of_type)
  average = history.gears / history.runs
  sharpenings * average + edge_worth(saved, average)
}

pub spec fn average_run(saved: Cutter, of_type: Sums) -> Int? {
  if is_finished(saved) or sharpenings_in(saved, of_type) is none { return none }
  history = history_of(saved, of_type)
  history.gears / history.runs
}

pub spec fn edge_worth(saved: Cutter, average: Int) -> Int {
  if saved.place is :waiting(_) or gears_on_edge(saved) >= average { return 0 }
  average - gears_on_edge(saved)
}

pub spec fn gears_among(saved: Cutter, register: [(Text, Cutter)]) -> Int? {
  gears_in(saved, sums_of_type(register, saved.details.type_key()))
}

// A sum that would leave out a cutter is none.
pub spec fn gears_in_all(cutters: [Cutter], of_type: Sums) -> Int? {
  if cutters.any(it => gears_in(it, of_type) is none) { return none }
  cutters.sum(it => gears_in(it, of_type) else 0)
}

pub spec fn gears_of_type(register: [(Text, Cutter)], type_key: Str) -> Int? {
  gears_in_all(rows_of_type(register, type_key).map(it => it.1), sums_of_type(register, type_key))
}

// A saved rank never changes its meaning, and an operator's is 0.
pub spec fn is_toolroom(tx: Tx) -> Bool { tx.role >= 1 }

// The request names this job, and comes from its operator or the toolroom.
pub spec fn may_act_on(tx: Tx, loan: Loan, job_id: Str) -> Bool {
  loan.job_id == job_id and (loan.operator_id == tx.user_id or is_toolroom(tx))
}
