// Who may do what. Queries and mutations get their rows from these functions, and don't test the
// user themselves.
import calls
import server/backend { Tx, User }
import ./cutter { Cutter, JobPosition, Loan, Run, Sharpening }
import ./events { Entry }
import ./meaning
import ./roles
import ./state { State }

// Everyone who is signed in may see every cutter. They're listed by id.
pub fn all_cutters(db: State, _user: User) -> List<(Text, Cutter)> {
  claim identical(result, db.cutters.entries())

  db.cutters.all().to_list()
}

pub fn cutter(db: State, id: Str) -> Cutter {
  db.cutters.get(id) else fail calls.not_found("There's no such cutter.")
}

// Newest first.
pub fn log_of(db: State, id: Str) -> Map<(Text, Text), Entry> {
  db.log.all().under(id).reversed().to_map()
}

pub fn log_size(db: State, id: Str) -> Int { db.log.count_under(id) }

pub fn cutters_of_type(db: State, type_key: Str) -> List<(Text, Cutter)> {
  claim identical(result, meaning.rows_of_type(db.cutters.entries(), type_key))

  found = db.cutters.all_with_key(it => it.type_name, type_key).to_list()

  // The index and the filter give the same rows, and both give them in the order of their ids.
  spec wanted = meaning.rows_of_type(db.cutters.entries(), type_key)
  prove every row in found { db.cutters.entries().has(row) }
  prove every (id, _) in wanted { db.cutters.rows_with(it => it.type_name, type_key).has(id) }
  prove every row in wanted { found.map(it => it.0).has(row.0) }
  prove every row in wanted { found.has(row) }
  prove wanted.strictly_sorted((a, b) => a.0 < b.0)
  proof same_members_sorted(found, wanted, (a, b) => a.0 < b.0)
  found
}

pub fn sharpenings_of_type(db: State, type_key: Str) -> List<Sharpening> {
  claim identical(result, meaning.sharpenings_of_type(db.cutters.entries(), type_key))

  cutters_of_type(db, type_key).flat_map(it => it.1.sharpenings)
}

pub fn check_is_toolroom(rank: Int) {
  if not roles.is_toolroom(rank) { fail calls.forbidden("Only the toolroom can do that.") }
}

// The toolroom can act for an operator, who may have gone home or left.
pub fn may_change_job(user_id: Str, rank: Int, loan: Loan) -> Bool {
  loan.operator_id == user_id or roles.is_toolroom(rank)
}

// Returns the cutter's loan, if it's still the one for `job_id` and the caller may end it.
pub fn loan_to_end(tx: Tx, saved: Cutter, job_id: Str) -> Loan {
  number = saved.details.number
  if saved.place is :out(loan) and loan.job_id == job_id {
    check_may_change_job(tx, number, loan)
    return loan
  }

  fail calls.invalid("{number} has already been handed in or put back.")
}

// A swap's new cutter is for whoever had the dull one, and nobody can take one in another's name.
pub fn check_may_take_next(tx: Tx, dull: Cutter) {
  if dull.place is :out(loan) and loan.operator_id == tx.user_id { return }
  fail calls.forbidden(
    "Only the person who took {dull.details.number} can swap it. Hand it in instead."
  )
}

// An operator's own job is only theirs to correct until it has been sharpened.
pub fn may_correct_job(user_id: Str, rank: Int, loan: Loan, is_sharpened: Bool) -> Bool {
  if is_sharpened { roles.is_toolroom(rank) } else { may_change_job(user_id, rank, loan) }
}

// Returns where a job is, and its run, if the caller may correct it.
pub fn job_to_correct(tx: Tx, saved: Cutter, job_id: Str) -> (JobPosition, Run) {
  (at, run) = saved.find_job(job_id) else fail calls.not_found("There's no such job.")
  (number, loan) = (saved.details.number, run.jobs[at.job].loan)
  check_may_change_job(tx, number, loan)
  if not may_correct_job(tx.user_id, tx.role, loan, at.run < saved.sharpenings.size) {
    fail calls.forbidden(
      "{number} has already been sharpened, so only the toolroom can correct that."
    )
  }

  (at, run)
}

fn check_may_change_job(tx: Tx, number: Str, loan: Loan) {
  if not may_change_job(tx.user_id, tx.role, loan) {
    fail calls.forbidden("Only the person who took {number}, or the toolroom, can do that.")
  }
}
