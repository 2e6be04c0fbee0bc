// A cutter as the page shows it.
import fields
import extra/text_order
import server/backend { User }
import ../share/measures { Gears, Mm }
import ./access
import ./account
import ./cutter { Cutter, Loan, Run, Status, Wait }
import ./life { Life }
import ./meaning { gears_among }
import ./state { State }

// What's left is none if there's no history to go by. `is_borrowed` says that it's estimated from
// all the runs of its type, since it has too few of its own. It has a `loan` while it's out, a
// `wait` while it's waiting, and an `edge` if any job hasn't been sharpened.
pub data Listed {
  key id: Text,
  number: Text,
  type_name: Text,
  status: Status,
  thickness: Mm,
  starting: Mm,
  minimum: Mm,
  sharpenings_left: Int?,
  gears_left: Int?,
  average_run: Int?,
  is_borrowed: Bool,
  loan: ListedLoan?,
  wait: Wait?,
  edge: ListedRun?,
  can_be_called_in: Bool,
}

pub Listed is fields.Fields

// The row has the estimate of the cutter that's saved under its id.
pub spec fn Listed.is_estimated_from(self, db: State) -> Bool {
  saved = db.cutters.row(@id) else return false
  of_type = meaning.sums_of_type(db.cutters.entries(), saved.details.type_key())
  has_averages = not meaning.is_finished(saved) and @gears_left is not none
  @sharpenings_left == meaning.sharpenings_in(saved, of_type)
    and @gears_left == meaning.gears_in(saved, of_type)
    and @average_run == meaning.average_run(saved, of_type)
    and @is_borrowed == (has_averages and meaning.is_young(saved))
}

// The row has the saved cutter's own figures. It's Ready exactly if it can be taken, and says
// whether it can be called in.
pub spec fn Listed.describes(self, saved: Cutter) -> Bool {
  @number == saved.details.number
    and @type_name == saved.details.type_name
    and @starting == saved.details.starting_thickness
    and @minimum == saved.details.minimum_thickness
    and @thickness.units - @minimum.units == meaning.spare_microns(saved)
    and (@edge?.gears else 0) == meaning.gears_on_edge(saved)
    and @can_be_called_in == meaning.can_be_called_in(saved)
    and (@status is :ready) == (saved.place is :cabinet and not meaning.is_finished(saved))
}

pub data ListedLoan { job_id: Text, operator: Text, is_mine: Bool, may_end: Bool, since: Moment }
pub data ListedJob { key id: Text, operator: Text, gears: Gears, note: Text, may_correct: Bool }
pub data ListedRun { id: Text, gears: Gears, jobs: List<ListedJob> }

// Every cutter, in the order of their numbers.
pub fn all(db: State, user: User) -> List<Listed> {
  spec register = db.cutters.entries()
  claim result.size == register.size
  claim every (id, saved) in register { result.any(row => row.id == id and row.describes(saved)) }
  claim every row in result { row.is_estimated_from(db) }
  claim result.sum(it => it.gears_left else 0)
    == register.sum(it => gears_among(it.1, register) else 0)
  claim result.count(it => it.gears_left is none)
    == register.count(it => gears_among(it.1, register) is none)

  cutters = access.all_cutters(db, user)
  tallies = life.tallies_by_type(cutters)
  var rows = cutters.map(((id, saved)) => {
    of_type = tallies.get(saved.details.type_key()) else panic("every cutter's type is tallied")
    listed(db, user, id, saved, life.estimate(saved, of_type))
  })

  prove every i, row in rows {
    row.id == cutters[i].0 and row.gears_left == gears_among(cutters[i].1, cutters)
  }

  prove every i, row in rows { row.describes(cutters[i].1) }
  prove every row in rows { row.is_estimated_from(db) }
  text_order.sort_by(edit rows, it => it.number)
  rows
}

pub fn listed(db: State, user: User, id: Str, saved: Cutter, left: Life) -> Listed {
  claim result.id == id and result.describes(saved)

  Listed {
    id,
    number: saved.details.number,
    type_name: saved.details.type_name,
    status: saved.status(),
    thickness: saved.thickness(),
    starting: saved.details.starting_thickness,
    minimum: saved.details.minimum_thickness,
    sharpenings_left: left.sharpenings_left(),
    gears_left: left.gears_left(),
    average_run: left.average_run(),
    is_borrowed: left is :estimated(working) and working.is_borrowed,
    loan: if saved.place is :out(loan) { listed_loan(db, user, loan) } else { none },
    wait: if saved.place is :waiting(wait) { wait } else { none },
    can_be_called_in: saved.place is :cabinet
      and saved.edge_gears() > 0
      and not saved.is_scrapped(),
    edge: saved.edge.map(run => ListedRun {
      id: run.id(),
      gears: run.gears,
      jobs: listed_jobs(db, user, run),
    }),
  }
}

fn listed_loan(db: State, user: User, loan: Loan) -> ListedLoan {
  ListedLoan {
    job_id: loan.job_id,
    operator: account.name_of(db, loan.operator_id),
    is_mine: loan.operator_id == user.id,
    may_end: access.may_change_job(user.id, user.role, loan),
    since: loan.taken_at,
  }
}

pub fn listed_jobs(db: State, user: User, run: Run, is_sharpened: Bool = false) -> List<ListedJob> {
  run.jobs.map(job => ListedJob {
    id: job.loan.job_id,
    operator: account.name_of(db, job.loan.operator_id),
    gears: job.gears,
    note: job.note,
    may_correct: access.may_correct_job(user.id, user.role, job.loan, is_sharpened),
  })
}
