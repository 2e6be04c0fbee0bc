// A cutter as the page shows it.
import fields
import server/backend { User }
import ../share/measures { Mm }
import ./access
import ./account
import ./cutter { Cutter, Loan, Status }
import ./state { State }

pub data Listed {
  key id: Text,
  number: Text,
  type_name: Text,
  status: Status,
  thickness: Mm,
  minimum: Mm,
  run: OpenRun?,
}

pub Listed is fields.Fields

// The run of a cutter that's out or waiting. `since` is when it was taken or handed in, and `gears`
// is none until it has been handed in.
pub data OpenRun {
  id: Text,
  operator: Text,
  is_mine: Bool,
  may_change: Bool,
  since: Moment,
  gears: Int? = none,
  note: Text = "",
}

pub fn listed(db: State, user: User, id: Str, saved: Cutter) -> Listed {
  Listed {
    id,
    number: saved.details.number,
    type_name: saved.details.type_name,
    status: saved.status(),
    thickness: saved.thickness(),
    minimum: saved.details.minimum_thickness,
    run: match saved.place {
      :cabinet => none
      :out(loan) => open_run(db, user, loan)
      :waiting(run) => OpenRun {
        ..open_run(db, user, run.loan),
        since: run.handed_in_at,
        gears: run.gears,
        note: run.note,
      }
    },
  }
}

fn open_run(db: State, user: User, loan: Loan) -> OpenRun {
  OpenRun {
    id: loan.run_id,
    operator: account.name_of(db, loan.operator_id),
    is_mine: loan.operator_id == user.id,
    may_change: access.may_change_run(user.id, user.role, loan),
    since: loan.taken_at,
  }
}
