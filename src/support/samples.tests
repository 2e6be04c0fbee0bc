// Cutters as they're saved, for tests that need no server.
import ../../share/measures { Grind }
import ../cutter { Cutter, Details, Job, Loan, Number, Run, Sharpening, TypeName, Wait }

// A cutter with 2 mm to grind away.
pub fn hob(number: Number, type_name: TypeName = "Hob m2") -> Details {
  Details { number, type_name, starting_thickness: 12, minimum_thickness: 10 }
}

pub const fresh = Cutter { details: hob("H-1") }

pub fn loan_to(operator_id: Str) -> Loan {
  Loan { job_id: "job", operator_id, taken_at: Moment.epoch() }
}

pub fn job_by(operator_id: Str, gears: Int = 100) -> Job {
  Job { loan: loan_to(operator_id), gears, note: "", counted_at: Moment.epoch() }
}

pub fn run_with(jobs: List<Job>) -> Run { cutter.run_of(jobs) else panic("it's too long") }

pub fn run_by(operator_id: Str, gears: Int = 100) -> Run {
  run_with([job_by(operator_id, gears: gears)])
}

pub fn out_with(operator_id: Str) -> Cutter {
  Cutter { ..fresh, place: :out(loan_to(operator_id)) }
}

pub fn handed_in_by(operator_id: Str, gears: Int = 100) -> Cutter {
  wait = Wait { since: Moment.epoch(), was_called_in: false }
  Cutter { ..fresh, edge: run_by(operator_id, gears: gears), place: :waiting(wait) }
}

// A `hob` that's back in the cabinet, with one sharpening for each `(gears, ground)`.
pub fn sharpened(history: [(Int, Grind)]) -> Cutter {
  sharpenings = history.map(((gears, ground)) => Sharpening {
    run: run_by("ann", gears: gears),
    ground,
    was_damaged: false,
    grinder_id: "tess",
    at: Moment.epoch(),
  })

  Cutter { ..fresh, sharpenings }
}
