// Cutters as they're saved, a State to hold them, and other values for tests that need no server.
import unicode
import server/saved_state
import ../../share/measures { Grind }
import ../cutter { Cutter, Details, Job, Loan, Number, Run, Sharpening, TypeName, Wait }
import ../roles { Role }
import ../state { State, empty_state }

// A cutter with 2 mm to grind away.
pub fn hob(number: Number, type_name: TypeName = "Hob m2") -> Details {
  Details { number, type_name, starting_thickness: 12, minimum_thickness: 10 }
}

// A `hob` that has never been used.
pub fn fresh(number: Number = "H-1", type_name: TypeName = "Hob m2") -> Cutter {
  Cutter { details: hob(number, type_name: type_name) }
}

pub fn loan_to(operator_id: Str) -> Loan {
  Loan { job_id: "job", operator_id, taken_at: Moment.epoch() }
}

pub fn job_by(operator_id: Str, gears: Int = 100) -> Job {
  Job { loan: loan_to(operator_id), gears, note: "", counted_at: Moment.epoch() }
}

pub fn run_with(jobs: List<Job>) -> Run { cutter.run_of(jobs) else panic("it's too long") }

pub fn run_by(operator_id: Str, gears: Int = 100) -> Run {
  run_with([job_by(operator_id, gears: gears)])
}

pub fn out_with(operator_id: Str) -> Cutter {
  Cutter { ..fresh(), place: :out(loan_to(operator_id)) }
}

pub fn handed_in_by(operator_id: Str, gears: Int = 100) -> Cutter {
  wait = Wait { since: Moment.epoch(), was_called_in: false }
  Cutter { ..fresh(), edge: run_by(operator_id, gears: gears), place: :waiting(wait) }
}

// A `hob` that's back in the cabinet, with one sharpening for each `(gears, ground)`.
pub fn sharpened(history: [(Int, Grind)]) -> Cutter {
  sharpenings = history.map(((gears, ground)) => Sharpening {
    run: run_by("ann", gears: gears),
    ground,
    was_damaged: false,
    grinder_id: "tess",
    at: Moment.epoch(),
  })

  Cutter { ..fresh(), sharpenings }
}

// The ids count up from "0". No rule is checked, so these may be as an earlier release saved them.
pub fn register_of(cutters: [Cutter]) -> State {
  var db = empty_state()
  for i, saved in cutters { db.cutters.insert("{i}", saved) }
  db
}

// Tess is in the toolroom, and everyone else is an operator.
pub fn fake_tx(user_id: Str) -> saved_state.Tx {
  role: Role = if user_id == "tess" { :toolroom } else { :operator }
  saved_state.fake_tx(user_id, Moment.epoch(), role.rank())
}

pub fn names_in(db: State) -> List<Text> {
  db.cutters.all().values().map(it => "{it.details.number}: {it.details.type_name}")
}

// Every character that has one of Unicode's properties, apart from white space.
pub fn chars_with(property: Str) -> List<Char> {
  var found = List<Char>()
  for range in (unicode.property_ranges(property) else panic("it's a property")).chunks(2) {
    for code in range[0]..=range[1] { found.push(Char(code)) }
  }

  found.filter(c => not c.is_space())
}
