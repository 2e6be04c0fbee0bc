// Calling a cutter in, and recording what the toolroom grinds away.
import calls { Seen }
import server/backend { Tx }
import ../share/measures { Gears, Grind, Mm }
import ./access
import ./cutter { Cutter, Place, Run, Sharpening, Wait }
import ./meaning
import ./state { State }
import ./wearing_out { Agreement, may_leave }

// What the toolroom saw on the cutter `id` when it chose to call it in.
pub data SeenEdge { id: Text, run_id: Text, gears: Gears }

// This can't be undone without grinding, so it's refused if the edge isn't as it was shown.
export mutation call_in(edit db: State, edit tx: Tx, seen: Seen<SeenEdge>) {
  spec was = old db.cutters.row(seen.value.id)
  claim succeeds
    == (meaning.is_toolroom(tx)
      and was is some(it)
      and meaning.can_be_called_in(it)
      and meaning.jobs_on_edge(it).last()?.loan.job_id == seen.value.run_id
      and meaning.gears_on_edge(it) == seen.value.gears)
  claim if succeeds and was is some(it) {
    place = Place.waiting(Wait { since: tx.now, was_called_in: true })
    db.saved_only(old db, seen.value.id, Cutter { ..it, place })
  }

  access.check_is_toolroom(tx.role)
  id = seen.value.id
  var saved = access.cutter(db, id)
  run = run_to_call_in(saved)
  seen.check_unchanged(SeenEdge { id, run_id: run.id(), gears: run.gears })

  saved.place = :waiting(Wait { since: tx.now, was_called_in: true })
  db.record(edit tx, id, saved, :called_in(run.gears))
}

fn run_to_call_in(saved: Cutter) -> Run {
  number = saved.details.number
  if saved.is_scrapped() { fail calls.invalid("{number} has been scrapped.") }
  match saved.place {
    :cabinet if saved.edge is some(run) and run.gears > 0 => run
    :cabinet => fail calls.invalid("{number} has no gears on its edge.")
    :out(_) => fail calls.invalid("{number} is out, so it can't be called in.")
    :waiting(_) => fail calls.invalid("{number} is already waiting to be sharpened.")
  }
}

// Returns the thickness that's left. A grind that leaves the cutter below its minimum is recorded
// too, since it has happened, once the person has agreed to that.
export mutation sharpen(
  edit db: State,
  edit tx: Tx,
  id: Text,
  run_id: Text,
  ground: Grind,
  was_damaged: Bool,
  agreed: Agreement? = none,
) -> Mm {
  spec was = old db.cutters.row(id)
  claim succeeds
    == (meaning.is_toolroom(tx)
      and was is some(it)
      and it.scrapped_for is none
      and it.place is :waiting(_)
      and meaning.jobs_on_edge(it).last()?.loan.job_id == run_id
      and ground < it.thickness()
      and may_leave(agreed, it.thickness().units - ground.units, it.details.minimum_thickness))
  claim if succeeds { db.cutters.row(id)?.thickness() == result }
  claim if succeeds and was is some(it) and it.edge is some(run) {
    added = Sharpening { run, ground, was_damaged, grinder_id: tx.user_id, at: tx.now }
    db.cutters.row(id) is some(now)
      and now.sharpenings == it.sharpenings + [added]
      and db.saved_only(old db, id, Cutter {
        ..it,
        sharpenings: now.sharpenings,
        edge: none,
        place: :cabinet,
      })
  }

  access.check_is_toolroom(tx.role)
  var saved = access.cutter(db, id)
  if saved.is_scrapped() {
    fail calls.invalid("{saved.details.number} has been scrapped.")
  }

  run = waiting_run(saved, run_id)
  if ground >= saved.thickness() {
    fail calls.invalid("It's only {saved.thickness()} mm thick.", field: "ground")
  }

  saved.sharpenings.push(Sharpening {
    run,
    ground,
    was_damaged,
    grinder_id: tx.user_id,
    at: tx.now,
  })

  saved.edge = none
  saved.place = :cabinet
  wearing_out.check_agreed(agreed, saved)
  thickness = saved.thickness()
  db.record(edit tx, id, saved, :sharpened(ground), agreed: agreed)
  thickness
}

fn waiting_run(saved: Cutter, run_id: Str) -> Run {
  if saved.place is :waiting(_) and saved.edge is some(run) and run.id() == run_id { return run }
  fail calls.invalid("{saved.details.number} has already been sharpened after that run.")
}
