// Recording what the toolroom grinds away.
import calls
import server/backend { Tx }
import ../share/measures { Grind }
import ./access
import ./cutter { Cutter, Run, Sharpening }
import ./meaning
import ./state { State }

// A grind that leaves the cutter below its minimum is recorded too, since it has happened.
export mutation sharpen(
  edit db: State,
  edit tx: Tx,
  id: Text,
  run_id: Text,
  ground: Grind,
  was_damaged: Bool,
) {
  spec was = old db.cutters.row(id)
  claim succeeds
    == (meaning.is_toolroom(tx)
      and was is some(it)
      and it.scrapped_for is none
      and it.place is :waiting(_)
      and meaning.jobs_on_edge(it).last()?.loan.job_id == run_id
      and ground < it.thickness())
  claim if succeeds and was is some(it) and it.edge is some(run) {
    added = Sharpening { run, ground, was_damaged, grinder_id: tx.user_id, at: tx.now }
    db.cutters.row(id) is some(now)
      and now.sharpenings == it.sharpenings + [added]
      and db.saved_only(old db, id, Cutter {
        ..it,
        sharpenings: now.sharpenings,
        edge: none,
        place: :cabinet,
      })
  }

  access.check_is_toolroom(tx.role)
  var saved = access.cutter(db, id)
  if saved.is_scrapped() {
    fail calls.invalid("{saved.details.number} has been scrapped.")
  }

  run = waiting_run(saved, run_id)
  if ground >= saved.thickness() {
    fail calls.invalid("It's only {saved.thickness()} mm thick.", field: "ground")
  }

  saved.sharpenings.push(Sharpening {
    run,
    ground,
    was_damaged,
    grinder_id: tx.user_id,
    at: tx.now,
  })

  saved.edge = none
  saved.place = :cabinet
  db.record(edit tx, id, saved, :sharpened(ground))
}

fn waiting_run(saved: Cutter, run_id: Str) -> Run {
  if saved.place is :waiting(_) and saved.edge is some(run) and run.id() == run_id { return run }
  fail calls.invalid("{saved.details.number} has already been sharpened after that run.")
}
