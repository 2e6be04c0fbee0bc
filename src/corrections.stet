// Putting right a figure that was entered wrongly. The log keeps what it was before.
import calls { Edit }
import server/backend { Tx }
import ../share/measures { Gears }
import ./access
import ./cutter { Figures, Run }
import ./state { State }

// An operator can correct their own count until the cutter has been sharpened.
export mutation recount(
  edit db: State,
  edit tx: Tx,
  id: Text,
  run_id: Text,
  change: Edit<Gears>,
) -> Gears {
  var saved = access.cutter(db, id)
  run = access.waiting_run(tx, saved, run_id)
  gears = change.over(run.gears)
  if gears == run.gears { return gears }

  saved.place = :waiting(Run { ..run, gears })
  db.record(edit tx, id, saved, :recounted(was: run.gears, now: gears))
  gears
}

// After that, only the toolroom can.
export mutation correct_run(
  edit db: State,
  edit tx: Tx,
  id: Text,
  run_id: Text,
  change: Edit<Figures>,
) -> Figures {
  access.check_is_toolroom(tx.role)
  var saved = access.cutter(db, id)
  position = saved.sharpenings.find_where(it => it.run.loan.run_id == run_id)
    else fail calls.not_found("There's no such run.")
  was = saved.sharpenings[position].figures()
  now = change.over(was)
  if now == was { return now }

  saved.sharpenings[position].set_figures(now)
  if saved.thickness() <= 0 {
    fail calls.invalid("That would leave no metal at all.", field: "ground")
  }

  db.record(edit tx, id, saved, :corrected(ordinal: position + 1, was: was, now: now))
  now
}
