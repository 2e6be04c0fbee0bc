// Recording what the toolroom grinds away.
import calls
import server/backend { Tx }
import ../share/measures { Grind }
import ./access
import ./cutter { Sharpening }
import ./state { State }

// A grind that leaves the cutter below its minimum is recorded too, since it has happened.
export mutation sharpen(
  edit db: State,
  edit tx: Tx,
  id: Text,
  run_id: Text,
  ground: Grind,
  was_damaged: Bool,
) {
  access.check_is_toolroom(tx.role)
  var saved = access.cutter(db, id)
  run = access.waiting_run(tx, saved, run_id)
  if ground >= saved.thickness() {
    fail calls.invalid("It's only {saved.thickness()} mm thick.", field: "ground")
  }

  saved.sharpenings.push(Sharpening {
    run,
    ground,
    was_damaged,
    grinder_id: tx.user_id,
    at: tx.now,
  })

  saved.place = :cabinet
  db.record(edit tx, id, saved, :sharpened(ground))
}
