// Taking a cutter out of service, as when it's broken, lost or thrown away. Its history stays, and
// still counts toward its type's.
import calls { Seen }
import server/backend { Tx }
import ./access
import ./cutter { Reason }
import ./history { Version }
import ./state { State }

export mutation scrap(edit db: State, edit tx: Tx, seen: Seen<Version>, reason: Reason) {
  access.check_is_toolroom(tx.role)
  id = seen.value.id
  var saved = access.cutter(db, id)
  number = copy saved.details.number
  if saved.is_scrapped() { fail calls.invalid("{number} has already been scrapped.") }
  if saved.place is :out(_) { fail calls.invalid("{number} is out. Hand it in first.") }
  seen.check_unchanged(history.version_of(db, id))

  saved.scrapped_for = reason
  db.record(edit tx, id, saved, :scrapped(reason))
}

// The cutter goes back to where it was, so one that was waiting still has to be sharpened.
export mutation restore(edit db: State, edit tx: Tx, seen: Seen<Version>) {
  access.check_is_toolroom(tx.role)
  id = seen.value.id
  var saved = access.cutter(db, id)
  if not saved.is_scrapped() {
    fail calls.invalid("{saved.details.number} is already in service.")
  }

  seen.check_unchanged(history.version_of(db, id))

  saved.scrapped_for = none
  db.record(edit tx, id, saved, :restored)
}
