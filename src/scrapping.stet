// Taking a cutter out of service, as when it's broken, lost or thrown away. Its history stays, and
// still counts toward its type's.
import calls { Seen }
import server/backend { Tx }
import ./access
import ./cutter { Cutter, Reason }
import ./history { Version }
import ./meaning
import ./state { State }

export mutation scrap(edit db: State, edit tx: Tx, seen: Seen<Version>, reason: Reason) {
  spec was = old db.cutters.row(seen.value.id)
  claim succeeds
    == (meaning.is_toolroom(tx)
      and is_current(seen, old db)
      and was is some(it)
      and it.scrapped_for is none
      and it.place is not :out(_))
  claim if succeeds and was is some(it) {
    db.saved_only(old db, seen.value.id, Cutter { ..it, scrapped_for: reason })
  }

  access.check_is_toolroom(tx.role)
  id = seen.value.id
  var saved = access.cutter(db, id)
  number = copy saved.details.number
  if saved.is_scrapped() { fail calls.invalid("{number} has already been scrapped.") }
  if saved.place is :out(_) { fail calls.invalid("{number} is out. Hand it in first.") }
  seen.check_unchanged(history.version_of(db, id))

  saved.scrapped_for = reason
  db.record(edit tx, id, saved, :scrapped(reason))
}

// The cutter goes back to where it was, so one that was waiting still has to be sharpened.
export mutation restore(edit db: State, edit tx: Tx, seen: Seen<Version>) {
  spec was = old db.cutters.row(seen.value.id)
  claim succeeds
    == (meaning.is_toolroom(tx) and is_current(seen, old db) and was?.scrapped_for is not none)
  claim if succeeds and was is some(it) {
    db.saved_only(old db, seen.value.id, Cutter { ..it, scrapped_for: none })
  }

  access.check_is_toolroom(tx.role)
  id = seen.value.id
  var saved = access.cutter(db, id)
  if not saved.is_scrapped() {
    fail calls.invalid("{saved.details.number} is already in service.")
  }

  seen.check_unchanged(history.version_of(db, id))

  saved.scrapped_for = none
  db.record(edit tx, id, saved, :restored)
}

// Nothing has been logged for the cutter since it was shown.
spec fn is_current(seen: Seen<Version>, db: State) -> Bool {
  seen.value.changes == db.log.count_in(:under(seen.value.id))
}
