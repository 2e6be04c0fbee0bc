// What operators do on the shop floor: take a cutter, and then hand it in, swap it or put it back.
//
// A screen may be out of date, and a request may come late. So whatever ends a job names that job,
// and can't end a later one.
import calls
import server/backend { Tx }
import ../share/measures { Gears }
import ./access
import ./account
import ./cutter { Cutter, Job, Loan, Note, Place, Wait }
import ./life { Tally }
import ./meaning
import ./replacement { Replacement }
import ./state { State }

export mutation take_out(edit db: State, edit tx: Tx, id: Text) {
  spec was = old db.cutters.row(id)
  claim succeeds == (was is some(it) and it.place is :cabinet and not meaning.is_finished(it))
  claim if succeeds and was is some(it) {
    db.cutters.row(id)?.place is some(:out(loan))
      and Tx.new_id returned loan.job_id
      and loan.operator_id == tx.user_id
      and loan.taken_at == tx.now
      and db.saved_only(old db, id, Cutter { ..it, place: :out(loan) })
  }

  var saved = access.cutter(db, id)
  check_can_be_taken(db, saved)
  saved.place = :out(Loan { job_id: tx.new_id(), operator_id: tx.user_id, taken_at: tx.now })
  db.record(edit tx, id, saved, :taken)
}

fn check_can_be_taken(db: State, saved: Cutter) {
  claim succeeds
    == (saved.place is :cabinet and not saved.is_worn_out() and not saved.is_scrapped())

  number = saved.details.number
  if saved.is_scrapped() { fail calls.invalid("{number} has been scrapped.") }
  match saved.place {
    :cabinet if saved.is_worn_out() =>
      fail calls.invalid("{number} is below its minimum thickness.")
    :cabinet => {}
    :out(loan) => {
      fail calls.invalid("{number} is already out with {account.name_of(db, loan.operator_id)}.")
    }
    :waiting(_) => fail calls.invalid("{number} is waiting to be sharpened.")
  }
}

export mutation hand_in(
  edit db: State,
  edit tx: Tx,
  id: Text,
  job_id: Text,
  gears: Gears,
  note: Note,
) {
  spec was = old db.cutters.row(id)
  claim succeeds == (was is some(it) and may_record(tx, it, job_id, gears))
  claim if succeeds and was is some(it) and it.place is :out(loan) {
    place = Place.waiting(Wait { since: tx.now, was_called_in: false })
    db.cutters.row(id) is some(now)
      and adds_job(it, now, Job { loan, gears, note, counted_at: tx.now })
      and db.saved_only(old db, id, Cutter { ..it, edge: now.edge, place })
  }

  claim if succeeds and was is some(it) {
    db.cutters.row(id) is some(now) and adds_no_life(it, now)
  }

  var saved = access.cutter(db, id)
  loan = access.loan_to_end(tx, saved, job_id)
  add_job(edit saved, Job { loan, gears, note, counted_at: tx.now })
  saved.place = :waiting(Wait { since: tx.now, was_called_in: false })
  db.record(edit tx, id, saved, :handed_in(gears))
}

// Hands a cutter in, and takes another of its type if one is ready. That's one change, so a refusal
// of either part saves neither.
export mutation swap(
  edit db: State,
  edit tx: Tx,
  id: Text,
  job_id: Text,
  gears: Gears,
  note: Note,
) -> Replacement? {
  spec was = old db.cutters.row(id)
  claim succeeds
    == (was is some(it)
      and may_record(tx, it, job_id, gears)
      and it.place is :out(loan)
      and (loan.operator_id == tx.user_id
        or not replacement.any_is_ready(old db, it.details.type_key())))

  // The dull cutter ends up just as a hand-in leaves it.
  claim if succeeds and was is some(it) and it.place is :out(loan) {
    place = Place.waiting(Wait { since: tx.now, was_called_in: false })
    db.cutters.row(id) is some(now)
      and adds_job(it, now, Job { loan, gears, note, counted_at: tx.now })
      and now == Cutter { ..it, edge: now.edge, place }
  }

  claim if succeeds and was is some(it) {
    db.cutters.row(id) is some(now) and adds_no_life(it, now)
  }

  // Its operator gets the best of those that were ready, if there were any.
  claim if succeeds and was is some(it) {
    (result is not none) == replacement.any_is_ready(old db, it.details.type_key())
  }

  claim if succeeds and result is some(next) and was is some(it) and it.place is :out(ended) {
    next.is_best_in(old db, it.details.type_key())
      and old db.cutters.row(next.id) is some(ready)
      and db.cutters.row(next.id)?.place is some(:out(loan))
      and Tx.new_id returned loan.job_id
      and loan.operator_id == ended.operator_id
      and loan.taken_at == tx.now
      and db.cutters.row(next.id) == Cutter { ..ready, place: :out(loan) }
  }

  // Nobody is sent back to the cutter that they gave up, or given one that they aren't told of.
  claim if succeeds { result?.id != id }
  claim if succeeds {
    every other: Text {
      other == id or other == result?.id or db.cutters.row(other) == old db.cutters.row(other)
    }
  }

  dull = access.cutter(db, id)
  chosen = replacement.choose(db, dull.details.type_key())
  hand_in(edit db, edit tx, id, job_id, gears, note)
  next = try chosen

  // The dull cutter was out, so another was chosen, and the hand-in has left that one ready.
  prove next.id != id and identical(db.cutters.row(next.id), old db.cutters.row(next.id))
  prove db.cutters.row(next.id) is some(it) and it.place is :cabinet and not meaning.is_finished(it)
  access.check_may_take_next(tx, dull)
  take_out(edit db, edit tx, next.id)
  next
}

// The cutter is ready again, with this job's gears on its edge.
export mutation put_back_sharp(
  edit db: State,
  edit tx: Tx,
  id: Text,
  job_id: Text,
  gears: Gears,
  note: Note,
) {
  spec was = old db.cutters.row(id)
  claim succeeds
    == (was is some(it)
      and may_record(tx, it, job_id, gears)
      and gears >= 1
      and meaning.spare_microns(it) >= 0)
  claim if succeeds and was is some(it) and it.place is :out(loan) {
    db.cutters.row(id) is some(now)
      and adds_job(it, now, Job { loan, gears, note, counted_at: tx.now })
      and db.saved_only(old db, id, Cutter { ..it, edge: now.edge, place: :cabinet })
  }

  claim if succeeds and was is some(it) {
    db.cutters.row(id) is some(now) and adds_no_life(it, now)
  }

  var saved = access.cutter(db, id)
  loan = access.loan_to_end(tx, saved, job_id)
  if saved.is_worn_out() {
    fail calls.invalid("{saved.details.number} is below its minimum thickness. Hand it in instead.")
  }

  if gears == 0 {
    fail calls.invalid("If it cut no gears, put it back unused.", field: "gears")
  }

  add_job(edit saved, Job { loan, gears, note, counted_at: tx.now })
  saved.place = :cabinet
  db.record(edit tx, id, saved, :put_back_sharp(gears))
}

fn add_job(edit saved: Cutter, job: Job) {
  saved.edge = cutter.run_of(saved.edge_jobs() + [job])
    else fail calls.invalid(cutter.too_many_gears, field: "gears")
}

// For a cutter that has cut nothing since it was taken.
export mutation put_back(edit db: State, edit tx: Tx, id: Text, job_id: Text) {
  spec was = old db.cutters.row(id)
  claim succeeds == (was?.place is some(:out(loan)) and meaning.may_act_on(tx, loan, job_id))
  claim if succeeds and was is some(it) {
    db.saved_only(old db, id, Cutter { ..it, place: :cabinet })
  }

  var saved = access.cutter(db, id)
  _ = access.loan_to_end(tx, saved, job_id)
  saved.place = :cabinet
  db.record(edit tx, id, saved, :put_back)
}

// The cutter is out for this job, which the caller may end, and its run has room for the gears.
spec fn may_record(tx: Tx, saved: Cutter, job_id: Str, gears: Int) -> Bool {
  saved.place is :out(loan)
    and meaning.may_act_on(tx, loan, job_id)
    and meaning.gears_on_edge(saved) + gears <= 1_000_000
}

spec fn adds_job(was: Cutter, now: Cutter, job: Job) -> Bool {
  meaning.jobs_on_edge(now) == meaning.jobs_on_edge(was) + [job]
}

// Whatever its type's history, a job never raises a cutter's gears left or changes its thickness.
// Nor does it change that history, or give an estimate to a cutter that had none.
spec fn adds_no_life(was: Cutter, now: Cutter) -> Bool {
  now.thickness() == was.thickness()
    and now.sharpenings == was.sharpenings
    and every of_type: Tally {
      before = meaning.gears_in(was, meaning.sums_in(of_type))
      after = meaning.gears_in(now, meaning.sums_in(of_type))
      (after is none) == (before is none) and (after else 0) <= (before else 0)
    }
}
