// Putting right a figure that was entered wrongly. The log keeps what it was before.
import calls { Edit }
import server/backend { Tx }
import ../share/measures { Gears }
import ./access
import ./cutter { Cutter, Figures, Job, Run, Sharpening }
import ./meaning
import ./state { State }

// An operator can correct their own count until the cutter has been sharpened.
export mutation recount(
  edit db: State,
  edit tx: Tx,
  id: Text,
  run_id: Text,
  change: Edit<Gears>,
) -> Gears {
  spec was = old db.cutters.row(id)
  claim succeeds
    == (was?.place is some(:waiting(_))
      and was?.edge is some(run)
      and meaning.may_act_on(tx, run.jobs[0].loan, run_id)
      and change.over(run.gears) returns _)
  claim if succeeds and was is some(it) and it.edge is some(run) {
    result == change.over(run.gears)
      and db.saved_only(old db, id, Cutter { ..it, edge: recounted(run, result) })
  }

  var saved = access.cutter(db, id)
  run = access.waiting_run(tx, saved, run_id)
  gears = change.over(run.gears)
  if gears == run.gears { return gears }

  saved.edge = recounted(run, gears)
  db.record(edit tx, id, saved, :recounted(was: run.gears, now: gears))
  gears
}

fn recounted(run: Run, gears: Gears) -> Run { Run { jobs: [Job { ..run.jobs[0], gears }], gears } }

// After that, only the toolroom can.
export mutation correct_run(
  edit db: State,
  edit tx: Tx,
  id: Text,
  run_id: Text,
  change: Edit<Figures>,
) -> Figures {
  spec earlier = old db.cutters.row(id)
  spec found = earlier?.sharpenings.find_where(it => it.run.id() == run_id)
  claim if found is none { fails }

  // `State.invariants` says that a saved cutter has some metal.
  claim if earlier is some(it) and it.thickness() > 0 and found is some(at) {
    past = it.sharpenings[at]
    succeeds
      == (meaning.is_toolroom(tx)
        and change.over(past.figures()) returns typed
        and typed.ground.units < it.thickness().units + past.ground.units)
  }

  claim if succeeds and earlier is some(it) and found is some(at) {
    past = it.sharpenings[at]
    corrected = Sharpening {
      ..past,
      run: recounted(past.run, result.gears),
      ground: result.ground,
      was_damaged: result.was_damaged,
    }

    result == change.over(past.figures())
      and db.cutters.row(id) is some(later)
      and later.sharpenings == it.sharpenings.with_item_at(at, corrected)
      and db.saved_only(old db, id, Cutter { ..it, sharpenings: later.sharpenings })
  }

  access.check_is_toolroom(tx.role)
  var saved = access.cutter(db, id)
  position = saved.sharpenings.find_where(it => it.run.id() == run_id)
    else fail calls.not_found("There's no such run.")
  was = saved.sharpenings[position].figures()
  now = change.over(was)
  if now == was { return now }

  saved.sharpenings[position].set_figures(now)
  if saved.thickness() <= 0 {
    fail calls.invalid("That would leave no metal at all.", field: "ground")
  }

  db.record(edit tx, id, saved, :corrected(ordinal: position + 1, was: was, now: now))
  now
}
