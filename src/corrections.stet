// Putting right a figure that was entered wrongly. The log keeps what it was before.
import calls { Edit }
import server/backend { Tx }
import ../share/measures { Gears }
import ./access
import ./cutter { Cutter, Grinding, Job, Sharpening }
import ./events { Recount }
import ./meaning
import ./state { State }
import ./wearing_out { Agreement, may_leave }

// An operator can correct their own count until the cutter has been sharpened, and the toolroom can
// correct any.
export mutation recount(
  edit db: State,
  edit tx: Tx,
  id: Text,
  job_id: Text,
  change: Edit<Gears>,
) -> Gears {
  spec was = old db.cutters.row(id)
  claim succeeds
    == (was is some(it)
      and it.find_job(job_id) is some((at, run))
      and meaning.job_at(it, at) is some(job)
      and meaning.may_act_on(tx, job.loan, job_id)
      and (at.run == it.sharpenings.size or meaning.is_toolroom(tx))
      and change.over(job.gears) returns typed
      and run.gears - job.gears + typed <= 1_000_000)
  claim if succeeds and was is some(it) and it.find_job(job_id) is some((at, run)) {
    result == change.over(run.jobs[at.job].gears)
      and db.cutters.row(id) is some(now)
      and meaning.run_at(now, at.run) is some(corrected)
      and corrected.jobs == run.jobs.with_item_at(at.job, Job { ..run.jobs[at.job], gears: result })
      and differs_only_in_run(it, now, at.run)
      and db.saved_only(old db, id, now)
  }

  var saved = access.cutter(db, id)
  (at, run) = access.job_to_correct(tx, saved, job_id)
  job = run.jobs[at.job]
  gears = change.over(job.gears)
  if gears == job.gears { return gears }

  var jobs = copy run.jobs
  jobs[at.job].gears = gears
  corrected = cutter.run_of(jobs) else fail calls.invalid(cutter.too_many_gears)
  if at.run < saved.sharpenings.size {
    saved.sharpenings[at.run].run = corrected
  } else {
    saved.edge = corrected
  }

  db.record(edit tx, id, saved, :job_recounted(Recount {
    at,
    operator_id: job.loan.operator_id,
    was: job.gears,
    now: gears,
  }))

  gears
}

spec fn differs_only_in_run(was: Cutter, now: Cutter, position: Int) -> Bool {
  past = was.sharpenings.get(position) else return now == Cutter { ..was, edge: now.edge }
  run = meaning.run_at(now, position) else return false
  now == Cutter { ..was, sharpenings: now.sharpenings }
    and now.sharpenings == was.sharpenings.with_item_at(position, Sharpening { ..past, run })
}

// Only the toolroom can correct what was ground off.
export mutation correct_run(
  edit db: State,
  edit tx: Tx,
  id: Text,
  run_id: Text,
  change: Edit<Grinding>,
  agreed: Agreement? = none,
) -> Grinding {
  spec earlier = old db.cutters.row(id)
  spec found = earlier?.sharpenings.find_where(it => it.run.id() == run_id)
  claim if found is none { fails }

  // `State.invariants` says that a saved cutter has some metal.
  claim if earlier is some(it) and it.thickness() > 0 and found is some(at) {
    past = it.sharpenings[at]
    (unground, minimum) = (it.thickness().units + past.ground.units, it.details.minimum_thickness)
    succeeds
      == (meaning.is_toolroom(tx)
        and change.over(past.grinding()) returns typed
        and typed.ground.units < unground
        and (it.is_worn_out() or may_leave(agreed, unground - typed.ground.units, minimum)))
  }

  claim if succeeds and earlier is some(it) and found is some(at) {
    past = it.sharpenings[at]
    corrected = Sharpening { ..past, ground: result.ground, was_damaged: result.was_damaged }

    result == change.over(past.grinding())
      and db.cutters.row(id) is some(later)
      and later.sharpenings == it.sharpenings.with_item_at(at, corrected)
      and db.saved_only(old db, id, Cutter { ..it, sharpenings: later.sharpenings })
  }

  access.check_is_toolroom(tx.role)
  var saved = access.cutter(db, id)
  position = saved.sharpenings.find_where(it => it.run.id() == run_id)
    else fail calls.not_found("There's no such run.")
  (was, was_worn_out) = (saved.sharpenings[position].figures(), saved.is_worn_out())
  grinding = change.over(saved.sharpenings[position].grinding())
  saved.sharpenings[position].ground = grinding.ground
  saved.sharpenings[position].was_damaged = grinding.was_damaged
  now = saved.sharpenings[position].figures()
  if now == was { return grinding }

  if saved.thickness() <= 0 {
    fail calls.invalid("That would leave no metal at all.", field: "ground")
  }

  if not was_worn_out { wearing_out.check_agreed(agreed, saved) }
  db.record(
    edit tx,
    id,
    saved,
    :corrected(ordinal: position + 1, was: was, now: now),
    agreed: agreed,
  )
  grinding
}
