import server/backend { fake_user }
import ./history
import ./stock
import ./support/samples { hob, register_of }

const week = 168h
const today = Moment.epoch() + week * 100

// It was out for a week.
fn old_run(id: Str, gears: Int, weeks_ago: Int) -> RunV1 {
  at = today - week * weeks_ago
  loan = LoanV1 { run_id: id, operator_id: "ann", taken_at: at - week }
  RunV1 { loan, gears, note: "Run {id}", handed_in_at: at }
}

fn old_cutter(place: PlaceV1) -> CutterV1 {
  past = [old_run("a", 100, 13), old_run("b", 140, 12)].map(run => SharpeningV1 {
    run,
    ground: 0.25,
    was_damaged: false,
    grinder_id: "tess",
    at: today,
  })

  CutterV1 { details: hob("H-1"), sharpenings: past, place }
}

test "a run that an earlier release saved is one job, which has the run's id" {
  run = old_run("c", 60, 1)
  saved = old_cutter(:waiting(run)).upgraded()
  loan = Loan { job_id: "c", operator_id: "ann", taken_at: run.loan.taken_at }
  expect saved.edge_jobs() == [Job { loan, gears: 60, note: "Run c", counted_at: run.handed_in_at }]
  expect saved.place == :waiting(Wait { since: run.handed_in_at, was_called_in: false })
  expect saved.sharpenings.map(it => (it.run.id(), it.run.jobs.size)) == [("a", 1), ("b", 1)]
  expect old_cutter(:out(run.loan)).upgraded().place == :out(loan)
}

test "a cutter that an earlier release saved keeps its thickness, its estimate and its pace" {
  run = old_run("c", 60, 1)
  (place, gears_left, pace) = each<(PlaceV1, Int, Int)>(
    (:cabinet, 840, 12),
    (:out(run.loan), 840, 12),
    (:waiting(run), 720, 17),
  )
  db = register_of([old_cutter(place).upgraded()])
  shown = history.of_cutter(fake_user("ann"), db, "0").cutter
  expect shown.thickness == 11.5 and shown.sharpenings_left == 6 and shown.gears_left == gears_left
  expect stock.by_type(fake_user("ann"), db, today)[0].gears_per_week == pace
}
