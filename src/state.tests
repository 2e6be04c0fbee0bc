// These tests break each rule in `State.rules` on purpose. The mutations never do, so nothing else
// would notice if a rule were weakened or removed.
import ../share/measures { Grind }
import ./cutter { Details, Job, Loan, Place, Wait }
import ./support/samples {
  fake_tx, fresh, handed_in_by, hob, job_by, loan_to, out_with, run_by, run_with, sharpened,
}

const scrapped = Cutter { ..fresh(), scrapped_for: "Cracked" }
const waiting = handed_in_by("ann").place

// Only this module can make a State, since its log is read-only elsewhere.
pub fn empty_state() -> State { State {} }

// A `hob` with these jobs on its edge.
fn after_jobs(jobs: List<Job>, place: Place) -> Cutter {
  Cutter { ..fresh(), edge: run_with(jobs), place }
}

fn entry_by(user_id: Str) -> Entry { Entry { event: :taken, user_id, at: Moment.epoch() } }

// Returns the name of the rule that stops `user_id` from making this edit, if one does.
fn broken_by(user_id: Str, before: State, make_edit: fn(edit State)) -> Text? {
  var after = copy before, tx = fake_tx(user_id)
  make_edit(edit after)
  saved_state.run_rules(before, after, edit tx)
  tx.broken_rule.map(rule => "{rule.text()}")
}

// The same, for a change to one cutter. None stands for a cutter that isn't in the register.
fn rule_against(user_id: Str, was: Cutter?, now: Cutter?) -> Text? {
  var before = State {}
  if was is some(saved) { before.cutters.insert("1", saved) }
  broken_by(user_id, before, after => {
    if now is some(saved) { after.cutters.put("1", saved) } else { after.cutters.remove("1") }
    after.log.insert(("1", "entry"), entry_by(user_id))
  })
}

test "only the toolroom can set someone else's name" {
  expect broken_by(each("ann", "tess"), State {}, after => after.names.put("ann", "Ann")) is none
  expect broken_by("bo", State {}, after => after.names.put("ann", "Ann")) is not none
}

test "only the toolroom records thickness" {
  var thicker = fresh(), lenient = fresh()
  thicker.details.starting_thickness = 13
  lenient.details.minimum_thickness = 1
  (was, now) = each<(Cutter?, Cutter)>(
    (none, fresh()),
    (fresh(), thicker),
    (fresh(), lenient),
    (handed_in_by("ann"), sharpened([(100, 0.2)])),
    (sharpened([(100, 0.2)]), sharpened([(100, 0.1)])),
  )
  expect rule_against("tess", was, now) is none
  expect rule_against("ann", was, now) == "only the toolroom records thickness"
}

test "only the toolroom scraps or restores a cutter" {
  (was, now) = each((fresh(), scrapped), (scrapped, fresh()))
  expect rule_against("tess", was, now) is none
  expect rule_against("ann", was, now) == "only the toolroom scraps or restores a cutter"
}

const taking_rule = "a cutter is only taken when it's ready, and in one's own name"

test "a cutter is only taken when it's ready" {
  taker = each("bo", "tess")
  expect rule_against(taker, fresh(), out_with(taker)) is none
  expect rule_against(taker, each(out_with("ann"), handed_in_by("ann")), out_with(taker))
    == taking_rule

  unfit = each(sharpened([(100, 2.001)]), scrapped)
  expect rule_against(taker, unfit, Cutter { ..unfit, place: :out(loan_to(taker)) }) == taking_rule
}

test "a cutter is only taken in one's own name" {
  expect rule_against(each("bo", "tess"), fresh(), out_with("ann")) == taking_rule
  expect rule_against("tess", none, out_with("tess")) == taking_rule
}

test "only its operator or the toolroom can change a job" {
  (was, now) = each(
    (out_with("ann"), fresh()),
    (out_with("ann"), handed_in_by("ann")),
    (handed_in_by("ann"), handed_in_by("ann", gears: 5)),
  )
  expect rule_against(each("ann", "tess"), was, now) is none
  expect rule_against("bo", was, now) == "only its operator or the toolroom can change a job"
}

test "an operator can change their own job on an edge, and not the one beside it" {
  place = each(Place.cabinet, out_with("bo").place, waiting)
  was = after_jobs([job_by("ann"), job_by("bo")], place)
  now = after_jobs([job_by("ann", gears: 0), job_by("bo")], place)
  expect rule_against(each("ann", "tess"), was, now) is none
  expect rule_against("bo", was, now) == "only its operator or the toolroom can change a job"
}

test "a used cutter waits until it's sharpened" {
  expect rule_against("tess", handed_in_by("ann"), sharpened([(100, 0.2)])) is none
  requeued = Cutter {
    ..handed_in_by("ann"),
    place: :waiting(Wait { since: Moment.epoch() + 1s, was_called_in: false }),
  }

  part_used = after_jobs([job_by("ann")], :cabinet)
  expect rule_against(
    "tess",
    handed_in_by("ann"),
    each(fresh(), part_used, requeued, sharpened([(999, 0.2)])),
  ) == "a used cutter waits until it's sharpened"
}

const edge_rule = "a job on the edge is never made up, lost or given to another"

// Ann's loan, with one of its parts changed.
fn altered_loan() -> Loan {
  loan = loan_to("ann")
  each(
    Loan { ..loan, operator_id: "bo" },
    Loan { ..loan, job_id: "another" },
    Loan { ..loan, taken_at: loan.taken_at + 1s },
  )
}

// Ann's job, with a part changed that isn't its count.
fn altered_job() -> Job {
  job = job_by("ann")
  each(
    Job { ..job, loan: altered_loan() },
    Job { ..job, note: "Chipped" },
    Job { ..job, counted_at: job.counted_at + 1s },
  )
}

test "a job keeps its loan when it's handed in or recounted" {
  was = each(out_with("ann"), handed_in_by("ann", gears: 5))
  expect rule_against("tess", was, handed_in_by("ann")) is none

  altered = after_jobs([Job { ..job_by("ann"), loan: altered_loan() }], waiting)
  expect rule_against("tess", was, altered) == edge_rule
}

test "only a job's count changes while it's on the edge" {
  expect rule_against("tess", handed_in_by("ann"), after_jobs([altered_job()], waiting))
    == edge_rule
}

test "only the toolroom calls a cutter in, and only with gears on its edge" {
  rule = "only the toolroom calls a cutter in, and only with gears on its edge"
  part_used = after_jobs([job_by("ann")], :cabinet)
  expect rule_against("tess", part_used, handed_in_by("ann")) is none
  expect rule_against("ann", part_used, handed_in_by("ann")) == rule

  unfit = each(fresh(), after_jobs([job_by("ann", gears: 0)], :cabinet), Cutter {
    ..part_used,
    scrapped_for: "Lost",
  })

  expect rule_against("tess", unfit, Cutter { ..unfit, place: waiting }) == rule
}

test "a cutter that wasn't taken can't be handed in" {
  expect rule_against(each("ann", "tess"), fresh(), handed_in_by("ann")) == edge_rule
  expect rule_against("tess", none, handed_in_by("ann")) == edge_rule
}

test "ending a loan adds one job, after the earlier ones" {
  place = each(waiting, Place.cabinet)
  (first, last) = (job_by("bo"), job_by("ann"))
  was = after_jobs([first], out_with("ann").place)
  expect rule_against("ann", was, after_jobs([first, last], place)) is none
  expect rule_against("ann", was, after_jobs([first], :cabinet)) is none
  expect rule_against("ann", was, after_jobs([first], waiting)) == edge_rule

  wrong = each<List<Job>>([last], [last, first], [first, last, last], [first, first, last])
  expect rule_against("tess", was, after_jobs(wrong, place)) == edge_rule
}

test "a cutter is only put back still sharp if it cut gears and isn't worn out" {
  rule = "a cutter is only put back still sharp if it cut gears and isn't worn out"
  (ground, gears, broken) = each<(Grind, Int, Text?)>((2, 1, none), (2, 0, rule), (2.001, 1, rule))
  thin = sharpened([(100, ground)])
  was = Cutter { ..thin, place: out_with("ann").place }
  expect rule_against("ann", was, Cutter { ..thin, edge: run_by("ann", gears: gears) }) == broken
}

test "a job isn't lost or doubled as its cutter is taken, put back, scrapped or sharpened" {
  (job, out) = (job_by("ann"), out_with("tess"))
  part_used = after_jobs([job], :cabinet)
  (was, now) = each(
    (part_used, out),
    (after_jobs([job], out.place), fresh()),
    (part_used, scrapped),
    (part_used, after_jobs([job, job], :cabinet)),
    (handed_in_by("ann"), Cutter { ..sharpened([(100, 0.2)]), edge: part_used.edge }),
  )
  expect rule_against("tess", was, now) == edge_rule
}

const past_rule = "a past run is never made up, removed or given to another"

test "a past run can be corrected, but keeps its jobs" {
  was = sharpened([(100, 0.2), (100, 0.2)])
  var now = sharpened([(90, 0.1), (80, 0.3)])
  expect rule_against("tess", was, now) is none
  now.sharpenings[each(0, 1)].run =
    run_with(each<List<Job>>([altered_job()], [job_by("ann"), job_by("ann")]))
  expect rule_against("tess", was, now) == past_rule
}

test "a past run is never made up or removed" {
  once = sharpened([(100, 0.2)])
  (was, now) = each<(Cutter?, Cutter)>(
    (once, fresh()),
    (none, once),
    (fresh(), once),
    (out_with("ann"), once),
    (handed_in_by("ann"), Cutter { ..handed_in_by("ann"), sharpenings: once.sharpenings }),
  )
  expect rule_against("tess", was, now) == past_rule
}

test "no two cutters have the same number" {
  var before = State {}
  before.cutters.insert("1", fresh())
  before.cutters.insert("2", Cutter { details: hob("H-2") })
  (id, rule) = (each("2", "new"), "no two cutters have the same number")
  (number, broken) = each<(Str, Text?)>(("H-3", none), ("H-1", rule), (" h-1 ", rule))
  expect broken_by("tess", before, after => {
    after.cutters.put(id, Cutter { details: hob(number) })
    after.log.insert((id, "entry"), entry_by("tess"))
  }) == broken
}

test "no number or type is newly saved with extra spaces" {
  (was, rule) = (each<Cutter?>(none, fresh()), "no number or type is newly saved with extra spaces")
  (name, broken) = each<(Str, Text?)>(
    ("H 1 a", none),
    ("H  1", rule),
    ("H 1  a", rule),
    ("H\t1", rule),
    ("H\u{a0}1", rule),
  )
  details = each(hob(name), hob("H-1", type_name: name))
  expect rule_against("tess", was, Cutter { details }) == broken
}

test "a cutter that already has extra spaces can be used, but can't keep them through an edit" {
  details = hob("H  1", type_name: "Hob  m2")
  was = Cutter { details }
  expect rule_against("ann", was, Cutter { ..out_with("ann"), details }) is none
  expect rule_against("tess", was, Cutter { details: Details { ..details, minimum_thickness: 9 } })
    == "no number or type is newly saved with extra spaces"
}

test "no number or type is newly saved with a format or control character" {
  name = each("H-1\u{200b}", "H\u{ad}-1", "\u{7}H-1", "H-1\u{feff}")
  details = each(hob(name), hob("H-1", type_name: name))
  expect rule_against("tess", each<Cutter?>(none, fresh()), Cutter { details })
    == "no number or type is newly saved with a format or control character"

  // A cutter that already has one can still be used.
  expect rule_against("ann", Cutter { details }, Cutter { ..out_with("ann"), details }) is none
}

test "a minimum is never more than the starting thickness" {
  was = each<Cutter?>(none, fresh())
  var now = fresh()
  now.details.starting_thickness = 10
  expect rule_against("tess", was, now) is none
  now.details.minimum_thickness = 10.001
  expect rule_against("tess", was, now) == "a minimum is never more than the starting thickness"
}

test "a scrapped cutter is never out" {
  expect rule_against("tess", out_with("ann"), Cutter { ..scrapped, place: out_with("ann").place })
    == "a scrapped cutter is never out"
}

test "a cutter always has some metal left" {
  expect rule_against("tess", handed_in_by("ann"), sharpened([(100, 12)]))
    == "a cutter always has some metal left"
}

test "a cutter is never deleted" {
  expect rule_against("tess", fresh(), none) == "a cutter is never deleted"
}

test "every change to a cutter is logged" {
  expect broken_by("tess", State {}, after => {
    after.cutters.insert("1", fresh())
    if each(false, true) { after.log.insert(("another", "entry"), entry_by("tess")) }
  }) == "every change to a cutter is logged"
}

test "the log is only added to, and in one's own name" {
  var before = State {}
  before.log.insert(("1", "a"), entry_by("ann"))
  rule = "the log is only added to, and in one's own name"
  expect broken_by("tess", before, after => after.log.put(("1", "b"), entry_by("tess"))) is none
  expect broken_by("tess", before, after => after.log.put(("1", "b"), entry_by("ann"))) == rule
  expect broken_by("tess", before, after => after.log.put(("1", "a"), entry_by("tess"))) == rule
  expect broken_by("tess", before, after => after.log.remove(("1", "a"))) == rule
}
