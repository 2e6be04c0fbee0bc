import ../share/measures { Grind }
import ./support/samples { handed_in_by, job_by, out_with, run_with, sharpened }

// Each of these cutters starts at 12 mm, and has a minimum of 10 mm. `others` has the runs of the
// rest of its type.
fn left(saved: Cutter, others: Tally = Tally {}) -> (Int?, Int?) {
  life = estimate(saved, others.plus(tally_of(saved.sharpenings)))
  (life.sharpenings_left(), life.gears_left())
}

test "sharpenings are rounded down, and so are the gears in a run" {
  // 1.45 mm at 0.275 mm each is 5.27 sharpenings. With the edge that it has, that's 6 runs of 110.
  expect left(sharpened([(100, 0.25), (121, 0.3)])) == (some(5), some(660))

  // 6.97 is still 6.
  expect left(sharpened([(100, 0.251)])) == (some(6), some(700))
}

test "a sharpening that lands exactly on the minimum counts" {
  expect left(sharpened([(100, 0.25)])) == (some(7), some(800))

  // The average grind is a sixth of a millimeter, which isn't a whole number of micrometers.
  expect left(sharpened([(90, 0.2), (90, 0.2), (90, 0.1)])) == (some(9), some(900))
}

test "a cutter at its minimum has one run left, and one below it has none" {
  expect left(sharpened([(100, 2)])) == (some(0), some(100))
  expect left(sharpened([(100, 2.001)])) == (some(0), some(0))
}

test "a cutter that's waiting has used its edge" {
  waiting = handed_in_by("ann").place
  expect left(Cutter { ..sharpened([(100, 0.25)]), place: waiting }) == (some(7), some(700))
  expect left(Cutter { ..sharpened([(100, 1.5)]), place: waiting }) == (some(0), some(0))
}

test "an edge is worth an average run less its jobs, and never less than zero" {
  (gears, worth) = each((0, 70), (69, 1), (70, 0), (71, 0), (999_970, 0))
  edge = run_with([job_by("ann", gears: 30), job_by("bo", gears: gears)])
  ready = Cutter { ..sharpened([(100, 0.25)]), edge }
  expect left(ready) == (some(7), some(700 + worth))
  expect left(Cutter { ..ready, place: out_with("ann").place }) == (some(7), some(700 + worth))
  expect left(Cutter { ..ready, place: handed_in_by("ann").place }) == (some(7), some(700))
  expect left(Cutter { ..sharpened([]), edge }) == (none, none)
}

test "a cutter goes by its type until it has three runs of its own" {
  others = Tally { runs: 2, gears: 100, ground: 1 }
  run = (100, Grind(0.25))
  expect left(sharpened([])) == (none, none)
  expect left(sharpened([]), others: others) == (some(4), some(250))

  // With its own, the type's runs average 0.417 mm and 66 gears, and then 0.375 mm and 75.
  expect left(sharpened([run]), others: others) == (some(4), some(330))
  expect left(sharpened([run, run]), others: others) == (some(4), some(375))
  expect left(sharpened([run, run, run]), others: others) == (some(5), some(600))

  // A run that cut no gears isn't one of the three.
  expect left(sharpened([run, run, (0, 0.25)]), others: others) == (some(3), some(300))
}

test "damage costs a cutter its metal, but isn't expected to happen again" {
  var chipped = sharpened([(100, 0.25), (10, 0.9), (0, 0.1)])
  chipped.sharpenings[1].was_damaged = true
  expect left(chipped) == (some(3), some(400))
}

test "a cutter whose only sharpenings weren't counted still goes by its type" {
  var chipped = sharpened([(10, 0.9), (0, 0.1)])
  chipped.sharpenings[0].was_damaged = true
  of_type = Tally { runs: 2, gears: 101, ground: 0.6 }
  expect estimate(chipped, Tally {}) is :unknown
  expect estimate(chipped, of_type) == :estimated(Working {
    history: of_type,
    is_borrowed: true,
    sharpenings_left: 3,
    has_edge: true,
    gears_per_run: 50,
    edge_left: 50,
    gears_left: 200,
  })
}

type SmallRun = Int where 1 <= it <= 500
type SmallGrind = Int where 1 <= it <= 400

test "the estimate is what grinding step by step would give" (runs: List<(SmallRun, SmallGrind)>) {
  if runs.is_empty() { return }
  saved = sharpened(runs.map(((gears, microns)) => (Int(gears), Grind(Mm.units(microns)))))
  (gears, microns) = (runs.sum(it => Int(it.0)), runs.sum(it => Int(it.1)))

  // Thickness is counted in parts of a micrometer, so that the average grind is a whole number.
  var thickness = (12_000 - microns) * runs.size, cut = 0
  while thickness >= 10_000 * runs.size {
    cut += gears / runs.size
    thickness -= microns
  }

  expect left(saved).1 == cut
}
