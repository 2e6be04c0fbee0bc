// The cabinet, a cutter's screen, the stock and the wear chart each find a type's runs in their own
// way. These tests draw whole cabinets, and compare each with a slow model.
import server/backend { fake_user }
import ../share/measures { Grind, Mm, Thickness }
import ./cabinet
import ./cutter { Cutter, Details, Place, Sharpening }
import ./history
import ./stock
import ./trend
import ./wear
import ./support/samples { handed_in_by, job_by, out_with, register_of, run_by, run_with }

// Two of these are one type, and a third only looks like it.
table Spelling | typed: Str | type_key: Str {
  hob          | "Hob m2"   | "hob m2"
  loud_hob     | " HOB M2 " | "hob m2"
  another_hob  | "Hob m2.5" | "hob m2.5"
  shaper       | "Shaper"   | "shaper"
}

type Where = cabinet | out | waiting
type FewGears = Int where 0 <= it <= 300
type FewMicrons = Int where 1 <= it <= 400
type Spare = Int where 0 <= it <= 2_000
data DrawnRun { gears: FewGears, microns: FewMicrons, was_damaged: Bool }
type DrawnRuns = List<DrawnRun> where it.size <= 6
type Fate = in_use | kept | scrapped  // Most cutters aren't scrapped.
type SmallJob = Int where 0 <= it <= 100
type DrawnJobs = List<SmallJob> where it.size <= 3

data Drawn {
  spelling: Spelling,
  spare: Spare,
  runs: DrawnRuns,
  edge: DrawnJobs,
  place: Where,
  fate: Fate,
}

fn saved_as(number: Int, drawn: Drawn) -> Cutter {
  var jobs = drawn.edge.map(gears => job_by("bo", gears: gears))
  if drawn.place is :waiting { jobs.push(job_by("ann")) }
  Cutter {
    details: Details {
      number: "H-{number}",
      type_name: drawn.spelling.typed,
      starting_thickness: 12,
      minimum_thickness: Thickness(Mm.units(12_000 - drawn.spare)),
    },
    sharpenings: drawn.runs.map(run => Sharpening {
      run: run_by("ann", gears: run.gears),
      ground: Grind(Mm.units(run.microns)),
      was_damaged: run.was_damaged,
      grinder_id: "tess",
      at: Moment.epoch(),
    }),
    edge: if jobs.is_empty() { none } else { run_with(jobs) },
    place: match drawn.place {
      :cabinet => Place.cabinet
      :out => out_with("ann").place
      :waiting => handed_in_by("ann").place
    },
    scrapped_for: if drawn.fate is :scrapped { "Cracked" } else { none },
  }
}

// The ids aren't in the order of the numbers, since 10 comes before 2.
fn all_saved(all: [Drawn]) -> List<Cutter> { List.filled_by(all.size, i => saved_as(i, all[i])) }

data Left { sharpenings: Int?, gears: Int?, is_borrowed: Bool = false }

// Grinds the cutter down one average sharpening at a time.
fn modeled(drawn: Drawn, all: [Drawn]) -> Left {
  spare = drawn.spare - drawn.runs.sum(run => Int(run.microns))
  if spare < 0 or drawn.fate is :scrapped { return Left { sharpenings: 0, gears: 0 } }

  is_borrowed = counted([drawn]).size < 3
  runs = counted(if is_borrowed { of_type(all, drawn.spelling.type_key) } else { [drawn] })
  if runs.is_empty() { return Left { sharpenings: none, gears: none } }

  (microns, average_run) =
    (runs.sum(it => Int(it.microns)), runs.sum(it => Int(it.gears)) / runs.size)
  var sharpenings = 0, gears = if drawn.place is :waiting { 0 } else { average_run }
  for job in drawn.edge { gears -= min(gears, job) }
  while (sharpenings + 1) * microns <= spare * runs.size {
    sharpenings += 1
    gears += average_run
  }

  Left { sharpenings, gears, is_borrowed }
}

fn of_type(all: [Drawn], type_key: Str) -> List<Drawn> {
  all.filter(it => it.spelling.type_key == type_key)
}

fn counted(cutters: [Drawn]) -> List<DrawnRun> {
  cutters.flat_map(it => it.runs.filter(run => run.gears > 0 and not run.was_damaged))
}

test "the cabinet lists each cutter's estimate, and its total is their sum" (all: List<Drawn>) {
  shown = cabinet.list(fake_user("ann"), register_of(all_saved(all)))
  expected = all.map(drawn => modeled(drawn, all))
  expect shown.cutters.map(it => it.id) == List.filled_by(all.size, i => "{i}")
  expect shown.cutters.map(it => Left {
    sharpenings: it.sharpenings_left,
    gears: it.gears_left,
    is_borrowed: it.is_borrowed,
  }) == expected

  expect shown.gears_left == expected.sum(it => it.gears else 0)
  expect shown.unestimated == expected.count(it => it.gears is none)
}

test "a cutter's screen agrees with its row in the cabinet" (all: List<Drawn>) {
  (ann, db) = (fake_user("ann"), register_of(all_saved(all)))
  for row in cabinet.list(ann, db).cutters {
    screen = history.of_cutter(ann, db, row.id)
    expect screen.cutter == row
    expect screen.life.gears_left() == row.gears_left
    expect screen.life.sharpenings_left() == row.sharpenings_left
  }
}

test "the stock has each type once, with the sum of its cutters' estimates" (all: List<Drawn>) {
  supplies = stock.by_type(fake_user("ann"), register_of(all_saved(all)), Moment.epoch())
  type_keys = supplies.map(supply => supply.name.trim().lower_ascii())
  expect type_keys.sorted() == Set.of(all.map(it => "{it.spelling.type_key}")).keys().sorted()
  for i, supply in supplies {
    cutters = of_type(all, type_keys[i])
    gears = cutters.map(drawn => modeled(drawn, all).gears)
    expect supply.gears_left
      == if gears.has(none) { none } else { some(gears.sum(it => it else 0)) }

    usable = cutters.filter(it => {
      it.fate is not :scrapped and it.runs.sum(run => Int(run.microns)) <= it.spare
    })

    expect supply.in_service == usable.size
    expect supply.ready == usable.count(it => it.place is :cabinet)
  }
}

// Every drawn job was counted at the epoch, so a year later no type has any pace from them.
test "after a quiet year, just the types that have run out and aren't retired have no weeks left" (
  all: List<Drawn>,
) {
  for supply in stock.by_type(
    fake_user("ann"),
    register_of(all_saved(all)),
    Moment.epoch() + 24h * 365,
  ) {
    cutters = of_type(all, supply.name.trim().lower_ascii())
    was_used =
      cutters.any(it => not it.runs.is_empty() or not it.edge.is_empty() or it.place is :waiting)
    is_all_scrapped = cutters.all(it => it.fate is :scrapped)
    is_idle = (was_used or is_all_scrapped) and not cutters.any(it => it.place is :out)
    expect supply.gears_per_week == if is_idle { some(0) } else { none }

    has_run_out = cutters.all(drawn => modeled(drawn, all).gears == 0)
    is_retired = is_idle and is_all_scrapped
    expect supply.weeks_left == if has_run_out and not is_retired { some(0) } else { none }
  }
}

// trend.stet proves what's made of a type's runs. This checks that each screen gives it the right
// ones.
test "the chart, the list of types and the advice all follow the type's own runs" (
  all: List<Drawn>,
) {
  (ann, db) = (fake_user("ann"), register_of(all_saved(all)))
  for spelling in Spelling.all {
    cutters = of_type(all, spelling.type_key)
    sharpenings = cutters.flat_map(drawn => saved_as(0, drawn).sharpenings)
    bands = trend.bands(sharpenings)
    verdict = trend.verdict(bands)
    advice: trend.Band? = if verdict is :costs_more(found) { found.shorter } else { none }
    expect wear.cheapest_runs(ann, db, spelling.typed) == advice
    if cutters.is_empty() { continue }

    report = wear.report(ann, db, spelling.typed)
    chart = report.chart else panic("there are cutters")
    expect chart.type_name.trim().lower_ascii() == spelling.type_key
    expect chart.bands == bands and chart.verdict == verdict
    expect report.types.filter(it => it.name == chart.type_name).map(it => it.verdict) == [verdict]

    // Damage has a dot too, though it's in no group.
    runs = cutters.flat_map(it => it.runs.filter(run => run.gears > 0))
    expect chart.points.map(it => (it.gears, it.was_damaged)).sorted()
      == runs.map(run => (Int(run.gears), run.was_damaged)).sorted()
  }
}
