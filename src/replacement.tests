import server/backend { fake_user }
import ../share/measures { Grind, Mm, Thickness }
import ./cabinet
import ./cutter { Cutter, Details }
import ./listing { Listed }
import ./support/samples { fresh, handed_in_by, hob, out_with, register_of, run_by, sharpened }

fn chosen_from(all: [Cutter]) -> Text? { choose(register_of(all), "hob m2")?.number }

// It had 2 mm to spare before this grind.
fn ground_by(ground: Grind, number: Str) -> Cutter {
  Cutter { ..sharpened([(100, ground)]), details: hob(number) }
}

fn with_gears(gears: Int, saved: Cutter) -> Cutter {
  Cutter { ..saved, edge: run_by("bo", gears: gears) }
}

test "the edge decides, then the metal to spare, and then the number" {
  expect chosen_from([with_gears(1, ground_by(1.9, "H-1")), fresh("H-2")]) == "H-2"
  expect chosen_from([with_gears(31, fresh("H-1")), with_gears(30, fresh("H-2"))]) == "H-2"
  expect chosen_from([fresh("H-1"), ground_by(0.001, "H-2")]) == "H-2"
  expect chosen_from([fresh("H-10"), fresh("h-9"), fresh("H-11")]) == "h-9"

  // A job that was corrected to 0 leaves the edge as good as new.
  expect chosen_from([fresh("H-2"), with_gears(0, fresh("H-1"))]) == "H-1"
}

test "a cutter at its minimum is chosen first, and one below it never is" {
  expect chosen_from([fresh("H-1"), ground_by(2, "H-2"), ground_by(2.001, "H-3")]) == "H-2"
}

test "there's no choice unless a cutter of the type is ready" {
  expect chosen_from([]) is none
  other = each(
    out_with("bo"),
    handed_in_by("bo"),
    ground_by(2.001, "H-1"),
    Cutter { ..fresh("H-1"), scrapped_for: "Cracked" },
    Cutter { details: hob("H-1", type_name: "Hob m2.5") },
  )
  expect chosen_from([other]) is none
}

// There are few values of each, so that ties are common.
type Few = Int where 0 <= it <= 2
type Kind = hob | loud_hob | shaper
type Standing = fresh | part_used | out | waiting | scrapped
data Drawn { kind: Kind, standing: Standing, gears: Few, spare: Few, ground: Few }

// These aren't in the cabinet's order, and some differ only in a zero or an accent.
const numbers: List<Text> = ["H-10", "H-9", "H-09", "é-1", "h-2", "E-1", "H 30", "100", "H-1", "20"]

fn saved_as(number: Str, drawn: Drawn) -> Cutter {
  base = match drawn.standing {
    :fresh => fresh(number)
    :part_used => with_gears(drawn.gears, fresh(number))
    :out => out_with("bo")
    :waiting => handed_in_by("bo", gears: drawn.gears)
    :scrapped => Cutter { ..fresh(number), scrapped_for: "Cracked" }
  }

  Cutter {
    ..base,
    sharpenings: sharpened(List.filled(drawn.ground, (100, Grind(0.001)))).sharpenings,
    details: Details {
      ..hob(number),
      type_name: match drawn.kind {
        :hob => "Hob m2"
        :loud_hob => " HOB M2"
        :shaper => "Shaper"
      },
      minimum_thickness: Thickness(Mm.units(12_000 - drawn.spare)),
    },
  }
}

// Reads down the cabinet's screen as a person would, and narrows it by one rule at a time.
fn modeled(cabinet_rows: [Listed]) -> Listed? {
  ready = cabinet_rows.filter(it => it.status is :ready and it.type_name != "Shaper")
  fewest = try ready.map(it => Int(it.edge?.gears else 0)).min()
  freshest = ready.filter(it => (it.edge?.gears else 0) == fewest)
  least = try freshest.map(it => it.thickness - it.minimum).min()
  freshest.first_where(it => it.thickness - it.minimum == least)
}

test "cutters are chosen in the order that a slow model gives" (all: [Drawn; 10]) {
  var db = register_of(List.filled_by(all.size, i => saved_as(numbers[i], all[i])))
  loop {
    wanted = modeled(cabinet.list(fake_user("ann"), db).cutters)
    expect choose(db, "hob m2") == wanted.map(it => Replacement { id: it.id, number: it.number })
    row = wanted else return
    _ = db.cutters.remove(row.id)
  }
}
