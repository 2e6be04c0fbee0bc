// A workshop that has been busy for ten weeks, for tests and screenshots that need a full cabinet.
import random
import server/scenarios { wait }
import ../../share/measures { Grind, Mm }
import ../cutter { Details }
import ../register
import ../toolroom
import ./accounts { invited, signed_in }
import ./steps { left_by, part_used, shown, taken, used }

// A type's grind is `cleanup` micrometers, plus `wear` times the cube of how long the run was.
data Design {
  name: Text,
  prefix: Text,
  thickness: Mm,
  spare: Mm,
  usual_run: Int,
  cleanup: Int,
  wear: Int,
}

const designs: List<Design> = [
  Design {
    name: "Hob m2.5 20°",
    prefix: "H-1",
    thickness: 14,
    spare: 3.2,
    usual_run: 120,
    cleanup: 140,
    wear: 130,
  },
  Design {
    name: "Hob m4 20°",
    prefix: "H-2",
    thickness: 22.5,
    spare: 5,
    usual_run: 45,
    cleanup: 300,
    wear: 40,
  },
  Design {
    name: "Shaper m1.5 internal",
    prefix: "S-3",
    thickness: 18,
    spare: 2.4,
    usual_run: 310,
    cleanup: 120,
    wear: 80,
  },
]

// Returns the cutters' ids. Tess is in the toolroom, and Ann, Marek and Priya are operators. Each
// signs in by their first name.
pub fn busy_workshop() -> List<Text> {
  (tess, _) = invited("tess", :toolroom, full_name: "Tess Okafor")
  for full_name in ["Ann Lindqvist", "Marek Novák", "Priya Raman"] {
    _ = invited(full_name.cut(' ').0.lower_ascii(), full_name: full_name)
  }

  ids = List.filled_by(12, i => tess.send(Server.register.add(details_of(i))))
  for week in 0..10 {
    work_a_week(ids[..week + 2], week)
    wait(168h)
  }

  (ann, marek, priya) = (signed_in("ann"), signed_in("marek"), signed_in("priya"))
  _ = used(marek, ids[4], 52, note: "Finish was getting rough on the last few")
  _ = taken(priya, ids[8])
  wait(3h)
  _ = used(priya, ids[6], 134)
  _ = part_used(marek, ids[3], 35, note: "End of shift")
  _ = taken(ann, ids[3])
  _ = part_used(ann, ids[5], 80)
  _ = part_used(priya, ids[5], 95)
  wait(20m)
  ids
}

fn work_a_week(ids: [Text], week: Int) {
  (tess, crew) = (signed_in("tess"), ["ann", "marek", "priya"].map(name => signed_in(name)))
  var rng = random.new(u64(week))
  for i, id in ids {
    if shown(tess, id).status is not :ready { continue }
    (design, percent) = (designs[i % 3], 55 + rng.below(95))
    run_id = used(crew[rng.below(3)], id, design.usual_run * percent / 100)
    was_damaged = (week, i) == (6, 0)
    microns = design.cleanup + design.wear * percent * percent * percent / 1_000_000 + rng.below(40)
    ground = Grind(Mm.units(if was_damaged { microns * 2 } else { microns }))
    agreed = left_by(shown(tess, id), ground)
    _ = tess.send(Server.toolroom.sharpen(id, run_id, ground, was_damaged, agreed: agreed))
  }
}

fn details_of(i: Int) -> Details {
  design = designs[i % 3]
  Details {
    number: "{design.prefix}0{i / 3 + 1}",
    type_name: design.name,
    starting_thickness: design.thickness,
    minimum_thickness: design.thickness - design.spare,
  }
}
