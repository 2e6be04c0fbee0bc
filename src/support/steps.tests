// Steps that set up a scene's cutters, by calling the server directly.
//
// `Server.FILE.NAME(…)` makes the call that the page would. A client's `send` sends it and returns
// the result, or fails as it would on the page. `post_call` returns the whole reply.
import calls { Edit, Seen }
import server/scenarios { TestClient }
import ../../share/measures { Grind, Thickness }
import ../cabinet
import ../cutter { Details }
import ../floor
import ../history { Version }
import ../listing { Listed }
import ../register
import ../toolroom { SeenEdge }
import ../wearing_out { Agreement }
import ./accounts { signed_in }
import ./samples { hob }

// Has the lead register a `hob`, and returns its id.
pub fn registered(number: Str, type_name: Str = "Hob m2") -> Text {
  signed_in("admin").send(Server.register.add(hob(number, type_name: type_name)))
}

// Has the lead register a cutter with 4 mm to grind away.
pub fn registered_thick(number: Str, type_name: Str = "Hob m2") -> Text {
  details = Details { ..hob(number, type_name: type_name), starting_thickness: 14 }
  signed_in("admin").send(Server.register.add(details))
}

// H-1 is 11.500 mm thick after ten runs of 120 gears, and has 6 sharpenings and 840 gears left.
pub fn proven_hob() -> Text {
  id = registered_thick("H-1")
  work(signed_in("admin"), id, List.filled(10, (120, Grind(0.25))))
  id
}

// Edits either thickness, and agrees if that wears the cutter out.
pub fn set_thickness(
  editor: TestClient,
  id: Str,
  starting: Thickness? = none,
  minimum: Thickness? = none,
) {
  saved = editor.send(Server.history.of_cutter(id))
  was = saved.details
  now = Details {
    ..was,
    starting_thickness: starting else was.starting_thickness,
    minimum_thickness: minimum else was.minimum_thickness,
  }

  thickness = saved.cutter.thickness - was.starting_thickness + now.starting_thickness
  agreed = Agreement { thickness, minimum: now.minimum_thickness }
  _ = editor.send(Server.register.update(id, Edit.of(was, now), agreed: agreed))
}

pub fn shown(viewer: TestClient, id: Str) -> Listed {
  cutters = viewer.send(Server.cabinet.list()).cutters
  copy (cutters.first_where(it => it.id == id) else panic("it isn't listed"))
}

// Takes a cutter, and returns the job's id.
pub fn taken(operator: TestClient, id: Str) -> Text {
  operator.send(Server.floor.take_out(id))
  shown(operator, id).loan?.job_id else panic("it has just been taken")
}

// Takes a cutter and hands it in, and returns the job's id, which is also its run's.
pub fn used(operator: TestClient, id: Str, gears: Int, note: Str = "") -> Text {
  job_id = taken(operator, id)
  operator.send(Server.floor.hand_in(id, job_id, gears, note))
  job_id
}

// Takes a cutter and puts it back still sharp, and returns the job's id.
pub fn part_used(operator: TestClient, id: Str, gears: Int, note: Str = "") -> Text {
  job_id = taken(operator, id)
  operator.send(Server.floor.put_back_sharp(id, job_id, gears, note))
  job_id
}

// Has someone in the toolroom use and sharpen a cutter once for each `(gears, ground)`.
pub fn work(grinder: TestClient, id: Str, history: [(Int, Grind)]) {
  for (gears, ground) in history {
    (run_id, agreed) = (used(grinder, id, gears), left_by(shown(grinder, id), ground))
    _ = grinder.send(Server.toolroom.sharpen(id, run_id, ground, false, agreed: agreed))
  }
}

// What the toolroom agrees to, in case this grind wears the cutter out.
pub fn left_by(cutter: Listed, ground: Grind) -> Agreement {
  Agreement { thickness: cutter.thickness - ground, minimum: cutter.minimum }
}

// What a screen sends to call the cutter in.
pub fn edge_seen(viewer: TestClient, id: Str) -> Seen<SeenEdge> {
  edge = shown(viewer, id).edge
  Seen.of(SeenEdge { id, run_id: edge?.id else "", gears: edge?.gears else 0 })
}

// What a screen sends to scrap or restore the cutter.
pub fn as_seen(viewer: TestClient, id: Str) -> Seen<Version> {
  Seen.of(viewer.send(Server.history.of_cutter(id)).version)
}
