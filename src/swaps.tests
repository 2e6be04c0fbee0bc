// Swapping a dull cutter for another, from the ticket's cases.
import calls { Edit }
import tasks
import server/scenarios { TestClient }
import ./account { joined, signed_in }
import ./cutter { Details }
import ./floor { part_used, shown, taken, used }
import ./history { History, registered_thick }
import ./jobs { proven_hob }
import ./main { play }
import ./register
import ./cabinet

// Everything that's saved about these cutters, including their logs.
fn records(ids: [Text]) -> List<History> {
  lead = signed_in("admin")
  ids.map(id => lead.send(Server.history.of_cutter(id)))
}

fn jobs_on(viewer: TestClient, id: Str) -> List<Text> {
  (shown(viewer, id).edge?.jobs else []).map(it => "{it.operator} {it.gears}")
}

fn held_by(operator: TestClient) -> List<Text> {
  cutters = operator.send(Server.cabinet.list()).cutters
  cutters.filter(it => it.loan?.is_mine == true).map(it => it.number)
}

test "a swap is refused whenever its hand-in is, in the same words" with scenarios {
  play(() => {
    (id, spare, ann, bo) = (proven_hob(), registered_thick("H-2"), joined("ann"), joined("bo"))
    (earlier, lead) = (part_used(ann, id, 30), signed_in("admin"))
    job_id = taken(ann, id)
    before = records([id, spare])
    attempts: List<(TestClient, Text, Text, Int)> = [
      (ann, id, job_id, 999_971),
      (lead, id, job_id, 999_971),
      (bo, id, job_id, 100),
      (ann, id, earlier, 100),
      (ann, spare, job_id, 100),
      (ann, "no-such-cutter", job_id, 100),
    ]
    for (client, cutter_id, job, gears) in attempts {
      expect client.send(Server.floor.hand_in(cutter_id, job, gears, "")) fails refusal
        and client.send(Server.floor.swap(cutter_id, job, gears, "")) fails e
        and (e.kind, e.message, e.field) == (refusal.kind, refusal.message, refusal.field)
      expect records([id, spare]) == before
    }
  })
}

test "the toolroom can swap its own cutter, but can't take one for an operator" with scenarios {
  play(() => {
    (id, spare, ann, lead) =
      (proven_hob(), registered_thick("H-2"), joined("ann"), signed_in("admin"))
    (own, job_id) = (registered_thick("H-3"), taken(ann, id))
    own_job = taken(lead, own)
    before = records([id, spare])
    expect lead.send(Server.floor.swap(id, job_id, 100, "")) fails e
      and e.message == "Only the person who took H-1 can swap it. Hand it in instead."
    expect records([id, spare]) == before
    expect lead.send(Server.floor.swap(own, own_job, 50, ""))?.number == "H-2"

    // With none left to take, it's only a hand-in, which the toolroom may do for her.
    expect lead.send(Server.floor.swap(id, job_id, 100, "")) is none
    expect jobs_on(ann, id) == ["ann 100"] and shown(ann, id).status is :waiting
    expect held_by(ann).is_empty() and held_by(lead) == ["H-2"]
  })
}

test "a cutter that has fallen below its minimum can be swapped" with scenarios {
  play(() => {
    (id, _, ann) = (proven_hob(), registered_thick("H-2"), joined("ann"))
    (job_id, was) = (taken(ann, id), records([id])[0].details)
    thin = Details { ..was, minimum_thickness: 11.501 }
    _ = signed_in("admin").send(Server.register.update(id, Edit.of(was, thin)))
    expect ann.send(Server.floor.swap(id, job_id, 20, ""))?.number == "H-2"
    expect jobs_on(ann, id) == ["ann 20"] and held_by(ann) == ["H-2"]
  })
}

test "of two who swap at once for the last cutter, one gets it" with scenarios {
  play(() => {
    (ids, spare) = ([proven_hob(), registered_thick("H-2")], registered_thick("H-3"))
    crew = [joined("ann"), joined("bo")]
    job_ids = [taken(crew[0], ids[0]), taken(crew[1], ids[1])]
    replies = simulate(only: [], () => {
      tasks.map_index(2, i => crew[i].send(Server.floor.swap(ids[i], job_ids[i], 100, "")))
    })

    expect replies.filter_map(it => it?.id) == [spare]
    for i, operator in crew {
      expect shown(operator, ids[i]).status is :waiting
      expect held_by(operator).first() == replies[i]?.number
    }
  })
}

test "of several swaps of one job at once, one is saved" with scenarios {
  play(() => {
    (id, ann) = (registered_thick("H-1"), joined("ann"))
    for number in ["H-2", "H-3", "H-4"] { _ = registered_thick(number) }
    swapping = Server.floor.swap(id, taken(ann, id), 100, "")
    replies = simulate(only: [], () => tasks.map_index(3, _ => ann.post_call(swapping).status()))
    expect replies.sorted() == [200, 400, 400]
    expect jobs_on(ann, id) == ["ann 100"] and held_by(ann) == ["H-2"]
  })
}

test "a swap is saved whole and once, even if the server crashes or its disk fails" with scenarios {
  play(() => {
    (id, ann) = (registered_thick("H-1"), joined("ann"))
    for number in ["H-2", "H-3"] { _ = registered_thick(number) }
    swapping = Server.floor.swap(id, taken(ann, id), 100, "")
    same_call = ann.with_header("idempotency-key", "one-swap")
    _ = simulate(() => same_call.post_call(swapping))
    expect held_by(ann) == if jobs_on(ann, id).is_empty() { ["H-1"] } else { ["H-2"] }
    expect same_call.send(swapping)?.number == "H-2"
    expect jobs_on(ann, id) == ["ann 100"] and held_by(ann) == ["H-2"]
  })
}
