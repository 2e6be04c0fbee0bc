// Swapping a dull cutter for another. Which one it takes is also tested in replacement.tests.
import tasks
import test_tabs { BrowserTab, css }
import server/scenarios { TestClient, becomes_true, wait }
import ../share/measures { Thickness }
import ./cabinet
import ./cutter { Details }
import ./floor
import ./history { History }
import ./main { play }
import ./register
import ./toolroom
import ./support/accounts { joined, signed_in }
import ./support/samples { hob }
import ./support/screens { on_card }
import ./support/steps {
  part_used, proven_hob, registered_thick, set_thickness, shown, taken, used,
}

// Everything that's saved about these cutters, including their logs.
fn records(ids: [Text]) -> List<History> {
  lead = signed_in("admin")
  ids.map(id => lead.send(Server.history.of_cutter(id)))
}

fn jobs_on(viewer: TestClient, id: Str) -> List<Text> {
  (shown(viewer, id).edge?.jobs else []).map(it => "{it.operator} {it.gears}")
}

fn held_by(operator: TestClient) -> List<Text> {
  cutters = operator.send(Server.cabinet.list()).cutters
  cutters.filter(it => it.loan?.is_mine == true).map(it => it.number)
}

// Ann has H-1, which has ten runs of 120 gears behind it. Returns its id, and her.
fn ann_with_hob() -> (Text, TestClient) {
  (id, ann) = (proven_hob(), joined("ann"))
  _ = taken(ann, id)
  (id, ann)
}

fn swap_in(tab: BrowserTab, number: Str, gears: Str) {
  tab.type("Gears cut with {number}", gears)
  tab.click("Swap for another {number}")
}

fn says_fetch(tab: BrowserTab, dull: Str, next: Str) -> Bool {
  tab.is_visible("Fetch {next}. {dull} is with the toolroom.")
}

fn says_none_is_ready(tab: BrowserTab, dull: Str) -> Bool {
  tab.is_visible("{dull} is with the toolroom. No other cutter of that type is ready.")
}

fn cards(tab: BrowserTab) -> List<Text> { tab.texts(css(".cutter-card h3")) }

fn has_empty_form(tab: BrowserTab, number: Str) -> Bool {
  tab.value("Gears cut with {number}") == "" and tab.value("Note on {number}") == ""
}

test "a swap hands one cutter in and takes another" with scenarios, test_tabs {
  play(() => {
    ((id, ann), spare) = (ann_with_hob(), registered_thick("H-2"))
    tab = ann.open_tab("/")
    tab.type("Note on H-1", "Dull")
    swap_in(tab, "H-1", "120")
    expect says_fetch(tab, "H-1", "H-2")
    if each(false, true) { tab.reload() }
    expect cards(tab) == ["H-2"] and has_empty_form(tab, "H-2")
    expect tab.texts(css(".where")) == ["To sharpen", "Out with ann"]
    expect tab.texts(css("td .gears-left")) == ["720", "≈ 2,040"]
    expect tab.texts(css(".totals .figure")) == ["2,760", "0", "1", "1", "0"]

    tab.visit("/cutters/{id}")
    expect on_card(tab) == ["120 gears on its edge, in 1 job", "ann cut 120 gears: Dull"]
    expect tab.texts(css(".log p"))[..2] == ["ann handed it in after 120 gears", "ann took it"]
    tab.visit("/cutters/{spare}")
    expect tab.texts(css(".log p")) == ["ann took it", "Toolroom lead registered it at 14.000 mm"]
    tab.click("Put back H-2")
    tab.click("Put it back")
    expect tab.texts(css(".where")) == ["Ready"]
  })
}

test "swaps use up the thinnest fresh cutters, and then a part-used one" with scenarios, test_tabs {
  play(() => {
    ((_, ann), lead) = (ann_with_hob(), signed_in("admin"))
    others: List<(Text, Thickness, Thickness)> = [
      ("H-2", 14, 10), ("H-3", 12, 10), ("H-4", 13, 12), ("H-5", 10.5, 10),
    ]
    ids = others.map(((number, starting_thickness, minimum_thickness)) => {
      lead.send(Server.register.add(Details {
        ..hob(number),
        starting_thickness,
        minimum_thickness,
      }))
    })

    _ = part_used(joined("bo"), ids[3], 30)
    tab = ann.open_tab("/")
    for (dull, next) in [("H-1", "H-4"), ("H-4", "H-3"), ("H-3", "H-2"), ("H-2", "H-5")] {
      swap_in(tab, dull, "0")
      expect says_fetch(tab, dull, next) and cards(tab) == [next]
    }

    expect on_card(tab) == ["30 gears on its edge, in 1 job", "bo cut 30 gears"]
    swap_in(tab, "H-5", "0")
    expect says_none_is_ready(tab, "H-5") and cards(tab).is_empty()
    expect tab.texts(css(".where")) == List.filled(5, Text("To sharpen"))
  })
}

test "a tie goes by the cabinet's order, and Enter only hands in" with scenarios, test_tabs {
  play(() => {
    ((_, ann), _, ninth) = (ann_with_hob(), registered_thick("H-10"), registered_thick("H-9"))
    tab = ann.open_tab("/")
    swap_in(tab, "H-1", "100")
    expect says_fetch(tab, "H-1", "H-9")
    tab.type("Gears cut with H-9", "50")
    tab.press_in(each("Gears cut with H-9", "Note on H-9"), "enter")
    expect tab.texts(css("td .row-link")) == ["H-1", "H-9", "H-10"]
    expect tab.texts(css(".where")) == ["To sharpen", "To sharpen", "Ready"]
    expect jobs_on(ann, ninth) == ["ann 50"]
  })
}

test "with no other of its type ready, a swap only hands in" with scenarios, test_tabs {
  play(() => {
    ((id, ann), bo) = (ann_with_hob(), joined("bo"))
    others = [
      registered_thick("H-2"),
      registered_thick("H-3"),
      registered_thick("S-1", type_name: "Shaper"),
    ]

    // Her screen opened while they were all ready.
    tab = ann.open_tab("/")
    tab.set_network(:late_request(2s))
    swap_in(tab, "H-1", "100")
    (_, _) = (taken(bo, others[0]), used(bo, others[1], 100))
    before = records(others)
    expect becomes_true(10s, () => says_none_is_ready(tab, "H-1"))
    expect shown(ann, id).status is :waiting and jobs_on(ann, id) == ["ann 100"]
    expect held_by(ann).is_empty() and records(others) == before
  })
}

test "a swap with a count that's refused changes neither cutter" with scenarios, test_tabs {
  play(() => {
    (id, spare, ann) = (proven_hob(), registered_thick("H-2"), joined("ann"))
    (_, _) = (part_used(ann, id, 30), taken(ann, id))
    (before, tab) = (records([id, spare]), ann.open_tab("/"))
    swap_in(tab, "H-1", "999971")
    expect tab.is_visible("That would take the run over 1,000,000 gears.")
    swap_in(tab, "H-1", "")
    expect tab.is_focused("Gears cut with H-1") and records([id, spare]) == before
    expect tab.texts(css(".where")) == ["Out with ann", "Ready"]

    swap_in(tab, "H-1", "999970")
    expect says_fetch(tab, "H-1", "H-2") and shown(ann, id).edge?.gears == 1_000_000
  })
}

test "a swap that's sent again is saved once, and a late one is refused" with scenarios, test_tabs {
  play(() => {
    (id, ann) = ann_with_hob()
    (_, third) = (registered_thick("H-2"), registered_thick("H-3"))
    job_id = shown(ann, id).loan?.job_id else panic("she has it")
    tab = ann.open_tab(each("/", "/cutters/{id}"))
    tab.set_network(each(:lost_reply(1), :lost_request(1), :repeat(5s)))
    swap_in(tab, "H-1", "100")
    expect becomes_true(30s, () => says_fetch(tab, "H-1", "H-2"))
    wait(45s)
    expect cards(tab) == ["H-2"] and has_empty_form(tab, "H-2")
    expect jobs_on(ann, id) == ["ann 100"] and held_by(ann) == ["H-2"]

    _ = signed_in("admin").send(Server.toolroom.sharpen(id, job_id, 0.25, false))
    _ = taken(ann, id)
    expect ann.send(Server.floor.swap(id, job_id, 100, "")) fails e
      and e.message == "H-1 has already been handed in or put back."
    expect shown(ann, third).status is :ready and held_by(ann) == ["H-1", "H-2"]
  })
}

test "a swap on a cutter's own screen goes on to the new one's" with scenarios, test_tabs {
  play(() => {
    ((id, ann), spare) = (ann_with_hob(), registered_thick("H-2"))

    // What she typed in an earlier job with H-2, and never saved, doesn't come back.
    earlier = taken(ann, spare)
    tab = ann.open_tab("/cutters/{spare}")
    tab.type("Gears cut with H-2", "7")
    tab.click("Cabinet")
    ann.send(Server.floor.put_back(spare, earlier))
    tab.click(css(".row-link", text: "H-1"))
    expect tab.address() == "/cutters/{id}"

    swap_in(tab, "H-1", "120")
    expect says_fetch(tab, "H-1", "H-2") and tab.address() == "/cutters/{spare}"
    expect cards(tab) == ["H-2"] and has_empty_form(tab, "H-2")
    swap_in(tab, "H-2", "5")
    expect says_none_is_ready(tab, "H-2") and tab.address() == "/cutters/{spare}"
  })
}

test "the toolroom is only offered a swap for a cutter of its own" with scenarios, test_tabs {
  play(() => {
    ((id, _), lead) = (ann_with_hob(), signed_in("admin"))
    (_, _) = (taken(lead, registered_thick("H-2")), registered_thick("H-3"))
    tab = lead.open_tab("/cutters/{id}")
    expect tab.is_visible("Hand in H-1") and not tab.is_visible("Swap for another H-1")

    tab.visit("/toolroom")
    for name in ["ann", "Toolroom lead"] { tab.click("Hand in for {name}") }
    expect tab.is_visible("Hand in H-1") and not tab.is_visible("Swap for another H-1")
    swap_in(tab, "H-2", "40")
    expect says_fetch(tab, "H-2", "H-3") and tab.texts(css(".out h3")) == ["H-1", "H-3"]
  })
}

test "Swap is beside Hand in, and on a phone all four buttons suit a thumb"
    with scenarios, test_tabs {
  play(() => {
    (id, lead) = (registered_thick("H-1"), signed_in("admin"))
    (_, address) = (taken(lead, id), each<Text>("/", "/cutters/{id}", "/toolroom"))
    tab = lead.open_tab(address)
    if address == "/toolroom" { tab.click("Hand in for Toolroom lead") }
    for width in [320, 360, 390, 430, 667, 800, 1_280] {
      tab.resize(width, 900)
      boxes = ["Hand in", "Swap for another", "Put back still sharp", "Put back"].map(
        button => tab.bounding_box("{button} H-1")
      )
      fits = not tab.overflows_horizontally(css("html"))
        and boxes.all(box => box.x + box.width <= F64(width))
      are_large = width >= 768 or boxes.all(box => min(box.width, box.height) >= 44.0)
      is_beside = boxes[1].y == boxes[0].y and boxes[1].x >= boxes[0].x + boxes[0].width + 8.0
      expect (width, fits, are_large, is_beside) == (width, true, true, true)
    }
  })
}

test "a swap is refused whenever its hand-in is, in the same words" with scenarios {
  play(() => {
    (id, spare, ann, bo) = (proven_hob(), registered_thick("H-2"), joined("ann"), joined("bo"))
    (earlier, lead) = (part_used(ann, id, 30), signed_in("admin"))
    job_id = taken(ann, id)
    before = records([id, spare])
    attempts: List<(TestClient, Text, Text, Int)> = [
      (ann, id, job_id, 999_971),
      (lead, id, job_id, 999_971),
      (bo, id, job_id, 100),
      (ann, id, earlier, 100),
      (ann, spare, job_id, 100),
      (ann, "no-such-cutter", job_id, 100),
    ]
    for (client, cutter_id, job, gears) in attempts {
      expect client.send(Server.floor.hand_in(cutter_id, job, gears, "")) fails refusal
        and client.send(Server.floor.swap(cutter_id, job, gears, "")) fails e
        and (e.kind, e.message, e.field) == (refusal.kind, refusal.message, refusal.field)
      expect records([id, spare]) == before
    }
  })
}

test "the toolroom can swap its own cutter, but can't take one for an operator" with scenarios {
  play(() => {
    (id, spare, ann, lead) =
      (proven_hob(), registered_thick("H-2"), joined("ann"), signed_in("admin"))
    (own, job_id) = (registered_thick("H-3"), taken(ann, id))
    own_job = taken(lead, own)
    before = records([id, spare])
    expect lead.send(Server.floor.swap(id, job_id, 100, "")) fails e
      and e.message == "Only the person who took H-1 can swap it. Hand it in instead."
    expect records([id, spare]) == before
    expect lead.send(Server.floor.swap(own, own_job, 50, ""))?.number == "H-2"

    // With none left to take, it's only a hand-in, which the toolroom may do for her.
    expect lead.send(Server.floor.swap(id, job_id, 100, "")) is none
    expect jobs_on(ann, id) == ["ann 100"] and shown(ann, id).status is :waiting
    expect held_by(ann).is_empty() and held_by(lead) == ["H-2"]
  })
}

test "a cutter that has fallen below its minimum can be swapped" with scenarios {
  play(() => {
    (id, _, ann) = (proven_hob(), registered_thick("H-2"), joined("ann"))
    job_id = taken(ann, id)
    set_thickness(signed_in("admin"), id, minimum: 11.501)
    expect ann.send(Server.floor.swap(id, job_id, 20, ""))?.number == "H-2"
    expect jobs_on(ann, id) == ["ann 20"] and held_by(ann) == ["H-2"]
  })
}

test "of two who swap at once for the last cutter, one gets it" with scenarios {
  play(() => {
    (ids, spare) = ([proven_hob(), registered_thick("H-2")], registered_thick("H-3"))
    crew = [joined("ann"), joined("bo")]
    job_ids = [taken(crew[0], ids[0]), taken(crew[1], ids[1])]
    replies = simulate(only: [], () => {
      tasks.map_index(2, i => crew[i].send(Server.floor.swap(ids[i], job_ids[i], 100, "")))
    })

    expect replies.filter_map(it => it?.id) == [spare]
    for i, operator in crew {
      expect shown(operator, ids[i]).status is :waiting
      expect held_by(operator).first() == replies[i]?.number
    }
  })
}

test "of several swaps of one job at once, one is saved" with scenarios {
  play(() => {
    (id, ann) = (registered_thick("H-1"), joined("ann"))
    for number in ["H-2", "H-3", "H-4"] { _ = registered_thick(number) }
    swapping = Server.floor.swap(id, taken(ann, id), 100, "")
    replies = simulate(only: [], () => tasks.map_index(3, _ => ann.post_call(swapping).status()))
    expect replies.sorted() == [200, 400, 400]
    expect jobs_on(ann, id) == ["ann 100"] and held_by(ann) == ["H-2"]
  })
}

test "a swap is saved whole and once, even if the server crashes or its disk fails" with scenarios {
  play(() => {
    (id, ann) = (registered_thick("H-1"), joined("ann"))
    for number in ["H-2", "H-3"] { _ = registered_thick(number) }
    swapping = Server.floor.swap(id, taken(ann, id), 100, "")
    same_call = ann.with_header("idempotency-key", "one-swap")
    _ = simulate(() => same_call.post_call(swapping))
    expect held_by(ann) == if jobs_on(ann, id).is_empty() { ["H-1"] } else { ["H-2"] }
    expect same_call.send(swapping)?.number == "H-2"
    expect jobs_on(ann, id) == ["ann 100"] and held_by(ann) == ["H-2"]
  })
}
