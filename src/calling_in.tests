// Calling a part-used cutter in. Only a grind undoes that, so the page asks first.
import calls { Edit }
import tasks
import test_tabs { BrowserTab, css }
import server/scenarios { TestClient, wait }
import ./cabinet
import ./corrections
import ./floor
import ./history
import ./main { play }
import ./scrapping
import ./toolroom
import ./support/accounts { joined, signed_in }
import ./support/screens { figures, on_card }
import ./support/steps {
  as_seen, edge_seen, part_used, proven_hob, registered, set_thickness, shown, taken, used, work,
}

// H-1 and so on, each with 30 gears on its edge.
fn part_used_hobs(count: Int) -> List<Text> {
  ann = joined("ann")
  ids = List.filled_by(count, i => registered("H-{i + 1}"))
  for id in ids { _ = part_used(ann, id, 30) }
  ids
}

fn waiting(viewer: TestClient) -> List<Text> {
  viewer.send(Server.cabinet.bench()).waiting.map(it => it.number)
}

fn asks_about(tab: BrowserTab, number: Str, gears: Int) -> Bool {
  tab.is_visible("Call in {number}?")
    and tab.is_visible(
      "It has {gears} gears on its edge. Only a sharpening returns it to the cabinet."
    )
}

test "the toolroom calls a part-used cutter in, and sharpens it" with scenarios, test_tabs {
  play(() => {
    (id, lead, ann) = (proven_hob(), signed_in("admin"), joined("ann"))
    for gears in [119, 1, 30] { _ = part_used(ann, id, gears) }
    expect not ann.open_tab("/cutters/{id}").is_visible("Call in H-1")
    expect ann.send(Server.toolroom.call_in(edge_seen(ann, id))) fails e and e.kind is :forbidden

    tab = lead.open_tab(each<Text>("/toolroom", "/cutters/{id}"))
    tab.click("Call in H-1")
    tab.click("Call it in")
    expect on_card(tab) == [
      "150 gears on its edge, in 3 jobs",
      "ann cut 119 gears",
      "ann cut 1 gear",
      "ann cut 30 gears",
    ]
    expect tab.has_text(css(".cutter-card"), "called in") and not tab.is_visible("Call in H-1")
    expect joined("bo").send(Server.floor.take_out(id)) fails e
      and e.message == "H-1 is waiting to be sharpened."
    expect lead.send(Server.toolroom.call_in(edge_seen(lead, id))) fails e
      and e.message == "H-1 is already waiting to be sharpened."

    tab.type("Ground off H-1 (mm)", "0.300")
    tab.click("Record sharpening H-1")
    tab.visit("/cutters/{id}")
    expect figures(tab) == "610 | 4 | 11.200 | 10.000 | 1,350" and not tab.is_visible("Call in H-1")
    expect tab.texts(css(".log p"))[1] == "Toolroom lead called it in with 150 gears on its edge"
    expect lead.send(Server.toolroom.call_in(edge_seen(lead, id))) fails e
      and e.message == "H-1 has no gears on its edge."
  })
}

test "the toolroom lists just the cutters that it can call in, most gears first"
    with scenarios, test_tabs {
  play(() => {
    (lead, ann) = (signed_in("admin"), joined("ann"))
    tab = lead.open_tab("/toolroom")
    expect tab.is_visible("No cutter in the cabinet is part used.")

    ids = ["H-10", "H-9", "H-11", "Worn", "Out", "Zero", "Lost"].map(number => registered(number))
    jobs = ids.map(id => part_used(ann, id, 30))
    _ = part_used(ann, ids[2], 1)
    work(lead, ids[3], [(0, 0.1)])
    _ = part_used(ann, ids[3], 5)
    set_thickness(lead, ids[3], minimum: 12)
    _ = taken(ann, ids[4])
    _ = ann.send(Server.corrections.recount(ids[5], jobs[5], Edit.of(30, 0)))
    lead.send(Server.scrapping.scrap(as_seen(lead, ids[6]), "Lost"))
    _ = used(ann, registered("Waiting"), 90)
    tab.reload()
    expect tab.texts(css(".part-used h3")) == ["H-11", "H-9", "H-10", "Worn"]
    expect lead.send(Server.toolroom.call_in(edge_seen(lead, ids[5]))) fails e
      and e.message == "Zero has no gears on its edge."
    expect lead.send(Server.toolroom.call_in(edge_seen(lead, ids[6]))) fails e
      and e.message == "Lost has been scrapped."

    // Each goes to the back of the queue, however long ago its jobs were.
    tab.click("Call in Worn")
    tab.click("Call it in")
    wait(1s)
    tab.click("Call in H-9")
    tab.click("Call it in")
    expect tab.texts(css(".waiting h3")) == ["Waiting", "Worn", "H-9"]
    expect tab.texts(css(".part-used h3")) == ["H-11", "H-10"]
  })
}

test "a second tap on the same spot doesn't call in another cutter" with scenarios, test_tabs {
  play(() => {
    (ids, lead) = (part_used_hobs(12), signed_in("admin"))
    records = ids.map(id => lead.send(Server.history.of_cutter(id)))
    tab = lead.open_tab("/toolroom")
    tab.resize(each(1_280, 390), 800)
    tab.click("Call in H-7")
    expect waiting(lead).is_empty() and asks_about(tab, "H-7", 30)
    tab.click("Cancel")
    expect ids.map(id => lead.send(Server.history.of_cutter(id))) == records

    tab.click("Call in H-7")
    tab.click("Call it in")
    wait(500ms)
    tab.click("Call in H-6")  // On a list that's scrolled down, this has moved into the same spot.
    wait(1s)
    expect waiting(lead) == ["H-7"] and asks_about(tab, "H-6", 30)
  })
}

test "a cutter that gains a job while its question is open isn't called in"
    with scenarios, test_tabs {
  play(() => {
    (id, lead, bo) = (part_used_hobs(2)[0], signed_in("admin"), joined("bo"))
    tab = lead.open_tab(each<Text>("/toolroom", "/cutters/{id}"))
    tab.click("Call in H-1")
    expect waiting(lead).is_empty() and asks_about(tab, "H-1", 30)

    // The lead's screen may or may not show the cutter go out, and come back.
    (out_for, back_for) = each((0s, 0s), (0s, 5s), (5s, 0s), (5s, 5s))
    job_id = taken(bo, id)
    wait(out_for)
    bo.send(Server.floor.put_back_sharp(id, job_id, 5, ""))
    wait(back_for)
    tab.click("Call it in")
    expect waiting(lead).is_empty() and tab.has_text(css("#notices"), "changed")

    wait(1s)
    tab.click("Call in H-1")
    expect asks_about(tab, "H-1", 35)
    tab.click("Call it in")
    expect waiting(lead) == ["H-1"]
  })
}

test "a cutter that has gained a job since it was shown takes one more press"
    with scenarios, test_tabs {
  play(() => {
    (id, lead) = (part_used_hobs(1)[0], signed_in("admin"))
    tab = lead.open_tab("/toolroom")
    _ = part_used(lead, id, 5)
    wait(5s)
    for is_called_in in [false, true] {
      tab.click("Call in H-1")
      expect asks_about(tab, "H-1", 35)
      tab.click("Call it in")
      expect tab.has_text(css("body"), "has changed") != is_called_in
      expect waiting(lead).has("H-1") == is_called_in
      wait(1s)
    }
  })
}

test "a screen that's out of date can't call in a cutter that has been taken"
    with scenarios, test_tabs {
  play(() => {
    (id, bo) = (registered("H-1"), joined("bo"))
    _ = part_used(joined("ann"), id, 300)
    slow = signed_in("admin").open_tab("/toolroom")
    slow.set_network(:late_request(2s))
    slow.click("Call in H-1")
    slow.click("Call it in")
    _ = taken(bo, id)
    wait(10s)
    expect slow.has_text(css("body"), "H-1 is out, so it can't be called in.")
    expect shown(bo, id).status is :out
  })
}

test "a late request can't call in an edge that has changed, or a later one" with scenarios {
  play(() => {
    (id, lead, ann) = (registered("H-1"), signed_in("admin"), joined("ann"))
    job_id = part_used(ann, id, 300)
    calling = Server.toolroom.call_in(edge_seen(lead, id))
    match each("corrected", "used again", "sharpened") {
      "corrected" => _ = ann.send(Server.corrections.recount(id, job_id, Edit.of(300, 30)))
      "used again" => _ = part_used(ann, id, 1)
      else => {
        lead.send(calling)
        _ = lead.send(Server.toolroom.sharpen(id, job_id, 0.2, false))
        _ = part_used(ann, id, 300)
      }
    }

    expect lead.send(calling) fails e and e.code == "changed_elsewhere"
    expect shown(ann, id).status is :ready
  })
}

test "a cutter that's called in as it's taken ends up in one place" with scenarios {
  play(() => {
    (id, lead, ann) = (registered("H-1"), signed_in("admin"), joined("ann"))
    _ = part_used(ann, id, 30)
    calling = Server.toolroom.call_in(edge_seen(lead, id))
    replies = simulate(only: [], () => {
      tasks.map_index(2, i => {
        if i == 0 {
          lead.post_call(calling).status()
        } else {
          ann.post_call(Server.floor.take_out(id)).status()
        }
      })
    })

    now = shown(ann, id)
    expect replies.count(status => status == 200) == 1 and now.edge?.gears == 30
    expect replies.map(status => status == 200) == [now.status is :waiting, now.status is :out]
  })
}
