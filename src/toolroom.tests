import calls { Edit }
import tasks
import test_tabs { css }
import server/scenarios { wait }
import ./corrections
import ./floor
import ./history
import ./main { play }
import ./scrapping
import ./support/accounts { invited, joined, lead_speaking, signed_in }
import ./support/screens { figures, on_card }
import ./support/steps {
  as_seen, edge_seen, part_used, proven_hob, registered, set_thickness, shown, taken, used, work,
}

test "the toolroom works through its queue, longest wait first" with scenarios, test_tabs {
  play(() => {
    (first, second, ann) = (registered("H-1"), registered("H-2"), joined("ann"))
    slow_run = taken(ann, first)
    _ = used(ann, second, 1_200, note: "Chipped")
    wait(1m)
    ann.send(Server.floor.hand_in(first, slow_run, 1, ""))
    tab = invited("tess", :toolroom).0.open_tab("/toolroom")
    expect tab.texts(css(".waiting h3")) == ["H-2", "H-1"]
    expect tab.texts(css(".job")) == ["ann cut 1,200 gears: Chipped", "ann cut 1 gear"]

    tab.type("Ground off H-2 (mm)", "0.35")
    expect tab.texts(css("output strong")) == ["Leaves 11.650 mm", "Now 12.000 mm"]
    tab.click("H-2 was damaged")
    tab.click("Record sharpening H-2")
    expect ann.send(Server.history.of_cutter(second)).runs[0].grinding.was_damaged
    expect tab.texts(css(".waiting h3")) == ["H-1"]
    expect shown(ann, second).thickness == 11.65 and shown(ann, second).status is :ready
  })
}

test "a grind of nothing, or of the whole cutter, is refused" with scenarios, test_tabs {
  play(() => {
    (id, lead) = (registered("H-1"), signed_in("admin"))
    _ = used(lead, id, 100)
    tab = lead.open_tab("/toolroom")
    tab.type("Ground off H-1 (mm)", "0")
    tab.click("Record sharpening H-1")
    expect tab.is_visible("Enter the metal that was ground off, such as 0.25.")
    tab.type("Ground off H-1 (mm)", "12")
    tab.click("Record sharpening H-1")
    expect tab.is_visible("It's only 12.000 mm thick.") and shown(lead, id).status is :waiting
  })
}

test "a cutter can be taken at its minimum, and not once it's below" with scenarios, test_tabs {
  play(() => {
    (id, ann, lead) = (registered("H-1"), joined("ann"), signed_in("admin"))
    work(lead, id, [(100, 2)])
    _ = used(ann, id, 100)
    tab = lead.open_tab("/toolroom")
    expect tab.is_visible("A usual grind would leave it below its minimum.")
    tab.type("Ground off H-1 (mm)", "0.001")
    tab.click("Record sharpening H-1")
    expect tab.is_visible("This wears H-1 out") and shown(ann, id).status is :waiting
    tab.click("Record it")

    floor_tab = ann.open_tab("/")
    expect floor_tab.texts(css(".where")) == ["Worn out"] and not floor_tab.is_visible("Take H-1")
    expect ann.send(Server.floor.take_out(id)) fails e
      and e.message == "H-1 is below its minimum thickness."
  })
}

test "an operator can't record a grind, even after their own run" with scenarios, test_tabs {
  play(() => {
    (id, ann) = (registered("H-1"), joined("ann"))
    expect ann.send(Server.toolroom.sharpen(id, used(ann, id, 100), 0.2, false)) fails e
      and e.kind is :forbidden
    expect ann.open_tab("/toolroom").is_visible("Only the toolroom can do that.")
  })
}

test "the toolroom hands a cutter in for an operator who has gone home" with scenarios, test_tabs {
  play(() => {
    _ = taken(joined("ann"), registered("H-1"))
    tab = signed_in("admin").open_tab("/toolroom")
    tab.click("Hand in for ann")
    tab.type("Gears cut with H-1", "75")
    tab.click("Hand in H-1")
    expect tab.texts(css(".job")) == ["ann cut 75 gears"] and tab.is_visible("No cutter is out.")
  })
}

test "a grind that two people record at once is counted once" with scenarios {
  play(() => {
    (id, grinders) = (registered("H-1"), [signed_in("admin"), invited("tess", :toolroom).0])
    sharpening = Server.toolroom.sharpen(id, used(grinders[0], id, 100), 0.25, false)
    replies = simulate(only: [], () => {
      tasks.map_index(grinders.size, i => grinders[i].post_call(sharpening).status())
    })

    expect replies.count(status => status == 200) == 1

    // Nor is it counted for the next run, if it's sent from a screen that's out of date.
    _ = used(grinders[0], id, 90)
    expect grinders[1].send(sharpening) fails e
      and e.message == "H-1 has already been sharpened after that run."
    expect shown(grinders[0], id).thickness == 11.75
  })
}

test "a grind is counted once, even if the server crashes or its disk fails" with scenarios {
  play(() => {
    (id, lead) = (registered("H-1"), signed_in("admin"))
    sharpening = Server.toolroom.sharpen(id, used(lead, id, 100), 0.25, false)
    same_call = lead.with_header("idempotency-key", "one-grind")
    _ = simulate(() => same_call.post_call(sharpening))
    expect same_call.send(sharpening) == 11.75 and shown(lead, id).thickness == 11.75
  })
}

test "the form shows what a grind leaves, however the grinder writes a decimal"
    with scenarios, test_tabs {
  play(() => {
    (id, lead) = (registered("H-1"), signed_in("admin"))
    _ = used(lead, id, 100)
    tab = lead_speaking("de-DE", "/toolroom")
    tab.type("Ground off H-1 (mm)", each("0,25", "0.25", " 0,250 "))
    expect tab.texts(css("output strong")) == ["Leaves 11.750 mm"]
    tab.click("Record sharpening H-1")
    expect shown(lead, id).thickness == 11.75
  })
}

test "the toolroom calls a part-used cutter in, and sharpens it" with scenarios, test_tabs {
  play(() => {
    (id, lead, ann) = (proven_hob(), signed_in("admin"), joined("ann"))
    for gears in [119, 1, 30] { _ = part_used(ann, id, gears) }
    expect not ann.open_tab("/cutters/{id}").is_visible("Call in H-1")
    expect ann.send(Server.toolroom.call_in(edge_seen(ann, id))) fails e and e.kind is :forbidden

    tab = lead.open_tab(each<Text>("/toolroom", "/cutters/{id}"))
    tab.click("Call in H-1")
    tab.click("Call it in")
    expect on_card(tab) == [
      "150 gears on its edge, in 3 jobs",
      "ann cut 119 gears",
      "ann cut 1 gear",
      "ann cut 30 gears",
    ]
    expect tab.has_text(css(".cutter-card"), "called in") and not tab.is_visible("Call in H-1")
    expect joined("bo").send(Server.floor.take_out(id)) fails e
      and e.message == "H-1 is waiting to be sharpened."
    expect lead.send(Server.toolroom.call_in(edge_seen(lead, id))) fails e
      and e.message == "H-1 is already waiting to be sharpened."

    tab.type("Ground off H-1 (mm)", "0.300")
    tab.click("Record sharpening H-1")
    tab.visit("/cutters/{id}")
    expect figures(tab) == "610 | 4 | 11.200 | 10.000 | 1,350" and not tab.is_visible("Call in H-1")
    expect tab.texts(css(".log p"))[1] == "Toolroom lead called it in with 150 gears on its edge"
    expect lead.send(Server.toolroom.call_in(edge_seen(lead, id))) fails e
      and e.message == "H-1 has no gears on its edge."
  })
}

test "the toolroom lists just the cutters that it can call in, most gears first"
    with scenarios, test_tabs {
  play(() => {
    (lead, ann) = (signed_in("admin"), joined("ann"))
    tab = lead.open_tab("/toolroom")
    expect tab.is_visible("No cutter in the cabinet is part used.")

    ids = ["H-10", "H-9", "H-11", "Worn", "Out", "Zero", "Lost"].map(number => registered(number))
    jobs = ids.map(id => part_used(ann, id, 30))
    _ = part_used(ann, ids[2], 1)
    work(lead, ids[3], [(0, 0.1)])
    _ = part_used(ann, ids[3], 5)
    set_thickness(lead, ids[3], minimum: 12)
    _ = taken(ann, ids[4])
    _ = ann.send(Server.corrections.recount(ids[5], jobs[5], Edit.of(30, 0)))
    lead.send(Server.scrapping.scrap(as_seen(lead, ids[6]), "Lost"))
    _ = used(ann, registered("Waiting"), 90)
    tab.reload()
    expect tab.texts(css(".part-used h3")) == ["H-11", "H-9", "H-10", "Worn"]
    expect lead.send(Server.toolroom.call_in(edge_seen(lead, ids[5]))) fails e
      and e.message == "Zero has no gears on its edge."
    expect lead.send(Server.toolroom.call_in(edge_seen(lead, ids[6]))) fails e
      and e.message == "Lost has been scrapped."

    // Each goes to the back of the queue, however long ago its jobs were.
    tab.click("Call in Worn")
    tab.click("Call it in")
    wait(1s)
    tab.click("Call in H-9")
    tab.click("Call it in")
    expect tab.texts(css(".waiting h3")) == ["Waiting", "Worn", "H-9"]
    expect tab.texts(css(".part-used h3")) == ["H-11", "H-10"]
  })
}

test "a screen that's out of date can't call in a cutter that has been taken"
    with scenarios, test_tabs {
  play(() => {
    (id, bo) = (registered("H-1"), joined("bo"))
    _ = part_used(joined("ann"), id, 300)
    slow = signed_in("admin").open_tab("/toolroom")
    slow.set_network(:late_request(2s))
    slow.click("Call in H-1")
    slow.click("Call it in")
    _ = taken(bo, id)
    wait(10s)
    expect slow.has_text(css("body"), "H-1 is out, so it can't be called in.")
    expect shown(bo, id).status is :out
  })
}

test "a late request can't call in an edge that has changed, or a later one" with scenarios {
  play(() => {
    (id, lead, ann) = (registered("H-1"), signed_in("admin"), joined("ann"))
    job_id = part_used(ann, id, 300)
    calling = Server.toolroom.call_in(edge_seen(lead, id))
    match each("corrected", "used again", "sharpened") {
      "corrected" => _ = ann.send(Server.corrections.recount(id, job_id, Edit.of(300, 30)))
      "used again" => _ = part_used(ann, id, 1)
      else => {
        lead.send(calling)
        _ = lead.send(Server.toolroom.sharpen(id, job_id, 0.2, false))
        _ = part_used(ann, id, 300)
      }
    }

    expect lead.send(calling) fails e and e.code == "changed_elsewhere"
    expect shown(ann, id).status is :ready
  })
}

test "a cutter that's called in as it's taken ends up in one place" with scenarios {
  play(() => {
    (id, lead, ann) = (registered("H-1"), signed_in("admin"), joined("ann"))
    _ = part_used(ann, id, 30)
    calling = Server.toolroom.call_in(edge_seen(lead, id))
    replies = simulate(only: [], () => {
      tasks.map_index(2, i => {
        if i == 0 {
          lead.post_call(calling).status()
        } else {
          ann.post_call(Server.floor.take_out(id)).status()
        }
      })
    })

    now = shown(ann, id)
    expect replies.count(status => status == 200) == 1 and now.edge?.gears == 30
    expect replies.map(status => status == 200) == [now.status is :waiting, now.status is :out]
  })
}
