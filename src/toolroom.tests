// Recording a grind. Calling a cutter in is tested in calling_in.tests.
import tasks
import test_tabs { css }
import server/scenarios { wait }
import ./floor
import ./history
import ./main { play }
import ./support/accounts { invited, joined, signed_in }
import ./support/steps { registered, shown, taken, used, work }

test "the toolroom works through its queue, longest wait first" with scenarios, test_tabs {
  play(() => {
    (first, second, ann) = (registered("H-1"), registered("H-2"), joined("ann"))
    slow_job = taken(ann, first)
    _ = used(ann, second, 1_200, note: "Chipped")
    wait(1m)
    ann.send(Server.floor.hand_in(first, slow_job, 1, ""))
    tab = invited("tess", :toolroom).0.open_tab("/toolroom")
    expect tab.texts(css(".waiting h3")) == ["H-2", "H-1"]
    expect tab.texts(css(".job")) == ["ann cut 1,200 gears: Chipped", "ann cut 1 gear"]

    tab.type("Ground off H-2 (mm)", "0.35")
    expect tab.texts(css("output strong")) == ["Leaves 11.650 mm", "Now 12.000 mm"]
    tab.click("H-2 was damaged")
    tab.click("Record sharpening H-2")
    expect ann.send(Server.history.of_cutter(second)).runs[0].grinding.was_damaged
    expect tab.texts(css(".waiting h3")) == ["H-1"]
    expect shown(ann, second).thickness == 11.65 and shown(ann, second).status is :ready
  })
}

test "a grind of nothing, or of the whole cutter, is refused" with scenarios, test_tabs {
  play(() => {
    (id, lead) = (registered("H-1"), signed_in("admin"))
    _ = used(lead, id, 100)
    tab = lead.open_tab("/toolroom")
    tab.type("Ground off H-1 (mm)", "0")
    tab.click("Record sharpening H-1")
    expect tab.is_visible("Enter the metal that was ground off, such as 0.25.")
    tab.type("Ground off H-1 (mm)", "12")
    tab.click("Record sharpening H-1")
    expect tab.is_visible("It's only 12.000 mm thick.") and shown(lead, id).status is :waiting
  })
}

test "a cutter can be taken at its minimum, and not once it's below" with scenarios, test_tabs {
  play(() => {
    (id, ann, lead) = (registered("H-1"), joined("ann"), signed_in("admin"))
    work(lead, id, [(100, 2)])
    _ = used(ann, id, 100)
    tab = lead.open_tab("/toolroom")
    expect tab.is_visible("A usual grind would leave it below its minimum.")
    tab.type("Ground off H-1 (mm)", "0.001")
    tab.click("Record sharpening H-1")
    expect tab.is_visible("This wears H-1 out") and shown(ann, id).status is :waiting
    tab.click("Record it")

    floor_tab = ann.open_tab("/")
    expect floor_tab.texts(css(".where")) == ["Worn out"] and not floor_tab.is_visible("Take H-1")
    expect ann.send(Server.floor.take_out(id)) fails e
      and e.message == "H-1 is below its minimum thickness."
  })
}

test "an operator can't record a grind, even after their own run" with scenarios, test_tabs {
  play(() => {
    (id, ann) = (registered("H-1"), joined("ann"))
    expect ann.send(Server.toolroom.sharpen(id, used(ann, id, 100), 0.2, false)) fails e
      and e.kind is :forbidden
    expect ann.open_tab("/toolroom").is_visible("Only the toolroom can do that.")
  })
}

test "the toolroom hands a cutter in for an operator who has gone home" with scenarios, test_tabs {
  play(() => {
    _ = taken(joined("ann"), registered("H-1"))
    tab = signed_in("admin").open_tab("/toolroom")
    tab.click("Hand in for ann")
    tab.type("Gears cut with H-1", "75")
    tab.click("Hand in H-1")
    expect tab.texts(css(".job")) == ["ann cut 75 gears"] and tab.is_visible("No cutter is out.")
  })
}

test "a grind that two people record at once is counted once" with scenarios {
  play(() => {
    (id, grinders) = (registered("H-1"), [signed_in("admin"), invited("tess", :toolroom).0])
    sharpening = Server.toolroom.sharpen(id, used(grinders[0], id, 100), 0.25, false)
    replies = simulate(only: [], () => {
      tasks.map_index(grinders.size, i => grinders[i].post_call(sharpening).status())
    })

    expect replies.count(status => status == 200) == 1

    // Nor is it counted for the next run, if it's sent from a screen that's out of date.
    _ = used(grinders[0], id, 90)
    expect grinders[1].send(sharpening) fails e
      and e.message == "H-1 has already been sharpened after that run."
    expect shown(grinders[0], id).thickness == 11.75
  })
}

test "a grind is counted once, even if the server crashes or its disk fails" with scenarios {
  play(() => {
    (id, lead) = (registered("H-1"), signed_in("admin"))
    sharpening = Server.toolroom.sharpen(id, used(lead, id, 100), 0.25, false)
    same_call = lead.with_header("idempotency-key", "one-grind")
    _ = simulate(() => same_call.post_call(sharpening))
    expect same_call.send(sharpening) == 11.75 and shown(lead, id).thickness == 11.75
  })
}
