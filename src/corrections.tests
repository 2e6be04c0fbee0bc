import test_tabs { css }
import server/scenarios { wait }
import ./main { play }
import ./scrapping
import ./stock
import ./toolroom
import ./support/accounts { joined, signed_in }
import ./support/steps { as_seen, registered, set_thickness, shown, taken, used, work }

test "an operator corrects their own count until it's sharpened" with scenarios, test_tabs {
  play(() => {
    (id, ann, bo) = (registered("H-1"), joined("ann"), joined("bo"))
    job_id = used(ann, id, 1_200)
    tab = ann.open_tab("/cutters/{id}")
    expect not tab.is_visible("Record sharpening H-1")
    tab.click("Correct job 1 on H-1")
    tab.type("Gears cut", "120")
    tab.click("Save")
    expect tab.texts(css(".job")) == ["ann cut 120 gears"]
    expect tab.texts(css(".log p"))[0]
      == "ann corrected their count from 1,200 gears to 120 gears, in job 1 of run 1"

    recounting = Server.corrections.recount(id, job_id, Edit.of(120, 5))
    expect not bo.open_tab("/cutters/{id}").is_visible("Correct job 1 on H-1")
    expect bo.send(recounting) fails e and e.kind is :forbidden
    _ = signed_in("admin").send(Server.toolroom.sharpen(id, job_id, 0.2, false))
    expect ann.send(recounting) fails e and e.message.contains("has already been sharpened")
    tab.reload()
    expect tab.texts(css(".job")) == ["ann cut 120 gears"] and tab.count(css(".jobs button")) == 0

    // The toolroom still can, but not over a count that it hasn't seen.
    lead = signed_in("admin")
    expect lead.send(recounting) == 5
    expect lead.send(Server.corrections.recount(id, job_id, Edit.of(120, 6))) fails e
      and e.code == "changed_elsewhere"
    tab.reload()
    expect tab.texts(css(".log p"))[0]
      == "Toolroom lead corrected ann's count from 120 gears to 5 gears, in job 1 of run 1"
  })
}

test "correcting a slipped decimal point brings a cutter back" with scenarios, test_tabs {
  play(() => {
    (id, lead) = (registered("H-1"), signed_in("admin"))
    work(lead, id, [(100, 0.25), (10, 2.5)])
    tab = lead.open_tab("/cutters/{id}")
    tab.click("Correct job 1 of run 2")
    tab.type("Gears cut", "120")
    tab.click("Save")
    tab.click("Correct run 2")
    tab.type("Ground off (mm)", "11.75")
    tab.click("Save")
    expect tab.is_visible("That would leave no metal at all.")
    tab.type("Ground off (mm)", "0.25")
    tab.click("Save")
    expect tab.texts(css(".totals .figure")) == ["770", "6", "11.500", "10.000", "220"]
    expect tab.is_visible("Take H-1")
    expect tab.texts(css(".log p"))[..2] == [
      "Toolroom lead corrected run 2 from 120 gears and 2.500 mm to 120 gears and 0.250 mm",
      "Toolroom lead corrected their count from 10 gears to 120 gears, in job 1 of run 2",
    ]

    // Once run 2 is marked as damage, the estimate goes by run 1's 100 gears alone.
    tab.click("Correct run 2")
    tab.click("Damaged, not just worn")
    tab.click("Save")
    expect tab.texts(css(".totals .figure"))[0] == "700"
  })
}

test "only the toolroom corrects a past run, and not over someone else's correction"
    with scenarios, test_tabs {
  play(() => {
    (id, lead, ann) = (registered("H-1"), signed_in("admin"), joined("ann"))
    run_id = used(ann, id, 100)
    _ = lead.send(Server.toolroom.sharpen(id, run_id, 0.3, false))
    was = Grinding { ground: 0.3, was_damaged: false }
    thinner =
      Server.corrections.correct_run(id, run_id, Edit.of(was, Grinding { ..was, ground: 0.4 }))
    expect not ann.open_tab("/cutters/{id}").is_visible("Correct run 1")
    expect ann.send(thinner) fails e and e.kind is :forbidden

    damaged = Grinding { ..was, was_damaged: true }
    _ = lead.send(Server.corrections.correct_run(id, run_id, Edit.of(was, damaged)))
    expect lead.send(thinner) fails e and e.code == "changed_elsewhere"
    expect shown(ann, id).thickness == 11.7 and shown(ann, id).gears_left is none
  })
}

test "an operator is warned if a correction wears out the cutter that they have"
    with scenarios, test_tabs {
  play(() => {
    (id, lead, ann) = (registered("H-1"), signed_in("admin"), joined("ann"))
    run_id = used(ann, id, 100)
    _ = lead.send(Server.toolroom.sharpen(id, run_id, 0.21, false))
    _ = taken(ann, id)
    was = Grinding { ground: 0.21, was_damaged: false }
    change = Edit.of(was, Grinding { ..was, ground: 2.1 })
    agreed = Agreement { thickness: 9.9, minimum: 10 }
    _ = lead.send(Server.corrections.correct_run(id, run_id, change, agreed: agreed))

    expect ann.open_tab("/").is_visible("It's below its minimum thickness. Stop, and hand it in.")
    expect shown(ann, id).gears_left == 0
  })
}

test "the last run of a cutter that was scrapped unsharpened can be seen and corrected"
    with scenarios, test_tabs {
  play(() => {
    (id, lead) = (registered("H-1"), signed_in("admin"))
    _ = used(joined("ann"), id, 12_000, note: "Crashed")
    lead.send(Server.scrapping.scrap(as_seen(lead, id), "Bent"))
    wait(336h + 1m)

    tab = lead.open_tab("/cutters/{id}")
    expect tab.texts(css(".job")) == ["ann cut 12,000 gears: Crashed"]
    expect tab.count(css(".advice")) == 0 and not tab.is_visible("Record sharpening H-1")
    tab.click("Correct job 1 on H-1")
    tab.type("Gears cut", "120")
    tab.click("Save")
    expect tab.texts(css(".totals .figure")) == ["0", "0", "12.000", "10.000", "120"]
    expect tab.texts(css(".where")) == ["Scrapped"]
    expect lead.send(Server.stock.by_type())[0].gears_per_week == 60
  })
}

test "whatever has become of a cutter, the toolroom can correct each job that its screen counts"
    with scenarios, test_tabs {
  play(() => {
    (id, lead, ann) = (registered("H-1"), signed_in("admin"), joined("ann"))
    run_id = used(ann, id, 100)
    _ = lead.send(Server.toolroom.sharpen(id, run_id, 0.2, false))
    place = each("cabinet", "out", "waiting")
    if place == "out" { _ = taken(ann, id) }
    if place == "waiting" { _ = used(ann, id, 50) }
    if each(false, true) { set_thickness(lead, id, minimum: 12) }
    if place != "out" and each(false, true) {
      lead.send(Server.scrapping.scrap(as_seen(lead, id), "Bent"))
    }

    tab = lead.open_tab("/cutters/{id}")
    for button in ["Correct job 1 of run 1", "Correct job 1 on H-1"] {
      if not tab.is_visible(button) { continue }
      tab.click(button)
      tab.type("Gears cut", "0")
      tab.click("Save")
    }

    expect tab.texts(css(".totals .figure")).last() == "0"
  })
}
