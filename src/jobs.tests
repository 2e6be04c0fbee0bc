// Runs of several jobs, from the shop floor to the toolroom.
import calls { Edit }
import tasks
import test_tabs { BrowserTab, css }
import server/scenarios { TestClient }
import ./corrections
import ./floor
import ./history
import ./main { play }
import ./scrapping
import ./toolroom
import ./support/accounts { joined, signed_in }
import ./support/screens { dots, figures, on_card }
import ./support/steps {
  as_seen, part_used, proven_hob, registered, set_thickness, shown, taken, used,
}

fn put_back_sharp(tab: BrowserTab, gears: Str) {
  tab.type("Gears cut with H-1", gears)
  tab.click("Put back still sharp H-1")
}

fn wear_dots(viewer: TestClient) -> Int { dots(viewer.open_tab("/wear"), "counted").size }

test "a cutter that's put back still sharp is ready, with less left" with scenarios, test_tabs {
  play(() => {
    (id, ann, bo) = (proven_hob(), joined("ann"), joined("bo"))
    tab = ann.open_tab("/")
    tab.click("Take H-1")
    tab.type("Note on H-1", "End of shift")
    put_back_sharp(tab, "30")
    expect tab.texts(css(".where")) == ["Ready Part used: 30 gears"]
    expect tab.texts(css(".totals .figure")) == ["810", "1", "0", "0", "0"]
    tab.visit("/stock")
    expect tab.texts(css("tbody strong")) == ["810"] and wear_dots(ann) == 10

    tab.visit("/cutters/{id}")
    edge: List<Text> = ["30 gears on its edge, in 1 job", "ann cut 30 gears: End of shift"]
    expect figures(tab) == "810 | 6 | 11.500 | 10.000 | 1,230" and on_card(tab) == edge
    expect tab.texts(css(".working li"))[2..] == [
      "6 runs one after each sharpening",
      "90 gears from the edge it has now an average run of 120, less the 30 on it",
      "810 gears at 120 gears a run, plus the 90 from its edge",
    ]
    expect tab.texts(css(".log p"))[0] == "ann put it back still sharp after 30 gears"

    (before, next) = (shown(bo, id), bo.open_tab("/"))
    next.click("Take H-1")
    expect on_card(next) == edge and next.texts(css("td .gears-left")) == ["810"]
    expect next.texts(css(".where")) == ["Out with bo"]
    put_back_sharp(next, "0")
    expect next.is_visible("If it cut no gears, put it back unused.")
    next.click("Put back H-1")
    next.click("Put it back")
    expect shown(bo, id) == before
  })
}

test "three jobs are sharpened as one run" with scenarios, test_tabs {
  play(() => {
    (id, lead, ann, bo) = (proven_hob(), signed_in("admin"), joined("ann"), joined("bo"))
    _ = part_used(ann, id, 30)
    bos_job = part_used(bo, id, 50, note: "Fine")
    expect shown(ann, id).gears_left == 760
    _ = used(ann, id, 40)
    expect shown(ann, id).gears_left == 720

    tab = lead.open_tab("/toolroom")
    jobs: List<Text> = ["ann cut 30 gears", "bo cut 50 gears: Fine", "ann cut 40 gears"]
    expect on_card(tab)[0] == "120 gears on its edge, in 3 jobs" and on_card(tab)[1..] == jobs
    tab.type("Ground off H-1 (mm)", "0.250")
    tab.click("Record sharpening H-1")

    tab.visit("/cutters/{id}")
    expect figures(tab) == "720 | 5 | 11.250 | 10.000 | 1,320" and wear_dots(ann) == 11
    expect tab.texts(css(".where")) == ["Ready"] and on_card(tab).is_empty()
    expect tab.is_visible("The averages come from its own 11 ordinary runs.")
    expect tab.texts(css(".runs tbody tr:first-child .job")) == jobs
    expect bo.send(Server.corrections.recount(id, bos_job, Edit.of(50, 72))) fails e
      and e.kind is :forbidden

    tab.click("Correct job 2 of run 11")
    tab.type("Gears cut", "999931")
    tab.click("Save")
    expect tab.is_visible("That would take the run over 1,000,000 gears.")
    tab.type("Gears cut", "72")
    tab.click("Save")
    expect tab.texts(css(".runs td:nth-child(4)"))[..2] == ["142", "120"]
    expect figures(tab) == "732 | 5 | 11.250 | 10.000 | 1,342"
    expect tab.texts(css(".log p"))[0]
      == "Toolroom lead corrected bo's count from 50 gears to 72 gears, in job 2 of run 11"
  })
}

test "the page asks before an edge with an average run on it goes back" with scenarios, test_tabs {
  play(() => {
    (id, ann) = (proven_hob(), joined("ann"))
    tab = ann.open_tab("/cutters/{id}")
    tab.click("Take H-1")
    put_back_sharp(tab, "119")
    expect shown(ann, id).gears_left == 721

    // The count that was saved doesn't come back with the next job.
    tab.click("Take H-1")
    if each(false, true) { tab.reload() }
    expect tab.value("Gears cut with H-1") == ""
    before = ann.send(Server.history.of_cutter(id))
    put_back_sharp(tab, "1")
    expect tab.is_visible("Its edge would have 120 gears on it, and an average run is 120 gears.")
    tab.click("Cancel")
    expect ann.send(Server.history.of_cutter(id)) == before
      and tab.value("Gears cut with H-1") == "1"
    tab.click("Put back still sharp H-1")
    tab.click("Put it back")
    expect shown(ann, id).status is :ready and shown(ann, id).gears_left == 720

    // A count that would be refused isn't asked about.
    tab.click("Take H-1")
    put_back_sharp(tab, "0")
    expect tab.is_visible("If it cut no gears, put it back unused.")
    put_back_sharp(tab, "999881")
    expect tab.is_visible("That would take the run over 1,000,000 gears.")

    put_back_sharp(tab, "30")
    expect tab.is_visible("Its edge would have 150 gears on it, and an average run is 120 gears.")
    tab.click("Put it back")
    expect figures(tab) == "720 | 6 | 11.500 | 10.000 | 1,350"
    expect tab.texts(css(".working li"))[3]
      == "0 gears from the edge it has now an average run of 120, less the 150 on it, but never less than zero"
  })
}

test "an operator corrects their job while someone else has the cutter" with scenarios, test_tabs {
  play(() => {
    (id, ann, bo) = (proven_hob(), joined("ann"), joined("bo"))
    mistake = part_used(ann, id, 300)
    expect shown(ann, id).gears_left == 720
    _ = taken(bo, id)
    expect bo.send(Server.corrections.recount(id, mistake, Edit.of(300, 30))) fails e
      and e.kind is :forbidden

    tab = ann.open_tab("/cutters/{id}")
    tab.click("Correct job 1 on H-1")
    tab.type("Gears cut", "30")
    tab.click("Save")
    expect tab.texts(css(".where")) == ["Out with bo"]
    expect figures(tab) == "810 | 6 | 11.500 | 10.000 | 1,230"
    expect on_card(signed_in("admin").open_tab("/toolroom"))
      == ["30 gears on its edge, in 1 job", "ann cut 30 gears"]

    holder = bo.open_tab("/")
    expect not holder.is_visible("Correct job 1 on H-1")
    holder.type("Gears cut with H-1", "999971")
    holder.click("Hand in H-1")
    expect holder.is_visible("That would take the run over 1,000,000 gears.")
    holder.type("Gears cut with H-1", "999970")
    holder.press_in("Gears cut with H-1", "enter")
    expect shown(bo, id).status is :waiting and shown(bo, id).edge?.gears == 1_000_000
    expect ann.send(Server.corrections.recount(id, mistake, Edit.of(30, 31))) fails e
      and e.message == "That would take the run over 1,000,000 gears."
  })
}

test "a job that's corrected to 0 stays listed, and goes into the run" with scenarios, test_tabs {
  play(() => {
    (id, ann) = (proven_hob(), joined("ann"))
    _ = ann.send(Server.corrections.recount(id, part_used(ann, id, 30), Edit.of(30, 0)))
    tab = ann.open_tab("/cutters/{id}")
    expect tab.texts(css(".where")) == ["Ready"] and shown(ann, id).gears_left == 840
    expect on_card(tab) == ["0 gears on its edge, in 1 job", "ann cut 0 gears"]

    _ = signed_in("admin").send(Server.toolroom.sharpen(id, used(joined("bo"), id, 0), 0.1, false))
    tab.reload()
    expect tab.texts(css(".runs tbody tr:first-child .job"))
      == ["ann cut 0 gears", "bo cut 0 gears"]
  })
}

test "a cutter keeps its jobs if it's scrapped, or falls below its minimum"
    with scenarios, test_tabs {
  play(() => {
    (id, lead, ann) = (proven_hob(), signed_in("admin"), joined("ann"))
    _ = part_used(ann, id, 30)
    lead.send(Server.scrapping.scrap(as_seen(lead, id), "Lost"))
    tab = ann.open_tab("/cutters/{id}")
    expect figures(tab) == "0 | 0 | 11.500 | 10.000 | 1,230"
      and tab.texts(css(".where")) == ["Scrapped"]
    expect on_card(tab) == ["30 gears on its edge, in 1 job", "ann cut 30 gears"]

    lead.send(Server.scrapping.restore(as_seen(lead, id)))
    tab.reload()
    expect tab.texts(css(".where")) == ["Ready Part used: 30 gears"]
      and shown(ann, id).gears_left == 810

    tab.click("Take H-1")
    set_thickness(lead, id, minimum: 11.501)
    put_back_sharp(tab, "20")
    expect tab.is_visible("H-1 is below its minimum thickness. Hand it in instead.")
    tab.click("Hand in H-1")
    expect tab.texts(css(".where")) == ["To sharpen"]
    expect on_card(tab)
      == ["50 gears on its edge, in 2 jobs", "ann cut 30 gears", "ann cut 20 gears"]
  })
}

test "a cutter with no estimate is put back without a question" with scenarios, test_tabs {
  play(() => {
    (id, lead, ann) = (registered("H-1", type_name: "Bevel"), signed_in("admin"), joined("ann"))
    lead.send(Server.scrapping.scrap(as_seen(lead, id), "Lost"))
    expect ann.open_tab("/stock").is_visible("Not in use")
    lead.send(Server.scrapping.restore(as_seen(lead, id)))

    tab = ann.open_tab("/")
    tab.click("Take H-1")
    put_back_sharp(tab, "30")
    expect tab.texts(css(".where")) == ["Ready Part used: 30 gears"]
    expect tab.texts(css("td .gears-left")) == ["No history"]
    expect tab.is_visible("Leaves out 1 cutter with no history")
  })
}

test "of several who end one job at once, one does, as another corrects theirs" with scenarios {
  play(() => {
    (id, lead, ann, bo) = (registered("H-1"), signed_in("admin"), joined("ann"), joined("bo"))
    (earlier, job_id) = (part_used(bo, id, 300), taken(ann, id))
    replies = simulate(only: [], () => {
      tasks.map_index(4, i => match i {
        0 => ann.post_call(Server.floor.put_back_sharp(id, job_id, 1, "")).status()
        1 => lead.post_call(Server.floor.put_back_sharp(id, job_id, 2, "")).status()
        2 => lead.post_call(Server.floor.hand_in(id, job_id, 3, "")).status()
        else => bo.post_call(Server.corrections.recount(id, earlier, Edit.of(300, 30))).status()
      })
    })

    expect replies[..3].count(status => status == 200) == 1 and replies[3] == 200
    winner = replies.find(200) else panic("one of them did")
    expect shown(ann, id).edge?.jobs.map(it => (it.operator, Int(it.gears)))
      == [("bo", 30), ("ann", winner + 1)]
  })
}

test "a job is counted once, even if the server crashes or its disk fails" with scenarios {
  play(() => {
    (id, ann) = (registered("H-1"), joined("ann"))
    putting_back = Server.floor.put_back_sharp(id, taken(ann, id), 30, "")
    same_call = ann.with_header("idempotency-key", "one-job")
    _ = simulate(() => same_call.post_call(putting_back))
    same_call.send(putting_back)
    expect shown(ann, id).edge?.jobs.map(it => it.gears) == [30] and shown(ann, id).status is :ready
  })
}

test "at any width, the longest jobs fit, and on a phone their buttons suit a thumb"
    with scenarios, test_tabs {
  play(() => {
    (held, spare, lead) = (registered("H-1"), registered("H-2"), signed_in("admin"))
    _ = part_used(lead, held, 999_999, note: "x".repeat(300))
    _ = lead.send(Server.toolroom.sharpen(held, used(lead, held, 1), 0.2, true))
    for id in [held, spare] { _ = part_used(lead, id, 999_999, note: "x".repeat(300)) }
    _ = taken(lead, held)
    (address, button) = each<(Text, Text)>(
      ("/", "Put back still sharp H-1"),
      ("/", "Correct job 1 on H-1"),
      ("/toolroom", "Call in H-2"),
      ("/cutters/{held}", "Correct job 2 of run 1"),
    )

    tab = lead.open_tab(address)
    for width in [320, 390, 768, 800, 1_024, 1_280] {
      tab.resize(width, 900)
      box = tab.bounding_box(button)
      fits = not tab.overflows_horizontally(css("html")) and box.x + box.width <= F64(width)
      is_large = width > 390 or min(box.width, box.height) >= 44.0
      expect (width, fits, is_large) == (width, true, true)
    }
  })
}
