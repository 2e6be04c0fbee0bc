// The question before a grind, a correction or an edit wears a cutter out.
import calls { Edit }
import tasks
import test_tabs { BrowserTab, css }
import server/scenarios { TestClient, becomes_true, wait }
import ../share/measures { Grind, Mm, Thickness }
import ./corrections
import ./cutter { Details, Grinding }
import ./history
import ./main { play }
import ./register
import ./scrapping
import ./toolroom
import ./support/accounts { invited, signed_in }
import ./support/samples { hob }
import ./support/steps { as_seen, registered, registered_thick, set_thickness, shown, used, work }

fn asks_about(tab: BrowserTab, left: Mm, minimum: Mm) -> Bool {
  tab.is_visible(
    "It leaves {left} mm, and the minimum is {minimum} mm. Nobody will be able to take it."
  )
}

test "either form for a grind asks first exactly if it would leave too little, but some, metal"
    with scenarios, test_tabs {
  play(() => {
    (id, lead) = (registered("H-1"), signed_in("admin"))
    work(lead, id, [(100, 0.5)])
    run_id = used(lead, id, 100)
    is_correction = each(false, true)
    if is_correction {
      _ = lead.send(Server.toolroom.sharpen(id, run_id, 0.3, false))
    }

    // The second run starts at 11.5 mm, and the minimum is 10.
    (typed, asks, thickness) = each<(Text, Bool, Mm?)>(
      ("0.2", false, 11.3),
      ("1.5", false, 10),
      ("1.501", true, 9.999),
      ("11.499", true, 0.001),
      ("11.5", false, none),
    )

    (tab, before) = (lead.open_tab("/cutters/{id}"), shown(lead, id).thickness)
    if is_correction { tab.click("Correct run 2") }
    tab.type(if is_correction { "Ground off (mm)" } else { "Ground off H-1 (mm)" }, typed)
    tab.click(if is_correction { "Save" } else { "Record sharpening H-1" })
    expect tab.is_visible("This wears H-1 out") == asks
    if asks {
      expect shown(lead, id).thickness == before
      tab.click("Record it")
    }

    expect shown(lead, id).thickness == (thickness else before)
  })
}

test "a slipped decimal point in a correction doesn't wear a cutter out unasked"
    with scenarios, test_tabs {
  play(() => {
    (id, lead) = (registered("H-1"), signed_in("admin"))
    work(lead, id, [(100, 0.2)])
    tab = lead.open_tab("/cutters/{id}")
    tab.click("Correct run 1")
    tab.type("Ground off (mm)", "2.5")
    tab.click("Save")
    expect shown(lead, id).status is :ready and tab.is_visible("This wears H-1 out")

    // Backing out keeps the form, so that the figure can be put right.
    tab.press("escape")
    expect tab.value("Ground off (mm)") == "2.5"
    tab.type("Ground off (mm)", "0.25")
    tab.click("Save")
    expect shown(lead, id).thickness == 11.75 and not tab.is_visible("Save")
  })
}

test "an edit asks before it wears a cutter out, and declining saves nothing"
    with scenarios, test_tabs {
  play(() => {
    (id, lead) = (registered_thick("H-1"), signed_in("admin"))
    work(lead, id, [(100, 1)])
    tab = lead.open_tab("/cutters/{id}")
    tab.click("Edit")
    tab.type("Minimum thickness (mm)", "13.000")
    tab.click("Save")
    expect shown(lead, id).minimum == 13 and not tab.is_visible("Save")

    before = lead.send(Server.history.of_cutter(id))
    tab.click("Edit")
    tab.type("Minimum thickness (mm)", "13.001")
    tab.click("Save")
    expect tab.is_visible("This wears H-1 out")
    expect tab.is_visible(
      "It leaves 13.000 mm, and the minimum is 13.001 mm. Nobody will be able to take it."
    )
    if each(false, true) { tab.press("escape") } else { tab.click("Cancel") }
    expect tab.value("Minimum thickness (mm)") == "13.001"
    expect lead.send(Server.history.of_cutter(id)) == before and before.cutter.status is :ready

    tab.click("Save")
    tab.click("Record it")
    expect tab.texts(css(".where")) == ["Worn out"] and shown(lead, id).minimum == 13.001

    tab.click("Edit")
    tab.type("Number", "H-2")
    tab.click("Save")
    expect tab.texts(css("h1")) == ["H-2"] and not tab.is_visible("Save")
  })
}

test "an edit asks exactly if its thicknesses can be saved, and newly wear the cutter out"
    with scenarios, test_tabs {
  play(() => {
    (id, lead) = (registered("H-1"), signed_in("admin"))

    // The cutter starts at 12 mm, and its minimum is 10.
    (ground, starting, minimum, asks, thickness) = each<(Mm, Text, Text, Bool, Mm?)>(
      (1, "11", "10", false, 10),
      (1, "10.999", "10", true, 9.999),
      (1, "13", "12", false, 12),
      (1, "11.5", "10.501", true, 10.5),
      (1, "1.001", "1", true, 0.001),
      (1, "1", "1", false, none),
      (1, "12", "12.001", false, none),
      (1, "12", "thick", false, none),
      (3, "11", "10.5", false, 8),
    )

    work(lead, id, [(100, ground)])
    (tab, before) = (lead.open_tab("/cutters/{id}"), shown(lead, id))
    tab.click("Edit")
    tab.type("Starting thickness (mm)", starting)
    tab.type("Minimum thickness (mm)", minimum)
    tab.click("Save")
    expect tab.is_visible("This wears H-1 out") == asks
    if asks {
      expect shown(lead, id) == before
      tab.click("Record it")
    }

    after = shown(lead, id)
    expect if thickness is some(mm) { after.thickness == mm } else { after == before }
  })
}

test "an edit asks about a scrapped cutter, and a correction doesn't about a worn-out one"
    with scenarios, test_tabs {
  play(() => {
    (id, lead) = (registered("H-1"), signed_in("admin"))
    work(lead, id, [(100, 0.5)])
    lead.send(Server.scrapping.scrap(as_seen(lead, id), "Lost"))
    tab = lead.open_tab("/cutters/{id}")
    tab.click("Edit")
    tab.type("Minimum thickness (mm)", "11.6")
    tab.click("Save")
    expect asks_about(tab, 11.5, 11.6)
    tab.click("Record it")
    expect tab.texts(css(".where")) == ["Scrapped"] and shown(lead, id).minimum == 11.6
    tab.click("Return to service")
    expect tab.texts(css(".where")) == ["Worn out"]

    corrections: List<(Text, Mm, Text)> = [("0.6", 11.4, "Worn out"), ("0.4", 11.6, "Ready")]
    for (typed, thickness, status) in corrections {
      tab.click("Correct run 1")
      tab.type("Ground off (mm)", typed)
      tab.click("Save")
      expect not tab.is_visible("This wears H-1 out") and not tab.is_visible("Save")
      expect shown(lead, id).thickness == thickness and tab.texts(css(".where")) == [status]
    }

    expect tab.texts(css(".headline .figure")) == ["100"]
  })
}

// In the rest, two people in the toolroom change one cutter, and the lead's screen may be behind.

// Makes a change that a tab which has just been opened doesn't hear of for twenty seconds.
fn unseen_by(tab: BrowserTab, change: fn()) {
  before = tab.screen()
  tab.set_network(:late_reply(20s), only: "live")
  change()
  wait(2s)
  expect tab.screen() == before
}

fn set_first_grind(tess: TestClient, id: Str, ground: Grind) {
  run = copy tess.send(Server.history.of_cutter(id)).runs[0]
  change = Edit.of(run.grinding, Grinding { ..run.grinding, ground })
  _ = tess.send(Server.corrections.correct_run(id, run.id, change))
}

fn says_it_changed(tab: BrowserTab) -> Bool { tab.has_text(css(".form-error"), "H-1 has changed") }

test "a grind from a screen that's behind doesn't wear a cutter out unasked"
    with scenarios, test_tabs {
  play(() => {
    (id, lead, tess) = (registered("H-1"), signed_in("admin"), invited("tess", :toolroom).0)
    _ = used(lead, id, 100)
    tab = lead.open_tab(each<Text>("/toolroom", "/cutters/{id}"))
    tab.type("Ground off H-1 (mm)", "0.3")
    unseen_by(tab, () => set_thickness(tess, id, starting: 10.2))
    tab.click("Record sharpening H-1")
    expect shown(tess, id).status is :waiting and shown(tess, id).thickness == 10.2
    expect says_it_changed(tab) and tab.value("Ground off H-1 (mm)") == "0.3"

    tab.click("Record sharpening H-1")
    expect asks_about(tab, 9.9, 10)
    tab.click("Record it")
    expect tab.is_visible("H-1 is now 9.900 mm thick.") and shown(tess, id).thickness == 9.9
  })
}

test "a grind from a screen that's behind reports the thickness that was saved"
    with scenarios, test_tabs {
  play(() => {
    (id, lead, tess) = (registered("H-1"), signed_in("admin"), invited("tess", :toolroom).0)
    _ = used(lead, id, 100)
    tab = lead.open_tab("/toolroom")
    tab.type("Ground off H-1 (mm)", "0.3")
    unseen_by(tab, () => set_thickness(tess, id, starting: 13))
    tab.click("Record sharpening H-1")
    expect tab.is_visible("H-1 is now 12.700 mm thick.") and shown(tess, id).thickness == 12.7
  })
}

test "a grind goes by a thickness that's corrected while its question is open"
    with scenarios, test_tabs {
  play(() => {
    (id, lead, tess) = (registered("H-1"), signed_in("admin"), invited("tess", :toolroom).0)
    _ = used(lead, id, 100)
    tab = lead.open_tab("/toolroom")
    tab.type("Ground off H-1 (mm)", "2.5")
    tab.click("Record sharpening H-1")
    expect asks_about(tab, 9.5, 10)

    (starting, left) = each<(Thickness, Mm)>((14, 11.5), (11, 8.5))
    set_thickness(tess, id, starting: starting)
    wait(10s)
    tab.click("Record it")
    if left < 10 {
      expect shown(tess, id).thickness == 11 and says_it_changed(tab)
      tab.click("Record sharpening H-1")
      expect asks_about(tab, 8.5, 10)
      tab.click("Record it")
    }

    saved = tess.send(Server.history.of_cutter(id))
    expect tab.is_visible("H-1 is now {left} mm thick.")
    expect saved.cutter.thickness == left and saved.runs.size == 1
    expect (saved.cutter.status is :ready) == (left == 11.5)
  })
}

test "a correction from a screen that's behind doesn't wear a cutter out unasked"
    with scenarios, test_tabs {
  play(() => {
    (id, lead, tess) = (registered("H-1"), signed_in("admin"), invited("tess", :toolroom).0)
    work(lead, id, [(100, 0.25), (100, 0.25)])
    tab = lead.open_tab("/cutters/{id}")
    tab.click("Correct run 2")
    tab.type("Ground off (mm)", "1.500")
    unseen_by(tab, () => set_first_grind(tess, id, 1.5))
    tab.click("Save")
    expect shown(tess, id).thickness == 10.25
    expect says_it_changed(tab) and tab.value("Ground off (mm)") == "1.500"

    tab.click("Save")
    expect asks_about(tab, 9, 10) and shown(tess, id).thickness == 10.25
    tab.click("Record it")
    expect shown(tess, id).thickness == 9 and not tab.is_visible("Save")
  })
}

test "an edit from a screen that's behind doesn't wear a cutter out unasked"
    with scenarios, test_tabs {
  play(() => {
    (id, lead, tess) = (registered("H-1"), signed_in("admin"), invited("tess", :toolroom).0)
    run_id = used(lead, id, 100)
    tab = lead.open_tab("/cutters/{id}")
    tab.click("Edit")
    tab.type("Minimum thickness (mm)", "11.800")
    unseen_by(tab, () => {
      _ = tess.send(Server.toolroom.sharpen(id, run_id, 0.3, false))
    })

    tab.click("Save")
    expect shown(tess, id).minimum == 10
    expect says_it_changed(tab) and tab.value("Minimum thickness (mm)") == "11.800"

    tab.click("Save")
    expect asks_about(tab, 11.7, 11.8) and shown(tess, id).minimum == 10
    tab.click("Record it")
    expect shown(tess, id).minimum == 11.8 and not tab.is_visible("Save")
  })
}

test "an edit's question allows for a grind that was recorded while its form was open"
    with scenarios, test_tabs {
  play(() => {
    (id, lead) = (registered("H-1"), signed_in("admin"))
    tab = lead.open_tab("/cutters/{id}")
    tab.click("Edit")
    tab.type("Minimum thickness (mm)", "11.5")
    work(lead, id, [(100, 1)])
    expect becomes_true(15s, () => tab.texts(css(".totals .figure")).has("11.000"))
    tab.click("Save")
    expect tab.is_visible("This wears H-1 out") and shown(lead, id).status is :ready
  })
}

type Figure = new_grind | past_grind | starting | minimum
type Timing = seen | unseen | while_asked

// Fills in the form for a figure, and returns its button.
fn enter_change(tab: BrowserTab, figure: Figure, taken: Mm) -> Text {
  if figure is :new_grind {
    tab.type("Ground off H-1 (mm)", "{taken}")
    return "Record sharpening H-1"
  }

  tab.click(if figure is :past_grind { "Correct run 2" } else { "Edit" })
  match figure {
    :starting => tab.type("Starting thickness (mm)", "{14 - taken}")
    :minimum => tab.type("Minimum thickness (mm)", "{10 + taken}")
    else => tab.type("Ground off (mm)", "{0.5 + taken}")
  }

  "Save"
}

fn give_spare(tess: TestClient, id: Str, figure: Figure, given: Mm) {
  match figure {
    :starting => set_thickness(tess, id, starting: 14 + given)
    :minimum => set_thickness(tess, id, minimum: 10 - given)
    else => set_first_grind(tess, id, 2 - given)
  }
}

// The lead changes one figure, which takes from what the cutter has to spare. Tess changes another,
// which gives to it, or takes from it too.
test "whatever two people change, a cutter is only worn out with the figures that were agreed to"
    with scenarios, test_tabs {
  set_time_limit(3m)
  (mine, hers) = (Figure.all[each(0..4)], each<Figure>(:past_grind, :starting, :minimum))
  if mine == hers { return }
  (timing, taken, given) = each<(Timing, Mm, Mm)>(
    (:seen, 1, -1),
    (:unseen, 1, -0.5),
    (:unseen, 1, -0.501),
    (:unseen, 2, -0.1),
    (:while_asked, 2, 0.1),
    (:while_asked, 2, 0.5),
  )

  play(() => {
    (id, lead) = (registered_thick("H-1"), signed_in("admin"))
    tess = invited("tess", :toolroom).0
    work(lead, id, [(100, 2), (100, 0.5)])  // This leaves 11.5 mm, and the minimum is 10.
    _ = used(lead, id, 100)
    tab = lead.open_tab("/cutters/{id}")
    button = enter_change(tab, mine, taken)

    if timing is :while_asked { tab.click(button) }
    if timing is :unseen {
      unseen_by(tab, () => give_spare(tess, id, hers, given))
    } else {
      give_spare(tess, id, hers, given)
      wait(2s)
    }

    // The lead accepts every question, and presses again if need be.
    before = shown(tess, id)
    var question: Text? = none
    for _ in 0..2 {
      if shown(tess, id) != before { break }
      if not tab.is_visible("Record it") { tab.click(button) }
      question = tab.texts(css("dialog.confirm p")).first()
      if question is not none { tab.click("Record it") }
      wait(1s)
    }

    after = shown(tess, id)
    expect after.thickness - after.minimum == 1.5 + given - taken
    if after.thickness < after.minimum {
      expect question
        == "It leaves {after.thickness} mm, and the minimum is {after.minimum} mm. Nobody will be able to take it."
    }

    if mine is :new_grind {
      expect tab.is_visible("H-1 is now {after.thickness} mm thick.")
    }
  })
}

test "a grind asks even if someone else has just worn the cutter out" with scenarios, test_tabs {
  play(() => {
    (id, lead, tess) = (registered("H-1"), signed_in("admin"), invited("tess", :toolroom).0)
    work(lead, id, [(100, 0.5)])
    _ = used(lead, id, 100)
    tab = lead.open_tab("/toolroom")
    tab.type("Ground off H-1 (mm)", "0.3")
    unseen_by(tab, () => set_thickness(tess, id, minimum: 11.8))
    tab.click("Record sharpening H-1")
    expect says_it_changed(tab) and shown(tess, id).thickness == 11.5
    tab.click("Record sharpening H-1")
    expect asks_about(tab, 11.2, 11.8)
  })
}

test "of two changes at once that would only wear a cutter out together, one is refused"
    with scenarios {
  play(() => {
    (id, lead, tess) = (registered("H-1"), signed_in("admin"), invited("tess", :toolroom).0)
    grinding = Server.toolroom.sharpen(id, used(lead, id, 100), 0.3, false)
    strict = Details { ..hob("H-1"), minimum_thickness: 11.8 }
    editing = Server.register.update(id, Edit.of(hob("H-1"), strict))
    replies = simulate(only: [], () => {
      tasks.map_index(2, i => {
        if i == 0 { lead.post_call(grinding).status() } else { tess.post_call(editing).status() }
      })
    })

    now = shown(lead, id)
    expect replies.sorted() == [200, 400] and now.thickness >= now.minimum
  })
}
