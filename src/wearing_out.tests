// Two people in the toolroom change one cutter, and the lead's screen may be behind.
import calls { Edit }
import test_tabs { BrowserTab, css }
import server/scenarios { TestClient, wait }
import ../share/measures { Grind, Mm, Thickness }
import ./account { signed_in }
import ./cutter { Details, Grinding }
import ./floor { registered, shown, used }
import ./main { play }
import ./people { invited }
import ./toolroom { work }
import ./corrections
import ./history
import ./register

// The tab hears nothing of the next change for twenty seconds.
fn fall_behind(tab: BrowserTab) { tab.set_network(:late_reply(20s), only: "live") }

fn set_starting(tess: TestClient, id: Str, starting_thickness: Thickness) {
  was = tess.send(Server.history.of_cutter(id)).details
  _ = tess.send(Server.register.update(id, Edit.of(was, Details { ..was, starting_thickness })))
}

fn set_first_grind(tess: TestClient, id: Str, ground: Grind) {
  run = copy tess.send(Server.history.of_cutter(id)).runs[0]
  change = Edit.of(run.grinding, Grinding { ..run.grinding, ground })
  _ = tess.send(Server.corrections.correct_run(id, run.id, change))
}

fn asks_about(tab: BrowserTab, left: Mm, minimum: Mm) -> Bool {
  tab.is_visible(
    "It leaves {left} mm, and the minimum is {minimum} mm. Nobody will be able to take it."
  )
}

fn says_it_changed(tab: BrowserTab) -> Bool { tab.has_text(css(".form-error"), "H-1 has changed") }

test "a grind from a screen that's behind doesn't wear a cutter out unasked"
    with scenarios, test_tabs {
  play(() => {
    (id, lead, tess) = (registered("H-1"), signed_in("admin"), invited("tess", :toolroom).0)
    _ = used(lead, id, 100)
    tab = lead.open_tab(each<Text>("/toolroom", "/cutters/{id}"))
    tab.type("Ground off H-1 (mm)", "0.3")
    fall_behind(tab)
    set_starting(tess, id, 10.2)
    wait(1s)
    expect tab.texts(css("output strong")) == ["Leaves 11.700 mm"]
    tab.click("Record sharpening H-1")
    expect shown(tess, id).status is :waiting and shown(tess, id).thickness == 10.2
    expect says_it_changed(tab) and tab.value("Ground off H-1 (mm)") == "0.3"

    tab.click("Record sharpening H-1")
    expect asks_about(tab, 9.9, 10)
    tab.click("Record it")
    expect tab.is_visible("H-1 is now 9.900 mm thick.") and shown(tess, id).thickness == 9.9
  })
}

test "a grind from a screen that's behind reports the thickness that was saved"
    with scenarios, test_tabs {
  play(() => {
    (id, lead, tess) = (registered("H-1"), signed_in("admin"), invited("tess", :toolroom).0)
    _ = used(lead, id, 100)
    tab = lead.open_tab("/toolroom")
    tab.type("Ground off H-1 (mm)", "0.3")
    fall_behind(tab)
    set_starting(tess, id, 13)
    tab.click("Record sharpening H-1")
    expect tab.is_visible("H-1 is now 12.700 mm thick.") and shown(tess, id).thickness == 12.7
  })
}

test "a grind goes by a thickness that's corrected while its question is open"
    with scenarios, test_tabs {
  play(() => {
    (id, lead, tess) = (registered("H-1"), signed_in("admin"), invited("tess", :toolroom).0)
    _ = used(lead, id, 100)
    tab = lead.open_tab("/toolroom")
    tab.type("Ground off H-1 (mm)", "2.5")
    tab.click("Record sharpening H-1")
    expect asks_about(tab, 9.5, 10)

    (starting, left) = each<(Thickness, Mm)>((14, 11.5), (11, 8.5))
    set_starting(tess, id, starting)
    wait(10s)
    tab.click("Record it")
    if left < 10 {
      expect shown(tess, id).thickness == 11 and says_it_changed(tab)
      tab.click("Record sharpening H-1")
      expect asks_about(tab, 8.5, 10)
      tab.click("Record it")
    }

    saved = tess.send(Server.history.of_cutter(id))
    expect tab.is_visible("H-1 is now {left} mm thick.")
    expect saved.cutter.thickness == left and saved.runs.size == 1
    expect (saved.cutter.status is :ready) == (left == 11.5)
  })
}

test "a correction from a screen that's behind doesn't wear a cutter out unasked"
    with scenarios, test_tabs {
  play(() => {
    (id, lead, tess) = (registered("H-1"), signed_in("admin"), invited("tess", :toolroom).0)
    work(lead, id, [(100, 0.25), (100, 0.25)])
    tab = lead.open_tab("/cutters/{id}")
    tab.click("Correct run 2")
    tab.type("Ground off (mm)", "1.500")
    fall_behind(tab)
    set_first_grind(tess, id, 1.5)
    tab.click("Save")
    expect shown(tess, id).thickness == 10.25
    expect says_it_changed(tab) and tab.value("Ground off (mm)") == "1.500"

    tab.click("Save")
    expect asks_about(tab, 9, 10) and shown(tess, id).thickness == 10.25
    tab.click("Record it")
    expect shown(tess, id).thickness == 9 and not tab.is_visible("Save")
  })
}

test "an edit from a screen that's behind doesn't wear a cutter out unasked"
    with scenarios, test_tabs {
  play(() => {
    (id, lead, tess) = (registered("H-1"), signed_in("admin"), invited("tess", :toolroom).0)
    run_id = used(lead, id, 100)
    tab = lead.open_tab("/cutters/{id}")
    tab.click("Edit")
    tab.type("Minimum thickness (mm)", "11.800")
    fall_behind(tab)
    _ = tess.send(Server.toolroom.sharpen(id, run_id, 0.3, false))
    tab.click("Save")
    expect shown(tess, id).minimum == 10
    expect says_it_changed(tab) and tab.value("Minimum thickness (mm)") == "11.800"

    tab.click("Save")
    expect asks_about(tab, 11.7, 11.8) and shown(tess, id).minimum == 10
    tab.click("Record it")
    expect shown(tess, id).minimum == 11.8 and not tab.is_visible("Save")
  })
}
