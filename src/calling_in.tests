// A cutter that's called in by mistake only gets back by a grind, so the page asks first.
import test_tabs { BrowserTab, css }
import server/scenarios { TestClient, wait }
import ./cabinet
import ./floor
import ./history
import ./main { play }
import ./support/accounts { joined, signed_in }
import ./support/steps { part_used, registered, taken }

// H-1 and so on, each with 30 gears on its edge.
fn part_used_hobs(count: Int) -> List<Text> {
  ann = joined("ann")
  ids = List.filled_by(count, i => registered("H-{i + 1}"))
  for id in ids { _ = part_used(ann, id, 30) }
  ids
}

fn waiting(viewer: TestClient) -> List<Text> {
  viewer.send(Server.cabinet.bench()).waiting.map(it => it.number)
}

fn asks_about(tab: BrowserTab, number: Str, gears: Int) -> Bool {
  tab.is_visible("Call in {number}?")
    and tab.is_visible(
      "It has {gears} gears on its edge. Only a sharpening returns it to the cabinet."
    )
}

test "a second tap on the same spot doesn't call in another cutter" with scenarios, test_tabs {
  play(() => {
    (ids, lead) = (part_used_hobs(12), signed_in("admin"))
    records = ids.map(id => lead.send(Server.history.of_cutter(id)))
    tab = lead.open_tab("/toolroom")
    tab.resize(each(1_280, 390), 800)
    tab.click("Call in H-7")
    expect waiting(lead).is_empty() and asks_about(tab, "H-7", 30)
    tab.click("Cancel")
    expect ids.map(id => lead.send(Server.history.of_cutter(id))) == records

    tab.click("Call in H-7")
    tab.click("Call it in")
    wait(500ms)
    tab.click("Call in H-6")  // On a list that's scrolled down, this has moved into the same spot.
    wait(1s)
    expect waiting(lead) == ["H-7"] and asks_about(tab, "H-6", 30)
  })
}

test "a cutter that gains a job while its question is open isn't called in"
    with scenarios, test_tabs {
  play(() => {
    (id, lead, bo) = (part_used_hobs(2)[0], signed_in("admin"), joined("bo"))
    tab = lead.open_tab(each<Text>("/toolroom", "/cutters/{id}"))
    tab.click("Call in H-1")
    expect waiting(lead).is_empty() and asks_about(tab, "H-1", 30)

    // The lead's screen may or may not show the cutter go out, and come back.
    (out_for, back_for) = each((0s, 0s), (0s, 5s), (5s, 0s), (5s, 5s))
    job_id = taken(bo, id)
    wait(out_for)
    bo.send(Server.floor.put_back_sharp(id, job_id, 5, ""))
    wait(back_for)
    tab.click("Call it in")
    expect waiting(lead).is_empty() and tab.has_text(css("#notices"), "changed")

    wait(1s)
    tab.click("Call in H-1")
    expect asks_about(tab, "H-1", 35)
    tab.click("Call it in")
    expect waiting(lead) == ["H-1"]
  })
}

test "a cutter that has gained a job since it was shown takes one more press"
    with scenarios, test_tabs {
  play(() => {
    (id, lead) = (part_used_hobs(1)[0], signed_in("admin"))
    tab = lead.open_tab("/toolroom")
    _ = part_used(lead, id, 5)
    wait(5s)
    for is_called_in in [false, true] {
      tab.click("Call in H-1")
      expect asks_about(tab, "H-1", 35)
      tab.click("Call it in")
      expect tab.has_text(css("body"), "has changed") != is_called_in
      expect waiting(lead).has("H-1") == is_called_in
      wait(1s)
    }
  })
}
