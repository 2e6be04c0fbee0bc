import test_tabs { css }
import server/scenarios
import ./cabinet
import ./floor
import ./main { play }
import ./toolroom
import ./support/accounts { joined, signed_in }
import ./support/steps { as_seen, registered, shown, taken, used, work }

test "a scrapped cutter leaves the cabinet and its total, until it's restored"
    with scenarios, test_tabs {
  play(() => {
    (id, lead, ann) = (registered("H-1"), signed_in("admin"), joined("ann"))
    _ = registered("H-2")
    work(lead, id, [(100, 0.25)])
    tab = lead.open_tab("/cutters/{id}")
    tab.click("Scrap")
    tab.type("Reason", "Cracked")
    tab.click("Scrap it")
    expect tab.is_visible("It has been scrapped, so it counts for no more gears.")
    expect tab.texts(css(".log p"))[0] == "Toolroom lead scrapped it: Cracked"
    expect ann.send(Server.floor.take_out(id)) fails e and e.message == "H-1 has been scrapped."

    // The other hob still goes by this one's history, which gives it 9 runs of 100.
    floor_tab = ann.open_tab("/")
    expect floor_tab.texts(css(".totals .figure")) == ["900", "1", "0", "0", "0"]
    expect floor_tab.texts(css(".row-link")) == ["H-2"]
    floor_tab.click("Show 1 scrapped")
    expect floor_tab.texts(css(".where")) == ["Scrapped", "Ready"]
    expect not floor_tab.is_visible("Take H-1")

    tab.click("Return to service")
    expect ann.send(Server.cabinet.list()).gears_left == 1_700
  })
}

test "scrapping and restoring a waiting cutter doesn't sharpen it" with scenarios {
  play(() => {
    (id, lead) = (registered("H-1"), signed_in("admin"))
    run_id = used(lead, id, 100)
    lead.send(Server.scrapping.scrap(as_seen(lead, id), "Bent"))
    expect lead.send(Server.cabinet.bench()).waiting.is_empty()
    expect lead.send(Server.toolroom.sharpen(id, run_id, 0.2, false)) fails e
      and e.message == "H-1 has been scrapped."
    lead.send(Server.scrapping.restore(as_seen(lead, id)))
    expect shown(lead, id).status is :waiting
  })
}

test "only the toolroom scraps, and not a cutter that's out or has changed" with scenarios {
  play(() => {
    (id, lead, ann) = (registered("H-1"), signed_in("admin"), joined("ann"))
    scrapping = Server.scrapping.scrap(as_seen(lead, id), "Lost")
    expect ann.send(scrapping) fails e and e.kind is :forbidden
    job_id = taken(ann, id)
    expect lead.send(scrapping) fails e and e.message == "H-1 is out. Hand it in first."
    ann.send(Server.floor.put_back(id, job_id))
    expect lead.send(scrapping) fails e and e.code == "changed_elsewhere"

    lead.send(Server.scrapping.scrap(as_seen(lead, id), "Lost"))
    expect ann.send(Server.scrapping.restore(as_seen(ann, id))) fails e and e.kind is :forbidden
  })
}
