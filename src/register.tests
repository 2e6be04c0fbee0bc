import test_tabs { css }
import server/scenarios { anonymous }
import ./cabinet
import ./history
import ./main { play }
import ./support/accounts { joined, signed_in }
import ./support/samples { hob }
import ./support/screens { register_by_form }
import ./support/steps { registered, shown, work }

test "the toolroom registers a cutter, and its mistakes are explained" with scenarios, test_tabs {
  play(() => {
    lead = signed_in("admin")
    _ = lead.send(Server.register.add(hob("H-10")))
    tab = lead.open_tab("/")
    register_by_form(tab, " h-10", type_name: "Hob m3 ", starting: "9.5", minimum: "14.25")
    expect tab.is_visible("Another cutter already has that number.")

    tab.type("Number", "H-9")
    tab.click("Register")
    expect tab.is_visible("The minimum can't be more than the starting thickness.")

    tab.type("Starting thickness (mm)", "14.25")
    tab.type("Minimum thickness (mm)", "9.5")
    tab.click("Register")
    expect tab.texts(css("tbody .row-link")) == ["H-9", "H-10"]
    added = copy lead.send(Server.cabinet.list()).cutters[0]
    expect added.type_name == "Hob m3" and added.thickness == 14.25 and added.minimum == 9.5
  })
}

test "an operator can't register a cutter, and a visitor sees none" with scenarios, test_tabs {
  play(() => {
    ann = joined("ann")
    expect not ann.open_tab("/").is_visible("Register a cutter")
    expect ann.send(Server.register.add(hob("H-1"))) fails e
      and e.message == "Only the toolroom can do that."
    expect anonymous().send(Server.cabinet.list()) fails e and e.kind is :signed_out
  })
}

test "the toolroom edits a cutter, and the estimate and the log follow" with scenarios, test_tabs {
  play(() => {
    (id, lead) = (registered("H-1", type_name: "Hbo"), signed_in("admin"))
    _ = registered("H-2", type_name: "Hob m3")
    work(lead, id, [(100, 0.25)])
    tab = lead.open_tab("/cutters/{id}")
    tab.click("Edit")
    tab.type("Type", "m3")
    tab.click(css("[role=option]", text: "Hob m3"))
    tab.type("Minimum thickness (mm)", "11")
    tab.click("Save")
    expect tab.texts(css(".totals .figure"))[..2] == ["400", "3"]
    expect tab.texts(css(".log p"))[0]
      == "Toolroom lead changed its type from Hbo to Hob m3 and its minimum from 10.000 mm to 11.000 mm"
  })
}

test "an edit is refused if it's an operator's, is out of date or makes no sense"
    with scenarios, test_tabs {
  play(() => {
    (id, lead, ann) = (registered("H-1"), signed_in("admin"), joined("ann"))
    _ = registered("H-2")
    work(lead, id, [(100, 1.5)])
    was = hob("H-1")
    lenient = Edit.of(was, Details { ..was, minimum_thickness: 9 })
    expect not ann.open_tab("/cutters/{id}").is_visible("Edit")
    expect ann.send(Server.register.update(id, lenient)) fails e and e.kind is :forbidden
    expect lead.send(Server.register.update(id, Edit.of(was, hob("h-2")))) fails e
      and e.field == "number"

    too_thin = Details { ..was, starting_thickness: 1.5, minimum_thickness: 1 }
    expect lead.send(Server.register.update(id, Edit.of(was, too_thin))) fails e
      and e.message == "Its sharpenings would leave no metal at all."

    _ = lead.send(Server.register.update(id, Edit.of(was, hob("H-3"))))
    expect lead.send(Server.register.update(id, lenient)) fails e and e.code == "changed_elsewhere"
    expect shown(ann, id).minimum == 10
  })
}

test "an edit can only change a type's capitals while it has one cutter" with scenarios, test_tabs {
  play(() => {
    (id, lead) = (registered("H-1"), signed_in("admin"))
    tab = lead.open_tab("/cutters/{id}")
    tab.click("Edit")
    tab.type("Number", "h-1")
    tab.type("Type", "HOB M2")
    tab.click("Save")
    expect (shown(lead, id).number, shown(lead, id).type_name) == ("h-1", "HOB M2")
    expect shown(lead, registered("H-2", type_name: "Hob m2")).type_name == "HOB M2"

    before = lead.send(Server.history.of_cutter(id))
    tab.click("Edit")
    tab.type("Type", "Hob m2")
    tab.click("Save")
    expect not tab.is_visible("Save") and lead.send(Server.history.of_cutter(id)) == before
  })
}
