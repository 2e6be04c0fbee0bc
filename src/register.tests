import test_tabs { css }
import server/scenarios { anonymous }
import ./account { joined, signed_in }
import ./main { play }
import ./cabinet

// A cutter with 2 mm to grind away.
pub fn hob(number: Number, type_name: TypeName = "Hob m2") -> Details {
  Details { number, type_name, starting_thickness: 12, minimum_thickness: 10 }
}

test "the toolroom registers a cutter, and its mistakes are explained" with scenarios, test_tabs {
  play(() => {
    lead = signed_in("admin")
    _ = lead.send(Server.register.add(hob("H-10")))
    tab = lead.open_tab("/")
    tab.click("Register a cutter")
    tab.type("Number", " h-10")
    tab.type("Type", "Hob m3 ")
    tab.type("Starting thickness (mm)", "9.5")
    tab.type("Minimum thickness (mm)", "14.25")
    tab.click("Register")
    expect tab.is_visible("Another cutter already has that number.")

    tab.type("Number", "H-9")
    tab.click("Register")
    expect tab.is_visible("The minimum can't be more than the starting thickness.")

    tab.type("Starting thickness (mm)", "14.25")
    tab.type("Minimum thickness (mm)", "9.5")
    tab.click("Register")
    expect tab.texts(css("tbody .row-link")) == ["H-9", "H-10"]
    added = copy lead.send(Server.cabinet.list()).cutters[0]
    expect added.type_name == "Hob m3" and added.thickness == 14.25 and added.minimum == 9.5
  })
}

test "an operator can't register a cutter, and a visitor sees none" with scenarios, test_tabs {
  play(() => {
    ann = joined("ann")
    expect not ann.open_tab("/").is_visible("Register a cutter")
    expect ann.send(Server.register.add(hob("H-1"))) fails e
      and e.message == "Only the toolroom can do that."
    expect anonymous().send(Server.cabinet.list()) fails e and e.kind is :signed_out
  })
}
