import test_tabs { BrowserTab, css }
import server/scenarios
import ../share/measures { Grind, Thickness }
import ./floor
import ./main { play }
import ./register
import ./toolroom
import ./support/accounts { joined, signed_in }
import ./support/samples { hob }
import ./support/screens { dots }
import ./support/steps { registered, registered_thick, taken, used, work }

// What a cutter's screen says about the runs behind its estimate.
fn source(tab: BrowserTab) -> Text { tab.texts(css(".working + p")).join("") }

fn from_type(runs: Str) -> Text {
  "The averages come from its type's {runs}. It goes by its own once it has three."
}

test "a cutter's screen shows its runs, and the sums behind its estimate"
    with scenarios, test_tabs {
  play(() => {
    (id, lead, ann) = (registered("H-1"), signed_in("admin"), joined("ann"))
    work(lead, id, [(100, 0.25), (121, 0.3)])
    _ = lead.send(Server.toolroom.sharpen(id, used(ann, id, 20, note: "Crashed"), 0.5, true))
    tab = ann.open_tab("/")
    tab.click("H-1")
    expect tab.texts(css(".totals .figure")) == ["440", "3", "10.950", "10.000", "241"]
    expect tab.texts(css(".working li")) == [
      "0.950 mm to spare 10.950 mm now, less the minimum of 10.000 mm",
      "3 sharpenings at about 0.275 mm each, rounded down",
      "4 runs one after each sharpening, and one on the edge it has now",
      "440 gears at 110 gears a run",
    ]
    expect source(tab) == from_type("2 ordinary runs")
    expect tab.texts(css(".runs tbody tr:first-child td"))[..7] == [
      "3",
      "Mar 1, 2027",
      "ann cut 20 gears: Crashed",
      "20",
      "Damaged 0.500 mm",
      "25.00 µm",
      "10.950 mm",
    ]
    expect tab.texts(css(".runs td:nth-child(7)")) == ["10.950 mm", "11.450 mm", "11.750 mm"]

    tab.click("Take H-1")
    tab.type("Gears cut with H-1", "59")
    tab.click("Hand in H-1")
    expect tab.texts(css(".totals .figure")) == ["330", "3", "10.950", "10.000", "300"]
    expect tab.texts(css(".working li"))[2] == "3 runs one after each sharpening"
  })
}

test "a cutter with no estimate of its own says why" with scenarios, test_tabs {
  play(() => {
    (first, second, lead) = (registered("H-1"), registered("H-2"), signed_in("admin"))
    work(lead, registered("S-1", type_name: "Shaper"), [(900, 0.1)])
    tab = lead.open_tab("/cutters/{second}")
    expect tab.texts(css(".totals .figure")) == ["–", "–", "12.000", "10.000", "0"]
    expect tab.is_visible("It hasn't been sharpened yet.")

    work(lead, first, [(100, 0.9), (80, 1.11)])
    tab.reload()
    expect tab.texts(css(".totals .figure"))[..2] == ["180", "1"]
    expect source(tab) == from_type("2 ordinary runs")

    tab.visit("/cutters/{first}")
    expect tab.is_visible("It's 0.010 mm below its minimum, so it counts for no more gears.")
    tab.visit("/cutters/nothing")
    expect tab.is_visible("There's no such cutter.")
  })
}

test "a trial run doesn't outweigh its type's history, on any screen" with scenarios, test_tabs {
  play(() => {
    (proven, young, lead) = (registered_thick("H-1"), registered_thick("H-2"), signed_in("admin"))
    work(lead, proven, List.filled(10, (120, Grind(0.25))))
    work(lead, young, [(8, 0.15)])
    tab = lead.open_tab("/cutters/{young}")
    expect tab.texts(css(".totals .figure"))[..2] == ["1,744", "15"]
    expect tab.texts(css(".working li"))[3] == "1,744 gears at 109 gears a run"
    expect source(tab) == from_type("11 ordinary runs")

    tab.visit("/")
    expect tab.texts(css("td .sharpenings-left")) == ["6", "15"]
    expect tab.texts(css("td .gears-left")) == ["840", "≈ 1,744"]
    expect tab.attribute(css("span.gears-left"), "data-tip")
      == "Estimated from its type's runs, until it has three of its own"
    expect tab.texts(css(".totals .figure"))[0] == "2,584"
    tab.visit("/stock")
    expect tab.texts(css("tbody strong")) == ["2,584"]
  })
}

test "a cutter goes by its own runs from its third, until a correction takes that away"
    with scenarios, test_tabs {
  play(() => {
    (id, lead) = (registered_thick("H-2"), signed_in("admin"))
    work(lead, registered_thick("H-1"), List.filled(10, (120, Grind(0.25))))
    work(lead, id, [(8, 0.15), (120, 0.25)])
    tab = lead.open_tab("/cutters/{id}")
    expect tab.texts(css(".totals .figure"))[..2] == ["1,650", "14"]
    expect source(tab) == from_type("12 ordinary runs")

    work(lead, id, [(100, 0.2)])
    tab.reload()
    expect tab.texts(css(".totals .figure"))[..2] == ["1,368", "17"]
    expect tab.texts(css(".working li"))[3] == "1,368 gears at 76 gears a run"
    expect source(tab) == "The averages come from its own 3 ordinary runs."

    tab.click("Correct run 3")
    tab.click("Damaged, not just worn")
    tab.click("Save")
    expect tab.texts(css(".totals .figure"))[..3] == ["1,650", "14", "13.400"]
    expect source(tab) == from_type("12 ordinary runs")
  })
}

test "the only cutter of a type has an estimate from its first run" with scenarios, test_tabs {
  play(() => {
    (id, lead) = (registered_thick("S-1", type_name: "Shaper"), signed_in("admin"))
    work(lead, registered_thick("H-1"), [(8, 0.15)])
    work(lead, id, [(120, 0.25)])
    tab = lead.open_tab("/cutters/{id}")
    expect tab.texts(css(".totals .figure"))[..2] == ["1,920", "15"]
    expect source(tab) == from_type("1 ordinary run")
  })
}

test "the chart has a dot for each thickness, and for each sharpening that's left"
    with scenarios, test_tabs {
  play(() => {
    (id, lead) = (registered("H-1"), signed_in("admin"))
    work(lead, id, [(100, 0.25), (100, 0.75)])
    tab = lead.open_tab("/cutters/{id}")
    expect tab.texts(css(".x-tick")) == ["0", "1", "2", "3", "4"]
    expect tab.texts(css(".y-tick")) == ["9.5", "10", "10.5", "11", "11.5", "12"]
    expect dots(tab, "measured") == ["0% 0%", "25% 10%", "50% 40%"]
    expect dots(tab, "hollow") == ["75% 60%", "100% 80%"]
    expect tab.attribute(css("line.minimum"), "y1") == "80%"
  })
}

test "the log says who did what to this cutter, newest first" with scenarios, test_tabs {
  play(() => {
    (id, lead, ann) = (registered("H-1"), signed_in("admin"), joined("ann"))
    _ = used(ann, registered("H-2"), 5)
    ann.send(Server.floor.put_back(id, taken(ann, id)))
    _ = lead.send(Server.toolroom.sharpen(id, used(ann, id, 90), 0.2, false))
    _ = taken(lead, id)
    tab = ann.open_tab("/cutters/{id}")
    expect tab.count(css(".log li")) == 6
    tab.click("Show all 7 entries")
    expect tab.texts(css(".log p")) == [
      "Toolroom lead took it",
      "Toolroom lead ground off 0.200 mm",
      "ann handed it in after 90 gears",
      "ann took it",
      "ann put it back unused",
      "ann took it",
      "Toolroom lead registered it at 12.000 mm",
    ]
  })
}

test "the largest and smallest figures can be shown" with scenarios, test_tabs {
  play(() => {
    lead = signed_in("admin")
    (minimum, ground, figures) = each(
      (Thickness(0.001), Grind(0.001), "999,999,000,000 999,998 999.999 0.001 1,000,000"),
      (Thickness(1_000), Grind(999.999), "0 0 0.001 1000.000 1,000,000"),
    )
    details = Details { ..hob("H-1"), starting_thickness: 1_000, minimum_thickness: minimum }
    id = lead.send(Server.register.add(details))
    tab = lead.open_tab("/")
    expect tab.is_visible("Take H-1")
    work(lead, id, [(1_000_000, ground)])
    tab.visit("/cutters/{id}")
    expect tab.texts(css(".totals .figure")).join(" ") == figures
    expect dots(tab, "measured").size == 2 and tab.count(css("circle.hollow")) == 0
    tab.visit("/wear")
    expect dots(tab, "counted").size == 1
  })
}
