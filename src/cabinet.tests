import test_tabs { BrowserTab, css }
import server/scenarios
import ../share/measures { Grind }
import ./main { play }
import ./scrapping
import ./support/accounts { joined, signed_in }
import ./support/steps { as_seen, registered, taken, used, work }

test "the cabinet shows each cutter's life, and the total" with scenarios, test_tabs {
  play(() => {
    (lead, ann) = (signed_in("admin"), joined("ann"))
    ids = ["H-1", "H-2", "H-3", "H-4"].map(number => registered(number))
    work(lead, ids[0], [(100, 0.2), (121, 0.2), (110, 0.15)])  // 7 sharpenings and its edge, at 110
    work(lead, ids[1], [(200, 0.7)])  // 1 sharpening and no edge, at its type's 120
    work(lead, ids[2], [(60, 0.75), (129, 2.2)])  // below its minimum
    _ = used(ann, ids[1], 50)
    _ = taken(ann, ids[3])  // The type's 6 runs average 0.7 mm and 120 gears, so it has 3 runs.
    _ = registered("H-5", type_name: "HOB M2")
    _ = registered("S-1", type_name: "Shaper m4")

    tab = ann.open_tab("/")
    expect tab.texts(css("td .thickness"))
      == ["11.450 mm", "11.300 mm", "9.050 mm", "12.000 mm", "12.000 mm", "12.000 mm"]
    expect tab.texts(css("td .sharpenings-left")) == ["7", "1", "0", "2", "2", "–"]
    expect tab.texts(css("td .gears-left")) == ["880", "≈ 120", "0", "≈ 360", "≈ 360", "No history"]
    expect tab.texts(css("tr:has(.meter.low) .row-link")) == ["H-2", "H-3", "H-4", "H-5"]
    expect tab.attribute(css("tbody tr:first-child .meter > span"), "style") is some(style)
      and style.contains("72%")
    expect tab.attribute(css("tbody tr:first-child .meter"), "aria-label")
      == "72% of its spare metal is left"
    expect tab.texts(css(".totals .figure")) == ["1,720", "3", "1", "1", "1"]
    expect tab.is_visible("Leaves out 1 cutter with no history")
  })
}

test "an empty cabinet says so" with scenarios, test_tabs {
  play(() => {
    expect joined("ann").open_tab("/").has_text(css("main"), "The cabinet is empty.")
  })
}

test "a search finds who has a cutter, outlasts Back, and leaves out the scrapped until asked"
    with scenarios, test_tabs {
  play(() => {
    (lead, ids) = (signed_in("admin"), ["H-1", "H-2", "H-3"].map(number => registered(number)))
    _ = taken(joined("ann"), ids[1])
    lead.send(Server.scrapping.scrap(as_seen(lead, ids[2]), "Lost"))
    (tab, search) = (lead.open_tab("/"), css("input[type=search]"))
    tab.type(search, "ann")
    expect tab.texts(css(".row-link")) == ["H-2"]
    tab.click("H-2")
    expect tab.address() == "/cutters/{ids[1]}"
    tab.back()
    expect tab.value(search) == "ann" and tab.texts(css(".row-link")) == ["H-2"]

    tab.type(search, "H-3")
    expect tab.count(css(".row-link")) == 0
    tab.click("Show 1 scrapped")
    expect tab.texts(css(".row-link")) == ["H-3"]
  })
}

test "a tablet shows that a cutter is running low" with scenarios, test_tabs {
  play(() => {
    lead = signed_in("admin")
    work(lead, registered("H-1"), [(100, 0.9)])  // It has one sharpening left.
    tab = lead.open_tab("/")
    tab.resize(820, 1_100)
    expect tab.is_visible("Low")
  })
}

test "at any width, the word Low marks just the usable cutters with two sharpenings or fewer"
    with scenarios, test_tabs {
  play(() => {
    lead = signed_in("admin")

    // These leave 3, 2, 1 and 0 sharpenings, and then the minimum exactly, and then less. Each
    // has a type to itself, so that only its own grind is in its average.
    grinds: List<Grind> = [0.5, 0.501, 1, 1.5, 2, 2.001]
    ids = List.filled_by(grinds.size, i => registered("H-{i + 1}", type_name: "Hob m{i + 1}"))
    for i, id in ids { work(lead, id, [(100, grinds[i])]) }
    _ = taken(lead, ids[1])
    _ = used(lead, ids[2], 100)
    _ = registered("S-1", type_name: "Shaper")
    lead.send(Server.scrapping.scrap(as_seen(lead, registered("S-2", type_name: "Shaper")), "Lost"))

    tab = lead.open_tab("/")
    tab.click("Show 1 scrapped")
    tab.resize(each(390, 820, 1_280), 900)
    expect tab.texts(css("tbody tr")).map(row => row.contains("Low"))
      == [false, true, true, true, true, false, false, false]
  })
}

// How far a figure is from the left of its row. On a card, its label goes in that space.
fn indent_of(tab: BrowserTab, figure: Str) -> F64 {
  tab.bounding_box(css("tbody {figure}")).x - tab.bounding_box(css("tbody tr")).x
}

test "on an upright tablet, a cutter's card has room to label its gears left"
    with scenarios, test_tabs {
  play(() => {
    _ = registered("H-1")
    tab = signed_in("admin").open_tab("/")
    tab.resize(768, 1_024)
    expect indent_of(tab, ".gears-left") >= 100.0
  })
}

test "at any width, every table has room to label its figures, and fits the screen"
    with scenarios, test_tabs {
  play(() => {
    (id, lead) = (registered("H-1"), signed_in("admin"))
    work(lead, id, [(100, 0.9)])
    (address, figure) = each<(Text, Text)>(
      ("/", ".gears-left"),
      ("/stock", "strong"),
      ("/cutters/{id}", "span[data-tip]"),
    )

    tab = lead.open_tab(address)
    for width in 320..=1_280 by 32 {
      tab.resize(width, 900)
      has_room = indent_of(tab, figure) >= 48.0 and not tab.overflows_horizontally(css("html"))
      expect (width, has_room) == (width, true)
    }
  })
}
