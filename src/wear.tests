import test_tabs { css }
import server/scenarios { TestClient }
import ../share/measures { Grind }
import ./cutter { Details }
import ./main { play }
import ./register
import ./toolroom
import ./support/accounts { joined, signed_in }
import ./support/samples { hob }
import ./support/screens { dots }
import ./support/steps { registered, used, work }

// Has two hobs do short, middling and long runs, which cost 4, 2 and 3 µm for each gear.
fn wear_two_hobs(lead: TestClient) -> Text {
  (first, second) = (registered("H-1"), registered("H-2", type_name: "hob M2"))
  work(lead, first, [(20, 0.1), (60, 0.12), (100, 0.3)])
  work(lead, second, [(30, 0.1), (70, 0.14), (120, 0.36)])
  second
}

test "the chart plots a type's runs, and says what the long ones cost" with scenarios, test_tabs {
  play(() => {
    lead = signed_in("admin")
    id = wear_two_hobs(lead)
    _ = lead.send(Server.toolroom.sharpen(id, used(lead, id, 40), 0.8, true))
    work(lead, id, [(0, 0.05)])
    _ = registered("B-1", type_name: "Bevel 1/2 & more")

    tab = lead.open_tab("/wear")
    expect tab.texts(css(".answer"))
      == ["Yes. Runs of 100–120 gears cost 50% more metal per gear than runs of 60–70 gears."]
    expect tab.texts(css(".x-tick")) == ["20", "40", "60", "80", "100", "120"]
    expect tab.texts(css(".y-tick")) == ["0", "1", "2", "3", "4", "5"]
    expect dots(tab, "counted")
      == ["0% 0%", "40% 60%", "80% 40%", "10% 33.3%", "50% 60%", "100% 40%"]
    expect dots(tab, "damaged") == ["20% 0%"]
    expect not tab.has_text(css(".legend"), "So does an average")
    expect tab.attribute(css("circle.damaged"), "data-tip") == "H-2: 40 gears, at 20.00 µm each"
    expect tab.texts(css(".bands dd:first-of-type")) == ["4.00 µm", "2.00 µm", "3.00 µm"]
    short_runs = css("line:nth-child(1 of .band)")
    expect ["x1", "x2", "y1"].map(name => tab.attribute(short_runs, name) else "")
      == ["0%", "10%", "20%"]
    expect tab.texts(css(".wear nav .badge")) == ["Too soon to say", "Long runs cost 50% more"]

    tab.click(css(".wear nav a:first-child"))
    expect tab.is_visible("No cutter of this type has been sharpened after cutting gears.")
  })
}

test "the chart says when long runs cost no more" with scenarios, test_tabs {
  play(() => {
    (lead, id) = (signed_in("admin"), registered("H-1"))
    (ground, cost) = each(
      (Grind(0.15), "25% less metal per gear than"),
      (Grind(0.21), "about as much metal per gear as"),
    )
    work(lead, id, [(50, 0.1), (50, 0.1), (100, ground), (100, ground)])
    expect lead.open_tab("/wear").texts(css(".answer"))
      == ["No. Runs of 100 gears cost {cost} runs of 50 gears."]
    expect lead.send(Server.wear.cheapest_runs("Hob m2")) is none
  })
}

test "an operator who takes a cutter is told which runs cost least" with scenarios, test_tabs {
  play(() => {
    _ = wear_two_hobs(signed_in("admin"))
    tab = joined("ann").open_tab("/")
    tab.click("Take H-1")
    expect tab.texts(css(".advice"))
      == ["Runs of 60–70 gears cost the least metal. That includes the gears already on the edge."]
  })
}

test "with no cutters, there's nothing to chart" with scenarios, test_tabs {
  play(() => {
    expect joined("ann").open_tab("/wear").has_text(css("main"), "There's nothing to chart")
  })
}

test "one very short run doesn't flatten the chart" with scenarios, test_tabs {
  play(() => {
    lead = signed_in("admin")
    work(lead, wear_two_hobs(lead), [(1, 0.1)])
    tab = lead.open_tab("/wear")
    expect tab.texts(css(".y-tick")).last() == "5"  // The other runs cost up to 5 µm a gear.
    expect tab.is_visible("Runs that are off the scale sit along the top")
    expect line_levels(lead) == [0.0, 51.1, 44.8]  // These are 9.52, 2.44 and 2.76 µm.
    expect tab.is_visible("So does an average that's off the scale, whose figure is below")
  })
}

// What the wear screen says of a type, and what someone who takes H-1 is told.
data Findings { groups: List<Text>, answer: Text, badge: Text, advice: Text? = none }

fn findings(lead: TestClient) -> Findings {
  tab = lead.open_tab("/wear")
  (lengths, costs) = (tab.texts(css(".bands dt")), tab.texts(css(".bands dd:first-of-type")))
  counts = tab.texts(css(".bands dd.muted"))
  groups = List.filled_by(lengths.size, i => "{lengths[i]}: {costs[i]} {counts[i]}")
  (answer, badge) = (tab.texts(css(".answer"))[0], tab.texts(css(".wear nav .badge"))[0])
  expect tab.count(css("line.band")) == groups.size

  tab.visit("/")
  tab.click("Take H-1")
  advice = copy tab.texts(css(".advice")).first()
  tab.click("Put back H-1")
  tab.click("Put it back")
  Findings { groups, answer, badge, advice }
}

// Registers H-1, and has it do each batch: so many runs, of so many gears, with this grind.
fn wear_in_batches(lead: TestClient, batches: [(Int, Int, Grind)]) -> Text {
  id = lead.send(Server.register.add(Details { ..hob("H-1"), starting_thickness: 50 }))
  for (runs, gears, ground) in batches { work(lead, id, List.filled(runs, (gears, ground))) }
  id
}

test "the chart has an answer when most runs are one long batch" with scenarios, test_tabs {
  play(() => {
    lead = signed_in("admin")
    _ = wear_in_batches(lead, [(6, 50, 0.1), (15, 200, 0.8)])
    expect findings(lead) == Findings {
      groups: [
        "Runs of 50 gears: 2.00 µm per gear, over 6 runs",
        "Runs of 200 gears: 4.00 µm per gear, over 15 runs",
      ],
      answer: "Yes. Runs of 200 gears cost 100% more metal per gear than runs of 50 gears.",
      badge: "Long runs cost 100% more",
      advice: "Runs of 50 gears cost the least metal. That includes the gears already on the edge.",
    }
  })
}

test "costly short runs don't hide that the usual batch is cheapest" with scenarios, test_tabs {
  play(() => {
    lead = signed_in("admin")
    _ = wear_in_batches(lead, [(4, 20, 0.2), (10, 100, 0.2), (4, 200, 0.5)])
    expect findings(lead) == Findings {
      groups: [
        "Runs of 20 gears: 10.00 µm per gear, over 4 runs",
        "Runs of 100 gears: 2.00 µm per gear, over 10 runs",
        "Runs of 200 gears: 2.50 µm per gear, over 4 runs",
      ],
      answer: "Yes. Runs of 200 gears cost 25% more metal per gear than runs of 100 gears.",
      badge: "Long runs cost 25% more",
      advice: "Runs of 100 gears cost the least metal. That includes the gears already on the edge.",
    }
  })
}

test "two odd runs are enough to compare with the usual batch" with scenarios, test_tabs {
  play(() => {
    lead = signed_in("admin")
    _ = wear_in_batches(lead, [(1, 40, 0.2), (1, 60, 0.2), (10, 200, 0.4)])
    expect findings(lead) == Findings {
      groups: [
        "Runs of 40–60 gears: 4.00 µm per gear, over 2 runs",
        "Runs of 200 gears: 2.00 µm per gear, over 10 runs",
      ],
      answer: "No. Runs of 200 gears cost 50% less metal per gear than runs of 40–60 gears.",
      badge: "Long runs cost 50% less",
    }
  })
}

test "of equally even splits, the shorter groups get the fewest runs" with scenarios, test_tabs {
  play(() => {
    lead = signed_in("admin")
    id = wear_in_batches(lead, [(1, 40, 0.2), (1, 60, 0.2), (1, 90, 0.2), (1, 110, 0.2)])
    work(lead, id, [(190, 0.6), (200, 0.6), (210, 0.6)])
    expect findings(lead) == Findings {
      groups: [
        "Runs of 40–60 gears: 4.00 µm per gear, over 2 runs",
        "Runs of 90–110 gears: 2.00 µm per gear, over 2 runs",
        "Runs of 190–210 gears: 3.00 µm per gear, over 3 runs",
      ],
      answer: "Yes. Runs of 190–210 gears cost 50% more metal per gear than runs of 90–110 gears.",
      badge: "Long runs cost 50% more",
      advice: "Runs of 90–110 gears cost the least metal. That includes the gears already on the edge.",
    }
  })
}

test "the runs on either side of the usual batch are split most evenly" with scenarios, test_tabs {
  play(() => {
    lead = signed_in("admin")
    _ = wear_in_batches(lead, [
      (1, 40, 0.15), (1, 60, 0.15), (9, 100, 0.2), (2, 150, 0.45), (2, 200, 0.6),
    ])
    expect findings(lead) == Findings {
      groups: [
        "Runs of 40–60 gears: 3.00 µm per gear, over 2 runs",
        "Runs of 100 gears: 2.00 µm per gear, over 9 runs",
        "Runs of 150–200 gears: 3.00 µm per gear, over 4 runs",
      ],
      answer: "Yes. Runs of 150–200 gears cost 50% more metal per gear than runs of 100 gears.",
      badge: "Long runs cost 50% more",
      advice: "Runs of 100 gears cost the least metal. That includes the gears already on the edge.",
    }
  })
}

test "it's too soon to say until a second short run is counted" with scenarios, test_tabs {
  play(() => {
    lead = signed_in("admin")
    id = wear_in_batches(lead, [(1, 50, 0.1), (10, 200, 0.8), (1, 0, 0.1)])
    _ = lead.send(Server.toolroom.sharpen(id, used(lead, id, 50), 0.9, true))
    expect findings(lead) == Findings {
      groups: ["Runs of 50–200 gears: 3.95 µm per gear, over 11 runs"],
      answer: "It's too soon to say. That takes a few more runs, of different lengths.",
      badge: "Too soon to say",
    }

    work(lead, id, [(50, 0.1)])
    expect findings(lead) == Findings {
      groups: [
        "Runs of 50 gears: 2.00 µm per gear, over 2 runs",
        "Runs of 200 gears: 4.00 µm per gear, over 10 runs",
      ],
      answer: "Yes. Runs of 200 gears cost 100% more metal per gear than runs of 50 gears.",
      badge: "Long runs cost 100% more",
      advice: "Runs of 50 gears cost the least metal. That includes the gears already on the edge.",
    }
  })
}

test "four runs of different lengths make two groups" with scenarios, test_tabs {
  play(() => {
    lead = signed_in("admin")
    _ = wear_in_batches(lead, [(1, 40, 0.1), (1, 60, 0.1), (1, 90, 0.2), (1, 110, 0.2)])
    expect findings(lead) == Findings {
      groups: [
        "Runs of 40–60 gears: 2.00 µm per gear, over 2 runs",
        "Runs of 90–110 gears: 2.00 µm per gear, over 2 runs",
      ],
      answer: "No. Runs of 90–110 gears cost about as much metal per gear as runs of 40–60 gears.",
      badge: "Long runs cost no more",
    }
  })
}

test "a difference of exactly nine and a half percent is a Yes" with scenarios, test_tabs {
  play(() => {
    lead = signed_in("admin")
    _ = wear_in_batches(lead, [(2, 50, 0.1), (2, 200, 0.438)])
    expect findings(lead) == Findings {
      groups: [
        "Runs of 50 gears: 2.00 µm per gear, over 2 runs",
        "Runs of 200 gears: 2.19 µm per gear, over 2 runs",
      ],
      answer: "Yes. Runs of 200 gears cost 10% more metal per gear than runs of 50 gears.",
      badge: "Long runs cost 10% more",
      advice: "Runs of 50 gears cost the least metal. That includes the gears already on the edge.",
    }
  })
}

test "a batch's line shows on both sides of its dots, and over them" with scenarios, test_tabs {
  play(() => {
    lead = signed_in("admin")
    _ = wear_in_batches(lead, [(2, 20, 0.2), (2, 100, 0.2), (1, 199, 0.398), (1, 200, 0.4)])
    tab = lead.open_tab("/wear")
    tab.resize(each(390, 1280), 900)
    marks = tab.bounding_boxes(css(".plot svg > :not(.grid, .dot, text)"))
    for dot in tab.bounding_boxes(css(".plot .dot")) {
      expect marks.any(mark => {
        mark.overlaps(dot) and mark.x < dot.x and dot.x + dot.width < mark.x + mark.width
      })
    }

    expect tab.count(css(".plot .band ~ .dot")) == 0
  })
}

// The scale's top is at 0%, and its bottom at 100%.
fn line_levels(lead: TestClient) -> List<F64> {
  tab = lead.open_tab("/wear")
  List.filled_by(tab.count(css("line.band")), i => {
    level = tab.attribute(css("line:nth-child({i + 1} of .band)"), "y1")
    level?.strip_suffix("%")?.to_float() else panic("a line's level is a percentage")
  })
}

test "a line that a very short run has raised stays on the chart" with scenarios, test_tabs {
  play(() => {
    lead = signed_in("admin")
    _ = wear_in_batches(lead, [(1, 1, 0.103), (1, 100, 0.2), (4, 200, 0.4)])
    expect line_levels(lead) == [0.0, 0.0]  // These are 3 and 2 µm, on a scale up to 2.
  })
}

test "every group's line is on the scale, whatever odd runs there are" with scenarios, test_tabs {
  play(() => {
    lead = signed_in("admin")
    id = wear_in_batches(lead, [(each(0, 1, 4), 200, 0.4)])
    work(lead, id, [(each(1, 50), 0.2), (each(1, 100, 1_000_000), 0.2)])
    levels = line_levels(lead)
    expect not levels.is_empty() and levels.all(level => 0.0 <= level <= 100.0)
  })
}
