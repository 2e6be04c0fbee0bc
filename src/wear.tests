import test_tabs { css }
import server/scenarios { TestClient }
import ../share/measures { Grind }
import ./account { joined, signed_in }
import ./floor { registered, used }
import ./history { dots }
import ./main { play }
import ./toolroom { work }

// Has two hobs do short, middling and long runs, which cost 4, 2 and 3 µm for each gear.
fn wear_two_hobs(lead: TestClient) -> Text {
  (first, second) = (registered("H-1"), registered("H-2", type_name: "hob M2"))
  work(lead, first, [(20, 0.1), (60, 0.12), (100, 0.3)])
  work(lead, second, [(30, 0.1), (70, 0.14), (120, 0.36)])
  second
}

test "the chart plots a type's runs, and says what the long ones cost" with scenarios, test_tabs {
  play(() => {
    lead = signed_in("admin")
    hob = wear_two_hobs(lead)
    lead.send(Server.toolroom.sharpen(hob, used(lead, hob, 40), 0.8, true))
    work(lead, hob, [(0, 0.05)])
    _ = registered("B-1", type_name: "Bevel 1/2 & more")

    tab = lead.open_tab("/wear")
    expect tab.texts(css(".answer"))
      == ["Yes. Runs of 100–120 gears cost 50% more metal per gear than runs of 60–70 gears."]
    expect tab.texts(css(".x-tick")) == ["20", "40", "60", "80", "100", "120"]
    expect tab.texts(css(".y-tick")) == ["0", "1", "2", "3", "4", "5"]
    expect dots(tab, "ordinary")
      == ["0% 0%", "40% 60%", "80% 40%", "10% 33.3%", "50% 60%", "100% 40%"]
    expect dots(tab, "damaged") == ["20% 0%"]
    expect tab.attribute(css("circle.damaged"), "data-tip") == "H-2: 40 gears, at 20.00 µm each"
    expect tab.texts(css(".bands dd:first-of-type")) == ["4.00 µm", "2.00 µm", "3.00 µm"]
    short_runs = css("line:nth-child(1 of .band)")
    expect ["x1", "x2", "y1"].map(name => tab.attribute(short_runs, name) else "")
      == ["0%", "10%", "20%"]
    expect tab.texts(css(".wear nav .badge")) == ["Too soon to say", "Long runs cost 50% more"]

    tab.click(css(".wear nav a:first-child"))
    expect tab.is_visible("No cutter of this type has been sharpened after cutting gears.")
  })
}

test "the chart says when long runs cost no more" with scenarios, test_tabs {
  play(() => {
    (lead, id) = (signed_in("admin"), registered("H-1"))
    (ground, cost) = each(
      (Grind(0.15), "25% less metal per gear than"),
      (Grind(0.21), "about as much metal per gear as"),
    )
    work(lead, id, [(50, 0.1), (50, 0.1), (100, ground), (100, ground)])
    expect lead.open_tab("/wear").texts(css(".answer"))
      == ["No. Runs of 100 gears cost {cost} runs of 50 gears."]
    expect lead.send(Server.wear.cheapest_runs("Hob m2")) is none
  })
}

test "an operator who takes a cutter is told which runs cost least" with scenarios, test_tabs {
  play(() => {
    _ = wear_two_hobs(signed_in("admin"))
    tab = joined("ann").open_tab("/")
    tab.click("Take H-1")
    expect tab.texts(css(".advice")) == ["Runs of 60–70 gears cost the least metal."]
  })
}

test "with no cutters, there's nothing to chart" with scenarios, test_tabs {
  play(() => {
    expect joined("ann").open_tab("/wear").has_text(css("main"), "There's nothing to chart")
  })
}

test "one very short run doesn't flatten the chart" with scenarios, test_tabs {
  play(() => {
    lead = signed_in("admin")
    work(lead, wear_two_hobs(lead), [(1, 0.1)])
    tab = lead.open_tab("/wear")
    expect tab.texts(css(".y-tick")).last() == "5"  // The other runs cost up to 5 µm a gear.
    expect tab.is_visible("Runs that are off the scale sit along the top")
  })
}
