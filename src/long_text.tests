// The longest numbers, types and names have to wrap, and not push anything off the screen.
import test_tabs { BrowserTab, css }
import server/scenarios { TestClient }
import ./cutter { Details }
import ./main { play }
import ./register
import ./support/accounts { invited, signed_in }
import ./support/steps { part_used, registered, taken, used, work }

const long_type = "Hob m2.5 PA20 2-start RH class AA TiAlN 80x120x32"
const longest_name = "W".repeat(100)

fn count_within(tab: BrowserTab, target: Str, width: Int) -> Int {
  tab.bounding_boxes(target).count(box => box.x >= 0.0 and box.x + box.width <= F64(width))
}

test "a long type doesn't push Gears left or Take out of sight" with scenarios, test_tabs {
  set_time_limit(2m)
  play(() => {
    (_, _) = (registered("H-1", type_name: long_type), registered("H-2"))
    (worker, _) = invited("w", :toolroom, full_name: longest_name)
    _ = taken(worker, registered("W".repeat(24), type_name: "W".repeat(60)))
    tab = signed_in(each("admin", "w")).open_tab("/")
    for width in [820, 390, 768, 900, 1_024, 1_280] {
      tab.resize(width, 900)
      expect (width, count_within(tab, css("td .gears-left"), width)) == (width, 3)
      expect (width, count_within(tab, css("td button"), width)) == (width, 2)
      expect (width, tab.overflows_horizontally(css("html, div:has(> table), td")))
        == (width, false)
      expect tab.is_visible(long_type) and tab.is_visible("W".repeat(60))
    }
  })
}

// Cutters that are ready, part used, out and waiting, with the widest text and the largest figures.
fn widest_cutters(worker: TestClient) -> List<Text> {
  ids = List.filled_by(5, i => worker.send(Server.register.add(Details {
    number: "W".repeat(23) + "{i}",
    type_name: "W".repeat(60),
    starting_thickness: 1_000,
    minimum_thickness: if i == 4 { 999.999 } else { 0.001 },
  })))

  for id in ids { work(worker, id, [(1_000_000, 0.001)]) }
  _ = part_used(worker, ids[1], 999_999)
  _ = taken(worker, ids[2])
  _ = used(worker, ids[3], 1_000_000)
  ids
}

// Each of these could scroll sideways, or spill over what's beside it. An icon's button is meant to
// reach past its cell.
const boxes = "html, header, div:has(> table), td:not(:has(> .icon)), .card"

test "from a phone's width up, every screen fits the longest text and the largest figures"
    with scenarios, test_tabs {
  set_time_limit(3m)
  play(() => {
    (worker, _) = invited("w", :toolroom, full_name: longest_name)
    ids = widest_cutters(worker)
    tab = worker.open_tab("/")
    addresses: List<Text> = ["/", "/toolroom", "/stock", "/wear", "/people", "/account"]
    for address in addresses + ids[1..4].map(id => "/cutters/{id}") {
      tab.visit(address)

      // These are on both sides of each width at which the layout changes.
      for width in [390, 639, 640, 767, 768, 769, 820, 959, 960, 1_055, 1_056, 1_280, 2_560] {
        tab.resize(width, 900)
        expect (address, width, tab.overflows_horizontally(css(boxes))) == (address, width, false)
      }
    }
  })
}

test "the longest text also fits what opens over the cabinet, and its filter"
    with scenarios, test_tabs {
  set_time_limit(2m)
  play(() => {
    (worker, _) = invited("w", :toolroom, full_name: longest_name)
    ids = widest_cutters(worker)
    (tab, width) = (worker.open_tab("/"), each(390, 820))
    tab.resize(width, 900)
    popups = css("html, dialog, [popover], [role=option], .toast")
    tab.click("Filter by Type")
    tab.click(css("label", showing: "W".repeat(60)))
    expect not tab.overflows_horizontally(popups)
    tab.press("escape")

    tab.click("Register a cutter")
    tab.type("Type", "W")
    expect tab.is_visible(css("[role=option]")) and not tab.overflows_horizontally(popups)

    tab.visit("/cutters/{ids[1]}")
    for button in ["Call in {"W".repeat(23)}1", "Call it in"] {
      tab.click(button)
      expect not tab.overflows_horizontally(popups)
    }
  })
}
