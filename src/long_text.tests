// The longest numbers, types and names have to wrap, and not push anything off the screen.
import test_tabs { BrowserTab, css }
import server/scenarios { TestClient, anonymous, checkpoint }
import ./account { mailed_code, signed_in }
import ./floor { registered, taken }
import ./main { play }
import ./people
import ./reset

const long_type = "Hob m2.5 PA20 2-start RH class AA TiAlN 80x120x32"

// Someone in the toolroom, whose name is as wide as one can be.
fn longest_named() -> TestClient {
  since = checkpoint()
  signed_in("admin").send(Server.people.invite("W".repeat(100), "w@example.com", :toolroom))
  anonymous().send(Server.reset.set_password(mailed_code("w", since), "a-password"))
  signed_in("w")
}

fn count_within(tab: BrowserTab, target: Str, width: Int) -> Int {
  tab.bounding_boxes(target).count(box => box.x >= 0.0 and box.x + box.width <= F64(width))
}

test "a long type doesn't push Gears left or Take out of sight" with scenarios, test_tabs {
  play(() => {
    (_, _) = (registered("H-1", type_name: long_type), registered("H-2"))
    _ = taken(longest_named(), registered("W".repeat(24), type_name: "W".repeat(60)))
    tab = signed_in(each("admin", "w")).open_tab("/")
    for width in [820, 390, 768, 900, 1_024, 1_280] {
      tab.resize(width, 900)
      expect (width, count_within(tab, css("td .gears-left"), width)) == (width, 3)
      expect (width, count_within(tab, css("td button"), width)) == (width, 2)
      expect (width, tab.overflows_horizontally(css("html, div:has(> table), td")))
        == (width, false)
      expect tab.is_visible(long_type) and tab.is_visible("W".repeat(60))
    }
  })
}
