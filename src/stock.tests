import test_tabs { css }
import server/scenarios { wait }
import ./account { signed_in }
import ./cutter { Loan }
import ./floor { registered, used }
import ./main { play }
import ./toolroom { work }
import ./cabinet

// The pace of these runs, which are each `(weeks ago, gears)`.
fn pace(runs: [(Int, Int)]) -> Int? {
  now = Moment.epoch() + week * 1_000
  gears_per_week(
    runs.map(((weeks_ago, gears)) => {
      at = now - week * weeks_ago
      Run {
        loan: Loan { run_id: "", operator_id: "", taken_at: at },
        gears,
        note: "",
        handed_in_at: at,
      }
    }),
    now,
  )
}

expect pace([]) is none
expect pace([(1, 500)]) is none
expect pace([(-5, 500)]) is none  // The server's clock has been put back.
expect pace([(1, 101), (4, 300)]) == 101
expect pace([(13, 9_000), (12, 100), (0, 140)]) == 20
expect pace([(30, 500)]) == 0

expect weeks_left(0, none) == 0 and weeks_left(0, 0) is none and weeks_left(99, 50) == 1

type DaysAgo = Int where 0 <= it <= 120
type DaysOut = Int where 0 <= it <= 20
type FewGears = Int where 0 <= it <= 500

// A run counts by when it was handed in, and the first use by when it was taken.
test "the pace is the least that covers the gears handed in lately" (
  runs: List<(DaysAgo, DaysOut, FewGears)>,
) {
  now = Moment.epoch() + week * 1_000
  found = gears_per_week(
    runs.map(((days_ago, days_out, gears)) => Run {
      loan: Loan { run_id: "", operator_id: "", taken_at: now - 24h * (days_ago + days_out) },
      gears,
      note: "",
      handed_in_at: now - 24h * days_ago,
    }),
    now,
  )

  days = min(84, runs.map(it => it.0 + it.1).max() else 0)
  expect (found is none) == (days < 14)
  if found is some(weekly) {
    gears = runs.filter(it => it.0 <= days).sum(it => Int(it.2))
    expect (weekly - 1) * days < gears * 7 <= weekly * days
  }
}

test "the stock screen puts the type that runs out first at the top" with scenarios, test_tabs {
  play(() => {
    lead = signed_in("admin")
    work(lead, registered("B-1", type_name: "Bevel"), [(100, 0.5)])
    work(lead, registered("H-1"), [(100, 0.5), (100, 0.5)])
    work(lead, registered("S-1", type_name: "Shaper"), [(90, 2.5)])
    _ = used(lead, registered("H-2", type_name: "HOB M2"), 100)
    _ = registered("W-1", type_name: "Worm")
    wait(week * 2 + 1m)

    tab = lead.open_tab("/stock")
    expect tab.texts(css("tbody td")).chunks(6).map(row => row.join(" | ")) == [
      "Shaper | 0 | 0 | 0 | 45 | None left",
      "Hob m2 | 2 | 1 | 700 | 150 | Order soon 4 weeks",
      "Bevel | 1 | 1 | 400 | 50 | 8 weeks",
      "Worm | 1 | 1 | – | – | Too soon to say",
    ]
    expect lead.send(Server.cabinet.list()).gears_left == 1_100
    expect tab.attribute(css(".meter.low > span"), "style") is some(style) and style.contains("15%")

    tab.click("Hob m2")
    expect tab.texts(css(".row-link")) == ["H-1", "H-2"]
  })
}
