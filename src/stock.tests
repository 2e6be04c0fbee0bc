import calls { Edit }
import test_tabs { BrowserTab, css }
import server/scenarios { wait }
import ./cabinet
import ./corrections
import ./cutter { Loan }
import ./floor
import ./main { play }
import ./scrapping
import ./toolroom
import ./support/accounts { joined, signed_in }
import ./support/steps {
  as_seen, edge_seen, part_used, registered, set_thickness, taken, used, work,
}

// The pace of these jobs, which are each `(weeks ago, gears)`.
fn pace(jobs: [(Int, Int)]) -> Int? {
  now = Moment.epoch() + week * 1_000
  gears_per_week(
    jobs.map(((weeks_ago, gears)) => {
      at = now - week * weeks_ago
      Job {
        loan: Loan { job_id: "", operator_id: "", taken_at: at },
        gears,
        note: "",
        counted_at: at,
      }
    }),
    now,
  )
}

expect pace([]) is none
expect pace([(1, 500)]) is none
expect pace([(-5, 500)]) is none  // The server's clock has been put back.
expect pace([(1, 101), (4, 300)]) == 101
expect pace([(13, 9_000), (12, 100), (0, 140)]) == 20
expect pace([(30, 500)]) == 0

test weeks_left {
  0, none, false => 0
  0, 0, false    => 0
  0, none, true  => 0
  0, 5, true     => 0
  0, 0, true     => none
  99, 0, false   => none
  99, 50, false  => 1
}

type DaysAgo = Int where 0 <= it <= 120
type DaysOut = Int where 0 <= it <= 20
type FewGears = Int where 0 <= it <= 500

// A job counts by when its count was given, and the first use by when it was taken.
test "the pace is the least that covers the gears counted lately" (
  jobs: List<(DaysAgo, DaysOut, FewGears)>,
) {
  now = Moment.epoch() + week * 1_000
  found = gears_per_week(
    jobs.map(((days_ago, days_out, gears)) => Job {
      loan: Loan { job_id: "", operator_id: "", taken_at: now - 24h * (days_ago + days_out) },
      gears,
      note: "",
      counted_at: now - 24h * days_ago,
    }),
    now,
  )

  days = min(84, jobs.map(it => it.0 + it.1).max() else 0)
  expect (found is none) == (days < 14)
  if found is some(weekly) {
    gears = jobs.filter(it => it.0 <= days).sum(it => Int(it.2))
    expect (weekly - 1) * days < gears * 7 <= weekly * days
  }
}

fn rows(tab: BrowserTab) -> List<Text> {
  tab.texts(css("tbody td")).chunks(6).map(row => row.join(" | "))
}

test "the stock screen puts the type that runs out first at the top" with scenarios, test_tabs {
  play(() => {
    lead = signed_in("admin")
    work(lead, registered("B-1", type_name: "Bevel"), [(100, 0.5)])
    work(lead, registered("H-1"), [(100, 0.5), (100, 0.5)])
    work(lead, registered("S-1", type_name: "Shaper"), [(90, 2.5)])
    _ = used(lead, registered("H-2", type_name: "HOB M2"), 100)
    _ = registered("W-1", type_name: "Worm")
    wait(week * 2 + 1m)

    tab = lead.open_tab("/stock")
    expect rows(tab) == [
      "Shaper | 0 | 0 | 0 | 45 | None left",
      "Hob m2 | 2 | 1 | 700 | 150 | Order soon 4 weeks",
      "Bevel | 1 | 1 | 400 | 50 | 8 weeks",
      "Worm | 1 | 1 | – | – | Too soon to say",
    ]
    expect lead.send(Server.cabinet.list()).gears_left == 1_100
    expect tab.attribute(css(".meter.low > span"), "style") is some(style) and style.contains("15%")

    tab.click("Hob m2")
    expect tab.texts(css(".row-link")) == ["H-1", "H-2"]
  })
}

test "a type with less than a week of gears left says so" with scenarios, test_tabs {
  play(() => {
    work(signed_in("admin"), registered("H-1"), [(100, 0.5), (100, 0.5), (100, 0.5), (100, 0.5)])
    wait(week * 2 + 1m)
    expect rows(signed_in("admin").open_tab("/stock"))
      == ["Hob m2 | 1 | 1 | 100 | 200 | Order soon Under a week"]
  })
}

test "a type that has run out stays at the top until its cutters are scrapped"
    with scenarios, test_tabs {
  play(() => {
    shaper = registered("S-1", type_name: "Shaper")
    work(signed_in("admin"), shaper, [(90, 2.5)])
    wait(week * 11)
    work(signed_in("admin"), registered("H-1"), [(100, 1)])
    wait(week * 2 + 1m)

    (lead, hobs) = (signed_in("admin"), "Hob m2 | 1 | 1 | 200 | 50 | Order soon 4 weeks")
    tab = lead.open_tab("/stock")
    expect rows(tab) == ["Shaper | 0 | 0 | 0 | 0 | None left", hobs]

    lead.send(Server.scrapping.scrap(as_seen(lead, shaper), "Worn out"))
    tab.reload()
    expect rows(tab) == [hobs, "Shaper | 0 | 0 | 0 | 0 | Not in use"]

    lead.send(Server.scrapping.restore(as_seen(lead, shaper)))
    tab.reload()
    expect rows(tab) == ["Shaper | 0 | 0 | 0 | 0 | None left", hobs]
  })
}

test "a type whose cutters are all scrapped has none left until its pace is zero"
    with scenarios, test_tabs {
  play(() => {
    (id, lead) = (registered("H-1"), signed_in("admin"))
    work(lead, id, [(120, 0.5)])
    lead.send(Server.scrapping.scrap(as_seen(lead, id), "Cracked"))
    (weeks, outlook) = each((1, "– | None left"), (11, "11 | None left"), (13, "0 | Not in use"))
    wait(week * weeks)
    expect rows(signed_in("admin").open_tab("/stock")) == ["Hob m2 | 0 | 0 | 0 | {outlook}"]
  })
}

test "a type with no job is not in use as soon as all its cutters are scrapped"
    with scenarios, test_tabs {
  play(() => {
    lead = signed_in("admin")
    ids = ["B-1", "B-2"].map(number => registered(number, type_name: "Bevel"))
    lead.send(Server.floor.put_back(ids[0], taken(lead, ids[0])))
    lead.send(Server.scrapping.scrap(as_seen(lead, ids[0]), "Lost"))
    tab = lead.open_tab("/stock")
    expect rows(tab) == ["Bevel | 1 | 1 | – | – | Too soon to say"]

    has_job = each(false, true)
    if has_job { _ = used(lead, ids[1], 0) }
    lead.send(Server.scrapping.scrap(as_seen(lead, ids[1]), "Lost"))
    tab.reload()
    outlook = if has_job { "– | None left" } else { "0 | Not in use" }
    expect rows(tab) == ["Bevel | 0 | 0 | 0 | {outlook}"]
  })
}

test "a type is in use while one of its cutters is out" with scenarios, test_tabs {
  play(() => {
    id = registered("W-1", type_name: "Worm")
    work(signed_in("admin"), id, [(100, 0.5)])
    wait(week * 13)
    ann = joined("ann")
    tab = ann.open_tab("/stock")
    expect rows(tab) == ["Worm | 1 | 1 | 400 | 0 | Not in use"]

    job_id = taken(ann, id)
    tab.reload()
    expect rows(tab) == ["Worm | 1 | 0 | 400 | – | Too soon to say"]

    ann.send(Server.floor.hand_in(id, job_id, 120, ""))
    tab.reload()
    expect rows(tab) == ["Worm | 1 | 0 | 300 | 10 | 30 weeks"]
  })
}

test "each job counts toward the pace from when its own count was first given"
    with scenarios, test_tabs {
  play(() => {
    id = registered("W-1", type_name: "Worm")
    work(signed_in("admin"), id, [(100, 0.5)])
    early = part_used(joined("ann"), id, 60)
    wait(week * 13)
    late = part_used(joined("bo"), id, 24)
    lead = signed_in("admin")
    tab = lead.open_tab("/stock")
    expect rows(tab) == ["Worm | 1 | 1 | 316 | 2 | 158 weeks"]

    lead.send(Server.toolroom.call_in(edge_seen(lead, id)))
    tab.reload()
    expect rows(tab) == ["Worm | 1 | 0 | 300 | 2 | 150 weeks"]

    // Neither a sharpening nor a correction makes the early job recent.
    _ = lead.send(Server.toolroom.sharpen(id, late, 0.5, false))
    _ = lead.send(Server.corrections.recount(id, early, Edit.of(60, 76)))
    tab.reload()
    expect rows(tab) == ["Worm | 1 | 1 | 300 | 2 | 150 weeks"]
  })
}

test "a type has none left if its only cutter is out and below its minimum"
    with scenarios, test_tabs {
  play(() => {
    id = registered("H-1")
    work(signed_in("admin"), id, [(100, 0.5)])
    wait(week * 13)
    lead = signed_in("admin")
    _ = taken(lead, id)
    set_thickness(lead, id, minimum: 12)
    expect rows(lead.open_tab("/stock")) == ["Hob m2 | 0 | 0 | 0 | – | None left"]
  })
}
