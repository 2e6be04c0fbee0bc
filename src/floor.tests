import tasks
import test_tabs { css }
import server/scenarios { becomes_true, kill, start, wait }
import ./main { play }
import ./support/accounts { joined, signed_in }
import ./support/steps { registered, shown, taken }

test "an operator takes a cutter and hands it in, as another watches" with scenarios, test_tabs {
  play(() => {
    (id, ann) = (registered("H-1"), joined("ann"))
    (tab, watcher) = (ann.open_tab("/"), joined("bo").open_tab("/"))
    tab.click("Take H-1")
    expect becomes_true(15s, () => watcher.texts(css(".where")) == ["Out with ann"])
    expect not watcher.is_visible("Take H-1") and not watcher.is_visible("Hand in H-1")

    tab.type("Gears cut with H-1", "-4")
    tab.click("Hand in H-1")
    expect tab.is_visible("Enter a whole number of gears, from 0 to 1,000,000.")
    tab.type("Gears cut with H-1", "120")
    tab.type("Note on H-1", "Poor finish")
    tab.click("Hand in H-1")
    expect tab.texts(css(".where")) == ["To sharpen"]
    expect not tab.is_visible("Take H-1") and not tab.is_visible("With you")
    expect shown(ann, id).edge?.jobs.map(it => (it.gears, it.note)) == [(120, "Poor finish")]
  })
}

test "a cutter that's put back unused is ready again" with scenarios, test_tabs {
  play(() => {
    _ = registered("H-1")
    tab = joined("ann").open_tab("/")
    tab.click("Take H-1")
    tab.click("Put back H-1")
    tab.click("Put it back")
    expect tab.texts(css(".where")) == ["Ready"] and tab.is_visible("Take H-1")
  })
}

test "nobody can take a cutter that's out or waiting to be sharpened" with scenarios {
  play(() => {
    (id, ann) = (registered("H-1"), joined("ann"))
    taker = match each(0..3) {
      0 => copy ann
      1 => joined("bo")
      else => signed_in("admin")
    }

    job_id = taken(ann, id)
    expect taker.send(Server.floor.take_out(id)) fails e
      and e.message == "H-1 is already out with ann."
    ann.send(Server.floor.hand_in(id, job_id, 100, ""))
    expect taker.send(Server.floor.take_out(id)) fails e
      and e.message == "H-1 is waiting to be sharpened."
  })
}

test "the toolroom can end someone's job, and another operator can't" with scenarios {
  play(() => {
    (id, ann, bo) = (registered("H-1"), joined("ann"), joined("bo"))
    job_id = taken(ann, id)
    expect bo.send(Server.floor.put_back(id, job_id)) fails e and e.kind is :forbidden
    expect bo.send(Server.floor.put_back_sharp(id, job_id, 9, "")) fails e and e.kind is :forbidden
    expect bo.send(Server.floor.hand_in(id, job_id, 9, "")) fails e and e.kind is :forbidden
    signed_in("admin").send(
      each(
        Server.floor.hand_in(id, job_id, 80, ""),
        Server.floor.put_back_sharp(id, job_id, 80, ""),
      )
    )
    expect shown(bo, id).edge?.jobs.map(it => (it.operator, it.gears)) == [("ann", 80)]
  })
}

test "a screen that's out of date can't end a later job" with scenarios {
  play(() => {
    (id, ann) = (registered("H-1"), joined("ann"))
    earlier = taken(ann, id)
    ann.send(Server.floor.put_back(id, earlier))
    _ = taken(ann, id)
    expect ann.send(Server.floor.hand_in(id, earlier, 100, "")) fails e
      and e.message == "H-1 has already been handed in or put back."
    expect ann.send(Server.floor.put_back(id, earlier)) fails _
    expect ann.send(Server.floor.put_back_sharp(id, earlier, 100, "")) fails _
    expect shown(ann, id).status is :out
  })
}

test "of four operators who reach for a cutter at once, one gets it" with scenarios {
  play(() => {
    (id, crew) = (registered("H-1"), ["ann", "bo", "cy", "di"].map(name => joined(name)))
    replies = simulate(only: [], () => {
      tasks.map_index(crew.size, i => crew[i].post_call(Server.floor.take_out(id)).status())
    })

    holders = crew.map(operator => shown(operator, id).loan?.is_mine == true)
    expect holders.count(it => it) == 1 and holders == replies.map(status => status == 200)
  })
}

test "an operator who is beaten to a cutter is told who has it" with scenarios, test_tabs {
  play(() => {
    (id, ann, slow) = (registered("H-1"), joined("ann"), joined("bo").open_tab("/"))
    slow.set_network(:late_request(2s))
    slow.click("Take H-1")
    _ = taken(ann, id)
    expect becomes_true(10s, () => slow.has_text(css("body"), "H-1 is already out with ann."))
  })
}

test "a count survives a lost reply and a restart" with scenarios, test_tabs {
  play(() => {
    (id, ann) = (registered("H-1"), joined("ann"))
    _ = taken(ann, id)
    tab = ann.open_tab("/")
    tab.type("Gears cut with H-1", "120")
    tab.set_network(each(:lost_request(1), :lost_reply(1), :repeat(5s)))
    tab.click(each("Hand in H-1", "Put back still sharp H-1"))
    wait(45s)
    expect not tab.has_text(css("body"), "already been handed in")
    kill()
    start([])
    expect shown(ann, id).edge?.gears == 120
  })
}

test "after a reload, a count that was typed is still with its own cutter"
    with scenarios, test_tabs {
  play(() => {
    (first, second, ann) = (registered("H-1"), registered("H-2"), joined("ann"))
    _ = taken(ann, second)
    tab = ann.open_tab("/")
    tab.type("Gears cut with H-2", "120")
    _ = taken(ann, first)
    tab.reload()
    expect (tab.value("Gears cut with H-1"), tab.value("Gears cut with H-2")) == ("", "120")
  })
}
