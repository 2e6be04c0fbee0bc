import test_tabs { css }
import server/backend { fake_user }
import server/scenarios { anonymous, becomes_true }
import ./cabinet
import ./history
import ./main { play }
import ./stock
import ./support/accounts { joined, signed_in }
import ./support/samples { fake_tx, fresh, hob, register_of }
import ./support/screens { register_by_form }
import ./support/steps { registered, shown, work }

test "the toolroom registers a cutter, and its mistakes are explained" with scenarios, test_tabs {
  play(() => {
    lead = signed_in("admin")
    _ = lead.send(Server.register.add(hob("H-10")))
    tab = lead.open_tab("/")
    register_by_form(tab, " h-10", type_name: "Hob m3 ", starting: "9.5", minimum: "14.25")
    expect tab.is_visible("Another cutter already has that number.")

    tab.type("Number", "H-9")
    tab.click("Register")
    expect tab.is_visible("The minimum can't be more than the starting thickness.")

    tab.type("Starting thickness (mm)", "14.25")
    tab.type("Minimum thickness (mm)", "9.5")
    tab.click("Register")
    expect tab.texts(css("tbody .row-link")) == ["H-9", "H-10"]
    added = copy lead.send(Server.cabinet.list()).cutters[0]
    expect added.type_name == "Hob m3" and added.thickness == 14.25 and added.minimum == 9.5
  })
}

test "an operator can't register a cutter, and a visitor sees none" with scenarios, test_tabs {
  play(() => {
    ann = joined("ann")
    expect not ann.open_tab("/").is_visible("Register a cutter")
    expect ann.send(Server.register.add(hob("H-1"))) fails e
      and e.message == "Only the toolroom can do that."
    expect anonymous().send(Server.cabinet.list()) fails e and e.kind is :signed_out
  })
}

test "the toolroom edits a cutter, and the estimate and the log follow" with scenarios, test_tabs {
  play(() => {
    (id, lead) = (registered("H-1", type_name: "Hbo"), signed_in("admin"))
    _ = registered("H-2", type_name: "Hob m3")
    work(lead, id, [(100, 0.25)])
    tab = lead.open_tab("/cutters/{id}")
    tab.click("Edit")
    tab.type("Type", "m3")
    tab.click(css("[role=option]", text: "Hob m3"))
    tab.type("Minimum thickness (mm)", "11")
    tab.click("Save")
    expect tab.texts(css(".totals .figure"))[..2] == ["400", "3"]
    expect tab.texts(css(".log p"))[0]
      == "Toolroom lead changed its type from Hbo to Hob m3 and its minimum from 10.000 mm to 11.000 mm"
  })
}

test "an edit is refused if it's an operator's, is out of date or makes no sense"
    with scenarios, test_tabs {
  play(() => {
    (id, lead, ann) = (registered("H-1"), signed_in("admin"), joined("ann"))
    _ = registered("H-2")
    work(lead, id, [(100, 1.5)])
    was = hob("H-1")
    lenient = Edit.of(was, Details { ..was, minimum_thickness: 9 })
    expect not ann.open_tab("/cutters/{id}").is_visible("Edit")
    expect ann.send(Server.register.update(id, lenient)) fails e and e.kind is :forbidden
    expect lead.send(Server.register.update(id, Edit.of(was, hob("h-2")))) fails e
      and e.field == "number"

    too_thin = Details { ..was, starting_thickness: 1.5, minimum_thickness: 1 }
    expect lead.send(Server.register.update(id, Edit.of(was, too_thin))) fails e
      and e.message == "Its sharpenings would leave no metal at all."

    _ = lead.send(Server.register.update(id, Edit.of(was, hob("H-3"))))
    expect lead.send(Server.register.update(id, lenient)) fails e and e.code == "changed_elsewhere"
    expect shown(ann, id).minimum == 10
  })
}

test "an edit can only change a type's capitals while it has one cutter" with scenarios, test_tabs {
  play(() => {
    (id, lead) = (registered("H-1"), signed_in("admin"))
    tab = lead.open_tab("/cutters/{id}")
    tab.click("Edit")
    tab.type("Number", "h-1")
    tab.type("Type", "HOB M2")
    tab.click("Save")
    expect (shown(lead, id).number, shown(lead, id).type_name) == ("h-1", "HOB M2")
    expect shown(lead, registered("H-2", type_name: "Hob m2")).type_name == "HOB M2"

    before = lead.send(Server.history.of_cutter(id))
    tab.click("Edit")
    tab.type("Type", "Hob m2")
    tab.click("Save")
    expect not tab.is_visible("Save") and lead.send(Server.history.of_cutter(id)) == before
  })
}

test "extra spaces don't make another number or another type" with scenarios, test_tabs {
  play(() => {
    (_, lead) = (registered("H 1"), signed_in("admin"))
    tab = lead.open_tab("/")
    register_by_form(tab, each("h  1", "h\u{a0}1"), type_name: "HOB   M2")
    expect tab.is_visible("Another cutter already has that number.")

    tab.type("Number", "H1")
    tab.click("Register")
    expect lead.send(Server.cabinet.list()).cutters.map(it => (it.number, it.type_name)).sorted()
      == [("H 1", "Hob m2"), ("H1", "Hob m2")]
    expect lead.send(Server.stock.by_type()).map(it => (it.name, it.in_service)) == [("Hob m2", 2)]
  })
}

test "an edit drops extra spaces too, and adding some is no change" with scenarios {
  play(() => {
    (id, lead, was) = (registered("H 1"), signed_in("admin"), hob("H 1"))
    _ = registered("H 2", type_name: "Worm m1")
    expect lead.send(Server.register.update(id, Edit.of(was, hob("H\t2")))) fails e
      and e.field == "number"
    expect lead.send(Server.register.update(id, Edit.of(was, hob("H \u{a0}1")))) == was
    expect lead.send(Server.history.of_cutter(id)).log.size == 1

    typed = hob(" H\t\t3 ", type_name: "WORM \u{202f}M1")
    expect lead.send(Server.register.update(id, Edit.of(was, typed)))
      == hob("H 3", type_name: "Worm m1")
  })
}

fn names_in(db: State) -> List<Text> {
  db.cutters.all().values().map(it => "{it.details.number}: {it.details.type_name}")
}

test "extra spaces that are already saved stay until that cutter is edited" {
  (single, double) = (hob("H 1"), hob("H  1", type_name: "Hob  m2"))
  other = hob("H  2", type_name: "Hob  m2")
  var db = register_of([single, double, other].map(details => Cutter { details }))
  var tx = fake_tx("tess")
  expect stock.by_type(fake_user("ann"), db, Moment.epoch()).size == 2

  // Of a pair, the one with extra spaces needs a new number, and the other is edited as usual.
  expect update(edit db, edit tx, "1", Edit.of(double, double)) fails calls.CallError(e)
    and e.field == "number"
  _ = update(edit db, edit tx, "0", Edit.of(single, Details { ..single, minimum_thickness: 9 }))
  _ = update(edit db, edit tx, "1", Edit.of(double, Details { ..double, number: "H  3" }))
  expect names_in(db) == ["H 1: Hob m2", "H 3: Hob m2", "H  2: Hob  m2"]
}

test "a number that's already saved with extra spaces can't be given to another cutter" {
  (double, other) = (hob("H  1"), hob("H 2"))
  var db = register_of([double, other].map(details => Cutter { details })), tx = fake_tx("tess")
  typed = hob(each("H  1", "h 1", "H\u{a0}1"))
  expect add(edit db, edit tx, typed) fails calls.CallError(e) and e.field == "number"
  expect update(edit db, edit tx, "1", Edit.of(other, typed)) fails calls.CallError(e)
    and e.field == "number"

  _ = add(edit db, edit tx, hob("H1"))
  _ = update(edit db, edit tx, "0", Edit.of(double, double))
  expect names_in(db).sorted() == ["H 1: Hob m2", "H 2: Hob m2", "H1: Hob m2"]
}

test "a new cutter doesn't take extra spaces from its type's earlier spelling" {
  var db = register_of([fresh("H-1", type_name: "Hob  m2")]), tx = fake_tx("tess")
  _ = add(edit db, edit tx, hob("H-2", type_name: "Hob  m2"))
  expect names_in(db).sorted() == ["H-1: Hob  m2", "H-2: Hob m2"]
}

test "an invisible character doesn't make another number" with scenarios, test_tabs {
  play(() => {
    (_, other, lead) = (registered("H-1"), registered("H-2"), signed_in("admin"))
    twin = each("H-1\u{200b}", "H-1\u{2060}", "H-1\u{7}", "H\u{ad}-1", "\u{202a}H-1\u{202c}")
    expect lead.send(Server.register.add(hob(twin))) fails e
      and e.message == "Another cutter already has that number."

    tab = lead.open_tab("/cutters/{other}")
    tab.click("Edit")
    tab.type("Number", twin)
    tab.click("Save")
    expect tab.is_visible("Another cutter already has that number.")
    expect shown(lead, other).number == "H-2"
  })
}

test "a pasted number and type are saved as they look" with scenarios {
  play(() => {
    (_, lead) = (registered("H-1"), signed_in("admin"))
    pasted = registered("H-3\u{200b}", type_name: "Hob \u{200b} m2")
    ids = [pasted, registered("H\t4"), registered("H–1")]
    expect ids.map(id => shown(lead, id).number) == ["H-3", "H 4", "H–1"]
    expect lead.send(Server.stock.by_type()).map(it => (it.name, it.in_service)) == [("Hob m2", 4)]

    expect lead.send(Server.register.add(hob("\u{7}"))) fails e and e.field == "number"
    expect lead.send(Server.register.add(hob("H-5", type_name: "\u{7} \u{ad}"))) fails e
      and e.field == "type_name"
  })
}

test "the limit on a number's length counts a character that would be dropped"
    with scenarios, test_tabs {
  play(() => {
    lead = signed_in("admin")
    tab = lead.open_tab("/")
    register_by_form(tab, "W".repeat(24) + "\u{200b}")
    expect tab.texts(css(".field-error")) == ["Enter a number of up to 24 characters."]

    tab.type("Number", "W".repeat(23) + "\u{200b}")
    tab.click("Register")
    expect lead.send(Server.cabinet.list()).cutters.map(it => it.number) == ["W".repeat(23)]
  })
}

test "invisible characters that are already saved stay until that cutter is edited" {
  (plain, twin) = (hob("H-1"), hob("H-1\u{200b}"))
  lone = hob("H-2\u{200b}", type_name: "Hob\u{2060} m2")
  var db = register_of([plain, twin, lone].map(details => Cutter { details })), tx = fake_tx("tess")
  expect add(edit db, edit tx, hob("H-2")) fails calls.CallError(e) and e.field == "number"
  expect update(edit db, edit tx, "1", Edit.of(twin, twin)) fails calls.CallError(e)
    and e.field == "number"

  _ = update(edit db, edit tx, "0", Edit.of(plain, Details { ..plain, minimum_thickness: 9 }))
  _ = update(edit db, edit tx, "2", Edit.of(lone, lone))
  expect names_in(db) == ["H-1: Hob m2", "H-1\u{200b}: Hob m2", "H-2: Hob m2"]
}

// That's how people tidy what an earlier release saved.
test "an edit is sent even if nothing was typed" with scenarios, test_tabs {
  play(() => {
    tab = signed_in("admin").open_tab("/cutters/{registered("H-1")}")
    tab.click("Edit")
    tab.set_network(:late_request(1s), only: "register/update")
    tab.click("Save")
    expect becomes_true(5s, () => not tab.is_visible("Save"))
  })
}

// Every character that has one of Unicode's properties, apart from white space.
fn chars_with(property: Str) -> List<Char> {
  var found = List<Char>()
  for range in (unicode.property_ranges(property) else panic("it's a property")).chunks(2) {
    for code in range[0]..=range[1] { found.push(Char(code)) }
  }

  found.filter(c => not c.is_space())
}

fn is_number_refused(db: State, id: Str?, number: Number) -> Bool {
  var after = copy db, tx = fake_tx("tess")
  {
    match id {
      none => _ = add(edit after, edit tx, hob(number))
      some(it) =>
        _ = update(edit after, edit tx, it, Edit.of(access.cutter(db, it).details, hob(number)))
    }

    false
  } catch calls.CallError(e) {
    e.field == "number"
  }
}

test "no cutter is given a number that differs from another's only by invisible characters" {
  set_time_limit(2m)
  for c in chars_with(each("Cf", "Cc", "Default_Ignorable_Code_Point")) {
    for twin in ["{c}H 1", "H {c} 1", "H 1{c}{c}"] {
      db = register_of([fresh("H 1"), fresh("H 2")])
      expect is_number_refused(db, none, twin) and is_number_refused(db, "1", twin)
    }

    // That holds if it's the saved number that has them, even beside another of its kind.
    db = register_of([fresh("H{c} 1"), fresh("H 2"), fresh("H {c}1")])
    expect is_number_refused(db, none, "H 1") and is_number_refused(db, "1", "H 1")
    expect is_number_refused(db, "2", "H 1") and not is_number_refused(db, "2", "H 3{c}")
  }
}

test "every format and control character is dropped, wherever it is" {
  for c in chars_with(each("Cf", "Cc")) {
    var db = register_of([]), tx = fake_tx("tess")
    _ = add(edit db, edit tx, hob("{c}H{c}-1 {c}", type_name: "W{c}älz {c} m2.5 20°{c}"))
    expect names_in(db) == ["H-1: Wälz m2.5 20°"]
  }
}
