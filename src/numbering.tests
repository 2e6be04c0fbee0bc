import calls { Edit }
import test_tabs
import server/scenarios
import ./access
import ./cabinet
import ./cutter { Cutter, Number }
import ./main { play }
import ./register
import ./stock
import ./support/accounts { signed_in }
import ./support/samples { chars_with, fake_tx, fresh, hob, names_in, register_of }
import ./support/screens { register_by_form }
import ./support/steps { registered, shown }

test "extra spaces don't make another number or another type" with scenarios, test_tabs {
  play(() => {
    (_, lead) = (registered("H 1"), signed_in("admin"))
    tab = lead.open_tab("/")
    register_by_form(tab, each("h  1", "h\u{a0}1"), type_name: "HOB   M2")
    expect tab.is_visible("Another cutter already has that number.")

    tab.type("Number", "H1")
    tab.click("Register")
    expect lead.send(Server.cabinet.list()).cutters.map(it => (it.number, it.type_name)).sorted()
      == [("H 1", "Hob m2"), ("H1", "Hob m2")]
    expect lead.send(Server.stock.by_type()).map(it => (it.name, it.in_service)) == [("Hob m2", 2)]
  })
}

test "an invisible character doesn't make another number" with scenarios, test_tabs {
  play(() => {
    (_, other, lead) = (registered("H-1"), registered("H-2"), signed_in("admin"))
    twin = each("H-1\u{200b}", "H-1\u{2060}", "H-1\u{7}", "H\u{ad}-1", "\u{202a}H-1\u{202c}")
    expect lead.send(Server.register.add(hob(twin))) fails e
      and e.message == "Another cutter already has that number."

    tab = lead.open_tab("/cutters/{other}")
    tab.click("Edit")
    tab.type("Number", twin)
    tab.click("Save")
    expect tab.is_visible("Another cutter already has that number.")
    expect shown(lead, other).number == "H-2"
  })
}

test "a number that's already saved with extra spaces can't be given to another cutter" {
  (double, other) = (hob("H  1"), hob("H 2"))
  var db = register_of([double, other].map(details => Cutter { details })), tx = fake_tx("tess")
  typed = hob(each("H  1", "h 1", "H\u{a0}1"))
  expect register.add(edit db, edit tx, typed) fails calls.CallError(e) and e.field == "number"
  expect register.update(edit db, edit tx, "1", Edit.of(other, typed)) fails calls.CallError(e)
    and e.field == "number"

  _ = register.add(edit db, edit tx, hob("H1"))
  _ = register.update(edit db, edit tx, "0", Edit.of(double, double))
  expect names_in(db).sorted() == ["H 1: Hob m2", "H 2: Hob m2", "H1: Hob m2"]
}

fn is_number_refused(db: State, id: Str?, number: Number) -> Bool {
  var after = copy db, tx = fake_tx("tess")
  {
    match id {
      none => _ = register.add(edit after, edit tx, hob(number))
      some(it) => _ = register.update(
        edit after,
        edit tx,
        it,
        Edit.of(access.cutter(db, it).details, hob(number)),
      )
    }

    false
  } catch calls.CallError(e) {
    e.field == "number"
  }
}

test "no cutter is given a number that differs from another's only by invisible characters" {
  set_time_limit(2m)
  for c in chars_with(each("Cf", "Cc", "Default_Ignorable_Code_Point")) {
    for twin in ["{c}H 1", "H {c} 1", "H 1{c}{c}"] {
      db = register_of([fresh("H 1"), fresh("H 2")])
      expect is_number_refused(db, none, twin) and is_number_refused(db, "1", twin)
    }

    // That holds if it's the saved number that has them, even beside another of its kind.
    db = register_of([fresh("H{c} 1"), fresh("H 2"), fresh("H {c}1")])
    expect is_number_refused(db, none, "H 1") and is_number_refused(db, "1", "H 1")
    expect is_number_refused(db, "2", "H 1") and not is_number_refused(db, "2", "H 3{c}")
  }
}
