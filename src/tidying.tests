import calls { Edit }
import test_tabs { css }
import server/backend { fake_user }
import server/scenarios { becomes_true }
import ./cabinet
import ./cutter { Cutter, Details }
import ./history
import ./main { play }
import ./register
import ./stock
import ./support/accounts { signed_in }
import ./support/samples { chars_with, fake_tx, fresh, hob, names_in, register_of }
import ./support/screens { register_by_form }
import ./support/steps { registered, shown }

table Gap     | text: Str {
  space       | " "
  tab         | "\t"
  new_line    | "\n"
  no_break    | "\u{a0}"
  narrow      | "\u{202f}"
  ideographic | "\u{3000}"
}

table Word | text: Str {
  hob      | "Hob"
  size     | "m2.5"
  angle    | "20°"
  german   | "Wälzfräser"
}

test "each stretch of white space between words becomes one space, and the rest goes" (
  words: List<(Word, Gap, List<Gap>)>,
  leading: List<Gap>,
) {
  var typed = leading.map(it => it.text).join(""), expected = ""
  for (word, gap, more) in words {
    typed += word.text + gap.text + more.map(it => it.text).join("")
    expected += if expected.is_empty() { "{word.text}" } else { " {word.text}" }
  }

  expect single_spaced(typed) == expected
}

// So a tidied number has the look of what was typed.
test "tidying changes nothing that a person can see" (before: Text, gap: Gap, after: Text) {
  typed = before + each("", "\u{200b}", "\u{3164}", "\u{fe0f}") + gap.text + after
  expect visible(tidy(typed)) == visible(typed)
}

test "every format and control character is dropped, wherever it is" {
  for c in chars_with(each("Cf", "Cc")) {
    var db = register_of([]), tx = fake_tx("tess")
    _ = register.add(edit db, edit tx, hob("{c}H{c}-1 {c}", type_name: "W{c}älz {c} m2.5 20°{c}"))
    expect names_in(db) == ["H-1: Wälz m2.5 20°"]
  }
}

test "a pasted number and type are saved as they look" with scenarios {
  play(() => {
    (_, lead) = (registered("H-1"), signed_in("admin"))
    pasted = registered("H-3\u{200b}", type_name: "Hob \u{200b} m2")
    ids = [pasted, registered("H\t4"), registered("H–1")]
    expect ids.map(id => shown(lead, id).number) == ["H-3", "H 4", "H–1"]
    expect lead.send(Server.stock.by_type()).map(it => (it.name, it.in_service)) == [("Hob m2", 4)]

    expect lead.send(Server.register.add(hob("\u{7}"))) fails e and e.field == "number"
    expect lead.send(Server.register.add(hob("H-5", type_name: "\u{7} \u{ad}"))) fails e
      and e.field == "type_name"
  })
}

test "an edit drops extra spaces too, and adding some is no change" with scenarios {
  play(() => {
    (id, lead, was) = (registered("H 1"), signed_in("admin"), hob("H 1"))
    _ = registered("H 2", type_name: "Worm m1")
    expect lead.send(Server.register.update(id, Edit.of(was, hob("H\t2")))) fails e
      and e.field == "number"
    expect lead.send(Server.register.update(id, Edit.of(was, hob("H \u{a0}1")))) == was
    expect lead.send(Server.history.of_cutter(id)).log.size == 1

    typed = hob(" H\t\t3 ", type_name: "WORM \u{202f}M1")
    expect lead.send(Server.register.update(id, Edit.of(was, typed)))
      == hob("H 3", type_name: "Worm m1")
  })
}

test "the limit on a number's length counts a character that would be dropped"
    with scenarios, test_tabs {
  play(() => {
    lead = signed_in("admin")
    tab = lead.open_tab("/")
    register_by_form(tab, "W".repeat(24) + "\u{200b}")
    expect tab.texts(css(".field-error")) == ["Enter a number of up to 24 characters."]

    tab.type("Number", "W".repeat(23) + "\u{200b}")
    tab.click("Register")
    expect lead.send(Server.cabinet.list()).cutters.map(it => it.number) == ["W".repeat(23)]
  })
}

test "extra spaces that are already saved stay until that cutter is edited" {
  (single, double) = (hob("H 1"), hob("H  1", type_name: "Hob  m2"))
  other = hob("H  2", type_name: "Hob  m2")
  var db = register_of([single, double, other].map(details => Cutter { details }))
  var tx = fake_tx("tess")
  expect stock.by_type(fake_user("ann"), db, Moment.epoch()).size == 2

  // Of a pair, the one with extra spaces needs a new number, and the other is edited as usual.
  expect register.update(edit db, edit tx, "1", Edit.of(double, double)) fails calls.CallError(e)
    and e.field == "number"
  _ = register.update(edit db, edit tx, "0", Edit.of(single, Details {
    ..single,
    minimum_thickness: 9,
  }))

  _ = register.update(edit db, edit tx, "1", Edit.of(double, Details { ..double, number: "H  3" }))
  expect names_in(db) == ["H 1: Hob m2", "H 3: Hob m2", "H  2: Hob  m2"]
}

test "a new cutter doesn't take extra spaces from its type's earlier spelling" {
  var db = register_of([fresh("H-1", type_name: "Hob  m2")]), tx = fake_tx("tess")
  _ = register.add(edit db, edit tx, hob("H-2", type_name: "Hob  m2"))
  expect names_in(db).sorted() == ["H-1: Hob  m2", "H-2: Hob m2"]
}

test "invisible characters that are already saved stay until that cutter is edited" {
  (plain, twin) = (hob("H-1"), hob("H-1\u{200b}"))
  lone = hob("H-2\u{200b}", type_name: "Hob\u{2060} m2")
  var db = register_of([plain, twin, lone].map(details => Cutter { details })), tx = fake_tx("tess")
  expect register.add(edit db, edit tx, hob("H-2")) fails calls.CallError(e) and e.field == "number"
  expect register.update(edit db, edit tx, "1", Edit.of(twin, twin)) fails calls.CallError(e)
    and e.field == "number"

  _ = register.update(edit db, edit tx, "0", Edit.of(plain, Details {
    ..plain,
    minimum_thickness: 9,
  }))

  _ = register.update(edit db, edit tx, "2", Edit.of(lone, lone))
  expect names_in(db) == ["H-1: Hob m2", "H-1\u{200b}: Hob m2", "H-2: Hob m2"]
}

// That's how people tidy what an earlier release saved.
test "an edit is sent even if nothing was typed" with scenarios, test_tabs {
  play(() => {
    tab = signed_in("admin").open_tab("/cutters/{registered("H-1")}")
    tab.click("Edit")
    tab.set_network(:late_request(1s), only: "register/update")
    tab.click("Save")
    expect becomes_true(5s, () => not tab.is_visible("Save"))
  })
}
