// How the page reads and writes a thickness or a grind, which is the same in every language.
import test_tabs { css }
import server/scenarios { becomes_true }
import ../share/measures { Mm, Thickness }
import ./cabinet
import ./cutter { Details }
import ./main { play }
import ./register
import ./toolroom
import ./support/accounts { lead_speaking, signed_in }
import ./support/samples { hob }
import ./support/screens { register_by_form }
import ./support/steps { registered, set_thickness, shown, taken, used }

const unreadable = "Enter a plain number such as 0.500, with at most 3 decimal places."

test "every form takes three decimals after a comma or a point, in any language"
    with scenarios, test_tabs {
  play(() => {
    (tab, lead) = (lead_speaking(each("en-US", "de-DE", "it-IT", "fr-FR"), "/"), signed_in("admin"))
    register_by_form(tab, "H-1", starting: "14,125", minimum: "10.000")
    cutters = lead.send(Server.cabinet.list()).cutters
    expect cutters.map(it => "{it.thickness} {it.minimum}") == ["14.125 10.000"]

    id = cutters[0].id
    _ = used(lead, id, 100)
    tab.visit("/cutters/{id}")
    tab.type("Ground off H-1 (mm)", "1,125")
    expect tab.texts(css("output strong")) == ["Leaves 13.000 mm"]
    tab.click("Record sharpening H-1")
    expect shown(lead, id).thickness == 13

    tab.click("Correct run 1")
    tab.type("Ground off (mm)", "0,25")
    tab.click("Save")
    expect shown(lead, id).thickness == 13.875

    tab.click("Edit")
    tab.type("Minimum thickness (mm)", "10.125")
    tab.click("Save")
    expect shown(lead, id).minimum == 10.125

    _ = used(lead, id, 100)
    tab.reload()
    tab.type("Ground off H-1 (mm)", "1,000")
    tab.click("Record sharpening H-1")
    expect shown(lead, id).thickness == 12.875
  })
}

test "a thickness with a thousands separator, or over the limit, is refused"
    with scenarios, test_tabs {
  play(() => {
    tab = lead_speaking(each("en-US", "de-DE", "it-IT", "fr-FR"), "/")
    (typed, message) = each<(Text, Text)>(
      ("1.000,5", unreadable),
      ("1,000.000", unreadable),
      ("1,0,0", unreadable),
      ("1 000", unreadable),
      ("14,1255", unreadable),
      ("14125", "Enter a thickness from 0.001 to 1000 mm."),
      ("1000,001", "Enter a thickness from 0.001 to 1000 mm."),
      ("", "This is required."),
    )

    register_by_form(tab, "H-1", starting: typed, minimum: "0.5")
    expect tab.texts(css(".field-error")) == [message]
    expect tab.value("Starting thickness (mm)") == typed
    expect signed_in("admin").send(Server.cabinet.list()).cutters.is_empty()
  })
}

test "a grind may be in another script's digits, and is still typed after a reload"
    with scenarios, test_tabs {
  play(() => {
    (id, lead) = (registered("H-1"), signed_in("admin"))
    _ = used(lead, id, 100)
    (tab, typed) =
      (lead.open_tab("/toolroom"), each(",5", "\u{a0}0,5000 ", "٠٫٥", "０．５", "０，５"))
    tab.type("Ground off H-1 (mm)", typed)
    tab.reload()
    expect tab.value("Ground off H-1 (mm)") == typed
    tab.click("Record sharpening H-1")
    expect shown(lead, id).thickness == 11.5
  })
}

test "the form shows what a grind leaves, however the grinder writes a decimal"
    with scenarios, test_tabs {
  play(() => {
    (id, lead) = (registered("H-1"), signed_in("admin"))
    _ = used(lead, id, 100)
    tab = lead_speaking("de-DE", "/toolroom")
    tab.type("Ground off H-1 (mm)", each("0,25", "0.25", " 0,250 "))
    expect tab.texts(css("output strong")) == ["Leaves 11.750 mm"]
    tab.click("Record sharpening H-1")
    expect shown(lead, id).thickness == 11.75
  })
}

test "in English, a grind may not have a thousands separator" with scenarios, test_tabs {
  play(() => {
    (id, lead) = (registered("H-1"), signed_in("admin"))
    _ = used(lead, id, 100)
    tab = lead.open_tab("/toolroom")
    tab.type("Ground off H-1 (mm)", each("1,000.000", "1,000,000", " "))
    tab.click("Record sharpening H-1")
    expect tab.texts(css(".field-error")) == [unreadable]
  })
}

test "in English, a count may have a thousands separator" with scenarios, test_tabs {
  play(() => {
    (id, lead) = (registered("H-1"), signed_in("admin"))
    _ = taken(lead, id)
    tab = lead.open_tab("/")
    tab.type("Gears cut with H-1", "1,200")
    tab.click("Hand in H-1")
    expect shown(lead, id).edge?.gears == 1_200
  })
}

// Between them, these have each kind of decimal mark, thousands separator and digit.
const languages: List<Text> = ["en-US", "en-DE", "de-DE", "de-CH", "fr-FR", "ar-EG"]

// Reads a thickness off its cutter's screen, and types that into another cutter's.
fn check_typed_back(thickness: Thickness, language: Str, mark: Str) {
  lead = signed_in("admin")
  details = Details { ..hob("H-1"), starting_thickness: thickness, minimum_thickness: thickness }
  tab = lead_speaking(language, "/cutters/{lead.send(Server.register.add(details))}")
  written = tab.texts(css(".totals .figure"))[2]
  expect tab.texts(css("text.minimum")) == ["Minimum {written} mm"]
  for tick in tab.texts(css(".y-tick")) {
    expect Mm.read(tick.replace(",", ".")) is some(it) and (it - thickness).abs() <= 0.02
  }

  other = registered("H-2")
  tab.visit("/cutters/{other}")
  tab.click("Edit")
  tab.type("Starting thickness (mm)", written)
  tab.type("Minimum thickness (mm)", written.replace(".", mark))
  tab.click("Save")
  expect (shown(lead, other).thickness, shown(lead, other).minimum) == (thickness, thickness)
}

test "the thinnest and the thickest can be typed back as the page writes them, in any language"
    with scenarios, test_tabs {
  language = languages[each(0..languages.size)]
  play(() => check_typed_back(each<Thickness>(0.001, 1, 999.999, 1_000), language, ","))
}

test "any thickness can be typed back as the page writes it, with either mark" (
  thickness: Thickness,
  language: u8,
  has_comma: Bool,
) with scenarios, test_tabs {
  mark = if has_comma { "," } else { "." }
  play(() => check_typed_back(thickness, languages[language % languages.size], mark))
}

test "both forms for a grind take the same entries, and refuse the rest in the same words"
    with scenarios, test_tabs {
  play(() => {
    (id, lead, is_correction) = (registered("H-1"), signed_in("admin"), each(false, true))
    run_id = used(lead, id, 100)
    if is_correction {
      _ = lead.send(Server.toolroom.sharpen(id, run_id, 0.1, false))
    }

    (typed, messages) = each<(Text, List<Text>)>(
      ("1,125", []),
      ("1.1250", []),
      ("1,1255", [unreadable]),
      ("1.1,25", [unreadable]),
      ("0,000", ["Enter the metal that was ground off, such as 0.25."]),
      ("1125", ["Enter the metal that was ground off, such as 0.25."]),
      ("", ["This is required."]),
    )

    (tab, before) = (lead_speaking("de-DE", "/cutters/{id}"), shown(lead, id).thickness)
    if is_correction { tab.click("Correct run 1") }
    tab.type(if is_correction { "Ground off (mm)" } else { "Ground off H-1 (mm)" }, typed)
    tab.click(if is_correction { "Save" } else { "Record sharpening H-1" })
    expect tab.texts(css(".field-error")) == messages
    expect shown(lead, id).thickness == if messages.is_empty() { 10.875 } else { before }
  })
}

test "someone else's edit shows in an open form, beside a thickness that has been typed"
    with scenarios, test_tabs {
  play(() => {
    (id, lead) = (registered("H-1"), signed_in("admin"))
    tab = lead_speaking("de-DE", "/cutters/{id}")
    tab.click("Edit")
    tab.type("Starting thickness (mm)", "14,125")
    set_thickness(lead, id, minimum: 9.5)
    expect becomes_true(15s, () => tab.value("Minimum thickness (mm)") == "9.500")

    // The first press only points the change out.
    for _ in 0..2 { tab.click("Save") }
    expect shown(lead, id).thickness == 14.125 and shown(lead, id).minimum == 9.5
  })
}
