// How the page reads a thickness or a grind. A field that's tied to a number goes by the browser's
// language, and refuses 14,125 since that could be thousands. Here it never is.
import calls
import editing { Draft }
import unicode
import ../../share/measures { Grind, Mm, Thickness }
import ./layout { Field }

// Every mark becomes a point, so a number with two doesn't read. A keypad may have Arabic or
// full-width marks and digits.
pub fn parse(typed: Str) -> Mm? {
  var plain = ""
  for c in unicode.trim(typed).chars {
    if unicode.digit_value(c) is some(digit) {
      plain.add("{digit}")
    } else {
      plain.push_char(if c is ',' | '，' | '．' | '٫' { '.' } else { c })
    }
  }

  Mm.read(plain)
}

// What's typed in this is only text. Read it with `grind_in`, or use one of the two fields below.
pub view MmField(label: Str, hint: Str = "", ...input) {
  <Field label={label} hint={hint} inputmode="decimal" required .../>
}

// Reads a form's named field, and refuses an entry in the words that a `GrindField` would.
pub fn grind_in(field: Str, typed: Str) -> Grind {
  amount = parse(typed) else fail calls.invalid(
    "Enter a plain number such as 0.500, with at most 3 decimal places.",
    field: field,
  )
  Grind.of(amount) else fail calls.invalid(measures.not_a_grind, field: field)
}

// These tie an `MmField` to a draft. There are two, since a view has to name its draft's type.
pub view GrindField(label: Str, edit ground: Draft<Grind>) {
  <MmField
    label={label}
    value={@ground.text()}
    form-part={edit @ground}
    on.input={editing.enter(edit @ground, respelled(value), shown: value)}
  />
}

pub view ThicknessField(label: Str, hint: Str, edit thickness: Draft<Thickness>) {
  <MmField
    label={label}
    hint={hint}
    value={@thickness.text()}
    form-part={edit @thickness}
    on.input={editing.enter(edit @thickness, respelled(value), shown: value)}
  />
}

// An entry that doesn't read is left as it is, for its form to refuse.
fn respelled(typed: Str) -> Text { parse(typed)?.text() else typed }
