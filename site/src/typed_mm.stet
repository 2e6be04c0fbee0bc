// How the page reads a thickness or a grind. A field that's tied to a number goes by the browser's
// language, and refuses 14,125 since that could be thousands. Here it never is.
import calls
import editing { Draft }
import unicode
import ../../share/measures { Grind, Mm, Thickness }
import ./layout { Field }

// Every mark becomes a point, so a number with two doesn't read. A keypad may have Arabic or
// full-width marks and digits.
pub fn parse(typed: Str) -> Mm? {
  var plain = ""
  for c in unicode.trim(typed).chars {
    if unicode.digit_value(c) is some(digit) {
      plain.add("{digit}")
    } else {
      plain.push_char(if c is ',' | '，' | '．' | '٫' { '.' } else { c })
    }
  }

  Mm.read(plain)
}

// For a form that has no draft. It refuses an entry in the same words as a `GrindField` does.
pub fn grind_in(field: Str, typed: Str) -> Grind {
  amount = parse(typed) else fail calls.invalid(
    "Enter a plain number such as 0.500, with at most 3 decimal places.",
    field: field,
  )
  Grind.of(amount)
    else fail calls.invalid("Enter the metal that was ground off, such as 0.25.", field: field)
}

pub view GrindField(label: Str, edit ground: Draft<Grind>) {
  <Field
    label={label}
    inputmode="decimal"
    required
    value={@ground.text()}
    form-part={edit @ground}
    on.input={editing.enter(edit @ground, respelled(value), shown: value)}
  />
}

pub view ThicknessField(label: Str, hint: Str, edit thickness: Draft<Thickness>) {
  <Field
    label={label}
    hint={hint}
    inputmode="decimal"
    required
    value={@thickness.text()}
    form-part={edit @thickness}
    on.input={editing.enter(edit @thickness, respelled(value), shown: value)}
  />
}

// An entry that doesn't read is left as it is, for its form to refuse.
fn respelled(typed: Str) -> Text { parse(typed)?.text() else typed }
