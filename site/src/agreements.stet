// Asking before a grind, a correction or an edit wears a cutter out.
//
// A form works out the figures that need agreeing to, if there are any, and asks `is_confirmed`.
// It then sends the same figures with its change, so that the server can tell if they're out of
// date. Thicknesses that can't be saved need no agreement, since they're for the server to refuse.
import widgets/dialog
import ../../share/measures { Grind, Mm }
import ../../src/cutter { Details }
import ../../src/listing { Listed }
import ../../src/wearing_out { Agreement }
import ./words

// Unlike the other two, a grind needs one even if the cutter is already worn out.
pub fn for_grind(cutter: Listed, ground: Grind) -> Agreement? {
  if_worn_out(cutter.thickness - ground, cutter.minimum)
}

pub fn for_correction(cutter: Listed, was: Grind, typed: Grind?) -> Agreement? {
  if_newly_worn_out(cutter, cutter.thickness + was - (try typed), cutter.minimum)
}

pub fn for_edit(cutter: Listed, typed: Details?) -> Agreement? {
  details = try typed
  (starting, minimum) = (details.starting_thickness, details.minimum_thickness)
  if minimum > starting { return none }
  if_newly_worn_out(cutter, cutter.thickness - cutter.starting + starting, minimum)
}

fn if_newly_worn_out(cutter: Listed, thickness: Mm, minimum: Mm) -> Agreement? {
  if cutter.thickness < cutter.minimum { none } else { if_worn_out(thickness, minimum) }
}

fn if_worn_out(thickness: Mm, minimum: Mm) -> Agreement? {
  if 0 < thickness < minimum { Agreement { thickness, minimum } } else { none }
}

// Asks the person, unless there's nothing to agree to.
pub fn is_confirmed(cutter: Listed, agreement: Agreement?) -> Bool {
  left = agreement else return true
  await dialog.confirm(
    "This wears {cutter.number} out",
    detail: "It leaves {words.mm(left.thickness)}, and the minimum is {words.mm(left.minimum)}. Nobody will be able to take it.",
    accept: "Record it",
    is_destructive: true,
  )
}
