// A slipped decimal point would write off a costly cutter, so the person has to agree to a change
// that wears one out. The page asks, but its figures may be out of date, so they're checked here.
import calls
import ../share/measures { Mm }
import ./cutter { Cutter }
import ./meaning

// The figures that the page's question gave, and that the person accepted.
pub data Agreement { thickness: Mm, minimum: Mm }

// Refuses a change that leaves the cutter `now` below its minimum, unless that's what was agreed.
// A refusal brings the page up to date, so the next press asks with the right figures.
pub fn check_agreed(agreed: Agreement?, now: Cutter) {
  figures = Agreement { thickness: now.thickness(), minimum: now.details.minimum_thickness }
  if now.is_worn_out() and agreed != figures {
    fail calls.invalid(
      "{now.details.number} has changed, so nothing was saved. Check it, and press again."
    )
  }
}

// The rest says what the claims mean.
pub spec fn is_worn_out_unasked(was: Cutter?, now: Cutter, agreed: Agreement?) -> Bool {
  minimum = now.details.minimum_thickness
  was is some(it)
    and meaning.spare_microns(it) >= 0
    and not may_leave(agreed, minimum.units + meaning.spare_microns(now), minimum)
}

// A thickness isn't below the minimum, or the person agreed to just those two figures.
pub spec fn may_leave(agreed: Agreement?, microns: Int, minimum: Mm) -> Bool {
  microns >= minimum.units
    or (agreed is some(it) and it.thickness.units == microns and it.minimum == minimum)
}
