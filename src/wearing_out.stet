// A slipped decimal point would write off a costly cutter, so the person has to agree to a change
// that wears one out.
import ../share/measures { Mm }
import ./cutter { Cutter }
import ./meaning

// The figures that the page's question gave, and that the person accepted.
pub data Agreement { thickness: Mm, minimum: Mm }

pub spec fn is_worn_out_by(was: Cutter?, now: Cutter) -> Bool {
  was is some(it) and meaning.spare_microns(it) >= 0 and meaning.spare_microns(now) < 0
}

// The person agreed to just this thickness and minimum.
pub spec fn is_agreed(agreed: Agreement?, microns: Int, minimum: Mm) -> Bool {
  agreed is some(it) and it.thickness.units == microns and it.minimum == minimum
}

pub spec fn is_agreed_for(agreed: Agreement?, now: Cutter) -> Bool {
  minimum = now.details.minimum_thickness
  is_agreed(agreed, minimum.units + meaning.spare_microns(now), minimum)
}
