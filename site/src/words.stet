// How the page writes things, so that every screen says them in the same way.
import locale
import ../../share/measures { Mm }
import ../../src/cutter { Status }
import ../../src/roles { Role }
import ../../src/trend { Band }

pub table role(of: Role) -> Str {
  :operator => "Operator"
  :toolroom => "Toolroom"
  :lead     => "Toolroom lead"
}

pub table status(of: Status) -> Str {
  :ready    => "Ready"
  :out      => "Out"
  :waiting  => "To sharpen"
  :worn_out => "Worn out"
  :scrapped => "Scrapped"
}

pub fn count(known: Int?) -> Text { known?.with_commas() else "–" }

pub fn gears(count: Int) -> Text { count.with_noun("gear", "gears") }

pub fn lengths(band: Band) -> Text {
  if band.shortest == band.longest { return gears(band.longest) }
  "{band.shortest.with_commas()}–{gears(band.longest)}"
}

// This is the same in every language, and has no thousands separator, so that it can be typed back.
pub fn decimal(length: Mm) -> Text { "{length}" }
pub fn mm(length: Mm) -> Text { "{decimal(length)} mm" }

// A long run costs a fraction of a micrometer for each gear, which takes another digit.
pub fn microns(length: F64) -> Text {
  "{locale.number(length, decimals: if length < 1.0 { 3 } else { 2 })} µm"
}
