// How the page writes things, so that every screen says them in the same way.
import locale
import ../../share/measures { Mm }
import ../../src/roles { Role }

pub table role(of: Role) -> Str {
  :operator => "Operator"
  :toolroom => "Toolroom"
  :lead     => "Toolroom lead"
}

pub fn mm(length: Mm) -> Text { "{locale.number(length, decimals: 3)} mm" }
