// A cutter, as it's saved. A form shows the message that follows each `where`.
import unicode
import ../share/measures { Thickness }

// What's etched on the cutter, such as H-104.
pub type Number = Text
  where not it.is_blank() and it.char_count() <= 24, "Enter a number of up to 24 characters."

// Cutters of one type do the same job, so they can be compared with each other.
pub type TypeName = Text
  where not it.is_blank() and it.char_count() <= 60, "Enter a type of up to 60 characters."

// What the toolroom enters when it registers a cutter.
pub data Details {
  number: Number,
  type_name: TypeName,
  starting_thickness: Thickness,
  minimum_thickness: Thickness,
}

pub data Cutter { details: Details }

pub fn Details.number_key(self) -> Text { unicode.name_key(@number) }
