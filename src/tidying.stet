// Cleaning a number or a type, which may have been pasted with characters that nobody can see.
//
// The proofs take these functions on trust. So `State.rules` checks each number and type that's
// saved, and the tests try every invisible character.
import unicode

// The text as it's saved. Spaces go last, since dropping a character may join two.
pub fn tidy(text: Str) -> Text {
  single_spaced(without(text, c => unicode.category(c) is :format | :control and not c.is_space()))
}

// The text as a person sees it. This also leaves out the invisible characters that are saved, such
// as a variation selector.
pub fn visible(text: Str) -> Text { tidy(without(text, unicode.is_default_ignorable)) }

fn without(text: Str, is_dropped: fn(Char) -> Bool) -> Text {
  unicode.split_where(text, c => is_dropped(c)).join("")
}

// Drops the white space around `text`, and makes each stretch inside it one ordinary space.
fn single_spaced(text: Str) -> Text { unicode.words(text).join(" ") }
