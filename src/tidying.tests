table Gap     | text: Str {
  space       | " "
  tab         | "\t"
  new_line    | "\n"
  no_break    | "\u{a0}"
  narrow      | "\u{202f}"
  ideographic | "\u{3000}"
}

table Word | text: Str {
  hob      | "Hob"
  size     | "m2.5"
  angle    | "20°"
  german   | "Wälzfräser"
}

test "each stretch of white space between words becomes one space, and the rest goes" (
  words: List<(Word, Gap, List<Gap>)>,
  leading: List<Gap>,
) {
  var typed = leading.map(it => it.text).join(""), expected = ""
  for (word, gap, more) in words {
    typed += word.text + gap.text + more.map(it => it.text).join("")
    expected += if expected.is_empty() { "{word.text}" } else { " {word.text}" }
  }

  expect single_spaced(typed) == expected
}

// So a tidied number has the look of what was typed.
test "tidying changes nothing that a person can see" (before: Text, gap: Gap, after: Text) {
  typed = before + each("", "\u{200b}", "\u{3164}", "\u{fe0f}") + gap.text + after
  expect visible(tidy(typed)) == visible(typed)
}
