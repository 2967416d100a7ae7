test "a mark has to be one word" {
  text = each("", " ", "- -", "do.\n")
  expect Notation([Mark.word(text)]) fails :mark_is_not_one_word(_)
}

test "a separator has to be findable in a line, and not inside a mark" {
  expect Notation([], :separated_by(each("", "\n", "\u{c}"))) fails :bad_separator
  expect Notation([Mark.word(",,")], :separated_by(",")) fails :mark_contains_separator(",,")
  expect Notation([Mark.word(",,")], :separated_by("\t")).marks.size == 1
}

test "a mark can't make the separator with the space after it" {
  expect Notation([Mark.word(",,")], :separated_by(", ")) fails :mark_contains_separator(",,")
}
