test "a mark has to be one word" {
  text = each("", " ", "- -", "do.\n")
  expect Notation([Mark.word(text)]) fails :mark_is_not_one_word(_)
}

test "a separator has to be findable in a line, and not inside a mark" {
  expect Notation([], :separated_by(each("", "\n", "\u{c}"))) fails :bad_separator
  expect Notation([Mark.word(",,")], :separated_by(",")) fails :mark_contains_separator(",,")
  expect Notation([Mark.word(",,")], :separated_by("\t")).marks.size == 1
}

test "a mark can't make the separator with the space after it" {
  expect Notation([Mark.word(",,")], :separated_by(", ")) fails :mark_contains_separator(",,")
}

test "a mark that stands alone can't be a ruled line or a heading" {
  mark = each(Mark.word("--"), Mark.field("--"), Mark.phrase("--"))
  expect Notation([mark], ruling: "-=") fails :mark_is_ruling("--")
  expect Notation([mark], headings: ["B.", " -- "]) fails :mark_is_heading("--")
  expect Notation([mark], headings: ["--."]) fails :mark_is_heading("--.")
  expect Notation([mark], ruling: "=", headings: ["-- B --"]).marks.size == 1
  expect Notation([Mark.field("do.")], headings: ["do."]) fails :mark_is_heading("do.")
}

test "turnovers can't go with separated fields, or with blanks that repeat" {
  expect Notation([], :separated_by("|"), turnover_indent: 2) fails :turnovers_with_separator
  (fields, blanks) = (each(Fields.whole_line, :aligned), each(Blanks.repeat_leading, :repeat_all))
  expect Notation([], fields, blanks, turnover_indent: 2) fails :turnovers_with_repeating_blanks
  expect Notation([], fields, turnover_indent: 1).turnover_indent == 1
}
