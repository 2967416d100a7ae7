// Entries that are wrapped over several lines.
import ditto { Fields, Mark, NotInFull, Notation, Occurrence, add_marks, expand, expand_partly }

fn accounts() -> Notation {
  Notation([Mark.word("do."), Mark.field("do.")], turnover_indent: 4)
}

fn reports(list: Str, notation: Notation) -> List<Text> {
  expand_partly(list, notation).unclear.map(mark => "{mark}")
}

const cloth = "To 3 yards of black\n    cloth for do. coat"

test "word marks are matched with the first line above, and a turnover's mark is left" {
  list = "{cloth}\ndo. 5 do. do. blue"
  expect expand_partly(list, accounts()).text == "{cloth}\nTo 5 yards of blue"
  expect reports(list, accounts()) == ["2:15: 'do.' is in a turnover"]
}

test "a list with a mark in a turnover isn't in full" {
  expect add_marks(cloth, accounts()) fails NotInFull {
    mark: Occurrence { text: "do.", line: 2, column: 15 },
  }
}

test "no mark is added to a turnover" {
  full = "To 3 yards\n    To 3 yards\n    To 3 yards\nTo 5 yards"
  expect add_marks(full, accounts()) == full.replace("5 yards", "5 do.")
}

test "a line is a turnover if it's indented far enough, in columns" {
  (indent, is_turnover) = each(
    ("   ", false),
    ("\u{feff}   ", false),
    ("    ", true),
    ("         ", true),
    ("\t", true),
    ("\u{3000}\u{3000}", true),
  )

  last = expand("a b\n{indent}c d\ne do.", accounts()).lines()[2]
  expect last == if is_turnover { "e b" } else { "e d" }
}

test "an indented line starts an entry if it begins with a mark" {
  expect expand("Jonathan b\n    do.  c", accounts()) == "Jonathan b\nJonathan c"

  // Here the word isn't a mark, since it isn't alone.
  fields_only = Notation([Mark.field("do."), Mark.word(`"`)], turnover_indent: 4)
  expect expand("a b\n    do. c\nd \"", fields_only).ends_with("\nd b")
}

test "an indented line starts an entry if none comes before it" {
  notation = Notation([Mark.word(`"`)], head_lines: 1, turnover_indent: 2)
  before = each("HEAD\n", "HEAD\n\u{c}HEAD\n")
  expect expand("{before}  a b\n  c d\ne \"", notation).ends_with("\ne b")
}

test "a turnover at the top of a page isn't its first entry" {
  (page_break, length) = each(("\u{c}", 9), ("\n\n", 3))
  notation = Notation([Mark.word(`"`)], lines_per_page: length, turnover_indent: 2)
  top = "a b\n{page_break}  a b\n"
  expect add_marks("{top}a b", notation) == "{top}a b"
  expect expand_partly("{top}c \"", notation).unclear.map(mark => mark.reason) == [:first_on_page]
}

test "an aligned turnover's marks are found by its own fields" {
  notation = Notation([Mark.field("do."), Mark.phrase("—")], :aligned, turnover_indent: 2)
  expect reports("a    b    c\n  x  do.  — y\n  do. z — w", notation)
    == ["2:6: 'do.' is in a turnover", "2:11: '—' is in a turnover"]
}
