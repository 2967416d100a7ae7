// Entries that are wrapped over several lines.
import ditto {
  Fields, Mark, NotInFull, Notation, Occurrence, add_marks, expand, expand_partly, whole_entries,
}

import ./helpers { reports }

fn accounts() -> Notation {
  Notation([Mark.word("do."), Mark.field("do.")], turnover_indent: 4)
}

fn entries_of(list: Str, notation: Notation) -> List<(Int, List<Text>)> {
  whole_entries(list, notation).entries.map(entry => (entry.line, entry.fields))
}

const cloth = "To 3 yards of black\n    cloth for do. coat"

test "word marks are matched with the first line above, and a turnover's mark is left" {
  list = "{cloth}\ndo. 5 do. do. blue"
  expect expand_partly(list, accounts()).text == "{cloth}\nTo 5 yards of blue"
  expect reports(list, accounts()) == ["2:15: 'do.' is in a turnover"]
}

test "a list with a mark in a turnover isn't in full" {
  expect add_marks(cloth, accounts()) fails NotInFull {
    mark: Occurrence { text: "do.", line: 2, column: 15 },
  }
}

test "no mark is added to a turnover" {
  full = "To 3 yards\n    To 3 yards\n    To 3 yards\nTo 5 yards"
  expect add_marks(full, accounts()) == full.replace("5 yards", "5 do.")
}

test "a line is a turnover if it's indented far enough, in columns" {
  (indent, is_turnover) = each(
    ("   ", false),
    ("\u{feff}   ", false),
    ("    ", true),
    ("         ", true),
    ("\t", true),
    ("\u{3000}\u{3000}", true),
  )

  last = expand("a b\n{indent}c d\ne do.", accounts()).lines()[2]
  expect last == if is_turnover { "e b" } else { "e d" }
}

test "an indented line starts an entry if it begins with a mark" {
  expect expand("Jonathan b\n    do.  c", accounts()) == "Jonathan b\nJonathan c"

  // Here the word isn't a mark, since it isn't alone.
  fields_only = Notation([Mark.field("do."), Mark.word(`"`)], turnover_indent: 4)
  expect expand("a b\n    do. c\nd \"", fields_only).ends_with("\nd b")
}

test "an indented line starts an entry if none comes before it" {
  notation = Notation([Mark.word(`"`)], head_lines: 1, turnover_indent: 2)
  before = each("HEAD\n", "HEAD\n\u{c}HEAD\n")
  expect expand("{before}  a b\n  c d\ne \"", notation).ends_with("\ne b")
}

test "a turnover at the top of a page isn't its first entry" {
  (page_break, length) = each(("\u{c}", 9), ("\n\n", 3))
  notation = Notation([Mark.word(`"`)], lines_per_page: length, turnover_indent: 2)
  top = "a b\n{page_break}  a b\n"
  expect add_marks("{top}a b", notation) == "{top}a b"
  expect expand_partly("{top}c \"", notation).unclear.map(mark => mark.reason) == [:first_on_page]
}

test "an aligned turnover's marks are found by its own fields" {
  notation = Notation([Mark.field("do."), Mark.phrase("—")], :aligned, turnover_indent: 2)
  expect reports("a    b    c\n  x  do.  — y\n  do. z — w", notation)
    == ["2:6: 'do.' is in a turnover", "2:11: '—' is in a turnover"]
}

test "a field mark takes the whole joined field, and depends on the marks in it" {
  plain = cloth.replace("do.", "a")
  expect expand("{plain}\ndo.", accounts()) == "{plain}\nTo 3 yards of black cloth for a coat"
  expect expand_partly("{cloth}\ndo.", accounts()).text == "{cloth}\ndo."
  expect reports("{cloth}\ndo.", accounts()) == ["2:15: 'do.' is in a turnover (needed by 3:1)"]
}

test "a turnover is joined with one space, past lines that are passed over" {
  notation = Notation([Mark.field("do.")], ruling: "-", turnover_indent: 2)
  top = "a  b \r\n\r\n  --\r\n\tc  d\t\r\n   e\r\n"
  expect expand("{top}do.\r\n", notation) == "{top}a  b c  d e\r\n"
  expect add_marks("{top}a  b c  d e\r\n", notation) == "{top}do.\r\n"
}

test "each later mark is listed under just the marks that it needs" {
  notation = Notation([Mark.field(`"`)], :aligned, turnover_indent: 2)
  list = """
    "    b    c    d
      x       "
      y  "
    "    "    "    "
    """

  expect reports(list, notation) == [
    `1:1: '"' is in the first entry on its page (needed by 4:1)`,
    `2:11: '"' is in a turnover (needed by 4:11)`,
    `3:6: '"' is in a turnover (needed by 4:6)`,
  ]
}

fn index() -> Notation {
  Notation([Mark.phrase("—")], head_lines: 1, foot_lines: 1, headings: ["B."], turnover_indent: 4)
}

const printed_index = """
  INDEX
  Apples, baked, 3, 5, 8,
      12, 14
  — stewed, 7
          B.
  Board of Trade and
      Plantations, founded, 10
  —, abolished, 11, 15,
          412
  \u{c}— INDEX —
      19, 20
  Bread, brown, 21
  — white, 22
          413
  """

// The printed index, with these in place of its lines with these numbers.
fn index_with(changes: [(Size, Str)]) -> Text {
  var lines = printed_index.split_text("\n").map(line => copy line)
  for (number, line) in changes { lines[number - 1] = line }
  lines.join("\n")
}

test "a printed index is expanded, marked and restored" {
  full = index_with([
    (4, "Apples, stewed, 7"),
    (8, "Board of Trade and Plantations, abolished, 11, 15,"),
    (13, "Bread, white, 22"),
  ])

  marked = index_with([(4, "—, stewed, 7"), (8, "—, abolished, 11, 15,"), (13, "—, white, 22")])
  expect expand(printed_index, index()) == full
  expect add_marks(full, index()) == marked
  expect expand(marked, index()) == full
}

test "a printed index's whole entries run on over page breaks" {
  expect whole_entries(printed_index, index()).unclear.is_empty()
  expect entries_of(printed_index, index()) == [
    (2, ["Apples, baked, 3, 5, 8, 12, 14"]),
    (4, ["Apples, stewed, 7"]),
    (6, ["Board of Trade and Plantations, founded, 10"]),
    (8, ["Board of Trade and Plantations, abolished, 11, 15, 19, 20"]),
    (12, ["Bread, brown, 21"]),
    (13, ["Bread, white, 22"]),
  ]
}

test "a dash below a head and a turnover is in its page's first entry" {
  list = index_with([(12, "— restored, 21")])
  expect expand_partly(list, index()).text.lines()[11..13] == ["— restored, 21", "— white, 22"]
  expect reports(list, index()) == ["12:1: '—' is in the first entry on its page (needed by 13:1)"]
  expect whole_entries(list, index()).unclear == expand_partly(list, index()).unclear
  expect entries_of(list, index())[4..] == [(12, ["— restored, 21"]), (13, ["— white, 22"])]
}

fn register() -> Notation {
  Notation([Mark.field(`"`)], :aligned, head_lines: 1, ruling: "-", turnover_indent: 2)
}

const printed_register = """
  Name   Occupation    Parish
  -----  ------------  ------
  Smith  Agricultural  Leeds,
         labourer      St Peter
  -----  ------------  ------
  Jones  "             "
    "    Servant       "
  """

test "a ruled register's marks take whole wrapped cells" {
  expect expand(printed_register, register()).lines()
    == printed_register.lines()[..5]
      + ["Jones  Agricultural labourer  Leeds, St Peter", "Jones  Servant       Leeds, St Peter"]
}

test "a ruled register's whole entries have their cells joined" {
  expect entries_of(printed_register, register()) == [
    (3, ["Smith", "Agricultural labourer", "Leeds, St Peter"]),
    (6, ["Jones", "Agricultural labourer", "Leeds, St Peter"]),
    (7, ["Jones", "Servant", "Leeds, St Peter"]),
  ]
}

// The last line, once it's filled in as far as it can be.
fn last_line(lines: [Str], fields: Fields = :whole_line) -> Text {
  marks: List<Mark> = [Mark.word(`"`), Mark.word("ditto"), Mark.field("do."), Mark.phrase("—")]
  notation = Notation(marks, fields, turnover_indent: 2)
  expand_partly(lines.join("\n"), notation).text.lines()[lines.size - 1]
}

test "an aligned turnover joins the field that starts nearest, or the left one in a tie" {
  (indent, expected) = each((2, "a x   b"), (3, "a x   b"), (4, "a     b x"), (40, "a     b x"))

  expect last_line(["a     b", "{" ".repeat(indent)}x", "do.   do."], :aligned) == expected
}

test "a field starts where its mark was given, and not where that's filled in" {
  lines: List<Str> = ["Jonathan     b", "     do.     c", "        x", "do.          do."]
  expect last_line(lines, :aligned) == "Jonathan x   c"
}

test "several of a turnover's fields may join the same one" {
  expect last_line(["Jonathan       b", "  x  y         z", "do.            do."], :aligned)
    == "Jonathan x y   b z"
}

test "a phrase may start or end in a turnover, and its brackets may close there" {
  expect last_line(["Bank (Leeds,", "  York), old", "  rates, 3", "— — 4"])
    == "Bank (Leeds, York), old rates, 4"
  expect last_line(["Leeds,", "  York, 3", "—    — 4"]) == "Leeds, York, 4"
  expect last_line(["Leeds", "  York", "— 4"]) == "— 4"
}

test "a phrase depends on a turnover's mark only if it takes that in" {
  expect last_line(["Ely, a", `  b " c, d`, "— — e"]) == "Ely, — e"
}

test "a word mark is never filled in from a turnover" {
  expect last_line(["a", "  b", `" "`]) == `" "`
  expect last_line(["a", "  b, c", `— "`]) == `a b, "`
}

test "a turnover has no columns, even where a mark brought it up to a first line" {
  top: List<Str> = each(["Ann Lee", "  of York"], ["Ann Lee", "  of York", "do."])
  expect last_line(top + ["Al   ditto  Jr"]) == "Al   Lee    Jr"
  expect last_line(top + ["—      4"]) == "—      4"
}

test "the words that a mark brought up from a turnover are counted" {
  expect last_line(["Agricultural", "  labourer", "do.", `Farm "`]) == "Farm labourer"
}

test "a wrapped repeat gets no field mark, which would double its turnover" {
  entry = "Ely\n    York\n"
  expect add_marks(entry + entry, accounts()) == entry + entry
}

test "no mark moves a field away from its turnover" {
  notation = Notation([Mark.field("do.")], :aligned, turnover_indent: 2)
  top = "Al\tKings Cross Road\tx\nJonathan Smith\tKings Cross Road\ty\n"
  line = "Jonathan Smith Junior\tKings Cross Road\tz"
  expect add_marks("{top}{line}\nEd", notation).lines()[2] == "Jonathan Smith Junior\tdo.\tz"
  expect add_marks("{top}{line}\n{each("", "\u{c}")}\t\t\t\tEast", notation).lines()[2] == line
}
