import ditto { Mark, Notation, WholeEntry, whole_entries }

import ./helpers { fields_of }

const marks: List<Mark> = [Mark.word(`"`), Mark.field("do.")]

test "a list with no text has no entries" {
  expect fields_of(each("", "\n \n", "\u{feff}\u{c}"), Notation(marks)).is_empty()
}

test "fields are trimmed at both ends, and keep the whitespace within them" {
  expect fields_of("\u{feff} a  b\u{a0}\r\n\tdo.\r\n", Notation(marks)) == [["a  b"], ["a  b"]]
  expect fields_of(" a | |b  c \r\n||", Notation(marks, :separated_by("|")))
    == [["a", "", "b  c"], ["", "", ""]]
}

test "a blank aligned field is left out, unless it's filled in" {
  list = "Mon  late  Ely\nTue        York"
  expect fields_of(list, Notation(marks, :aligned))[1] == ["Tue", "York"]
  expect fields_of(list, Notation(marks, :aligned, :repeat_all))[1] == ["Tue", "late", "York"]
}

test "a blank that repeats an unclear mark stays blank" {
  aligned = Notation(marks, :aligned, :repeat_all)
  separated = Notation(marks, :separated_by("|"), :repeat_all)
  expect fields_of("a  do.  b\nc       d", aligned) == [["a", "do.", "b"], ["c", "d"]]
  expect fields_of("a|do.|b\nc||d", separated) == [["a", "do.", "b"], ["c", "", "d"]]
}

test "a word mark's padding doesn't split an aligned field" {
  expect fields_of("Robert Smith   12\n\"      Brown   14", Notation(marks, :aligned))[1]
    == ["Robert Brown", "14"]
}

test "aligned fields that a word mark was read across are parted as they are once it's filled in" {
  notation = Notation(marks, :aligned, turnover_indent: 2)
  top = "Mary Ann Jane Smith\nJo  Al        \""
  expect fields_of(top, notation)[1] == ["Jo", "Al Smith"]
  expect fields_of("{top}\n  x  y\ndo.", notation)[1] == ["Jo x", "Al Smith y"]
  expect fields_of("{top}\ndo.\n  x", notation)[2] == ["Jo", "Al Smith x"]
}

test "an unclear word mark stays in its aligned field, with its padding" {
  expect fields_of("Mary Ann \"\nJo       \"", Notation(marks, :aligned))[1] == [`Jo       "`]
}

test "lines are numbered by line feeds, even where a form feed comes partway along one" {
  expect whole_entries("\na\u{c}b\n\u{c}\nc", Notation(marks)).entries.map(entry => entry.line)
    == [2, 2, 4]
}

test "an aligned turnover on the next page joins its fields, with its marks left" {
  notation = Notation(marks, :aligned, lines_per_page: 2, head_lines: 1, turnover_indent: 2)
  whole = whole_entries("HEAD\nAl    Ely\nHEAD\n  Lee   Road \"", notation)
  expect whole.entries == [WholeEntry { line: 2, fields: ["Al Lee", `Ely Road "`] }]
  expect whole.unclear.map(mark => "{mark}") == [`4:14: '"' is in a turnover`]
}
