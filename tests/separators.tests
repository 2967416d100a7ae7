// Marks and blanks that are left, since filling them in would spell the separator or move it.
import ditto { Mark, Notation, expand_partly }

import ./helpers { reports }

const marks: List<Mark> = [Mark.word(`"`), Mark.field("do."), Mark.phrase("———")]

test "just the marks that would spell the separator are left" (have_commas: List<Bool>) {
  // A tab keeps each comma above from being a separator.
  names = have_commas.map(has_comma => if has_comma { "Ely,\t" } else { "Ely\t" })
  above = "1, {names.join("")}a, Leeds"
  below = "\", {"\" ".repeat(names.size)}b, \""
  expansion = expand_partly("{above}\n{below}", Notation(marks, :separated_by(", ")))
  filled = have_commas.map(has_comma => if has_comma { "\" " } else { "Ely " })
  expect expansion.text == "{above}\n1, {filled.join("")}b, Leeds"
  expect expansion.unclear.size == have_commas.count(has_comma => has_comma)
}

fn expanded(list: Str, separator: Str) -> Text {
  expansion = expand_partly(list, Notation(marks, :separated_by(separator), :repeat_all))
  "{expansion.text.lines()[1]} [{expansion.unclear.map(mark => mark.mark.place()).join(" ")}]"
}

test "a mark or a blank is left if it would move a separator, though the count stays" {
  expect expanded("x||a|\n\"||\"||y", "||") == "x||\"||y [2:4]"
  expect expanded("x||a|\n||||y", "||") == "x||||y [2:3]"
}

test "a mark is filled in if its comma doesn't come before a space of its own field" {
  expect expanded("Smith,, a\n\", b", ", ") == "Smith,, b []"
  expect expanded("Smith,, a\n\"; x, b", ", ") == "Smith; x, b []"
}

test "a mark is left if its padding would grow into the separator" {
  expect expanded("a\n———  y", "   ") == "———  y [2:1]"
}

test "of two marks that spell the separator together, the second is left" {
  expect expanded("b,\ta\n\" \"", ", a") == "b, \" [2:3]"
}

test "the marks after a dash that's left depend on it, as after any other" {
  expansion = expand_partly("Ely,\tYork,\t3\n——— ——— 4", Notation(marks, :separated_by(", ")))
  expect expansion.unclear.map(mark => "{mark}")
    == ["2:1: '———' would change how its line splits into fields (needed by 2:5)"]
}

test "a mark that would spell the separator is reported, with the marks that depend on it" {
  notation = Notation([Mark.word(`"`)], :separated_by(", "))
  list = "Smith,, a\n\" x, b\n\" y, \""
  expect expand_partly(list, notation).text == "Smith,, a\n\" x, b\n\" y, b"
  expect reports(list, notation)
    == [`2:1: '"' would change how its line splits into fields (needed by 3:1)`]
}
