// Heads, feet, ruled lines and headings.
import ditto { Mark, Notation, expand, whole_entries }

import ./helpers { expect_both_ways, reports }

const marks: List<Mark> = [Mark.field(`"`)]

test "a running head is no entry, and counts toward its page's length" {
  full = """
    Name|Age|Town
    Ann|30|Leeds
    Tom|30|Leeds
    Name|Age|Leeds
    Al|30|Leeds
    Bo||Leeds
    """

  marked = """
    Name|Age|Town
    Ann|30|Leeds
    Tom|"|"
    Name|Age|Leeds
    Al|30|Leeds
    Bo||"
    """

  notation = Notation(marks, :separated_by("|"), lines_per_page: 3, head_lines: 1)
  expect_both_ways(full, marked, notation)

  entries = whole_entries(each(full, marked), notation).entries
  expect entries.map(entry => entry.line) == [2, 3, 5, 6]
  expect entries[3].fields == ["Bo", "", "Leeds"]
}

test "heads and feet are counted among the lines that aren't blank" {
  notation = Notation(marks, head_lines: 2, foot_lines: 1)
  full = "\nEly\n\nEly\nEly\nEly\n\nEly\n \n"
  marked = "\nEly\n\nEly\nEly\n\"\n\nEly\n \n"
  expect_both_ways("{full}\u{c}{full}", "{marked}\u{c}{marked}", notation)
}

test "each counted page has a foot, and so does a short last one" {
  notation = Notation(marks, lines_per_page: 4, foot_lines: 1)
  expect_both_ways("a\na\na\n\na\na\na\n", "a\n\"\na\n\na\n\"\na\n", notation)
}

test "a short page may have nothing but a head and a foot, whose marks are ordinary text" {
  page = "\"\n".repeat(each(0..=4))
  expect_both_ways(page, page, Notation(marks, head_lines: 2, foot_lines: 2))
}

test "a mark just below a head is in its page's first entry" {
  expect reports("INDEX\n\"\n\"", Notation(marks, head_lines: 1))
    == [`2:1: '"' is in the first entry on its page (needed by 3:1)`]
}

test "marks look past ruled lines and headings" {
  between = each("-----", " -=- ═══\t+\r", "B.", "\t B.\u{a0}\r", `"  B.`, "--\n\nB.")
  notation = Notation(marks, :aligned, ruling: "-=+═", headings: [" B.", `"  B.`])
  expect_both_ways("Ely\n{between}\nEly", "Ely\n{between}\n\"", notation)
}

test "a line that's only partly ruled, or only like a heading, is an entry" {
  between = each("--x--", "B", "b.", "B. B.", "C  D")
  notation = Notation(marks, ruling: "-", headings: ["B.", "C D"])
  expect expand("Ely\n{between}\n\"", notation) == "Ely\n{between}\n{between}"
}

test "a byte order mark doesn't hide a ruled line or a heading" {
  notation = Notation(marks, ruling: "-", headings: ["A."])
  expect reports("\u{feff}{each("--", "A.")}\n\"", notation)
    == [`2:1: '"' is in the first entry on its page`]
}

test "a ruled line may be one of a page's head lines" {
  notation = Notation(marks, head_lines: 1, ruling: "-")
  expect_both_ways("--\nEly\nEly", "--\nEly\n\"", notation)
}

test "a line that's passed over has no blank fields" {
  notation = Notation([], :separated_by("|"), :repeat_all, foot_lines: 1, ruling: "-|")
  expect_both_ways("a|b\n|--\na|c\n|12", "a|b\n|--\n|c\n|12", notation)
}

test "an entry stays in full if its marks would make it ruled or a heading" {
  ruled = Notation([], :separated_by("|"), :repeat_all, ruling: "-|")
  expect_both_ways("a|b\na|-", "a|b\na|-", ruled)

  headed = Notation([Mark.word(`"`)], headings: [`" B.`])
  expect_both_ways("A A.\nA B.", "A A.\nA B.", headed)
}
