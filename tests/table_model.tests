// Builds tables from known answers, with text of every width, since gaps and columns can agree by
// chance.
import ditto { Blanks, Mark, Notation, add_marks, expand, expand_partly }

import ./modeling { layouts, with_tabs }

type Width = Int where 1 <= it <= 12
type Widths = List<Width> where 2 <= it.size <= 4

const letters: [Str; 4] = ["a", "b", "c", "d"]

test "marks under a field's last words mean those words, whatever comes before them" (
  names: [Width; 2],
  widths: Widths,
) {
  (fields, skipped) = (each(layouts), each(1..widths.size))
  words = List.filled_by(widths.size, i => letters[i].repeat(widths[i]))
  marks = List.filled_by(words.size, i => (if i < skipped { "" } else { `"` }).pad_end(widths[i]))
  before = names.map(width => match fields {
    :whole_line => " ".repeat(names[0] - 1)
    :separated_by(separator) => "x".repeat(width).pad_end(15) + separator
    :aligned => "x".repeat(width).pad_end(14)
  })

  above = each("", "\u{feff}") + before[0] + words.join(" ")
  below = (before[1] + marks.join(" ")).trim_end()
  list = "{above}\n{each(below, with_tabs(below))}"
  filled = expand(list, Notation([Mark.word(`"`)], fields)).lines()[1]
  expect filled.trim_chars(ascii_set("x| \t")).words().list().join(" ")
    == words[skipped..].join(" ")
}

// A name, and an entry in one of three narrow columns.
fn row(name: Str, column: Size, text: Str) -> Text { name.pad_end(14 + 4 * column) + text }

test "a field mark stands for its own column, and no other" {
  (first, second) = ("a".repeat(each(1..=12)), "b".repeat(each(1..=12)))
  (above, below) = (each(0..3), each(0..3))
  notation = Notation([Mark.field(`"`)], :aligned)
  full = "{row(first, above, "x")}\n{row(second, below, "x")}"
  marked = "{row(first, above, "x")}\n{row(second, below, `"`)}"
  expect expand_partly(marked, notation).text == if above == below { full } else { marked }
  expect add_marks(full, notation) == if above == below { marked } else { full }
}

test "a word mark under a surname is never the next column" {
  (first_name, gap) = ("a".repeat(each(2..=8)), " ".repeat(each(2..=8)))
  above = "{first_name} Smith{gap}12"
  below = each(`"`, "b").pad_end(first_name.size + 1) + `"`
  marks: List<Mark> = [Mark.word(`"`), Mark.field(each(`"`, "do."))]
  filled = expand_partly("{above}\n{below}", Notation(marks, :aligned)).text.lines()[1]

  // If its padding is as wide as the gap above, the list may be ragged, so the mark is left.
  expect filled.words().last() == if gap.size == first_name.size { `"` } else { "Smith" }
}

type NameWidth = Int where 1 <= it <= 5

fn every_blanks() -> Blanks { each(Blanks.stay_blank, :repeat_leading, :repeat_all) }

test "with the gaps of the line above, a word mark is left if it's under any later word" (
  widths: [NameWidth; 3],
) {
  name = List.filled_by(3, i => letters[i].repeat(widths[i])).join(" ")
  (gap, gap_width) = each(("  ", 2), ("    ", 4), ("\u{3000}", 2))
  mark = each(`"`, "do.")
  start = each(1 + gap_width..max(name.size, 2 + gap_width))
  list = "{name}{gap}Leeds\n{"x".repeat(start - gap_width)}{gap}{mark}"
  marks: List<Mark> = [Mark.word(mark), Mark.field(each(mark, "id."))]
  expansion = expand_partly(list, Notation(marks, :aligned, every_blanks()))

  over_mark = name.pad_end(start + mark.size)[start..start + mark.size]
  if over_mark.has('b') or over_mark.has('c') {
    expect expansion.text == list
    expect expansion.unclear.map(unclear => "{unclear}")
      == ["2:{start + 1}: '{mark}' means one thing by counting and another by its column"]
  } else if start < name.size {
    expect expansion.text == list.replace(mark, "Leeds")
  }
}

test "a word mark under a surname is left whichever columns beside it are blank" {
  (day, indent) = each(("", ""), ("Mon  ", "     "))
  (remark, gap) = (each("", "  late"), " ".repeat(each(2..=4)))
  below = "{indent}{"x".repeat(each(5..10) - gap.size)}{gap}\""
  list = "{day}Anna Brown{gap}clerk{remark}\n{indent}Mary Smith{gap}baker\n{below}"
  blanks = every_blanks()
  expansion = expand_partly(list, Notation([Mark.word(`"`)], :aligned, blanks))
  before = if blanks is :stay_blank { indent } else { day }
  after = if blanks is :repeat_all { remark.trim() } else { "" }
  expect expansion.text.lines()[2].strip_prefix(before + below.trim())?.trim() == after
  expect expansion.unclear.map(unclear => unclear.mark.place()) == ["3:{below.size}"]
}
