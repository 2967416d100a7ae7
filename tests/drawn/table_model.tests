// Builds tables from known answers, with text of every width, since gaps and columns can agree by
// chance.
import ditto { Mark, Notation, add_marks, expand, expand_partly }

import ./modeling { layouts, with_tabs }

type Width = Int where 1 <= it <= 12
type Widths = List<Width> where 2 <= it.size <= 4

const letters: [Str; 4] = ["a", "b", "c", "d"]

test "marks under a field's last words mean those words, whatever comes before them" (
  names: [Width; 2],
  widths: Widths,
) {
  (fields, skipped) = (each(layouts), each(1..widths.size))
  words = List.filled_by(widths.size, i => letters[i].repeat(widths[i]))
  marks = List.filled_by(words.size, i => (if i < skipped { "" } else { `"` }).pad_end(widths[i]))
  before = names.map(width => match fields {
    :whole_line => " ".repeat(names[0] - 1)
    :separated_by(separator) => "x".repeat(width).pad_end(15) + separator
    :aligned => "x".repeat(width).pad_end(14)
  })

  above = each("", "\u{feff}") + before[0] + words.join(" ")
  below = (before[1] + marks.join(" ")).trim_end()
  list = "{above}\n{each(below, with_tabs(below))}"
  filled = expand(list, Notation([Mark.word(`"`)], fields)).lines()[1]
  expect filled.trim_chars(ascii_set("x| \t")).words().list().join(" ")
    == words[skipped..].join(" ")
}

// A name, and an entry in one of three narrow columns.
fn row(name: Str, column: Size, text: Str) -> Text { name.pad_end(14 + 4 * column) + text }

test "a field mark stands for its own column, and no other" {
  (first, second) = ("a".repeat(each(1..=12)), "b".repeat(each(1..=12)))
  (above, below) = (each(0..3), each(0..3))
  notation = Notation([Mark.field(`"`)], :aligned)
  full = "{row(first, above, "x")}\n{row(second, below, "x")}"
  marked = "{row(first, above, "x")}\n{row(second, below, `"`)}"
  expect expand_partly(marked, notation).text == if above == below { full } else { marked }
  expect add_marks(full, notation) == if above == below { marked } else { full }
}
