// Tries separators that words and padding can spell, on lists whose words hold parts of them.
import ditto { Blanks, Mark, Notation, add_marks, expand, expand_partly }
import random { Rng }

import ./untidy { pick }

const separators: List<Text> = [", ", " - ", " -", "--", "||", ", a", " ", "  ", "   ", "a  a"]
const marks: List<Mark> = [Mark.word(`"`), Mark.field("do."), Mark.phrase("———")]
const words: List<Text> = ["a", "a,", "Smith,", "-", "-a", "a-", "a|", "|a", "Jonathan"]
const mark_texts: List<Text> = [`"`, `"`, `";`, "do.", "———"]
const spaces: List<Text> = [" ", " ", " ", "  ", "    ", "\t", "\u{a0}"]

// Every other line has marks, if any are given.
fn list_of(edit rng: Rng, separator: Str, choices: [Text]) -> Text {
  var list = ""
  for row in 0..8 {
    for field in 0..3 {
      if field > 0 { list.add(separator) }
      for i in 0..rng.below(4) {
        if i > 0 or rng.below(8) == 0 { list.add(pick(edit rng, spaces)) }
        is_mark = row % 2 == 1 and not choices.is_empty() and rng.below(3) > 0
        list.add(pick(edit rng, if is_mark { choices } else { words }))
      }
    }

    list.add("\n")
  }

  list
}

test "whatever the separator, a line keeps its fields, and those with no mark keep their text" (
  seed: Int,
) {
  var rng = random.new(seed)
  (separator, blanks) = (each(separators), each(Blanks.stay_blank, :repeat_all))
  list = list_of(edit rng, separator, mark_texts)
  expanded = expand_partly(list, Notation(marks, :separated_by(separator), blanks)).text.lines()
  for row, line in list.lines() {
    (given, written) = (line.split_text(separator), expanded[row].split_text(separator))
    expect written.size == given.size
    for i, field in given {
      may_repeat = blanks is :repeat_all and field.replace("\u{a0}", "").is_blank()
      if may_repeat or mark_texts.any(mark => field.contains(mark)) { continue }
      expect written[i] == field
    }
  }
}

test "whatever the separator, a full list gets marks that restore it exactly" (seed: Int) {
  var rng = random.new(seed)
  separator = each(separators)
  (list, notation) = (list_of(edit rng, separator, []), Notation(marks, :separated_by(separator)))
  expect expand(add_marks(list, notation), notation) == list
}
