// Compares phrase marks with a model of an index, whose entries are lists of phrases.
import ditto { Mark, Notation, add_marks, expand_partly }

import ./modeling { Ledger, Value, layouts, numbering, occurrence }

table Phrase | text: Str {
  short      | "Ely"
  long       | "Apples"
  two_words  | "van Dyke"
}

type DashCount = Int where 0 <= it <= 3
type Phrases = List<Phrase> where 1 <= it.size <= 3

// Some dashes, as "—" or "—,", and then phrases that are written out.
data MarkedEntry { dashes: DashCount, has_commas: Bool, phrases: Phrases }

const page_length = 6

test "an index expands as a plain model says" (entries: List<MarkedEntry>) {
  fields = each(layouts)
  var ledger = Ledger {}, above = List<Value>(), list = "", expected = ""
  for row, entry in entries {
    dash = if entry.has_commas { "—," } else { "—" }
    var values = List<Value>(), line = numbering(row, fields), lost: Value? = none
    for i in 0..entry.dashes {
      mark = occurrence(dash, row + 1, line)
      line.add("{dash} ")
      if row % page_length == 0 {
        values.push(ledger.no_source(mark, :first_on_page))
      } else if lost is some(earlier) {
        values.push(ledger.repeat(mark, earlier))
      } else if i >= above.size {
        lost = ledger.no_source(mark, :nothing_above)
        values.push(:unknown([mark]))
      } else if not entry.has_commas and has_no_end(above[i]) {
        lost = ledger.no_source(mark, :phrase_has_no_end)
        values.push(:unknown([mark]))
      } else {
        values.push(
          ledger.repeat(mark, if entry.has_commas { with_comma(above[i]) } else { above[i] })
        )
      }
    }

    for i, phrase in entry.phrases {
      values.push(:known(if i + 1 < entry.phrases.size { "{phrase.text}," } else { phrase.text }))
    }

    list.add("{line}{entry.phrases.map(phrase => phrase.text).join(", ")}\n")
    expected.add("{numbering(row, fields)}{values.map(value => value.or_given(dash)).join(" ")}\n")
    above = values
  }

  expansion = expand_partly(list, Notation([Mark.phrase("—")], fields, lines_per_page: page_length))
  expect expansion.text == expected
  expect expansion.unclear == ledger.unclear
}

// With no comma on either line, a dash could stand for one of these words or for all of them.
fn has_no_end(phrase: Value) -> Bool {
  phrase is :known(text) and text.has(' ') and not text.ends_with(",")
}

fn with_comma(phrase: Value) -> Value {
  if phrase is :known(text) { :known("{text.trim_suffix(",")},") } else { phrase }
}

// add_marks checks its lines with the code that expands them, so this test asks the model instead.
test "just the leading phrases that repeat get dashes" (entries: List<Phrases>) {
  fields = each(layouts)
  var list = "", expected = ""
  for row, phrases in entries {
    above: [Phrase] = if row % page_length == 0 { [] } else { entries[row - 1] }
    written = List.filled_by(phrases.size, i => {
      // A bare dash at the end of a line would bring back the comma that follows its phrase above.
      would_add_comma = i + 1 == phrases.size and i + 1 < above.size
      if above.first_items(i + 1) == phrases[..i + 1] and not would_add_comma {
        "—"
      } else {
        phrases[i].text
      }
    })

    list.add("{numbering(row, fields)}{phrases.map(phrase => phrase.text).join(", ")}\n")
    expected.add("{numbering(row, fields)}{written.join(", ")}\n")
  }

  marked = add_marks(list, Notation([Mark.phrase("—")], fields, lines_per_page: page_length))
  expect marked == expected
}

test "a spaced dash is filled in under its own phrase, and left under any later one" (
  phrases: [Phrase; 3],
) {
  (fields, dashes) = (each(layouts), each("", "—, "))
  above = phrases.map(phrase => "{phrase.text}, ").join("") + "12"
  start = if dashes == "" { 0 } else { phrases[0].text.size + 2 }
  end = start + phrases[if dashes == "" { 0 } else { 1 }].text.size + 2
  column = each(start..above.size)
  below = numbering(1, fields) + dashes.pad_end(column) + "—, pie"
  expansion =
    expand_partly("{numbering(0, fields)}{above}\n{below}", Notation([Mark.phrase("—")], fields))

  filled = expansion.text.lines()[1].trim_prefix("1").trim_prefix("|").words().list().join(" ")

  // Text that's padded to start just under a word also tells the first dash where its phrase ends.
  if dashes != "" and column > start and above[column - 1] == ' ' {
    expect filled == "—, —, pie"
  } else {
    expect filled == if column < end { "{above[..end]}pie" } else { "{above[..start]}—, pie" }
  }
}
