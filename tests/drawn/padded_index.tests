// Draws indexes of several levels, whose dashes are padded to the words of the line above.
import ditto { Mark, Notation, expand, expand_partly }

import ./modeling { layouts, numbering }

table Word | text: Str {
  short    | "Ely"
  medium   | "Great"
  long     | "Northern"
  ending   | "Smith,"
}

type Words = List<Word> where 1 <= it.size <= 3
type Level = Int where 1 <= it <= 4

// Each dash stands for this many words, if the line above has more. Then come the line's own.
data Line { levels: Levels, words: Words, is_closed_up: Bool }

type Levels = List<Level> where 1 <= it.size <= 2

// The line's dashes, each padded to the width of its words, and the words that they stand for.
fn Line.dashes_under(self, above: [Str]) -> (Text, List<Text>) {
  var dashes = "", kept = List<Text>()
  for level in @levels {
    end = min(kept.size + level, above.size - 1)
    if end == kept.size { break }
    dashes.add("—".pad_end(above[kept.size..end].join(" ").size + 1))
    kept = above[..end].map(word => copy word)
  }

  (dashes, kept)
}

fn Line.own_text(self) -> Text { @words.map(word => word.text).join(" ") }

test "with no punctuation, a padded dash stands for the words over its padding" (
  lines: List<Line>,
) {
  fields = each(layouts)
  var above = "Great Western Railway fares"
  var list = numbering(0, fields) + above, full = copy list
  for row, line in lines {
    (dashes, kept) = line.dashes_under(above.words().list())
    own = line.own_text().replace(",", "")
    list.add("\n{numbering(row + 1, fields)}{dashes}{own}")
    above = "{kept.join(" ")} {own}"
    full.add("\n{numbering(row + 1, fields)}{above}")
  }

  expect expand(list, Notation([Mark.phrase("—")], fields)) == full
}

test "a padded dash is read the same whether the line above was marked or in full" (
  lines: List<Line>,
) {
  fields = each(layouts)
  notation = Notation([Mark.phrase("—")], fields)
  var above = "Great Western, Railway fares", list = numbering(0, fields) + above, row = 0
  for line in lines {
    // Closing a dash up moves the words after it. That would narrow an aligned field on the page.
    is_closed_up = line.is_closed_up and fields is not :aligned
    dashes = if is_closed_up { "—, " } else { line.dashes_under(above.words().list()).0 }
    given = "\n{numbering(row + 1, fields)}{dashes}{line.own_text()}"
    expansion = expand_partly(list + given, notation)
    filled = copy expansion.text.lines()[row + 1]
    if not is_closed_up {
      in_full = expand_partly(numbering(row, fields) + above + given, notation)
      expect filled == in_full.text.lines()[1]
      expect expansion.unclear.map(mark => mark.reason) == in_full.unclear.map(mark => mark.reason)
    }

    if expansion.unclear.is_empty() and filled.words().count() > 2 {
      row += 1
      above = filled.trim_prefix(numbering(row, fields))
      list.add(given)
    }
  }
}
