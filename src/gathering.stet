// Collects a list's entries as it's expanded, each with its turnovers joined on.
import ./lines { Field, Word, is_gap, spelled }
import ./notation { Fields }
import ./turnovers { nearest_field }

// An entry that's ready to sort. It has the line that it starts on, and the texts of its fields.
pub data WholeEntry { line: Int, fields: List<Text> }

pub type Gatherer {
  pub readonly entries: List<WholeEntry>,
  first_line: List<Field>,  // The fields of the last entry, which may run on over a page break.
}

pub spec fn Gatherer.lines(self) -> [Int] { @entries.map(entry => entry.line) }

pub fn Gatherer.new() -> Gatherer { Gatherer { entries: [], first_line: [] } }

// The fields are those of an entry's first line, filled in.
pub fn Gatherer.add_entry(edit self, line: Int, fields: [Field], layout: Fields) {
  claim @lines() == (old self).lines() + [line]

  @first_line = if layout is :aligned { fields.flat_map(pieces_of) } else { fields }
  @entries.push(WholeEntry { line, fields: @first_line.map(field => spelled(field.words)) })
}

pub fn Gatherer.add_turnover(edit self, turnover: [Field]) {
  claim @lines() == (old self).lines()

  edit texts = @entries[@entries.size - 1].fields
  for piece in turnover {
    texts[nearest_field(@first_line, piece)].add(" {spelled(piece.words)}")
  }
}

// Aligned fields that stand under one above are read as one if they have a word mark. Once that's
// filled in, any gap that's left parts them again, as it does in the expanded list.
fn pieces_of(field: Field) -> List<Field> {
  claim field.is_blank_mark() or result.flat_map(piece => piece.words) == field.words

  if field.is_blank_mark() { return [] }
  var pieces = List<Field>(), words = List<Word>()
  for word in field.words {
    if words.last() is some(last)
        and is_gap(word.space)
        and not last.is_mark()
        and not word.is_mark() {
      pieces.push(Field { words: replace(edit words, []) })
    }

    words.push(word)
  }

  pieces + [Field { words }]
}
