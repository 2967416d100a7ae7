// Collects a list's entries as it's expanded, each with its turnovers joined on.
import ./lines { Field, spelled }
import ./notation { Fields }
import ./turnovers { nearest_field }

// An entry that's ready to sort. It has the line that it starts on, and the texts of its fields.
pub data WholeEntry { line: Int, fields: List<Text> }

pub type Gatherer {
  pub readonly entries: List<WholeEntry>,
  first_line: List<Field>,  // The fields of the last entry, which may run on over a page break.
}

pub fn Gatherer.new() -> Gatherer { Gatherer { entries: [], first_line: [] } }

// The fields are those of an entry's first line, filled in.
pub fn Gatherer.add_entry(edit self, line: Int, fields: [Field], layout: Fields) {
  @first_line = fields.filter(field => layout is not :aligned or not field.is_blank_mark())
  @entries.push(WholeEntry { line, fields: @first_line.map(field => spelled(field.words)) })
}

pub fn Gatherer.add_turnover(edit self, turnover: [Field]) {
  edit texts = @entries[@entries.size - 1].fields
  for piece in turnover {
    texts[nearest_field(@first_line, piece)].add(" {spelled(piece.words)}")
  }
}
