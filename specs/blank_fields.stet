// What it means for a separated list's blank fields to stay blank, in terms of the text that a user
// would split. None of this is ever run.
import ../src/blanks { is_declared_blank }
import ../src/notation { Notation }
import ./fidelity { is_repadded }
import ./reading { fields_of, lines_of, sections_of }

// The separator, if it's one byte that padding can't be mistaken for.
pub spec fn plain_separator(notation: Notation) -> u8? {
  :separated_by(separator) = notation.fields else return none
  if separator.size == 1 and not " \n\u{c}".bytes.has(separator[0]) { separator[0] } else { none }
}

// Both have the same lines and fields, and each blank that isn't declared to repeat is still blank.
pub spec fn keeps_blanks(text: [u8], list: [u8], separator: u8, notation: Notation) -> Bool {
  sections_of(text).size == sections_of(list).size and every i in 0..sections_of(list).size {
    lines_keep_blanks(
      lines_of(sections_of(text)[i]),
      lines_of(sections_of(list)[i]),
      separator,
      notation,
    )
  }
}

pub spec fn lines_keep_blanks(
  written: [[u8]],
  given: [[u8]],
  separator: u8,
  notation: Notation,
) -> Bool {
  written.size == given.size and every row in 0..given.size {
    line_keeps_blanks(written[row], given[row], separator, notation)
  }
}

pub spec fn line_keeps_blanks(
  written: [u8],
  given: [u8],
  separator: u8,
  notation: Notation,
) -> Bool {
  opaque
  written.parts(separator).size == given.parts(separator).size
    and every i, field in given.parts(separator) {
      not is_white(field)
        or is_repadded(field, written.parts(separator)[i])
        or (fields_of(given, notation) is some(fields)
          and is_declared_blank(fields, i, notation.blanks))
    }
}

pub spec fn is_white(text: [u8]) -> Bool {
  every byte in text { byte == ' ' or byte == '\t' or byte == '\r' }
}
