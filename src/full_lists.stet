// The terms in which add_marks says what it leaves in full, and what it refuses. None of this is
// ever run.
import ./blanks { is_declared_blank }
import ./lines { has_mark }
import ./notation { Notation }
import ./reading { fields_of, is_blank, lines_of, sections_of }

// Whether the first entry on each page of marked is as it is in full.
pub spec fn pages_open_in_full(marked: [u8], full: [u8], notation: Notation) -> Bool {
  sections_of(marked).size == sections_of(full).size and every i in 0..sections_of(full).size {
    section_opens_in_full(sections_of(marked)[i], sections_of(full)[i], notation)
  }
}

pub spec fn section_opens_in_full(marked: [u8], full: [u8], notation: Notation) -> Bool {
  opaque
  lines_of(marked).size == lines_of(full).size and every row in 0..lines_of(full).size {
    if opens_page(lines_of(full), row, notation) { lines_of(marked)[row] == lines_of(full)[row] }
  }
}

// Whether only blank lines come between the top of a page and this row.
pub spec fn opens_page(lines: [[u8]], row: Int, notation: Notation) -> Bool {
  decreases row

  if row <= 0 or row > lines.size { return row == 0 }
  if notation.lines_per_page is some(length) and row % length == 0 { return true }
  is_blank(lines[row - 1]) and opens_page(lines, row - 1, notation)
}

// Whether an entry of the section has a word that's one of the declared marks.
pub spec fn has_marked_entry(section: [u8], notation: Notation) -> Bool {
  opaque
  any line in lines_of(section) { is_marked_entry(line, notation) }
}

pub spec fn is_marked_entry(line: [u8], notation: Notation) -> Bool {
  not is_blank(line) and fields_of(line, notation) is some(fields) and has_mark(fields)
}

// Whether a line of the section may have a blank that's declared to repeat. Among aligned fields
// any line may, since a blank is only found by the entry above.
pub spec fn has_declared_blank(section: [u8], notation: Notation) -> Bool {
  opaque
  any line in lines_of(section) { line_has_declared_blank(line, notation) }
}

pub spec fn line_has_declared_blank(line: [u8], notation: Notation) -> Bool {
  if notation.fields is :aligned { return notation.blanks is not :stay_blank }
  fields_of(line, notation) is some(fields)
    and any i in 0..fields.size { is_declared_blank(fields, i, notation.blanks) }
}
