// The terms in which add_marks says what it leaves in full. None of this is ever run.
import ./notation { Notation }
import ./reading { is_blank, lines_of, sections_of }

// Whether the first entry on each page of marked is as it is in full.
pub spec fn pages_open_in_full(marked: [u8], full: [u8], notation: Notation) -> Bool {
  sections_of(marked).size == sections_of(full).size and every i in 0..sections_of(full).size {
    section_opens_in_full(sections_of(marked)[i], sections_of(full)[i], notation)
  }
}

pub spec fn section_opens_in_full(marked: [u8], full: [u8], notation: Notation) -> Bool {
  opaque
  lines_of(marked).size == lines_of(full).size and every row in 0..lines_of(full).size {
    if opens_page(lines_of(full), row, notation) { lines_of(marked)[row] == lines_of(full)[row] }
  }
}

// Whether only blank lines come between the top of a page and this row.
pub spec fn opens_page(lines: [[u8]], row: Int, notation: Notation) -> Bool {
  decreases row

  if row <= 0 or row > lines.size { return row == 0 }
  if notation.lines_per_page is some(length) and row % length == 0 { return true }
  is_blank(lines[row - 1]) and opens_page(lines, row - 1, notation)
}
