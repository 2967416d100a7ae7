// The terms in which add_marks says what it leaves in full, and what it refuses. None of this is
// ever run.
import ../src/blanks { is_declared_blank }
import ../src/lines { has_mark }
import ../src/notation { Notation }
import ../src/pages { Role }
import ./page_rules { Section, sections_in }
import ./reading { fields_of, lines_of, role_at, sections_of }

// Whether marked differs from full only in entries' first lines, and not in the first on any page.
pub spec fn pages_open_in_full(marked: [u8], full: [u8], notation: Notation) -> Bool {
  sections_of(marked).size == sections_of(full).size
    and every i, section in sections_in(full, notation) {
      section_opens_in_full(sections_of(marked)[i], section, notation)
    }
}

pub spec fn section_opens_in_full(marked: [u8], full: Section, notation: Notation) -> Bool {
  opaque
  lines_of(marked).size == lines_of(full.text).size and every row, line in lines_of(full.text) {
    if stays_in_full(full.roles, row, notation) { lines_of(marked)[row] == line }
  }
}

pub spec fn stays_in_full(roles: [Role], row: Int, notation: Notation) -> Bool {
  role_at(roles, row) is not :first_line or opens_page(roles, row, notation)
}

// Whether no entry starts between the top of a page and this row.
pub spec fn opens_page(roles: [Role], row: Int, notation: Notation) -> Bool {
  decreases row

  if row <= 0 { return row == 0 }
  if notation.lines_per_page is some(length) and row % length == 0 { return true }
  role_at(roles, row - 1) is not :first_line and opens_page(roles, row - 1, notation)
}

// Whether an entry of the section has a word that's one of the declared marks, on any of its lines.
pub spec fn has_marked_entry(section: Section, notation: Notation) -> Bool {
  opaque
  any row, line in lines_of(section.text) {
    is_marked_entry(line, role_at(section.roles, row), notation)
  }
}

pub spec fn is_marked_entry(line: [u8], role: Role, notation: Notation) -> Bool {
  role is not :passed_over and fields_of(line, notation) is some(fields) and has_mark(fields)
}

// Whether an entry of the section may have a blank that's declared to repeat. Among aligned fields
// any may, since a blank is only found by the entry above.
pub spec fn has_declared_blank(section: Section, notation: Notation) -> Bool {
  opaque
  any row, line in lines_of(section.text) {
    role_at(section.roles, row) is :first_line and line_has_declared_blank(line, notation)
  }
}

pub spec fn line_has_declared_blank(line: [u8], notation: Notation) -> Bool {
  if notation.fields is :aligned { return notation.blanks is not :stay_blank }
  fields_of(line, notation) is some(fields)
    and any i in 0..fields.size { is_declared_blank(fields, i, notation.blanks) }
}
