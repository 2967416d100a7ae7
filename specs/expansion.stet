// What it means for a text to be the expansion of a list. None of this is ever run.
import ../src/blanks { marks_declared_blanks }
import ../src/filling { Entry }
import ../src/lines { has_marks_found, is_split_at_separator, line_bytes }
import ../src/notation { Notation }
import ../src/pages { Role }
import ./fidelity { are_listed, fills_line, marks_in }
import ./joining { is_joined }
import ./page_rules { Section, sections_in }
import ./reading {
  entry_above, entry_after, entry_of, entry_with, fields_of, fields_read, last_entry, lines_of,
  role_at,
}

// The text is the list with each entry's first line replaced by one that's true to it.
pub spec fn is_expansion_of(text: [u8], list: [u8], notation: Notation) -> Bool {
  sections = sections_in(list, notation)
  text == expanded_sections(sections, notation).join("\u{c}") and every i, section in sections {
    carried = entry_after(sections[..i], notation)
    has_true_entries(lines_of(section.text), section.roles, carried, notation)
  }
}

pub spec fn expanded_sections(sections: [Section], notation: Notation) -> [[u8]] {
  decreases sections.size
  claim result.size == sections.size and every i, section in sections {
    result[i] == expanded_section(section, entry_after(sections[..i], notation), notation)
  }

  last = sections.last() else return []
  earlier = sections[..sections.size - 1]
  expanded_sections(earlier, notation)
    + [expanded_section(last, entry_after(earlier, notation), notation)]
}

pub spec fn expanded_section(section: Section, carried: Entry, notation: Notation) -> [u8] {
  opaque
  expanded_lines(lines_of(section.text), section.roles, carried, notation).join("\n")
}

pub spec fn expanded_lines(
  lines: [[u8]],
  roles: [Role],
  carried: Entry,
  notation: Notation,
) -> [[u8]] {
  decreases lines.size
  claim result.size == lines.size

  // Turnovers, and lines that are passed over, are never changed.
  claim every row, line in lines { role_at(roles, row) is :first_line or result[row] == line }

  last = lines.last() else return []
  is_first_line = role_at(roles, lines.size - 1) is :first_line
  text = if is_first_line and last_entry(lines, roles, carried, notation) is some(entry) {
    entry.text.bytes
  } else {
    last
  }

  expanded_lines(lines[..lines.size - 1], roles, carried, notation) + [text]
}

pub spec fn has_true_entries(
  lines: [[u8]],
  roles: [Role],
  carried: Entry,
  notation: Notation,
) -> Bool {
  opaque

  decreases lines.size

  last = lines.last() else return true
  earlier = lines[..lines.size - 1]
  has_true_entries(earlier, roles, carried, notation) and match role_at(roles, earlier.size) {
    :passed_over => true
    :first_line => entry_above(earlier, roles, carried, notation) is some(above)
      and entry_of(last, above, notation) is some(entry)
      and is_true_to(entry, last, above, notation)
    :turnover => entry_above(earlier, roles, carried, notation) is some(above)
      and entry_with(last, above, notation) is some(entry)
      and is_continued_by(entry, last, above, notation)
  }
}

// The entry is the one above with just the turnover's words added, if that's within a mark's reach.
pub spec fn is_continued_by(entry: Entry, line: [u8], above: Entry, notation: Notation) -> Bool {
  opaque
  turnover = fields_of(line, notation) else return false
  line_bytes(turnover, notation.fields) == line
    and turnover.all(field => has_marks_found(field.words, notation.marks))
    and is_joined(entry.fields, above.fields, turnover)
}

// The entry is the line with marks filled in from the entry above, and it lists those that aren't.
pub spec fn is_true_to(entry: Entry, line: [u8], above: Entry, notation: Notation) -> Bool {
  opaque
  parsed = fields_of(line, notation) else return false
  given = fields_read(line, above, notation) else return false

  // Which blanks repeat among aligned fields is only tested.
  has_right_blanks = (notation.blanks is not :stay_blank or given == parsed)
    and (notation.fields is :aligned or marks_declared_blanks(parsed, given, notation.blanks))

  line_bytes(parsed, notation.fields) == line
    and parsed.all(field => has_marks_found(field.words, notation.marks))
    and is_split_at_separator(parsed, line, notation)
    and has_right_blanks
    and fills_line(given, entry.fields, above.fields, notation)
    and are_listed(marks_in(entry.fields), entry.unfilled)
    and line_bytes(entry.fields, notation.fields) == entry.text
    and has_as_many_fields(entry.text, line, notation)
}

// This holds for any separator, even one that words and padding could spell.
pub spec fn has_as_many_fields(text: [u8], line: [u8], notation: Notation) -> Bool {
  opaque
  :separated_by(separator) = notation.fields else return true
  text.text_parts(separator).size == line.text_parts(separator).size
}
