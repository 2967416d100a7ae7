// What it means for a text to be the expansion of a list. None of this is ever run.
import ./blanks { marks_declared_blanks }
import ./fidelity { are_listed, fills_line, marks_in }
import ./filling { Entry }
import ./lines { has_marks_found, is_split_at_separator, line_bytes }
import ./notation { Notation }
import ./reading {
  entry_above, entry_of, fields_of, fields_read, is_blank, last_entry, lines_of, sections_of,
}

// The text is the list with each entry replaced by one that's true to it.
pub spec fn is_expansion_of(text: [u8], list: [u8], notation: Notation) -> Bool {
  text == sections_of(list).map(section => expanded_section(section, notation)).join("\u{c}")
    and every section in sections_of(list) { has_true_entries(lines_of(section), notation) }
}

pub spec fn expanded_section(section: [u8], notation: Notation) -> [u8] {
  opaque
  expanded_lines(lines_of(section), notation).join("\n")
}

pub spec fn expanded_lines(lines: [[u8]], notation: Notation) -> [[u8]] {
  decreases lines.size
  claim result.size == lines.size

  last = lines.last() else return []
  text = if not is_blank(last) and last_entry(lines, notation) is some(entry) {
    entry.text.bytes
  } else {
    last
  }

  expanded_lines(lines[..lines.size - 1], notation) + [text]
}

pub spec fn has_true_entries(lines: [[u8]], notation: Notation) -> Bool {
  opaque

  decreases lines.size

  last = lines.last() else return true
  earlier = lines[..lines.size - 1]
  has_true_entries(earlier, notation)
    and (is_blank(last)
      or (entry_above(earlier, notation) is some(above)
        and entry_of(last, above, notation) is some(entry)
        and is_true_to(entry, last, above, notation)))
}

// The entry is the line with marks filled in from the entry above, and it lists those that aren't.
pub spec fn is_true_to(entry: Entry, line: [u8], above: Entry, notation: Notation) -> Bool {
  opaque
  parsed = fields_of(line, notation) else return false
  given = fields_read(line, above, notation) else return false

  // Which blanks repeat among aligned fields is only tested.
  has_right_blanks = (notation.blanks is not :stay_blank or given == parsed)
    and (notation.fields is :aligned or marks_declared_blanks(parsed, given, notation.blanks))

  line_bytes(parsed, notation.fields) == line
    and parsed.all(field => has_marks_found(field.words, notation.marks))
    and is_split_at_separator(parsed, line, notation)
    and has_right_blanks
    and fills_line(given, entry.fields, above.fields, notation)
    and are_listed(marks_in(entry.fields), entry.unfilled)
    and line_bytes(entry.fields, notation.fields) == entry.text
    and has_as_many_fields(entry.text, line, notation)
}

// This holds for any separator, even one that words and padding could spell.
pub spec fn has_as_many_fields(text: [u8], line: [u8], notation: Notation) -> Bool {
  opaque
  :separated_by(separator) = notation.fields else return true
  text.text_parts(separator).size == line.text_parts(separator).size
}
