// What it means for a marked list to read as a full one. Adding marks and expanding them each make
// their claims in these terms, and proved.stet puts the two together. None of this is ever run.
import ../src/filling { Entry, fill, read_fields }
import ../src/lines { Field, has_mark, parse }
import ../src/notation { Notation }
import ../src/pages { Role }
import ../src/turnovers { joined_on }
import ./page_rules { Section, sections_in }

pub spec fn sections_of(list: [u8]) -> [[u8]] { list.parts('\u{c}') }

pub spec fn lines_of(section: [u8]) -> [[u8]] { section.parts('\n') }

pub spec fn list_reads_as(marked: [u8], full: [u8], notation: Notation) -> Bool {
  sections = sections_in(marked, notation)
  sections.size == sections_of(full).size and every i in 0..sections.size {
    carried = entry_after(sections[..i], notation)
    section_reads_as(sections[i].text, sections_of(full)[i], sections[i].roles, carried, notation)
  }
}

// The entry that these sections end with, which is carried into the next.
pub spec fn entry_after(sections: [Section], notation: Notation) -> Entry {
  decreases sections.size

  last = sections.last() else return Entry {}
  carried = entry_after(sections[..sections.size - 1], notation)
  last_entry(lines_of(last.text), last.roles, carried, notation) else Entry {}
}

// Here and below, roles has one for each line of the section, and carried is the entry before it.
pub spec fn section_reads_as(
  marked: [u8],
  full: [u8],
  roles: [Role],
  carried: Entry,
  notation: Notation,
) -> Bool {
  opaque
  lines_read_as(lines_of(marked), lines_of(full), roles, carried, notation)
}

pub spec fn lines_read_as(
  marked: [[u8]],
  full: [[u8]],
  roles: [Role],
  carried: Entry,
  notation: Notation,
) -> Bool {
  marked.size == full.size and every i in 0..full.size {
    reading(marked[..i], marked[i], roles, carried, notation) == full[i]
  }
}

// What a line expands to after the earlier lines of its section, or none if any mark in it is left.
pub spec fn reading(
  earlier: [[u8]],
  line: [u8],
  roles: [Role],
  carried: Entry,
  notation: Notation,
) -> [u8]? {
  match role_at(roles, earlier.size) {
    :passed_over => line
    :turnover => if has_mark(try fields_of(line, notation)) { none } else { line }
    :first_line => {
      above = try entry_above(earlier, roles, carried, notation)
      entry = try entry_of(line, above, notation)
      if entry.unfilled.is_empty() { entry.text.bytes } else { none }
    }
  }
}

pub spec fn role_at(roles: [Role], row: Int) -> Role { roles.get(row) else :passed_over }

// The entry that a line is read against, after the earlier lines of its section.
pub spec fn entry_above(
  earlier: [[u8]],
  roles: [Role],
  carried: Entry,
  notation: Notation,
) -> Entry? {
  if starts_afresh(earlier.size, notation) {
    Entry {}
  } else {
    last_entry(earlier, roles, carried, notation)
  }
}

pub spec fn starts_page(row: Int, notation: Notation) -> Bool {
  row == 0 or (notation.lines_per_page is some(length) and row % length == 0)
}

// No mark looks past a page break, unless the list runs on.
pub spec fn starts_afresh(row: Int, notation: Notation) -> Bool {
  starts_page(row, notation) and not notation.runs_on
}

// The last entry on the page that these lines end on, or on any so far if the list runs on. Nothing
// in it comes from a line that's passed over.
pub spec fn last_entry(lines: [[u8]], roles: [Role], carried: Entry, notation: Notation) -> Entry? {
  decreases lines.size

  line = lines.last() else return carried
  earlier = lines[..lines.size - 1]
  above = try if starts_afresh(earlier.size, notation) {
    some(Entry {})
  } else {
    last_entry(earlier, roles, carried, notation)
  }

  match role_at(roles, earlier.size) {
    :passed_over => above
    :first_line => entry_of(line, above, notation)
    :turnover => entry_with(line, above, notation)
  }
}

// The entry, once the turnover is joined on.
pub spec fn entry_with(turnover: [u8], entry: Entry, notation: Notation) -> Entry? {
  opaque
  continued(entry, try fields_of(turnover, notation))
}

pub spec fn entry_of(line: [u8], above: Entry, notation: Notation) -> Entry? {
  opaque
  if is_utf8(line) { filled(line, above, notation) } else { none }
}

pub spec fn fields_of(line: [u8], notation: Notation) -> List<Field>? {
  opaque
  if is_utf8(line) { parsed(line, notation) } else { none }
}

pub spec fn fields_read(line: [u8], above: Entry, notation: Notation) -> List<Field>? {
  opaque
  if is_utf8(line) { with_blanks(line, above, notation) } else { none }
}

// To a proof, each of these is none if its call doesn't return.
fn parsed(line: Str, notation: Notation) -> List<Field>? { parse(line, notation) }

fn with_blanks(line: Str, above: Entry, notation: Notation) -> List<Field>? {
  read_fields(line, above, notation)
}

fn filled(line: Str, above: Entry, notation: Notation) -> Entry? { fill(line, above, notation) }

fn continued(entry: Entry, turnover: List<Field>) -> Entry? { joined_on(entry, turnover) }
