// Adds marks to a full list, using only those that read back as what they replaced.
import ../proofs/lemmas { one_more_line, splits_at_byte }
import ../specs/full_lists {
  has_declared_blank, has_marked_entry, is_marked_entry, line_has_declared_blank, opens_page,
  pages_open_in_full, section_opens_in_full, stays_in_full,
}
import ../specs/page_rules { Section, line_shape, sections_in, shapes_in, shapes_of }
import ../specs/reading {
  entry_after, entry_of, fields_of, last_entry, lines_of, role_at, lines_read_as, list_reads_as,
  section_reads_as, sections_of,
}
import ./drafting { WordMarks, draft }
import ./filling { Entry, fill, read_fields }
import ./lines { Field, first_mark, has_mark, parse }
import ./notation { Notation, form_feed }
import ./pages { Role, find_roles, shape_of }
import ./report { Occurrence, Origin }
import ./turnovers { joined_on }

// The list already has text that would be read as a mark, or a blank that would be filled in, so
// expanding couldn't restore it.
pub data NotInFull { mark: Occurrence }

pub NotInFull is Shown {
  fn text(self) -> Text {
    what = if @mark.text.is_empty() { "a blank field" } else { "'{@mark.text}'" }
    "{@mark.place()}: {what} would be read as a repeat of the entry above"
  }
}

pub fn add_marks(list: Str, notation: Notation) -> Text fails NotInFull {
  claim if succeeds { list_reads_as(result, list, notation) }
  claim if succeeds { pages_open_in_full(result, list, notation) }
  claim if succeeds {
    every section in sections_in(list, notation) { not has_marked_entry(section, notation) }
  }

  claim if fails {
    any section in sections_in(list, notation) {
      has_marked_entry(section, notation) or has_declared_blank(section, notation)
    }
  }

  proof splits_at_byte(list, form_feed)
  roles = find_roles(list, notation)
  spec given = sections_in(list, notation)
  spec var written: [Section] = []
  full = list.split_text(form_feed)
  var sections = List<Text>(), origin = Origin {}, above = Entry {}
  for at, section in full {
    invariant sections.size == at and written.size == at and above == entry_after(written, notation)
    invariant every i in 0..at {
      carried = entry_after(written[..i], notation)
      written[i] == Section { text: sections[i], roles: proof_only(roles[i]) }
        and section_reads_as(sections[i], given[i].text, roles[i], carried, notation)
        and shapes_in(sections[i], notation) == shapes_in(given[i].text, notation)
        and section_opens_in_full(sections[i], given[i], notation)
        and not has_marked_entry(given[i], notation)
    }

    invariant every done in sections { not done.has('\u{c}') }

    later = Later { sections: full[at + 1..], roles: roles[at + 1..] }
    sections.push(mark_section(section, roles[at], later, notation, edit origin, edit above))
    spec written = written + [Section { text: sections[at], roles: proof_only(roles[at]) }]
  }

  marked = sections.join(form_feed)

  // Each line keeps its shape, and so a reader gives it the same role.
  prove sections_of(marked) == sections
  prove shapes_of(marked, notation) == shapes_of(list, notation)
  prove sections_in(marked, notation) == written
  marked
}

// A section is the text between two form feeds. This moves origin from its start to its end, and
// leaves in above the entry that the next section may run on from.
fn mark_section(
  section: Str,
  roles: [Role],
  later: Later,
  notation: Notation,
  edit origin: Origin,
  edit above: Entry,
) -> Text fails NotInFull {
  proved require not section.has('\u{c}')
  spec given = Section { text: section, roles: proof_only(roles) }
  spec carried = old above

  claim if succeeds {
    last_entry(lines_of(result), roles, carried, notation) == above
  }

  claim if succeeds { shapes_in(result, notation) == shapes_in(section, notation) }
  claim if succeeds {
    section_reads_as(result, section, roles, carried, notation) and not result.has('\u{c}')
  }

  claim if succeeds { section_opens_in_full(result, given, notation) }
  claim if succeeds { not has_marked_entry(given, notation) }
  claim if fails {
    has_marked_entry(given, notation) or has_declared_blank(given, notation)
  }

  proof splits_at_byte(section, "\n")
  lines = section.split_text("\n")
  marked = mark_lines(lines, roles, later, notation, origin, edit above)
  origin = origin.after(lines)
  marked.join("\n")
}

fn mark_lines(
  lines: [Str],
  roles: [Role],
  later: Later,
  notation: Notation,
  origin: Origin,
  edit above: Entry,
) -> List<Text> fails NotInFull {
  proved require every line in lines { is_unbroken(line) }
  spec carried = old above

  claim if succeeds { last_entry(result, roles, carried, notation) == above }
  claim if succeeds {
    lines_read_as(result, lines, roles, carried, notation) and every i, line in result {
      is_unbroken(line) and line_shape(line, notation) == line_shape(lines[i], notation)
    }
  }

  // The first entry on each page is written in full, and so is any line that starts no entry.
  claim if succeeds {
    every i in 0..lines.size {
      if stays_in_full(roles, i, notation) { result[i] == lines[i] }
    }
  }

  claim if succeeds {
    every i, line in lines { not is_marked_entry(line, role_at(roles, i), notation) }
  }

  claim if fails {
    any i, line in lines {
      is_marked_entry(line, role_at(roles, i), notation)
        or (role_at(roles, i) is :first_line and line_has_declared_blank(line, notation))
    }
  }

  var marked = List<Text>(), page_has_entry = false
  for row, line in lines {
    invariant marked.size == row

    // A reader of what's been written has the same entry above, and has restored each line so far.
    invariant last_entry(marked, roles, carried, notation) == above
      and lines_read_as(marked, lines[..row], roles, carried, notation)
    invariant if opens_page(roles, row, notation) {
      notation.starts_page(row) or not page_has_entry
    }

    if notation.starts_page(row) { page_has_entry = false }
    if notation.starts_afresh(row) { above = Entry {} }
    text: Text = match roles[row] {
      :passed_over => line
      :first_line => {
        below = Below { lines: lines[row + 1..], roles: roles[row + 1..], later }
        is_first_on_page = not page_has_entry
        page_has_entry = true
        mark_line(line, is_first_on_page, edit above, below, notation, origin.of_row(row, line))
      }
      :turnover => {
        turnover = parse(line, notation)
        refuse_marks(turnover, origin.of_row(row, line))
        above = joined_on(above, turnover)
        line
      }
    }

    // Adding this line doesn't change how the earlier ones read.
    proof one_more_line(marked, lines[..row], text, line, roles, carried, notation)
    spec earlier = marked
    marked.push(text)
    prove marked[..row] == earlier
  }

  marked
}

// The sections after this one.
type Later { sections: [Str], roles: [List<Role>] }

// The rest of a section, and of the list.
type Below { lines: [Str], roles: [Role], later: Later }

// The first line of the next entry. It's only sought past a form feed if the list runs on.
fn Below.next_entry(self, notation: Notation) -> Str? {
  if @roles.find(:first_line) is some(row) { return @lines[row] }
  if not notation.runs_on { return none }
  for at, roles in @later.roles {
    if roles.find(:first_line) is some(row) { return @later.sections[at].split_text("\n")[row] }
  }

  none
}

// Returns the line to write, and replaces above with the entry that a reader makes of it.
fn mark_line(
  line: Str,
  is_first_on_page: Bool,
  edit above: Entry,
  below: Below,
  notation: Notation,
  origin: Origin,
) -> Text fails NotInFull {
  // A line is refused only if it already has a mark.
  claim fails == (first_mark(read_fields(line, old above, notation)) is not none)
  claim fields_of(line, notation) is some(fields)
    and if has_mark(fields) { fails } else { succeeds or line_has_declared_blank(line, notation) }
  claim if succeeds {
    entry_of(result, old above, notation) == above
      and above.text == line
      and above.unfilled.is_empty()
  }

  claim if succeeds and result != line {
    is_unbroken(result)
      and line_shape(result, notation) == line_shape(line, notation)
      and not is_first_on_page
  }

  fields = read_fields(line, above, notation)
  refuse_marks(fields, origin)
  if not is_first_on_page {
    for word_marks in WordMarks.all {
      text = draft(fields, above.fields, notation, word_marks)
      entry = fill(text, above, notation)
      reads_back =
        entry.text == line and entry.unfilled.is_empty() and keeps_role(text, line, notation)
      if reads_back
          and not leaves_blank_below(entry, fields, below, notation)
          and not misleads_turnover(entry, fields, below, notation) {
        above = entry
        return text
      }
    }
  }

  above = fill(line, above, notation)
  line
}

fn refuse_marks(fields: [Field], origin: Origin) fails NotInFull {
  if first_mark(fields) is some(mark) {
    fail NotInFull { mark: origin.locate(mark.text, mark.as_read.line_column) }
  }
}

// Marks can make an aligned field narrower than it is in full. The next entry may then seem to have
// a blank beneath it, and would be refused.
fn leaves_blank_below(marked: Entry, full: [Field], below: Below, notation: Notation) -> Bool {
  if notation.fields is not :aligned or notation.blanks is :stay_blank { return false }
  if marked.fields.map(field => field.span()) == full.map(field => field.span()) { return false }
  next = below.next_entry(notation) else return false
  first_mark(read_fields(next, marked, notation)) is not none
}

// Marks can move an aligned field to an earlier tab stop, and a turnover might then be joined to
// another. An entry that ends its section may have one in the next.
fn misleads_turnover(marked: Entry, full: [Field], below: Below, notation: Notation) -> Bool {
  notation.turnover_indent is not none
    and notation.fields is :aligned
    and below.roles.first_where(role => role is not :passed_over) != :first_line
    and marked.fields.map(field => field.given_start()) != full.map(field => field.given_start())
}

// With its marks, a line might be blank, ruled or a heading.
fn keeps_role(text: Str, line: Str, notation: Notation) -> Bool {
  shape_of(text, notation) == shape_of(line, notation) and is_unbroken(text)
}

fn is_unbroken(text: Str) -> Bool { not text.has('\n') and not text.has('\u{c}') }
