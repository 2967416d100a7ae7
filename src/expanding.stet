// Fills in the marks of a whole list.
import ../proofs/lemmas { splits_at_byte }
import ../specs/dependence { first_lines, is_report_of, leftovers_in, leftovers_of, line_after }
import ../specs/expansion {
  expanded_lines, expanded_section, expanded_sections, has_true_entries, is_expansion_of,
}
import ../specs/page_rules { Section, sections_in }
import ../specs/reading {
  entry_after, last_entry, lines_of, list_reads_as, reading, section_reads_as, sections_of,
}
import ./filling { Entry, fill }
import ./gathering { Gatherer }
import ./lines { parse }
import ./notation { Notation, form_feed }
import ./pages { Role, find_roles }
import ./report { Origin, Report, UnclearMark }
import ./turnovers { joined_on, marks_left }

// A list with as many marks filled in as can be. The others are still in text, and unclear names
// them all.
pub data Expansion { text: Text, unclear: List<UnclearMark> }

// Whether the gatherer, if there is one, has an entry for each first line that's been read.
spec fn is_in_step(gatherer: Gatherer?, report: Report) -> Bool {
  if gatherer is some(whole) { whole.lines() == first_lines(report.entries) } else { true }
}

// Each entry is also given to the gatherer, if there is one.
pub fn expand(list: Str, notation: Notation, edit gatherer: Gatherer?) -> Expansion {
  proved require if gatherer is some(whole) { whole.entries.is_empty() }
  claim if gatherer is some(whole) {
    whole.lines() == first_lines(leftovers_of(sections_in(list, notation), notation))
  }

  claim every full: Text {
    if list_reads_as(list, full, notation) { result.text == full and result.unclear.is_empty() }
  }

  claim is_expansion_of(result.text, list, notation)
  claim is_report_of(result.unclear, leftovers_of(sections_in(list, notation), notation))

  proof splits_at_byte(list, form_feed)
  roles = find_roles(list, notation)
  spec given = sections_in(list, notation)
  var sections = List<Text>(), report = Report(), origin = Origin {}, above = Entry {}
  for at, section in list.split_text(form_feed) {
    invariant every full: Text {
      if list_reads_as(list, full, notation) {
        sections == sections_of(full)[..at] and report.unclear.is_empty()
      }
    }

    invariant sections == expanded_sections(given[..at], notation)
    invariant above == entry_after(given[..at], notation)
    invariant origin.line == line_after(given[..at])
    invariant report.entries == leftovers_of(given[..at], notation)

    sections.push(
      expand_section(
        section,
        roles[at],
        notation,
        edit origin,
        edit above,
        edit report,
        edit gatherer,
      )
    )
  }

  prove every full: Text { sections_of(full).join(form_feed) == full }

  Expansion { text: sections.join(form_feed), unclear: report.unclear }
}

// A section is the text between two form feeds. This moves origin from its start to its end, and
// leaves in above the entry that the next section may run on from.
fn expand_section(
  section: Str,
  roles: [Role],
  notation: Notation,
  edit origin: Origin,
  edit above: Entry,
  edit report: Report,
  edit gatherer: Gatherer?,
) -> Text {
  proved require is_in_step(gatherer, report)
  spec carried = old above

  claim last_entry(lines_of(section), roles, carried, notation) == above
  claim is_in_step(gatherer, report)
  claim every full: List<u8> {
    if section_reads_as(section, full, roles, carried, notation) {
      result == full and report.unclear == old report.unclear
    }
  }

  claim result
      == expanded_section(Section { text: section, roles: proof_only(roles) }, carried, notation)
    and has_true_entries(lines_of(section), roles, carried, notation)
  claim origin.line == old origin.line + lines_of(section).size - 1
  claim report.entries
    == old report.entries
      + leftovers_in(lines_of(section), roles, carried, old origin.line, notation)

  proof splits_at_byte(section, "\n")
  lines = section.split_text("\n")
  var expanded = List<Text>()
  for row, line in lines {
    invariant expanded == expanded_lines(lines[..row], roles, carried, notation)
      and has_true_entries(lines[..row], roles, carried, notation)
    invariant last_entry(lines[..row], roles, carried, notation) == above
    invariant every i in 0..row {
      if reading(lines[..i], lines[i], roles, carried, notation) is some(text) {
        expanded[i] == text
      }
    }

    invariant if every i in 0..row {
      reading(lines[..i], lines[i], roles, carried, notation) is not none
    } {
      report.unclear == old report.unclear
    }

    invariant report.entries
      == old report.entries + leftovers_in(lines[..row], roles, carried, origin.line, notation)
    invariant is_in_step(gatherer, report)

    if notation.starts_afresh(row) { above = Entry {} }
    match roles[row] {
      :passed_over => expanded.push(line)
      :first_line => {
        above = fill(line, above, notation)
        expanded.push(above.text)
        report.add_line(origin.of_row(row, line), above.unfilled, is_turnover: false)
        if edit gatherer is some(whole) {
          whole.add_entry(origin.line + row, above.fields, notation.fields)
        }
      }
      :turnover => {
        turnover = parse(line, notation)
        above = joined_on(above, turnover)
        expanded.push(line)
        report.add_line(origin.of_row(row, line), marks_left(turnover), is_turnover: true)
        if edit gatherer is some(whole) { whole.add_turnover(turnover) }
      }
    }
  }

  origin = origin.after(lines)
  prove every full: List<u8> {
    if section_reads_as(section, full, roles, carried, notation) { expanded.join("\n") == full }
  } by {
    prove expanded == lines_of(full)
    parts_rejoin(full, expanded, "\n")
  }

  expanded.join("\n")
}
