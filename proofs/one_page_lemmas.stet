// Lemmas for the proof that a list that runs on is expanded as if it were on one page. The entry
// that's carried into each section is the one at the bottom of all the lines before.
import ../specs/expansion { expanded_lines, expanded_sections, has_true_entries, is_expansion_of }
import ../specs/one_page {
  Line, all_lines, bottom_entry, is_expanded_as_one_page, sections_as_one_page, with_roles,
  written_below,
}
import ../specs/page_rules { Section, sections_in }
import ../specs/reading { entry_after, last_entry, lines_of }
import ../src/filling { Entry }
import ../src/notation { Notation }
import ../src/pages { Role }

proof fn lines_run_on(
  top: [Line],
  lines: [[u8]],
  roles: [Role],
  carried: Entry,
  notation: Notation,
) {
  require notation.runs_on, bottom_entry(top, notation) == carried
  require has_true_entries(lines, roles, carried, notation)
  decreases lines.size
  claim last_entry(lines, roles, carried, notation) is some(entry)
    and bottom_entry(top + with_roles(lines, roles), notation) == entry
  claim expanded_lines(lines, roles, carried, notation)
    == written_below(top, with_roles(lines, roles), notation)

  if not lines.is_empty() {
    lines_run_on(top, lines[..lines.size - 1], roles, carried, notation)
  }
}

proof fn sections_run_on(sections: [Section], notation: Notation) {
  require notation.runs_on,
    every i, section in sections {
      carried = entry_after(sections[..i], notation)
      has_true_entries(lines_of(section.text), section.roles, carried, notation)
    }

  decreases sections.size
  claim bottom_entry(all_lines(sections), notation) == entry_after(sections, notation)
  claim expanded_sections(sections, notation) == sections_as_one_page(sections, notation)

  if sections.last() is some(last) {
    earlier = sections[..sections.size - 1]
    sections_run_on(earlier, notation)
    carried = entry_after(earlier, notation)
    lines_run_on(all_lines(earlier), lines_of(last.text), last.roles, carried, notation)
  }
}

pub proof fn expansion_runs_on(text: [u8], list: [u8], notation: Notation) {
  require notation.runs_on, is_expansion_of(text, list, notation)
  claim is_expanded_as_one_page(text, list, notation)

  sections_run_on(sections_in(list, notation), notation)
}
