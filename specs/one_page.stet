// What a list would expand to if all of its entries were on one page. None of this is ever run, and
// it doesn't look at where a page starts.
import ../src/filling { Entry }
import ../src/notation { Notation }
import ../src/pages { Role }
import ./page_rules { Section, sections_in }
import ./reading { entry_of, entry_with, lines_of, role_at }

pub data Line { text: List<u8>, role: Role }

// The text has the list's line feeds and form feeds, and each line is as it would be on one page.
pub spec fn is_expanded_as_one_page(text: [u8], list: [u8], notation: Notation) -> Bool {
  text == sections_as_one_page(sections_in(list, notation), notation).join("\u{c}")
}

pub spec fn sections_as_one_page(sections: [Section], notation: Notation) -> [[u8]] {
  decreases sections.size

  last = sections.last() else return []
  earlier = sections[..sections.size - 1]
  lines = with_roles(lines_of(last.text), last.roles)
  sections_as_one_page(earlier, notation)
    + [written_below(all_lines(earlier), lines, notation).join("\n")]
}

pub spec fn all_lines(sections: [Section]) -> [Line] {
  sections.flat_map(section => with_roles(lines_of(section.text), section.roles))
}

pub spec fn with_roles(lines: [[u8]], roles: [Role]) -> [Line] {
  decreases lines.size

  last = lines.last() else return []
  earlier = lines[..lines.size - 1]
  with_roles(earlier, roles) + [Line { text: last, role: role_at(roles, earlier.size) }]
}

// What's written for these lines, if they follow those at the top of the same page.
pub spec fn written_below(top: [Line], lines: [Line], notation: Notation) -> [[u8]] {
  decreases lines.size

  last = lines.last() else return []
  text = if last.role is :first_line and bottom_entry(top + lines, notation) is some(entry) {
    entry.text.bytes
  } else {
    last.text[..]
  }

  written_below(top, lines[..lines.size - 1], notation) + [text]
}

// The last entry of a page with these lines, filled in from the one before and with its turnovers.
pub spec fn bottom_entry(lines: [Line], notation: Notation) -> Entry? {
  decreases lines.size

  last = lines.last() else return Entry {}
  above = try bottom_entry(lines[..lines.size - 1], notation)
  match last.role {
    :passed_over => above
    :first_line => entry_of(last.text, above, notation)
    :turnover => entry_with(last.text, above, notation)
  }
}
