// Fills in the marks of a whole list.
import ./filling { Entry, fill }
import ./notation { Notation, form_feed }
import ./report { Origin, Report, UnclearMark }

// A list with as many marks filled in as can be. The others are still in text, and unclear names
// them all.
pub data Expansion { text: Text, unclear: List<UnclearMark> }

pub fn expand(list: Str, notation: Notation) -> Expansion {
  var sections = List<Text>(), report = Report(), origin = Origin {}
  for section in list.split_text(form_feed) {
    lines = section.split_text("\n")
    sections.push(expand_section(lines, notation, origin, edit report).join("\n"))
    origin = origin.after(lines)
  }

  Expansion { text: sections.join(form_feed), unclear: report.unclear }
}

// A section is the lines between two form feeds.
fn expand_section(
  lines: [Str],
  notation: Notation,
  origin: Origin,
  edit report: Report,
) -> List<Text> {
  var expanded = List<Text>(), above = Entry {}
  for row, line in lines {
    if notation.starts_page(row) { above = Entry {} }
    if line.is_blank() {
      expanded.push(line)
    } else {
      above = fill(line, above, notation)
      expanded.push(above.text)
      report.add_entry(origin.of_row(row), above.unfilled)
    }
  }

  expanded
}
