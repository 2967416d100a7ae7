// Adds marks to a full list, using only those that read back as what they replaced.
import ./drafting { WordMarks, draft }
import ./filling { Entry, fill, read_fields }
import ./lines { first_mark }
import ./notation { Notation, form_feed }
import ./report { Occurrence, Origin }

// The list already has text that would be read as a mark, or a blank that would be filled in, so
// expanding couldn't restore it.
pub data NotInFull { mark: Occurrence }

pub NotInFull is Shown {
  fn text(self) -> Text {
    what = if @mark.text.is_empty() { "a blank field" } else { "'{@mark.text}'" }
    "{@mark.place()}: {what} would be read as a repeat of the entry above"
  }
}

pub fn add_marks(list: Str, notation: Notation) -> Text fails NotInFull {
  var sections = List<Text>(), origin = Origin {}
  for section in list.split_text(form_feed) {
    lines = section.split_text("\n")
    sections.push(mark_section(lines, notation, origin).join("\n"))
    origin = origin.after(lines)
  }

  sections.join(form_feed)
}

// A section is the lines between two form feeds.
fn mark_section(lines: [Str], notation: Notation, origin: Origin) -> List<Text> fails NotInFull {
  var marked = List<Text>(), above = Entry {}
  for row, line in lines {
    if notation.starts_page(row) { above = Entry {} }
    if line.is_blank() {
      marked.push(line)
    } else {
      (text, entry) = mark_line(line, above, notation, origin.of_row(row))
      marked.push(text)
      above = entry
    }
  }

  marked
}

// Returns the line to write, and the entry that a reader makes of it.
fn mark_line(line: Str, above: Entry, notation: Notation, origin: Origin) -> (Text, Entry)
    fails NotInFull {
  fields = read_fields(line, above, notation)
  if first_mark(fields) is some(mark) {
    fail NotInFull { mark: origin.locate(mark.text, mark.line_column) }
  }

  if not above.is_top_of_page() {
    for word_marks in WordMarks.all {
      text = draft(fields, above.fields, notation, word_marks)
      entry = fill(text, above, notation)
      if entry.text == line and entry.unfilled.is_empty() and is_one_entry(text) {
        return (text, entry)
      }
    }
  }

  (line, fill(line, above, notation))
}

fn is_one_entry(text: Str) -> Bool {
  not text.is_blank() and not text.contains("\n") and not text.contains(form_feed)
}
