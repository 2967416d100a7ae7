// Lemmas for the proof that expanding undoes adding marks.
import ../specs/reading { lines_read_as, reading }
import ../src/filling { Entry }
import ../src/notation { Notation }
import ../src/pages { Role }

// Splitting at a text of one ASCII character is splitting at that byte.
pub proof fn splits_at_byte(text: [u8], separator: [u8]) {
  require separator.size == 1, separator[0] < 128, is_utf8(text)
  decreases text.size
  claim text.text_parts(separator) == text.parts(separator[0])

  end = text.find_or_end(separator[0])
  if end < text.size { splits_at_byte(text[end + 1..], separator) }
}

// A line that's added at the end doesn't change how the earlier ones read.
pub proof fn one_more_line(
  marked: [[u8]],
  full: [[u8]],
  line: [u8],
  restored: [u8],
  roles: [Role],
  carried: Entry,
  notation: Notation,
) {
  require lines_read_as(marked, full, roles, carried, notation),
    reading(marked, line, roles, carried, notation) == restored
  claim lines_read_as(marked + [line], full + [restored], roles, carried, notation)
}
