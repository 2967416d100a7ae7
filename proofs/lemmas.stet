// Lemmas for the proof that expanding undoes adding marks.
import ../src/notation { Notation }
import ../src/reading { lines_read_as, reading }

// Splitting at a text of one ASCII character is splitting at that byte.
pub proof fn splits_at_byte(text: [u8], separator: [u8]) {
  require separator.size == 1, separator[0] < 128, is_utf8(text)
  decreases text.size
  claim text.text_parts(separator) == text.parts(separator[0])

  end = text.find_or_end(separator[0])
  if end < text.size { splits_at_byte(text[end + 1..], separator) }
}

// No part has the separator, or any byte that the whole text lacks.
pub proof fn parts_lack(text: [u8], separator: u8, byte: u8) {
  require byte == separator or not text.has(byte)
  decreases text.size
  claim every part in text.parts(separator) { not part.has(byte) }

  end = text.find_or_end(separator)
  if end < text.size { parts_lack(text[end + 1..], separator, byte) }
}

pub proof fn split_undoes_join(parts: [[u8]], separator: [u8]) {
  require separator.size == 1, parts.size > 0, every part in parts { not part.has(separator[0]) }
  decreases parts.size
  claim parts.join(separator).parts(separator[0]) == parts

  earlier = parts[..parts.size - 1]
  parts_join(earlier.join(separator), separator[0], parts[parts.size - 1])
  if parts.size > 1 { split_undoes_join(earlier, separator) }
}

pub proof fn join_lacks(parts: [[u8]], separator: [u8], byte: u8) {
  require not separator.has(byte), every part in parts { not part.has(byte) }
  decreases parts.size
  claim not parts.join(separator).has(byte)

  if parts.size > 1 { join_lacks(parts[..parts.size - 1], separator, byte) }
}

pub proof fn one_more_line(
  marked: [[u8]],
  full: [[u8]],
  line: [u8],
  restored: [u8],
  notation: Notation,
) {
  require lines_read_as(marked, full, notation), reading(marked, line, notation) == restored
  claim lines_read_as(marked + [line], full + [restored], notation)

  prove every i in 0..=marked.size { (marked + [line])[..i] == marked[..i] }
}
