// Lemmas for the proof that blank fields stay blank. Expanding never brings a separator or a line
// break into a field, so the text splits into the same fields as the list did.
import ../specs/blank_fields {
  is_white, keeps_blanks, line_keeps_blanks, lines_keep_blanks, plain_separator,
}
import ../specs/expansion {
  expanded_lines, expanded_section, expanded_sections, has_true_entries, is_expansion_of,
  is_true_to,
}
import ../specs/fidelity { fills_field, fills_word, fills_words, is_repadded }
import ../specs/page_rules { Section, sections_in }
import ../specs/reading {
  entry_above, entry_after, entry_of, fields_of, fields_read, last_entry, lines_of, role_at,
}
import ../src/blanks { is_declared_blank }
import ../src/filling { Entry }
import ../src/lines { Field, Word, field_bytes, has_marks_found, separator_of, word_bytes }
import ../src/marks { Mark }
import ../src/notation { Notation }
import ../src/pages { Role }

proof fn joined_parts_split(parts: [[u8]], separator: u8) {
  require parts.size > 0, every part in parts { not part.has(separator) }
  claim parts.join([separator]).parts(separator) == parts
}

spec fn word_lacks(word: Word, byte: u8) -> Bool {
  not word.space.bytes.has(byte)
    and not word.text.bytes.has(byte)
    and not (word.ditto is some(ditto) and ditto.suffix.bytes.has(byte))
}

spec fn words_lack(words: [Word], byte: u8) -> Bool {
  every word in words { word_lacks(word, byte) }
}

spec fn field_lacks(field: Field, byte: u8) -> Bool {
  words_lack(field.words, byte) and not field.trailing.bytes.has(byte)
}

spec fn entry_lacks(entry: Entry, byte: u8) -> Bool {
  every field in entry.fields { field_lacks(field, byte) }
}

proof fn word_bytes_have(words: [Word], byte: u8) {
  claim word_bytes(words).has(byte)
    == any word in words { word.space.bytes.has(byte) or word.text.bytes.has(byte) }
}

proof fn parsed_field_lacks(field: Field, marks: [Mark], byte: u8) {
  require has_marks_found(field.words, marks), not field_bytes(field).has(byte)
  claim field_lacks(field, byte)
}

proof fn filled_words_lack(given: [Word], written: [Word], above: [Word], byte: u8) {
  require byte != ' ',
    fills_words(given, written, above, false),
    words_lack(given, byte),
    words_lack(above, byte)
  decreases given.size
  claim words_lack(written, byte)

  if given.last() is some(last) {
    earlier = given[..given.size - 1]
    prove every cut in 0..written.size {
      if fills_words(earlier, written[..cut], above, false)
          and fills_word(last, written[cut..], above, false) {
        words_lack(written, byte)
      }
    } by {
      filled_words_lack(earlier, written[..cut], above, byte)
    }
  }
}

proof fn filled_field_lacks(given: Field, written: Field, above: [Word], byte: u8) {
  claim if byte != ' '
      and fills_field(given, written, above, false)
      and field_lacks(given, byte)
      and words_lack(above, byte) {
    field_lacks(written, byte)
  } by {
    filled_words_lack(given.words, written.words, above, byte)
  }
}

// The byte is the separator, or else one that the line doesn't have.
proof fn true_entry_lacks(
  entry: Entry,
  line: [u8],
  above: Entry,
  notation: Notation,
  separator: u8,
  byte: u8,
) {
  require plain_separator(notation) == separator, is_true_to(entry, line, above, notation)
  require byte != ' ', byte == separator or not line.has(byte), entry_lacks(above, byte)
  claim entry_lacks(entry, byte)
  claim every field in entry.fields { not field_bytes(field).has(byte) }
  claim byte == separator or not entry.text.bytes.has(byte)

  if fields_of(line, notation) is some(parsed)
      and fields_read(line, above, notation) is some(given) {
    prove every i in 0..parsed.size { field_lacks(parsed[i], byte) } by {
      prove field_bytes(parsed[i]) == line.parts(separator)[i]
      parsed_field_lacks(parsed[i], notation.marks, byte)
    }

    prove every i in 0..given.size { field_lacks(entry.fields[i], byte) } by {
      filled_field_lacks(given[i], entry.fields[i], [], byte)
      if i < above.fields.size {
        filled_field_lacks(given[i], entry.fields[i], above.fields[i].words, byte)
      }
    }

    prove every field in entry.fields { not field_bytes(field).has(byte) } by {
      word_bytes_have(field.words, byte)
    }
  }
}

proof fn true_entry_keeps_blanks(
  entry: Entry,
  line: [u8],
  above: Entry,
  notation: Notation,
  separator: u8,
) {
  require plain_separator(notation) == separator,
    is_true_to(entry, line, above, notation),
    entry_lacks(above, separator)
  claim line_keeps_blanks(entry.text, line, separator, notation)

  true_entry_lacks(entry, line, above, notation, separator, separator)
  written = entry.fields.map(field => field_bytes(field))
  prove separator_of(notation.fields) == [separator]
  prove written.size > 0 and entry.text == written.join([separator])
  joined_parts_split(written, separator)
  if fields_of(line, notation) is some(parsed)
      and fields_read(line, above, notation) is some(given) {
    prove written.size == parsed.size
      and line.parts(separator) == parsed.map(field => field_bytes(field))
    prove every i in 0..parsed.size {
      if is_white(field_bytes(parsed[i])) and not is_declared_blank(parsed, i, notation.blanks) {
        is_repadded(field_bytes(parsed[i]), written[i])
      }
    } by {
      prove given[i] == parsed[i] and parsed[i].words.is_empty()
      prove entry.fields[i].words.is_empty()
    }
  }
}

proof fn expanded_lines_lack(
  lines: [[u8]],
  roles: [Role],
  carried: Entry,
  notation: Notation,
  separator: u8,
  byte: u8,
) {
  require plain_separator(notation) == separator, has_true_entries(lines, roles, carried, notation)
  require not roles.has(:turnover)
  require byte != ' ', byte == separator or every line in lines { not line.has(byte) }
  require entry_lacks(carried, byte)
  decreases lines.size
  claim last_entry(lines, roles, carried, notation) is some(entry) and entry_lacks(entry, byte)
  claim byte == separator
    or every line in expanded_lines(lines, roles, carried, notation) { not line.has(byte) }

  if lines.last() is some(last) {
    earlier = lines[..lines.size - 1]
    expanded_lines_lack(earlier, roles, carried, notation, separator, byte)
    if role_at(roles, earlier.size) is :first_line
        and entry_above(earlier, roles, carried, notation) is some(above)
        and entry_of(last, above, notation) is some(entry) {
      true_entry_lacks(entry, last, above, notation, separator, byte)
    }
  }
}

proof fn expanded_lines_keep_blanks(
  lines: [[u8]],
  roles: [Role],
  carried: Entry,
  notation: Notation,
  separator: u8,
) {
  require plain_separator(notation) == separator, has_true_entries(lines, roles, carried, notation)
  require not roles.has(:turnover), entry_lacks(carried, separator)
  decreases lines.size
  claim lines_keep_blanks(
    expanded_lines(lines, roles, carried, notation),
    lines,
    separator,
    notation,
  )

  if lines.last() is some(last) {
    earlier = lines[..lines.size - 1]
    expanded_lines_keep_blanks(earlier, roles, carried, notation, separator)
    expanded_lines_lack(earlier, roles, carried, notation, separator, separator)
    if role_at(roles, earlier.size) is :first_line
        and entry_above(earlier, roles, carried, notation) is some(above)
        and entry_of(last, above, notation) is some(entry) {
      true_entry_keeps_blanks(entry, last, above, notation, separator)
    }
  }
}

spec fn lacks_breaks(entry: Entry, separator: u8) -> Bool {
  entry_lacks(entry, separator) and entry_lacks(entry, '\n') and entry_lacks(entry, '\u{c}')
}

proof fn expanded_section_keeps_blanks(
  section: Section,
  carried: Entry,
  notation: Notation,
  separator: u8,
) {
  require plain_separator(notation) == separator,
    has_true_entries(lines_of(section.text), section.roles, carried, notation),
    not section.roles.has(:turnover),
    not section.text.has('\u{c}'),
    lacks_breaks(carried, separator)
  claim last_entry(lines_of(section.text), section.roles, carried, notation) is some(entry)
    and lacks_breaks(entry, separator)
  claim not expanded_section(section, carried, notation).has('\u{c}')
  claim lines_keep_blanks(
    lines_of(expanded_section(section, carried, notation)),
    lines_of(section.text),
    separator,
    notation,
  )

  expanded_lines_lack(lines_of(section.text), section.roles, carried, notation, separator, '\n')
  expanded_lines_lack(lines_of(section.text), section.roles, carried, notation, separator, '\u{c}')
  expanded_lines_lack(
    lines_of(section.text),
    section.roles,
    carried,
    notation,
    separator,
    separator,
  )
  expanded_lines_keep_blanks(lines_of(section.text), section.roles, carried, notation, separator)
}

proof fn expanded_sections_keep_blanks(sections: [Section], notation: Notation, separator: u8) {
  require plain_separator(notation) == separator,
    every i, section in sections {
      carried = entry_after(sections[..i], notation)
      has_true_entries(lines_of(section.text), section.roles, carried, notation)
        and not section.roles.has(:turnover)
        and not section.text.has('\u{c}')
    }

  decreases sections.size
  claim lacks_breaks(entry_after(sections, notation), separator)
  claim every i, text in expanded_sections(sections, notation) {
    not text.has('\u{c}')
      and lines_keep_blanks(lines_of(text), lines_of(sections[i].text), separator, notation)
  }

  if sections.last() is some(last) {
    earlier = sections[..sections.size - 1]
    expanded_sections_keep_blanks(earlier, notation, separator)
    expanded_section_keeps_blanks(last, entry_after(earlier, notation), notation, separator)
  }
}

pub proof fn expansion_keeps_blanks(text: [u8], list: [u8], notation: Notation, separator: u8) {
  require plain_separator(notation) == separator, is_expansion_of(text, list, notation)
  claim keeps_blanks(text, list, separator, notation)

  expanded_sections_keep_blanks(sections_in(list, notation), notation, separator)
}
