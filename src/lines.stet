// Takes a line apart into fields and words, in such a way that it can be put back exactly.
import unicode

import ../proofs/lemmas { splits_at_byte }
import ../specs/blank_fields { is_white, plain_separator }
import ../specs/fidelity { is_field_gap, marks_among, texts_in, texts_of }
import ./columns { Span, column_after }
import ./marks { Ditto, Mark, Meaning, Position, is_reading_of, recognize }
import ./notation { Fields, Notation }

// In aligned columns, this much space ends a field.
pub const field_gap = 2

const byte_order_mark: Char = '\u{feff}'
const byte_order_text: Text = "{byte_order_mark}"

// A word of a line, which filling in may move. Here `Smith` takes the place of the mark:
//
//   Mary Smith baker   The entry above
//   Jo     " Jr        As given      `Smith` has the span 5..9, and `Jr` has 9..11.
//   Jo   Smith Jr      As filled in  Their filled spans are 5..10 and 11..13.
pub data Word {
  space: Text,  // The whitespace before it, which filling may resize.
  text: Text,

  // Its columns on the given page, which the next line's marks are matched with. A word that was
  // filled in has its source's, as far as there's room, if the mark stood beneath that. Otherwise
  // it has the mark's.
  span: Span,

  // Its columns in the expanded line. Like span, it's counted from its field's origin.
  filled_span: Span = Span { start: 0, end: 0 },

  as_read: AsRead = AsRead {},
  ditto: Ditto? = none,     // What it means, if it's a mark.
  unfilled: Size? = none,   // If it's a mark with no source, its index among those of its entry.
  phrase: Phrase? = none,   // The phrase that it begins, if a mark stood for that.
  was_blank: Bool = false,  // Whether it begins a field that was blank on the given page.
  wrap: Wrap = :unwrapped,
}

// What was read of a word, or of the mark that stood for it. Filling in never changes this.
pub data AsRead {
  space: Text = "",      // The whitespace before it.
  space_start: Int = 0,  // Where that whitespace begins, counted from its field's origin.
  line_column: Int = 0,  // Where it begins, counted from the start of the line as in a report.
}

// Only a word from an entry's first line has columns. Any other has an empty span, at the end of
// the word before it.
pub type Wrap =
  | unwrapped
  | in_turnover    // It was joined on from one of its entry's turnovers.
  | from_turnover  // A mark on the first line stood for it, and it had no columns above.

pub fn Word.has_columns(self) -> Bool { @wrap is :unwrapped }

// Which of a word's two spans to go by.
pub type Columns = as_given | as_filled

pub fn Word.span_in(self, columns: Columns) -> Span {
  if columns is :as_filled { @filled_span } else { @span }
}

// Those of a field's words that are on its entry's first line, once that's filled in.
pub fn on_first_line(words: [Word]) -> [Word] {
  words[..words.partition_point(word => word.wrap is not :in_turnover)]
}

// A phrase that's been filled in: the meaning of its mark, and how many words that stood for.
pub data Phrase { meaning: Meaning, size: Size }

pub fn Word.is_mark(self) -> Bool { @ditto is not none }

pub fn Word.is_phrase_mark(self) -> Bool { @ditto?.meaning is some(:phrase(_)) }

pub fn Word.is_field_mark(self) -> Bool { @ditto?.meaning is some(:field) }

// Whether it's a blank field that acts as a mark.
pub fn Word.is_blank(self) -> Bool { @text.is_empty() }

// Whether it's a mark that may stand for any number of words.
pub fn Word.hides_count(self) -> Bool { @is_phrase_mark() or @is_field_mark() }

// Whether it has more before it than the one space that parts any two words.
pub fn Word.is_padded(self) -> Bool { @space.char_count() > 1 or @space == "\t" }

// A field that follows a separator counts its columns from there, so that its words line up with
// those above however long the earlier fields are.
pub data Field {
  words: List<Word> = [],
  trailing: Text = "",  // The whitespace after the last word.
  end: Int = 0,         // The column just after that whitespace.
  origin: Int = 0,      // The column of the line from which its columns are counted.
}

// The columns from the field's first word to its last.
pub fn Field.span(self) -> Span {
  Span { start: @words.first()?.span.start else 0, end: @words.last()?.span.end else 0 }
}

// The columns that a field has to itself.
pub fn with_gaps(span: Span) -> Span {
  Span { start: span.start - field_gap, end: span.end + field_gap }
}

// Where an aligned field starts on the given page, even if a mark was then filled in elsewhere.
pub fn Field.given_start(self) -> Int { @words[0].as_read.line_column }

// The whitespace before the field's first word.
pub fn Field.gap(self) -> Str {
  if @words.is_empty() { "" } else { @words[0].space }
}

pub fn Field.given_gap(self) -> Str {
  if @words.is_empty() { "" } else { @words[0].as_read.space }
}

pub fn Field.is_blank_mark(self) -> Bool { @words is [word] and word.is_blank() }

pub fn Field.was_blank(self) -> Bool { @words.first()?.was_blank else false }

pub fn Field.mark_count(self) -> Int {
  claim result == marks_among(@words).size

  @words.count(word => word.is_mark())
}

pub spec fn has_mark(fields: [Field]) -> Bool {
  any field in fields {
    any word in field.words { word.ditto is not none }
  }
}

pub fn first_mark(fields: [Field]) -> Word? {
  claim (result is not none) == has_mark(fields)

  for field in fields {
    if field.words.first_where(word => word.is_mark()) is some(mark) { return mark }
  }

  none
}

// The words, with the whitespace between them.
pub fn spelled(words: [Word]) -> Text {
  var text = ""
  for i, word in words {
    if i > 0 { text.add(word.space) }
    text.add(word.text)
  }

  text
}

pub fn is_spaces(text: Str) -> Bool { text.bytes.all(byte => byte == ' ') }

// Whether this whitespace ends an aligned field.
pub fn is_gap(space: Str) -> Bool {
  claim result == is_field_gap(space)

  space.has('\t') or unicode.display_width(space) >= field_gap
}

// Where the word with this index stands in its field.
spec fn position_in(words: [Word], index: Int) -> Position {
  if words.size == 1 { return :alone }
  is_leading = every i in 0..index { words.get(i)?.ditto?.meaning is some(:phrase(_)) }
  if is_leading { :leading } else { :later }
}

// Whether a field's marks are just those of its words that were declared, and count where they are.
pub spec fn has_marks_found(words: [Word], marks: [Mark]) -> Bool {
  every i, word in words {
    is_reading_of(word.text, word.ditto, position_in(words, i), marks)
  }
}

pub spec fn word_bytes(words: [Word]) -> [u8] {
  words.flat_map(word => word.space.bytes + word.text.bytes)
}

pub spec fn field_bytes(field: Field) -> [u8] { word_bytes(field.words) + field.trailing.bytes }

pub spec fn separator_of(layout: Fields) -> [u8] {
  if layout is :separated_by(separator) { separator.bytes } else { [] }
}

pub spec fn line_bytes(fields: [Field], layout: Fields) -> [u8] {
  fields.map(field => field_bytes(field)).join(separator_of(layout))
}

// Whether these are the line's separated fields, with no words in those that are only whitespace.
pub spec fn is_split_at_separator(fields: [Field], line: [u8], notation: Notation) -> Bool {
  separator = plain_separator(notation) else return true
  fields.map(field => field_bytes(field)) == line.parts(separator)
    and every field in fields { field.words.is_empty() or not is_white(field_bytes(field)) }
}

pub fn parse(line: Str, notation: Notation) -> List<Field> {
  // Nothing in the line is lost, and no mark is missed.
  claim line_bytes(result, notation.fields) == line
  claim every field in result { has_marks_found(field.words, notation.marks) }
  claim is_split_at_separator(result, line, notation)
  claim if notation.fields is :separated_by(separator) {
    result.size == line.text_parts(separator).size
  }

  proof if plain_separator(notation) is some(byte) { splits_at_byte(line, [byte]) }
  var fields = match notation.fields {
    :whole_line => split_at_separators(line, "")
    :separated_by(separator) => split_at_separators(line, separator)
    :aligned => split_at_gaps(read_words(line, 0))
  }

  spec unmarked = fields
  for edit field in fields { find_marks(edit field.words, notation.marks) }
  prove fields.map(field => field_bytes(field)) == unmarked.map(field => field_bytes(field))
  fields
}

pub fn print(fields: [Field], layout: Fields) -> Text {
  claim result == line_bytes(fields, layout)

  var line = ""
  for i, field in fields {
    invariant line == line_bytes(fields[..i], layout)

    if i > 0 and layout is :separated_by(separator) { line.add(separator) }
    for word in field.words { line.add("{word.space}{word.text}") }
    line.add(field.trailing)
  }

  line
}

// Whether the line that these fields were printed as splits into just those fields again.
pub fn splits_into(line: Str, separator: Str, fields: [Field]) -> Bool {
  claim if result { line.text_parts(separator).size == fields.size }

  parts = line.split_text(separator)
  parts.size == fields.size and every i, field in fields {
    parts[i].size == field.words.sum(word => word.space.size + word.text.size) + field.trailing.size
  }
}

// Reads neighboring aligned fields as one.
pub fn joined(pieces: [Field], marks: [Mark]) -> Field {
  claim texts_of(result.words) == texts_in(pieces) and has_marks_found(result.words, marks)

  var words = pieces.flat_map(piece => piece.words)
  find_marks(edit words, marks)
  Field { ..pieces[pieces.size - 1], words }
}

fn split_at_separators(line: Str, separator: Str) -> List<Field> {
  claim result.map(field => field_bytes(field)) == line.text_parts(separator)
  claim every field in result { field.words.is_empty() or not is_white(field_bytes(field)) }

  var fields = List<Field>(), origin = 0
  for text in line.split_text(separator) {
    fields.push(read_words(text, origin))
    origin = column_after(column_after(origin, text), separator)
  }

  fields
}

// Each gap goes with the field that follows it.
fn split_at_gaps(take line: Field) -> List<Field> {
  claim line_bytes(result, :aligned) == field_bytes(old line)

  var fields = List<Field>(), words = List<Word>()
  for at, word in take line.words {
    invariant line_bytes(fields, :aligned) + word_bytes(words) == word_bytes((old line).words[..at])

    if is_gap(word.space) and not words.is_empty() {
      fields.push(Field { words: replace(edit words, []) })
    }

    words.push(word)
  }

  fields.push(Field { words, trailing: line.trailing, end: line.end })
  fields
}

fn read_words(field: Str, origin: Int) -> Field {
  claim field_bytes(result) == field
  claim if is_white(field) { result.words.is_empty() }

  var words = List<Word>(), rest = field, column = 0, line_column = origin
  loop {
    invariant word_bytes(words) + rest.bytes == field
    decreases rest.size

    (space, after_space) = unicode.split_prefix_where(rest, parts_words)
    (text, after_word) = unicode.split_prefix_where(after_space, c => not parts_words(c))
    if text.is_empty() {
      return Field { words, trailing: space, end: column_after(column, space), origin }
    }

    (space_start, start) = (column, column_after(column, space))
    column = column_after(start, text)
    line_column = column_after(line_column, space)
    span = Span { start, end: column }
    as_read = AsRead { space: space.trim_prefix(byte_order_text), space_start, line_column }
    words.push(Word { space, text, span, filled_span: span, as_read })
    line_column += column - start
    rest = after_word
  }
}

// A file's byte order mark isn't part of its first word, or a mark would copy it down the list.
pub fn parts_words(c: Char) -> Bool { c.is_space() or c == byte_order_mark }

fn find_marks(edit words: [Word], marks: [Mark]) {
  claim has_marks_found(words, marks) and word_bytes(words) == word_bytes(old words)
  claim every i, word in words { word == Word { ..(old words)[i], ditto: word.ditto } }

  var position: Position = if words.size == 1 { :alone } else { :leading }
  for at, edit word in words {
    invariant at == words.size or position == position_in(words, at)

    word.ditto = recognize(word.text, position, marks)
    if not word.is_phrase_mark() { position = :later }
  }
}
