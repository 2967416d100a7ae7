// Fills in the marks of one line from the entry above.
import ./blanks { mark_blanks }
import ./columns { Span, column_after }
import ./lines { Field, Phrase, Word, field_gap, first_mark, is_spaces, parse, print }
import ./marks { Ditto }
import ./matching { Match, match_fields, rejoin_fields }
import ./notation { Notation }
import ./sources { Cause, find_sources, without_source }

// A mark that was left as it is. Its column is counted from the start of the line.
pub data Unfilled { text: Text, column: Int, cause: Cause }

// A line whose marks have been filled in as far as they can be. Its words' spans are those of the
// page as it was given, since that's what the next line's marks were lined up with. An Entry with
// no fields stands for the top of a page.
pub data Entry { text: Text = "", fields: List<Field> = [], unfilled: List<Unfilled> = [] }

pub fn Entry.is_top_of_page(self) -> Bool { @fields.is_empty() }

// Returns a line's fields with all their marks found, including any blanks that repeat.
pub fn read_fields(line: Str, above: Entry, notation: Notation) -> List<Field> {
  var fields = parse(line, notation)
  mark_blanks(edit fields, above.fields, notation)
  fields
}

pub fn fill(line: Str, above: Entry, notation: Notation) -> Entry {
  // A line with no marks is left exactly as it is.
  claim if first_mark(read_fields(line, above, notation)) is none {
    result.text == line and result.unfilled.is_empty()
  }

  var fields = read_fields(line, above, notation)
  if first_mark(fields) is none { return Entry { text: line, fields } }
  if notation.fields is :aligned { fields = rejoin_fields(fields, above.fields, notation.marks) }

  matches = match_fields(fields, above.fields, notation.fields)
  var filler = Filler { is_aligned: notation.fields is :aligned }
  for i, field in fields {
    limit = if filler.is_aligned { fields.get(i + 1)?.span().start } else { none }
    filler.add_field(field, above, matches[i], limit else Int.max_value())
  }

  filler.entry.text = print(filler.entry.fields, notation.fields)
  filler.entry
}

// Builds an Entry from left to right. Padding shrinks or grows to keep each word in its column.
type Filler {
  is_aligned: Bool,
  entry: Entry = Entry {},
  words: List<Word> = [],  // The field so far.
  column: Int = 0,         // Where the text that's been written ends.
  span_end: Int = 0,       // Where its last word ends on the given page.
  is_after_mark: Bool = false,
}

// The next field begins at the column limit.
fn Filler.add_field(edit self, field: Field, above: Entry, matched: Match, limit: Int) {
  if not @is_aligned { (@column, @span_end) = (0, 0) }
  words_above: [Word] = if matched is :found(i) { above.fields[i].words } else { [] }
  sources = match matched {
    :found(_) => find_sources(field.words, words_above, @entry.unfilled.size)
    _ if above.is_top_of_page() => without_source(field.words, :unclear(:first_on_page))
    :unclear(reason) => without_source(field.words, :unclear(reason))
  }

  for i, word in field.words {
    match sources[i] {
      :itself => @add_word(word, is_filled: false)
      :unfilled(cause) => @leave_mark(word, cause)
      :words(start, end) => {
        @fill_mark(word, words_above[start..end], field.words.get(i + 1)?.span.start else limit)
      }
    }
  }

  room = field.end - @column
  trailing = resized(field.trailing, if room >= 0 { room } else { 1 })
  @entry.fields.push(Field { words: replace(edit @words, []), trailing })
}

fn Filler.leave_mark(edit self, mark: Word, take cause: Cause) {
  word = Word { ..mark, unfilled: @entry.unfilled.size }
  if mark.is_blank() { @push(word) } else { @add_word(word, is_filled: false) }
  @entry.unfilled.push(Unfilled { text: mark.text, column: mark.line_column, cause })
}

// The next word begins at the column limit.
fn Filler.fill_mark(edit self, mark: Word, source: [Word], limit: Int) {
  ditto = mark.ditto else panic("only a mark has a source")
  whole = Span { start: source[0].span.start, end: source[source.size - 1].span.end }

  // A mark beneath its source passes the source's columns on, so the marks below it needn't be
  // exactly in line with each other.
  is_beneath = whole.contains(mark.span) or mark.span.contains(whole)
  room = Span { start: @span_end, end: limit }
  phrase: Phrase? = if mark.is_phrase_mark() {
    Phrase { meaning: ditto.meaning, size: source.size }
  } else {
    none
  }

  for i, word in source {
    text = if i == source.size - 1 { ditto.punctuate(word.text) } else { word.text }
    span = if is_beneath { word.span.clipped_to(room) } else { mark.span }
    if i == 0 {
      @add_word(Word { space: mark.space, text, span, phrase }, is_filled: true)
    } else {
      @push(Word { space: word.space, text, span })
    }
  }
}

fn Filler.add_word(edit self, take word: Word, is_filled: Bool) {
  room = word.span.start - @column
  is_indent = @words.is_empty() and (not @is_aligned or @entry.fields.is_empty())
  if is_indent and is_spaces(word.space) {
    word.space = " ".repeat(room)
  } else if word.space.is_empty() {
    word.space = " ".repeat(max(room, field_gap))  // It fills a blank among aligned columns.
  } else if (is_filled or @is_after_mark) and not @words.is_empty() {
    // This is a mark's own padding. Any that stayed inside an aligned field would split it in two.
    word.space = resized(word.space, if @is_aligned { 1 } else { max(room, 1) })
  } else {
    word.space = resized(word.space, max(room, field_gap))
  }

  @push(word)
  @is_after_mark = is_filled
}

fn Filler.push(edit self, take word: Word) {
  @column = column_after(column_after(@column, word.space), word.text)
  @span_end = word.span.end
  @words.push(word)
}

// Two or more spaces are padding. Any other whitespace is kept as it is.
fn resized(space: Str, width: Int) -> Text {
  if space.size > 1 and is_spaces(space) { " ".repeat(width) } else { space }
}
