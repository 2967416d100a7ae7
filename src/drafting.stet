// Proposes a line with marks in place of its repeats. A draft may be one that a reader would
// misread, so marking.stet reads each one back before it's used.
import ./arrangement { Arrangement }
import ./blanks { repeats }
import ./boundaries { boundary_after }
import ./columns { Span, column_after, overhead, tab_width }
import ./field_matching { match_aligned, match_by_number }
import ./lines { Field, Word, is_gap, is_spaces, on_first_line, spelled }
import ./marks { Ditto, Mark, Position, last_character, recognize }
import ./notation { Notation }
import ./phrases { PhraseFinder, applied_to }

// Which repeated words get a word mark, from the boldest choice to the safest.
pub type WordMarks = counted_or_beneath | beneath_only | no_words

pub fn draft(fields: [Field], above: [Field], notation: Notation, word_marks: WordMarks) -> Text {
  last_with_text = fields.find_last_where(field => not field.words.is_empty())
  (matches, is_in_columns) = if notation.fields is :aligned {
    arrangement = Arrangement(fields, above, notation.marks)
    (match_aligned(fields, above, arrangement), not arrangement.is_ragged())
  } else {
    (match_by_number(fields, above), false)
  }

  var pen = Pen { is_in_columns }, is_leading = true
  for i, matched in matches {
    field = fields[i]
    source: [Word] = if matched is :found(at) { above[at].words } else { [] }
    if i > 0 and notation.fields is :separated_by(separator) { pen.start_field(separator) }

    is_repeat = not field.words.is_empty() and spelled(field.words) == spelled(source)
    is_only_text_left = is_leading and last_with_text == i
    if is_repeat and repeats(notation.blanks, i, is_leading) and not is_only_text_left {
      pen.holds_column = true
    } else {
      if is_repeat and field_mark(field, notation.marks) is some(mark) {
        pen.write(field.words[0], mark, holds_column: true)
      } else {
        done = pen.write_phrases(field.words, source, notation.marks)
        pen.write_words(field.words[done..], on_first_line(source[done..]), notation, word_marks)
      }

      is_leading = is_leading and field.words.is_empty()
    }

    pen.add(pen.space_to(field.end, field.trailing))
  }

  pen.text
}

// No mark is wider than what it replaces, so the pen is never past a word's column in the full
// line.
type Pen {
  is_in_columns: Bool,
  text: Text = "",
  column: Int = 0,
  holds_column: Bool = false,  // Whether the next word has to stay in its column.
}

fn Pen.add(edit self, text: Str) {
  @text.add(text)
  @column = column_after(@column, text)
}

fn Pen.start_field(edit self, separator: Str) {
  @text.add(separator)
  @column = 0
}

// Writes text in place of a word, or of several that begin with it.
fn Pen.write(edit self, word: Word, text: Str, holds_column: Bool = false) {
  @add(@space_before(word))
  @add(text)
  @holds_column = holds_column
}

// A gap of tabs or wide spaces grows at its start, which expanding then writes over.
fn Pen.space_before(self, word: Word) -> Text {
  if not @is_in_columns or not is_gap(word.space) or is_spaces(word.space) {
    return @space_to(word.span.start, word.space)
  }

  if not word.space.starts_with("\t") {
    return " ".repeat(word.as_read.space_start - @column) + word.space
  }

  "\t".repeat(word.as_read.space_start / tab_width - @column / tab_width) + word.space
}

// Returns what to write for whitespace that ends at this column in the full line. Padding grows to
// make up for the marks before it.
fn Pen.space_to(self, column: Int, space: Str) -> Text {
  grows = is_spaces(space) and space.size >= if @holds_column { 1 } else { 2 }
  if grows { " ".repeat(column - @column) } else { space }
}

fn field_mark(field: Field, marks: [Mark]) -> Text? {
  marks.first_where(mark => mark.meaning is :field and fits(mark.text, field.words))?.text
}

// Writes a mark for each leading phrase that's repeated, and returns how many words those cover.
fn Pen.write_phrases(edit self, words: [Word], above: [Word], marks: [Mark]) -> Size {
  first = marks.first_where(mark => mark.meaning is :phrase(_)) else return 0
  finder = PhraseFinder(above, first.meaning)
  var done = 0
  while done < words.size {
    decreases words.size - done

    (text, size) = phrase_mark(words[done..], finder, done, marks) else break
    @write(words[done], text)
    done += size
  }

  done
}

// Returns a mark for the phrase that begins words, and the words above from start, with how many it
// replaces. The phrase's closing punctuation follows the mark, as in "—, John".
fn phrase_mark(words: [Word], finder: PhraseFinder, start: Size, marks: [Mark]) -> (Text, Size)? {
  claim if result is some((_, size)) { 1 <= size <= words.size }

  above = finder.words[start..]
  for mark in marks {
    if mark.meaning is not :phrase(_) { continue }
    bare = Ditto { meaning: mark.meaning, suffix: "" }
    :words(size) = finder.phrase_size(start, bare, [], :as_given) else continue
    last = words.get(size - 1) else continue
    suffix = match boundary_after(words[..size], mark.meaning) {
      :ending => last_character(last.text)
      :quoted_ending(ending) => ending
      :plain | :enclosed => ""
    }

    text = mark.text + suffix
    ditto = applied_to(Ditto { meaning: mark.meaning, suffix }, above[..size])
    is_repeat = ditto.punctuate(spelled(above[..size])) == spelled(words[..size])
    if is_repeat and fits(text, words[..size]) { return (text, size) }
  }

  none
}

// A mark that's directly beneath its word is padded to that word's width. One that has to be
// counted is closed up, since padding would suggest that its column matters.
fn Pen.write_words(
  edit self,
  words: [Word],
  above: [Word],
  notation: Notation,
  word_marks: WordMarks,
) {
  spans_above = above.map(word => word.span)
  for i, word in words {
    start = column_after(@column, @space_before(word))
    span = Span { start, end: column_after(start, word.text) }
    source = if words.size == above.size {
      above.get(i)
    } else if overhead(span, spans_above) is :one(at) {
      above.get(at)
    } else {
      none
    }

    if source is some(repeated)
        and repeated.text == word.text
        and word_mark(words, i, notation.marks) is some(mark) {
      // Past the end of an aligned field above, padding would read as the start of another field.
      splits_field =
        notation.fields is :aligned and i + 1 < words.size and spans_above.last() == span
      is_beneath = repeated.span == span
      if is_allowed(word_marks, is_beneath) and not splits_field {
        @write(word, mark, holds_column: is_beneath)
        continue
      }
    }

    @write(word, word.text)
  }
}

table is_allowed(word_marks: WordMarks, is_beneath: Bool) -> Bool {
  :counted_or_beneath | _    => true
  :beneath_only       | true => true
  _                   | _    => false
}

// Returns a mark that wouldn't be taken for a field or a phrase where words[i] stands.
fn word_mark(words: [Word], i: Size, marks: [Mark]) -> Text? {
  position: Position = if words.size == 1 { :alone } else if i == 0 { :leading } else { :later }
  marks.first_where(mark => {
    recognize(mark.text, position, marks)?.meaning == :word and fits(mark.text, words[i..i + 1])
  })?.text
}

fn fits(mark: Str, words: [Word]) -> Bool {
  column_after(words[0].span.start, mark) <= words[words.size - 1].span.end
}
