// Fills in the marks of one line from the entry above.
import ../proofs/fidelity_lemmas { words_fill_themselves }
import ../specs/expansion { is_true_to }
import ../specs/fidelity {
  are_listed, fills_field, fills_fields, fills_words, is_copied_word, is_copy, is_kept,
  is_regrouping, is_repadded, is_respaced, marks_among, marks_in, only_spaces,
}
import ./arrangement { Arrangement }
import ./blanks { mark_blanks }
import ./columns { Span, column_after, refitted }
import ./field_matching { are_by_number, match_aligned, match_by_number }
import ./holds { FieldHolds, Holds, no_holds }
import ./lines {
  AsRead, Field, Phrase, Word, field_gap, first_mark, is_gap, is_spaces, line_bytes, parse, print,
  splits_into,
}
import ./marks { Mark }
import ./matches { Match }
import ./notation { Notation }
import ./open_gaps { OpenGaps, find_open_gaps, no_open_gaps }
import ./padding_holds { padding_holds }
import ./phrases { applied_to }
import ./reasons { Cause }
import ./rejoining { rejoin_fields }
import ./separator_holds { separator_holds }
import ./sources { find_sources, may_be_sources }

// A mark that was left as it is. Its column is counted from the start of the line.
pub data Unfilled { text: Text, column: Int, cause: Cause }

// Whether it's a blank field that was declared to repeat.
pub fn Unfilled.is_blank(self) -> Bool { @text.is_empty() }

// A line whose marks have been filled in as far as they can be. Its words' spans are those of the
// page as it was given, since that's what the next line's marks were lined up with. An Entry with
// no fields stands for the top of a page, or just for the top of a list that runs on.
pub data Entry {
  text: Text = "",
  fields: List<Field> = [],
  unfilled: List<Unfilled> = [],
  open_gaps: OpenGaps = no_open_gaps,  // Only aligned fields have any.
}

pub fn Entry.is_empty(self) -> Bool { @fields.is_empty() }

// Returns a line's fields with all their marks found, including any blanks that repeat.
pub fn read_fields(line: Str, above: Entry, notation: Notation) -> List<Field> {
  var fields = parse(line, notation)
  mark_blanks(edit fields, above.fields, notation)
  fields
}

pub fn fill(line: Str, above: Entry, notation: Notation) -> Entry {
  // A line with no marks is left exactly as it is.
  claim if first_mark(read_fields(line, above, notation)) is none {
    result.text == line and result.unfilled.is_empty()
  }

  claim is_true_to(result, line, above, notation)

  var fields = read_fields(line, above, notation)
  prove every field in fields {
    fills_words(field.words, field.words, [], notation.fields is :aligned)
  } by {
    words_fill_themselves(field.words, notation.fields is :aligned)
  }

  if first_mark(fields) is none { return Entry { text: line, fields } }
  if notation.fields is :aligned {
    matches = rejoin_and_match(edit fields, above.fields, notation.marks)
    holds = padding_holds(fields, matches, above, notation.marks)
    var entry = fill_fields(fields, matches, above, notation, holds)
    entry.open_gaps = find_open_gaps(fields, matches, entry.fields, above, notation.marks)
    return entry
  }

  matches = match_by_number(fields, above.fields)
  entry = fill_fields(fields, matches, above, notation, no_holds)
  :separated_by(separator) = notation.fields else return entry
  if splits_into(entry.text, separator, entry.fields) { return entry }

  holds = separator_holds(fields, matches, above.fields, separator)
  partial = fill_fields(fields, matches, above, notation, holds)
  if not splits_into(partial.text, separator, partial.fields) { panic("a field was split") }
  partial
}

// Returns a match for each field of an aligned line, once any that padding split are rejoined.
fn rejoin_and_match(edit fields: List<Field>, above: [Field], marks: [Mark]) -> List<Match> {
  claim is_regrouping(old fields, fields, marks)

  var arrangement = Arrangement(fields, above, marks)
  if arrangement.is_only_tabular() {
    rejoined = rejoin_fields(fields, above, marks)
    if rejoined.size < fields.size {
      fields = rejoined
      arrangement = Arrangement(fields, above, marks)
    }
  }

  match_aligned(fields, above, arrangement)
}

fn fill_fields(
  fields: [Field],
  matches: [Match],
  above: Entry,
  notation: Notation,
  holds: Holds,
) -> Entry {
  proved require notation.fields is :aligned or are_by_number(matches)
  claim fills_fields(fields, result.fields, above.fields, notation.fields)
  claim are_listed(marks_in(result.fields), result.unfilled)
  claim result.text == line_bytes(result.fields, notation.fields)

  var filler = Filler { is_aligned: notation.fields is :aligned }
  for i, field in fields {
    invariant fills_fields(fields[..i], filler.entry.fields, above.fields, notation.fields)

    limit = if filler.is_aligned { fields.get(i + 1)?.span().start } else { none }
    filler.add_field(field, above.fields, matches[i], limit else Int.max_value(), holds.in_field(i))
  }

  filler.entry.text = print(filler.entry.fields, notation.fields)
  filler.entry
}

// The fields of a line that has just this separated one.
pub fn filled_alone(
  field: Field,
  matched: Match,
  above: [Field],
  holds: FieldHolds,
) -> List<Field> {
  var filler = Filler { is_aligned: false }
  filler.add_field(field, above, matched, Int.max_value(), holds)
  filler.entry.fields
}

// Builds an Entry from left to right. Padding shrinks or grows to keep each word in its column.
type Filler {
  is_aligned: Bool,
  entry: Entry = Entry {},
  words: List<Word> = [],  // The field so far.
  column: Int = 0,         // Where the text that's been written ends.
  span_end: Int = 0,       // Where its last word ends on the given page.
  is_after_mark: Bool = false,
}

spec fn Filler.lists_marks(self) -> Bool {
  are_listed(marks_in(@entry.fields) + marks_among(@words), @entry.unfilled)
}

// The next field begins at the column limit.
fn Filler.add_field(
  edit self,
  field: Field,
  above: [Field],
  matched: Match,
  limit: Int,
  holds: FieldHolds,
) {
  proved require @words.is_empty() and @lists_marks()
  claim @words.is_empty() and @lists_marks()
  claim @entry.fields.last() is some(written)
    and @entry.fields == old @entry.fields + [written]
    and fills_field(
      field,
      written,
      if matched is :found(i) { above[i].words } else { [] },
      @is_aligned,
    )

  if not @is_aligned { (@column, @span_end) = (0, 0) }
  words_above: [Word] = if matched is :found(i) { above[i].words } else { [] }
  sources = find_sources(field.words, matched, above, holds)
  unfilled_before = @entry.unfilled.size
  prove may_be_sources(sources, field.words, words_above)
  for i, word in field.words {
    invariant fills_words(field.words[..i], @words, words_above, @is_aligned)

    match sources[i] {
      :itself => @add_word(word, is_filled: false)
      :unfilled(cause) => @leave_mark(word, cause)
      :after_phrase(index) => @leave_mark(word, :earlier_mark(unfilled_before + index))
      :words(start, end) => {
        @fill_mark(word, words_above[start..end], field.words.get(i + 1)?.span.start else limit)
      }
    }
  }

  room = field.end - @column
  trailing = resized(field.trailing, if room >= 0 { room } else { 1 })
  @entry.fields.push(Field { words: replace(edit @words, []), trailing })
}

fn Filler.leave_mark(edit self, mark: Word, take cause: Cause) {
  proved require mark.is_mark() and @lists_marks()
  claim @entry.fields == old @entry.fields and @lists_marks()
  claim @words.last() is some(last)
    and @words == old @words + [last]
    and is_kept(mark, last)
    and is_respaced(mark.space, last.space, @is_aligned)

  word = Word { ..mark, unfilled: @entry.unfilled.size }
  if mark.is_blank() { @push(word) } else { @add_word(word, is_filled: false) }
  @entry.unfilled.push(Unfilled { text: mark.text, column: mark.as_read.line_column, cause })
}

// The next word begins at the column limit.
fn Filler.fill_mark(edit self, mark: Word, source: [Word], limit: Int) {
  proved require every word in source { word.unfilled is none }
  spec start = (old @words).size

  claim @entry == old @entry and marks_among(@words) == marks_among(old @words)
  claim @words.size > start
    and @words[..start] == old @words
    and is_respaced(mark.space, @words[start].space, @is_aligned)
  claim mark.ditto is some(ditto) and is_copy(@words[start..], source, ditto)

  ditto = mark.ditto else panic("only a mark has a source")
  is_beneath = stands_beneath(mark, source)
  room = Span { start: @span_end, end: limit }
  phrase: Phrase? = if mark.is_phrase_mark() {
    Phrase { meaning: ditto.meaning, size: source.size }
  } else {
    none
  }

  for i, word in source {
    invariant @words.size == start + i and @words[..start] == old @words
    invariant i == 0 or is_respaced(mark.space, @words[start].space, @is_aligned)
    invariant every at in 0..i {
      is_copied_word(@words[start + at], source[at], at == 0, at == source.size - 1, ditto)
    }

    text = if i == source.size - 1 {
      applied_to(ditto, source).punctuate(word.text)
    } else {
      word.text
    }

    // A mark beneath its source passes the source's columns on, so the marks below it needn't be
    // exactly in line with each other. Any other gives its own to each of its words.
    span = if is_beneath { word.span.clipped_to(room) } else { mark.span }
    line_column = mark.as_read.line_column
    if i == 0 {
      @add_word(Word { ..mark, text, span, ditto: none, unfilled: none, phrase }, is_filled: true)
    } else if word.has_columns() {
      @push(Word {
        space: word.space,
        text,
        span,
        as_read: AsRead { space: word.space, line_column },
      })
    } else {
      @push(Word {
        space: word.space,
        text,
        span: Span { start: @span_end, end: @span_end },
        as_read: AsRead { line_column },
        wrap: :from_turnover,
      })
    }
  }
}

// Whether a mark is within its source's columns, or covers them.
fn stands_beneath(mark: Word, source: [Word]) -> Bool {
  whole = Span { start: source[0].span.start, end: source[source.size - 1].span.end }
  source[0].has_columns() and (whole.contains(mark.span) or mark.span.contains(whole))
}

fn Filler.add_word(edit self, take word: Word, is_filled: Bool) {
  claim @entry == old @entry
  claim @words.last() is some(last)
    and @words == old @words + [last]
    and last == Word { ..old word, space: last.space, filled_span: last.filled_span }
    and is_respaced((old word).space, last.space, @is_aligned)

  // A blank that's filled in after another aligned field is at least two spaces from it.
  claim if @is_aligned and (old word).space.is_empty() and not @entry.fields.is_empty() {
    @words.last() is some(written) and only_spaces(written.space) and written.space.size >= 2
  }

  room = word.span.start - @column
  is_indent = @words.is_empty() and (not @is_aligned or @entry.fields.is_empty())
  if is_indent and is_spaces(word.space) {
    word.space = " ".repeat(room)
  } else if word.space.is_empty() {
    word.space = " ".repeat(max(room, field_gap))  // It fills a blank among aligned columns.
  } else if (is_filled or @is_after_mark) and not @words.is_empty() {
    // This is a mark's own padding. Any that stayed inside an aligned field would split it in two.
    splits_field = @is_aligned and is_gap(word.space)
    word.space = if splits_field { " " } else { resized(word.space, max(room, 1)) }
  } else if @is_aligned and is_gap(word.space) and not is_spaces(word.space) {
    gap = refitted(word.space, word.as_read.space_start, Span {
      start: @column,
      end: word.span.start,
    })

    if is_indent or is_gap(gap) { word.space = gap }
  } else {
    word.space = resized(word.space, max(room, field_gap))
  }

  @push(word)
  @is_after_mark = is_filled
}

fn Filler.push(edit self, take word: Word) {
  start = column_after(@column, word.space)
  @column = column_after(start, word.text)
  word.filled_span = Span { start, end: @column }
  @span_end = word.span.end
  @words.push(word)
}

// Two or more spaces are padding. This keeps any other whitespace as it is.
fn resized(take space: Text, width: Int) -> Text {
  claim is_repadded(old space, result)

  if space.size > 1 and is_spaces(space) { " ".repeat(width) } else { space }
}
