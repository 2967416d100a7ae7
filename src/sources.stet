// Decides which words of the field above each mark stands for.
import ../specs/fidelity { is_right_size }
import ./holds { FieldHolds, no_field_holds }
import ./lines { Columns, Field, Word, on_first_line }
import ./marks { Meaning }
import ./matches { Match }
import ./phrases { PhraseFinder, columns_for, repeats_unfilled_mark }
import ./reasons { Cause, Reason }
import ./word_matching { is_set_off, match_words }

pub type Source =
  | itself              // It's ordinary text.
  | words(Size, Size)   // It repeats this range of the words above.
  | unfilled(Cause)     // It's left.
  | after_phrase(Size)  // It's left, and depends on its field's unfilled mark with this index.

pub fn Source.is_left(self) -> Bool { self is :unfilled(_) | :after_phrase(_) }

// Only ordinary text stands for itself, and a mark is only filled in from words that are known.
pub spec fn may_be_source(source: Source, word: Word, above: [Word]) -> Bool {
  match source {
    :itself => word.ditto is none
    :unfilled(_) | :after_phrase(_) => word.ditto is not none
    :words(start, end) => word.ditto is some(ditto)
      and start <= end <= above.size
      and is_right_size(ditto.meaning, end - start, above.size)
      and every i in start..end { above[i].unfilled is none }
  }
}

pub spec fn may_be_sources(sources: [Source], words: [Word], above: [Word]) -> Bool {
  sources.size == words.size
    and every i in 0..words.size { may_be_source(sources[i], words[i], above) }
}

// Returns a source for each word of a field, which has this match among the fields above.
pub inline fn find_sources(
  words: [Word],
  matched: Match,
  above: [Field],
  holds: FieldHolds,
) -> List<Source> {
  claim may_be_sources(result, words, if matched is :found(at) { above[at].words } else { [] })

  holds.applied_to(match matched {
    :found(at) => sources_under(words, above[at].words, holds)
    _ if above.is_empty() => without_source(words, :first_on_page)
    :unclear(reason) => without_source(words, reason)
  })
}

// The sources that a field's words would have under these, if nothing were held.
pub fn trial_sources(words: [Word], above: [Word]) -> List<Source> {
  sources_under(words, above, no_field_holds)
}

// A held mark still gets its source here. But counting can't go on past a held phrase mark.
fn sources_under(words: [Word], above: [Word], holds: FieldHolds) -> List<Source> {
  claim may_be_sources(result, words, above)

  if above.is_empty() { return without_source(words, :nothing_above) }
  if words.any(word => word.is_field_mark()) {
    if words.size > 1 { panic("a field mark is alone in its field") }
    return [copy_of(above, 0, above.size)]
  }

  meaning = words.first()?.ditto?.meaning else Meaning.word
  if meaning is :word { return word_sources(words, above, 0) }

  finder = PhraseFinder(above, meaning)
  var sources = List<Source>(), used = 0, left_count = 0, columns = Columns.as_given
  for i, word in words {
    invariant may_be_sources(sources, words[..i], above)

    if not word.is_phrase_mark() { break }
    columns = columns_for(words[i..], above[used..], earlier: columns)
    source = phrase_source(words, i, above, used, finder, columns)
    sources.push(source)
    if source is :words(_, end) and not holds.has(i) {
      used = end
    } else if repeats_unfilled_mark(words[i..], above[used..]) {
      // It stands for one word of the field above, so counting can go on.
      used += 1
      left_count += 1
    } else {
      return sources + after_unknown_phrase(words[i..], above, used, left_count)
    }
  }

  sources + word_sources(words[sources.size..], above, used)
}

// The source of words[i], whose phrase begins at above[start].
fn phrase_source(
  words: [Word],
  i: Size,
  above: [Word],
  start: Size,
  finder: PhraseFinder,
  columns: Columns,
) -> Source {
  claim if words[i].is_phrase_mark() { may_be_source(result, words[i], above) }

  ditto = words[i].ditto else panic("only a mark has a source")
  match finder.phrase_size(start, ditto, words[i + 1..], columns) {
    :words(size)
      if is_set_off(words, i, above) and is_under(words[i], above[start + size..], columns) =>
        :unfilled(:unclear(:count_and_column_disagree))
    :words(size) => copy_of(above, start, start + size)
    // An unfilled mark above may hide the punctuation that ends the phrase.
    :unclear(reason) => blame(unfilled_marks(above[start..]), reason)
  }
}

// Whether a mark starts somewhere beneath these words.
fn is_under(mark: Word, words: [Word], columns: Columns) -> Bool {
  last = words.last() else return false
  words[0].span_in(columns).start <= mark.span.start < last.span_in(columns).end
}

// Returns the sources of all but the first word, a phrase mark with this index among its field's
// unfilled marks. Counting can't go on past it, so only a column can make a later mark clear.
fn after_unknown_phrase(words: [Word], above: [Word], start: Size, index: Size) -> List<Source> {
  proved require not words.is_empty() and words.all(word => not word.is_field_mark())
  claim may_be_sources(result, words[1..], above)

  sources = word_sources(words, above, start)
  List.filled_by(words.size - 1, i => {
    is_lost = words[i + 1].is_phrase_mark() or sources[i + 1] is :unfilled(:unclear(_))
    if is_lost { Source.after_phrase(index) } else { sources[i + 1] }
  })
}

// The sources in a field none of whose marks can be filled in.
fn without_source(words: [Word], reason: Reason) -> List<Source> {
  words.map(word => if word.is_mark() { Source.unfilled(:unclear(reason)) } else { :itself })
}

// Matches words against those of the first line above, from the index start.
fn word_sources(words: [Word], above: [Word], start: Size) -> List<Source> {
  proved require words.all(word => not word.is_field_mark())
  claim may_be_sources(result, words, above)

  candidates = on_first_line(above[start..])
  matches = match_words(words, candidates)
  uncountable = unfilled_marks(candidates.filter(word => word.hides_count()))
  List.filled_by(words.size, i => match matches[i] {
    _ if not words[i].is_mark() => Source.itself
    :found(at) => copy_of(above, start + at, start + at + 1)
    :unclear(reason) => blame(uncountable, reason)
  })
}

// A mark that wasn't matched depends on the unfilled marks above that got in the way, if any did.
fn blame(obstacles: [Size], reason: Reason) -> Source {
  :unfilled(if obstacles.is_empty() { :unclear(reason) } else { :marks_above(obstacles) })
}

fn copy_of(above: [Word], start: Size, end: Size) -> Source {
  // A mark is filled in exactly when all of its source is known.
  claim (result is :words(_, _)) == every word in above[start..end] { word.unfilled is none }
  claim start <= end <= above.size
  claim result == :words(start, end) or result is :unfilled(:marks_above(_))

  // Otherwise it depends on just those words of its source that aren't.
  claim if result is :unfilled(:marks_above(needed)) {
    every index: Size {
      needed.has(index) == any word in above[start..end] { word.unfilled == index }
    }
  }

  needed = unfilled_marks(above[start..end])
  if needed.is_empty() { :words(start, end) } else { :unfilled(:marks_above(needed)) }
}

fn unfilled_marks(words: [Word]) -> List<Size> { words.filter_map(word => word.unfilled) }
