// Finds where the phrase that a mark stands for ends, in the field above.
import unicode

import ./boundaries { DoubtfulQuote, Nesting, boundary_after, find_doubtful_quote, is_quote }
import ./lines { Columns, Word }
import ./marks { Ditto, Meaning, letters_before_period }
import ./reasons { Reason }

// How many of the words above a phrase mark stands for, or why that isn't clear.
pub type PhraseSize = words(Size) | unclear(Reason)

// Finds the phrases of one field above. It searches that for a doubtful quote just once, however
// many marks ask.
pub type PhraseFinder { pub readonly words: [Word], quote: DoubtfulQuote? }

pub fn PhraseFinder.new(words: [Word], meaning: Meaning) -> PhraseFinder {
  PhraseFinder { words, quote: find_doubtful_quote(words, meaning) }
}

// The size of the phrase that begins at the index start. Following is what comes after its mark in
// the mark's own field, and any padding before that is compared with these columns above.
pub fn PhraseFinder.phrase_size(
  self,
  start: Size,
  ditto: Ditto,
  following: [Word],
  columns: Columns,
) -> PhraseSize {
  first = @words.get(start) else return :unclear(:nothing_above)
  by_column = size_by_column(following, @words[start..], columns)

  // Under the same mark, filled in or not, it's the same phrase, even if no punctuation ends it.
  // Only padding to a word of the filled-in line can make it another.
  padded_size: Size? = if columns is :as_filled { by_column } else { none }
  if first.ditto?.meaning == ditto.meaning { return :words(padded_size else 1) }
  if padded_size is none and first.phrase is some(phrase) and phrase.meaning == ditto.meaning {
    return :words(phrase.size)
  }

  found = size_in_full(ditto, following, @words[start..], by_column)
  if found is :words(size)
      and @quote is some(quote)
      and quote.hides_end(@words, start, start + size, ditto.meaning) {
    return :unclear(:phrase_has_no_end)
  }

  found
}

// The words above begin where the phrase does, and are read as if they'd been written in full.
fn size_in_full(ditto: Ditto, following: [Word], above: [Word], by_column: Size?) -> PhraseSize {
  match (size_by_punctuation(ditto.meaning, above), by_column) {
    (:certain(size), some(other)) if other != size => :unclear(:count_and_column_disagree)
    (:doubtful, some(size)) if not boundary_after(above[..size], ditto.meaning).is_ending() =>
      :unclear(:count_and_column_disagree)
    (:certain(size), _) => :words(size)
    (_, some(size)) if boundary_after(above[..size], ditto.meaning) is :enclosed =>
      :unclear(:phrase_has_no_end)
    (_, some(size)) => :words(size)
    // In "— Mary" under "Smith John", the mark could be either one word or both.
    (:absent, _) if above.size == 1 or following.is_empty() or not ditto.suffix.is_empty() =>
      :words(above.size)
    else => :unclear(:phrase_has_no_end)
  }
}

// The columns above that the phrase mark which begins words goes by, if the mark before it went by
// earlier. Under the same mark, one that's padded to a later word of the filled-in line is read as
// if that line had been written in full, and so are the phrase marks after it.
pub fn columns_for(words: [Word], above: [Word], earlier: Columns) -> Columns {
  first = above.first() else return earlier
  is_under_same_mark = (first.phrase?.meaning else first.ditto?.meaning) == words[0].ditto?.meaning
  if is_under_same_mark and size_by_column(words[1..], above, :as_filled) is not none {
    :as_filled
  } else {
    earlier
  }
}

// Whether the mark that begins words stands for just what the same mark above does, which is
// unfilled. Padding that stops beneath that mark's own may be lined up with a word that it hides.
pub fn repeats_unfilled_mark(words: [Word], above: [Word]) -> Bool {
  if above.first()?.ditto?.meaning != words[0].ditto?.meaning { return false }
  next = words.get(1) else return true
  if not next.is_padded() { return true }
  above.get(1) is some(after)
    and after.filled_span.start <= next.span.start
    and size_by_column(words[1..], above, :as_filled) is none | some(1)
}

// The mark as it applies to its source. A phrase that ends inside its closing quotation mark is
// copied as it is, so there the mark's own punctuation is dropped.
pub fn applied_to(ditto: Ditto, source: [Word]) -> Ditto {
  is_quoted = ditto.meaning is :phrase(_)
    and not ditto.suffix.is_empty()
    and source.last() is some(last)
    and last.text.chars.any(is_quote)
    and boundary_after(source, ditto.meaning) is :quoted_ending(_)
  if is_quoted { Ditto { ..ditto, suffix: "" } } else { ditto }
}

type Ending = certain(Size) | doubtful | absent | unclosed

fn size_by_punctuation(meaning: Meaning, above: [Word]) -> Ending {
  var nesting = Nesting()
  for i, word in above {
    if not nesting.read(word, meaning).is_ending() { continue }
    if may_run_on(word.text, above[i + 1..]) { return :doubtful }
    return :certain(i + 1)
  }

  if nesting.is_open() { :unclosed } else { :absent }
}

// A period after one or two letters ends the name in "Lewis, C. S. Perelandra", and doesn't in
// "Fitzgerald, F. Scott" or "St. John". Nothing tells those apart.
fn may_run_on(word: Str, following: [Word]) -> Bool {
  if not (1 <= letters_before_period(word) <= 2) { return false }
  for next in following {
    (_, text) = unicode.split_prefix_where(next.text, is_opening)
    if text.chars.first() is some(c) { return text == "&" or unicode.is_letter(c) }
    if next.is_mark() { break }
  }

  false
}

// Before a word's text, any quotation mark opens. This takes in those that don't enclose a phrase.
fn is_opening(c: Char) -> Bool {
  c is '"' | '\''
    or unicode.category(c) is :open_punctuation | :initial_punctuation | :final_punctuation
}

// If the text after a mark was padded to start under a word, the phrase is all before that word.
fn size_by_column(following: [Word], above: [Word], columns: Columns) -> Size? {
  next = try following.first()
  if not next.is_padded() { return none }
  size = above.partition_point(word => word.span_in(columns).start < next.span.start)
  over = try above.get(size)
  is_lined_up = over.has_columns() and over.span_in(columns).start == next.span.start
  if size > 0 and is_lined_up { size } else { none }
}
