// Finds where the phrase that a mark stands for ends, in the field above.
import unicode

import ./lines { Word }
import ./marks { Ditto, Meaning, last_character, letters_before_period }
import ./matching { Match }

// Returns how many of the words above a phrase mark stands for. The words above begin where the
// phrase does, and following is what comes after the mark in its own field.
pub fn phrase_size(ditto: Ditto, following: [Word], above: [Word]) -> Match {
  first = above.first() else return :unclear(:nothing_above)

  // Under the same mark, filled in or not, it's the same phrase, even if no punctuation ends it.
  if first.phrase is some(phrase) and phrase.meaning == ditto.meaning { return :found(phrase.size) }
  if first.ditto?.meaning == ditto.meaning { return :found(1) }

  match (size_by_punctuation(ditto.meaning, above), size_by_column(following, above)) {
    (:certain(size), some(other)) if other != size => :unclear(:count_and_column_disagree)
    (:doubtful, some(size)) if not ends_phrase(ditto.meaning, above[size - 1]) =>
      :unclear(:count_and_column_disagree)
    (:certain(size), _) | (_, some(size)) => :found(size)
    // In "— Mary" under "Smith John", the mark could be either one word or both.
    (:absent, _) if above.size == 1 or following.is_empty() or not ditto.suffix.is_empty() =>
      :found(above.size)
    else => :unclear(:phrase_has_no_end)
  }
}

type Ending = certain(Size) | doubtful | absent

fn size_by_punctuation(meaning: Meaning, above: [Word]) -> Ending {
  last = above.find_where(word => ends_phrase(meaning, word)) else return :absent
  if above.get(last + 1) is some(next) and may_run_on(above[last].text, next.text) {
    return :doubtful
  }

  :certain(last + 1)
}

fn ends_phrase(meaning: Meaning, word: Word) -> Bool {
  meaning.is_phrase_end(last_character(word.text))
}

// A period after one or two letters ends the name in "Lewis, C. S. Perelandra", and doesn't in
// "Fitzgerald, F. Scott" or "St. John". Nothing tells those apart.
fn may_run_on(word: Str, next: Str) -> Bool {
  1 <= letters_before_period(word) <= 2
    and (next == "&" or (next.chars.first() is some(c) and unicode.is_letter(c)))
}

// If the text after a mark was padded to start under a word, the phrase is all before that word.
fn size_by_column(following: [Word], above: [Word]) -> Size? {
  next = try following.first()
  if not next.is_padded() { return none }
  size = above.partition_point(word => word.span.start < next.span.start)
  if size > 0 and above.get(size)?.span.start == next.span.start { size } else { none }
}
