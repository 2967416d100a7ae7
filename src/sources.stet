// Decides which words of the field above each mark stands for.
import ./lines { Word }
import ./matching { Reason, match_words }

// Why a mark can't be filled in.
pub type Cause =
  | unclear(Reason)
  | marks_above(List<Size>)  // It depends on these unfilled marks of the entry above.

pub type Source =
  | itself             // It's ordinary text.
  | words(Size, Size)  // It repeats this range of the words above.
  | unfilled(Cause)

// Returns a source for each word of a field.
pub fn find_sources(words: [Word], above: [Word]) -> List<Source> {
  if above.is_empty() { return without_source(words, :unclear(:nothing_above)) }
  if words.any(word => word.is_field_mark()) { return [copy_of(above, 0, above.size)] }
  word_sources(words, above)
}

// The sources in a field none of whose marks can be filled in.
pub fn without_source(words: [Word], cause: Cause) -> List<Source> {
  words.map(word => if word.is_mark() { Source.unfilled(cause) } else { :itself })
}

fn word_sources(words: [Word], above: [Word]) -> List<Source> {
  matches = match_words(words, above)
  uncountable = unfilled_marks(above.filter(word => word.hides_count()))
  List.filled_by(words.size, i => match matches[i] {
    _ if not words[i].is_mark() => Source.itself
    :found(at) => copy_of(above, at, at + 1)
    :unclear(_) if not uncountable.is_empty() => :unfilled(:marks_above(uncountable))
    :unclear(reason) => :unfilled(:unclear(reason))
  })
}

fn copy_of(above: [Word], start: Size, end: Size) -> Source {
  // A mark is filled in exactly when all of its source is known.
  claim (result is :words(_, _)) == every word in above[start..end] { word.unfilled is none }

  needed = unfilled_marks(above[start..end])
  if needed.is_empty() { :words(start, end) } else { :unfilled(:marks_above(needed)) }
}

fn unfilled_marks(words: [Word]) -> List<Size> { words.filter_map(word => word.unfilled) }
