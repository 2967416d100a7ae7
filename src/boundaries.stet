// Says after which words a phrase may end, by their punctuation, brackets and quotes.
import unicode

import ./lines { Word }
import ./marks { Meaning, last_character, punctuation }

// How a phrase stands just after one of its words.
pub type Boundary =
  | enclosed            // A bracket or a quote is still open.
  | plain               // Nothing is open, and no punctuation ends the phrase.
  | ending              // The word's last character ends the phrase.
  | quoted_ending(Str)  // Only closing quotation marks come between this and the outermost.

pub fn Boundary.is_ending(self) -> Bool { self is :ending | :quoted_ending(_) }

// The boundary after the last of these words, which begin a phrase.
pub fn boundary_after(words: [Word], meaning: Meaning) -> Boundary {
  var nesting = Nesting(), boundary = Boundary.plain
  for word in words { boundary = nesting.read(word, meaning) }
  boundary
}

// A `’` straight after a letter closed a quote in the word with the index first, and one in the
// word last had nothing to close. So the first may be an apostrophe, and the quote may run to the
// last.
pub data DoubtfulQuote { first: Size, last: Size }

// Of all those in a field, this is from the earliest to the latest.
pub fn find_doubtful_quote(words: [Word], meaning: Meaning) -> DoubtfulQuote? {
  if words.count(word => not word.text.is_ascii() and word.text.contains("’")) < 2 { return none }
  var nesting = Nesting(), first: Size? = none, last = 0
  for i, word in words {
    spare_before = nesting.spare_closers
    _ = nesting.read(word, meaning)
    if nesting.has_closed_after_letter and first is none { first = i }
    if nesting.spare_closers > spare_before { last = i }
  }

  if first is some(start) and start < last { DoubtfulQuote { first: start, last } } else { none }
}

// Whether the phrase from start up to end stops inside the quote. So does one that runs past an
// ending just before the last closing quotation mark, as in `‘Boys’ Own,’ reviewed,`.
pub fn DoubtfulQuote.hides_end(
  self,
  words: [Word],
  start: Size,
  end: Size,
  meaning: Meaning,
) -> Bool {
  if @first < end <= @last { return true }
  if not (start <= @last < end - 1) { return false }
  (quoted, _) = unicode.split_suffix_where(words[@last].text, is_quote)
  meaning.is_phrase_end(last_character(quoted))
    and boundary_after(words[start..@last + 1], meaning) is not :enclosed
}

pub type Nesting {
  // What would close each bracket or quote that's open, from the outermost in.
  closers: List<Char>,
  has_closed_after_letter: Bool,  // Whether a `’` straight after a letter has closed a quote.
  spare_closers: Size,            // How many times a closing `’` has had nothing to close.
}

pub fn Nesting.new() -> Nesting {
  Nesting { closers: [], has_closed_after_letter: false, spare_closers: 0 }
}

pub fn Nesting.is_open(self) -> Bool { not @closers.is_empty() }

// Reads a phrase's next word.
pub fn Nesting.read(edit self, word: Word, meaning: Meaning) -> Boundary {
  from word

  may_nest = not word.is_mark() and word.text.chars.any(is_bracket_or_quote)
  quoted = if may_nest { @open_and_close(word.text, meaning) } else { none }
  if @is_open() { return :enclosed }
  if quoted is some(ending) { return :quoted_ending(ending) }
  if meaning.is_phrase_end(last_character(word.text)) { :ending } else { :plain }
}

// Returns the word's quoted ending, if it has one.
fn Nesting.open_and_close(edit self, word: Str, meaning: Meaning) -> Str? {
  from word

  (start, end) = text_range(word, meaning)
  var quoted: Str? = none, before_run: Str? = none
  for (at, c) in unicode.char_indices(word) {
    // An ending is only carried along an unbroken run of closing quotation marks.
    carried = before_run.take()
    if closer_of(c) is some(closer) and (is_bracket(c) or at < start) {
      @closers.push(closer)
    } else if @closers.last() == c and (is_bracket(c) or at >= end) {
      _ = @closers.pop()
      if is_bracket(c) { continue }
      if c == '’' and ends_with_letter(word[..at]) { @has_closed_after_letter = true }
      before = last_character(word[..at])
      before_run = if meaning.is_phrase_end(before) { before } else { carried }
      if not @is_open() { quoted = before_run else quoted }
    } else if c == '’' and at >= end {
      @spare_closers += 1
    }
  }

  quoted
}

// An accent is part of its letter.
fn ends_with_letter(text: Str) -> Bool {
  text[unicode.grapheme_start(text, text.size - 1)..].chars.any(unicode.is_letter)
}

// Where a word's text starts and ends, in bytes. It runs from the first letter or digit to the
// last. Failing those, it's what the brackets and quotes leave, as in `"...",`.
fn text_range(word: Str, meaning: Meaning) -> (Size, Size) {
  if range_of(word, c => unicode.is_letter(c) or unicode.is_digit(c)) is some(range) {
    return range
  }

  last = last_character(word)
  is_punctuated = punctuation.contains(last) or meaning.is_phrase_end(last)
  stem = if is_punctuated { word.trim_suffix(last) } else { word }

  // A word with no text at all, such as `",`, has no room for a quote before or after it.
  range_of(stem, c => not is_bracket_or_quote(c)) else (0, word.size)
}

fn range_of(word: Str, is_text: fn(Char) -> Bool) -> (Size, Size)? {
  (before, rest) = unicode.split_prefix_where(word, c => not is_text(c))
  if rest.is_empty() { return none }
  (through_text, _) = unicode.split_suffix_where(word, c => not is_text(c))
  (before.size, through_text.size)
}

table closer_of(opener: Char) -> Char? {
  '('  => ')'
  '['  => ']'
  '“'  => '”'
  '‘'  => '’'
  '"'  => '"'
  else => none
}

fn is_bracket(c: Char) -> Bool { c is '(' | ')' | '[' | ']' }

pub fn is_quote(c: Char) -> Bool { c is '“' | '”' | '‘' | '’' | '"' }

fn is_bracket_or_quote(c: Char) -> Bool { is_bracket(c) or is_quote(c) }
