// Says after which words a phrase may end, by their punctuation, brackets and quotes.
import unicode

import ./lines { Word }
import ./marks { Meaning, last_character, punctuation }

// How a phrase stands just after one of its words.
pub type Boundary =
  | enclosed            // A bracket or a quote is still open.
  | plain               // Nothing is open, and no punctuation ends the phrase.
  | ending              // The word's last character ends the phrase.
  | quoted_ending(Str)  // Only closing quotation marks come between this and the outermost.

pub fn Boundary.is_ending(self) -> Bool { self is :ending | :quoted_ending(_) }

// The boundary after the last of these words, which begin a phrase.
pub fn boundary_after(words: [Word], meaning: Meaning) -> Boundary {
  var nesting = Nesting(), boundary = Boundary.plain
  for word in words { boundary = nesting.read(word, meaning) }
  boundary
}

// What would close each bracket or quote that's open, from the outermost in.
pub type Nesting { closers: List<Char> }

pub fn Nesting.new() -> Nesting { Nesting { closers: [] } }

pub fn Nesting.is_open(self) -> Bool { not @closers.is_empty() }

// Reads a phrase's next word.
pub fn Nesting.read(edit self, word: Word, meaning: Meaning) -> Boundary {
  from word

  may_nest = not word.is_mark() and word.text.chars.any(is_bracket_or_quote)
  quoted = if may_nest { @open_and_close(word.text, meaning) } else { none }
  if @is_open() { return :enclosed }
  if quoted is some(ending) { return :quoted_ending(ending) }
  if meaning.is_phrase_end(last_character(word.text)) { :ending } else { :plain }
}

// Returns the word's quoted ending, if it has one.
fn Nesting.open_and_close(edit self, word: Str, meaning: Meaning) -> Str? {
  from word

  (start, end) = text_range(word, meaning)
  var quoted: Str? = none, before_run: Str? = none
  for (at, c) in unicode.char_indices(word) {
    // An ending is only carried along an unbroken run of closing quotation marks.
    carried = before_run.take()
    if closer_of(c) is some(closer) and (is_bracket(c) or at < start) {
      @closers.push(closer)
    } else if @closers.last() == c and (is_bracket(c) or at >= end) {
      _ = @closers.pop()
      if is_bracket(c) { continue }
      before = last_character(word[..at])
      before_run = if meaning.is_phrase_end(before) { before } else { carried }
      if not @is_open() { quoted = before_run else quoted }
    }
  }

  quoted
}

// Where a word's text starts and ends, in bytes. It runs from the first letter or digit to the
// last. Failing those, it's what the brackets and quotes leave, as in `"...",`.
fn text_range(word: Str, meaning: Meaning) -> (Size, Size) {
  if range_of(word, c => unicode.is_letter(c) or unicode.is_digit(c)) is some(range) {
    return range
  }

  last = last_character(word)
  is_punctuated = punctuation.contains(last) or meaning.is_phrase_end(last)
  stem = if is_punctuated { word.trim_suffix(last) } else { word }

  // A word with no text at all, such as `",`, has no room for a quote before or after it.
  range_of(stem, c => not is_bracket_or_quote(c)) else (0, word.size)
}

fn range_of(word: Str, is_text: fn(Char) -> Bool) -> (Size, Size)? {
  (before, rest) = unicode.split_prefix_where(word, c => not is_text(c))
  if rest.is_empty() { return none }
  (through_text, _) = unicode.split_suffix_where(word, c => not is_text(c))
  (before.size, through_text.size)
}

table closer_of(opener: Char) -> Char? {
  '('  => ')'
  '['  => ']'
  '“'  => '”'
  '‘'  => '’'
  '"'  => '"'
  else => none
}

fn is_bracket(c: Char) -> Bool { c is '(' | ')' | '[' | ']' }

fn is_quote(c: Char) -> Bool { c is '“' | '”' | '‘' | '’' | '"' }

fn is_bracket_or_quote(c: Char) -> Bool { is_bracket(c) or is_quote(c) }
