// The marks that a user declares, and how they're recognized among a list's words.
import unicode

import ../specs/fidelity { is_punctuated }

// One of these may follow any mark, as in `do.,`.
pub const punctuation = ",;:."

pub type Meaning =
  | word
  | field
  | phrase(Text)  // It holds the characters that end a phrase.

pub data Mark { text: Text, meaning: Meaning }

// A mark for one word of the entry above.
pub fn Mark.word(text: Str) -> Mark { Mark { text, meaning: :word } }

// A mark for a whole field of the entry above. It only counts when it's alone in its field.
pub fn Mark.field(text: Str) -> Mark { Mark { text, meaning: :field } }

// A mark for the leading words of the entry above, up to the first that ends with one of the
// characters in ends_at. It only counts at the start of a field, or after another phrase mark.
pub fn Mark.phrase(text: Str, ends_at: Str = ",") -> Mark {
  Mark { text, meaning: :phrase(ends_at) }
}

// One use of a mark in a list, with the punctuation that's attached to it, if any.
pub data Ditto { meaning: Meaning, suffix: Text }

// Gives the last word of a mark's source the mark's own punctuation, if it has any. An initial's
// period is kept, and so is one that doesn't end a phrase, since it may belong to an abbreviation.
pub fn Ditto.punctuate(self, word: Str) -> Text {
  claim result == word or is_punctuated(result, word, self)

  if @suffix.is_empty() or word.ends_with(@suffix) { return word }
  last = last_character(word)
  if ",;:".contains(last) {
    // An abbreviation's period serves for the mark's too.
    stem = word.trim_suffix(last)
    return (if @suffix == "." { stem.trim_suffix(".") } else { stem }) + @suffix
  }

  is_replaced = @meaning.is_phrase_end(last) and letters_before_period(word) != 1
  (if is_replaced { word.trim_suffix(last) } else { word }) + @suffix
}

pub fn last_character(word: Str) -> Str {
  var rest = word
  _ = rest.next_back()
  word[rest.size..]
}

// How many letters come just before a word's final period. An accent is part of its letter.
pub fn letters_before_period(word: Str) -> Int {
  stem = word.strip_suffix(".") else return 0
  var count = 0
  for character in unicode.graphemes(stem) {
    count = if character.chars.any(unicode.is_letter) { count + 1 } else { 0 }
  }

  count
}

// Where a word stands in its field. It's leading if only phrase marks come before it.
pub type Position = alone | leading | later

// Where a mark doesn't fit, it's ordinary text, as a phrase mark is in "London — Paris".
table fits(meaning: Meaning, position: Position) -> Bool {
  :field     | :alone             => true
  :phrase(_) | :alone or :leading => true
  :word      | _                  => true
  _          | _                  => false
}

// One text may be declared with several meanings, and the widest that fits wins.
table breadth(meaning: Meaning) -> Int {
  :word      => 1
  :phrase(_) => 2
  :field     => 3
}

// Returns what a word means if it's a mark, or none if it's ordinary text.
pub fn recognize(word: Str, position: Position, marks: [Mark]) -> Ditto? {
  claim is_reading_of(word, result, position, marks)

  fitting = marks.filter(mark => mark.spells(word) and fits(mark.meaning, position))
  best = try fitting.max_by(mark => (mark.text.size, breadth(mark.meaning)))
  Ditto { meaning: best.meaning, suffix: word[best.text.size..] }
}

// Ordinary words are never taken for marks, and no mark is missed.
pub spec fn is_reading_of(word: [u8], reading: Ditto?, position: Position, marks: [Mark]) -> Bool {
  opaque
  ditto = reading else return every mark in marks {
    not counts_at(mark.meaning, position)
      or every ending in ["", ",", ";", ":", "."] { word != mark.text + ending }
  }

  counts_at(ditto.meaning, position)
    and utf8_chars(ditto.suffix).size <= 1
    and (ditto.meaning is :phrase(_) or ditto.suffix.is_empty() or ",;:.".contains(ditto.suffix))
    and any mark in marks {
      word == mark.text + ditto.suffix and ditto.meaning == mark.meaning
    }
}

spec fn counts_at(meaning: Meaning, position: Position) -> Bool {
  match meaning {
    :word => true
    :field => position is :alone
    :phrase(_) => position is not :later
  }
}

fn Mark.spells(self, word: Str) -> Bool {
  suffix = word.strip_prefix(@text) else return false
  if suffix.is_empty() { return true }
  suffix.char_count() == 1 and (punctuation.contains(suffix) or @meaning.is_phrase_end(suffix))
}

pub fn Meaning.is_phrase_end(self, character: Str) -> Bool {
  self is :phrase(ends) and ends.contains(character)
}
