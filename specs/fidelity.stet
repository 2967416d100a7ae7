// What it means for an expanded entry to be true to the line that was given. None of this is ever
// run.
import unicode

import ../src/filling { Unfilled }
import ../src/lines { Field, Word, has_marks_found }
import ../src/marks { Ditto, Mark, Meaning }
import ../src/notation { Fields, Notation }

// The fields that were read are filled in, though aligned ones may be put together first.
pub spec fn fills_line(
  fields: [Field],
  written: [Field],
  above: [Field],
  notation: Notation,
) -> Bool {
  fills_fields(fields, written, above, notation.fields)
    or (notation.fields is :aligned and any given: List<Field> {
      is_regrouping(fields, given, notation.marks) and fills_fields(given, written, above, :aligned)
    })
}

// The same words are in the same order, and no mark has turned into ordinary text.
pub spec fn is_regrouping(fields: [Field], given: [Field], marks: [Mark]) -> Bool {
  texts_in(given) == texts_in(fields)
    and mark_count(given) >= mark_count(fields)
    and every field in given { fields.has(field) or has_marks_found(field.words, marks) }
}

pub spec fn texts_in(fields: [Field]) -> [[u8]] { fields.flat_map(field => texts_of(field.words)) }

pub spec fn texts_of(words: [Word]) -> [[u8]] {
  words.map(word => word.space.bytes + word.text.bytes)
}

pub spec fn mark_count(fields: [Field]) -> Int {
  fields.sum(field => marks_among(field.words).size)
}

// Each field is filled in from one field above. Unless the fields are aligned, that's the one with
// the same number.
pub spec fn fills_fields(given: [Field], written: [Field], above: [Field], layout: Fields) -> Bool {
  written.size == given.size and every i in 0..given.size {
    fills_field(given[i], written[i], [], layout is :aligned) or any source in 0..above.size {
      (layout is :aligned or source == i)
        and fills_field(given[i], written[i], above[source].words, layout is :aligned)
    }
  }
}

pub spec fn fills_field(given: Field, written: Field, above: [Word], is_aligned: Bool) -> Bool {
  fills_words(given.words, written.words, above, is_aligned)
    and is_repadded(given.trailing, written.trailing)
}

// The given words are all there, in order, and there are no others but those that marks stand for.
pub spec fn fills_words(given: [Word], written: [Word], above: [Word], is_aligned: Bool) -> Bool {
  opaque

  decreases given.size

  last = given.last() else return written.is_empty()
  any cut in 0..written.size {
    fills_words(given[..given.size - 1], written[..cut], above, is_aligned)
      and fills_word(last, written[cut..], above, is_aligned)
  }
}

// A word is kept, or if it's a mark, it may be replaced by a run of the words above.
pub spec fn fills_word(given: Word, written: [Word], above: [Word], is_aligned: Bool) -> Bool {
  opaque
  first = written.first() else return false
  if not is_respaced(given.space, first.space, is_aligned) { return false }
  if written.size == 1 and is_kept(given, first) { return true }
  ditto = given.ditto else return false
  is_right_size(ditto.meaning, written.size, above.size)
    and any start in 0..above.size - written.size + 1 {
      is_copy(written, above[start..start + written.size], ditto)
    }
}

pub spec fn is_kept(given: Word, written: Word) -> Bool {
  written.text == given.text
    and written.ditto == given.ditto
    and written.as_read.line_column == given.as_read.line_column
}

pub spec fn is_right_size(meaning: Meaning, size: Int, size_above: Int) -> Bool {
  match meaning {
    :word => size == 1
    :field => size == size_above
    :phrase(_) => true
  }
}

// No word of the source is an unfilled mark. Only the last may differ, by the mark's punctuation.
pub spec fn is_copy(written: [Word], source: [Word], ditto: Ditto) -> Bool {
  written.size == source.size and every i, word in written {
    is_copied_word(word, source[i], i == 0, i == source.size - 1, ditto)
  }
}

pub spec fn is_copied_word(
  word: Word,
  source: Word,
  is_first: Bool,
  is_last: Bool,
  ditto: Ditto,
) -> Bool {
  source.unfilled is none
    and word.ditto is none
    and (is_first or word.space == source.space)
    and (word.text == source.text or (is_last and is_punctuated(word.text, source.text, ditto)))
}

// The mark's punctuation is added to the word, or takes the place of its closing punctuation.
pub spec fn is_punctuated(result_word: [u8], word: [u8], ditto: Ditto) -> Bool {
  ditto.suffix.size > 0 and any kept in max(word.size - 4, 0)..word.size + 1 {
    may_be_replaced(word[kept..], ditto.meaning)
      and (result_word == word[..kept] + ditto.suffix
        or (result_word == word[..kept] and result_word.ends_with(ditto.suffix)))
  }
}

spec fn may_be_replaced(ending: [u8], meaning: Meaning) -> Bool {
  ending == ""
    or ending == ","
    or ending == ";"
    or ending == ":"
    or (meaning is :phrase(ends) and ends.bytes.contains(ending))
}

// Among aligned fields, a gap before a word may also lose characters and gain spaces.
pub spec fn is_respaced(given: Str, written: [u8], is_aligned: Bool) -> Bool {
  is_repadded(given, written)
    or (is_aligned
      and is_field_gap(given)
      and every byte in written { byte == ' ' or given.bytes.has(byte) })
}

// A gap has a tab in it, or is at least two columns wide.
pub spec fn is_field_gap(space: Str) -> Bool {
  space.has('\t') or unicode.display_width(space) >= 2
}

// Whitespace is kept, unless it's only spaces.
pub spec fn is_repadded(given: [u8], written: [u8]) -> Bool {
  written == given or (only_spaces(given) and only_spaces(written))
}

pub spec fn only_spaces(text: [u8]) -> Bool {
  every byte in text { byte == ' ' }
}

pub spec fn marks_among(words: [Word]) -> [Word] { words.filter(word => word.ditto is not none) }

pub spec fn marks_in(fields: [Field]) -> [Word] {
  fields.flat_map(field => marks_among(field.words))
}

// The marks that are still in an entry are just those that it lists as unfilled.
pub spec fn are_listed(marks: [Word], unfilled: [Unfilled]) -> Bool {
  marks.size == unfilled.size and every i, mark in marks {
    mark.unfilled is some(index)
      and index == i
      and unfilled[i].text == mark.text
      and unfilled[i].column == mark.as_read.line_column
  }
}
