// Pairs a line's fields with those of the entry above: by counting where that works, and otherwise
// by column.
import ../specs/fidelity { mark_count }
import ./columns { Span, line_up, overhead }
import ./lines { Field, field_gap, with_gaps }
import ./marks { Mark, recognize }
import ./matches { Match, by_column }
import ./notation { Notation }
import ./padding { has_field_over_gap, is_beside_mark, keeps_marks_if_joined, lines_up_if_joined }

// Returns a match for each field of a line.
pub fn match_fields(fields: [Field], above: [Field], notation: Notation) -> List<Match> {
  claim if notation.fields is not :aligned {
    every i, matched in result {
      if matched is :found(at) { at == i }
    }
  }

  if notation.fields is :aligned {
    var matches = match_both_ways(fields, above, notation.marks)
      else match_aligned_fields(fields, above, notation.marks)
    for i in marks_in_doubt(fields, above, notation.marks) {
      matches[i] = :unclear(:count_and_column_disagree)
    }

    return matches
  }

  List.filled_by(fields.size, i => if i < above.size {
    Match.found(i)
  } else {
    :unclear(:nothing_above)
  })
}

// A blank field leaves no trace among aligned columns, so two lines with as many fields needn't
// have the same ones. Counting wins only if the columns agree with it, or if the lines are ragged.
fn match_aligned_fields(fields: [Field], above: [Field], marks: [Mark]) -> List<Match> {
  overheads = line_up(fields.map(field => field.span()), above.map(field => field.span()))

  // If the line is spaced alike without its blanks, it may be ragged and not have them at all.
  if fields.find_where(field => field.is_blank_mark()) is some(first_blank)
      and is_alike_without_blanks(fields, above) {
    return List.filled_by(fields.size, i => {
      if i < first_blank { by_column(overheads[i]) } else { :unclear(:count_and_column_disagree) }
    })
  }

  if fields.size != above.size { return overheads.map(by_column) }

  // Lines that are spaced alike may be ragged though nothing shows it, so columns can't win there.
  is_in_columns = not overheads.has(:tangled) and not is_spaced_alike(fields, above)
  is_counted = is_ragged(fields, above, marks)
  List.filled_by(fields.size, i => {
    if is_counted or is_same_column(fields[i].span(), above[i].span()) { return Match.found(i) }

    if is_in_columns { by_column(overheads[i]) } else { :unclear(:count_and_column_disagree) }
  })
}

// A line with the gaps of the one above may be ragged. If it also fits the columns, once some of
// its gaps are taken for marks' padding, a field is only matched where the two readings agree.
pub fn match_both_ways(fields: [Field], above: [Field], marks: [Mark]) -> List<Match>? {
  may_be_padded = any i in 1..fields.size {
    is_beside_mark(fields[i - 1], fields[i]) and has_field_over_gap(fields[i - 1], fields[i], above)
  }

  if not may_be_padded { return none }

  pairs = paired_by_gaps(fields, above)
  if pairs.is_empty() { return none }
  (spans_above, later) = (above.map(field => field.span()), later_words(above))
  overheads = fields.map(field => overhead(field.span(), spans_above))
  for i, over in overheads {
    if over is :tangled or (over is :nothing and fields[i].mark_count() > 0) { return none }
  }

  // A ragged line only lacks the fields that the line above did.
  differs = Match.unclear(:count_and_column_disagree)
  var matches = overheads.map(over => {
    if over is :one(at) and above[at].was_blank() { Match.found(at) } else { differs }
  })

  for (i, counted) in pairs {
    matches[i] = if overheads[i] == :one(counted) { :found(counted) } else { differs }
  }

  for i in 1..fields.size {
    :one(at) = overheads[i] else continue
    if overheads[i - 1] != overheads[i] { continue }
    if not keeps_marks_if_joined(fields[i - 1], fields[i], marks) { return none }
    if not is_set_under_later_word(fields[i], later, marks) { return none }
    matches[i] = differs
    if not is_first_word_either_way(fields[i - 1], fields[i], above[at]) {
      matches[i - 1] = differs
    }
  }

  matches
}

// Whether a field starts exactly under a later word, or is a word mark under any part of one. A tab
// lines words up by chance.
fn is_set_under_later_word(field: Field, later: [LaterWord], marks: [Mark]) -> Bool {
  span = field.span()
  word = later.get(later.partition_point(word => word.span.end <= span.start)) else return false
  if is_spaced_word_mark(field, marks) { return word.span.start < span.end }
  word.span.start == span.start and not field.gap().has('\t')
}

// Whether left is just a word mark under the first word above. The mark that begins right is then
// reported, and stands for the doubt over the gap between them.
fn is_first_word_either_way(left: Field, right: Field, above: Field) -> Bool {
  left.words is [word]
    and word.ditto?.meaning == :word
    and word.span.start < above.words[0].span.end
    and right.words[0].is_mark()
}

// Whether two aligned lines are spaced alike, and not in columns at all. Gaps alone don't show
// that, since a longer name and a blank after it can leave the same gap as the line above has.
pub fn is_ragged(fields: [Field], above: [Field], marks: [Mark]) -> Bool {
  is_spaced_alike(fields, above)
    and (straddles(fields, above) or straddles(above, fields))
    and every i in 1..fields.size {
      not lines_up_if_joined(fields[i - 1..i + 1], above[i - 1], marks)
    }
    and match_both_ways(fields, above, marks) is none
}

// Returns the indexes of the fields that are a word mark which counts as one field above, and
// stands under a later word of another. A table and a ragged list can both look just like that.
pub fn marks_in_doubt(fields: [Field], above: [Field], marks: [Mark]) -> List<Size> {
  if not fields.any(field => is_spaced_word_mark(field, marks)) { return [] }
  pairs = paired_by_gaps(fields, above)
  if pairs.is_empty() { return [] }

  later = later_words(above)
  pairs.filter_map(((i, counted)) => {
    if not is_spaced_word_mark(fields[i], marks) { return none }
    span = fields[i].span()
    first = later.partition_point(word => word.span.end <= span.start)
    end = later.partition_point(word => word.span.start < span.end)
    if any at in first..end { later[at].field != counted } { i } else { none }
  })
}

// Whether a field is just a mark that would be a word mark if the spaces before it were padding.
fn is_spaced_word_mark(field: Field, marks: [Mark]) -> Bool {
  field.words is [word]
    and word.is_mark()
    and not word.space.is_empty()
    and not word.space.ends_with("\t")
    and recognize(word.text, :later, marks)?.meaning == :word
}

// If a line has the gaps of the one above, this gives each field's index with that of the field
// that it counts as. Blanks that repeat make no difference to the gaps on the page.
fn paired_by_gaps(fields: [Field], above: [Field]) -> List<(Size, Size)> {
  if is_spaced_alike(fields, above) { return List.filled_by(fields.size, i => (i, i)) }
  (given, given_above) = (given_indexes(fields), given_indexes(above))
  if given.map(i => fields[i].gap()) != given_above.map(i => above[i].given_gap()) { return [] }
  List.filled_by(given.size, i => (given[i], given_above[i]))
}

fn given_indexes(fields: [Field]) -> List<Size> {
  List.filled_by(fields.size, i => Size(i)).filter(i => not fields[i].was_blank())
}

// A word that isn't the first in the field with this index.
data LaterWord { span: Span, field: Size }

// A word that was filled in may have no columns of its own on the page, and is then left out.
fn later_words(fields: [Field]) -> List<LaterWord> {
  var later = List<LaterWord>()
  for i, field in fields {
    for word in field.words {
      if field.words[0].span.end <= word.span.start < word.span.end {
        later.push(LaterWord { span: word.span, field: i })
      }
    }
  }

  later
}

// Whether one of the fields is in the same column as two of the others.
fn straddles(fields: [Field], others: [Field]) -> Bool {
  spans = others.map(field => field.span())
  fields.any(field => overhead(with_gaps(field.span()), spans) is :tangled)
}

// Whether a line has the gaps of the one above, either as that was given or as it was filled in.
pub fn is_spaced_alike(fields: [Field], above: [Field]) -> Bool {
  fields.size == above.size
    and ((every i, field in fields { field.gap() == above[i].given_gap() })
      or every i, field in fields { field.gap() == above[i].gap() })
}

// Whether a line has blanks that repeat, and has the gaps of the one above if they're left out.
pub fn is_alike_without_blanks(fields: [Field], above: [Field]) -> Bool {
  fields.any(field => field.is_blank_mark())
    and is_spaced_alike(fields.filter(field => not field.is_blank_mark()), above)
}

// Fields in different columns have at least a gap between them.
fn is_same_column(a: Span, b: Span) -> Bool {
  a.start < b.end + field_gap and b.start < a.end + field_gap
}
