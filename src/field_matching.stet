// Pairs a line's fields with those of the entry above: by counting where that works, and otherwise
// by column.
import ../specs/fidelity { is_regrouping, mark_count, texts_in }
import ./columns { Span, line_up, overhead }
import ./lines { Field, field_gap, has_marks_found, joined, on_first_line }
import ./marks { Mark, recognize }
import ./matches { Match, by_column }
import ./notation { Notation }
import ./sources { find_sources }

// Returns a match for each field of a line.
pub fn match_fields(fields: [Field], above: [Field], notation: Notation) -> List<Match> {
  claim if notation.fields is not :aligned {
    every i, matched in result {
      if matched is :found(at) { at == i }
    }
  }

  if notation.fields is :aligned {
    var matches = match_both_ways(fields, above, notation.marks)
      else match_aligned_fields(fields, above, notation.marks)
    for i in marks_in_doubt(fields, above, notation.marks) {
      matches[i] = :unclear(:count_and_column_disagree)
    }

    return matches
  }

  List.filled_by(fields.size, i => if i < above.size {
    Match.found(i)
  } else {
    :unclear(:nothing_above)
  })
}

// A blank field leaves no trace among aligned columns, so two lines with as many fields needn't
// have the same ones. Counting wins only if the columns agree with it, or if the lines are ragged.
fn match_aligned_fields(fields: [Field], above: [Field], marks: [Mark]) -> List<Match> {
  overheads = line_up(fields.map(field => field.span()), above.map(field => field.span()))

  // If the line is spaced alike without its blanks, it may be ragged and not have them at all.
  if fields.find_where(field => field.is_blank_mark()) is some(first_blank)
      and is_alike_without_blanks(fields, above) {
    return List.filled_by(fields.size, i => {
      if i < first_blank { by_column(overheads[i]) } else { :unclear(:count_and_column_disagree) }
    })
  }

  if fields.size != above.size { return overheads.map(by_column) }

  // Lines that are spaced alike may be ragged though nothing shows it, so columns can't win there.
  is_in_columns = not overheads.has(:tangled) and not is_spaced_alike(fields, above)
  is_counted = is_ragged(fields, above, marks)
  List.filled_by(fields.size, i => {
    if is_counted or is_same_column(fields[i].span(), above[i].span()) { return Match.found(i) }

    if is_in_columns { by_column(overheads[i]) } else { :unclear(:count_and_column_disagree) }
  })
}

// A line with the gaps of the one above may be ragged. If it also fits the columns, once some of
// its gaps are taken for marks' padding, a field is only matched where the two readings agree.
fn match_both_ways(fields: [Field], above: [Field], marks: [Mark]) -> List<Match>? {
  if every i in 1..fields.size { not may_share_field(fields[i - 1], fields[i], above) } {
    return none
  }

  pairs = paired_by_gaps(fields, above)
  if pairs.is_empty() { return none }
  (spans_above, later) = (above.map(field => field.span()), later_words(above))
  overheads = fields.map(field => overhead(field.span(), spans_above))
  for i, over in overheads {
    if over is :tangled or (over is :nothing and fields[i].mark_count() > 0) { return none }
  }

  // A ragged line only lacks the fields that the line above did.
  differs = Match.unclear(:count_and_column_disagree)
  var matches = overheads.map(over => {
    if over is :one(at) and above[at].was_blank() { Match.found(at) } else { differs }
  })

  for (i, counted) in pairs {
    matches[i] = if overheads[i] == :one(counted) { :found(counted) } else { differs }
  }

  for i in 1..fields.size {
    :one(at) = overheads[i] else continue
    if overheads[i - 1] != overheads[i] { continue }
    if not is_padding(fields[i - 1], fields[i], marks) { return none }
    if not is_set_under_later_word(fields[i], later, marks) { return none }
    matches[i] = differs
    if not is_first_word_either_way(fields[i - 1], fields[i], above[at]) {
      matches[i - 1] = differs
    }
  }

  matches
}

// Whether a mark is beside the gap between two fields, and one field above reaches over that gap.
fn may_share_field(left: Field, right: Field, above: [Field]) -> Bool {
  if not is_beside_mark(left, right) { return false }
  over = above.get(above.partition_point(field => field.span().end <= right.span().start))
  over is some(field) and field.span().start < left.span().end
}

// Whether a field starts exactly under a later word, or is a word mark under any part of one. A tab
// lines words up by chance.
fn is_set_under_later_word(field: Field, later: [LaterWord], marks: [Mark]) -> Bool {
  span = field.span()
  word = later.get(later.partition_point(word => word.span.end <= span.start)) else return false
  if is_spaced_word_mark(field, marks) { return word.span.start < span.end }
  word.span.start == span.start and not field.gap().has('\t')
}

// Whether left is just a word mark under the first word above. The mark that begins right is then
// reported, and stands for the doubt over the gap between them.
fn is_first_word_either_way(left: Field, right: Field, above: Field) -> Bool {
  left.words is [word]
    and word.ditto?.meaning == :word
    and word.span.start < above.words[0].span.end
    and right.words[0].is_mark()
}

// Padding around a word mark looks like a gap between aligned fields. This puts the pieces back
// together, where they stand under one field.
pub fn rejoin_fields(fields: [Field], above: [Field], marks: [Mark]) -> List<Field> {
  claim is_regrouping(fields, result, marks)

  if is_spaced_alike(fields, above)
      or is_alike_without_blanks(fields, above)
      or not marks_in_doubt(fields, above, marks).is_empty()
      or match_both_ways(fields, above, marks) is not none {
    return fields
  }

  spans_above = above.map(field => field.span())
  var rejoined = List<Field>()
  runs = fields.chunks_by(field => overhead(field.span(), spans_above))
  for at, pieces in runs {
    spec done = runs[..at].flat_map(run => run)

    invariant texts_in(rejoined) == texts_in(done) and mark_count(rejoined) >= mark_count(done)
    invariant every field in rejoined { fields.has(field) or has_marks_found(field.words, marks) }

    if pieces.size == 1 {
      rejoined.extend(pieces)
      continue
    }

    whole = joined(pieces, marks)
    if keeps_marks(pieces, whole) and is_under_one_field(whole, pieces, above, spans_above) {
      prove mark_count(pieces) <= mark_count([whole])
      prove mark_count(done + pieces) == mark_count(done) + mark_count(pieces)
      rejoined.push(whole)
    } else {
      rejoined.extend(pieces)
    }
  }

  rejoined
}

// Pieces may also be on either side of the field above. Joining those wrongly would cost the line
// below a gap. So that field has to be known, and their marks be in a column or be filled in from
// it.
fn is_under_one_field(whole: Field, pieces: [Field], above: [Field], spans_above: [Span]) -> Bool {
  :one(at) = overhead(whole.span(), spans_above) else return false
  if overhead(pieces[0].span(), spans_above) is :one(_) { return true }
  if on_first_line(above[at].words).any(word => word.unfilled is not none) { return false }
  has_mark_in_column = pieces.any(piece => {
    piece.mark_count() > 0 and overhead(with_gaps(piece.span()), spans_above) is not :nothing
  })

  has_mark_in_column
    or find_sources(whole.words, above[at].words, unfilled_count: 0, held: [])
      .all(source => source is not :unfilled(_))
}

// Whether two aligned lines are spaced alike, and not in columns at all. Gaps alone don't show
// that, since a longer name and a blank after it can leave the same gap as the line above has.
pub fn is_ragged(fields: [Field], above: [Field], marks: [Mark]) -> Bool {
  is_spaced_alike(fields, above)
    and (straddles(fields, above) or straddles(above, fields))
    and every i in 1..fields.size {
      not may_be_padding(fields[i - 1..i + 1], above[i - 1], marks)
    }
    and match_both_ways(fields, above, marks) is none
}

// Returns the indexes of the fields that are a word mark which counts as one field above, and
// stands under a later word of another. A table and a ragged list can both look just like that.
pub fn marks_in_doubt(fields: [Field], above: [Field], marks: [Mark]) -> List<Size> {
  if not fields.any(field => is_spaced_word_mark(field, marks)) { return [] }
  pairs = paired_by_gaps(fields, above)
  if pairs.is_empty() { return [] }

  later = later_words(above)
  pairs.filter_map(((i, counted)) => {
    if not is_spaced_word_mark(fields[i], marks) { return none }
    span = fields[i].span()
    first = later.partition_point(word => word.span.end <= span.start)
    end = later.partition_point(word => word.span.start < span.end)
    if any at in first..end { later[at].field != counted } { i } else { none }
  })
}

// Whether a field is just a mark that would be a word mark if the spaces before it were padding.
fn is_spaced_word_mark(field: Field, marks: [Mark]) -> Bool {
  field.words is [word]
    and word.is_mark()
    and not word.space.is_empty()
    and not word.space.ends_with("\t")
    and recognize(word.text, :later, marks)?.meaning == :word
}

// If a line has the gaps of the one above, this gives each field's index with that of the field
// that it counts as. Blanks that repeat make no difference to the gaps on the page.
fn paired_by_gaps(fields: [Field], above: [Field]) -> List<(Size, Size)> {
  if is_spaced_alike(fields, above) { return List.filled_by(fields.size, i => (i, i)) }
  (given, given_above) = (given_indexes(fields), given_indexes(above))
  if given.map(i => fields[i].gap()) != given_above.map(i => above[i].given_gap()) { return [] }
  List.filled_by(given.size, i => (given[i], given_above[i]))
}

fn given_indexes(fields: [Field]) -> List<Size> {
  List.filled_by(fields.size, i => Size(i)).filter(i => not fields[i].was_blank())
}

// A word that isn't the first in the field with this index.
data LaterWord { span: Span, field: Size }

// A word that was filled in may have no columns of its own on the page, and is then left out.
fn later_words(fields: [Field]) -> List<LaterWord> {
  var later = List<LaterWord>()
  for i, field in fields {
    for word in field.words {
      if field.words[0].span.end <= word.span.start < word.span.end {
        later.push(LaterWord { span: word.span, field: i })
      }
    }
  }

  later
}

// Whether the gap between two pieces may be a mark's padding, since each of their words starts just
// where one of the field above does. That shows nothing after a tab, which lines words up by
// chance.
fn may_be_padding(pieces: [Field], above: Field, marks: [Mark]) -> Bool {
  whole = joined(pieces, marks)
  spans = above.words.filter_map(word => if word.has_columns() { word.span } else { none })
  keeps_marks(pieces, whole) and whole.words.all(word => {
    not word.space.has('\t')
      and overhead(word.span, spans) is :one(at)
      and spans[at].start == word.span.start
  })
}

// Whether the gap between two fields is beside a mark that would still count if they were one.
pub fn is_padding(left: Field, right: Field, marks: [Mark]) -> Bool {
  if not is_beside_mark(left, right) { return false }
  pieces: List<Field> = [left, right]
  keeps_marks(pieces, joined(pieces, marks))
}

fn is_beside_mark(left: Field, right: Field) -> Bool {
  left.words.last()?.ditto is not none or right.words.first()?.ditto is not none
}

// Whether the pieces have marks, which still count in the whole. A field mark would turn into
// ordinary text, and so go unreported.
inline fn keeps_marks(pieces: [Field], whole: Field) -> Bool {
  0 < pieces.sum(piece => piece.mark_count()) <= whole.mark_count()
}

// Whether one of the fields is in the same column as two of the others.
fn straddles(fields: [Field], others: [Field]) -> Bool {
  spans = others.map(field => field.span())
  fields.any(field => overhead(with_gaps(field.span()), spans) is :tangled)
}

// Whether a line has the gaps of the one above, either as that was given or as it was filled in.
fn is_spaced_alike(fields: [Field], above: [Field]) -> Bool {
  fields.size == above.size
    and ((every i, field in fields { field.gap() == above[i].given_gap() })
      or every i, field in fields { field.gap() == above[i].gap() })
}

// Whether a line has blanks that repeat, and has the gaps of the one above if they're left out.
fn is_alike_without_blanks(fields: [Field], above: [Field]) -> Bool {
  fields.any(field => field.is_blank_mark())
    and is_spaced_alike(fields.filter(field => not field.is_blank_mark()), above)
}

// Fields in different columns have at least a gap between them.
fn is_same_column(a: Span, b: Span) -> Bool {
  a.start < b.end + field_gap and b.start < a.end + field_gap
}

// The columns that a field has to itself.
pub fn with_gaps(span: Span) -> Span {
  Span { start: span.start - field_gap, end: span.end + field_gap }
}
