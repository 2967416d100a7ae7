// Puts an aligned field back together, where a mark's padding split it into pieces.
import ../specs/fidelity { is_regrouping, mark_count, texts_in }
import ./columns { Span, overhead }
import ./lines { Field, has_marks_found, joined, on_first_line, with_gaps }
import ./marks { Mark }
import ./padding { keeps_marks }
import ./sources { trial_sources }

// Joins the pieces that stand under one field. That goes by columns, so it's only for a line that
// can't be ragged.
pub fn rejoin_fields(fields: [Field], above: [Field], marks: [Mark]) -> List<Field> {
  claim is_regrouping(fields, result, marks)

  spans_above = above.map(field => field.span())
  var rejoined = List<Field>()
  runs = fields.chunks_by(field => overhead(field.span(), spans_above))
  for at, pieces in runs {
    spec done = runs[..at].flat_map(run => run)

    invariant texts_in(rejoined) == texts_in(done) and mark_count(rejoined) >= mark_count(done)
    invariant every field in rejoined { fields.has(field) or has_marks_found(field.words, marks) }

    if pieces.size == 1 {
      rejoined.extend(pieces)
      continue
    }

    whole = joined(pieces, marks)
    if keeps_marks(pieces, whole) and is_under_one_field(whole, pieces, above, spans_above) {
      prove mark_count(pieces) <= mark_count([whole])
      prove mark_count(done + pieces) == mark_count(done) + mark_count(pieces)
      rejoined.push(whole)
    } else {
      rejoined.extend(pieces)
    }
  }

  rejoined
}

// Pieces may also be on either side of the field above. Joining those wrongly would cost the line
// below a gap. So that field has to be known, and their marks be in a column or be filled in from
// it.
fn is_under_one_field(whole: Field, pieces: [Field], above: [Field], spans_above: [Span]) -> Bool {
  :one(at) = overhead(whole.span(), spans_above) else return false
  if overhead(pieces[0].span(), spans_above) is :one(_) { return true }
  if on_first_line(above[at].words).any(word => word.unfilled is not none) { return false }
  has_mark_in_column = pieces.any(piece => {
    piece.mark_count() > 0 and overhead(with_gaps(piece.span()), spans_above) is not :nothing
  })

  has_mark_in_column
    or trial_sources(whole.words, above[at].words).all(source => not source.is_left())
}
