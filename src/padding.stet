// A mark is often padded to the width of what it stands for, and among aligned fields that padding
// looks just like a gap. These are the signs that the gap between two fields may be padding.
import ./columns { overhead }
import ./lines { Field, joined }
import ./marks { Mark }

pub fn is_beside_mark(left: Field, right: Field) -> Bool {
  left.words.last()?.ditto is not none or right.words.first()?.ditto is not none
}

// Whether one field above reaches right across the gap.
pub fn has_field_over_gap(left: Field, right: Field, above: [Field]) -> Bool {
  over = above.get(above.partition_point(field => field.span().end <= right.span().start))
  over is some(field) and field.span().start < left.span().end
}

// Whether the gap between two fields is beside a mark that would still count if they were one.
pub fn keeps_marks_if_joined(left: Field, right: Field, marks: [Mark]) -> Bool {
  if not is_beside_mark(left, right) { return false }
  pieces: List<Field> = [left, right]
  keeps_marks(pieces, joined(pieces, marks))
}

// Whether the gap between two pieces may be a mark's padding, since each of their words starts just
// where one of the field above does. That shows nothing after a tab, which lines words up by
// chance.
pub fn lines_up_if_joined(pieces: [Field], above: Field, marks: [Mark]) -> Bool {
  whole = joined(pieces, marks)
  spans = above.words.filter_map(word => if word.has_columns() { word.span } else { none })
  keeps_marks(pieces, whole) and whole.words.all(word => {
    not word.space.has('\t')
      and overhead(word.span, spans) is :one(at)
      and spans[at].start == word.span.start
  })
}

// Whether the pieces have marks, which still count in the whole. A field mark would turn into
// ordinary text, and so go unreported.
pub inline fn keeps_marks(pieces: [Field], whole: Field) -> Bool {
  0 < pieces.sum(piece => piece.mark_count()) <= whole.mark_count()
}
