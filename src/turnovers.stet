// Reads the lines that continue an entry. They're never changed.
import ./columns { Span }
import ./filling { Entry, Unfilled }
import ./lines { Field, Word }

// The marks in a turnover's fields, none of which is filled in.
pub fn marks_left(turnover: [Field]) -> List<Unfilled> {
  marks = turnover.flat_map(field => field.words.filter(word => word.is_mark()))
  marks.map(mark => Unfilled {
    text: mark.text,
    column: mark.line_column,
    cause: :unclear(:in_turnover),
  })
}

// Adds a turnover's words to the entry's fields, for the next entry's marks to repeat. If the entry
// started on an earlier page, no mark can.
pub fn joined_on(take entry: Entry, turnover: [Field]) -> Entry {
  if entry.is_top_of_page() { return entry }
  var next_unfilled: Size = entry.unfilled.size
  for piece in turnover {
    at = nearest_field(entry.fields, piece)
    append_piece(edit entry.fields[at], piece, edit next_unfilled)
  }

  entry.unfilled.append(marks_left(turnover))
  entry
}

fn append_piece(edit field: Field, piece: Field, edit next_unfilled: Size) {
  span = Span { start: field.span().end, end: field.span().end }
  for i, word in piece.words {
    space: Str = if i == 0 { " " } else { word.space }
    unfilled: Size? = if word.is_mark() { next_unfilled } else { none }
    field.words.push(Word { ..word, space, span, unfilled, wrap: :in_turnover })
    if word.is_mark() { next_unfilled += 1 }
  }
}

// The index of the first line's field that starts nearest to a turnover's, or the left one in a
// tie.
pub fn nearest_field(fields: [Field], piece: Field) -> Size {
  start = piece.given_start()
  right = fields.partition_point(field => field.given_start() < start)
  if right == 0 { return right }
  if right == fields.size { return right - 1 }
  is_left = start - fields[right - 1].given_start() <= fields[right].given_start() - start
  if is_left { right - 1 } else { right }
}
