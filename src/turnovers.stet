// Reads the lines that continue an entry. They're never changed.
import ../specs/dependence { left_in }
import ../specs/joining { added_to, gists_in_turnover, gists_of, is_joined, is_joined_at }
import ./columns { Span }
import ./filling { Entry, Unfilled }
import ./lines { Field, Word, has_mark }

// The marks in a turnover's fields, none of which is filled in.
pub fn marks_left(turnover: [Field]) -> List<Unfilled> {
  claim result == left_in(turnover) and result.is_empty() == not has_mark(turnover)

  marks = turnover.flat_map(field => field.words.filter(word => word.is_mark()))
  marks.map(mark => Unfilled {
    text: mark.text,
    column: mark.as_read.line_column,
    cause: :unclear(:in_turnover),
  })
}

// Adds a turnover's words to the entry's fields, for the next entry's marks to repeat. If the entry
// started on an earlier page, no mark can, unless the list runs on.
pub fn joined_on(take entry: Entry, turnover: [Field]) -> Entry {
  claim is_joined(result.fields, (old entry).fields, turnover)
  claim result.is_empty() == (old entry).is_empty()

  if entry.is_empty() { return entry }
  var next_unfilled: Size = entry.unfilled.size
  targets = turnover.map(piece => nearest_field(entry.fields, piece))
  for at, piece in turnover {
    invariant entry.fields.size == (old entry).fields.size
    invariant every i in 0..at { targets[i] < entry.fields.size }
    invariant every i, field in entry.fields {
      gists_of(field.words)
        == gists_of((old entry).fields[i].words) + added_to(i, turnover[..at], targets)
    }

    append_piece(edit entry.fields[targets[at]], piece, edit next_unfilled)
  }

  // These are the targets that is_joined asks for.
  prove is_joined_at(entry.fields, (old entry).fields, turnover, targets)
  entry.unfilled.append(marks_left(turnover))
  entry
}

fn append_piece(edit field: Field, piece: Field, edit next_unfilled: Size) {
  claim gists_of(field.words) == gists_of((old field).words) + gists_in_turnover(piece.words)

  span = Span { start: field.span().end, end: field.span().end }
  filled_end = field.words.last()?.filled_span.end else 0
  filled_span = Span { start: filled_end, end: filled_end }
  for i, word in piece.words {
    space: Str = if i == 0 { " " } else { word.space }
    unfilled: Size? = if word.is_mark() { next_unfilled } else { none }
    field.words.push(Word { ..word, space, span, unfilled, wrap: :in_turnover, filled_span })
    if word.is_mark() { next_unfilled += 1 }
  }
}

// The index of the first line's field that starts nearest to a turnover's, or the left one in a
// tie.
pub fn nearest_field(fields: [Field], piece: Field) -> Size {
  start = piece.given_start()
  right = fields.partition_point(field => field.given_start() < start)
  if right == 0 { return right }
  if right == fields.size { return right - 1 }
  is_left = start - fields[right - 1].given_start() <= fields[right].given_start() - start
  if is_left { right - 1 } else { right }
}
