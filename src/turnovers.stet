// Reads the lines that continue an entry. They're never changed.
import ./filling { Unfilled }
import ./lines { Field }

// The marks in a turnover's fields, none of which is filled in.
pub fn marks_left(turnover: [Field]) -> List<Unfilled> {
  marks = turnover.flat_map(field => field.words.filter(word => word.is_mark()))
  marks.map(mark => Unfilled {
    text: mark.text,
    column: mark.line_column,
    cause: :unclear(:in_turnover),
  })
}
