// The padding of a mark that's left looks just like a gap between aligned fields. Such a gap is
// open: it may part two fields, or be inside one. So what an entry has between its gaps are called
// pieces. This one has four, and if its mark is left, the gaps on both sides of that are open:
//
//   Tom  farm    "      York
//   0    1       2      3
//
// Its second field may be `farm`, `farm "` or `farm " York`. padding_holds.stet works out what that
// means for the line below.
import ./columns { Span }
import ./filling { Entry }
import ./lines { Field }
import ./marks { Mark }
import ./matches { Match }
import ./padding { keeps_marks_if_joined }

// For the gap before each piece, the unfilled marks of the entry whose padding it may be. The list
// stops at the last gap that's open.
pub type OpenGaps { marks: List<List<Size>> }

pub const no_open_gaps = OpenGaps { marks: [] }

pub fn OpenGaps.is_empty(self) -> Bool { @marks.is_empty() }

fn OpenGaps.marks_before(self, piece: Size) -> [Size] {
  if piece < @marks.size { @marks[piece] } else { [] }
}

pub fn OpenGaps.is_open_before(self, piece: Size) -> Bool { not @marks_before(piece).is_empty() }

// Whether the gap before each of the pieces from first to last is open.
pub fn OpenGaps.are_open_before(self, first: Int, last: Int) -> Bool {
  every piece in first..last + 1 { @is_open_before(piece) }
}

// The unfilled marks whose padding may be on either side of a piece.
pub fn OpenGaps.marks_around(self, piece: Size) -> List<Size> {
  @marks_before(piece) + @marks_before(piece + 1)
}

fn OpenGaps.open_before(edit self, piece: Size, marks: [Size]) {
  @marks.grow_to(piece + 1, [])
  @marks[piece].extend(marks)
}

// Returns the open gaps of a line, which has these fields as it was given and as it was filled in.
pub fn find_open_gaps(
  given: [Field],
  matches: [Match],
  filled: [Field],
  above: Entry,
  marks: [Mark],
) -> OpenGaps {
  if given.size < 2 or not filled.any(has_unfilled_end) { return no_open_gaps }
  over = pieces_over(given, matches, above.fields)
  var gaps = no_open_gaps, previous: Size? = none
  for right, field in filled {
    is_under_open_gap = above.open_gaps.is_open_before(over[right].start)

    // A blank that's left may be no field at all, but only room for the field before it.
    if field.is_blank_mark() {
      if right > 0 and is_under_open_gap and field.words[0].unfilled is some(mark) {
        gaps.open_before(right, [mark])
      }

      continue
    }

    // A gap isn't open if the line above has a column that starts after it.
    left = replace(edit previous, right) else continue
    starts_piece = over[left].end <= over[right].start < over[right].end
    if starts_piece and not is_under_open_gap { continue }

    beside =
      [filled[left].words.last()?.unfilled, field.words.first()?.unfilled].filter_map(mark => mark)
    if not beside.is_empty() and keeps_marks_if_joined(given[left], given[right], marks) {
      // Any pieces between the two are blanks, which the padding reaches past.
      for piece in left + 1..right + 1 { gaps.open_before(piece, beside) }
    }
  }

  gaps
}

fn has_unfilled_end(field: Field) -> Bool {
  field.words.first()?.unfilled is not none or field.words.last()?.unfilled is not none
}

// The indexes from start up to but not including end.
pub data Range { start: Size, end: Size }

// The piece that each field is matched with, or else those that it stands under.
pub fn pieces_over(fields: [Field], matches: [Match], pieces: [Field]) -> List<Range> {
  List.filled_by(fields.size, i => match matches[i] {
    :found(at) => Range { start: at, end: at + 1 }
    :unclear(_) => overlapped_by(fields[i].span(), pieces)
  })
}

pub fn overlapped_by(span: Span, pieces: [Field]) -> Range {
  Range {
    start: pieces.partition_point(piece => piece.span().end <= span.start),
    end: pieces.partition_point(piece => piece.span().start < span.end),
  }
}
