// The padding of a mark that's left looks just like a gap between aligned fields. Such a gap is
// open: it may part two fields, or be inside one. So here the fields above are called pieces.
import ./columns { Span }
import ./filling { Entry }
import ./holds { Holds, no_holds }
import ./lines { Field, Word, joined, on_first_line, spelled }
import ./marks { Mark }
import ./matches { Match }
import ./padding { keeps_marks_if_joined }
import ./sources { trial_sources }

// Returns the open gaps of a line, which has these fields as it was given and as it was filled in.
pub fn find_open_gaps(
  given: [Field],
  matches: [Match],
  filled: [Field],
  above: Entry,
  marks: [Mark],
) -> List<List<Size>> {
  if given.size < 2 or not filled.any(has_unfilled_end) { return [] }
  over = pieces_over(given, matches, above)
  var gaps = List<List<Size>>(), previous: Size? = none
  for right, field in filled {
    // A blank that's left may be no field at all, but only room for the field before it.
    if field.is_blank_mark() {
      if right > 0 and is_open(above, over[right].start) and field.words[0].unfilled is some(mark) {
        gaps.grow_to(given.size + 1, [])
        gaps[right].push(mark)
      }

      continue
    }

    left = replace(edit previous, right) else continue
    starts_column = over[left].end <= over[right].start < over[right].end
      and not is_open(above, over[right].start)
    if starts_column { continue }
    beside =
      [filled[left].words.last()?.unfilled, field.words.first()?.unfilled].filter_map(mark => mark)
    if beside.is_empty() or not keeps_marks_if_joined(given[left], given[right], marks) { continue }

    gaps.grow_to(given.size + 1, [])
    for gap in left + 1..right + 1 { gaps[gap].extend(beside) }
  }

  gaps
}

fn has_unfilled_end(field: Field) -> Bool {
  field.words.first()?.unfilled is not none or field.words.last()?.unfilled is not none
}

// Whether the gap before the piece with this index is open.
fn is_open(above: Entry, piece: Size) -> Bool {
  above.open_gaps.get(piece) is some(marks) and not marks.is_empty()
}

fn are_open(above: Entry, first: Int, last: Int) -> Bool {
  every piece in first..last + 1 { is_open(above, piece) }
}

// The unfilled marks whose padding is on either side of a piece.
fn marks_around(above: Entry, piece: Size) -> List<Size> {
  above.open_gaps[piece] + above.open_gaps[piece + 1]
}

// The indexes from start up to but not including end.
data Range { start: Size, end: Size }

// The piece that each field is matched with, or else those that it stands under.
fn pieces_over(fields: [Field], matches: [Match], above: Entry) -> List<Range> {
  List.filled_by(fields.size, i => match matches[i] {
    :found(at) => Range { start: at, end: at + 1 }
    :unclear(_) => overlapped_by(fields[i].span(), above.fields)
  })
}

fn overlapped_by(span: Span, pieces: [Field]) -> Range {
  Range {
    start: pieces.partition_point(piece => piece.span().end <= span.start),
    end: pieces.partition_point(piece => piece.span().start < span.end),
  }
}

// Holds each mark or repeating blank of a line whose filling hangs on an open gap above.
pub fn hanging_marks(fields: [Field], matches: [Match], above: Entry, marks: [Mark]) -> Holds {
  if above.open_gaps.is_empty() { return no_holds }
  over = pieces_over(fields, matches, above)
  var holds = no_holds
  for i, field in fields {
    // There's no blank under a piece that's part of another field. Only padding can make it so.
    if field.is_blank_mark() and over[i].start < over[i].end {
      needed = marks_around(above, over[i].start).filter(mark => above.unfilled[mark].text != "")
      if needed.is_empty() { continue }
      unfilled = above.fields[over[i].start].words.filter_map(word => word.unfilled)
      holds.add(i, 0, :marks_above(needed + unfilled))
    }
  }

  for run in widened(runs_of(fields, over, above, marks), above) {
    (first, last) = (run.pieces.start, run.pieces.end - 1)
    is_in_doubt = first <= last
      and are_open(above, first + 1, last)
      and (is_open(above, first) or is_open(above, first + 1))
    if is_in_doubt { hold_run(edit holds, run, fields, matches, above, marks) }
  }

  holds
}

// Neighboring fields of a line, which are one field under these pieces if the open gaps are
// padding. A run starts a field if the line itself shows that a gap comes before its first piece.
data Run { fields: List<Size>, pieces: Range, starts_field: Bool }

fn runs_of(fields: [Field], over: [Range], above: Entry, marks: [Mark]) -> List<Run> {
  var runs = List<Run>()
  for i, field in fields {
    if field.is_blank_mark() { continue }
    var starts_field = false
    if edit runs.last() is some(run) and are_open(above, run.pieces.end, over[i].start) {
      // One of the gaps between two fields of the line has to part fields above. If there are
      // several, a field that starts exactly under a piece shows which.
      starts_field = run.pieces.end < over[i].start < over[i].end
        and field.span().start == above.fields[over[i].start].span().start
      if not starts_field
          and keeps_marks_if_joined(fields[run.fields[run.fields.size - 1]], field, marks) {
        run.fields.push(i)
        run.pieces.end = over[i].end
        continue
      }
    }

    runs.push(Run { fields: [i], pieces: over[i], starts_field })
  }

  runs
}

// Adds to each run the pieces that open gaps may join to its own, and that no other run is under.
fn widened(runs: [Run], above: Entry) -> List<Run> {
  List.filled_by(runs.size, i => {
    var start = runs[i].pieces.start, end = runs[i].pieces.end
    left_limit = if runs[i].starts_field { start } else { runs.get(i - 1)?.pieces.end else 0 }
    right_limit = runs.get(i + 1)?.pieces.start else above.fields.size
    while start > left_limit and is_open(above, start) { start -= 1 }
    while end < right_limit and is_open(above, end) { end += 1 }
    Run { ..runs[i], pieces: Range { start, end } }
  })
}

// Reads a run with its pieces apart and with them together, and holds the marks that differ.
fn hold_run(
  edit holds: Holds,
  run: Run,
  fields: [Field],
  matches: [Match],
  above: Entry,
  marks: [Mark],
) {
  whole = joined(run.fields.map(i => fields[i]), marks)
  pieces = above.fields[run.pieces.start..run.pieces.end]
  together = outcomes(whole.words, as_one_field(pieces, marks))
  var apart = List<Outcome>(), places = List<(Size, Size)>()
  for i in run.fields {
    words_above: [Word] = if matches[i] is :found(at) { above.fields[at].words } else { [] }
    apart.append(outcomes(fields[i].words, words_above))
    for at in 0..fields[i].words.size { places.push((i, at)) }
  }

  differs = List.filled_by(apart.size, k => apart[k].differs_from(together[k]))
  is_known = List.filled_by(apart.size, k => not differs[k] and apart[k] is :text | :filled(_))
  for k, (i, at) in places {
    // The run's own gaps are open too. A mark beside each has to be left, to pass that on.
    closes_gap = is_known[k]
      and apart[k] is :filled(_)
      and ((at == 0 and k > 0 and is_known[k - 1])
        or (places.get(k + 1)?.1 == 0 and is_known[k + 1]))
    if not differs[k] and not closes_gap { continue }
    nearest = min(overlapped_by(whole.words[k].span, pieces).start, pieces.size - 1)
    needed = marks_around(above, run.pieces.start + nearest)
    holds.add(i, at, :marks_above(needed + apart[k].needed() + together[k].needed()))
  }
}

// The words of the pieces' first line, and then those of their turnovers.
fn as_one_field(pieces: [Field], marks: [Mark]) -> List<Word> {
  first_line = pieces.map(piece => Field { words: on_first_line(piece.words) })
  turnovers = pieces.flat_map(piece => piece.words.filter(word => word.wrap is :in_turnover))
  joined(first_line, marks).words.filter(word => not word.is_blank()) + turnovers
}

// What becomes of a word in one reading.
type Outcome = text | filled(Text) | dependent(List<Size>) | unclear

// A mark may just be harder to count with the pieces together, which gives it no other meaning.
fn Outcome.differs_from(self, together: Outcome) -> Bool {
  self != together and together is not :unclear
}

fn Outcome.needed(self) -> List<Size> {
  if self is :dependent(marks) { marks } else { [] }
}

fn outcomes(words: [Word], above: [Word]) -> List<Outcome> {
  trial_sources(words, above).map(source => match source {
    :itself => Outcome.text
    :words(start, end) => :filled(spelled(above[start..end]))
    :unfilled(:marks_above(needed)) => :dependent(needed)
    :unfilled(_) | :after_phrase(_) => :unclear
  })
}
