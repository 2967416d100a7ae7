// Finds the marks and blanks to hold, since their filling hangs on an open gap in the entry above.
// open_gaps.stet says what open gaps and pieces are.
//
// The line is divided into runs. A run is some neighboring fields that would be one field, under
// one field above, if the open gaps were padding. This line has two:
//
//   Tom  farm    "      The pieces 0, 1 and 2. Only the gap before the mark is open.
//   do.  do.            The first run is under piece 0. The second is widened to pieces 1 and 2.
//
// Each run with an open gap is then read both ways. The second `do.` is `farm` with the pieces
// apart, and needs the mark above with them together, so it's held.
import ./filling { Entry }
import ./holds { Holds, no_holds }
import ./lines { Field, Word, joined, on_first_line, spelled }
import ./marks { Mark }
import ./matches { Match }
import ./open_gaps { OpenGaps, Range, overlapped_by, pieces_over }
import ./padding { keeps_marks_if_joined }
import ./sources { trial_sources }

pub fn padding_holds(fields: [Field], matches: [Match], above: Entry, marks: [Mark]) -> Holds {
  if above.open_gaps.is_empty() { return no_holds }
  over = pieces_over(fields, matches, above.fields)
  var holds = no_holds
  for i, field in fields {
    if field.is_blank_mark() and over[i].start < over[i].end {
      hold_blank(edit holds, i, over[i].start, above)
    }
  }

  for run in widened(runs_of(fields, over, above, marks), above) {
    if run.is_in_doubt(above.open_gaps) { hold_run(edit holds, run, fields, matches, above, marks) }
  }

  holds
}

// There's no blank under a piece that's part of another field. Only a mark's padding can make it
// so, and a blank that was left has none.
fn hold_blank(edit holds: Holds, field: Size, piece: Size, above: Entry) {
  padded = above.open_gaps.marks_around(piece).filter(mark => not above.unfilled[mark].is_blank())
  if padded.is_empty() { return }
  unfilled = above.fields[piece].words.filter_map(word => word.unfilled)
  holds.add(field, 0, :marks_above(padded + unfilled))
}

// The indexes of a run's fields, and of the pieces over them. A run starts a field if the line
// itself shows that a gap comes before its first piece.
data Run { fields: List<Size>, pieces: Range, starts_field: Bool }

// Whether all of its pieces may be in one field, and there's an open gap before or among them.
fn Run.is_in_doubt(self, gaps: OpenGaps) -> Bool {
  (first, last) = (@pieces.start, @pieces.end - 1)
  first <= last
    and gaps.are_open_before(first + 1, last)
    and (gaps.is_open_before(first) or gaps.is_open_before(first + 1))
}

fn runs_of(fields: [Field], over: [Range], above: Entry, marks: [Mark]) -> List<Run> {
  var runs = List<Run>()
  for i, field in fields {
    if field.is_blank_mark() { continue }
    var starts_field = false
    if edit runs.last() is some(run)
        and above.open_gaps.are_open_before(run.pieces.end, over[i].start) {
      // One of the gaps between two fields of the line has to part fields above. If there are
      // several, a field that starts exactly under a piece shows which.
      starts_field = run.pieces.end < over[i].start < over[i].end
        and field.span().start == above.fields[over[i].start].span().start
      previous = fields[run.fields[run.fields.size - 1]]
      if not starts_field and keeps_marks_if_joined(previous, field, marks) {
        run.fields.push(i)
        run.pieces.end = over[i].end
        continue
      }
    }

    runs.push(Run { fields: [i], pieces: over[i], starts_field })
  }

  runs
}

// Adds to each run the pieces that open gaps may join to its own, and that no other run is under.
fn widened(runs: [Run], above: Entry) -> List<Run> {
  List.filled_by(runs.size, i => {
    var start = runs[i].pieces.start, end = runs[i].pieces.end
    left_limit = if runs[i].starts_field { start } else { runs.get(i - 1)?.pieces.end else 0 }
    right_limit = runs.get(i + 1)?.pieces.start else above.fields.size
    while start > left_limit and above.open_gaps.is_open_before(start) { start -= 1 }
    while end < right_limit and above.open_gaps.is_open_before(end) { end += 1 }
    Run { ..runs[i], pieces: Range { start, end } }
  })
}

// Holds the marks of a run that its two readings differ on.
fn hold_run(
  edit holds: Holds,
  run: Run,
  fields: [Field],
  matches: [Match],
  above: Entry,
  marks: [Mark],
) {
  pieces = above.fields[run.pieces.start..run.pieces.end]
  words = read_both_ways(run, fields, matches, above.fields, marks)
  for i, word in words {
    if not word.differs() and not would_close_gap(words, i) { continue }
    span = fields[word.field].words[word.index].span
    nearest = run.pieces.start + min(overlapped_by(span, pieces).start, pieces.size - 1)
    needed = above.open_gaps.marks_around(nearest) + word.apart.needed() + word.together.needed()
    holds.add(word.field, word.index, :marks_above(needed))
  }
}

// The run's own gaps are open too, and a mark beside each has to be left to pass that on. So this
// says whether words[i] is a mark that would be filled in beside a gap that has no other left.
fn would_close_gap(words: [RunWord], i: Size) -> Bool {
  words[i].apart is :filled(_)
    and ((i > 0 and is_closed_between(words[i - 1], words[i]))
      or (i + 1 < words.size and is_closed_between(words[i], words[i + 1])))
}

fn is_closed_between(left: RunWord, right: RunWord) -> Bool {
  left.field != right.field and left.is_known() and right.is_known()
}

// The word with this index in that field of the line, and what becomes of it with the pieces apart
// and with them together.
data RunWord { field: Size, index: Size, apart: Outcome, together: Outcome }

// A mark may just be harder to count with the pieces together, which gives it no other meaning.
fn RunWord.differs(self) -> Bool { @apart != @together and @together is not :unclear }

fn RunWord.is_known(self) -> Bool { @apart is :text | :filled(_) and not @differs() }

fn read_both_ways(
  run: Run,
  fields: [Field],
  matches: [Match],
  above: [Field],
  marks: [Mark],
) -> List<RunWord> {
  whole = joined(run.fields.map(i => fields[i]), marks)
  together = outcomes(whole.words, as_one_field(above[run.pieces.start..run.pieces.end], marks))
  var words = List<RunWord>()
  for field in run.fields {
    words_above: [Word] = if matches[field] is :found(at) { above[at].words } else { [] }
    for index, apart in take outcomes(fields[field].words, words_above) {
      words.push(RunWord { field, index, apart, together: together[words.size] })
    }
  }

  words
}

// The words of the pieces' first line, and then those of their turnovers.
fn as_one_field(pieces: [Field], marks: [Mark]) -> List<Word> {
  first_line = pieces.map(piece => Field { words: on_first_line(piece.words) })
  turnovers = pieces.flat_map(piece => piece.words.filter(word => word.wrap is :in_turnover))
  var words = joined(first_line, marks).words
  words.retain(word => not word.is_blank())
  words + turnovers
}

// What becomes of a word in one reading.
type Outcome = text | filled(Text) | dependent(List<Size>) | unclear

fn Outcome.needed(self) -> List<Size> {
  if self is :dependent(marks) { marks } else { [] }
}

fn outcomes(words: [Word], above: [Word]) -> List<Outcome> {
  trial_sources(words, above).map(source => match source {
    :itself => Outcome.text
    :words(start, end) => :filled(spelled(above[start..end]))
    :unfilled(:marks_above(needed)) => :dependent(needed)
    :unfilled(_) | :after_phrase(_) => :unclear
  })
}
