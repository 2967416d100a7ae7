// The examples in the comments of open_gaps.stet and padding_holds.stet.
import ./filling { fill }
import ./lines { parse }
import ./notation { Notation }

fn aligned() -> Notation { Notation([Mark.word(`"`), Mark.field("do.")], :aligned) }

test "the gaps on both sides of a mark that's left are open" {
  gaps = fill(`Tom  farm    "      York`, Entry {}, aligned()).open_gaps
  expect List.filled_by(5, piece => gaps.is_open_before(piece)) == [false, false, true, true, false]
  expect List.filled_by(5, piece => gaps.marks_around(piece)) == [[], [0], [0, 0], [0], []]
}

test "a run is widened over an open gap, and its mark is held" {
  notation = aligned()
  above = fill(`Tom  farm    "`, Entry {}, notation)
  fields = parse("do.  do.", notation)
  matches: List<Match> = [:found(0), :found(1)]
  runs = runs_of(fields, pieces_over(fields, matches, above.fields), above, notation.marks)
  expect widened(runs, above).map(run => run.pieces)
    == [Range { start: 0, end: 1 }, Range { start: 1, end: 3 }]

  holds = padding_holds(fields, matches, above, notation.marks)
  expect not holds.in_field(0).has(0) and holds.in_field(1).has(0)
}
