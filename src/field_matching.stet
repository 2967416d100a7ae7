// Pairs a line's fields with those of the entry above.
import ./arrangement { Arrangement, TwoReadings }
import ./columns { Span, line_up }
import ./lines { Field, field_gap }
import ./matches { Match, by_column }

const disagreement = Match.unclear(:count_and_column_disagree)

// Returns a match for each field of a line whose fields aren't aligned.
pub fn match_by_number(fields: [Field], above: [Field]) -> List<Match> {
  claim are_by_number(result)

  List.filled_by(fields.size, i => if i < above.size {
    Match.found(i)
  } else {
    :unclear(:nothing_above)
  })
}

pub spec fn are_by_number(matches: [Match]) -> Bool {
  every i, matched in matches {
    if matched is :found(at) { at == i }
  }
}

// Returns a match for each field of an aligned line. If the line may be both ragged and a row of a
// table, a field is only matched where counting and columns agree.
pub fn match_aligned(fields: [Field], above: [Field], arrangement: Arrangement) -> List<Match> {
  overheads = line_up(fields.map(field => field.span()), above.map(field => field.span()))
  is_tangled = overheads.has(:tangled)
  List.filled_by(fields.size, i => match arrangement.kind {
    _ if arrangement.is_doubtful_mark(i) => disagreement
    :ragged => :found(i)

    // A blank leaves no trace in a table, so two rows with as many fields needn't have the same
    // ones. Counting wins only where the columns agree with it.
    :tabular if fields.size != above.size => by_column(overheads[i])
    :tabular | :both_by_chance if is_same_column(fields[i].span(), above[i].span()) => :found(i)
    :tabular => if is_tangled { disagreement } else { by_column(overheads[i]) }
    :both_by_chance => disagreement

    :both_but_for_blanks(first) => if i < first { by_column(overheads[i]) } else { disagreement }
    :both_if_padded(readings) => match_both_ways(fields, i, above, readings)
  })
}

// Fields in different columns have at least a gap between them.
fn is_same_column(a: Span, b: Span) -> Bool {
  a.start < b.end + field_gap and b.start < a.end + field_gap
}

// The readings have to agree on the source of fields[i], and on which words share its field.
fn match_both_ways(fields: [Field], i: Size, above: [Field], readings: [TwoReadings]) -> Match {
  TwoReadings { counted, over } = readings[i]
  :one(at) = over else return disagreement
  shares_field = readings.get(i - 1)?.over == over
    or (readings.get(i + 1)?.over == over
      and not is_first_word_either_way(fields[i], fields[i + 1], above[at]))

  // A ragged line only lacks the fields that the line above did.
  has_one_source = if counted is some(index) { index == at } else { above[at].was_blank() }
  if has_one_source and not shares_field { :found(at) } else { disagreement }
}

// Whether left is just a word mark under the first word above. The mark that begins right is then
// reported, and stands for the doubt over the gap between them.
fn is_first_word_either_way(left: Field, right: Field, above: Field) -> Bool {
  left.words is [word]
    and word.ditto?.meaning == :word
    and word.span.start < above.words[0].span.end
    and right.words[0].is_mark()
}
