// Says whether an aligned line is a row of a table, a line of a ragged list, or may be both. A
// table's fields go by their columns, and may be blank. A ragged list has the same gaps on every
// line, so its fields go by counting, and none is blank.
import ./columns { Overhead, Span, overhead }
import ./lines { Field, with_gaps }
import ./marks { Mark, recognize }
import ./padding { has_field_over_gap, is_beside_mark, keeps_marks_if_joined, lines_up_if_joined }

// What a line is, going by the one above. arrangement.tests has an example of each kind.
pub type Kind =
  // Its gaps aren't those above.
  | tabular
  // It has the gaps above, and its fields can't be in the same columns.
  | ragged
  // It has the gaps above, but a longer name and a blank after it could have left those too.
  | both_by_chance
  // It has the gaps above if its blanks are left out. The first of those has this index.
  | both_but_for_blanks(Size)
  // It has the gaps above, and it fits the columns too if some of its gaps are marks' padding.
  | both_if_padded(List<TwoReadings>)

// The field above that a field counts as, unless it's a blank, and what it stands under.
pub data TwoReadings { counted: Size?, over: Overhead }

pub type Arrangement {
  pub readonly kind: Kind,

  // Whatever the line's kind, the fields with these indexes fit both ways. Each is a word mark that
  // counts as one field above, and stands under a later word of another. They're in order.
  doubtful_marks: List<Size>,
}

pub fn Arrangement.new(fields: [Field], above: [Field], marks: [Mark]) -> Arrangement {
  Arrangement {
    kind: kind_of(fields, above, marks),
    doubtful_marks: find_doubtful_marks(fields, above, marks),
  }
}

pub fn Arrangement.is_ragged(self) -> Bool { @kind is :ragged }

// Whether nothing in the line suggests that it's ragged.
pub fn Arrangement.is_only_tabular(self) -> Bool {
  @kind is :tabular and @doubtful_marks.is_empty()
}

pub fn Arrangement.is_doubtful_mark(self, index: Size) -> Bool {
  @doubtful_marks.get(@doubtful_marks.partition_point(other => other < index)) == index
}

// Whether the line may have a blank under this field above. A ragged line has every field, wherever
// they stand. One with a doubtful mark only lacks those that the line above did.
pub fn Arrangement.may_lack(self, above: Field) -> Bool {
  not @is_ragged() and (@doubtful_marks.is_empty() or above.was_blank())
}

fn kind_of(fields: [Field], above: [Field], marks: [Mark]) -> Kind {
  if read_as_padded(fields, above, marks) is some(readings) { return :both_if_padded(readings) }
  if is_spaced_alike(fields, above) {
    return if rules_out_columns(fields, above, marks) { :ragged } else { :both_by_chance }
  }

  first_blank = fields.find_where(field => field.is_blank_mark()) else return :tabular
  is_alike = is_spaced_alike(fields.filter(field => not field.is_blank_mark()), above)
  if is_alike { :both_but_for_blanks(first_blank) } else { :tabular }
}

// Whether a line has the gaps of the one above, either as that was given or as it was filled in.
fn is_spaced_alike(fields: [Field], above: [Field]) -> Bool {
  fields.size == above.size
    and ((every i, field in fields { field.gap() == above[i].given_gap() })
      or every i, field in fields { field.gap() == above[i].gap() })
}

// Whether a field of one line is in two columns of the other, and no mark's padding explains that.
// The lines have as many fields.
fn rules_out_columns(fields: [Field], above: [Field], marks: [Mark]) -> Bool {
  (straddles(fields, above) or straddles(above, fields)) and every i in 1..fields.size {
    not lines_up_if_joined(fields[i - 1..i + 1], above[i - 1], marks)
  }
}

// Whether one of the fields is in the same column as two of the others.
fn straddles(fields: [Field], others: [Field]) -> Bool {
  spans = others.map(field => field.span())
  fields.any(field => overhead(with_gaps(field.span()), spans) is :tangled)
}

// Returns both readings of each field, if the line has the gaps above and also fits the columns
// once some of those gaps are taken for marks' padding.
fn read_as_padded(fields: [Field], above: [Field], marks: [Mark]) -> List<TwoReadings>? {
  may_be_padded = any i in 1..fields.size {
    is_beside_mark(fields[i - 1], fields[i]) and has_field_over_gap(fields[i - 1], fields[i], above)
  }

  if not may_be_padded { return none }
  pairs = paired_by_gaps(fields, above)
  if pairs.is_empty() { return none }

  (spans_above, later) = (above.map(field => field.span()), later_words(above))
  var readings = List<TwoReadings>()
  for i, field in fields {
    over = overhead(field.span(), spans_above)
    fits_columns = match over {
      :tangled => false
      :nothing => field.mark_count() == 0
      :one(_) if readings.last()?.over == over => keeps_marks_if_joined(fields[i - 1], field, marks)
        and is_set_under_later_word(field, later, marks)
      :one(_) => true
    }

    if not fits_columns { return none }
    readings.push(TwoReadings { counted: none, over })
  }

  for (i, counted) in pairs { readings[i].counted = counted }
  readings
}

// Whether a field starts exactly under a later word, or is a word mark under any part of one. A tab
// lines words up by chance.
fn is_set_under_later_word(field: Field, later: [LaterWord], marks: [Mark]) -> Bool {
  span = field.span()
  word = later.get(later.partition_point(word => word.span.end <= span.start)) else return false
  if is_spaced_word_mark(field, marks) { return word.span.start < span.end }
  word.span.start == span.start and not field.gap().has('\t')
}

fn find_doubtful_marks(fields: [Field], above: [Field], marks: [Mark]) -> List<Size> {
  if not fields.any(field => is_spaced_word_mark(field, marks)) { return [] }
  pairs = paired_by_gaps(fields, above)
  if pairs.is_empty() { return [] }

  later = later_words(above)
  pairs.filter_map(((i, counted)) => {
    if not is_spaced_word_mark(fields[i], marks) { return none }
    span = fields[i].span()
    first = later.partition_point(word => word.span.end <= span.start)
    end = later.partition_point(word => word.span.start < span.end)
    if any at in first..end { later[at].field != counted } { i } else { none }
  })
}

// Whether a field is just a mark that would be a word mark if the spaces before it were padding.
fn is_spaced_word_mark(field: Field, marks: [Mark]) -> Bool {
  field.words is [word]
    and word.is_mark()
    and not word.space.is_empty()
    and not word.space.ends_with("\t")
    and recognize(word.text, :later, marks)?.meaning == :word
}

// If a line has the gaps of the one above, this gives each field's index with that of the field
// that it counts as. Blanks that repeat make no difference to the gaps on the page.
fn paired_by_gaps(fields: [Field], above: [Field]) -> List<(Size, Size)> {
  if is_spaced_alike(fields, above) { return List.filled_by(fields.size, i => (i, i)) }
  (given, given_above) = (given_indexes(fields), given_indexes(above))
  if given.map(i => fields[i].gap()) != given_above.map(i => above[i].given_gap()) { return [] }
  List.filled_by(given.size, i => (given[i], given_above[i]))
}

fn given_indexes(fields: [Field]) -> List<Size> {
  List.filled_by(fields.size, i => Size(i)).filter(i => not fields[i].was_blank())
}

// A word that isn't the first in the field with this index.
data LaterWord { span: Span, field: Size }

// A word that was filled in may have no columns of its own on the page, and is then left out.
fn later_words(fields: [Field]) -> List<LaterWord> {
  var later = List<LaterWord>()
  for i, field in fields {
    for word in field.words {
      if field.words[0].span.end <= word.span.start < word.span.end {
        later.push(LaterWord { span: word.span, field: i })
      }
    }
  }

  later
}
