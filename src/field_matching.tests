import ./lines { parse }
import ./notation { Fields, Notation }

fn field_matches(above: Str, line: Str, layout: Fields = :aligned) -> List<Match> {
  plain = Notation([], layout)
  (fields, fields_above) = (parse(line, plain), parse(above, plain))
  if layout is not :aligned { return match_by_number(fields, fields_above) }
  match_aligned(fields, fields_above, Arrangement(fields, fields_above, []))
}

test "separated fields are always counted" {
  expect field_matches("a|b", "long|x|y", :separated_by("|"))
    == [:found(0), :found(1), :unclear(:nothing_above)]
}

test "aligned fields are matched by column when blanks throw the count off" {
  above = "Mon  09:00         Leeds"
  fewer = "Tue                York"
  other = "Tue         late   York"
  expect field_matches(above, fewer) == [:found(0), :found(2)]
  expect field_matches(above, other) == [:found(0), :unclear(:nothing_above), :found(2)]
}

test "ragged fields are counted" {
  expect field_matches("Jonathan Smith  Leeds", "Al  York") == [:found(0), :found(1)]
}

test "a field that spans two columns doesn't shift the others" {
  above = "Mon  09:00  Leeds         x"
  below = "Tue  no service     late  y"
  expect field_matches(above, below)[2..] == [:unclear(:count_and_column_disagree), :found(3)]
}

test "a field is in the column above unless a whole gap is between them" {
  expect field_matches("a  1", "b    2") == [:found(0), :found(1)]
  expect field_matches("a  1", "b     2") == [:found(0), :unclear(:nothing_above)]
  expect field_matches("a    1", "b  2") == [:found(0), :found(1)]
  expect field_matches("a     1", "b  2") == [:found(0), :unclear(:nothing_above)]
}
