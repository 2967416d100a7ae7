import ./blanks { mark_blanks }
import ./lines { parse }
import ./notation { Blanks, Notation }

fn arranged(above: Str, line: Str, blanks: Blanks = :stay_blank) -> Arrangement {
  notation = Notation([Mark.word(`"`)], :aligned, blanks)
  fields_above = parse(above, notation)
  var fields = parse(line, notation)
  mark_blanks(edit fields, fields_above, notation)
  Arrangement(fields, fields_above, notation.marks)
}

test "a line with other gaps than those above is a row of a table" {
  above = "Jonathan  Leeds"
  below = "Al        York"
  expect arranged(above, below).is_only_tabular()
}

test "a line with the same gaps is ragged if one field stands over two" {
  above = "Jonathan Smith  Leeds"
  below = "Al  York"
  expect arranged(above, below).is_ragged()
}

test "with the same gaps, it may be both if its fields keep to their columns" {
  above = "Ann Lee               x"
  below = "Ann Bakewell               y"
  expect arranged(above, below).kind is :both_by_chance
}

test "it may still be both once the blanks that columns would give it are found" {
  above = "Ann Lee               x"
  below = "Ann Bakewell               y"
  expect arranged(above, below, :repeat_all).kind is :both_but_for_blanks(1)
}

test "it may be both if a gap could be a mark's padding" {
  above = `Tom Smith   baker`
  below = `"   Brown`
  expect arranged(above, below).kind == :both_if_padded([
    TwoReadings { counted: 0, over: :one(0) },
    TwoReadings { counted: 1, over: :one(0) },
  ])
}

test "a word mark under a later word of another field is doubtful" {
  above = `Mary Smith    baker`
  below = `Ann    "`
  arrangement = arranged(above, below)
  expect arrangement.is_doubtful_mark(1) and not arrangement.is_doubtful_mark(0)
}
