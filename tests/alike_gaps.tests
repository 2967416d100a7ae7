// Rows of a table whose gaps happen to be those of the row above, so that they may also be ragged.
import ditto { Blanks, Mark, Notation, add_marks, expand, expand_partly }

import ./helpers { aligned, fields_of, reports, usual_marks }

const disagrees = "means one thing by counting and another by its column"

test "word marks after a blank cell are reported if they also count as other fields" {
  above = `Ann Lee           M     Kings Lynn`
  below = `Elizabeth Lee           "     "`
  (list, blanks) = ("{above}\n{below}", each(Blanks.stay_blank, :repeat_leading, :repeat_all))
  blank: List<Text> = if blanks is :repeat_all { ["2:19: '' {disagrees}"] } else { [] }
  expect expand_partly(list, aligned(blanks)).text == list
  expect reports(list, aligned(blanks))
    == blank + ["2:25: '\"' {disagrees}", "2:31: '\"' {disagrees}"]

  longer = `Elizabeth Lees          "     "`
  expect expand("{above}\n{longer}", aligned(blanks)).ends_with("  Kings Lynn")
}

test "a mark is reported if the two readings differ on which words share its field" {
  list = "Tom Smith   baker\n\"   Brown\ndo.         smith"
  expect expand_partly(list, aligned()).text == list
  expect reports(list, aligned()) == ["2:1: '\"' {disagrees} (needed by 3:1)"]
  expect fields_of("Tom Smith    baker\n\"   Brown\ndo.          smith", aligned())[1..]
    == [["Tom Brown"], ["Tom Brown", "smith"]]
}

test "that holds for any mark that may be padded, and for the blank that columns would leave" {
  (above, below) = each(
    ("Mary Smith    York", `"    Leeds`),
    ("Mary Smithson    York", `"    Lee Jr`),
    ("Smith, John      York", "—      Mary"),
    ("Mary Smithson  York", `Ann  " Jr`),
  )

  blanks = each(Blanks.stay_blank, :repeat_all)
  notation = Notation(usual_marks + [Mark.field(each(`"`, "id."))], :aligned, blanks)
  list = "{above}\n{below}\nx"
  expansion = expand_partly(list, notation)
  expect expansion.text.lines()[1] == below
  expect not expansion.text.ends_with("York")
  expect expansion.unclear.size == if blanks is :repeat_all { 2 } else { 1 }
}

test "the gaps may also be those of the line above as it's filled in" {
  list = "farm labourer    Leeds\ndo.              do.\n\"    servant\ndo.              York"
  expect reports(list, aligned()) == ["3:1: '\"' {disagrees} (needed by 4:1)"]
}

test "a blank that the line above had still repeats" {
  list = "Mon  Anna Brown   clerk\n     Tom Smith   baker\n     \"   Brown"
  expansion = expand_partly(list, aligned(each(Blanks.repeat_leading, :repeat_all)))
  expect expansion.text.lines()[2] == `Mon  "   Brown`
  expect expansion.unclear[0].mark.place() == "3:6"
}

test "a line that doesn't fit the columns is still counted" {
  (above, below, fields) = each(
    ("Robert Smith   baker", `"   Brown`, "Robert|Brown"),
    ("Tom Smith   baker", `"   Brownington`, "Tom|Brownington"),
    ("Mary Smith    baker", `Ann    " Jr`, "Ann|baker Jr"),
  )

  expect fields_of("{above}\n{below}", aligned())[1].join("|") == fields
}

test "a word stays in full if its mark's padding would make the gaps alike" {
  full = "Tom Smith   baker\nTom Brown"
  expect add_marks(full, aligned()) == full
}

test "a blank doesn't turn a line that may be ragged into a row of a table" {
  list = "Al Kings  M  Ely  Kings\n\"  M  Ely  M Al"
  expect expand_partly(list, aligned(:repeat_all)).text == list
}
