// Aligned lines that have the gaps of the line above. Each may be ragged, a row of a table or both.
import ditto { Blanks, Mark, Notation, Unclear, add_marks, expand, expand_partly }

import ./helpers { aligned, fields_of, reports, usual_marks }

const disagrees = "means one thing by counting and another by its column"

test "word marks after a blank cell are reported if they also count as other fields" {
  above = `Ann Lee           M     Kings Lynn`
  below = `Elizabeth Lee           "     "`
  (list, blanks) = ("{above}\n{below}", each(Blanks.stay_blank, :repeat_leading, :repeat_all))
  blank: List<Text> = if blanks is :repeat_all { ["2:19: '' {disagrees}"] } else { [] }
  expect expand_partly(list, aligned(blanks)).text == list
  expect reports(list, aligned(blanks))
    == blank + ["2:25: '\"' {disagrees}", "2:31: '\"' {disagrees}"]

  longer = `Elizabeth Lees          "     "`
  expect expand("{above}\n{longer}", aligned(blanks)).ends_with("  Kings Lynn")
}

test "a mark is reported if the two readings differ on which words share its field" {
  list = "Tom Smith   baker\n\"   Brown\ndo.         smith"
  expect expand_partly(list, aligned()).text == list
  expect reports(list, aligned()) == ["2:1: '\"' {disagrees} (needed by 3:1)"]
  expect fields_of("Tom Smith    baker\n\"   Brown\ndo.          smith", aligned())[1..]
    == [["Tom Brown"], ["Tom Brown", "smith"]]
}

test "that holds for any mark that may be padded, and for the blank that columns would leave" {
  (above, below) = each(
    ("Mary Smith    York", `"    Leeds`),
    ("Mary Smithson    York", `"    Lee Jr`),
    ("Smith, John      York", "—      Mary"),
    ("Mary Smithson  York", `Ann  " Jr`),
  )

  blanks = each(Blanks.stay_blank, :repeat_all)
  notation = Notation(usual_marks + [Mark.field(each(`"`, "id."))], :aligned, blanks)
  list = "{above}\n{below}\nx"
  expansion = expand_partly(list, notation)
  expect expansion.text.lines()[1] == below
  expect not expansion.text.ends_with("York")
  expect expansion.unclear.size == if blanks is :repeat_all { 2 } else { 1 }
}

test "the gaps may also be those of the line above as it's filled in" {
  list = "farm labourer    Leeds\ndo.              do.\n\"    servant\ndo.              York"
  expect reports(list, aligned()) == ["3:1: '\"' {disagrees} (needed by 4:1)"]
}

test "a blank that the line above had still repeats" {
  list = "Mon  Anna Brown   clerk\n     Tom Smith   baker\n     \"   Brown"
  expansion = expand_partly(list, aligned(each(Blanks.repeat_leading, :repeat_all)))
  expect expansion.text.lines()[2] == `Mon  "   Brown`
  expect expansion.unclear[0].mark.place() == "3:6"
}

test "a line that doesn't fit the columns is still counted" {
  (above, below, fields) = each(
    ("Robert Smith   baker", `"   Brown`, "Robert|Brown"),
    ("Tom Smith   baker", `"   Brownington`, "Tom|Brownington"),
    ("Mary Smith    baker", `Ann    " Jr`, "Ann|baker Jr"),
  )

  expect fields_of("{above}\n{below}", aligned())[1].join("|") == fields
}

test "a word stays in full if its mark's padding would make the gaps alike" {
  full = "Tom Smith   baker\nTom Brown"
  expect add_marks(full, aligned()) == full
}

test "a blank doesn't turn a line that may be ragged into a row of a table" {
  list = "Al Kings  M  Ely  Kings\n\"  M  Ely  M Al"
  expect expand_partly(list, aligned(:repeat_all)).text == list
}

test "a ragged list is still counted below a line that was filled in" {
  notation = Notation([Mark.word(`"`), Mark.field("do.")], :aligned)
  list = "Al  Jonathan  Montgomery Al  York\ndo.  Jonathan Bakewell  Smith a  Leeds"
  expect expand("{list}\ndo.  \" Jonathan  a Ely  do.", notation).ends_with("a Ely  Leeds")
  expect expand("\u{feff}Jonathan Smith  Leeds\nAl  do.", notation).ends_with("\nAl  Leeds")
}

test "columns aren't ignored because two gaps happen to be equal" {
  notation = Notation([Mark.word(`"`), Mark.field("do.")], :aligned)
  (above, below) = each(
    (`Ann Lee               x`, `Ann Bakewell               do.`),
    (`Robert Smith      12`, `"      "`),
  )

  expect expand("{above}\n{below}", notation) fails Unclear { marks: [_] }
}

test "a word mark under a later word of another field is reported, though the gaps are alike" {
  (list, place) =
    each(("Mary Smith    baker\nAnn    \"", "2:8"), ("Ely York  Leeds\nAl  \"", "2:5"))

  notation = Notation([Mark.word(`"`)], :aligned, each(Blanks.stay_blank, :repeat_all))
  expect expand_partly(list, notation).text == list
  expect reports(list, notation)
    == ["{place}: '\"' means one thing by counting and another by its column"]
  expect expand("Jonathan Smith  Leeds\nAl  \"", notation).ends_with("\nAl  Leeds")
}

test "a word mark is counted after a tab, and under a mark that stood for several words" {
  above = each("Johnny Smith\tLeeds\nAl\t", "Jonathan Smith  York\nditto.  Leeds\nAl  ")
  notation = Notation([Mark.word(`"`), Mark.field("ditto.")], :aligned)
  expect expand("{above}\"", notation).words().last() == "Leeds"
}

test "a ragged word mark is still counted under a later word of its own field" {
  expect expand("Al  Kings Cross\nJonathan  \"", Notation([Mark.word(`"`)], :aligned))
    == "Al  Kings Cross\nJonathan  Kings"
}

test "a ragged line that has every field has no blank" {
  list = "Jonathan Smith  Leeds\nAl  York"
  expect expand(list, Notation([Mark.field("do.")], :aligned, :repeat_all)) == list
}

test "a blank is reported if its line may be either ragged or in columns" {
  list = "Ely    4    4\ndo.    do.    do.\n4    4    4"
  expect expand_partly(list, Notation([Mark.field("do.")], :aligned, :repeat_all)).unclear
      .map(mark => "{mark}")
    == ["3:15: '' means one thing by counting and another by its column"]
}

test "a word mark under a surname is never the next column" {
  (first_name, gap) = ("a".repeat(each(2..=8)), " ".repeat(each(2..=8)))
  above = "{first_name} Smith{gap}12"
  below = each(`"`, "b").pad_end(first_name.size + 1) + `"`
  marks: List<Mark> = [Mark.word(`"`), Mark.field(each(`"`, "do."))]
  filled = expand_partly("{above}\n{below}", Notation(marks, :aligned)).text.lines()[1]

  // If its padding is as wide as the gap above, the list may be ragged, so the mark is left.
  expect filled.words().last() == if gap.size == first_name.size { `"` } else { "Smith" }
}

type NameWidth = Int where 1 <= it <= 5

fn every_blanks() -> Blanks { each(Blanks.stay_blank, :repeat_leading, :repeat_all) }

test "with the gaps of the line above, a word mark is left if it's under any later word" (
  widths: [NameWidth; 3],
) {
  name = List.filled_by(3, i => "abc"[i..i + 1].repeat(widths[i])).join(" ")
  (gap, gap_width) = each(("  ", 2), ("    ", 4), ("\u{3000}", 2))
  mark = each(`"`, "do.")
  start = each(1 + gap_width..max(name.size, 2 + gap_width))
  list = "{name}{gap}Leeds\n{"x".repeat(start - gap_width)}{gap}{mark}"
  marks: List<Mark> = [Mark.word(mark), Mark.field(each(mark, "id."))]
  expansion = expand_partly(list, Notation(marks, :aligned, every_blanks()))

  over_mark = name.pad_end(start + mark.size)[start..start + mark.size]
  if over_mark.has('b') or over_mark.has('c') {
    expect expansion.text == list
    expect expansion.unclear.map(unclear => "{unclear}")
      == ["2:{start + 1}: '{mark}' means one thing by counting and another by its column"]
  } else if start < name.size {
    expect expansion.text == list.replace(mark, "Leeds")
  }
}

test "a word mark under a surname is left whichever columns beside it are blank" {
  (day, indent) = each(("", ""), ("Mon  ", "     "))
  (remark, gap) = (each("", "  late"), " ".repeat(each(2..=4)))
  below = "{indent}{"x".repeat(each(5..10) - gap.size)}{gap}\""
  list = "{day}Anna Brown{gap}clerk{remark}\n{indent}Mary Smith{gap}baker\n{below}"
  blanks = every_blanks()
  expansion = expand_partly(list, Notation([Mark.word(`"`)], :aligned, blanks))
  before = if blanks is :stay_blank { indent } else { day }
  after = if blanks is :repeat_all { remark.trim() } else { "" }
  expect expansion.text.lines()[2].strip_prefix(before + below.trim())?.trim() == after
  expect expansion.unclear.map(unclear => unclear.mark.place()) == ["3:{below.size}"]
}
