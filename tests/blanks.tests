import ditto { Blanks, Mark, Notation, expand, expand_partly }

fn register(blanks: Blanks) -> Notation {
  Notation([Mark.field("do.")], :separated_by("|"), blanks)
}

fn schedule(blanks: Blanks) -> Notation { Notation([Mark.field("do.")], :aligned, blanks) }

test "blank fields stay blank by default" {
  expect expand("a|b|c\n|do.|", Notation([Mark.field("do.")], :separated_by("|"))) == "a|b|c\n|b|"
  expect expand("Mon  Ely  x\n     do.", Notation([Mark.field("do.")], :aligned))
    == "Mon  Ely  x\n     Ely"
}

test "only the declared blanks repeat" {
  list = "a|b|c|d\n||x|"
  expect expand(list, register(:repeat_leading)) == "a|b|c|d\na|b|x|"
  expect expand(list, register(:repeat_in([2, 4]))) == "a|b|c|d\n|b|x|d"
  expect expand(list, register(:repeat_all)) == "a|b|c|d\na|b|x|d"
}

test "a blank with nothing to repeat is just a blank" {
  list = each("a|\nb|", "a|x\n\u{c}b|", "a\nb|")
  expect expand(list, register(:repeat_all)) == list
}

test "a repeated field takes the place of the blank's padding" {
  expect expand("| Leeds | 1 |\n|       | 2 |", register(:repeat_all))
    == "| Leeds | 1 |\n| Leeds | 2 |"
}

test "aligned blanks are found by their columns" {
  list = "Mon  09:00  Leeds  4\r\n     10:00         5\r\n     11:00\r\n"
  expect expand(list, schedule(:repeat_leading))
    == "Mon  09:00  Leeds  4\r\nMon  10:00         5\r\nMon  11:00\r\n"

  expect expand(list, schedule(:repeat_all))
    == "Mon  09:00  Leeds  4\r\nMon  10:00  Leeds  5\r\nMon  11:00  Leeds  5\r\n"
}

test "a blank that repeats an unclear mark stays blank, and is reported with it" {
  (list, notation) =
    each(("a|do.\nb|\nc|", register(:repeat_all)), ("a  do.\nb\nc", schedule(:repeat_all)))
  expansion = expand_partly(list, notation)
  expect expansion.text == list
  expect expansion.unclear.map(unclear => unclear.dependents.size) == [2]
}

test "fields can be numbered only if they have separators" {
  expect schedule(:repeat_in([1])) fails :field_numbers_need_separator
}

test "an aligned column isn't blank if text comes within a gap of it" {
  list = "Mon    Leeds\n" + each("Monday", "Tue          x")
  expect expand(list, schedule(:repeat_all)) == list
}

test "a filled blank stays a field of its own, however far the field before it has grown" {
  notation = Notation([Mark.phrase("—")], :aligned, :repeat_all)
  expect expand("Smith, Al  Leeds\n— Thomas", notation) == "Smith, Al  Leeds\nSmith, Thomas  Leeds"

  name = "T".repeat(each(1..=7))
  expect expand("Smith, Al  Leeds  4\n— {name}", notation).lines()[1]
    == "Smith, {name.pad_end(2)}  Leeds  4"
}
