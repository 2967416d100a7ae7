// A program that uses the package on a schedule, an index and a damaged register.
import ditto { Mark, Notation }

const schedule = """
  Mon  09:00  Kings Cross  buffet
       11:30       "
  Tue    "    Kings Lynn   dining
  """

const index = """
  Apples, baked, 3
  Apples, baked, with cream, 4
  Apples, stewed, 7
  """

const register = """
  Ann Smith||Leeds
  Mary "|do.|do.
  John "|do.|York
  """

fn main() {
  // A blank day means the day above, but a blank remark is just blank.
  columns = Notation([Mark.field(`"`)], fields: :aligned, blanks: :repeat_leading)
  Console.print("{ditto.expand(schedule, columns)}\n")

  dashes = Notation([Mark.phrase("—")])
  Console.print("{ditto.add_marks(index, dashes)}\n")

  // Mary's occupation repeats a blank, so expand would fail here.
  bars = Notation([Mark.word(`"`), Mark.field("do.")], fields: :separated_by("|"))
  expansion = ditto.expand_partly(register, bars)
  Console.print(expansion.text)
  for mark in expansion.unclear { Console.print("{mark}") }
}
