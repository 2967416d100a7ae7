// Checks that long lists, long lines and long chains of unclear marks are handled in good time.
import ditto { Mark, Notation }

const marks: List<Mark> = [Mark.word(`"`), Mark.field("do."), Mark.phrase("—")]
const size = 100_000

fn main() {
  var schedule = ""
  for i in 0..size {
    schedule.add("Day {(i / 50).zero_pad(4)}  {i.zero_pad(6)}  Leeds, City Station  bay {i % 7}\n")
  }

  check_round_trip("many lines", schedule, Notation(marks, :aligned))
  check_round_trip("many words", long_lines("word "), Notation(marks))
  check_round_trip("many phrases", long_lines("phrase,  "), Notation(marks))
  check_round_trip("many columns", long_lines("field  "), Notation(marks, :aligned, :repeat_all))
  check_round_trip("many blanks", long_lines("|"), Notation(marks, :separated_by("|")))

  unclear = ditto.expand_partly("do.\n".repeat(size), Notation(marks)).unclear
  if unclear.map(mark => mark.dependents.size) != [size - 1] { panic("the chain was lost") }

  commas = Notation(marks, :separated_by(", "))
  (quotes, surnames) = ("\" ".repeat(size), "Smith ".repeat(size))
  check_left("one mark in many", "{surnames}Smith,\n{quotes}\" x", commas, 1)
  check_left("many fields", "{"Smith,, ".repeat(size)}\n{"\" x, ".repeat(size)}", commas, size)

  open = "{"(Leeds, ".repeat(size)}\n— rates"
  check_left("many brackets", open, Notation(marks), 1)

  ragged = "Ely York{"  x".repeat(size)}\nAnn  \"{"  do.".repeat(size - 1)}"
  check_left("many ragged fields", ragged, Notation(marks, :aligned, :repeat_all), 1)

  check_pages()
  check_running_on()
  check_padding()
  check_phrase_ends()
}

fn check_padding() {
  (aligned, repeating) = (Notation(marks, :aligned), Notation(marks, :aligned, :repeat_all))
  top = "a    \"    ".repeat(size)
  check_left("many open gaps over blanks", "{top}\nx\ny", repeating, size)
  check_left("many open gaps over word marks", "{top}\n{"\"    x    ".repeat(size)}", aligned, size)
  check_left("many open gaps over one field", "{top}\n{"\" ".repeat(2 * size)}", aligned, size)
  check_left("many open gaps over field marks", "{top}\n{" do.      ".repeat(size)}", aligned, size)
  check_left("many lines below an open gap", "a  \"    b\n{"a  x\n".repeat(size)}", repeating, 1)

  // Both lines have a gap of two spaces before each of as many fields.
  alike = "{"Al ".repeat(size - 1)}Al{"  x".repeat(size - 1)}\n{"\"  ".repeat(size - 1)}\""
  check_left("many marks that fit both ways", alike, aligned, size - 1)
}

fn check_phrase_ends() {
  index = Notation(marks)
  check_round_trip("many quoted phrases", long_lines("‘Hamlet’, "), index)
  check_left("many apostrophes", "‘{"Boys’ Own, ".repeat(size)}\n— sold", index, 1)

  dashes = "{"—    ".repeat(size)}x\n"
  check_entries("many dashes under dashes", "{"Ely, ".repeat(size)}x\n{dashes}{dashes}", index, 3)

  names = Notation([Mark.phrase("—", ends_at: ".")])
  check_left("many brackets after an initial", "Ode, F. {"( ".repeat(size)}Hilda\n—. x", names, 1)
}

fn check_pages() {
  var book = ""
  for i in 0..size / 10 {
    book.add(
      "HEAD\n  more\n{"Leeds, City Station  bay {i}\n  North\n--\n".repeat(2)}B.\n{i}\n\u{c}"
    )
  }

  paged = Notation(
    marks,
    :aligned,
    head_lines: 1,
    foot_lines: 1,
    ruling: "-",
    headings: ["B."],
    turnover_indent: 2,
  )
  check_round_trip("many pages", book, paged)
  check_entries("many whole entries", book, paged, size / 5 + 1)

  wrapped = Notation(marks, :aligned, ruling: "-", turnover_indent: 2)
  check_entries("many turnovers", "a\n{"  word\n".repeat(size)}do.", wrapped, 2)
  check_entries(
    "many wrapped fields",
    "{"field  ".repeat(size)}\n{"  word\n".repeat(size)}",
    wrapped,
    1,
  )
  check_entries(
    "one long turnover",
    "{"field  ".repeat(size)}\n{"  words".repeat(size)}",
    wrapped,
    1,
  )
  check_left("many marks in turnovers", "a\n{"  word \"\n".repeat(size)}do.", wrapped, size)
  check_round_trip("many ruled lines", "Leeds\n{"--\n".repeat(size)}Leeds", wrapped)
}

fn check_running_on() {
  notation = Notation(marks, :aligned, :repeat_all, runs_on: true)
  unclear = ditto.expand_partly("do.\u{c}\n".repeat(size), notation).unclear
  if unclear.map(mark => mark.dependents.size) != [size - 1] { panic("the chain was lost") }

  // The last entry on each page is narrower with its mark, so the next entry has to be looked at.
  page = "Leeds Ely\nEly Ely  a a\n\u{c}"
  leading = Notation([Mark.word(`"`)], :aligned, :repeat_leading, runs_on: true)
  check_round_trip("many pages that run on", page.repeat(size / 2), leading)
  check_round_trip("many empty pages", "{page}{"\u{c}".repeat(size)}York", leading)
  check_entries(
    "a long entry over many empty pages",
    "{"field  ".repeat(size)}{"\u{c}".repeat(size)}do.",
    notation,
    2,
  )

  wrapped = Notation(marks, turnover_indent: 2, runs_on: true)
  check_entries("many pages of turnovers", "a\n{"\u{c}  word\n".repeat(size)}do.", wrapped, 2)
}

fn check_entries(name: Str, list: Str, notation: Notation, count: Int) {
  start = Clock.monotonic()
  whole = ditto.whole_entries(list, notation)
  if whole.entries.size != count or not whole.unclear.is_empty() { panic("the entries are wrong") }
  Console.print("{name}: {Clock.monotonic() - start}")
}

fn check_left(name: Str, list: Str, notation: Notation, count: Int) {
  start = Clock.monotonic()
  if ditto.expand_partly(list, notation).unclear.size != count {
    panic("the wrong marks were left")
  }

  Console.print("{name}: {Clock.monotonic() - start}")
}

fn long_lines(piece: Str) -> Text {
  "{piece.repeat(size)}the first\n{piece.repeat(size)}the second"
}

fn check_round_trip(name: Str, full: Str, notation: Notation) {
  start = Clock.monotonic()
  marked = ditto.add_marks(full, notation)
  if marked == full { panic("no marks were added") }
  if ditto.expand(marked, notation) != full { panic("the list wasn't restored") }
  Console.print("{name}: {Clock.monotonic() - start}")
}
