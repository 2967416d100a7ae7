// Compares field marks, blanks and pages with a model of a register, which works down each column
// of cells.
import ditto { Blanks, Fields, Mark, NotInFull, Notation, Occurrence, add_marks, expand_partly }

import ./modeling { Ledger, Value, occurrence, with_tabs }

table Cell | text: Str {
  blank    | ""
  mark     | "do."
  short    | "Ely"
  long     | "Kings Lynn"
}

const breaks: [Str; 6] = ["", "", "", " \n", "\u{c}", "\u{c}\n"]

type BreakIndex = Int where 0 <= it < 6

data Row { break_before: BreakIndex, cells: [Cell; 3] }

const styles: List<(Fields, Blanks)> = [
  (:aligned, :stay_blank),
  (:aligned, :repeat_leading),
  (:aligned, :repeat_all),
  (:separated_by("|"), :stay_blank),
  (:separated_by("|"), :repeat_leading),
  (:separated_by("|"), :repeat_in([2])),
  (:separated_by("|"), :repeat_in([3, 1])),
  (:separated_by("|"), :repeat_all),
]

const cell_width = 12

// A register, as far as it's been read.
data Register {
  fields: Fields,
  blanks: Blanks,
  page_length: Int?,
  runs_on: Bool,
  line_number: Int = 1,
  lines_on_page: Int = 0,
  page_has_entry: Bool = false,
  above: List<Value> = [],  // It's empty at the top of a page, unless the list runs on.
  ledger: Ledger = Ledger {},
}

fn each_register() -> Register {
  (fields, blanks) = each(styles)
  Register { fields, blanks, page_length: each(none, some(4)), runs_on: each(false, true) }
}

fn Register.notation(self) -> Notation {
  Notation(
    [Mark.field("do.")],
    @fields,
    @blanks,
    if @page_length is some(length) { length } else { none },
    runs_on: @runs_on,
  )
}

// Passes over form feeds and line feeds.
fn Register.pass(edit self, text: Str) {
  for c in text.chars {
    if c == '\n' {
      @line_number += 1
      @lines_on_page += 1
    }

    if c == '\u{c}' or @page_length == @lines_on_page {
      (@lines_on_page, @page_has_entry) = (0, false)
      if not @runs_on { @above = [] }
    }
  }
}

fn Register.printed(self, cells: [Text]) -> Text {
  if @fields is not :aligned { return cells.join("|") }
  cells.map(text => text.pad_end(cell_width)).join("").trim_end()
}

fn Register.place(self, cells: [Text], i: Size) -> Occurrence {
  before =
    cells[..i].map(text => if @fields is :aligned { text.pad_end(cell_width) } else { "{text}|" })
  occurrence(cells[i], @line_number, before.join(""))
}

fn Register.is_declared(self, cells: [Text], i: Size) -> Bool {
  match @blanks {
    :stay_blank => false
    :repeat_leading => cells[..i].all(text => text == "")
    :repeat_in(numbers) => numbers.has(i + 1)
    :repeat_all => true
  }
}

fn Register.has_text_above(self, i: Size) -> Bool {
  @above.get(i) is some(value) and value != :known("")
}

// Among aligned columns, a row of blanks is an empty line, and so isn't an entry.
fn Register.is_mark(self, cells: [Text], i: Size) -> Bool {
  is_entry = @printed(cells) != ""
  cells[i] == "do."
    or (cells[i] == "" and is_entry and @is_declared(cells, i) and @has_text_above(i))
}

// Reads a row, and returns its cells as they're expanded.
fn Register.read(edit self, cells: [Text]) -> List<Text> {
  var values = List<Value>()
  for i, text in cells {
    mark = @place(cells, i)
    if not @is_mark(cells, i) {
      values.push(:known(text))
    } else if @has_text_above(i) {
      values.push(@ledger.repeat(mark, @above[i]))
    } else {
      values.push(
        @ledger.no_source(mark, if @above.is_empty() { :first_on_page } else { :nothing_above })
      )
    }
  }

  if @printed(cells) != "" { (@above, @page_has_entry) = (values, true) }
  @pass("\n")
  List.filled_by(cells.size, i => values[i].or_given(cells[i]))
}

fn Row.texts(self) -> List<Text> { @cells.map(cell => copy cell.text) }

test "a register expands as a plain model says" (rows: List<Row>) {
  var register = each_register(), list = "", expected = ""
  for row in rows {
    register.pass(breaks[row.break_before])
    expanded = register.read(row.texts())
    list.add("{breaks[row.break_before]}{register.printed(row.texts())}\n")
    expected.add("{breaks[row.break_before]}{register.printed(expanded)}\n")
  }

  expansion = expand_partly(list, register.notation())
  expect expansion.text == expected
  expect expansion.unclear == register.ledger.unclear
}

// Returns a full row as it should be written.
fn Register.marked(self, cells: [Text]) -> List<Text> {
  if not @page_has_entry { return cells }
  var written = copy cells
  for i, text in cells {
    if text == "" or @above.get(i) != :known(text) { continue }
    written[i] = ""
    if not @is_declared(written, i) or written.all(other => other == "") { written[i] = "do." }
  }

  // Blanking a repeat can turn a true blank after it into a leading one.
  if any i, text in cells { text == "" and @is_mark(written, i) } { cells } else { written }
}

test "every repeated field of a register gets a mark, except at the top of a page" (
  rows: List<Row>,
) {
  var register = each_register(), list = "", expected = ""
  for row in rows {
    register.pass(breaks[row.break_before])
    list.add(breaks[row.break_before])
    expected.add(breaks[row.break_before])
    cells = row.texts()
    line = "{register.printed(cells)}\n"

    // A row that isn't in full is refused at its first mark, and the register goes on without it.
    if List.filled_by(cells.size, i => i).first_where(i => register.is_mark(cells, i)) is some(i) {
      refused = NotInFull { mark: register.place(cells, i) }
      expect refusal(list + line, register.notation()) == refused
      continue
    }

    list.add(line)
    expected.add("{register.printed(register.marked(cells))}\n")
    _ = register.read(cells)
  }

  expect add_marks(list, register.notation()) == expected
}

fn refusal(list: Str, notation: Notation) -> NotInFull? {
  _ = add_marks(list, notation) catch refused { return refused }
  none
}

// The same page, with tabs or with wide spaces in its gaps.
fn repadded(list: Str, has_tabs: Bool) -> Text {
  if has_tabs {
    list.split_text("\n").map(with_tabs).join("\n")
  } else {
    list.replace("  ", "\u{3000}")
  }
}

fn on_the_page(list: Str) -> Text {
  var page = "", line_start = 0
  for c in list.replace("\u{3000}", "  ").chars {
    if c == '\t' {
      page.add(" ".repeat(8 - (page.size - line_start) % 8))
    } else {
      page.push_char(c)
    }

    if c == '\n' { line_start = page.size }
  }

  page
}

test "an aligned register looks the same whatever its gaps are made of" (rows: List<Row>) {
  (width, has_tabs) = (each(cell_width, 16), each(true, false))
  lines = rows.map(row => row.texts().map(text => text.pad_end(width)).join("").trim_end() + "\n")
  notation =
    Notation([Mark.field("do.")], :aligned, each(Blanks.stay_blank, :repeat_leading, :repeat_all))

  list = lines.join("")
  (plain, padded) =
    (expand_partly(list, notation), expand_partly(repadded(list, has_tabs), notation))
  expect on_the_page(padded.text) == plain.text
  expect padded.unclear == plain.unclear

  full = plain.text.replace("do.", "Ely")
  if refusal(full, notation) is not none { return }
  marked = on_the_page(add_marks(repadded(full, has_tabs), notation))
  expect expand_partly(marked, notation).text == full

  // A blank is filled in after spaces, so a field that follows a tab can't always be blanked.
  if notation.blanks is :stay_blank { expect marked == add_marks(full, notation) }
}
