// Prints a register on pages, from cells that it knows, and compares what's read back.
import ditto { Mark, Notation, WholeEntry, add_marks, expand, expand_partly, whole_entries }

import ./modeling { Ledger, Value, occurrence }

table Cell | text: Str {
  mark     | `"`
  short    | "Ely"
  long     | "Kings Lynn"
}

type Cells = [Cell; 3]
type Few = Int where 0 <= it <= 2

// A turnover needn't have every cell, and each may be set a little in from its column.
type Line = entry(Cells) | turnover([Cell?; 3], Few) | blank | ruled | heading | new_page

data Style { head_lines: Few, foot_lines: Few, is_counted: Bool, runs_on: Bool }

type Lines = List<Line> where it.size <= 60

// It's wide enough for a cell from every line, so no filling moves a field.
const column_width = 700
const page_length = 6

// The pages so far, and what a reader has to make of them.
data Printer {
  style: Style,
  list: Text = "",
  expanded: Text = "",
  line_count: Int = 0,
  body_size: Int = 0,
  page_has_entry: Bool = false,
  marks_at_tops: Int = 0,  // How many marks are in pages' first entries.
  above: List<Value>? = none,
  entries: List<WholeEntry> = [],
  ledger: Ledger = Ledger {},
}

fn Printer.write(edit self, line: Str, expanded: Str) {
  @list.add("{line}\n")
  @expanded.add("{expanded}\n")
  @line_count += 1
}

// Heads and feet look like marks and like turnovers.
fn Printer.write_margin(edit self, count: Int) {
  for i in 0..count {
    line = if i == 0 { `"` } else { "   Ely" }
    @write(line, line)
  }
}

fn Printer.turn_page(edit self) {
  @write_margin(@style.foot_lines)
  if @style.is_counted {
    for _ in @body_size..page_length { @write("", "") }
  } else {
    @list.add("\u{c}")
    @expanded.add("\u{c}")
  }

  (@page_has_entry, @body_size) = (false, 0)
  if not @style.runs_on { @above = none }
  @write_margin(@style.head_lines)
}

fn Printer.write_entry(edit self, cells: Cells) {
  var line = "", expanded = "", values = List<Value>(), texts = List<Text>()
  for i, cell in cells {
    line = line.pad_end(i * column_width)
    mark = occurrence(cell.text, @line_count + 1, line)
    value: Value = match (cell, @above) {
      (:mark, none) => @ledger.no_source(mark, :first_on_page)
      (:mark, some(above)) => @ledger.repeat(mark, above[i])
      else => :known(cell.text)
    }

    line.add(cell.text)
    expanded = expanded.pad_end(i * column_width) + value.or_given(cell.text)
    texts.push(value.or_given(cell.text))
    values.push(value)
  }

  @write(line, expanded)
  @entries.push(WholeEntry { line: @line_count, fields: texts })
  @above = values
  if not @page_has_entry { @marks_at_tops += line.count(`"`) }
  @page_has_entry = true
}

// A line that begins with a mark would be an entry, so this one's first cell is never one.
fn Printer.write_turnover(edit self, cells: [Cell?; 3], inset: Int) {
  var line = ""
  for i, given in cells {
    var cell = given else continue
    if line == "" and cell is :mark { cell = :short }
    line = line.pad_end(i * column_width + 2 + inset)
    mark = occurrence(cell.text, @line_count + 1, line)
    value = if cell is :mark { @ledger.no_source(mark, :in_turnover) } else { :known(cell.text) }
    line.add(cell.text)
    @entries[@entries.size - 1].fields[i].add(" {cell.text}")
    if edit @above is some(above) { above[i] = joined(above[i], value) }
  }

  @write(line, line)
}

fn joined(first: Value, second: Value) -> Value {
  match (first, second) {
    (:known(a), :known(b)) => :known("{a} {b}")
    (:unknown(a), :unknown(b)) => :unknown(a + b)
    (:unknown(roots), _) | (_, :unknown(roots)) => :unknown(roots)
  }
}

fn printed(lines: [Line], style: Style) -> Printer {
  var printer = Printer { style }
  printer.write_margin(style.head_lines)
  for line in lines {
    if line is :new_page or printer.body_size == page_length { printer.turn_page() }
    match line {
      :entry(cells) => printer.write_entry(cells)
      :turnover(cells, inset) if not printer.entries.is_empty() =>
        printer.write_turnover(cells, inset)
      :ruled => printer.write("  --  =", "  --  =")
      :heading => printer.write(`"  B.`, `"  B.`)
      else => printer.write(" ", " ")
    }

    printer.body_size += 1
  }

  printer.write_margin(style.foot_lines)
  printer
}

fn notation_of(style: Style) -> Notation {
  length = style.head_lines + page_length + style.foot_lines
  Notation(
    [Mark.field(`"`)],
    :aligned,
    lines_per_page: if style.is_counted { length } else { none },
    head_lines: style.head_lines,
    foot_lines: style.foot_lines,
    ruling: "-=",
    headings: [`"  B.`],
    turnover_indent: 2,
    runs_on: style.runs_on,
  )
}

test "printed pages are read as the cells that they were printed from" (
  lines: Lines,
  style: Style,
) {
  (model, notation) = (printed(lines, style), notation_of(style))
  expansion = expand_partly(model.list, notation)
  expect expansion.text == model.expanded and expansion.unclear == model.ledger.unclear

  whole = whole_entries(model.list, notation)
  expect whole.entries == model.entries and whole.unclear == model.ledger.unclear

  marked = add_marks(model.expanded, notation) catch refusal {
    expect refusal.mark.line == model.ledger.unclear[0].mark.line
    return
  }

  expect model.ledger.unclear.is_empty() and expand(marked, notation) == model.expanded
  expect whole_entries(marked, notation).entries == model.entries

  // Every repeat that the printer marked is marked again, unless it's in a page's first entry.
  expect marked.count(`"`) >= model.list.count(`"`) - model.marks_at_tops
}
