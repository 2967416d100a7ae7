// Traces each mark that couldn't be filled in back to the unclear marks that it depends on.
import ./columns { column_after }
import ./filling { Unfilled }
import ./matching { Reason }

// One mark in a list. Lines and columns are counted from 1, and a column is as a terminal shows it.
// The text is empty for a blank field that was declared to repeat.
pub data Occurrence { text: Text, line: Int, column: Int }

// A mark with no clear source, and the later marks that can't be filled in until it is.
pub data UnclearMark { mark: Occurrence, reason: Reason, dependents: List<Occurrence> = [] }

pub UnclearMark is Shown {
  fn text(self) -> Text {
    problem = "{@mark.place()}: '{@mark.text}' {@reason.explanation}"
    if @dependents.is_empty() { return problem }
    "{problem} (needed by {@dependents.map(mark => mark.place()).join(", ")})"
  }
}

pub fn Occurrence.place(self) -> Text { "{@line}:{@column}" }

// Where some text begins in a list. After a form feed, that may be partway along a line. The text's
// first tab then changes width, which moves all from the offset first_stop on by tab_shift.
pub data Origin { line: Int = 1, column: Int = 1, first_stop: Int = 0, tab_shift: Int = 0 }

// Where the text's line with this index begins.
pub fn Origin.of_row(self, row: Int, line: Str) -> Origin {
  if row > 0 { return Origin { line: @line + row } }
  tab = line.find('\t') else return self
  first_stop = column_after(0, line[..tab + 1])
  width = column_after(@column - 1, line[..tab + 1]) - (@column - 1)
  Origin { ..self, first_stop, tab_shift: width - first_stop }
}

// Where the text ends, if these are its lines.
pub fn Origin.after(self, lines: [Str]) -> Origin {
  last = lines[lines.size - 1]
  end = @of_row(lines.size - 1, last).locate("", column_after(0, last))
  Origin { line: end.line, column: end.column }
}

pub fn Origin.locate(self, text: Str, offset: Int) -> Occurrence {
  shift = if offset >= @first_stop { @tab_shift } else { 0 }
  Occurrence { text, line: @line, column: @column + offset + shift }
}

pub type Report {
  pub readonly unclear: List<UnclearMark>,
  // For each unfilled mark of the last entry, the indexes of the unclear marks that it goes back
  // to.
  roots_above: List<List<Size>>,
}

pub fn Report.new() -> Report { Report { unclear: [], roots_above: [] } }

// Call this for every entry, in order.
pub fn Report.add_entry(edit self, origin: Origin, marks: [Unfilled]) {
  claim if marks.is_empty() { @unclear == old @unclear }

  var roots = List<List<Size>>()
  for unfilled in marks {
    mark = origin.locate(unfilled.text, unfilled.column)
    roots.push(match unfilled.cause {
      :unclear(reason) => @add_unclear(mark, reason)
      :marks_above(needed) => @add_dependent(mark, needed.flat_map(i => @roots_above[i]))
      :earlier_mark(i) => @add_dependent(mark, roots[i])
    })
  }

  @roots_above = roots
}

// Returns the mark's roots, which are just itself.
fn Report.add_unclear(edit self, mark: Occurrence, reason: Reason) -> List<Size> {
  @unclear.push(UnclearMark { mark, reason })
  [@unclear.size - 1]
}

// Lists the mark once under each of its roots, and returns them without repeats.
fn Report.add_dependent(edit self, mark: Occurrence, take roots: List<Size>) -> List<Size> {
  roots.sort()
  roots.dedup()
  for root in roots { @unclear[root].dependents.push(mark) }
  roots
}
