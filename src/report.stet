// Traces each mark that couldn't be filled in back to the unclear marks that it depends on.
import ../specs/dependence {
  Leftovers, dependents_in, dependents_listed, dependents_of, goes_back_to, has_root, is_report_of,
  last_goes_back_to, marks_in_last, roots_in, roots_listed, roots_of,
}
import ./columns { column_after }
import ./filling { Unfilled }
import ./reasons { Reason }

// One mark in a list. Lines and columns are counted from 1, and a column is as a terminal shows it.
// The text is empty for a blank field that was declared to repeat.
pub data Occurrence { text: Text, line: Int, column: Int }

// A mark with no clear source, and the later marks that can't be filled in until it is.
pub data UnclearMark { mark: Occurrence, reason: Reason, dependents: List<Occurrence> = [] }

pub UnclearMark is Shown {
  fn text(self) -> Text {
    problem = "{@mark.place()}: '{@mark.text}' {@reason.explanation}"
    if @dependents.is_empty() { return problem }
    "{problem} (needed by {@dependents.map(mark => mark.place()).join(", ")})"
  }
}

pub fn Occurrence.place(self) -> Text { "{@line}:{@column}" }

// Where some text begins in a list. After a form feed, that may be partway along a line. The text's
// first tab then changes width, which moves all from the offset first_stop on by tab_shift.
pub data Origin { line: Int = 1, column: Int = 1, first_stop: Int = 0, tab_shift: Int = 0 }

// Where the text's line with this index begins.
pub fn Origin.of_row(self, row: Int, line: Str) -> Origin {
  if row > 0 { return Origin { line: @line + row } }
  tab = line.find('\t') else return self
  first_stop = column_after(0, line[..tab + 1])
  width = column_after(@column - 1, line[..tab + 1]) - (@column - 1)
  Origin { ..self, first_stop, tab_shift: width - first_stop }
}

// Where the text ends, if these are its lines.
pub fn Origin.after(self, lines: [Str]) -> Origin {
  last = lines[lines.size - 1]
  end = @of_row(lines.size - 1, last).locate("", column_after(0, last))
  Origin { line: end.line, column: end.column }
}

pub fn Origin.locate(self, text: Str, offset: Int) -> Occurrence {
  shift = if offset >= @first_stop { @tab_shift } else { 0 }
  Occurrence { text, line: @line, column: @column + offset + shift }
}

pub type Report {
  pub readonly unclear: List<UnclearMark>,
  // For each unfilled mark of the last entry, the indexes of the unclear marks that it goes back
  // to.
  roots_above: List<List<Size>>,
  pub readonly entries: ProofOnly<List<Leftovers>> = proof_only([]),
}
  claim is_report_of(@unclear, @entries)
  claim are_roots_in_last(@roots_above, @entries)

spec fn are_roots_in_last(roots: [List<Size>], lines: [Leftovers]) -> Bool {
  roots.size == marks_in_last(lines) and every i in 0..roots.size {
    not roots[i].is_empty()
      and every root: Size { roots[i].has(root) == last_goes_back_to(lines, i, root) }
  }
}

// Whether these are the roots of each of the entry's first marks.
spec fn are_roots(roots: [List<Size>], earlier: [Leftovers], entry: Leftovers) -> Bool {
  every i in 0..roots.size { are_roots_of(roots[i], earlier, entry, i) }
}

spec fn are_roots_of(roots: [Size], earlier: [Leftovers], entry: Leftovers, index: Int) -> Bool {
  not roots.is_empty()
    and every root: Size { roots.has(root) == goes_back_to(earlier, entry, index, root) }
}

pub fn Report.new() -> Report {
  claim result.entries.is_empty() and result.unclear.is_empty()

  Report { unclear: [], roots_above: [] }
}

// Call this for every first line and turnover, in order.
pub fn Report.add_line(edit self, origin: Origin, marks: [Unfilled], is_turnover: Bool) {
  spec entry = Leftovers { line: origin.line, marks, is_turnover }

  claim @entries == old @entries + [entry]
  claim if marks.is_empty() { @unclear == old @unclear }

  var roots = List<List<Size>>()
  for at, unfilled in marks {
    invariant roots.size == at and are_roots(roots, @entries, entry)
    invariant every i in 0..at { has_root(@entries, entry, i) }
    invariant roots_listed(@unclear) == roots_of(@entries) + roots_in(entry, at)
    invariant every root in 0..@unclear.size {
      dependents_listed(@unclear[root])
        == dependents_of(@entries, root) + dependents_in(@entries, entry, at, root)
    }

    mark = origin.locate(unfilled.text, unfilled.column)
    found = match unfilled.cause {
      :unclear(reason) => add_unclear(edit @unclear, mark, reason)
      :marks_above(needed) => add_dependent(edit @unclear, mark, roots_among(@roots_above, needed))
      :earlier_mark(i) => add_dependent(edit @unclear, mark, roots[i])
    }

    prove are_roots_of(found, @entries, entry, at)
    prove goes_back_to(@entries, entry, at, found[0])
    roots.push(found)
  }

  if is_turnover { @roots_above.append(roots) } else { @roots_above = roots }
  @entries = proof_only(@entries + [entry])
}

fn roots_among(roots: [List<Size>], needed: [Size]) -> List<Size> {
  claim every i in needed { i < roots.size }
  claim every root: Size {
    result.has(root) == any i in needed { roots[i].has(root) }
  }

  needed.flat_map(i => roots[i])
}

// Returns the mark's roots, which are just itself.
fn add_unclear(edit unclear: List<UnclearMark>, mark: Occurrence, reason: Reason) -> List<Size> {
  unclear.push(UnclearMark { mark, reason })
  [unclear.size - 1]
}

// Lists the mark once under each of its roots, and returns them without repeats.
fn add_dependent(
  edit unclear: [UnclearMark],
  mark: Occurrence,
  take roots: List<Size>,
) -> List<Size> {
  claim every root: Size { result.has(root) == (old roots).has(root) }
  claim result.is_empty() == (old roots).is_empty()
  claim every root, before in old unclear {
    unclear[root]
      == if result.has(root) {
        UnclearMark { ..before, dependents: before.dependents + [mark] }
      } else {
        before
      }
  }

  roots.sort()
  roots.dedup()
  for root in roots { unclear[root].dependents.push(mark) }
  roots
}
