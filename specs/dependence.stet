// What it means for a report to account for the marks that were left unfilled. None of this is ever
// run.
import ../src/filling { Entry, Unfilled }
import ../src/lines { Field }
import ../src/notation { Notation }
import ../src/pages { Role }
import ../src/reasons { Reason }
import ../src/report { Occurrence, UnclearMark }
import ./fidelity { marks_in }
import ./page_rules { Section }
import ./reading { entry_after, fields_of, last_entry, lines_of, role_at }

// The marks that were left on this line, which is an entry's first or one of its turnovers.
pub spec data Leftovers { line: Int, marks: List<Unfilled>, is_turnover: Bool }

// What's left on each line of these sections that isn't passed over.
pub spec fn leftovers_of(sections: [Section], notation: Notation) -> [Leftovers] {
  decreases sections.size

  last = sections.last() else return []
  earlier = sections[..sections.size - 1]
  carried = entry_after(earlier, notation)
  leftovers_of(earlier, notation)
    + leftovers_in(lines_of(last.text), last.roles, carried, line_after(earlier), notation)
}

// The number of the line that these sections end on.
pub spec fn line_after(sections: [Section]) -> Int {
  1 + sections.sum(section => lines_of(section.text).size - 1)
}

pub spec fn leftovers_in(
  lines: [[u8]],
  roles: [Role],
  carried: Entry,
  first_line: Int,
  notation: Notation,
) -> [Leftovers] {
  decreases lines.size

  last = lines.last() else return []
  before = leftovers_in(lines[..lines.size - 1], roles, carried, first_line, notation)
  line = first_line + lines.size - 1
  match role_at(roles, lines.size - 1) {
    :passed_over => before
    :first_line => {
      entry = last_entry(lines, roles, carried, notation) else return before
      before + [Leftovers { line, marks: entry.unfilled, is_turnover: false }]
    }
    :turnover => {
      fields = fields_of(last, notation) else return before
      before + [Leftovers { line, marks: left_in(fields), is_turnover: true }]
    }
  }
}

// The numbers of the lines that start an entry.
pub spec fn first_lines(lines: [Leftovers]) -> [Int] {
  lines.filter(left => not left.is_turnover).map(left => left.line)
}

// Every mark in a turnover is left, and has no clear source.
pub spec fn left_in(turnover: [Field]) -> [Unfilled] {
  marks_in(turnover).map(mark => Unfilled {
    text: mark.text,
    column: mark.as_read.line_column,
    cause: :unclear(:in_turnover),
  })
}

// A mark as a report has to name it. Its column isn't covered.
pub spec data Mention { text: Text, line: Int }

// A mark with no clear source. Roots are numbered from 0, in the order of the list.
pub spec data Root { mark: Mention, reason: Reason }

// The report has just the roots, each with just the marks that go back to it. No mark is left out.
pub spec fn is_report_of(report: [UnclearMark], entries: [Leftovers]) -> Bool {
  opaque

  claim if result {
    report.is_empty() == every entry in entries { entry.marks.is_empty() }
  }

  roots_listed(report) == roots_of(entries)
    and every root in 0..report.size {
      dependents_listed(report[root]) == dependents_of(entries, root)
    }
    and all_have_roots(entries)
}

pub spec fn mention(mark: Occurrence) -> Mention { Mention { text: mark.text, line: mark.line } }

pub spec fn roots_listed(report: [UnclearMark]) -> [Root] {
  report.map(unclear => Root { mark: mention(unclear.mark), reason: unclear.reason })
}

pub spec fn dependents_listed(unclear: UnclearMark) -> [Mention] {
  unclear.dependents.map(mark => mention(mark))
}

pub spec fn roots_of(entries: [Leftovers]) -> [Root] {
  decreases entries.size
  claim if every entry in entries { entry.marks.is_empty() } { result.is_empty() }

  last = entries.last() else return []
  roots_of(entries[..entries.size - 1]) + roots_in(last, last.marks.size)
}

// The roots among an entry's first marks.
pub spec fn roots_in(entry: Leftovers, count: Int) -> [Root] {
  decreases count
  claim if 0 <= count <= entry.marks.size {
    result.size == entry.marks[..count].count(mark => mark.cause is :unclear(_))
  }

  last = entry.marks.get(count - 1) else return []
  :unclear(reason) = last.cause else return roots_in(entry, count - 1)
  roots_in(entry, count - 1)
    + [Root { mark: Mention { text: last.text, line: entry.line }, reason }]
}

pub spec fn dependents_of(entries: [Leftovers], root: Int) -> [Mention] {
  decreases entries.size
  claim if root >= roots_of(entries).size { result.is_empty() }

  last = entries.last() else return []
  earlier = entries[..entries.size - 1]
  dependents_of(earlier, root) + dependents_in(earlier, last, last.marks.size, root)
}

// The root's dependents among an entry's first marks.
pub spec fn dependents_in(
  earlier: [Leftovers],
  entry: Leftovers,
  count: Int,
  root: Int,
) -> [Mention] {
  decreases count
  claim if root >= roots_of(earlier).size + roots_in(entry, count).size { result.is_empty() }

  last = entry.marks.get(count - 1) else return []
  before = dependents_in(earlier, entry, count - 1, root)
  if last.cause is :unclear(_) or not goes_back_to(earlier, entry, count - 1, root) {
    return before
  }

  before + [Mention { text: last.text, line: entry.line }]
}

// Whether the entry's mark with this index is the root, or needs it through any chain of marks.
pub spec fn goes_back_to(earlier: [Leftovers], entry: Leftovers, index: Int, root: Int) -> Bool {
  decreases (earlier.size, 1, index)
  claim if result {
    0 <= root < roots_of(earlier).size + roots_in(entry, index + 1).size
  }

  mark = entry.marks.get(index) else return false
  match mark.cause {
    :unclear(_) => root == roots_of(earlier).size + roots_in(entry, index).size
    :earlier_mark(other) => other < index and goes_back_to(earlier, entry, other, root)
    :marks_above(needed) => any other in needed { last_goes_back_to(earlier, other, root) }
  }
}

// The same, for a mark of the entry that these lines end with. Its turnovers' marks are numbered on
// from those of its first line.
pub spec fn last_goes_back_to(lines: [Leftovers], index: Int, root: Int) -> Bool {
  decreases (lines.size, 0, 0)
  claim if result { 0 <= root < roots_of(lines).size }

  last = lines.last() else return false
  earlier = lines[..lines.size - 1]
  first = marks_in_last(lines) - last.marks.size
  if index < first {
    last_goes_back_to(earlier, index, root)
  } else {
    goes_back_to(earlier, last, index - first, root)
  }
}

// How many marks were left in the entry that these lines end with.
pub spec fn marks_in_last(lines: [Leftovers]) -> Int {
  decreases lines.size

  last = lines.last() else return 0
  last.marks.size + if last.is_turnover { marks_in_last(lines[..lines.size - 1]) } else { 0 }
}

pub spec fn all_have_roots(entries: [Leftovers]) -> Bool {
  decreases entries.size
  claim if result and roots_of(entries).is_empty() {
    every entry in entries { entry.marks.is_empty() }
  }

  last = entries.last() else return true
  earlier = entries[..entries.size - 1]
  all_have_roots(earlier) and every i in 0..last.marks.size { has_root(earlier, last, i) }
}

pub spec fn has_root(earlier: [Leftovers], entry: Leftovers, index: Int) -> Bool {
  any root: Size { goes_back_to(earlier, entry, index, root) }
}
