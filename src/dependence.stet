// What it means for a report to account for the marks that were left unfilled. None of this is ever
// run.
import ./filling { Unfilled }
import ./matching { Reason }
import ./notation { Notation }
import ./reading { is_blank, last_entry, lines_of }
import ./report { Occurrence, UnclearMark }

// The marks that were left in the entry on this line.
pub spec data Leftovers { line: Int, marks: List<Unfilled> }

// What's left in each entry of these sections.
pub spec fn leftovers_of(sections: [[u8]], notation: Notation) -> [Leftovers] {
  decreases sections.size

  last = sections.last() else return []
  earlier = sections[..sections.size - 1]
  leftovers_of(earlier, notation) + leftovers_in(lines_of(last), line_after(earlier), notation)
}

// The number of the line that these sections end on.
pub spec fn line_after(sections: [[u8]]) -> Int {
  1 + sections.sum(section => lines_of(section).size - 1)
}

pub spec fn leftovers_in(lines: [[u8]], first_line: Int, notation: Notation) -> [Leftovers] {
  decreases lines.size

  last = lines.last() else return []
  before = leftovers_in(lines[..lines.size - 1], first_line, notation)
  if is_blank(last) { return before }
  entry = last_entry(lines, notation) else return before
  before + [Leftovers { line: first_line + lines.size - 1, marks: entry.unfilled }]
}

// A mark as a report has to name it. Its column isn't covered.
pub spec data Mention { text: Text, line: Int }

// A mark with no clear source. Roots are numbered from 0, in the order of the list.
pub spec data Root { mark: Mention, reason: Reason }

// The report has just the roots, each with just the marks that go back to it. No mark is left out.
pub spec fn is_report_of(report: [UnclearMark], entries: [Leftovers]) -> Bool {
  opaque

  claim if result {
    report.is_empty() == every entry in entries { entry.marks.is_empty() }
  }

  roots_listed(report) == roots_of(entries)
    and every root in 0..report.size {
      dependents_listed(report[root]) == dependents_of(entries, root)
    }
    and all_have_roots(entries)
}

pub spec fn mention(mark: Occurrence) -> Mention { Mention { text: mark.text, line: mark.line } }

pub spec fn roots_listed(report: [UnclearMark]) -> [Root] {
  report.map(unclear => Root { mark: mention(unclear.mark), reason: unclear.reason })
}

pub spec fn dependents_listed(unclear: UnclearMark) -> [Mention] {
  unclear.dependents.map(mark => mention(mark))
}

pub spec fn roots_of(entries: [Leftovers]) -> [Root] {
  decreases entries.size
  claim if every entry in entries { entry.marks.is_empty() } { result.is_empty() }

  last = entries.last() else return []
  roots_of(entries[..entries.size - 1]) + roots_in(last, last.marks.size)
}

// The roots among an entry's first marks.
pub spec fn roots_in(entry: Leftovers, count: Int) -> [Root] {
  decreases count
  claim if 0 <= count <= entry.marks.size {
    result.size == entry.marks[..count].count(mark => mark.cause is :unclear(_))
  }

  last = entry.marks.get(count - 1) else return []
  :unclear(reason) = last.cause else return roots_in(entry, count - 1)
  roots_in(entry, count - 1)
    + [Root { mark: Mention { text: last.text, line: entry.line }, reason }]
}

pub spec fn dependents_of(entries: [Leftovers], root: Int) -> [Mention] {
  decreases entries.size
  claim if root >= roots_of(entries).size { result.is_empty() }

  last = entries.last() else return []
  earlier = entries[..entries.size - 1]
  dependents_of(earlier, root) + dependents_in(earlier, last, last.marks.size, root)
}

// The root's dependents among an entry's first marks.
pub spec fn dependents_in(
  earlier: [Leftovers],
  entry: Leftovers,
  count: Int,
  root: Int,
) -> [Mention] {
  decreases count
  claim if root >= roots_of(earlier).size + roots_in(entry, count).size { result.is_empty() }

  last = entry.marks.get(count - 1) else return []
  before = dependents_in(earlier, entry, count - 1, root)
  if last.cause is :unclear(_) or not goes_back_to(earlier, entry, count - 1, root) {
    return before
  }

  before + [Mention { text: last.text, line: entry.line }]
}

// Whether the entry's mark with this index is the root, or needs it through any chain of marks.
pub spec fn goes_back_to(earlier: [Leftovers], entry: Leftovers, index: Int, root: Int) -> Bool {
  decreases (earlier.size, index)
  claim if result {
    0 <= root < roots_of(earlier).size + roots_in(entry, index + 1).size
  }

  mark = entry.marks.get(index) else return false
  match mark.cause {
    :unclear(_) => root == roots_of(earlier).size + roots_in(entry, index).size
    :earlier_mark(other) => other < index and goes_back_to(earlier, entry, other, root)
    :marks_above(needed) => earlier.last() is some(above) and any other in needed {
      goes_back_to(earlier[..earlier.size - 1], above, other, root)
    }
  }
}

pub spec fn all_have_roots(entries: [Leftovers]) -> Bool {
  decreases entries.size
  claim if result and roots_of(entries).is_empty() {
    every entry in entries { entry.marks.is_empty() }
  }

  last = entries.last() else return true
  earlier = entries[..entries.size - 1]
  all_have_roots(earlier) and every i in 0..last.marks.size { has_root(earlier, last, i) }
}

pub spec fn has_root(earlier: [Leftovers], entry: Leftovers, index: Int) -> Bool {
  any root: Size { goes_back_to(earlier, entry, index, root) }
}
