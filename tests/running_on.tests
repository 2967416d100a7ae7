// Lists that run on over their page breaks.
import ditto {
  Blanks, Mark, NotInFull, Notation, Occurrence, PageLength, WholeEntry, add_marks, expand,
  expand_partly, whole_entries,
}

import ./helpers { expect_both_ways, reports }

fn index(runs_on: Bool = true) -> Notation {
  marks: List<Mark> = [Mark.phrase("—", ends_at: ",")]
  Notation(marks, head_lines: 1, foot_lines: 1, turnover_indent: 4, runs_on: runs_on)
}

fn register(blanks: Blanks = :stay_blank, length: PageLength? = none) -> Notation {
  Notation([Mark.field("do.")], :separated_by("|"), blanks, length, runs_on: true)
}

const printed_index = """
  INDEX
  Board of Trade, founded, 10
  —, abolished, 11
          412
  \u{c}INDEX
  —, restored, 21
  Bread, brown, 22
          413
  """

test "a dash at the top of a page looks past the foot and the head" {
  expect expand(printed_index, index()) == printed_index.replace("—", "Board of Trade")
}

test "a dash at the top of a page is reported if the list doesn't run on" {
  notation = index(runs_on: false)
  expect expand_partly(printed_index, notation).text
    == printed_index.replace("—, abolished", "Board of Trade, abolished")
  expect reports(printed_index, notation) == ["6:1: '—,' is in the first entry on its page"]
  expect not Notation([]).runs_on
}

test "the entry above has its turnovers, whichever page they're on" {
  list = """
    INDEX
    Board of Trade and
            412
    \u{c}INDEX
        Plantations, founded, 10
    —, abolished, 11
            413
    """

  expect expand(list, index()) == list.replace("—", "Board of Trade and Plantations")
  expect whole_entries(list, index()).entries == [
    WholeEntry { line: 2, fields: ["Board of Trade and Plantations, founded, 10"] },
    WholeEntry { line: 6, fields: ["Board of Trade and Plantations, abolished, 11"] },
  ]
}

test "marks and blanks look past the end of a counted page" {
  expect expand(
    "Mon|09:00|Leeds\n|10:00|York\n|11:00|do.\nTue|do.|do.",
    register(:repeat_in([1]), 2),
  ) == "Mon|09:00|Leeds\nMon|10:00|York\nMon|11:00|York\nTue|11:00|York"
}

test "an unclear mark's dependents go on over page breaks and empty pages" {
  list = "Ann|do.\n\u{c}Tom|do.\n\u{c}\n\u{c}Bo|do."
  expect expand_partly(list, register()).text == list
  expect reports(list, register())
    == ["1:5: 'do.' is in the first entry on its page (needed by 2:5, 4:4)"]
  expect expand(list.replace("Ann|do.", "Ann|Leeds"), register())
    == "Ann|Leeds\n\u{c}Tom|Leeds\n\u{c}\n\u{c}Bo|Leeds"
}

test "columns are counted from a form feed" {
  notation = Notation([Mark.field(`"`)], :aligned, runs_on: true)
  top = "Smith  John  baker  Leeds{each("\n", "")}\u{c}"
  expect expand(top + `  "    Mary           "`, notation) == top + "Smith  Mary         Leeds"
}

test "a page that's set further right is matched as it stands" {
  notation = Notation([Mark.field(`"`)], :aligned, runs_on: true)
  top = "Smith  John  Leeds\n\u{c}"
  expect expand(top + `       "`, notation) == top + "       John"
}

test "a mark in the list's first entry is reported, whichever page that's on" {
  expect reports("INDEX\n1\n\u{c}INDEX\n—, restored\n2", index())
    == ["4:1: '—,' is in the first entry on its page"]
}

test "a mark at the top of a page may be unclear for any other reason" {
  expect reports("Ann|\n\u{c}Tom|do.", register()) == ["2:5: 'do.' has nothing above it"]
}

test "a mark depends on those in the turnovers above, on every page" {
  notation = Notation([Mark.field("do."), Mark.word(`"`)], turnover_indent: 2, runs_on: true)
  expect reports("a\n  b \"\n\u{c}  c \"\n\u{c}do.", notation)
    == [`2:5: '"' is in a turnover (needed by 4:1)`, `3:5: '"' is in a turnover (needed by 4:1)`]
}

test "marks are added on every page" {
  expect_both_ways(
    "Ann|Leeds\nTom|Leeds\n\u{c}Al|York\nBo|York",
    "Ann|Leeds\nTom|do.\n\u{c}Al|York\nBo|do.",
    register(),
  )
}

test "a page's first entry is still written in full" {
  notation = register(each(Blanks.stay_blank, :repeat_leading), 2)
  top = "Ann|Leeds\n{each("\u{c}", "\n", "\u{c}\n\u{c}\n")}Ann|Leeds\n"
  expect add_marks(top, notation) == top
}

test "a true blank at the top of a page is refused, since it would be filled in" {
  list = "Ann|Leeds\n{each("\u{c}\n", "\n")}Tom|"
  expect add_marks(list, register(:repeat_all, 2)) fails NotInFull {
    mark: Occurrence { text: "", line: 3, column: 5 },
  }
}

test "a word stays when its mark would leave a blank in the next page's first entry" {
  notation = Notation([Mark.word(`"`)], :aligned, :repeat_leading, 3, runs_on: true)
  above = "Leeds Ely\nEly Ely  a a\n{each("\u{c}", "\n", "\u{c}\n\u{c}\n")}"
  marked = above.replace("Ely Ely  a", `Ely "    a`)
  expect_both_ways("{above}       York", "{above}       York", notation)
  expect_both_ways("{above}York", "{marked}York", notation)
}

test "that word gets its mark if the list doesn't run on" {
  expect_both_ways(
    "Leeds Ely\nEly Ely  a a\n\u{c}       York",
    "Leeds Ely\nEly \"    a a\n\u{c}       York",
    Notation([Mark.word(`"`)], :aligned, :repeat_leading),
  )
}
