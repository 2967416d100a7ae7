// Which marks a report names, where it says they are, and how it prints.
import ditto { Mark, Notation, Occurrence, Unclear, UnclearMark, expand, expand_partly }

import ./helpers { quotes, reports }

fn register() -> Notation {
  Notation([Mark.word(`"`), Mark.field("do.")], :separated_by("|"))
}

test "an unclear mark is reported with the marks that depend on it, and no others" {
  list = "Ann||Leeds\ndo.|do.|do.\nMary|master \"|do.\ndo.|do.|York\ndo.|baker|do.\ndo.|do.|do."
  expansion = expand_partly(list, register())
  expect expansion.text
    == "Ann||Leeds\nAnn|do.|Leeds\nMary|master \"|Leeds\nMary|do.|York\nMary|baker|York\nMary|baker|York"

  mark = Occurrence { text: "do.", line: 2, column: 5 }
  dependents: List<Occurrence> = [
    Occurrence { text: `"`, line: 3, column: 13 },
    Occurrence { text: "do.", line: 4, column: 5 },
  ]

  expect expansion.unclear == [UnclearMark { mark, reason: :nothing_above, dependents }]
  expect expand(list, register()) fails Unclear { marks: [_] }
}

test "a mark that depends on two unclear marks is listed under both" {
  expect reports("\" of \"\ndo.", register()) == [
    `1:1: '"' is in the first entry on its page (needed by 2:1)`,
    `1:6: '"' is in the first entry on its page (needed by 2:1)`,
  ]
}

test "a mark doesn't reach back past a form feed" {
  expect reports("a b\n\u{c}\nc \"\nd \"", quotes())
    == [`3:3: '"' is in the first entry on its page (needed by 4:3)`]
}

test "a mark doesn't reach back past the end of a page of fixed length" {
  paged = Notation([Mark.word(`"`)], lines_per_page: 2)
  expect reports("a\n\"\n\"", paged) == [`3:1: '"' is in the first entry on its page`]
}

test "a form feed in the middle of a line doesn't restart the reported columns" {
  unclear = expand_partly("a \"\u{c}b \"", quotes()).unclear
  expect unclear.map(found => found.mark.place()) == ["1:3", "1:6"]
}

test "a form feed in the middle of a line doesn't move the tab stops" {
  unclear = expand_partly("abc\u{c}\" x\t\" y\u{c}\t\"", quotes()).unclear
  expect unclear.map(found => found.mark.place()) == ["1:4", "1:9", "1:17"]
}

test "a reported column allows for a tab inside a field" {
  expect expand_partly("Ann|a\t\"", register()).unclear[0].mark.column == 9
}

test "a failure names every unclear mark" {
  message = expand("\" a \"\nb c \"", quotes()) catch unclear { "{unclear}" }
  expect message
    == `1:1: '"' is in the first entry on its page; 1:5: '"' is in the first entry on its page (needed by 2:5)`
}
