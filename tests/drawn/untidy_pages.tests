// Tries the rules for printed pages on untidy lists. It has its own reader, which sorts their
// lines.
import ditto { Fields, Mark, Notation, add_marks, expand, expand_partly, whole_entries }
import random { Rng }
import unicode

import ./untidy { mark_texts, untidy_list, words }

// Each text is also a word mark, so it's a mark wherever it's a whole word.
const word_marks: List<Mark> = [Mark.word(`"`), Mark.word("do."), Mark.word("—")]
const all_marks: List<Mark> = word_marks + [Mark.field("do."), Mark.phrase("—")]

// Only lines that are passed over have these words.
const furniture: List<Text> = ["-=- --", "     ==", "PART \"", "\tPART \" "]

fn untidy_pages(edit rng: Rng, vocabulary: [Text]) -> Text {
  var list = ""
  for line in untidy_list(edit rng, vocabulary).replace("|", " ").split_text("\n") {
    if rng.below(5) == 0 { list.add("{furniture[rng.below(furniture.size)]}\n") }
    if rng.below(3) == 0 { list.add(" ".repeat(rng.below(12))) }
    list.add("{line}\n")
  }

  list
}

fn some_notation(edit rng: Rng, marks: [Mark], fields: Fields) -> Notation {
  Notation(
    marks,
    fields,
    lines_per_page: if rng.below(2) == 0 { 1 + rng.below(12) } else { none },
    head_lines: rng.below(2) * rng.below(3),
    foot_lines: rng.below(2) * rng.below(3),
    ruling: "-=",
    headings: [`PART "`],
    turnover_indent: 1 + rng.below(6),
    runs_on: each(false, true),
  )
}

type Kind = passed_over | first_on_page | later_entry | turnover

data Line { text: Text, number: Int, kind: Kind = :passed_over }

fn pages_of(list: Str, notation: Notation) -> List<List<Line>> {
  var pages = List<List<Line>>(), number = 1
  for section in list.split_text("\u{c}") {
    texts = section.split_text("\n")
    lines = List.filled_by(texts.size, i => Line { text: texts[i], number: number + i })
    for page in lines.chunks(notation.lines_per_page else lines.size) { pages.push(page) }
    number += lines.size - 1
  }

  pages
}

fn indent_of(line: Str) -> Int {
  var column = 0
  for c in line.chars {
    if not c.is_space() { break }
    column += if c == '\t' { 8 - column % 8 } else { 1 }
  }

  column
}

fn is_mark(word: Str) -> Bool { word.trim_suffix(",") is `"` | "do." | "—" }

fn lines_of(list: Str, notation: Notation) -> List<Line> {
  var pages = pages_of(list, notation), has_entry = false
  for edit page in pages {
    rows = List.filled_by(page.size, i => i).filter(i => not page[i].text.is_blank())
    var kind = Kind.first_on_page
    for rank in notation.head_lines..rows.size - notation.foot_lines {
      edit line = page[rows[rank]]
      if furniture.has(line.text) { continue }
      is_indented = notation.turnover_indent is some(indent) and indent_of(line.text) >= indent
      if is_indented and has_entry and not is_mark(words_of(line.text)[0]) {
        line.kind = :turnover
      } else {
        (line.kind, kind, has_entry) = (kind, :later_entry, true)
      }
    }
  }

  pages.flat_map(page => page)
}

fn texts_of(list: Str) -> List<Text> {
  list.replace("\u{c}", "\n").split_text("\n").map(text => copy text)
}

fn words_of(text: Str) -> List<Text> { unicode.words(text).map(word => copy word) }

// Whether the line starts an entry whose marks may be filled in.
fn Line.may_be_filled(self, notation: Notation) -> Bool {
  @kind is :later_entry or (@kind is :first_on_page and notation.runs_on)
}

fn expect_changes_only(may_change: fn(Line) -> Bool, before: Str, after: Str, notation: Notation) {
  (lines, texts) = (lines_of(before, notation), texts_of(after))
  expect texts.size == lines.size
  expect every i, line in lines { may_change(line) or texts[i] == line.text }
}

test "full pages get marks that restore them, and that leave the same whole entries" (seed: Int) {
  var rng = random.new(seed)
  notation = some_notation(
    edit rng,
    all_marks.filter(_ => rng.below(4) > 0),
    each(Fields.whole_line, :aligned),
  )
  full = untidy_pages(edit rng, words)
  marked = add_marks(full, notation)
  expect expand(marked, notation) == full
  expect whole_entries(marked, notation) == whole_entries(full, notation)
  expect_changes_only(line => line.kind is :later_entry, full, marked, notation)
}

test "each whole entry has just the words of its expanded lines" (seed: Int) {
  var rng = random.new(seed)
  notation = some_notation(edit rng, all_marks, each(Fields.whole_line, :aligned))
  list = untidy_pages(edit rng, words + mark_texts)
  (expansion, whole) = (expand_partly(list, notation), whole_entries(list, notation))
  expect_changes_only(line => line.may_be_filled(notation), list, expansion.text, notation)
  expect whole.unclear == expansion.unclear

  texts = texts_of(expansion.text)
  var expected = List<(Int, List<Text>)>()
  for i, line in lines_of(list, notation) {
    match line.kind {
      :passed_over => {}
      :turnover => expected[expected.size - 1].1.append(words_of(line.text))
      else => expected.push((line.number, words_of(texts[i])))
    }
  }

  found = whole.entries.map(entry => (entry.line, entry.fields.flat_map(words_of)))
  if notation.fields is :whole_line { expect found == expected }
  expect found.map(((line, all)) => (line, all.sorted()))
    == expected.map(((line, all)) => (line, all.sorted()))

  // Each mark that's left in them is reported.
  reported = Set.of(whole.unclear.flat_map(unclear => unclear.dependents + [unclear.mark]))
  expect reported.size == found.sum(((_, all)) => all.count(is_mark))
}

// The list with blank lines for those of these kinds, and a form feed at the top of each page. If
// the list runs on, it's all on one page.
fn without(kinds: [Kind], list: Str, notation: Notation) -> Text {
  var bare = ""
  for line in lines_of(list, notation) {
    if line.kind is :first_on_page and not notation.runs_on { bare.add("\u{c}") }
    bare.add(if kinds.has(line.kind) { "\n" } else { "{line.text}\n" })
  }

  bare
}

// Checks that each entry's first line is filled in just the same in both lists.
fn expect_same_entries(list: Str, notation: Notation, bare: Str, bare_notation: Notation) {
  texts = texts_of(expand_partly(list, notation).text)
  bare_texts = expand_partly(bare, bare_notation).text
    .replace("\u{c}", "")
    .split_text("\n")
    .map(text => copy text)
  expect every i, line in lines_of(list, notation) {
    not line.may_be_filled(notation) or texts[i] == bare_texts[i]
  }
}

test "marks are filled in as if the lines that are passed over were blank" (seed: Int) {
  var rng = random.new(seed)
  notation = some_notation(edit rng, all_marks, each(Fields.whole_line, :aligned))
  list = untidy_pages(edit rng, words + mark_texts)

  // A turnover at the top of a page is moved to the page before, where no mark follows it.
  bare = without([:passed_over], list, notation)
  bare_notation = Notation(all_marks, notation.fields, turnover_indent: notation.turnover_indent)
  expect_same_entries(list, notation, bare, bare_notation)
}

test "word marks are filled in as if there were no turnovers" (seed: Int) {
  var rng = random.new(seed)
  notation = some_notation(edit rng, word_marks, each(Fields.whole_line, :aligned))
  list = untidy_pages(edit rng, words + mark_texts)
  bare = without([:passed_over, :turnover], list, notation)
  expect_same_entries(list, notation, bare, Notation(word_marks, notation.fields))
}
