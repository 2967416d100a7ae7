// Compares word marks with two models: lines that are typed close up, whose words are counted, and
// a grid, whose words are found by column.
import ditto { Fields, Mark, Notation, add_marks, expand_partly }

import ./modeling { Ledger, Value, layouts, numbering, occurrence }

table Word | text: Str {
  mark     | `"`
  short    | "Al"
  medium   | "Ely"
  long     | "Jonathan"
}

type Words = List<Word> where 1 <= it.size <= 4

const page_length = 5

fn quotes(fields: Fields) -> Notation {
  Notation([Mark.word(`"`)], fields, lines_per_page: page_length)
}

// If a line isn't as long as the one above, only the marks that open it can be counted. This writes
// a word in place of each other one.
fn countable(words: [Word], size_above: Size) -> List<Word> {
  List.filled_by(words.size, i => {
    opens_line = i < size_above and words[..i].all(word => word is :mark)
    if words[i] is :mark and words.size != size_above and not opens_line {
      Word.long
    } else {
      words[i]
    }
  })
}

test "words that are typed close up expand as counting says" (lines: List<Words>) {
  fields = each(layouts)

  // Counting starts after a phrase, however many words that has.
  (phrase, dash) = each(("", ""), ("van Dyke, ", "—, "))
  var ledger = Ledger {}, above = List<Value>(), list = "", expected = ""
  for row, words in lines {
    (first_field, is_top) = (numbering(row, fields), row % page_length == 0)
    var values = List<Value>(), line = first_field + if is_top { phrase } else { dash }
    for i, word in countable(words, if is_top { words.size } else { above.size }) {
      mark = occurrence(`"`, row + 1, line)
      line.add("{word.text} ")
      values.push(match word {
        :mark if is_top => ledger.no_source(mark, :first_on_page)
        :mark => ledger.repeat(mark, above[i])
        else => :known(word.text)
      })
    }

    list.add("{line.trim_end()}\n")
    expected.add("{first_field}{phrase}{values.map(value => value.or_given(`"`)).join(" ")}\n")
    above = values
  }

  notation = Notation([Mark.word(`"`), Mark.phrase("—")], fields, lines_per_page: page_length)
  expansion = expand_partly(list, notation)
  expect expansion.text == expected
  expect expansion.unclear == ledger.unclear
}

// A line of a grid has a word, or nothing, in each of its slots.
type Slots = [Word?; 4]

const slot_width = 10

fn printed(slots: [Text]) -> Text {
  slots.map(text => text.pad_end(slot_width)).join("").trim_end()
}

// Returns what a line of a grid holds once it's expanded. Its slots begin after first_field.
fn read_slots(
  slots: [Text],
  above: [Value?],
  row: Size,
  first_field: Str,
  edit ledger: Ledger,
) -> List<Value?> {
  used = List.filled_by(slots.size, i => i).filter(i => slots[i] != "")
  used_above = List.filled_by(above.size, i => i).filter(i => above[i] is not none)
  var values = List<Value?>.filled(slots.size, none)
  for index, slot in used {
    mark = occurrence(`"`, row + 1, first_field + " ".repeat(slot * slot_width))
    if slots[slot] != `"` {
      values[slot] = :known(slots[slot])
    } else if row % page_length == 0 {
      values[slot] = ledger.no_source(mark, :first_on_page)
    } else {
      // A lone mark opens its line, unless it's indented further than the line above.
      is_counted = used.size == used_above.size or (used.size == 1 and slot <= used_above[0])
      source = if is_counted { used_above[index] } else { slot }
      values[slot] = match above[source] {
        _ if source != slot and above[slot] is not none =>
          ledger.no_source(mark, :count_and_column_disagree)
        some(value) => ledger.repeat(mark, value)
        none => ledger.no_source(mark, :nothing_above)
      }
    }
  }

  values
}

// The first field's width varies, since a separated field's columns are counted from its separator.
fn first_field_of(row: Size, fields: Fields) -> Text {
  if fields is :separated_by(separator) { "{row}".repeat(row % 3 * 7 + 1) + separator } else { "" }
}

fn texts_of(grid: [Slots]) -> List<List<Text>> {
  grid
    .filter(slots => slots.any(word => word is not none))
    .map(slots => slots.map(word => copy (word?.text else "")))
}

test "a grid of words expands as its columns say" (grid: List<Slots>) {
  fields = each(Fields.whole_line, :separated_by("|"))
  var ledger = Ledger {}, above = List<Value?>(), list = "", expected = ""
  for row, slots in texts_of(grid) {
    first_field = first_field_of(row, fields)
    above = read_slots(slots, above, row, first_field, edit ledger)
    list.add("{first_field}{printed(slots)}\n")
    expected.add("{first_field}{printed(above.map(value => value?.or_given(`"`) else ""))}\n")
  }

  expansion = expand_partly(list, quotes(fields))
  expect expansion.text == expected
  expect expansion.unclear == ledger.unclear
}

// add_marks checks its lines with the code that expands them, so these tests ask the models
// instead.

type Choice = Int where 0 <= it < 3

test "among lines of as many words, just those that repeat get marks" (lines: List<[Choice; 3]>) {
  fields = each(layouts)
  is_ragged = each(false, true)
  names: [Str; 3] = if is_ragged { ["Al", "Ely", "Jonathan"] } else { ["Ann", "Ely", "Leo"] }
  full = lines.map(choices => choices.map(choice => names[choice]))
  var list = ""
  for row, words in full { list.add("{numbering(row, fields)}{words.join(" ")}\n") }

  marked = add_marks(list, quotes(fields)).lines()
  expect marked.size == full.size
  for row, words in full {
    written = marked[row].trim_prefix(numbering(row, fields)).words().list()
    expect written.size == words.size
    for i, word in words {
      // In a ragged aligned field, a mark's padding may read as a gap, and then the word stays.
      if fields is :aligned and is_ragged and written[i] == word { continue }
      is_repeat = row % page_length > 0 and word == full[row - 1][i]
      expect written[i] == if is_repeat { `"` } else { word }
    }
  }
}

test "in a grid, a word that repeats the one over it gets a mark, and each mark reads right" (
  grid: List<Slots>,
) {
  full = texts_of(grid).map(slots => slots.map(text => text.replace(`"`, Word.long.text)))
  marked = add_marks(full.map(slots => "{printed(slots)}\n").join(""), quotes(:whole_line)).lines()
  expect marked.size == full.size
  var ledger = Ledger {}, above = List<Value?>()
  for row, slots in full {
    line = marked[row].pad_end(slots.size * slot_width)
    written = List.filled_by(slots.size, i => copy line[i * slot_width..][..slot_width].trim_end())
    above = read_slots(written, above, row, "", edit ledger)
    expect above.map(value => value?.or_given(`"`) else "") == slots

    // Where counting and columns could disagree, add_marks may leave a word in full.
    if row % page_length > 0 and not may_disagree(slots, full[row - 1]) {
      expect every i, text in slots {
        (written[i] == `"`) == (text != "" and text == full[row - 1][i])
      }
    }
  }

  expect ledger.unclear.is_empty()
}

fn may_disagree(slots: [Text], above: [Text]) -> Bool {
  slots.count(text => text == "") == above.count(text => text == "")
    and any i, text in slots { (text == "") != (above[i] == "") }
}
