// The limits that README.md gives, each with what it tells a user to do. Most of these answers
// aren't what a reader of the list would want, but the owner has decided that they stay.
import ditto { Mark, Notation, WholeEntry, add_marks, expand, expand_partly, whole_entries }

import ./helpers { aligned, fields_of, quotes, reports, usual_marks }

const ditto_field: List<Mark> = [Mark.field("do.")]
const dash: List<Mark> = [Mark.phrase("—", ends_at: ",")]

fn register() -> Notation { Notation(ditto_field, :separated_by("|")) }

fn entry_lines(list: Str, notation: Notation) -> List<Int> {
  whole = whole_entries(list, notation)
  expect whole.unclear.is_empty()
  whole.entries.map(entry => entry.line)
}

test "a last page with no foot loses its last entry" {
  notation = Notation(ditto_field, :separated_by("|"), foot_lines: 1)
  list = "Ann|Leeds\n1\n\u{c}Tom|York\nBo|do."
  expect entry_lines(list, notation) == [1, 3]
  expect expand(list, notation) == list
  expect entry_lines("{list}\n2", notation) == [1, 3, 4]
}

test "a form feed on a line of its own makes the counted page after it end early" {
  notation = Notation(ditto_field, :separated_by("|"), lines_per_page: 3, foot_lines: 1)
  list = "Ann|Leeds\nAl|do.\n1\n\u{c}\nTom|York\nBo|do.\n2"
  expect entry_lines(list, notation) == [1, 2, 5]

  mended = list.replace("\u{c}\n", "\u{c}")
  expect entry_lines(mended, notation) == [1, 2, 4, 5]
  expect fields_of(mended, notation)[3] == ["Bo", "York"]
  expect entry_lines(list, Notation(ditto_field, :separated_by("|"), foot_lines: 1)) == [1, 2, 5, 6]
}

test "an undeclared foot is repeated if the list runs on" {
  list = "Apples, 1\n412\n\u{c}—, rye, 3"
  expect expand(list, Notation(dash, runs_on: true)) == "Apples, 1\n412\n\u{c}412, rye, 3"
  expect expand("{list}\n413", Notation(dash, foot_lines: 1, runs_on: true))
    == "Apples, 1\n412\n\u{c}Apples, rye, 3\n413"
}

test "a dash that's left after a filled one is no mark in the partly expanded text" {
  list = "Cake, (plum, 3\n—, —, 4"
  partly = expand_partly(list, Notation(dash)).text
  expect partly == "Cake, (plum, 3\nCake, —, 4"
  expect reports(list, Notation(dash)) == ["2:4: '—,' stands for a phrase that has no clear end"]
  expect expand(list.replace("plum", "plum)"), Notation(dash)) == "Cake, (plum), 3\nCake, (plum), 4"
  expect expand(partly.replace("plum", "plum)"), Notation(dash)) == "Cake, (plum), 3\nCake, —, 4"
}

test "a mark in a form that wasn't declared is text, which the marks below it copy" {
  list = "Ann|Leeds\nTom|Do.\nBo|do."
  expect expand(list, register()) == "Ann|Leeds\nTom|Do.\nBo|Do."
  expect expand(list, Notation(ditto_field + [Mark.field("Do.")], :separated_by("|")))
    == "Ann|Leeds\nTom|Leeds\nBo|Leeds"
}

test "a wrapped cell with a mark on each of its lines makes up an entry" {
  notation = Notation(ditto_field, :aligned, turnover_indent: 4)
  list = """
    Ann  Agricultural  Leeds
         labourer
    Tom  do.           York
         do.
    """

  whole = whole_entries(list, notation)
  expect whole.unclear.is_empty()
  expect whole.entries == [
    WholeEntry { line: 1, fields: ["Ann", "Agricultural labourer", "Leeds"] },
    WholeEntry { line: 3, fields: ["Tom", "Agricultural labourer", "York"] },
    WholeEntry { line: 4, fields: ["Agricultural labourer"] },
  ]

  expect whole_entries(list.trim_suffix("do."), notation).entries == whole.entries[..2]
}

test "separated fields go by number, however many a line has" {
  expect expand("Ann|baker|Leeds\nTom|do.", register()) == "Ann|baker|Leeds\nTom|baker"
  expect expand("Ann|baker|Leeds\nTom||do.", register()) == "Ann|baker|Leeds\nTom||Leeds"

  longer = "Ann|baker\nTom|do.|do."
  expect expand_partly(longer, register()).text == "Ann|baker\nTom|baker|do."
  expect reports(longer, register()) == ["2:9: 'do.' has nothing above it"]
}

test "a dash is reported if its padding agrees with the dash above, but not with the punctuation" {
  top = "Apples\n—      baked, 3\n"
  list = "{top}—      stewed, 4"
  expect expand_partly(list, Notation(dash)).text == "Apples\nApples baked, 3\n—      stewed, 4"
  expect reports(list, Notation(dash))
    == ["3:1: '—' means one thing by counting and another by its column"]
  expect expand("{top}— stewed, 4", Notation(dash)) == "Apples\nApples baked, 3\nApples stewed, 4"
}

test "a line may be left in full if one of its fields extends the one above" {
  full = "Mary Ann|baker|Leeds\nMary Ann Smith|baker|Leeds"
  expect add_marks(full, Notation(dash + ditto_field, :separated_by("|"))) == full
  expect add_marks(full, register()) == "Mary Ann|baker|Leeds\nMary Ann Smith|do.|do."
}

test "a word mark takes one word only" {
  notation = Notation([Mark.word("do.")])
  expect expand("12 High Street\n14 do.", notation) == "12 High Street\n14 High"
  expect expand("12 High Street\n14 do. do.", notation) == "12 High Street\n14 High Street"
}

test "below an unclear mark's padding, a row whose gaps happen to match is counted" {
  above = `baker Al     Kings  "     Al`
  below = `"     Kings  Al     Kings Featherstone`
  expect fields_of("{above}\n{below}", aligned())[1][..2] == ["baker", "Kings"]
  expect reports("{above}\n{below}", aligned()) == [`1:21: '"' is in the first entry on its page`]
}

// The fields of the list's last whole entry, which has to be read with no report.
fn last_entry(list: Str, notation: Notation) -> Text {
  expect reports(list, notation).is_empty()
  entries = fields_of(list, notation)
  entries[entries.size - 1].join("|")
}

test "a page that's set further right may gain a blank, or be joined to the entry before" {
  list = "Mon  09:00  Leeds\n\u{c}     Tue  10:00  York"
  expect last_entry(list, Notation([], :aligned, :repeat_leading, runs_on: true))
    == "Mon|Tue|10:00|York"
  expect entry_lines(list, Notation([], :aligned, turnover_indent: 4)) == [1]
}

test "a turnover is joined to the nearest field, with its hyphen and a space" {
  notation = Notation([], :aligned, turnover_indent: 4)
  expect last_entry("Ann            York\n         retired", notation) == "Ann|York retired"
  expect last_entry("Board of Plan-\n    tations", notation) == "Board of Plan- tations"
}

test "a field mark has to have its field to itself, and a field knows no quoting" {
  expect last_entry("Smith . . . . Leeds\nBrown . . . . do.", aligned()) == "Brown . . . . do."
  expect last_entry(
    "Ann,\"Leeds, York\",baker\nTom,do.,do.",
    Notation(ditto_field, :separated_by(",")),
  ) == `Tom|"Leeds|York"`
}

test "a word mark alone takes one word, unless it's a field mark too" {
  town = "New{each(" ", "\u{a0}")}York"
  list = "Ann|{town}\nTom|\""
  expect last_entry(list, Notation(usual_marks, :separated_by("|"))) == "Tom|New"
  expect last_entry(list, Notation(usual_marks + [Mark.field(`"`)], :separated_by("|")))
    == "Tom|{town}"
}

test "a table that's read as whole lines has its words counted" {
  list = "Ely       house servant  120\nNew York  house \""
  expect last_entry(list, quotes()) == "New York  house 120"
  expect last_entry(list, aligned()) == "New York|house servant"
}

test "aligned columns are known only from the entry above" {
  expect last_entry("1     Leeds\n   2  York", aligned(:repeat_leading)) == "1|2|York"
  expect last_entry("Tom Smith\n\"   \"     Jr", aligned()) == "Tom Smith|Jr"
  expect last_entry("Tom Smith\n\" \" Jr", aligned()) == "Tom Smith Jr"
}

test "a dash goes by punctuation, and not by what the words mean" {
  (above, below, filled) = each(
    ("Bread 12", "—, brown 14", "Bread 12, brown 14"),
    ("Bread, 12", "—, brown 14", "Bread, brown 14"),
    ("«Hamlet, Prince», 12", "— sold", "«Hamlet, sold"),
    ("“Hamlet, Prince”, 12", "— sold", "“Hamlet, Prince”, sold"),
  )

  expect last_entry("{above}\n{below}", Notation(dash)) == filled
}

test "a bibliography's dash stops at a longer abbreviation, and before a joint author" {
  names = Notation([Mark.phrase("———", ends_at: ".")])
  expect last_entry("Smith, Geo. Henry. Poems.\n———. Tales.", names) == "Smith, Geo. Tales."
  expect last_entry("Smith, John. Poems.\n———, and Jane Doe. Plays.\n———. Tales.", names)
    == "Smith, John. Tales."
}
