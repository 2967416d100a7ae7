import ditto { Blanks, Mark, Notation, Occurrence, Unclear, UnclearMark, expand, expand_partly }

import ./helpers { quotes, reports }

fn register() -> Notation {
  Notation([Mark.word(`"`), Mark.field("do.")], :separated_by("|"))
}

test "a schedule is filled in, by column where its fields are missing" {
  marked = """
    Mon 3 May  09:00  Kings Cross     buffet car
       do.     11:30      do.            do.
                      Charing  "      dining  "
    """

  expect expand(marked, Notation([Mark.word(`"`), Mark.field("do.")], :aligned)) == """
    Mon 3 May  09:00  Kings Cross     buffet car
    Mon 3 May  11:30  Kings Cross     buffet car
                      Charing Cross   dining car
    """
}

test "two field marks under one field are reported" {
  aligned = Notation([Mark.word(`"`), Mark.field("do.")], :aligned)
  expect expand_partly("Kings Cross\ndo.  do.", aligned).unclear.map(mark => mark.reason)
    == [:not_lined_up, :not_lined_up]
}

test "line endings are kept, and marks look past blank lines" {
  expect expand("a b\r\n\r\n \nc \"\r\n", quotes()) == "a b\r\n\r\n \nc b\r\n"
  expect expand("", quotes()) == ""
}

test "an unclear mark is reported with the marks that depend on it, and no others" {
  list = "Ann||Leeds\ndo.|do.|do.\nMary|master \"|do.\ndo.|do.|York\ndo.|baker|do.\ndo.|do.|do."
  expansion = expand_partly(list, register())
  expect expansion.text
    == "Ann||Leeds\nAnn|do.|Leeds\nMary|master \"|Leeds\nMary|do.|York\nMary|baker|York\nMary|baker|York"

  mark = Occurrence { text: "do.", line: 2, column: 5 }
  dependents: List<Occurrence> = [
    Occurrence { text: `"`, line: 3, column: 13 },
    Occurrence { text: "do.", line: 4, column: 5 },
  ]

  expect expansion.unclear == [UnclearMark { mark, reason: :nothing_above, dependents }]
  expect expand(list, register()) fails Unclear { marks: [_] }
}

test "a mark that depends on two unclear marks is listed under both" {
  expect reports("\" of \"\ndo.", register()) == [
    `1:1: '"' is in the first entry on its page (needed by 2:1)`,
    `1:6: '"' is in the first entry on its page (needed by 2:1)`,
  ]
}

test "a mark doesn't reach back past a form feed" {
  expect reports("a b\n\u{c}\nc \"\nd \"", quotes())
    == [`3:3: '"' is in the first entry on its page (needed by 4:3)`]
}

test "a mark doesn't reach back past the end of a page of fixed length" {
  paged = Notation([Mark.word(`"`)], lines_per_page: 2)
  expect reports("a\n\"\n\"", paged) == [`3:1: '"' is in the first entry on its page`]
}

test "a form feed in the middle of a line doesn't restart the reported columns" {
  unclear = expand_partly("a \"\u{c}b \"", quotes()).unclear
  expect unclear.map(found => found.mark.place()) == ["1:3", "1:6"]
}

test "a reported column allows for a tab inside a field" {
  expect expand_partly("Ann|a\t\"", register()).unclear[0].mark.column == 9
}

test "a byte order mark isn't copied down" {
  expect expand("\u{feff}Ann|1\ndo.|2", register()) == "\u{feff}Ann|1\nAnn|2"
}

test "a form feed in the middle of a line doesn't move the tab stops" {
  unclear = expand_partly("abc\u{c}\" x\t\" y\u{c}\t\"", quotes()).unclear
  expect unclear.map(found => found.mark.place()) == ["1:4", "1:9", "1:17"]
}

test "a failure names every unclear mark" {
  message = expand("\" a \"\nb c \"", quotes()) catch unclear { "{unclear}" }
  expect message
    == `1:1: '"' is in the first entry on its page; 1:5: '"' is in the first entry on its page (needed by 2:5)`
}

test "a word mark under a later word isn't taken for the first" {
  above = `Al                Kings Cross`
  below = `Jonathan Smith          "`
  expect expand("{above}\n{below}", Notation([Mark.word(`"`)], :aligned)).ends_with(" Cross")
  expect expand("  Kings Cross\n\t\"", quotes()) == "  Kings Cross\n\tCross"
  expect expand("\u{feff}Al Smith\n   \"", quotes()) == "\u{feff}Al Smith\n   Smith"
}

test "a ragged list is still counted below a line that was filled in" {
  aligned = Notation([Mark.word(`"`), Mark.field("do.")], :aligned)
  list = "Al  Jonathan  Montgomery Al  York\ndo.  Jonathan Bakewell  Smith a  Leeds"
  expect expand("{list}\ndo.  \" Jonathan  a Ely  do.", aligned).ends_with("a Ely  Leeds")
  expect expand("\u{feff}Jonathan Smith  Leeds\nAl  do.", aligned).ends_with("\nAl  Leeds")
}

test "columns aren't ignored because two gaps happen to be equal" {
  aligned = Notation([Mark.word(`"`), Mark.field("do.")], :aligned)
  (above, below) = each(
    (`Ann Lee               x`, `Ann Bakewell               do.`),
    (`Robert Smith      12`, `"      "`),
  )

  expect expand("{above}\n{below}", aligned) fails Unclear { marks: [_] }
}

test "filling in a table that's aligned by tabs moves nothing into another column" {
  notation = Notation([Mark.word(`"`), Mark.field("do.")], :aligned, :repeat_leading)
  above = "Wednesday Eve\t09:00\t10:00\n"
  start = each("\t\t", "do.\t\t", "\"\t  Eve\t")
  expect expand("{above}{start}11:00", notation) == "{above}Wednesday Eve\t11:00"
}

test "a word mark under a later word of another field is reported, though the gaps are alike" {
  (list, place) =
    each(("Mary Smith    baker\nAnn    \"", "2:8"), ("Ely York  Leeds\nAl  \"", "2:5"))

  notation = Notation([Mark.word(`"`)], :aligned, each(Blanks.stay_blank, :repeat_all))
  expect expand_partly(list, notation).text == list
  expect reports(list, notation)
    == ["{place}: '\"' means one thing by counting and another by its column"]
  expect expand("Jonathan Smith  Leeds\nAl  \"", notation).ends_with("\nAl  Leeds")
}

test "a word mark is counted after a tab, and under a mark that stood for several words" {
  above = each("Johnny Smith\tLeeds\nAl\t", "Jonathan Smith  York\nditto.  Leeds\nAl  ")
  notation = Notation([Mark.word(`"`), Mark.field("ditto.")], :aligned)
  expect expand("{above}\"", notation).words().last() == "Leeds"
}

test "a ragged word mark is still counted under a later word of its own field" {
  expect expand("Al  Kings Cross\nJonathan  \"", Notation([Mark.word(`"`)], :aligned))
    == "Al  Kings Cross\nJonathan  Kings"
}

test "a mark that would spell the separator is reported, with the marks that depend on it" {
  notation = Notation([Mark.word(`"`)], :separated_by(", "))
  list = "Smith,, a\n\" x, b\n\" y, \""
  expect expand_partly(list, notation).text == "Smith,, a\n\" x, b\n\" y, b"
  expect reports(list, notation)
    == [`2:1: '"' would change how its line splits into fields (needed by 3:1)`]
}

test "a mark's punctuation takes nothing from a name" {
  expect expand("Westward Ho! (Devon) 3\ndo. do., do., 4", Notation([Mark.word("do.")]))
    == "Westward Ho! (Devon) 3\nWestward Ho!, (Devon), 4"
}

test "a mark's punctuation replaces only a comma, a semicolon, a colon or its phrase's ending" {
  last = each("!\"#$%&'()*+,-./:;<=>?@[\\]^_`\{|}~e3é…”、".char_list())
  mark = each(Mark.word("do."), Mark.field("do."), Mark.phrase("do.", ends_at: "?、"))
  is_replaced = last is ',' | ';' | ':' or (mark.meaning is :phrase(_) and last is '?' | '、')
  is_left_open = mark.meaning is :phrase(_) and last is '(' | '['
  expect expand_partly("Devon{last}\ndo.;", Notation([mark])).text.lines()[1]
    == if is_left_open { "do.;" } else if is_replaced { "Devon;" } else { "Devon{last};" }
}

test "a no-break space before an aligned mark is kept" {
  expect expand("12\u{a0}kg  oats\n14\u{a0}\"   rye", Notation([Mark.word(`"`)], :aligned))
    == "12\u{a0}kg  oats\n14\u{a0}kg  rye"
}
