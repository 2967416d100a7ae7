// What expanding keeps of a line, and what a mark's own punctuation replaces.
import ditto { Mark, Notation, expand, expand_partly }

import ./helpers { quotes }

test "line endings are kept, and marks look past blank lines" {
  expect expand("a b\r\n\r\n \nc \"\r\n", quotes()) == "a b\r\n\r\n \nc b\r\n"
  expect expand("", quotes()) == ""
}

test "a byte order mark isn't copied down" {
  notation = Notation([Mark.word(`"`), Mark.field("do.")], :separated_by("|"))
  expect expand("\u{feff}Ann|1\ndo.|2", notation) == "\u{feff}Ann|1\nAnn|2"
}

test "a mark's punctuation takes nothing from a name" {
  expect expand("Westward Ho! (Devon) 3\ndo. do., do., 4", Notation([Mark.word("do.")]))
    == "Westward Ho! (Devon) 3\nWestward Ho!, (Devon), 4"
}

test "a mark's punctuation replaces only a comma, a semicolon, a colon or its phrase's ending" {
  last = each("!\"#$%&'()*+,-./:;<=>?@[\\]^_`\{|}~e3é…”、".char_list())
  mark = each(Mark.word("do."), Mark.field("do."), Mark.phrase("do.", ends_at: "?、"))
  is_replaced = last is ',' | ';' | ':' or (mark.meaning is :phrase(_) and last is '?' | '、')
  is_left_open = mark.meaning is :phrase(_) and last is '(' | '['
  expect expand_partly("Devon{last}\ndo.;", Notation([mark])).text.lines()[1]
    == if is_left_open { "do.;" } else if is_replaced { "Devon;" } else { "Devon{last};" }
}
