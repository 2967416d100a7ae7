import ditto { Mark, NotInFull, Notation, Occurrence, add_marks }

import ./helpers { quotes }

test "repeated fields and words are marked, and the columns stay put" {
  full = """
    Mon 3 May  09:00  Kings Cross  4
    Mon 3 May  11:30  Kings Cross  4
    Tue 4 May  11:30  Kings Lynn   4
    Tue 4 May         Kings Way N
    """

  expect add_marks(full, Notation([Mark.word(`"`), Mark.field("do.")], :aligned)).lines() == [
    `Mon 3 May  09:00  Kings Cross  4`,
    `do.        11:30  do.          "`,
    `Tue 4 "    do.    "     Lynn   "`,
    `do.               "     Way N`,
  ]
}

test "a field that runs on under the next column stays in full" {
  above = "Mon  11:30  Kings Lynn   4"
  below = "Tue         Kings Lynn Dock"
  expect add_marks("{above}\n{below}", Notation([Mark.word(`"`)], :aligned)) == "{above}\n{below}"
}

test "words that aren't beneath their source are closed up" {
  expect add_marks("Ann Smith baker Leeds\nJonathan Smith baker York", quotes())
    == "Ann Smith baker Leeds\nJonathan \" \" York"
}

test "each repeated leading phrase gets a dash" {
  full = "Apples\nApples, baked, 3\nApples, baked, with cream, 4\nApples and pears, 5"
  expect add_marks(full, Notation([Mark.phrase("—")]))
    == "Apples\n—, baked, 3\n—, —, with cream, 4\nApples and pears, 5"
}

test "a field whose blanks repeat is left blank, but never the whole entry" {
  expect add_marks("a\tb\na\tc\na\tc", Notation([], :separated_by("\t"), :repeat_all))
    == "a\tb\n\tc\n\tc"
}

test "a blank field gets no mark" {
  expect add_marks("a||c\nb||c", Notation([Mark.field(`"`)], :separated_by("|"))) == "a||c\nb||\""
}

test "a word stays when its mark would seem to stand for another" {
  full = "Al Smith baker 1\nJonathan Smith  miller 2"
  expect add_marks(full, quotes()) == full
}

test "the first entry on each page is in full" {
  expect add_marks("ab\nab\n\u{c}\nab\nab\u{c}ab", quotes()) == "ab\n\"\n\u{c}\nab\n\"\u{c}ab"
  paged = Notation([Mark.word(`"`)], lines_per_page: 3)
  expect add_marks("ab\nab\nab\n\nab\nab\nab", paged) == "ab\n\"\n\"\n\nab\n\"\nab"
}

test "a list that couldn't be restored is refused" {
  expect add_marks("a\n\u{c}nails 2 \"", quotes()) fails NotInFull {
    mark: Occurrence { text: `"`, line: 2, column: 9 },
  }

  expect add_marks("a|b\nc|", Notation([], :separated_by("|"), :repeat_all)) fails NotInFull {
    mark: Occurrence { text: "", line: 2, column: 3 },
  }
}

test "text that only resembles a mark is accepted" {
  expect add_marks("nails 2\"\nnails 3\"", quotes()) == "nails 2\"\n\"     3\""
  expect add_marks("Ely, A — B\nEly, A — C", Notation([Mark.phrase("—")])) == "Ely, A — B\n—, A — C"
}

test "a word stays when its mark's padding would split an aligned field" {
  full = "0  Al Ely Jonathan\n1  Ely Ely Jonathan\n2  Al Ely Jonathan"
  expect add_marks(full, Notation([Mark.word(`"`)], :aligned))
    == "0  Al Ely Jonathan\n1  Ely \" \"\n2  Al Ely Jonathan"
}

test "a word stays when its mark would leave a blank in the entry below" {
  notation = Notation([Mark.word(`"`)], :aligned, :repeat_leading)
  above = "Leeds Ely\nEly Ely  a a\n\n"
  expect add_marks("{above}       York", notation) == "{above}       York"
  expect add_marks("{above}York", notation) == "Leeds Ely\nEly \"    a a\n\nYork"
}

test "a word beneath its source keeps its mark when a counted one has to go" {
  expect add_marks("Al Ely\nAl  Ely", quotes()) == "Al Ely\n\"   Ely"
}

test "a word that would split an aligned field doesn't cost the others their marks" {
  expect add_marks("Al Ely\nAl Ely Leeds", Notation([Mark.word(`"`)], :aligned))
    == "Al Ely\n\"  Ely Leeds"
}

test "a refusal says what was found, and where" {
  notation = Notation([Mark.word(`"`)], :separated_by("|"), :repeat_all)
  (list, found) = each(("a|b\nc|\"", `'"'`), ("a|b\nc|", "a blank field"))
  message = add_marks(list, notation) catch refusal { "{refusal}" }
  expect message == "2:3: {found} would be read as a repeat of the entry above"
}
