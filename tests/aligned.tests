// Fields that are aligned in columns. Lines with the gaps of the one above are in alike_gaps.tests.
import ditto { Mark, Notation, expand, expand_partly }

import ./helpers { quotes }

test "a schedule is filled in, by column where its fields are missing" {
  marked = """
    Mon 3 May  09:00  Kings Cross     buffet car
       do.     11:30      do.            do.
                      Charing  "      dining  "
    """

  expect expand(marked, Notation([Mark.word(`"`), Mark.field("do.")], :aligned)) == """
    Mon 3 May  09:00  Kings Cross     buffet car
    Mon 3 May  11:30  Kings Cross     buffet car
                      Charing Cross   dining car
    """
}

test "two field marks under one field are reported" {
  notation = Notation([Mark.word(`"`), Mark.field("do.")], :aligned)
  expect expand_partly("Kings Cross\ndo.  do.", notation).unclear.map(mark => mark.reason)
    == [:not_lined_up, :not_lined_up]
}

test "a word mark under a later word isn't taken for the first" {
  above = `Al                Kings Cross`
  below = `Jonathan Smith          "`
  expect expand("{above}\n{below}", Notation([Mark.word(`"`)], :aligned)).ends_with(" Cross")
  expect expand("  Kings Cross\n\t\"", quotes()) == "  Kings Cross\n\tCross"
  expect expand("\u{feff}Al Smith\n   \"", quotes()) == "\u{feff}Al Smith\n   Smith"
}

test "filling in a table that's aligned by tabs moves nothing into another column" {
  notation = Notation([Mark.word(`"`), Mark.field("do.")], :aligned, :repeat_leading)
  above = "Wednesday Eve\t09:00\t10:00\n"
  start = each("\t\t", "do.\t\t", "\"\t  Eve\t")
  expect expand("{above}{start}11:00", notation) == "{above}Wednesday Eve\t11:00"
}

test "a no-break space before an aligned mark is kept" {
  expect expand("12\u{a0}kg  oats\n14\u{a0}\"   rye", Notation([Mark.word(`"`)], :aligned))
    == "12\u{a0}kg  oats\n14\u{a0}kg  rye"
}
