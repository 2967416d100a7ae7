fn words_of(line: Str, fields: Fields) -> List<Text> {
  parse(line, Notation([], fields)).map(field => field.words.map(word => word.text).join("+"))
}

test "a line is divided as the notation says" {
  expect words_of("a b  c\td", :whole_line) == ["a+b+c+d"]
  expect words_of("   a b  c\td ", :aligned) == ["a+b", "c", "d"]
  expect words_of("a b | | c|", :separated_by("|")) == ["a+b", "", "c", ""]
}

test "a separated field counts its columns from its own start" {
  field = parse("東京| ab", Notation([], :separated_by("|")))[1]
  expect field.origin == 5 and field.span() == Span { start: 1, end: 3 }
}

test "phrase marks count only while they lead" {
  words = parse("— —, Leeds — York", Notation([Mark.phrase("—")]))[0].words
  expect words.map(word => word.is_mark()) == [true, true, false, false, false]
}

test "any line prints as it was" (parts: List<Text>) {
  line = parts.join(each(" ", "  ", "|", "\t\r"))
  fields = each(Fields.whole_line, :aligned, :separated_by("|"))
  expect print(parse(line, Notation([], fields)), fields) == line
}
