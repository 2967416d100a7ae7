const all_meanings: List<Mark> = [Mark.word("—"), Mark.phrase("—"), Mark.field("—")]

test "a mark with several meanings takes the widest that fits where it stands" {
  expect recognize("—", :alone, all_meanings)?.meaning == :field
  expect recognize("—", :leading, all_meanings)?.meaning == :phrase(",")
  expect recognize("—", :later, all_meanings)?.meaning == :word
}

test "a field mark or a phrase mark among other words is ordinary text" {
  expect recognize("—", each(:leading, :later), [Mark.field("—")]) is none
  expect recognize("—", :later, [Mark.phrase("—")]) is none
}

test "one punctuation character may follow a mark" {
  expect recognize("do.,", :later, [Mark.word("do.")])?.suffix == ","
  expect recognize("—、", :leading, [Mark.phrase("—", "、")])?.suffix == "、"
  expect recognize(each("dog", "do,;", "undo", "Do"), :later, [Mark.word("do")]) is none
}

test "the longer of two marks wins" {
  expect recognize("do.", :later, [Mark.word("do"), Mark.word("do.")])?.suffix == ""
}
