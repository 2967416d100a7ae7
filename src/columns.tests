test "columns are counted as a terminal shows them" {
  expect column_after(0, "Zoe\u{308}") == 3
  expect column_after(1, "東京") == 5
  expect column_after(3, "\ta\t") == 16
  expect column_after(8, "\t") == 16
}

fn spans(pairs: [(Int, Int)]) -> List<Span> { pairs.map(((start, end)) => Span { start, end }) }

test "a span lines up only with a single span that it has to itself" {
  above = spans([(0, 5), (7, 9), (10, 14)])
  expect line_up(spans([(4, 5), (5, 7), (8, 11)]), above) == [:one(0), :nothing, :tangled]
  expect line_up(spans([(0, 1), (2, 3), (13, 20)]), above) == [:tangled, :tangled, :one(2)]
  expect line_up(spans([(0, 1), (2, 3)]), []) == [:nothing, :nothing]
}
