pub fn spans_of(pairs: [(Minute, Minute)]) -> Spans {
  join(pairs.map(((start, end)) => Span { start, end }))
}

test "pieces that overlap or touch are joined, and those a minute apart aren't" {
  joined = spans_of([(31, 40), (10, 20), (0, 10), (12, 14), (19, 30), (31, 40)])
  expect joined.list == [Span { start: 0, end: 30 }, Span { start: 31, end: 40 }]
  expect spans_of([]).list.is_empty()
}
