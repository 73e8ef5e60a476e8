pub fn spans_of(pairs: [(Minute, Minute)]) -> Spans {
  join(pairs.map(((start, end)) => Span { start, end }))
}

test "pieces that overlap or touch are joined, and those a minute apart aren't" {
  joined = spans_of([(31, 40), (10, 20), (0, 10), (12, 14), (19, 30), (31, 40)])
  expect joined.list == [Span { start: 0, end: 30 }, Span { start: 31, end: 40 }]
  expect spans_of([]).list.is_empty()
}

test "holes shorten, split and remove spans, and one that only touches does nothing" {
  whole = spans_of([(10, 20), (30, 40), (50, 60), (70, 80)])
  holes = spans_of([(0, 10), (15, 32), (34, 35), (50, 60), (80, 90)])
  expect whole.without(holes) == spans_of([(10, 15), (32, 34), (35, 40), (70, 80)])
}
