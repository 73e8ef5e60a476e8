pub fn spans_of(pairs: [(Minute, Minute)]) -> Spans {
  join(pairs.map(((start, end)) => Span { start, end }))
}

test "pieces that overlap or touch are joined, and those a minute apart aren't" {
  joined = spans_of([(31, 40), (10, 20), (0, 10), (12, 14), (19, 30), (31, 40)])
  expect joined.list == [Span { start: 0, end: 30 }, Span { start: 31, end: 40 }]
  expect spans_of([]).list.is_empty()
}

test "holes shorten, split and remove spans, and one that only touches does nothing" {
  whole = spans_of([(10, 20), (30, 40), (50, 60), (70, 80)])
  holes = spans_of([(0, 10), (15, 32), (34, 35), (50, 60), (80, 90)])
  expect whole.without(holes) == spans_of([(10, 15), (32, 34), (35, 40), (70, 80)])
}

test "spans whose margins overlap or touch are joined, and those left a minute apart aren't" {
  cuts = spans_of([(100, 110), (111, 112), (132, 140), (161, 170)])
  expect cuts.widened(0) == cuts
  expect cuts.widened(10).list == [Span { start: 90, end: 150 }, Span { start: 151, end: 180 }]
  expect cuts.widened(60).list == [Span { start: 40, end: 230 }]
  expect Spans.new().widened(60).list.is_empty()
}

test "a margin stops at the ends of the calendar" {
  late = calendar.parse("9999-12-31T23:30") else panic("a test's times are valid")
  expect spans_of([(5, 10), (late, late + 10)]).widened(60).list.map(span => "{span}")
    == ["1970-01-01T00:00 1970-01-01T01:10", "9999-12-31T22:30 9999-12-31T23:59"]
}
