// That many cuts of a minute each, at the even minutes from 0.
fn cuts(count: Int) -> List<Span> {
  List.filled_by(count, at => Span { start: 2 * at, end: 2 * at + 1 })
}

test "a feed keeps the last 500 cuts that have passed, however long ago the clock says that was" {
  now = each(1_200, 1_000_000)
  expect carry_over(spans.join(cuts(600)), Spans.new(), 1, now).list == cuts(600)[100..]
}
