fn cut(start: Int, end: Int) -> Span { Span { start, end } }

// Updates the feed for as long as it's due, as a subscriber's task does.
fn Feed.reminders(edit self, outages: [Span], now: Int) -> List<Span> {
  var reminders = List<Span>()
  loop {
    reminders.append(@update(spans.join(outages), now).reminders)
    if not @is_due(now) { return reminders }
  }
}

fn feed_with_lead(lead: Int) -> Feed { Feed.new(lead, Spans.new(), 0) }

test "a cut whose end moves keeps its reminder, and one whose start moves gets another" {
  var feed = feed_with_lead(30)
  expect feed.reminders([cut(100, 200)], 69) == []
  expect feed.reminders([cut(100, 200)], 70) == [cut(100, 200)]
  expect feed.reminders([cut(100, 300)], 71) == []
  expect feed.reminders([cut(110, 300)], 72) == []
  expect feed.reminders([cut(110, 300)], 80) == [cut(110, 300)]
}

test "a cut that's cancelled after its reminder and then restored gets another" {
  var feed = feed_with_lead(30)
  expect feed.reminders([cut(100, 200)], 70) == [cut(100, 200)]
  expect feed.reminders([], 71) == []
  expect feed.reminders([cut(100, 200)], 72) == [cut(100, 200)]
}

test "a cut that has begun gets no reminder, and a long lead can cover several" {
  var feed = feed_with_lead(1000)
  expect feed.reminders([cut(100, 200), cut(300, 400), cut(500, 600)], 100)
    == [cut(300, 400), cut(500, 600)]
}

test "setting the clock back repeats nothing while the cut is within the lead time" {
  var feed = feed_with_lead(30)
  outages = spans.join([cut(100, 200)])
  expect feed.reminders(outages.list, 70).size == 1
  for now in [250, 70] {
    news = feed.update(outages, now)
    expect news.changes.size() == 0 and news.reminders.is_empty()
  }
}

test "a cut gets another reminder if the clock is set back to a minute before the first was due" {
  var feed = feed_with_lead(30)
  expect feed.reminders([cut(100, 200)], 70) == [cut(100, 200)]
  expect feed.is_due(69) and feed.reminders([cut(100, 200)], 69) == []
  expect feed.reminders([cut(100, 200)], 70) == [cut(100, 200)]
}
