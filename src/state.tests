import ./rotation { Slot }

const today = 20_000 * minutes_per_day

fn span(start: Int, end: Int) -> Span { Span { start: today + start, end: today + end } }

// Meter m is off whenever there's load shedding.
fn always_off() -> State {
  var state = State {}, table = Rotation.new()
  for day in 1..=31 {
    table.add(day, Slot { start: 0, length: minutes_per_day, stage: 1 })
  }

  state.load_table("area", table)
  state.place_meter("m", "area")
  state
}

fn State.outages(self) -> List<Span> {
  (@supply("m") else panic("the meter has been placed")).outages().list
}

test "stages are kept for a week, and then forgotten" {
  var state = always_off()
  state.announce(span(0, 30 * minutes_per_day), 1, today)
  later = span(40 * minutes_per_day, 41 * minutes_per_day)
  state.announce(later, 0, today + history_kept)
  expect state.outages() == [span(0, 30 * minutes_per_day)]
  state.announce(later, 0, today + history_kept + 1)
  expect state.outages() == [span(1, 30 * minutes_per_day)]
}

test "at the quota of periods a new one is refused, and a wide cancellation still works" {
  var state = always_off()
  for at in 0..max_periods { state.announce(span(at, at + 1), 1, today) }
  var draft = copy state
  expect draft.announce(span(max_periods, max_periods + 1), 1, today) fails :full
  state.announce(span(1, max_notice), 0, today)
  expect state.outages() == [span(0, 1)]
}

test "at the quota of exemptions a new one is refused, until old ones are forgotten" {
  var state = always_off()
  for at in 0..max_exemptions {
    state.set_exempt(:meter("m"), span(2 * at, 2 * at + 1), true, today)
  }

  extra = span(max_notice, max_notice + 1)
  var draft = copy state
  expect draft.set_exempt(:meter("m"), extra, true, today) fails :full
  state.set_exempt(:meter("m"), extra, true, today + history_kept + 1)
}
