import ./rotation { Slot }

const today = 20_000 * minutes_per_day

// The limits here are README.md's, and not the code's constants, which they're meant to check.
const week = 7 * 24 * 60

fn span(start: Int, end: Int) -> Span { Span { start: today + start, end: today + end } }

// Meter m is off whenever there's load shedding.
fn always_off() -> State {
  var state = State {}, table = Rotation.new()
  for day in 1..=31 {
    table.add(day, Slot { start: 0, length: minutes_per_day, stage: 1 })
  }

  state.load_table("area", table)
  state.place_meter("m", "area")
  state
}

fn State.outages(self) -> List<Span> {
  (@supply("m") else panic("the meter has been placed")).outages().list
}

fn is_allowed(make_edit: fn(edit State)) -> Bool {
  before = always_off()
  var after = copy before, tx = saved_state.fake_tx("", Moment.epoch())
  make_edit(edit after)
  saved_state.run_rules(before, after, edit tx)
  tx.broken_rule is none
}

// No command breaks this rule, so nothing else would notice if it were weakened.
test "a change can't leave a meter in an area that has no table" {
  expect is_allowed(state => state.meters.put("new", Meter { area: "area" }))
  expect not is_allowed(state => state.meters.put("new", Meter { area: "nowhere" }))
  expect not is_allowed(state => state.meters.put("m", Meter { area: "nowhere" }))
  expect not is_allowed(state => state.areas.remove("area"))
}

test "stages are kept for a week, and then forgotten" {
  var state = always_off()
  state.announce(span(0, 30 * minutes_per_day), 1, today)
  later = span(40 * minutes_per_day, 41 * minutes_per_day)
  state.announce(later, 0, today + week)
  expect state.outages() == [span(0, 30 * minutes_per_day)]
  state.announce(later, 0, today + week + 1)
  expect state.outages() == [span(1, 30 * minutes_per_day)]
}

test "at the quota of periods a new one is refused, and a wide cancellation still works" {
  var state = always_off()
  for at in 0..2_000 { state.announce(span(at, at + 1), 1, today) }
  var draft = copy state
  expect draft.announce(span(2_000, 2_001), 1, today) fails :full
  state.announce(span(1, 90 * minutes_per_day), 0, today)
  expect state.outages() == [span(0, 1)]
}

test "a statement may go over the quota of periods on its way, but not at its end" {
  var state = always_off()
  for at in 0..2_000 { state.announce(span(at, at + 1), 1, today) }
  extra = Period { span: span(3_000, 3_001), stage: 1 }
  var draft = copy state
  expect draft.publish("s", [extra], today) fails :full
  expect state.publish("s", [extra, Period { span: span(0, 1), stage: 0 }], today)
  expect state.outages() == [span(1, 2_000), span(3_000, 3_001)]
}

test "a statement forgets week-old stages, and its retry and its withdrawal don't" {
  var state = always_off()
  state.announce(span(0, 30 * minutes_per_day), 1, today)
  later = [Period { span: span(40 * minutes_per_day, 41 * minutes_per_day), stage: 0 }]
  expect state.publish("s", later, today + week + 1)
  expect not state.publish("s", later, today + week + 2)
  expect state.outages() == [span(1, 30 * minutes_per_day)]

  expect state.withdraw("s", today + week + 3)
  expect not state.withdraw("s", today + week + 4)
  expect state.outages() == [span(0, 30 * minutes_per_day)]
}

// Leaves a statement "s" whose withdrawal would leave that many periods, of which the first is from
// minute 0 to 60, and the rest begin a day later.
fn hidden_periods(count: Int) -> State {
  var state = always_off()
  state.announce(span(0, 60), 1, today)
  for at in 1_440..1_440 + count - 2 { state.announce(span(at, at + 1), 1, today) }
  expect state.publish("s", [Period { span: span(1_440, 1_450), stage: 0 }], today)
  state.announce(span(3_900, 4_000), 1, today)
  state
}

test "a withdrawal forgets week-old stages only to get down to 2,000 periods, or else is refused" {
  var at_quota = hidden_periods(2_000)
  expect at_quota.withdraw("s", today + 4 * week)
  expect at_quota.outages() == [span(0, 60), span(1_440, 3_438), span(3_900, 4_000)]

  var over = hidden_periods(2_001), draft = copy over
  expect draft.withdraw("s", today + week + 59) fails :full
  expect over.withdraw("s", today + week + 60)
  expect over.outages() == [span(1_440, 3_439), span(3_900, 4_000)]
}

test "what a withdrawal forgot to make room stays forgotten" {
  var state = hidden_periods(2_001)
  expect state.publish("t", [Period { span: span(5_000, 5_001), stage: 0 }], today)
  expect state.withdraw("s", today + 4 * week)
  expect state.withdraw("t", today) and state.outages() == []
}

test "what a fast clock forgot comes back just when the statement that forgot it is withdrawn" {
  var state = always_off()
  state.announce(span(0, 60), 1, today)
  for name in ["a", "b", "c"] {
    expect state.publish(name, [Period { span: span(100, 101), stage: 0 }], today)
  }

  fast = today + 2 * week
  expect state.publish("fast", [Period { span: span(2 * week, 3 * week), stage: 0 }], fast)
  expect state.withdraw("a", today) and state.outages() == []
  expect state.withdraw("fast", today) and state.outages() == [span(0, 60)]

  expect state.withdraw("b", fast) and state.outages() == [span(0, 60)]
  state.announce(span(2 * week, 3 * week), 0, fast)
  expect state.withdraw("c", today) and state.outages() == []
}

test "at the quota of exemptions a new one is refused, until old ones are forgotten" {
  subject = each(Subject.area("area"), Subject.meter("m"))
  var state = always_off()
  for at in 0..1_000 {
    state.set_exempt(subject, span(2 * at, 2 * at + 1), true, today)
  }

  extra = span(2 * week, 2 * week + 1)
  var draft = copy state
  expect draft.set_exempt(subject, extra, true, today) fails :full
  state.set_exempt(subject, extra, true, today + week + 1)
}

test "an UNEXEMPT that splits an exemption counts toward the quota too" {
  subject = each(Subject.area("area"), Subject.meter("m"))
  var state = always_off()
  state.announce(span(0, 30), 1, today)
  state.set_exempt(subject, span(0, 30), true, today)
  for at in 1..1_000 {
    state.set_exempt(subject, span(100 * at, 100 * at + 3), true, today)
  }

  // Splitting one makes 1,001, and cutting the first one short doesn't make room.
  var draft = copy state
  expect draft.set_exempt(subject, span(101, 102), false, today + week + 29) fails :full

  // Once the first has gone, there's room. Until it's needed, nothing goes.
  state.set_exempt(subject, span(100, 101), false, today + week + 30)
  expect state.outages() == []
  state.set_exempt(subject, span(201, 202), false, today + week + 30)
  expect state.outages() == [span(0, 30)]
}
