fn minute(text: Str) -> Minute { calendar.parse(text) else panic("a test's times are valid") }

// Each slot is its day, its first hour, its length in minutes and its stage.
fn cuts_of(slots: [(Int, Int, Int, Int)], announcements: [(Str, Str, Int)]) -> List<Text> {
  var rotation = Rotation.new(), announced = Stages.new()
  for (day, hour, length, stage) in slots {
    rotation.add(day, Slot { start: hour * 60, length, stage })
  }

  for (start, end, stage) in announcements {
    announced.announce(Span { start: minute(start), end: minute(end) }, stage)
  }

  rotation.cuts(announced).list.map(span => span.text())
}

test "a stage brings its own slots and those of the stages below it" {
  slots = [(7, 2, 150, 1), (7, 10, 150, 2), (7, 18, 150, 3)]
  expect cuts_of(slots, [("2027-01-07T00:00", "2027-01-08T00:00", 2)])
    == ["2027-01-07T02:00 2027-01-07T04:30", "2027-01-07T10:00 2027-01-07T12:30"]
}

test "slots that touch at midnight are one outage, even across years and announcements" {
  announcements = [
    ("2027-12-31T00:00", "2028-01-01T00:00", 1),
    ("2028-01-01T00:00", "2028-01-02T00:00", 2),
  ]
  expect cuts_of([(31, 22, 120, 1), (1, 0, 120, 2)], announcements)
    == ["2027-12-31T22:00 2028-01-01T02:00"]
}

test "a slot belongs to the day on which it starts, and a short month skips the rest" {
  slots = [(28, 22, 150, 1), (29, 10, 60, 1), (31, 23, 180, 1)]
  expect cuts_of(slots, [("2027-03-01T00:00", "2027-03-02T00:00", 1)])
    == ["2027-03-01T00:00 2027-03-01T00:30"]
  expect cuts_of(slots, [("2028-02-29T01:00", "2028-03-02T00:00", 1)])
    == ["2028-02-29T10:00 2028-02-29T11:00"]
}

test "a change of stage in the middle of a slot takes effect at that minute" {
  announcements = [
    ("2027-01-07T10:15", "2027-01-08T00:00", 4),
    ("2027-01-07T11:00", "2027-01-07T11:01", 2),
  ]
  expect cuts_of([(7, 10, 150, 3)], announcements)
    == ["2027-01-07T10:15 2027-01-07T11:00", "2027-01-07T11:01 2027-01-07T12:30"]
}
