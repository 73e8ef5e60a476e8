test "local midnight is 22:00 in UTC" {
  before = time.parse("2027-01-07T21:59:59.999Z") else panic("it's a valid time")
  expect format(minute_of(before)) == "2027-01-07T23:59"
  expect format(minute_of(before + 1ms)) == "2027-01-08T00:00"
}

test "a time reads back as it was written" (minute: Minute) {
  expect parse(format(minute)) == minute
}

test "24:00 is the start of the next day" {
  expect parse("2027-02-28T24:00") is some(minute) and format(minute) == "2027-03-01T00:00"
}

test "anything but a whole local minute is refused" {
  text = each(
    "",
    "2027-01-07",
    "2027-02-29T10:00",
    "2027-01-07T24:01",
    "2027-01-07T10:60",
    "2027-01-07T9:00",
    "2027-01-07T10:00:30",
    "2027-01-07T10:00Z",
    "1969-12-31T23:59",
    "9999-12-31T24:00",
  )
  expect parse(text) is none
}

test "once a minute is over, none of it is left" {
  last = time.parse("2027-01-07T21:59:59.999Z") else panic("it's a valid time")
  expect time_left_in(minute_of(last), last) == 1ms
  expect time_left_in(minute_of(last), last + 1ms) == 0s
}
