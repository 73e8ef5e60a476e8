// Times, in whole minutes of South African Standard Time. That is two hours ahead of UTC all year,
// so every day has the same number of minutes.
import time

pub const minutes_per_day = 24 * 60

const utc_offset = 2h
const last_day = 2_932_896  // 9999-12-31

// Minutes since 1970-01-01T00:00, local time.
pub type Minute = Int where 0 <= it < (last_day + 1) * minutes_per_day

pub const last_minute: Minute = (last_day + 1) * minutes_per_day - 1

pub fn minute_of(moment: Moment) -> Minute {
  Minute.of((moment + utc_offset).ms().floor_div(60_000))
    else panic("the clock is between 1970 and 9999")
}

pub fn now() -> Minute { minute_of(Clock.now()) }

// How much of `minute` is left at `moment`. That's nothing if the clock has left that minute.
pub fn time_left_in(minute: Minute, moment: Moment) -> Duration {
  // A wait this long ends just as the next minute begins.
  claim if minute_of(moment) == minute {
    (moment + result + 2h).ms() == (minute + 1) * 60_000
  } else {
    result == 0s
  }

  if minute_of(moment) != minute { return 0s }
  1m - Duration.from_ms(moment.ms().floor_mod(60_000))
}

// Reads a time such as 2027-01-07T16:00.
pub fn parse(text: Str) -> Minute? {
  (date_text, clock_text) = text.cut('T')
  date = try time.Date.parse(date_text)
  Minute.of(date.day_number() * minutes_per_day + try parse_clock(try clock_text))
}

// Reads a time of day from 00:00 to 24:00, as minutes since midnight.
pub fn parse_clock(text: Str) -> Int? {
  if text == "24:00" { return minutes_per_day }
  if text.size != "HH:MM".size { return none }
  clock = try time.TimeOfDay.parse(text)
  clock.hour * 60 + clock.minute
}

pub fn format(minute: Minute) -> Text {
  date = time.Date.from_day_number(minute / minutes_per_day)
  clock = minute % minutes_per_day
  "{date}T{(clock / 60).zero_pad(2)}:{(clock % 60).zero_pad(2)}"
}
