// A slow model of the broker, written from SPEC.md and README.md. It keeps every command, decides
// each minute by itself, and calls none of the broker's code.
import random { Rng }

// Its world is four days around the end of a month, and its times are minutes since they began.
// These two lists start from the day before the first, which a slot or a margin can reach.
const dates: List<Text> = [
  "2027-02-26", "2027-02-27", "2027-02-28", "2027-03-01", "2027-03-02", "2027-03-03",
]

const days_of_month = [26, 27, 28, 1, 2]
const day_length = 1440
const world_length = 4 * day_length

pub const areas: List<Text> = ["north", "south"]
pub const meters: List<Text> = ["a", "b", "c"]

data Announcement { start: Int, end: Int, stage: Int, number: Int }

// Its number counts it and the announcements that were accepted before it.
data Statement { name: Text, number: Int, line: Text, time: Int, is_withdrawn: Bool = false }
data Exemption { subject: Text, start: Int, end: Int, is_granted: Bool }
data Turn { day: Int, start: Int, length: Int, stage: Int }

pub type Model {
  announcements: List<Announcement> = [],  // one for each period that hasn't been withdrawn
  statements: List<Statement> = [],
  accepted: Int = 0,
  exemptions: List<Exemption> = [],
  tables: Map<Text, List<Turn>> = Map(),
  homes: Map<Text, Text> = Map(),
}

pub fn Model.new() -> Model { Model {} }

fn clock(minute: Int) -> Text {
  "{(minute / 60 % 24).zero_pad(2)}:{(minute % 60).zero_pad(2)}"
}

pub fn stamp(minute: Int) -> Text {
  "{dates[minute.floor_div(day_length) + 1]}T{clock(minute.floor_mod(day_length))}"
}

// ## The rules

fn Model.is_exempt(self, subject: Str, minute: Int) -> Bool {
  latest = @exemptions.last_where(it => it.subject == subject and it.start <= minute < it.end)
  latest?.is_granted else false
}

fn Model.is_dark(self, meter: Str, minute: Int) -> Bool {
  area = @homes.get(meter) else panic("the meter has been placed")
  @is_area_dark(area, minute) and not @is_exempt("meter {meter}", minute)
}

fn Model.is_area_dark(self, area: Str, minute: Int) -> Bool {
  stage = @announcements.last_where(it => it.start <= minute < it.end)?.stage else 0
  turns = @tables.get(area) else panic("the table has been loaded")
  is_shed = turns.any(turn => {
    index = days_of_month.find(turn.day) else return false
    start = (index - 1) * day_length + turn.start
    turn.stage <= stage and start <= minute < start + turn.length
  })

  is_shed and not @is_exempt("area {area}", minute)
}

pub fn Model.outages(self, meter: Str, now: Int) -> List<(Int, Int)> {
  runs_of(List.filled_by(world_length, minute => @is_dark(meter, minute)), now, 0)
}

// The minutes that one open feed takes to be dark.
pub type Outlook { meter: Text, margin: Int, darkness: List<Bool> }

pub fn Outlook.new(meter: Str, margin: Int) -> Outlook {
  Outlook { meter, margin, darkness: List.filled(world_length, false) }
}

// If the feed has a margin, no change takes away a minute that has passed.
pub fn Outlook.follow(edit self, model: Model, now: Int) {
  for minute in 0..world_length {
    stays = @margin > 0 and minute < now and @darkness[minute]
    @darkness[minute] = stays or model.is_dark(@meter, minute)
  }
}

pub fn Outlook.outages(self, now: Int) -> List<(Int, Int)> { runs_of(@darkness, now, @margin) }

// Each unbroken run of minutes that are dark, or within the margin of a dark one, as its start and
// end. Those that have ended are left out.
fn runs_of(darkness: [Bool], now: Int, margin: Int) -> List<(Int, Int)> {
  var runs = List<(Int, Int)>(), start = -margin
  for minute in -margin..=world_length + margin {
    nearby = darkness[max(minute - margin, 0)..min(minute + margin + 1, world_length)]
    if nearby.has(true) { continue }
    if start < minute and now < minute { runs.push((start, minute)) }
    start = minute + 1
  }

  runs
}

// The reply to STAGES, which has each unbroken run of minutes that one announcement governs.
pub fn Model.stages(self, now: Int) -> Text {
  var lines = List<Text>(), start = 0
  for end in 1..=world_length {
    newest = @newest_announcement(start)
    if @newest_announcement(end) == newest { continue }
    if newest is some(at) and @announcements[at].stage > 0 and now < end {
      lines.push("\n{stamp(start)} {stamp(end)} {@announcements[at].stage}")
    }

    start = end
  }

  "OK {lines.size}{lines.join("")}"
}

fn Model.newest_announcement(self, minute: Int) -> Int? {
  @announcements.find_last_where(it => it.start <= minute < it.end)
}

fn Model.is_remembered(self, statement: Statement) -> Bool { @accepted - statement.number < 100 }

fn Model.find_statement(self, name: Str) -> Int? {
  @statements.find_where(it => it.name == name and @is_remembered(it))
}

// The reply to STATEMENTS.
pub fn Model.remembered(self) -> Text {
  lines = @statements.filter(it => @is_remembered(it)).map(it => {
    "\n{it.name} {stamp(it.time)} {if it.is_withdrawn { "withdrawn" } else { "standing" }}"
  })

  "OK {lines.size}{lines.join("")}"
}

// The reply to a PREVIEW of the request that turned this model into `after`.
pub fn Model.preview(self, after: Model, now: Int) -> Text {
  var lines = List<Text>()
  for area in areas {
    var more = 0, fewer = 0
    for minute in now..world_length {
      match (@is_area_dark(area, minute), after.is_area_dark(area, minute)) {
        (false, true) => more += 1
        (true, false) => fewer += 1
        else => {}
      }
    }

    if more + fewer > 0 { lines.push("\n{area} {more} {fewer}") }
  }

  "OK {lines.size}{lines.join("")}"
}

// ## Random commands
// Each of these changes the model, and returns the line that does the same to the broker.

// Mostly an even hour, so that things often touch, and sometimes a minute more.
fn random_minute(edit rng: Rng, limit: Int) -> Int {
  120 * rng.below(limit / 120) + (if rng.below(5) == 0 { 1 } else { 0 })
}

fn random_period(edit rng: Rng) -> (Int, Int) {
  start = random_minute(edit rng, world_length)
  (start, min(start + max(random_minute(edit rng, 2 * day_length), 1), world_length))
}

pub fn Model.announce(edit self, edit rng: Rng) -> Text {
  @accepted += 1
  announcement = random_announcement(edit rng, @accepted)
  @announcements.push(announcement)
  "ANNOUNCE {announcement.words()}"
}

fn random_announcement(edit rng: Rng, number: Int) -> Announcement {
  (start, end) = random_period(edit rng)
  Announcement { start, end, stage: rng.below(5), number }
}

fn Announcement.words(self) -> Text { "{stamp(@start)} {stamp(@end)} {@stage}" }

// An operator's request of any kind, which may be refused. This returns the reply too.
pub fn Model.operate(edit self, edit rng: Rng, now: Int) -> (Text, Text) {
  earlier = rng.choice(@statements.last_items([2, 100][rng.below(2)]))
  match (rng.below(8), copy earlier) {
    (0..=2, _) => (@announce(edit rng), "OK")
    (3, some(statement)) => ("WITHDRAW {statement.name}", @withdraw(statement.name))
    (4, some(statement)) if @is_remembered(statement) =>
      (statement.line, @repeat(statement.name, statement.line))
    else => @publish(edit rng, now)
  }
}

fn Model.publish(edit self, edit rng: Rng, now: Int) -> (Text, Text) {
  name = "s{rng.below(90)}"
  periods = List.filled_by(1 + rng.below(4), _ => random_announcement(edit rng, @accepted + 1))
  line = "STATEMENT {name} {periods.map(it => it.words()).join(" ")}"
  if @find_statement(name) is not none { return (line, @repeat(name, line)) }

  @accepted += 1
  @announcements.append(periods)
  @statements.push(Statement { name, number: @accepted, line, time: now })
  (line, "OK")
}

fn Model.repeat(self, name: Str, line: Str) -> Text {
  statement = @statements[@find_statement(name) else panic("the name is remembered")]
  if statement.line == line and not statement.is_withdrawn { "OK" } else { "ERR taken" }
}

fn Model.withdraw(edit self, name: Str) -> Text {
  at = @find_statement(name) else return "ERR statement"
  @statements[at].is_withdrawn = true
  @announcements.retain(it => it.number != @statements[at].number)
  "OK"
}

pub fn Model.load_table(edit self, edit rng: Rng, area: Str) -> Text {
  var turns = List<Turn>(), line = "TABLE {area}"
  for _ in 0..30 {
    day = [26, 27, 28, 29, 31, 1, 2][rng.below(7)]
    start = random_minute(edit rng, day_length)
    length = [119, 120, 150, 240][rng.below(4)]
    stage = 1 + rng.below(4)
    turns.push(Turn { day, start, length, stage })
    line.add(" {day}/{clock(start)}-{clock(start + length)}/{stage}")
  }

  @tables[area] = turns
  line
}

pub fn Model.place(edit self, edit rng: Rng, meter: Str) -> Text {
  area = areas[rng.below(areas.size)]
  @homes[meter] = area
  "METER {meter} {area}"
}

// The meter has to be placed again before its outages are asked for.
pub fn Model.retire(edit self, meter: Str) -> Text {
  _ = @homes.swap_remove(meter)
  @exemptions.retain(it => it.subject != "meter {meter}")
  "RETIRE {meter}"
}

pub fn Model.exempt(edit self, edit rng: Rng) -> Text {
  subjects = areas.map(area => "area {area}") + meters.map(meter => "meter {meter}")
  subject = subjects[rng.below(subjects.size)]
  (start, end) = random_period(edit rng)
  is_granted = rng.below(2) == 0
  @exemptions.push(Exemption { subject, start, end, is_granted })
  "{if is_granted { "EXEMPT" } else { "UNEXEMPT" }} {subject} {stamp(start)} {stamp(end)}"
}

// ## A meter's side of the protocol

// Its times are as they're written, which sort in order of time.
pub type Display { pub readonly outages: List<(Text, Text)> = [] }

pub fn Display.new() -> Display { Display {} }

// Follows the lines of a feed, and returns the outages that it was reminded of. The test fails if
// outages overlap after any line, if an update brings back what it took away, or if a count of
// lines is wrong.
pub fn Display.read(edit self, text: Str) -> List<(Text, Text)> {
  var reminders = List<(Text, Text)>(), removed = List<(Text, Text)>()
  lines = text.lines()
  for at, line in lines {
    match line.words().list() {
      ["PONG"] => {}
      ["OK", count] => expect count.to_int() == count_entries(lines[at + 1..])
      ["UPDATE", now, count] => {
        expect count != "0" and count.to_int() == count_entries(lines[at + 1..])
        @outages.retain(((_, end)) => end > now)
        removed.clear()
      }
      ["REMOVE", start, end] => removed.push(@remove(start, end))
      ["CHANGE", old_start, old_end, start, end] => {
        removed.push(@remove(old_start, old_end))
        @add(start, end, removed)
      }
      ["REMIND", start, end] => {
        expect @outages.has((start, end))
        reminders.push((start, end))
      }
      ["ADD", start, end] | [start, end] => @add(start, end, removed)
      else => panic("a feed can't have the line {line}")
    }
  }

  @outages.sort()
  reminders
}

// How many of these lines come before the next message.
fn count_entries(lines: [Str]) -> Int {
  lines.find_where(line => line.cut(' ').0 is "PONG" | "OK" | "UPDATE" | "REMIND") else lines.size
}

fn Display.remove(edit self, start: Str, end: Str) -> (Text, Text) {
  @outages.remove(@outages.find((start, end)) else panic("there's no outage {start} {end}"))
}

fn Display.add(edit self, start: Str, end: Str, removed: [(Text, Text)]) {
  expect not removed.has((start, end))
  expect @outages.all(other => other.1 <= start or end <= other.0)
  @outages.push((start, end))
}
