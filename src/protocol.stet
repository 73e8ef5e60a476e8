// Reads requests and writes replies. README.md describes the protocol.
import time
import ./access { Role }
import ./calendar { Minute, minutes_per_day }
import ./changes { Changes }
import ./commands { Command }
import ./feed { Lead, News }
import ./history { Entry }
import ./names { Name }
import ./preview { Impact }
import ./rejection { Rejection }
import ./rotation { Rotation, Slot, SlotLength, SlotStart }
import ./spans { Margin, Span, Spans }
import ./stages { ActiveStage, Period, Stage }
import ./state { Subject }

pub const max_line_size = 512
pub const max_staff_line_size = 32 << 10  // enough for the largest rotation table
pub const line_timeout = 30s              // how long any client may take over one line
const max_statement_periods = 200

pub type Request =
  | sign_in(Role, token: Text)
  | ping
  | subscribe(meter: Name, lead: Lead, margin: Margin)
  | list_stages
  | list_statements
  | list_outages(meter: Name)
  | change(Command)
  | preview(Command)

pub fn parse(line: [u8]) -> Request {
  text = line.utf8() else fail Rejection.unknown
  words = text.words().list()
  match words {
    ["LOGIN", role, token] => :sign_in(Role.from_name(role) else fail Rejection.unknown, token)
    ["PING"] => :ping
    ["SUBSCRIBE", meter, lead] => :subscribe(parse_name(meter), parse_lead(lead), 0)
    ["SUBSCRIBE", meter, lead, margin] =>
      :subscribe(parse_name(meter), parse_lead(lead), parse_margin(margin))
    ["STAGES"] => :list_stages
    ["STATEMENTS"] => :list_statements
    ["OUTAGES", meter] => :list_outages(parse_name(meter))
    ["ANNOUNCE" | "STATEMENT" | "WITHDRAW", ..] => :change(parse_stage_command(words))
    ["PREVIEW", ..] => :preview(parse_stage_command(words[1..]))
    ["TABLE", area, ..] => :change(:load_table(parse_name(area), parse_rotation(words[2..])))
    ["METER", meter, area] => :change(:place_meter(parse_name(meter), parse_name(area)))
    ["RETIRE", meter] => :change(:retire_meter(parse_name(meter)))
    ["EXEMPT", kind, name, start, end] =>
      :change(:set_exempt(parse_subject(kind, name), parse_span(start, end), true))
    ["UNEXEMPT", kind, name, start, end] =>
      :change(:set_exempt(parse_subject(kind, name), parse_span(start, end), false))
    [word, ..] if is_command(word) => fail Rejection.args
    else => fail Rejection.unknown
  }
}

fn parse_stage_command(words: [Str]) -> Command {
  match words {
    ["ANNOUNCE", start, end, stage] => :announce(parse_span(start, end), parse_stage(stage))
    ["STATEMENT", name, ..] => :publish(parse_name(name), parse_periods(words[2..]))
    ["WITHDRAW", name] => :withdraw(parse_name(name))
    else => fail Rejection.args
  }
}

pub fn is_ping(line: [u8]) -> Bool {
  request = parse(line) catch _ { return false }
  request is :ping
}

fn is_command(word: Str) -> Bool {
  word is "LOGIN" | "PING" | "SUBSCRIBE" | "STAGES" | "OUTAGES" | "STATEMENTS" | "TABLE" | "METER"
    | "RETIRE" | "EXEMPT" | "UNEXEMPT"
}

fn parse_name(word: Str) -> Name { Name.of(word) else fail Rejection.name }

fn parse_subject(kind: Str, name: Str) -> Subject {
  match kind {
    "area" => :area(parse_name(name))
    "meter" => :meter(parse_name(name))
    else => fail Rejection.args
  }
}

fn parse_span(start_word: Str, end_word: Str) -> Span {
  start = calendar.parse(start_word) else fail Rejection.time
  end = calendar.parse(end_word) else fail Rejection.time
  if end <= start { fail Rejection.time }
  Span { start, end }
}

fn parse_stage(word: Str) -> Stage {
  Stage.of(word.parse_digits(10) else fail Rejection.stage) else fail Rejection.stage
}

// Reads START END STAGE, once or more.
fn parse_periods(words: [Str]) -> List<Period> {
  if words.is_empty() or words.size % 3 != 0 { fail Rejection.args }
  if words.size / 3 > max_statement_periods { fail Rejection.full }
  words.chunks(3).map(it => Period { span: parse_span(it[0], it[1]), stage: parse_stage(it[2]) })
}

fn parse_lead(word: Str) -> Lead {
  Lead.of(word.parse_digits(10) else fail Rejection.lead) else fail Rejection.lead
}

fn parse_margin(word: Str) -> Margin {
  Margin.of(word.parse_digits(10) else fail Rejection.margin) else fail Rejection.margin
}

fn parse_rotation(words: [Str]) -> Rotation {
  var table = Rotation.new()
  for word in words {
    (day, slot) = parse_slot(word) else fail Rejection.slot
    table.add(day, slot)
  }

  table
}

// Reads DAY/START-END/STAGE, such as 31/22:00-00:30/4. An end before the start is on the next day.
fn parse_slot(word: Str) -> (time.Day, Slot)? {
  [day_text, hours, stage_text] = word.split('/').list() else return none
  [start_text, end_text] = hours.split('-').list() else return none
  start = try SlotStart.of(try calendar.parse_clock(start_text))
  end = try calendar.parse_clock(end_text)
  length = try SlotLength.of(if end < start { end + minutes_per_day - start } else { end - start })
  stage = try ActiveStage.of(try stage_text.parse_digits(10))
  (try time.Day.of(try day_text.parse_digits(10)), Slot { start, length, stage })
}

pub fn format_rejection(reason: Rejection) -> Text { "ERR {reason.name}\n" }

// The first line of a list.
pub fn format_count(count: Int) -> Text { "OK {count}\n" }

pub fn format_period(period: Period) -> Text { "{period.span} {period.stage}\n" }

pub fn format_statements(entries: [Entry]) -> Text {
  lines = entries.filter_map(entry => match entry.kind {
    :standing(name) => some("{name} {calendar.format(entry.time)} standing\n")
    :withdrawn(name) => some("{name} {calendar.format(entry.time)} withdrawn\n")
    :plain | :forgetting => none
  })

  format_count(lines.size) + lines.join("")
}

pub fn format_impacts(impacts: [Impact]) -> Text {
  var text = format_count(impacts.size)
  for impact in impacts { text.add("{impact.area} {impact.more} {impact.fewer}\n") }
  text
}

pub fn format_outages(outages: Spans) -> Text {
  var text = format_count(outages.list.size)
  for outage in outages.list { text.add("{outage}\n") }
  text
}

// Returns an empty text if there's nothing to say.
pub fn format_news(news: News, now: Minute) -> Text {
  var text = format_changes(news.changes, now)
  for outage in news.reminders { text.add("REMIND {outage}\n") }
  text
}

fn format_changes(changes: Changes, now: Minute) -> Text {
  if changes.size() == 0 { return "" }
  var text = "UPDATE {calendar.format(now)} {changes.size()}\n"
  for outage in changes.removed { text.add("REMOVE {outage}\n") }
  for revision in changes.changed { text.add("CHANGE {revision.before} {revision.after}\n") }
  for outage in changes.added { text.add("ADD {outage}\n") }
  text
}
