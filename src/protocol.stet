// Reads requests and writes replies. README.md describes the protocol.
import ./calendar
import ./rejection { Rejection }
import ./spans { Span }
import ./stages { Period, Stage }

pub type Request = list_stages | announce(Span, Stage)

pub fn parse(line: [u8]) -> Request {
  text = line.utf8() else fail Rejection.unknown
  match text.words().list() {
    ["STAGES"] => :list_stages
    ["ANNOUNCE", start, end, stage] => :announce(parse_span(start, end), parse_stage(stage))
    ["STAGES" | "ANNOUNCE", ..] => fail Rejection.args
    else => fail Rejection.unknown
  }
}

fn parse_span(start_word: Str, end_word: Str) -> Span {
  start = calendar.parse(start_word) else fail Rejection.time
  end = calendar.parse(end_word) else fail Rejection.time
  if end <= start { fail Rejection.time }
  Span { start, end }
}

fn parse_stage(word: Str) -> Stage {
  Stage.of(word.parse_digits(10) else fail Rejection.stage) else fail Rejection.stage
}

pub fn format_periods(periods: [Period]) -> Text {
  var text = "OK {periods.size}\n"
  for period in periods { text.add("{format_span(period.span)} {period.stage}\n") }
  text
}

fn format_span(span: Span) -> Text { "{calendar.format(span.start)} {calendar.format(span.end)}" }
