// Reads requests and writes replies. README.md describes the protocol.
import ./access { Role }
import ./calendar
import ./commands { Command }
import ./rejection { Rejection }
import ./spans { Span }
import ./stages { Period, Stage }

pub type Request = sign_in(Role, token: Text) | list_stages | change(Command)

pub fn parse(line: [u8]) -> Request {
  text = line.utf8() else fail Rejection.unknown
  match text.words().list() {
    ["LOGIN", role, token] => :sign_in(Role.from_name(role) else fail Rejection.unknown, token)
    ["STAGES"] => :list_stages
    ["ANNOUNCE", start, end, stage] =>
      :change(:announce(parse_span(start, end), parse_stage(stage)))
    ["LOGIN" | "STAGES" | "ANNOUNCE", ..] => fail Rejection.args
    else => fail Rejection.unknown
  }
}

fn parse_span(start_word: Str, end_word: Str) -> Span {
  start = calendar.parse(start_word) else fail Rejection.time
  end = calendar.parse(end_word) else fail Rejection.time
  if end <= start { fail Rejection.time }
  Span { start, end }
}

fn parse_stage(word: Str) -> Stage {
  Stage.of(word.parse_digits(10) else fail Rejection.stage) else fail Rejection.stage
}

pub fn format_rejection(reason: Rejection) -> Text { "ERR {reason.name}\n" }

pub fn format_periods(periods: [Period]) -> Text {
  var text = "OK {periods.size}\n"
  for period in periods { text.add("{period.span} {period.stage}\n") }
  text
}
