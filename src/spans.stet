// Stretches of time.
import bytes { Bytes }
import json { Json }
import ./calendar { Minute }

// The minutes from `start` up to, but not including, `end`.
pub data Span { start: Minute, end: Minute } where start < end

pub Span is Json, Bytes

pub Span is Shown {
  fn text(self) -> Text { "{calendar.format(@start)} {calendar.format(@end)}" }
}

pub spec fn Span.covers(self, minute: Int) -> Bool { @start <= minute < @end }

pub spec fn covers(spans: [Span], minute: Int) -> Bool {
  any span in spans { span.covers(minute) }
}

// Whether the spans are in order of time, with a gap between any two.
pub fn are_apart(spans: [Span]) -> Bool {
  every j in 0..spans.size {
    every i in 0..j { spans[i].end < spans[j].start }
  }
}

// A set of minutes, kept as the fewest spans that make it up.
pub type Spans { pub readonly list: List<Span> = [] }
  claim are_apart(@list)

pub Spans is Json, Bytes

pub fn Spans.new() -> Spans { Spans {} }

// The spans that haven't ended. One that's under way keeps its start.
pub fn Spans.not_over(self, now: Minute) -> Spans {
  claim every span: Span {
    result.list.has(span) == (@list.has(span) and span.end > now)
  }

  Spans { list: @list.filter(span => span.end > now) }
}

// Joins the pieces that overlap or touch. They may be in any order.
pub fn join(pieces: [Span]) -> Spans {
  claim every minute: Int { covers(result.list, minute) == covers(pieces, minute) }

  sorted = pieces.sorted_by(piece => piece.start)
  var list = List<Span>()
  for at, piece in sorted {
    invariant are_apart(list)
    invariant every span in list {
      every later in sorted[at..] { span.start <= later.start }
    }

    invariant every minute: Int { covers(list, minute) == covers(sorted[..at], minute) }

    if list.last() is some(last) and piece.start <= last.end {
      list[list.size - 1] = Span { start: last.start, end: max(last.end, piece.end) }
    } else {
      list.push(piece)
    }
  }

  Spans { list }
}
