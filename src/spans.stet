// Stretches of time.
import bytes { Bytes }
import json { Json }
import ./calendar { Minute }

// The minutes from `start` up to, but not including, `end`.
pub data Span { start: Minute, end: Minute } where start < end

pub Span is Json, Bytes

pub Span is Shown {
  fn text(self) -> Text { "{calendar.format(@start)} {calendar.format(@end)}" }
}

pub spec fn Span.covers(self, minute: Int) -> Bool { @start <= minute < @end }

pub spec fn Span.overlaps(self, other: Span) -> Bool { @start < other.end and other.start < @end }

spec fn Span.splits(self, other: Span) -> Bool { other.start < @start and @end < other.end }

pub spec fn covers(spans: [Span], minute: Int) -> Bool {
  any span in spans { span.covers(minute) }
}

// Whether the spans are in order of time, with a gap between any two.
pub fn are_apart(spans: [Span]) -> Bool {
  every j in 0..spans.size {
    every i in 0..j { spans[i].end < spans[j].start }
  }
}

// How many minutes to add before and after a span.
pub type Margin = Int where 0 <= it <= 60

// Whether the minute is in one of the spans, or within that margin of one. No span can cover the
// calendar's last minute, since it would have nowhere to end.
pub spec fn is_near(spans: [Span], minute: Int, margin: Margin) -> Bool {
  0 <= minute < calendar.last_minute
    and any span in spans { span.start - margin <= minute < span.end + margin }
}

// A set of minutes, kept as the fewest spans that make it up.
pub type Spans { pub readonly list: List<Span> = [] }
  claim are_apart(@list)

pub Spans is Json, Bytes

pub fn Spans.new() -> Spans { Spans {} }

pub fn Spans.minutes(self) -> Int { @list.sum(span => span.end - span.start) }

// The spans that haven't ended. One that's under way keeps its start.
pub fn Spans.not_over(self, now: Minute) -> Spans {
  claim every span: Span {
    result.list.has(span) == (@list.has(span) and span.end > now)
  }

  Spans { list: @list.filter(span => span.end > now) }
}

// The minutes that have passed. A span that's under way is cut short.
pub fn Spans.before(self, now: Minute) -> Spans {
  claim every minute: Int {
    covers(result.list, minute) == (covers(@list, minute) and minute < now)
  }

  claim every span in result.list { span.end <= now }

  begun = @list.filter(span => span.start < now)
  Spans { list: begun.map(span => Span { start: span.start, end: min(span.end, now) }) }
}

// Starts each span earlier and ends it later, and joins those that then overlap or touch.
pub fn Spans.widened(self, margin: Margin) -> Spans {
  claim every minute: Int {
    covers(result.list, minute) == is_near(@list, minute, margin)
  }

  claim if margin == 0 { result == self }

  if margin == 0 { return self }
  join(@list.map(span => Span {
    start: max(span.start - margin, 0),
    end: min(span.end + margin, calendar.last_minute),
  }))
}

pub fn Spans.overlapping(self, span: Span) -> [Span] {
  claim are_apart(result)
  claim every other: Span {
    result.has(other) == (@list.has(other) and other.overlaps(span))
  }

  first = @list.partition_point(other => other.end <= span.start)
  end = @list.partition_point(other => other.start < span.end)
  @list[first..end]
}

pub fn Spans.without(self, holes: Spans) -> Spans {
  claim every minute: Int {
    covers(result.list, minute) == (covers(@list, minute) and not covers(holes.list, minute))
  }

  // One hole splits one span at most.
  claim if holes.list is [hole] {
    result.list.size <= @list.size + if @list.any(span => hole.splits(span)) { 1 } else { 0 }
  }

  var pieces = List<Span>()
  for at, span in @list {
    invariant if holes.list is [hole] {
      pieces.size <= at + if @list[..at].any(earlier => hole.splits(earlier)) { 1 } else { 0 }
    }

    pieces.append(holes.gaps_in(span))
  }

  join(pieces)
}

// The parts of `span` that aren't in this set.
fn Spans.gaps_in(self, span: Span) -> List<Span> {
  claim every minute: Int {
    covers(result, minute) == (span.covers(minute) and not covers(@list, minute))
  }

  claim if @list is [hole] {
    result.size <= if hole.splits(span) { 2 } else { 1 }
  }

  inside = @overlapping(span)
  var gaps = List<Span>(), start = span.start
  for at, part in inside {
    invariant start == if at == 0 { span.start } else { inside[at - 1].end }
    invariant every minute: Int {
      covers(gaps, minute)
        == (span.start <= minute < min(start, span.end) and not covers(inside, minute))
    }

    invariant if @list is [hole] {
      gaps.size == if at > 0 and span.start < hole.start { 1 } else { 0 }
    }

    if start < part.start { gaps.push(Span { start, end: part.start }) }
    start = part.end
  }

  if start < span.end { gaps.push(Span { start, end: span.end }) }
  gaps
}

// Puts the minutes of `span` in the set or takes them out, and leaves the others as they are.
pub fn Spans.set(edit self, span: Span, is_included: Bool) {
  claim every minute: Int {
    covers(@list, minute)
      == if span.covers(minute) { is_included } else { covers(old @list, minute) }
  }

  // It adds or splits one span at most, and can't split one at the beginning of time.
  claim @list.size <= (old @list).size + if is_included or span.start > 0 { 1 } else { 0 }

  self = if is_included { join(@list + [span]) } else { @without(join([span])) }
}

// Joins the pieces that overlap or touch. They may be in any order.
pub fn join(pieces: [Span]) -> Spans {
  claim every minute: Int { covers(result.list, minute) == covers(pieces, minute) }
  claim result.list.size <= pieces.size
  claim if pieces.size == 1 { result.list == pieces }

  sorted = pieces.sorted_by(piece => piece.start)
  var list = List<Span>()
  for at, piece in sorted {
    invariant every span in list {
      every later in sorted[at..] { span.start <= later.start }
    }

    invariant every minute: Int { covers(list, minute) == covers(sorted[..at], minute) }

    if list.last() is some(last) and piece.start <= last.end {
      list[list.size - 1] = Span { start: last.start, end: max(last.end, piece.end) }
    } else {
      list.push(piece)
    }
  }

  Spans { list }
}
