// Stretches of time.
import bytes { Bytes }
import json { Json }
import ./calendar { Minute }

// The minutes from `start` up to, but not including, `end`.
pub data Span { start: Minute, end: Minute } where start < end

pub Span is Json, Bytes

pub Span is Shown {
  fn text(self) -> Text { "{calendar.format(@start)} {calendar.format(@end)}" }
}

pub spec fn Span.covers(self, minute: Int) -> Bool { @start <= minute < @end }
