// Stretches of time.
import ./calendar { Minute }

// The minutes from `start` up to, but not including, `end`.
pub data Span { start: Minute, end: Minute } where start < end

pub spec fn Span.covers(self, minute: Int) -> Bool { @start <= minute < @end }
