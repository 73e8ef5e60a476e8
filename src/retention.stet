// The past week is always kept, both of the stages and of the exemptions. What's older may be
// forgotten: stages at each announcement, and either kind when that makes room under its quota.
import ./calendar { Minute, minutes_per_day }
import ./spans { Span }

pub const past_kept = 7 * minutes_per_day

// Claims have README.md's numbers in them, and not the constants that they're meant to check.
pub spec fn is_recent(minute: Int, now: Minute) -> Bool { minute >= now - 7 * 24 * 60 }

// The minutes that can be forgotten. More recent ones say when an outage that's under way began.
pub fn distant_past(now: Minute) -> Span? {
  if now > past_kept { Span { start: 0, end: now - past_kept } } else { none }
}
