// The power surges back even after a cut that was called off, so a feed with a margin keeps the
// minutes of a cut that have passed, though the saved data no longer has them.
import ./calendar { Minute }
import ./spans { covers, Margin, Span, Spans }

// A feed may stay open for years. This goes by number and not by age, since the clock may be wrong.
const max_cuts_kept = 500

// Returns the cuts that a feed goes by, given those that it went by and those that are now saved.
pub fn carry_over(known: Spans, take saved: Spans, margin: Margin, now: Minute) -> Spans {
  claim if margin == 0 { result == old saved }

  // It has every saved cut, and nothing else but minutes of known ones that have passed.
  claim every minute: Int {
    if covers((old saved).list, minute) {
      covers(result.list, minute)
    } else if covers(result.list, minute) {
      minute < now and covers(known.list, minute)
    }
  }

  // No minute that has passed is lost while its margin lasts.
  claim every minute in now - margin..now {
    if covers(known.list, minute) { covers(result.list, minute) }
  }

  if margin == 0 { return saved }
  passed = known.before(now).list
  spec first_kept = max(passed.size - max_cuts_kept, 0)
  prove every at in 0..first_kept { passed[at].end <= now - 60 } by {
    each_takes_a_minute(passed, at, passed.size - 1)
  }

  spans.join(passed.last_items(max_cuts_kept) + saved.list)
}

proof fn each_takes_a_minute(list: [Span], first: Int, last: Int) {
  require spans.are_apart(list) and 0 <= first <= last < list.size
  claim list[first].end + (last - first) <= list[last].end

  if first < last { each_takes_a_minute(list, first, last - 1) }
}
