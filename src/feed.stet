// What one subscriber has been told, and what to tell it next.
import ./calendar { Minute }
import ./changes { Changes }
import ./spans { Span, Spans }

pub type Feed {
  // The subscriber's own list. It keeps outages that have ended until the next update is sent.
  pub readonly told: Spans,
  updated_at: Minute,
}

pub fn Feed.new(outages: Spans, now: Minute) -> Feed {
  Feed { told: outages.not_over(now), updated_at: now }
}

// Returns what the subscriber has to be told, which may be nothing. An outage that simply ends
// isn't a change.
pub fn Feed.update(edit self, outages: Spans, now: Minute) -> Changes {
  claim every span: Span {
    was_told = (old @told).list.has(span) and span.end > now
    is_coming = outages.list.has(span) and span.end > now
    result.withdraws(span) == (was_told and not is_coming)
      and result.brings(span) == (is_coming and not was_told)
      and (@told.list.has(span) and span.end > now) == is_coming
  }

  coming = outages.not_over(now)
  news = changes.between(@told.not_over(now), coming)
  if news.size() > 0 { @told = coming }
  @updated_at = now
  news
}

// Whether there may be something to send, even though the outages are the same. If the clock was
// set back, some that were left out as over may be coming after all.
pub fn Feed.is_due(self, now: Minute) -> Bool { now < @updated_at }
