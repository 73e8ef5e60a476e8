// What one subscriber has been told, and what to tell it next.
import ./calendar { Minute, minutes_per_day }
import ./changes { Changes }
import ./spans { Span, Spans }

// How many minutes before an outage its reminder is sent.
pub type Lead = Int where 1 <= it <= 7 * minutes_per_day

pub type Feed {
  lead: Lead,
  // The subscriber's own list. It keeps outages that have ended until the next update is sent.
  pub readonly told: Spans,
  // The starts that have had a reminder. A cut whose end moves doesn't need another.
  reminded: Set<Minute> = Set(),
  updated_at: Minute,
}

pub data News { changes: Changes, reminders: List<Span> }

// Whether the subscriber has just the coming outages, and has had each reminder that's due.
pub spec fn Feed.is_up_to_date(self, outages: Spans, now: Minute) -> Bool {
  has_list = every span: Span {
    span.end <= now or @told.list.has(span) == outages.list.has(span)
  }

  has_list and every span in outages.list {
    if span.start - @lead <= now < span.start { @reminded.has(span.start) }
  }
}

pub fn Feed.new(lead: Lead, outages: Spans, now: Minute) -> Feed {
  claim result.lead == lead and result.reminded.is_empty()
  claim every span: Span {
    result.told.list.has(span) == (outages.list.has(span) and span.end > now)
  }

  // While the outages stay the same, `is_due` misses nothing, whatever the clock does.
  claim every time: Minute { result.is_due(time) or result.is_up_to_date(outages, time) }

  Feed { lead, told: outages.not_over(now), updated_at: now }
}

// Returns what the subscriber has to be told next, which may be nothing. An outage that simply ends
// isn't a change. Reminders come from here too, so that they can't be based on an older list. They
// wait for a call that has no changes, since a cut may be cancelled while those are being sent.
pub fn Feed.update(edit self, outages: Spans, now: Minute) -> News {
  claim every span: Span {
    was_told = (old @told).list.has(span) and span.end > now
    is_coming = outages.list.has(span) and span.end > now
    result.changes.drops(span) == (was_told and not is_coming)
      and result.changes.brings(span) == (is_coming and not was_told)
      and (@told.list.has(span) and span.end > now) == is_coming
  }

  claim result.changes.has_no_repeats()

  // Nothing counts as told unless an update is sent.
  claim if result.changes.size() == 0 { @told == old @told }

  // If one is, the subscriber drops the outages that have ended, so they no longer count as told.
  claim if result.changes.size() > 0 {
    every span in @told.list { span.end > now }
  }

  // Nobody is reminded of a cut that has been cancelled, or that they haven't been told of.
  claim every span in result.reminders { outages.list.has(span) and @told.list.has(span) }

  // Each cut gets one reminder once the lead time is reached and the subscriber's list is right,
  // unless it has had one or has begun.
  claim @lead == old @lead and spans.are_apart(result.reminders)
  claim every span in outages.list {
    is_owed = span.start - @lead <= now < span.start and not (old @reminded).has(span.start)
    result.reminders.has(span) == (is_owed and result.changes.size() == 0)
  }

  // A reminder is remembered for exactly as long as a cut still starts then, and the clock hasn't
  // been set back to before it was due.
  claim every start: Minute {
    @reminded.has(start) == any span in outages.list {
      span.start == start
        and start - @lead <= now
        and ((old @reminded).has(start) or result.reminders.has(span))
    }
  }

  // Whatever the clock does next, a cut that's further off than the lead time doesn't count as
  // having had its reminder, or else another update is due.
  claim every time: Minute {
    @is_due(time) or every start: Minute { start <= time + @lead or not @reminded.has(start) }
  }

  // While the outages stay the same, `is_due` misses nothing, whatever the clock does.
  claim every time: Minute { @is_due(time) or @is_up_to_date(outages, time) }

  // So the subscriber's task can't spin.
  claim result.changes.size() > 0 or not @is_due(now)

  coming = outages.not_over(now)
  differences = changes.between(@told.not_over(now), coming)
  if differences.size() > 0 { @told = coming }

  reminders: List<Span> = if differences.size() > 0 { [] } else { @reminders_due(outages, now) }
  known = outages.list.filter(outage => @reminded.has(outage.start) and outage.start <= now + @lead)
  @reminded = Set.of((known + reminders).map(outage => outage.start))
  @updated_at = now
  News { changes: differences, reminders }
}

fn Feed.reminders_due(self, outages: Spans, now: Minute) -> List<Span> {
  claim spans.are_apart(result)
  claim every span: Span {
    result.has(span) == (outages.list.has(span) and @needs_reminder(span, now))
  }

  outages.list.filter(outage => @needs_reminder(outage, now))
}

fn Feed.needs_reminder(self, outage: Span, now: Minute) -> Bool {
  now < outage.start <= now + @lead and not @reminded.has(outage.start)
}

// Whether there may be something to send, even though the outages are the same. If the clock was
// set back, some that were left out as over may be coming after all, or need another reminder.
pub fn Feed.is_due(self, now: Minute) -> Bool {
  // It's true whenever a reminder is due.
  claim every span in @told.list {
    if span.start - @lead <= now < span.start and not @reminded.has(span.start) { result }
  }

  now < @updated_at or @told.list.any(outage => @needs_reminder(outage, now))
}
