// The difference between two lists of outages.
import ./spans { Span, Spans }

pub data Revision { before: Span, after: Span }

// A list that's edited in the order of these fields has no overlap at any step.
pub data Changes { removed: List<Span>, changed: List<Revision>, added: List<Span> }

pub fn Changes.size(self) -> Int {
  // Nothing is sent if this is 0.
  claim (result == 0) == (@removed.is_empty() and @changed.is_empty() and @added.is_empty())

  @removed.size + @changed.size + @added.size
}

pub spec fn Changes.drops(self, span: Span) -> Bool {
  @removed.has(span) or any revision in @changed { revision.before == span }
}

pub spec fn Changes.brings(self, span: Span) -> Bool {
  @added.has(span) or any revision in @changed { revision.after == span }
}

// Whether no outage is dropped by two lines, or brought by two.
pub spec fn Changes.has_no_repeats(self) -> Bool {
  are_distinct(@removed)
    and are_distinct(@added)
    and (every revision in @changed {
      not @removed.has(revision.before) and not @added.has(revision.after)
    })
    and every j in 0..@changed.size {
      every i in 0..j {
        @changed[i].before != @changed[j].before and @changed[i].after != @changed[j].after
      }
    }
}

spec fn are_distinct(list: [Span]) -> Bool {
  every j in 0..list.size {
    every i in 0..j { list[i] != list[j] }
  }
}

// An outage counts as changed if it overlaps just one new outage, which overlaps no other old one.
// So one that's split, or joined to another, is removed, and what takes its place is added.
pub fn between(before: Spans, after: Spans) -> Changes {
  // Every difference is reported, and nothing else.
  claim every span: Span {
    result.drops(span) == (before.list.has(span) and not after.list.has(span))
  }

  claim every span: Span {
    result.brings(span) == (after.list.has(span) and not before.list.has(span))
  }

  // None is reported twice.
  claim result.has_no_repeats()

  // A changed outage never runs into one that the subscriber still has.
  claim every revision in result.changed {
    every other in before.list { other.overlaps(revision.after) == (other == revision.before) }
  }

  var removed = List<Span>(), changed = List<Revision>()
  for at, span in before.list {
    invariant every other: Span {
      removed.has(other) == (before.list[..at].has(other) and partner(other, before, after) is none)
    }

    invariant every revision: Revision {
      changed.has(revision)
        == (before.list[..at].has(revision.before)
          and partner(revision.before, before, after) == revision.after
          and revision.before != revision.after)
    }

    invariant are_distinct(removed)
    invariant every j in 0..changed.size {
      every i in 0..j { changed[i].before != changed[j].before }
    }

    match partner(span, before, after) {
      none => removed.push(span)
      some(revised) => if revised != span {
        changed.push(Revision { before: span, after: revised })
      }
    }
  }

  // Partners are mutual, so a new outage that has one was seen in the loop.
  prove every span in after.list {
    if partner(span, after, before) is some(earlier) {
      before.list.has(earlier)
        and partner(earlier, before, after) == span
        and (earlier == span or changed.has(Revision { before: earlier, after: span }))
    }
  }

  Changes {
    removed,
    changed,
    added: after.list.filter(span => partner(span, after, before) is none),
  }
}

// The one span of `others` that overlaps `span`, provided that it overlaps no more of `own`.
fn partner(span: Span, own: Spans, others: Spans) -> Span? {
  candidate = try only_overlap(span, others)
  if only_overlap(candidate, own) == span { candidate } else { none }
}

fn only_overlap(span: Span, others: Spans) -> Span? {
  claim every found: Span {
    (result == found)
      == (others.list.has(found)
        and every other in others.list { other.overlaps(span) == (other == found) })
  }

  [only] = others.overlapping(span) else return none
  only
}
