// The minutes when an area or a meter keeps its power.
part of state

// For each area and each meter. This quota bounds the work of finding one meter's outages.
const max_exemptions = 1_000

// Who an exemption is for.
pub type Subject = area(Name) | meter(Name)

// Returns none if there's no such area or meter.
pub spec fn State.exemptions_of(self, subject: Subject) -> Spans? {
  match subject {
    :area(name) => @areas.row(name)?.exemptions
    :meter(name) => @meters.row(name)?.exemptions
  }
}

pub spec fn State.is_exempt(self, subject: Subject, minute: Int) -> Bool {
  @exemptions_of(subject) is some(exemptions) and covers(exemptions.list, minute)
}

pub fn State.set_exempt(edit self, subject: Subject, span: Span, is_exempt: Bool, now: Minute) {
  // Just the named minutes change, unless that would leave too many exemptions. Then those over a
  // week old are forgotten.
  claim if succeeds and (old self).exemptions_of(subject) is some(held) {
    every minute: Minute {
      is_asked = if span.covers(minute) { is_exempt } else { covers(held.list, minute) }
      is_kept = count_after(held, span, is_exempt) <= 1_000 or is_recent(minute, now)
      @is_exempt(subject, minute) == (is_asked and is_kept)
    }
  }

  // Nobody else's exemptions change, and nor does anything but exemptions.
  claim every other: Subject {
    other == subject or @exemptions_of(other) == (old self).exemptions_of(other)
  }

  claim @stages == old @stages
  claim every name: Name {
    @table_of(name) == (old self).table_of(name) and @area_of(name) == (old self).area_of(name)
  }

  // It's refused only if there's no such area or meter, or that has its quota of exemptions.
  claim match (old self).exemptions_of(subject) {
    none => fails
    some(exemptions) => succeeds or exemptions.list.size >= 1_000
  }

  match subject {
    :area(name) => {
      is_known =
        @areas.update(name, area => edit_exemptions(edit area.exemptions, span, is_exempt, now))
      if not is_known { fail Rejection.area }
    }
    :meter(name) => {
      is_known =
        @meters.update(name, meter => edit_exemptions(edit meter.exemptions, span, is_exempt, now))
      if not is_known { fail Rejection.meter }
    }
  }
}

// How many exemptions the change would leave, if none were forgotten.
spec fn count_after(exemptions: Spans, span: Span, is_exempt: Bool) -> Int {
  var changed = copy exemptions
  changed.set(span, is_exempt)
  changed.list.size
}

fn edit_exemptions(edit exemptions: Spans, span: Span, is_exempt: Bool, now: Minute) {
  claim succeeds == (exemptions.list.size <= 1_000)
  claim exemptions.list.size <= (old exemptions).list.size + 1

  exemptions.set(span, is_exempt)
  if exemptions.list.size <= max_exemptions { return }

  // The clock may be wrong, so it decides what to forget only when there's no other way to make
  // room.
  if distant_past(now) is some(past) { exemptions.set(past, false) }
  if exemptions.list.size > max_exemptions { fail Rejection.full }
}
