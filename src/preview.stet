// What a change of stages would do to an area.
import ./calendar { Minute }
import ./names { Name }
import ./rotation { Rotation }
import ./spans { covers, Span, Spans }
import ./stages { Stages }

// How many minutes would newly be cut, and how many would no longer be.
pub data Impact { area: Name, more: Int, fewer: Int }

// The minutes from `now` on when the area's table cuts the power, less its exemptions.
pub fn coming_cuts(rotation: Rotation, exemptions: Spans, stages: Stages, now: Minute) -> Spans {
  claim every minute: Minute {
    is_shed = any period in stages.periods {
      period.span.covers(minute) and rotation.is_off(minute, period.stage)
    }

    covers(result.list, minute)
      == (minute >= now and is_shed and not covers(exemptions.list, minute))
  }

  var cuts = rotation.cuts(stages).without(exemptions)
  if now > 0 { cuts.set(Span { start: 0, end: now }, false) }
  cuts
}

pub fn impact(area: Name, before: Spans, after: Spans) -> Impact {
  Impact { area, more: after.without(before).minutes(), fewer: before.without(after).minutes() }
}
