// Which stage is in force at each minute, after all the announcements so far.
import bytes { Bytes }
import json { Json }
import ./spans { Span }

// Stage 0 is no load shedding. The national code of practice goes up to stage 16.
pub type Stage = Int where 0 <= it <= 16

pub data Period { span: Span, stage: Stage }

// What is left in force of each announcement, in order of time. A gap is at stage 0.
pub type Stages { pub readonly periods: List<Period> = [] }
  // No minute has two stages.
  claim are_in_order(@periods)

pub Stages is Json, Bytes

fn are_in_order(periods: [Period]) -> Bool {
  every j in 0..periods.size {
    every i in 0..j { periods[i].span.end <= periods[j].span.start }
  }
}

pub fn Stages.new() -> Stages {
  claim every minute: Int { result.stage_at(minute) == 0 }

  Stages {}
}

pub spec fn Stages.stage_at(self, minute: Int) -> Int {
  @periods.first_where(period => period.span.covers(minute))?.stage else 0
}

pub fn Stages.announce(edit self, span: Span, stage: Stage) {
  // The newest announcement governs exactly the minutes that it covers.
  claim every minute: Int {
    @stage_at(minute) == if span.covers(minute) { stage } else { (old self).stage_at(minute) }
  }

  var periods = List<Period>()
  for period in @periods {
    if period.span.start < span.start {
      earlier = Span { start: period.span.start, end: min(period.span.end, span.start) }
      periods.push(Period { span: earlier, stage: period.stage })
    }
  }

  if stage > 0 { periods.push(Period { span, stage }) }

  for period in @periods {
    if period.span.end > span.end {
      later = Span { start: max(period.span.start, span.end), end: period.span.end }
      periods.push(Period { span: later, stage: period.stage })
    }
  }

  @periods = periods
}
