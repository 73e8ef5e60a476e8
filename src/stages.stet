// Which stage is in force at each minute, after all the announcements so far.
import bytes { Bytes }
import json { Json }
import ./calendar { Minute }
import ./spans { Span }

// Stage 0 is no load shedding. The national code of practice goes up to stage 16.
const max_stage = 16

pub type Stage = Int where 0 <= it <= max_stage
pub type ActiveStage = Int where 1 <= it <= max_stage

pub data Period { span: Span, stage: Stage }

// What is left in force of each announcement, in order of time. A gap is at stage 0.
pub type Stages { pub readonly periods: List<Period> = [] }
  // No minute has two stages.
  claim are_in_order(@periods)

pub Stages is Json, Bytes

// The store runs this on what it saves and reads, so it compares only neighbors.
fn are_in_order(periods: [Period]) -> Bool {
  claim result == every j in 0..periods.size {
    every i in 0..j { periods[i].span.end <= periods[j].span.start }
  }

  for next in 1..periods.size {
    if periods[next - 1].span.end > periods[next].span.start { return false }
  }

  true
}

// Whether the stage in force at that minute is `stage` or higher.
pub spec fn reaches(periods: [Period], minute: Int, stage: Int) -> Bool {
  any period in periods { period.span.covers(minute) and period.stage >= stage }
}

pub fn Stages.new() -> Stages { Stages {} }

pub fn Stages.announce(edit self, span: Span, stage: Stage) {
  // The newest announcement governs exactly the minutes that it covers.
  claim every minute: Int {
    every level: ActiveStage {
      reaches(@periods, minute, level)
        == if span.covers(minute) { stage >= level } else { reaches(old @periods, minute, level) }
    }
  }

  // It adds a period and splits one at most, and can't split one at the beginning of time.
  claim @periods.size
    <= (old @periods).size + (if stage > 0 { 1 } else { 0 }) + (if span.start > 0 { 1 } else { 0 })

  // A withdrawal may call this 20,000 times, so it rebuilds just the periods that it overlaps.
  first = @periods.partition_point(it => it.span.end <= span.start)
  end = @periods.partition_point(it => it.span.start < span.end)
  proof at_most_one_is_split(@periods[first..end], span)
  var parts = parts_before(@periods[first..end], span.start)
  if stage > 0 { parts.push(Period { span, stage }) }
  parts.append(parts_from(@periods[first..end], span.end))
  @periods.replace_range(first, end, parts)
}

proof fn at_most_one_is_split(periods: [Period], span: Span) {
  require every j in 0..periods.size {
    every i in 0..j { periods[i].span.end <= periods[j].span.start }
  }

  claim periods.count(it => it.span.start < span.start)
      + periods.count(it => it.span.end > span.end)
    <= periods.size + 1

  if periods.size > 0 { at_most_one_is_split(periods[..periods.size - 1], span) }
}

fn parts_before(periods: [Period], limit: Minute) -> List<Period> {
  proved require are_in_order(periods)
  claim are_in_order(result) and result.all(part => part.span.end <= limit)
  claim result.size == periods.count(it => it.span.start < limit)
  claim every minute: Int {
    every level: Int {
      reaches(result, minute, level) == (minute < limit and reaches(periods, minute, level))
    }
  }

  periods.filter(it => it.span.start < limit).map(it => {
    Period { span: Span { start: it.span.start, end: min(it.span.end, limit) }, stage: it.stage }
  })
}

fn parts_from(periods: [Period], limit: Minute) -> List<Period> {
  proved require are_in_order(periods)
  claim are_in_order(result) and result.all(part => part.span.start >= limit)
  claim result.size == periods.count(it => it.span.end > limit)
  claim every minute: Int {
    every level: Int {
      reaches(result, minute, level) == (minute >= limit and reaches(periods, minute, level))
    }
  }

  periods.filter(it => it.span.end > limit).map(it => {
    Period { span: Span { start: max(it.span.start, limit), end: it.span.end }, stage: it.stage }
  })
}
