// An area's rotation table, which says when it loses power on each day of the month.
import bytes { Bytes }
import json { Json }
import time
import ./calendar { Minute, minutes_per_day }
import ./rejection { Rejection }
import ./spans { Span, Spans, covers }
import ./stages { ActiveStage, Period, reaches, Stages }

const max_slots_per_day = 48

pub type SlotStart = Int where 0 <= it < minutes_per_day  // in minutes since midnight
pub type SlotLength = Int where 1 <= it <= minutes_per_day

// A turn without power, at `stage` and every higher one. It may run on into the next day.
pub data Slot { start: SlotStart, length: SlotLength, stage: ActiveStage }

// The slots that start on each day of the month, from the 1st to the 31st.
pub type Rotation { days: List<List<Slot>> } where days.size == 31

pub Rotation is Json, Bytes

pub fn Rotation.new() -> Rotation {
  claim result.days.all(slots => slots.is_empty())

  Rotation { days: List.filled(31, List<Slot>()) }
}

pub fn Rotation.add(edit self, day: time.Day, slot: Slot) {
  // The slot goes on its own day of the month, unless that has its quota.
  claim succeeds == ((old @days)[day - 1].size < 48)
  claim if succeeds {
    @days == (old @days).with_item_at(day - 1, (old @days)[day - 1] + [slot])
  }

  if @days[day - 1].size >= max_slots_per_day { fail Rejection.full }
  @days[day - 1].push(slot)
}

fn Rotation.slots_on(self, day: time.DayNumber) -> [Slot] {
  // `is_off` relies on this too, so it has a claim of its own.
  claim result == @days[time.date_of_epoch_day(day).day - 1]

  @days[time.Date.from_day_number(day).day - 1]
}

// Whether the table has the power off at that minute and stage, by a slot that started that day or
// the day before.
pub spec fn Rotation.is_off(self, minute: Minute, stage: Int) -> Bool {
  today = minute / minutes_per_day
  clock = minute % minutes_per_day
  is_in_slot(@slots_on(today), clock, stage)
    or is_in_slot(@slots_on(today - 1), clock + minutes_per_day, stage)
}

spec fn is_in_slot(slots: [Slot], clock: Int, stage: Int) -> Bool {
  any slot in slots {
    slot.stage <= stage and slot.start <= clock < slot.start + slot.length
  }
}

// When the area is without power. A slot counts only while the stage is high enough for it, so a
// change of stage can begin or end a cut in the middle of a slot.
pub fn Rotation.cuts(self, stages: Stages) -> Spans {
  claim every minute: Minute {
    covers(result.list, minute) == any period in stages.periods {
      period.span.covers(minute) and @is_off(minute, period.stage)
    }
  }

  var pieces = List<Span>()
  for period in stages.periods { pieces.append(@cuts_during(period)) }

  spans.join(pieces)
}

fn Rotation.cuts_during(self, period: Period) -> List<Span> {
  claim every minute: Minute {
    covers(result, minute) == (period.span.covers(minute) and @is_off(minute, period.stage))
  }

  first_day = period.span.start / minutes_per_day - 1
  last_day = (period.span.end - 1) / minutes_per_day
  var pieces = List<Span>()
  for day in first_day..last_day + 1 {
    invariant every minute: Minute {
      today = minute / minutes_per_day
      clock = minute % minutes_per_day
      by_today = today < day and is_in_slot(@slots_on(today), clock, period.stage)
      by_yesterday =
        today <= day and is_in_slot(@slots_on(today - 1), clock + minutes_per_day, period.stage)
      covers(pieces, minute) == (period.span.covers(minute) and (by_today or by_yesterday))
    }

    pieces.append(cuts_from(@slots_on(day), day * minutes_per_day, period))
  }

  pieces
}

// The parts of one day's slots that are in force during a period.
fn cuts_from(slots: [Slot], midnight: Int, period: Period) -> List<Span> {
  claim every minute: Int {
    covers(result, minute)
      == (period.span.covers(minute) and is_in_slot(slots, minute - midnight, period.stage))
  }

  var pieces = List<Span>()
  for slot in slots {
    start = max(midnight + slot.start, period.span.start)
    end = min(midnight + slot.start + slot.length, period.span.end)
    if slot.stage <= period.stage and start < end { pieces.push(Span { start, end }) }
  }

  pieces
}
