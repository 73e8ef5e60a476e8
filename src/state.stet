// The stored data, and the changes that can be made to it. A change runs on a draft, which is
// discarded if the change fails. This file says what's stored and what it means for a meter, and
// each part makes one kind of change.
part state/meters, state/exemptions, state/announcements, state/statements

import server/saved_state
import server/store
import ./calendar { Minute, minutes_per_day }
import ./history { Entry, History, last_hundred, last_stage, reaches_with }
import ./names { Name }
import ./preview { Impact }
import ./rejection { Rejection }
import ./retention { distant_past, is_recent, past_kept }
import ./rotation { Rotation }
import ./spans { covers, Span, Spans }
import ./stages { ActiveStage, Period, reaches, Stage, Stages }
import ./supply { Supply }

data Area { rotation: Rotation, exemptions: Spans = Spans.new() }

// Meters are numbered from 1 as they're added, so that one isn't taken for a retired one of the
// same name. Those that were saved without a number have 0.
data Meter { area: Name, exemptions: Spans = Spans.new(), serial: Int = 0 }

pub type State {
  pub readonly stages: Stages = Stages.new(),
  areas: store.Table<Name, Area> = store.Table(),
  meters: store.Table<Name, Meter> = store.Table(),
  // This has one row. A change to a field that isn't a table would wake every feed.
  counters: store.Table<Text, Int> = store.Table(),
  // This has one row while any statement is remembered. As a field, every change would copy it.
  histories: store.Table<Text, History> = store.Table(),
}

pub State is store.Tables

pub State is saved_state.Stored {
  fn rules(before: State, after: State, edit tx: saved_state.Tx) {
    areas_stay = after.areas.all_changes(before.areas, (_, _, area) => area is not none)
    areas_exist =
      after.meters.all_new_values(before.meters, meter => meter.area, name => after.areas.has(name))
    kept_areas =
      tx.keeps_rule("every meter is in an area that has a table", areas_stay and areas_exist)
    proved require kept_areas

    if not tx.skips_proof {
      proved require if before.follows_history() { after.follows_history() }
    }
  }
}

pub const database = saved_state.Database<State>.new()

// ## What the data means

// Whether the two have the same areas and meters, with the same rotations and exemptions.
pub spec fn State.has_tables_of(self, other: State) -> Bool {
  identical(self, State { ..other, stages: @stages, histories: @histories })
}

// Whether the meter is without power at that minute.
pub spec fn State.is_cut(self, meter: Name, minute: Minute) -> Bool {
  area = @area_of(meter) else return false
  table = @table_of(area) else return false
  is_shed = any period in @stages.periods {
    period.span.covers(minute) and table.is_off(minute, period.stage)
  }

  is_shed and not @is_exempt(:area(area), minute) and not @is_exempt(:meter(meter), minute)
}

// A change of stages affects a minute's cuts only through that minute's stage.
pub proof fn same_stage_same_cuts(before: State, after: State) {
  claim every meter: Name {
    every minute: Minute {
      has_same_stage = every level: ActiveStage {
        reaches(after.stages.periods, minute, level)
          == reaches(before.stages.periods, minute, level)
      }

      if after.has_tables_of(before) and has_same_stage {
        after.is_cut(meter, minute) == before.is_cut(meter, minute)
      }
    }
  }
}

// Returns none if there's no such meter.
pub fn State.supply(self, name: Name) -> Supply? {
  claim (result is none) == (@area_of(name) is none)
  claim result?.serial == @serial_of(name)

  // The outages come from this meter's own area, table and exemptions.
  claim if result is some(found) {
    every minute: Minute {
      covers(found.outages().list, minute) == @is_cut(name, minute)
    }
  }

  meter = try @meters.get(name)
  area = @areas.get(meter.area) else panic("State.rules keeps every meter's area")
  Supply {
    serial: meter.serial,
    stages: @stages,
    rotation: area.rotation,
    area_exemptions: area.exemptions,
    meter_exemptions: meter.exemptions,
  }
}

// What those stages would do in place of these, for each area that they'd affect, in order of name.
pub fn State.impacts_of(self, stages: Stages, now: Minute) -> List<Impact> {
  var impacts = List<Impact>()
  for row in @areas.all() {
    area = row.value()
    before = preview.coming_cuts(area.rotation, area.exemptions, @stages, now)
    after = preview.coming_cuts(area.rotation, area.exemptions, stages, now)
    if before != after { impacts.push(preview.impact(row.key(), before, after)) }
  }

  impacts
}
