// The stored data, and the changes that can be made to it. A change runs on a draft, which is
// discarded if the change fails.
import server/saved_state
import server/store
import ./calendar { Minute, minutes_per_day }
import ./names { Name }
import ./rejection { Rejection }
import ./rotation { Rotation }
import ./spans { covers, Span, Spans }
import ./stages { ActiveStage, reaches, Stage, Stages }
import ./supply { Supply }

// These quotas bound the work of finding one meter's outages.
const history_kept = 7 * minutes_per_day
const max_notice = 90 * minutes_per_day
const max_periods = 2_000
const max_exemptions = 1_000  // for each area and each meter

data Area { rotation: Rotation, exemptions: Spans = Spans.new() }
data Meter { area: Name, exemptions: Spans = Spans.new() }

// Who an exemption is for.
pub type Subject = area(Name) | meter(Name)

pub type State {
  pub readonly stages: Stages = Stages.new(),
  areas: store.Table<Name, Area> = store.Table(),
  meters: store.Table<Name, Meter> = store.Table(),
}

pub State is store.Tables

pub State is saved_state.Stored {
  fn rules(before: State, after: State, edit tx: saved_state.Tx) {
    areas_stay = after.areas.all_changes(before.areas, (_, _, area) => area is not none)
    areas_exist =
      after.meters.all_new_values(before.meters, meter => meter.area, name => after.areas.has(name))
    tx.guard_rule("every meter is in an area that has a table", areas_stay and areas_exist)
  }
}

pub const database = saved_state.Database<State>.new()

// ## What the data means

pub spec fn State.table_of(self, area: Name) -> Rotation? { @areas.row(area)?.rotation }

pub spec fn State.area_of(self, meter: Name) -> Name? { @meters.row(meter)?.area }

// Returns none if there's no such area or meter.
pub spec fn State.exemptions_of(self, subject: Subject) -> Spans? {
  match subject {
    :area(name) => @areas.row(name)?.exemptions
    :meter(name) => @meters.row(name)?.exemptions
  }
}

pub spec fn State.is_exempt(self, subject: Subject, minute: Int) -> Bool {
  @exemptions_of(subject) is some(exemptions) and covers(exemptions.list, minute)
}

// Whether the meter is without power at that minute.
pub spec fn State.is_cut(self, meter: Name, minute: Minute) -> Bool {
  area = @area_of(meter) else return false
  table = @table_of(area) else return false
  is_shed = any period in @stages.periods {
    period.span.covers(minute) and table.is_off(minute, period.stage)
  }

  is_shed and not @is_exempt(:area(area), minute) and not @is_exempt(:meter(meter), minute)
}

// Returns none if there's no such meter.
pub fn State.supply(self, name: Name) -> Supply? {
  claim (result is none) == (@area_of(name) is none)

  // The outages come from this meter's own area, table and exemptions.
  claim if result is some(found) {
    every minute: Minute {
      covers(found.outages().list, minute) == @is_cut(name, minute)
    }
  }

  meter = try @meters.get(name)
  area = @areas.get(meter.area) else panic("State.rules keeps every meter's area")
  Supply {
    stages: @stages,
    rotation: area.rotation,
    area_exemptions: area.exemptions,
    meter_exemptions: meter.exemptions,
  }
}

// ## Areas and meters

pub fn State.load_table(edit self, name: Name, rotation: Rotation) {
  // Only this area's table changes. It keeps its exemptions, and a new area has none.
  claim identical(self, State { ..old self, areas: @areas })
  claim @areas.differs_only_at(old @areas, name) and @table_of(name) == rotation
  claim every minute: Int {
    @is_exempt(:area(name), minute) == (old self).is_exempt(:area(name), minute)
  }

  if not @areas.update(name, area => { area.rotation = rotation }) {
    @areas.insert(name, Area { rotation })
  }
}

// Adds the meter, or moves it if it's already known.
pub fn State.place_meter(edit self, name: Name, area: Name) {
  claim succeeds == ((old self).table_of(area) is not none)

  // Only this meter's area changes. It keeps its exemptions, and a new meter has none.
  claim identical(self, State { ..old self, meters: @meters })
  claim if succeeds {
    @meters.differs_only_at(old @meters, name) and @area_of(name) == area
  }

  claim every minute: Int {
    @is_exempt(:meter(name), minute) == (old self).is_exempt(:meter(name), minute)
  }

  if not @areas.has(area) { fail Rejection.area }
  if not @meters.update(name, meter => { meter.area = area }) {
    @meters.insert(name, Meter { area })
  }
}

pub fn State.retire_meter(edit self, name: Name) {
  claim succeeds == ((old self).area_of(name) is not none)

  // Only this meter goes, and its exemptions go with it.
  claim identical(self, State { ..old self, meters: @meters })
  claim if succeeds {
    @meters.differs_only_at(old @meters, name) and @exemptions_of(:meter(name)) is none
  }

  if not @meters.has(name) { fail Rejection.meter }
  @meters.remove(name)
}

// ## Exemptions

pub fn State.set_exempt(edit self, subject: Subject, span: Span, is_exempt: Bool, now: Minute) {
  match subject {
    :area(name) => {
      edit area = @areas.get_to_edit(name) else fail Rejection.area
      edit_exemptions(edit area.exemptions, span, is_exempt, now)
    }
    :meter(name) => {
      edit meter = @meters.get_to_edit(name) else fail Rejection.meter
      edit_exemptions(edit meter.exemptions, span, is_exempt, now)
    }
  }
}

fn edit_exemptions(edit exemptions: Spans, span: Span, is_exempt: Bool, now: Minute) {
  exemptions.set(span, is_exempt)
  if distant_past(now) is some(past) { exemptions.set(past, false) }
  if exemptions.list.size > max_exemptions { fail Rejection.full }
}

// ## Stages

pub fn State.announce(edit self, span: Span, stage: Stage, now: Minute) {
  // Forgetting the distant past disturbs no minute that could still be announced.
  claim if succeeds {
    every minute: Int {
      every level: ActiveStage {
        if minute >= now - history_kept {
          reaches(@stages.periods, minute, level)
            == if span.covers(minute) {
              stage >= level
            } else {
              reaches(old @stages.periods, minute, level)
            }
        }
      }
    }
  }

  if span.start < now - history_kept or span.end > now + max_notice { fail Rejection.range }
  if distant_past(now) is some(past) { @stages.announce(past, 0) }
  @stages.announce(span, stage)
  if @stages.periods.size > max_periods { fail Rejection.full }
}

// The minutes that can be forgotten. More recent ones say when an outage that's under way began.
fn distant_past(now: Minute) -> Span? {
  if now > history_kept { Span { start: 0, end: now - history_kept } } else { none }
}
