// The stored data, and the changes that can be made to it. A change runs on a draft, which is
// discarded if the change fails.
import server/saved_state
import server/store
import ./calendar { Minute, minutes_per_day }
import ./names { Name }
import ./rejection { Rejection }
import ./rotation { Rotation }
import ./spans { Span, Spans }
import ./stages { ActiveStage, reaches, Stage, Stages }
import ./supply { Supply }

// These quotas bound the work of finding one meter's outages.
const history_kept = 7 * minutes_per_day
const max_notice = 90 * minutes_per_day
const max_periods = 2_000
const max_exemptions = 1_000  // for each area and each meter

data Area { rotation: Rotation, exemptions: Spans = Spans.new() }
data Meter { area: Name, exemptions: Spans = Spans.new() }

// Who an exemption is for.
pub type Subject = area(Name) | meter(Name)

pub type State {
  pub readonly stages: Stages = Stages.new(),
  areas: store.Table<Name, Area> = store.Table(),
  meters: store.Table<Name, Meter> = store.Table(),
}

pub State is store.Tables

pub State is saved_state.Stored {
  fn rules(before: State, after: State, edit tx: saved_state.Tx) {
    areas_stay = after.areas.all_changes(before.areas, (_, _, area) => area is not none)
    areas_exist =
      after.meters.all_new_values(before.meters, meter => meter.area, name => after.areas.has(name))
    tx.guard_rule("every meter is in an area that has a table", areas_stay and areas_exist)
  }
}

pub const database = saved_state.Database<State>.new()

// Returns none if there's no such meter.
pub fn State.supply(self, name: Name) -> Supply? {
  meter = try @meters.get(name)
  area = @areas.get(meter.area) else panic("State.rules keeps every meter's area")
  Supply {
    stages: @stages,
    rotation: area.rotation,
    area_exemptions: area.exemptions,
    meter_exemptions: meter.exemptions,
  }
}

// ## Areas and meters

pub fn State.load_table(edit self, name: Name, rotation: Rotation) {
  if not @areas.update(name, area => { area.rotation = rotation }) {
    @areas.insert(name, Area { rotation })
  }
}

// Adds the meter, or moves it if it's already known.
pub fn State.place_meter(edit self, name: Name, area: Name) {
  if not @areas.has(area) { fail Rejection.area }
  if not @meters.update(name, meter => { meter.area = area }) {
    @meters.insert(name, Meter { area })
  }
}

pub fn State.retire_meter(edit self, name: Name) {
  if not @meters.has(name) { fail Rejection.meter }
  @meters.remove(name)
}

// ## Exemptions

pub fn State.set_exempt(edit self, subject: Subject, span: Span, is_exempt: Bool, now: Minute) {
  match subject {
    :area(name) => {
      edit area = @areas.get_to_edit(name) else fail Rejection.area
      edit_exemptions(edit area.exemptions, span, is_exempt, now)
    }
    :meter(name) => {
      edit meter = @meters.get_to_edit(name) else fail Rejection.meter
      edit_exemptions(edit meter.exemptions, span, is_exempt, now)
    }
  }
}

fn edit_exemptions(edit exemptions: Spans, span: Span, is_exempt: Bool, now: Minute) {
  exemptions.set(span, is_exempt)
  if distant_past(now) is some(past) { exemptions.set(past, false) }
  if exemptions.list.size > max_exemptions { fail Rejection.full }
}

// ## Stages

pub fn State.announce(edit self, span: Span, stage: Stage, now: Minute) {
  // Forgetting the distant past disturbs no minute that could still be announced.
  claim if succeeds {
    every minute: Int {
      every level: ActiveStage {
        if minute >= now - history_kept {
          reaches(@stages.periods, minute, level)
            == if span.covers(minute) {
              stage >= level
            } else {
              reaches(old @stages.periods, minute, level)
            }
        }
      }
    }
  }

  if span.start < now - history_kept or span.end > now + max_notice { fail Rejection.range }
  if distant_past(now) is some(past) { @stages.announce(past, 0) }
  @stages.announce(span, stage)
  if @stages.periods.size > max_periods { fail Rejection.full }
}

// The minutes that can be forgotten. More recent ones say when an outage that's under way began.
fn distant_past(now: Minute) -> Span? {
  if now > history_kept { Span { start: 0, end: now - history_kept } } else { none }
}
