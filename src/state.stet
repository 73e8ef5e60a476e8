// The stored data, and the changes that can be made to it. A change runs on a draft, which is
// discarded if the change fails.
import server/saved_state
import server/store
import ./calendar { Minute, minutes_per_day }
import ./history { Entry, History, last_hundred, last_stage, reaches_with }
import ./names { Name }
import ./preview { Impact }
import ./rejection { Rejection }
import ./retention { distant_past, is_recent, past_kept }
import ./rotation { Rotation }
import ./spans { covers, Span, Spans }
import ./stages { ActiveStage, Period, reaches, Stage, Stages }
import ./supply { Supply }

// These quotas bound the work of finding one meter's outages.
const max_notice = 90 * minutes_per_day
const max_periods = 2_000
const max_exemptions = 1_000  // for each area and each meter

data Area { rotation: Rotation, exemptions: Spans = Spans.new() }

// Meters are numbered from 1 as they're added, so that one isn't taken for a retired one of the
// same name. Those that were saved without a number have 0.
data Meter { area: Name, exemptions: Spans = Spans.new(), serial: Int = 0 }

// Who an exemption is for.
pub type Subject = area(Name) | meter(Name)

pub type State {
  pub readonly stages: Stages = Stages.new(),
  areas: store.Table<Name, Area> = store.Table(),
  meters: store.Table<Name, Meter> = store.Table(),
  // This has one row. A change to a field that isn't a table would wake every feed.
  counters: store.Table<Text, Int> = store.Table(),
  // This has one row while any statement is remembered. As a field, every change would copy it.
  histories: store.Table<Text, History> = store.Table(),
}

pub State is store.Tables

pub State is saved_state.Stored {
  fn rules(before: State, after: State, edit tx: saved_state.Tx) {
    areas_stay = after.areas.all_changes(before.areas, (_, _, area) => area is not none)
    areas_exist =
      after.meters.all_new_values(before.meters, meter => meter.area, name => after.areas.has(name))
    kept_areas =
      tx.keeps_rule("every meter is in an area that has a table", areas_stay and areas_exist)
    proved require kept_areas

    if not tx.skips_proof {
      proved require if before.follows_history() { after.follows_history() }
    }
  }
}

const serial_counter = "meters"
const history_key = "stages"

pub const database = saved_state.Database<State>.new()

// ## What the data means

spec fn is_timely(span: Span, now: Minute) -> Bool {
  is_recent(span.start, now) and span.end <= now + 90 * 24 * 60
}

pub spec fn State.table_of(self, area: Name) -> Rotation? { @areas.row(area)?.rotation }

pub spec fn State.area_of(self, meter: Name) -> Name? { @meters.row(meter)?.area }

pub spec fn State.serial_of(self, meter: Name) -> Int? { @meters.row(meter)?.serial }

pub spec fn State.last_serial(self) -> Int { @counters.row(serial_counter) else 0 }

// Returns none if there's no such area or meter.
pub spec fn State.exemptions_of(self, subject: Subject) -> Spans? {
  match subject {
    :area(name) => @areas.row(name)?.exemptions
    :meter(name) => @meters.row(name)?.exemptions
  }
}

pub spec fn State.is_exempt(self, subject: Subject, minute: Int) -> Bool {
  @exemptions_of(subject) is some(exemptions) and covers(exemptions.list, minute)
}

// Whether the two have the same areas and meters, with the same rotations and exemptions.
pub spec fn State.has_tables_of(self, other: State) -> Bool {
  identical(self, State { ..other, stages: @stages, histories: @histories })
}

// Whether each minute has the stage of the newest announcement that covers it and still stands.
pub spec fn State.follows_history(self) -> Bool { @history().leads_to(@stages) }

// That's so of a new store, and of one from before there were statements. State.rules keeps it so.
pub proof fn follows_history_at_first(state: State) {
  require state.histories.row(history_key) is none
  claim state.follows_history()
}

// Whether the meter is without power at that minute.
pub spec fn State.is_cut(self, meter: Name, minute: Minute) -> Bool {
  area = @area_of(meter) else return false
  table = @table_of(area) else return false
  is_shed = any period in @stages.periods {
    period.span.covers(minute) and table.is_off(minute, period.stage)
  }

  is_shed and not @is_exempt(:area(area), minute) and not @is_exempt(:meter(meter), minute)
}

// A change of stages affects a minute's cuts only through that minute's stage.
pub proof fn same_stage_same_cuts(before: State, after: State) {
  claim every meter: Name {
    every minute: Minute {
      has_same_stage = every level: ActiveStage {
        reaches(after.stages.periods, minute, level)
          == reaches(before.stages.periods, minute, level)
      }

      if after.has_tables_of(before) and has_same_stage {
        after.is_cut(meter, minute) == before.is_cut(meter, minute)
      }
    }
  }
}

// Returns none if there's no such meter.
pub fn State.supply(self, name: Name) -> Supply? {
  claim (result is none) == (@area_of(name) is none)
  claim result?.serial == @serial_of(name)

  // The outages come from this meter's own area, table and exemptions.
  claim if result is some(found) {
    every minute: Minute {
      covers(found.outages().list, minute) == @is_cut(name, minute)
    }
  }

  meter = try @meters.get(name)
  area = @areas.get(meter.area) else panic("State.rules keeps every meter's area")
  Supply {
    serial: meter.serial,
    stages: @stages,
    rotation: area.rotation,
    area_exemptions: area.exemptions,
    meter_exemptions: meter.exemptions,
  }
}

// What those stages would do in place of these, for each area that they'd affect, in order of name.
pub fn State.impacts_of(self, stages: Stages, now: Minute) -> List<Impact> {
  var impacts = List<Impact>()
  for row in @areas.all() {
    area = row.value()
    before = preview.coming_cuts(area.rotation, area.exemptions, @stages, now)
    after = preview.coming_cuts(area.rotation, area.exemptions, stages, now)
    if before != after { impacts.push(preview.impact(row.key(), before, after)) }
  }

  impacts
}

// ## Areas and meters

pub fn State.load_table(edit self, name: Name, rotation: Rotation) {
  // Only this area's table changes. It keeps its exemptions, and a new area has none.
  claim identical(self, State { ..old self, areas: @areas })
  claim @areas.differs_only_at(old @areas, name) and @table_of(name) == rotation
  claim every minute: Int {
    @is_exempt(:area(name), minute) == (old self).is_exempt(:area(name), minute)
  }

  if not @areas.update(name, area => { area.rotation = rotation }) {
    @areas.insert(name, Area { rotation })
  }
}

// Adds the meter, or moves it if it's already known.
pub fn State.place_meter(edit self, name: Name, area: Name) {
  claim succeeds == ((old self).table_of(area) is not none)

  // Only this meter's area changes. It keeps its exemptions, and a new meter has none.
  claim identical(self, State { ..old self, meters: @meters, counters: @counters })
  claim if succeeds {
    @meters.differs_only_at(old @meters, name) and @area_of(name) == area
  }

  claim every minute: Int {
    @is_exempt(:meter(name), minute) == (old self).is_exempt(:meter(name), minute)
  }

  if not @areas.has(area) { fail Rejection.area }
  if not @meters.update(name, meter => { meter.area = area }) {
    serial = (@counters.get(serial_counter) else 0) + 1
    @counters.put(serial_counter, serial)
    @meters.insert(name, Meter { area, serial })
  }
}

pub fn State.retire_meter(edit self, name: Name) {
  claim succeeds == ((old self).area_of(name) is not none)

  // Only this meter goes, and its exemptions go with it.
  claim identical(self, State { ..old self, meters: @meters })
  claim if succeeds {
    @meters.differs_only_at(old @meters, name) and @exemptions_of(:meter(name)) is none
  }

  if not @meters.has(name) { fail Rejection.meter }
  @meters.remove(name)
}

// ## Exemptions

pub fn State.set_exempt(edit self, subject: Subject, span: Span, is_exempt: Bool, now: Minute) {
  // Just the named minutes change, unless that would leave too many exemptions. Then those over a
  // week old are forgotten.
  claim if succeeds and (old self).exemptions_of(subject) is some(held) {
    every minute: Minute {
      is_asked = if span.covers(minute) { is_exempt } else { covers(held.list, minute) }
      is_kept = count_after(held, span, is_exempt) <= 1_000 or is_recent(minute, now)
      @is_exempt(subject, minute) == (is_asked and is_kept)
    }
  }

  // Nobody else's exemptions change, and nor does anything but exemptions.
  claim every other: Subject {
    other == subject or @exemptions_of(other) == (old self).exemptions_of(other)
  }

  claim @stages == old @stages
  claim every name: Name {
    @table_of(name) == (old self).table_of(name) and @area_of(name) == (old self).area_of(name)
  }

  // It's refused only if there's no such area or meter, or that has its quota of exemptions.
  claim match (old self).exemptions_of(subject) {
    none => fails
    some(exemptions) => succeeds or exemptions.list.size >= 1_000
  }

  match subject {
    :area(name) => {
      is_known =
        @areas.update(name, area => edit_exemptions(edit area.exemptions, span, is_exempt, now))
      if not is_known { fail Rejection.area }
    }
    :meter(name) => {
      is_known =
        @meters.update(name, meter => edit_exemptions(edit meter.exemptions, span, is_exempt, now))
      if not is_known { fail Rejection.meter }
    }
  }
}

// How many exemptions the change would leave, if none were forgotten.
spec fn count_after(exemptions: Spans, span: Span, is_exempt: Bool) -> Int {
  var changed = copy exemptions
  changed.set(span, is_exempt)
  changed.list.size
}

fn edit_exemptions(edit exemptions: Spans, span: Span, is_exempt: Bool, now: Minute) {
  claim succeeds == (exemptions.list.size <= 1_000)
  claim exemptions.list.size <= (old exemptions).list.size + 1

  exemptions.set(span, is_exempt)
  if exemptions.list.size <= max_exemptions { return }

  // The clock may be wrong, so it decides what to forget only when there's no other way to make
  // room.
  if distant_past(now) is some(past) { exemptions.set(past, false) }
  if exemptions.list.size > max_exemptions { fail Rejection.full }
}

// ## Stages

pub fn State.history(self) -> History { @histories.get(history_key) else History.new(@stages) }

pub fn State.announce(edit self, span: Span, stage: Stage, now: Minute) {
  // Just the named minutes change, apart from those over a week old, which are forgotten.
  claim if succeeds {
    every minute: Int {
      every level: ActiveStage {
        reached = reaches(old @stages.periods, minute, level)
        reaches(@stages.periods, minute, level)
          == (is_recent(minute, now) and if span.covers(minute) { stage >= level } else { reached })
      }
    }
  }

  claim @has_tables_of(old self)

  // It's refused only if it's out of range, or would leave too many periods. It can't while there's
  // room for two more, which is what splitting one in the middle takes.
  claim succeeds == (is_timely(span, now) and @stages.periods.size <= 2_000)
  claim if is_timely(span, now) and (old @stages).periods.size + 2 <= 2_000 { succeeds }

  claim if succeeds {
    @remembers((old self).history(), Entry {
      kind: :plain,
      time: now,
      periods: [Period { span, stage }],
    })
  }

  claim if succeeds and (old self).follows_history() { @follows_history() }

  @accept(@history(), Entry { kind: :plain, time: now, periods: [Period { span, stage }] })
}

// Returns false for a retry, which changes nothing.
pub fn State.publish(edit self, name: Name, periods: [Period], now: Minute) -> Bool {
  // A remembered name changes nothing, and is accepted just for the same periods, while they stand.
  spec known = (old self).history().statement(name)
  claim if known is some(sent) {
    identical(self, old self)
      and succeeds == (sent.kind == :standing(name) and sent.periods == periods)
  }

  claim if succeeds { result == (known is none) }

  // Otherwise each minute gets the stage of the last period that covers it. The rest stay as they
  // were, apart from those over a week old.
  claim if succeeds and known is none {
    every minute: Int {
      every level: ActiveStage {
        reaches(@stages.periods, minute, level)
          == (is_recent(minute, now)
            and reaches_with(last_stage(periods, minute), old @stages, minute, level))
      }
    }
  }

  claim @has_tables_of(old self)

  // It's refused only if a period is out of range, or it would leave too many in the end.
  spec are_timely = every period in periods { is_timely(period.span, now) }
  claim if known is none { succeeds == (are_timely and @stages.periods.size <= 2_000) }
  claim if known is none and are_timely and (old @stages).periods.size + 2 * periods.size <= 2_000 {
    succeeds
  }

  claim if succeeds and known is none {
    @remembers((old self).history(), Entry { kind: :standing(name), time: now, periods })
  }

  claim if succeeds and (old self).follows_history() { @follows_history() }

  history = @history()
  if history.statement(name) is some(earlier) {
    if earlier.kind is :withdrawn(_) or earlier.periods != periods { fail Rejection.taken }
    return false
  }

  @accept(history, Entry { kind: :standing(name), time: now, periods })
  true
}

// Returns false if the statement has been withdrawn already, and then changes nothing.
pub fn State.withdraw(edit self, name: Name, now: Minute) -> Bool {
  // Unless the statement stands, nothing changes. If it does, only the quota can refuse this.
  spec known = (old self).history().statement(name)
  spec stands = known?.kind == :standing(name)
  claim if stands {
    succeeds == (@stages.periods.size <= 2_000)
  } else {
    identical(self, old self) and succeeds == (known is not none)
  }

  claim if succeeds { result == stands }
  claim if stands and (old self).history().periods_without(name) <= 2_000 { succeeds }

  // The stages are what they would be had it never been sent, unless that would leave too many
  // periods. Then those over a week old are forgotten.
  claim if succeeds and stands and (old self).follows_history() {
    every minute: Int {
      every level: ActiveStage {
        is_kept = (old self).history().periods_without(name) <= 2_000 or is_recent(minute, now)
        reaches(@stages.periods, minute, level)
          == (is_kept and (old self).history().reaches_without(name, minute, level))
      }
    }
  }

  claim @has_tables_of(old self)
  claim if succeeds and (old self).follows_history() { @follows_history() }

  var history = @history()
  if not history.withdraw(name) { return false }
  @stages = history.replay()

  // The clock may be wrong, so it decides what to forget only when there's no other way to make
  // room.
  if @stages.periods.size <= max_periods {
    @histories.put(history_key, history)
  } else {
    @accept(history, Entry { kind: :withdrawal, time: now, periods: [] })
  }

  true
}

// Whether it has just the statements among the last 100 announcements, once that entry is added.
spec fn State.remembers(self, earlier: History, entry: Entry) -> Bool {
  latest = last_hundred(earlier.entries + [entry])
  if any it in latest { it.name() is not none } {
    @history().entries == latest
  } else {
    @history().entries.is_empty()
  }
}

// Applies the entry, and adds it to the history. Only what's left at the end has to fit the quota.
fn State.accept(edit self, take history: History, entry: Entry) {
  claim if succeeds {
    every minute: Int {
      every level: ActiveStage {
        reaches(@stages.periods, minute, level)
          == reaches_with(entry.stage_at(minute), old @stages, minute, level)
      }
    }
  }

  claim @has_tables_of(old self)
  claim @stages.periods.size <= (old @stages).periods.size + 2 * entry.periods.size
  claim succeeds
    == (@stages.periods.size <= 2_000
      and every period in entry.periods { is_timely(period.span, entry.time) })

  claim if succeeds { @remembers(old history, entry) }

  spec has_new_name = entry.name() is none
    or every other in (old history).entries { other.name() != entry.name() }
  claim if succeeds and (old history).leads_to(old @stages) and has_new_name { @follows_history() }

  if not entry.periods.all(period => is_in_range(period.span, entry.time)) { fail Rejection.range }
  entry.apply_to(edit @stages)
  if @stages.periods.size > max_periods { fail Rejection.full }

  history.add(entry)
  if history.has_statements() {
    @histories.put(history_key, history)
  } else {
    @histories.remove(history_key)
  }
}

fn is_in_range(span: Span, now: Minute) -> Bool {
  now - past_kept <= span.start and span.end <= now + max_notice
}
