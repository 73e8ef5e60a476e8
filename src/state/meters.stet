// Areas with their rotation tables, and the meters in them.
part of state

const serial_counter = "meters"

pub spec fn State.table_of(self, area: Name) -> Rotation? { @areas.row(area)?.rotation }

pub spec fn State.area_of(self, meter: Name) -> Name? { @meters.row(meter)?.area }

pub spec fn State.serial_of(self, meter: Name) -> Int? { @meters.row(meter)?.serial }

pub spec fn State.last_serial(self) -> Int { @counters.row(serial_counter) else 0 }

pub fn State.load_table(edit self, name: Name, rotation: Rotation) {
  // Only this area's table changes. It keeps its exemptions, and a new area has none.
  claim identical(self, State { ..old self, areas: @areas })
  claim @areas.differs_only_at(old @areas, name) and @table_of(name) == rotation
  claim every minute: Int {
    @is_exempt(:area(name), minute) == (old self).is_exempt(:area(name), minute)
  }

  if not @areas.update(name, area => { area.rotation = rotation }) {
    @areas.insert(name, Area { rotation })
  }
}

// Adds the meter, or moves it if it's already known.
pub fn State.place_meter(edit self, name: Name, area: Name) {
  claim succeeds == ((old self).table_of(area) is not none)

  // Only this meter's area changes. It keeps its exemptions, and a new meter has none.
  claim identical(self, State { ..old self, meters: @meters, counters: @counters })
  claim if succeeds {
    @meters.differs_only_at(old @meters, name) and @area_of(name) == area
  }

  claim every minute: Int {
    @is_exempt(:meter(name), minute) == (old self).is_exempt(:meter(name), minute)
  }

  if not @areas.has(area) { fail Rejection.area }
  if not @meters.update(name, meter => { meter.area = area }) {
    serial = (@counters.get(serial_counter) else 0) + 1
    @counters.put(serial_counter, serial)
    @meters.insert(name, Meter { area, serial })
  }
}

pub fn State.retire_meter(edit self, name: Name) {
  claim succeeds == ((old self).area_of(name) is not none)

  // Only this meter goes, and its exemptions go with it.
  claim identical(self, State { ..old self, meters: @meters })
  claim if succeeds {
    @meters.differs_only_at(old @meters, name) and @exemptions_of(:meter(name)) is none
  }

  if not @meters.has(name) { fail Rejection.meter }
  @meters.remove(name)
}
