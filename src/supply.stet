// All that decides one meter's outages.
import ./calendar { Minute }
import ./rotation { Rotation }
import ./spans { covers, Spans }
import ./stages { Stages }

pub data Supply {
  serial: Int,  // tells the meter from any other that has had its name
  stages: Stages,
  rotation: Rotation,
  area_exemptions: Spans,
  meter_exemptions: Spans,
}

// Includes those that have ended, as far back as the stages are kept.
pub fn Supply.outages(self) -> Spans {
  // The power is off exactly when the table says so at the stage in force, unless that's exempted.
  claim every minute: Minute {
    is_shed = any period in @stages.periods {
      period.span.covers(minute) and @rotation.is_off(minute, period.stage)
    }

    is_exempt = covers(@area_exemptions.list, minute) or covers(@meter_exemptions.list, minute)
    covers(result.list, minute) == (is_shed and not is_exempt)
  }

  // Nobody is told of a cut while there's no load shedding.
  claim every minute: Minute {
    if covers(result.list, minute) { stages.reaches(@stages.periods, minute, 1) }
  }

  @rotation.cuts(@stages).without(@area_exemptions).without(@meter_exemptions)
}
