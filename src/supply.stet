// All that decides one meter's outages.
import ./rotation { Rotation }
import ./spans { Spans }
import ./stages { Stages }

pub data Supply { stages: Stages, rotation: Rotation }

// Includes those that have ended, as far back as the stages are kept.
pub fn Supply.outages(self) -> Spans { @rotation.cuts(@stages) }
