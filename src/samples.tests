// Values for the tests of several modules.
import ./energy { IntervalEnergy }
import ./readings { Equipment, Mark, Quality, Reading, Source }

pub fn reading(
  energy: IntervalEnergy,
  quality: Quality,
  revision: u8 = 0,
  reason: Str = "",
) -> Reading {
  equipment = Equipment { configuration: "E1", register: "1", data_stream: "N1", serial: "M1" }
  source = Source {
    mark: Mark { quality, reason },
    revised: Moment.from_seconds(revision),
    equipment: Frozen.of(equipment),
  }

  Reading { energy, source: Frozen.of(source) }
}
