// Adds up a day on which one meter replaced another.
import ./days { Day, Versions, count_half_hours, half_hours_per_day }
import ./deliveries { DeliveredDay }
import ./readings { Reading }
import ./substitutes { Substitutes, is_withdrawn }

// The day's two meters, in the order of their serials.
pub type Replacement { first: Meter, second: Meter }

// What the day would be if only one serial's lines had come.
type Meter { versions: Versions, substitutes: List<Substitutes> }

// Each of the serials has to have a line. Those of any other serial are left out.
pub fn Replacement.of(lines: [DeliveredDay], first: Str, second: Str) -> Replacement {
  require first < second

  Replacement {
    first: Meter.of(lines.filter(line => line.serial() == first)),
    second: Meter.of(lines.filter(line => line.serial() == second)),
  }
}

fn Meter.of(lines: [DeliveredDay]) -> Meter {
  require not lines.is_empty()

  var versions = lines[0].versions
  for line in lines[1..] { versions = versions.merged(line.versions) }
  Meter { versions, substitutes: lines.filter_map(Substitutes.of) }
}

// `all` has the versions of every serial, for the half hours that can't be added.
pub fn Replacement.consolidate(self, all: Versions) -> Day {
  Day.of(List.filled_by(half_hours_per_day, at => @parts_of_half_hour(all, at)))
}

fn Replacement.parts_of_half_hour(self, all: Versions, at: Int) -> List<Reading> {
  require 0 <= at < half_hours_per_day

  var parts = List<Reading>()
  for slot in 6 * at..6 * at + 6 {
    if not (@first.is_firm_at(slot) or @second.is_firm_at(slot)) {
      return all.parts_of_half_hour(at)
    }

    parts.append(@first.firm_reading_from(slot) + @second.firm_reading_from(slot))
  }

  parts
}

fn Meter.is_firm_at(self, slot: Int) -> Bool { @versions.chosen(slot).is_firm() }

// The chosen reading that starts at this slot, if there is one and it's firm.
fn Meter.firm_reading_from(self, slot: Int) -> List<Reading> {
  starts_here = slot % @versions.chosen_length(slot).slots == 0
  if starts_here and @is_firm_at(slot) { [@versions.chosen(slot)] } else { [] }
}

pub fn Replacement.disputed_count(self) -> Int {
  @count_for_either((meter, at) => meter.versions.half_hour(at).is_disputed)
}

pub fn Replacement.doubtful_count(self) -> Int {
  @count_for_either((meter, at) => meter.versions.is_half_hour_doubtful(at))
}

pub fn Replacement.withdrawn_count(self) -> Int {
  @count_for_either((meter, at) => is_withdrawn(meter.versions, meter.substitutes, at))
}

fn Replacement.count_for_either(self, is_counted: fn(Meter, Int) -> Bool) -> Int {
  count_half_hours(at => is_counted(@first, at) or is_counted(@second, at))
}
