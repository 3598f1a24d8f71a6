// Adds up a day on which one meter replaced another.
part replacement_rules

import ./days { Day, Length, Versions, firm_slot_is_used, half_hours_per_day, slots_per_day }
import ./deliveries { DeliveredLine }
import ./pools { Pool, has_best_readings_of }
import ./readings { Reading }

// The day's two meters, in the order of their serials.
pub type Replacement { pub readonly first: Pool, pub readonly second: Pool }
  // So an added day never gets the `serials` warning.
  claim @first.serials.size <= 1 and @second.serials.size <= 1

// Each of the serials has to have a line. Those of any other serial are left out.
pub fn Replacement.of(lines: [DeliveredLine], first: Str, second: Str) -> Replacement {
  require first < second
  claim result.is_made_from(lines, first, second)

  Replacement {
    first: Pool.of(lines.filter(line => line.serial() == first)),
    second: Pool.of(lines.filter(line => line.serial() == second)),
  }
}

// `all` has the versions of every serial, for the minutes that have no firm reading.
pub fn Replacement.consolidate(self, all: Versions) -> Day {
  claim every at, half_hour in result.half_hours { half_hour.is_combined_from(@used(all, at)) }

  Day.of(List.filled_by(half_hours_per_day, at => @parts_of_half_hour(all, at)))
}

fn Replacement.parts_of_half_hour(self, all: Versions, at: Int) -> List<Reading> {
  require 0 <= at < half_hours_per_day
  claim result == @used(all, at) and 1 <= result.size <= 12

  var parts = List<Reading>()
  for slot in 6 * at..6 * at + 6 {
    invariant parts == @used_between(all, 6 * at, slot) and parts.size <= 2 * (slot - 6 * at)
    invariant slot == 6 * at or parts.size > 0

    if is_firm_at(@first, slot) or is_firm_at(@second, slot) {
      parts.append(firm_reading_from(@first, slot) + firm_reading_from(@second, slot))
    } else if all.chosen_starts_at(slot) {
      // This lies wholly in the gap, since it wouldn't have been chosen over a firm minute.
      parts.push(all.chosen(slot))
    }
  }

  parts
}

fn is_firm_at(meter: Pool, slot: Int) -> Bool {
  require 0 <= slot < slots_per_day

  meter.versions.chosen(slot).is_firm()
}

// The chosen reading that starts at this slot, if there is one and it's firm.
fn firm_reading_from(meter: Pool, slot: Int) -> List<Reading> {
  require 0 <= slot < slots_per_day
  claim result == firm_from(meter, slot)

  if meter.versions.chosen_starts_at(slot) and is_firm_at(meter, slot) {
    [meter.versions.chosen(slot)]
  } else {
    []
  }
}
