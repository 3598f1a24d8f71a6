// Remembers the substitutes that were delivered, even those that lose. One that's later than an
// actual reading suggests that the sender has withdrawn that reading.
import ./days { Length, Versions, count_half_hours, half_hours_per_day }
import ./deliveries { DeliveredDay }
import ./readings { Reading }

// Which of one line's intervals are substitutes, final or not.
pub data Substitutes { revised: Moment, length: Length, intervals: List<Bool> }

// Returns none if the line has no substitute.
pub fn Substitutes.of(line: DeliveredDay) -> Substitutes? {
  readings = line.readings()
  if not readings.any(is_substitute) { return none }
  intervals = readings.map(is_substitute)
  Substitutes { revised: line.revised, length: line.meter.length, intervals }
}

fn is_substitute(reading: Reading) -> Bool { reading.quality() is :substituted | :final }

fn Substitutes.covers(self, slot: Int) -> Bool { @intervals[slot / @length.slots] }

// Counts the half hours that use an actual reading for which a later substitute was delivered.
pub fn withdrawn_count(versions: Versions, delivered: [Substitutes]) -> Int {
  count_half_hours(at => is_withdrawn(versions, delivered, at))
}

pub fn is_withdrawn(versions: Versions, delivered: [Substitutes], at: Int) -> Bool {
  require 0 <= at < half_hours_per_day

  for slot in 6 * at..6 * at + 6 {
    if delivered.any(each => each.covers(slot) and each.withdraws(versions.chosen(slot))) {
      return true
    }
  }

  false
}

fn Substitutes.withdraws(self, used: Reading) -> Bool {
  used.quality() == :actual and @revised > used.revised()
}
