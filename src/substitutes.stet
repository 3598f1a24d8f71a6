// Remembers the substitutes that were delivered, even those that lose. One that's later than an
// actual reading suggests that the sender has withdrawn that reading.
import ./days { Length, Versions, half_hours_per_day }
import ./deliveries { DeliveredLine }
import ./readings { Reading }

// Which of one line's intervals are substitutes, final or not.
pub type Substitutes { revised: Moment, length: Length, intervals: List<Bool> }
  claim @intervals.size == @length.per_day

// Returns none if the line has no substitute.
pub fn Substitutes.of(line: DeliveredLine) -> Substitutes? {
  claim every slot in 0..288 {
    every since: Moment {
      (result is some(found) and found.is_later(slot, since))
        == has_later_substitute(line, slot, since)
    }
  }

  readings = line.readings()
  if not readings.any(is_substitute) { return none }
  intervals = readings.map(is_substitute)
  Substitutes { revised: line.revised, length: line.meter.length, intervals }
}

fn is_substitute(reading: Reading) -> Bool { reading.quality() is :substituted | :final }

fn Substitutes.covers(self, slot: Int) -> Bool { @intervals[slot / @length.slots] }

// Whether a half hour uses an actual reading for which a later substitute was delivered.
pub fn is_withdrawn(versions: Versions, delivered: [Substitutes], at: Int) -> Bool {
  require 0 <= at < half_hours_per_day
  claim result == uses_withdrawn(versions, delivered, at)

  for slot in 6 * at..6 * at + 6 {
    if delivered.any(each => each.covers(slot) and each.withdraws(versions.chosen(slot))) {
      return true
    }
  }

  false
}

fn Substitutes.withdraws(self, used: Reading) -> Bool {
  used.quality() == :actual and @revised > used.revised()
}

// The `withdrawn` warning in README.md, written apart from the code that it checks.
pub spec fn uses_withdrawn(versions: Versions, delivered: [Substitutes], at: Int) -> Bool {
  opaque

  0 <= at < 48 and any slot in 6 * at..6 * at + 6 {
    versions.used_at(slot).quality() == :actual
      and has_later(delivered, slot, versions.used_at(slot).revised())
  }
}

pub spec fn has_later(delivered: [Substitutes], slot: Int, since: Moment) -> Bool {
  any each in delivered { each.is_later(slot, since) }
}

pub spec fn Substitutes.is_later(self, slot: Int, since: Moment) -> Bool {
  at = match @length {
    :five_minutes => slot
    :quarter_hour => slot / 3
    :half_hour => slot / 6
  }

  @intervals.get(at) == true and @revised > since
}

pub spec fn has_later_substitute(line: DeliveredLine, slot: Int, since: Moment) -> Bool {
  line.reading_at(slot) is some(reading)
    and reading.quality() is :substituted | :final
    and reading.revised() > since
}
