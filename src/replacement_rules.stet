// What the claims on an added day mean, and two harms that never happen to one. None of this is
// built into the program.
part of replacements

// However the two meters' lengths and gaps fall, each of their firm readings is counted once, and
// no other is.
pub proof fn firm_energy_is_added_exactly(both: Replacement, all: Versions, at: Int) {
  require 0 <= at < 48
  require every slot in 6 * at..6 * at + 6 {
    both.is_firm(slot) or not all.used_at(slot).quality().is_firm()
  }

  claim firm_units(both.used(all, at))
    == firm_units(both.first.versions.used(at)) + firm_units(both.second.versions.used(at))

  units_are_split(both, 6 * at, 6 * at + 6)
  slots_give_firm_units(both.first, at)
  slots_give_firm_units(both.second, at)  // The same argument holds for each meter.
}

// A half hour is wholly firm, or else as it would be without `add`, where no firm minute is lost.
pub proof fn adding_brings_in_no_estimate(both: Replacement, all: Versions, at: Int) {
  require 0 <= at < 48
  claim both.used(all, at) == all.used(at)
    or both.used(all, at).all(part => part.quality().is_firm())
}

pub spec fn Replacement.is_made_from(self, lines: [DeliveredDay], first: Str, second: Str) -> Bool {
  opaque

  is_best_of(@first.versions, lines.filter(line => line.meter.equipment.serial == first))
    and is_best_of(@second.versions, lines.filter(line => line.meter.equipment.serial == second))
}

// Each interval has one of the lines' own readings, which is as good as any of theirs.
spec fn is_best_of(versions: Versions, lines: [DeliveredDay]) -> Bool {
  every length: Length {
    (every at, reading in versions.readings(length) {
      any line in lines { line.versions.offers(reading, length, at) }
    })
      and every line in lines {
        every at, reading in line.versions.readings(length) {
          versions.readings(length).get(at) is some(best) and best.is_as_good_as(reading)
        }
      }
  }
}

// The rule for `add` in README.md, written apart from the code that it checks.
spec fn Replacement.used(self, all: Versions, at: Int) -> [Reading] {
  require 0 <= at < 48

  if @covers(at) { @firm_between(6 * at, 6 * at + 6) } else { all.used(at) }
}

spec fn Replacement.covers(self, at: Int) -> Bool {
  every slot in 6 * at..6 * at + 6 { @is_firm(slot) }
}

spec fn Replacement.is_firm(self, slot: Int) -> Bool {
  @first.is_firm(slot) or @second.is_firm(slot)
}

// The `overlap` warning in README.md, written apart from the code that it checks.
spec fn Replacement.overlaps(self, at: Int) -> Bool {
  0 <= at < 48
    and firm_units(@first.versions.used(at)) > 0
    and firm_units(@second.versions.used(at)) > 0
}

// By start time, and then serial.
spec fn Replacement.firm_between(self, start: Int, end: Int) -> [Reading] {
  decreases max(end - start, 0)
  claim result.all(part => part.quality().is_firm())

  if end <= start { return [] }
  @firm_between(start, end - 1) + (@first.firm_from(end - 1) + @second.firm_from(end - 1))
}

spec fn Meter.is_firm(self, slot: Int) -> Bool {
  0 <= slot < 288 and @versions.used_at(slot).quality().is_firm()
}

spec fn Meter.firm_from(self, slot: Int) -> [Reading] {
  if @is_firm(slot) and @versions.starts_at(slot) { [@versions.used_at(slot)] } else { [] }
}

spec fn units_of(parts: [Reading]) -> Int { parts.sum(part => part.energy.units) }

spec fn firm_units(parts: [Reading]) -> Int {
  parts.sum(part => if part.quality().is_firm() { part.energy.units } else { 0 })
}

spec fn Meter.units_between(self, start: Int, end: Int) -> Int {
  decreases max(end - start, 0)

  if end <= start { return 0 }
  @units_between(start, end - 1) + units_of(@firm_from(end - 1))
}

proof fn units_are_split(both: Replacement, start: Int, end: Int) {
  decreases max(end - start, 0)
  claim units_of(both.firm_between(start, end))
    == both.first.units_between(start, end) + both.second.units_between(start, end)

  if end > start { units_are_split(both, start, end - 1) }
}

proof fn slots_give_firm_units(meter: Meter, at: Int) {
  require 0 <= at < 48
  claim meter.units_between(6 * at, 6 * at + 6) == firm_units(meter.versions.used(at)) by {
    unfold meter.units_between(6 * at, 6 * at + 6) 7
  }
}
