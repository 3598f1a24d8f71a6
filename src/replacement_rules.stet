// What the claims on an added day mean, and two harms that never happen to one. None of this is
// built into the program.
part of replacements

// However the two meters' lengths and gaps fall, each of their firm readings is counted once, and
// no other is.
pub proof fn firm_energy_is_added_exactly(both: Replacement, all: Versions, at: Int) {
  require 0 <= at < 48
  require every slot in 6 * at..6 * at + 6 {
    both.is_firm(slot) or not all.used_at(slot).quality().is_firm()
  }

  claim firm_units(both.used(all, at))
    == firm_units(both.first.versions.used(at)) + firm_units(both.second.versions.used(at))

  firm_units_are_split(both, all, 6 * at, 6 * at + 6)
  slots_give_firm_units(both.first, at)
  slots_give_firm_units(both.second, at)  // The same argument holds for each meter.
}

// The estimated and missing readings are just those that would be used without `add`, where no firm
// minute is lost. So a half hour that the firm ones cover has none.
pub proof fn adding_brings_in_no_estimate(both: Replacement, all: Versions, at: Int) {
  require 0 <= at < 48
  claim if both.covers(at) { both.used(all, at).all(part => part.quality().is_firm()) }
  claim if both.has_firm_minutes_of(all, at) { weak(both.used(all, at)) == weak(all.used(at)) }

  weak_readings_are_kept(both, all, 6 * at, 6 * at + 6)
  slots_give_used(all, at)
}

// What those two ask of `all` is true wherever `add` applies.
pub proof fn firm_minutes_agree(
  both: Replacement,
  all: Versions,
  lines: [DeliveredLine],
  first: Str,
  second: Str,
  at: Int,
) {
  require 0 <= at < 48, both.is_made_from(lines, first, second), has_best_readings_of(all, lines)
  require every line in lines {
    not line.has_firm_reading() or line.serial() == first or line.serial() == second
  }

  claim both.has_firm_minutes_of(all, at)

  prove every slot in 6 * at..6 * at + 6 {
    both.is_firm(slot) == all.used_at(slot).quality().is_firm()
  } by {
    firm_slot_is_delivered(all, lines, slot)  // Each side is firm just where one of its lines is.
    firm_slot_is_delivered(
      both.first.versions,
      lines.filter(line => line.meter.equipment.serial == first),
      slot,
    )
    firm_slot_is_delivered(
      both.second.versions,
      lines.filter(line => line.meter.equipment.serial == second),
      slot,
    )
  }
}

pub spec fn Replacement.is_made_from(
  self,
  lines: [DeliveredLine],
  first: Str,
  second: Str,
) -> Bool {
  opaque

  has_best_readings_of(@first.versions, lines.filter(line => line.meter.equipment.serial == first))
    and has_best_readings_of(
      @second.versions,
      lines.filter(line => line.meter.equipment.serial == second),
    )
}

// The rule for `add` in README.md, written apart from the code that it checks.
spec fn Replacement.used(self, all: Versions, at: Int) -> [Reading] {
  require 0 <= at < 48

  @used_between(all, 6 * at, 6 * at + 6)
}

// By start time, and then serial.
spec fn Replacement.used_between(self, all: Versions, start: Int, end: Int) -> [Reading] {
  decreases max(end - start, 0)
  claim if every slot in start..end { @is_firm(slot) } {
    result.all(part => part.quality().is_firm())
  }

  if end <= start { return [] }
  @used_between(all, start, end - 1) + @used_from(all, end - 1)
}

spec fn Replacement.used_from(self, all: Versions, slot: Int) -> [Reading] {
  if @is_firm(slot) { return firm_from(@first, slot) + firm_from(@second, slot) }
  starting_at(all, slot)
}

spec fn starting_at(versions: Versions, slot: Int) -> [Reading] {
  if 0 <= slot < 288 and versions.starts_at(slot) { [versions.used_at(slot)] } else { [] }
}

spec fn Replacement.has_firm_minutes_of(self, all: Versions, at: Int) -> Bool {
  require 0 <= at < 48

  every slot in 6 * at..6 * at + 6 { @is_firm(slot) == all.used_at(slot).quality().is_firm() }
}

spec fn Replacement.covers(self, at: Int) -> Bool {
  every slot in 6 * at..6 * at + 6 { @is_firm(slot) }
}

spec fn Replacement.is_firm(self, slot: Int) -> Bool {
  is_firm(@first, slot) or is_firm(@second, slot)
}

spec fn is_firm(meter: Pool, slot: Int) -> Bool {
  0 <= slot < 288 and meter.versions.used_at(slot).quality().is_firm()
}

spec fn firm_from(meter: Pool, slot: Int) -> [Reading] {
  if is_firm(meter, slot) and meter.versions.starts_at(slot) {
    [meter.versions.used_at(slot)]
  } else {
    []
  }
}

spec fn units_of(parts: [Reading]) -> Int { parts.sum(part => part.energy.units) }

spec fn weak(parts: [Reading]) -> [Reading] { parts.filter(part => not part.quality().is_firm()) }

pub spec fn firm_units(parts: [Reading]) -> Int {
  parts.sum(part => if part.quality().is_firm() { part.energy.units } else { 0 })
}

spec fn units_between(meter: Pool, start: Int, end: Int) -> Int {
  decreases max(end - start, 0)

  if end <= start { return 0 }
  units_between(meter, start, end - 1) + units_of(firm_from(meter, end - 1))
}

proof fn firm_units_are_split(both: Replacement, all: Versions, start: Int, end: Int) {
  require 0 <= start, end <= 288
  require every slot in start..end {
    both.is_firm(slot) or not all.used_at(slot).quality().is_firm()
  }

  decreases max(end - start, 0)
  claim firm_units(both.used_between(all, start, end))
    == units_between(both.first, start, end) + units_between(both.second, start, end)

  if end > start { firm_units_are_split(both, all, start, end - 1) }
}

proof fn slots_give_firm_units(meter: Pool, at: Int) {
  require 0 <= at < 48
  claim units_between(meter, 6 * at, 6 * at + 6) == firm_units(meter.versions.used(at)) by {
    unfold units_between(meter, 6 * at, 6 * at + 6) 7
  }
}

spec fn starting_between(versions: Versions, start: Int, end: Int) -> [Reading] {
  decreases max(end - start, 0)

  if end <= start { return [] }
  starting_between(versions, start, end - 1) + starting_at(versions, end - 1)
}

proof fn weak_readings_are_kept(both: Replacement, all: Versions, start: Int, end: Int) {
  require 0 <= start, end <= 288
  decreases max(end - start, 0)
  claim if every slot in start..end {
    both.is_firm(slot) == all.used_at(slot).quality().is_firm()
  } {
    weak(both.used_between(all, start, end)) == weak(starting_between(all, start, end))
  }

  if end > start { weak_readings_are_kept(both, all, start, end - 1) }
}

proof fn slots_give_used(versions: Versions, at: Int) {
  require 0 <= at < 48
  claim starting_between(versions, 6 * at, 6 * at + 6) == versions.used(at) by {
    unfold starting_between(versions, 6 * at, 6 * at + 6) 7
  }
}

proof fn firm_slot_is_delivered(versions: Versions, lines: [DeliveredLine], slot: Int) {
  require 0 <= slot < 288, has_best_readings_of(versions, lines)
  claim versions.used_at(slot).quality().is_firm() == any line in lines {
    line.reading_at(slot) is some(own) and own.quality().is_firm()
  }

  firm_slot_is_used(versions, slot)
}
