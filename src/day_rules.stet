// What the claims on a consolidated day mean. None of this is built into the program, and none of
// it calls the code that it checks.
part of days

// The readings that a half hour is made from.
pub spec fn Versions.used(self, at: Int) -> [Reading] {
  require 0 <= at < 48

  if @halves.size > 0 and is_preferred(@halves[at], @shorter(at)) {
    [@halves[at]]
  } else {
    @shorter(at)
  }
}

// The length of those that cover a quarter.
spec fn Versions.used_length(self, quarter: Int) -> Length {
  require 0 <= quarter < 96

  if @halves.size > 0 and is_preferred(@halves[quarter / 2], @shorter(quarter / 2)) {
    :half_hour
  } else {
    @shorter_length(quarter)
  }
}

// The one that covers a slot.
pub spec fn Versions.used_at(self, slot: Int) -> Reading {
  require 0 <= slot < 288

  match @used_length(slot / 3) {
    :five_minutes => @fives[slot]
    :quarter_hour => @quarters[slot / 3]
    :half_hour => @halves[slot / 6]
  }
}

// Whether that one starts at the slot.
pub spec fn Versions.starts_at(self, slot: Int) -> Bool {
  require 0 <= slot < 288

  match @used_length(slot / 3) {
    :five_minutes => true
    :quarter_hour => slot % 3 == 0
    :half_hour => slot % 6 == 0
  }
}

// Of the readings that are used, it's the source of the first that has the latest revision.
spec fn Versions.is_latest(self, source: Frozen<Source>) -> Bool {
  opaque
  (every at in 0..48 { none_later(@used(at), source) }) and any at in 0..48 {
    is_first_of_its_revision(@used(at), source)
      and every before in 0..at { all_earlier(@used(before), source) }
  }
}

// One of the parts has this source, and those before it were all revised earlier.
spec fn is_first_of_its_revision(parts: [Reading], source: Frozen<Source>) -> Bool {
  any at, part in parts { part.source == source and all_earlier(parts[..at], source) }
}

spec fn none_later(parts: [Reading], source: Frozen<Source>) -> Bool {
  every part in parts { part.source.revised <= source.revised }
}

spec fn all_earlier(parts: [Reading], source: Frozen<Source>) -> Bool {
  every part in parts { part.source.revised < source.revised }
}

// The best that a half hour has without its 30-minute reading.
spec fn Versions.shorter(self, at: Int) -> [Reading] {
  require 0 <= at < 48

  @within_quarter(@shorter_length(2 * at), 2 * at)
    + @within_quarter(@shorter_length(2 * at + 1), 2 * at + 1)
}

spec fn Versions.shorter_length(self, quarter: Int) -> Length {
  require 0 <= quarter < 96

  if @quarters.size > 0
      and is_preferred(@quarters[quarter], @within_quarter(:five_minutes, quarter)) {
    :quarter_hour
  } else {
    :five_minutes
  }
}

spec fn Versions.within_quarter(self, length: Length, quarter: Int) -> [Reading] {
  require 0 <= quarter < 96

  match length {
    :five_minutes if @fives.size > 0 => @fives[3 * quarter..3 * quarter + 3]
    :quarter_hour if @quarters.size > 0 => [@quarters[quarter]]
    else => []
  }
}

spec fn Versions.is_true_to_readings(self, at: Int, half_hour: HalfHour) -> Bool {
  is_true_to(@fives, 6, at, half_hour, @quarters.size + @halves.size == 0)
    and is_true_to(@quarters, 2, at, half_hour, @fives.size + @halves.size == 0)
    and is_true_to(@halves, 1, at, half_hour, @fives.size + @quarters.size == 0)
}

// `readings` is a day at one length, with `count` of them to a half hour. A half hour that they
// measured in full stays actual. If no other length was delivered, it has exactly their energy and
// their worst quality.
spec fn is_true_to(
  readings: [Reading],
  count: Int,
  at: Int,
  half_hour: HalfHour,
  is_alone: Bool,
) -> Bool {
  if readings.size == 0 { return true }
  parts = readings[count * at..count * at + count]
  quality = half_hour.mark.quality
  if parts.all(part => part.quality() == :actual) and quality != :actual { return false }
  if not is_alone { return true }

  half_hour.energy.units == parts.sum(part => part.energy.units)
    and parts.all(part => quality.rank <= part.rank())
    and parts.any(part => quality == part.quality())
}

// However the lengths were chosen, each minute is counted once, and the choice did no harm.
spec fn Versions.is_fairly_made(self, at: Int, half_hour: HalfHour) -> Bool {
  opaque

  require 0 <= at < 48

  any first: Length, second: Length {
    @can_cover(first, second)
      and half_hour.is_combined_from(@cover(at, first, second))
      and @keeps_firm_readings(2 * at, first)
      and @keeps_firm_readings(2 * at + 1, second)
      and not @is_outdone(at, first, second)
  }
}

// Whether a half hour can be made from its first quarter at one length and its second at another.
spec fn Versions.can_cover(self, first: Length, second: Length) -> Bool {
  @readings(first).size > 0
    and @readings(second).size > 0
    and (first == :half_hour) == (second == :half_hour)
}

spec fn Versions.cover(self, at: Int, first: Length, second: Length) -> [Reading] {
  require 0 <= at < 48, @can_cover(first, second)

  if first == :half_hour { return [@halves[at]] }
  @within_quarter(first, 2 * at) + @within_quarter(second, 2 * at + 1)
}

// If a time has a firm reading at any length, the one that's used isn't estimated or missing.
spec fn Versions.keeps_firm_readings(self, quarter: Int, used: Length) -> Bool {
  require 0 <= quarter < 96

  every slot in 3 * quarter..3 * quarter + 3 {
    if @is_firm(slot, :five_minutes)
        or @is_firm(slot, :quarter_hour)
        or @is_firm(slot, :half_hour) {
      @is_firm(slot, used)
    }
  }
}

// Another way to cover the half hour is no worse for any of its minutes, and is better for some.
spec fn Versions.is_outdone(self, at: Int, first: Length, second: Length) -> Bool {
  require 0 <= at < 48

  any other_first: Length, other_second: Length {
    @can_cover(other_first, other_second)
      and not (@is_ever_better(2 * at, first, other_first)
        or @is_ever_better(2 * at + 1, second, other_second))
      and (@is_ever_better(2 * at, other_first, first)
        or @is_ever_better(2 * at + 1, other_second, second))
  }
}

// For some of the quarter, one length has a better quality than the other, or else a later
// revision.
spec fn Versions.is_ever_better(self, quarter: Int, one: Length, other: Length) -> Bool {
  opaque

  require 0 <= quarter < 96

  any slot in 3 * quarter..3 * quarter + 3 {
    @reading_at(slot, one) is some(a) and @reading_at(slot, other) is some(b) and beats(a, b)
  }
}

spec fn beats(a: Reading, b: Reading) -> Bool {
  a.rank() > b.rank() or (a.rank() == b.rank() and a.revised() > b.revised())
}

spec fn Versions.is_firm(self, slot: Int, length: Length) -> Bool {
  @reading_at(slot, length) is some(found) and found.quality().is_firm()
}

// The reading of one length that includes a slot.
pub spec fn Versions.reading_at(self, slot: Int, length: Length) -> Reading? {
  match length {
    :five_minutes => @fives.get(slot)
    :quarter_hour => @quarters.get(slot / 3)
    :half_hour => @halves.get(slot / 6)
  }
}
