// All that has been delivered for one channel on one day.
part day_rules, day_lengths, day_lemmas

import ./combining { HalfHour, lengths_disagree, choose, combine, is_preferred }
import ./energy { Energy }
import ./readings { Quality, Reading, Source, better }

pub const half_hours_per_day = 48
pub const slots_per_day = 288

// A slot is five minutes, so every reading covers a whole number of them.
pub table Length | minutes: Int | per_day: Size | slots: Int {
  five_minutes   | 5            | 288           | 1
  quarter_hour   | 15           | 96            | 3
  half_hour      | 30           | 48            | 6
}

// The best version of each interval, at each length that was delivered. Nothing is combined until
// all the deliveries are in, since a combined reading would hide the actual ones inside it.
pub type Versions {
  fives: List<Reading> = [],
  quarters: List<Reading> = [],
  halves: List<Reading> = [],
}
  claim @fives.size is 0 | 288 and @quarters.size is 0 | 96 and @halves.size is 0 | 48
  claim @fives.size + @quarters.size + @halves.size > 0

// A consolidated day. `latest` is the source of its most recently revised reading.
pub type Day { pub readonly half_hours: List<HalfHour>, pub readonly latest: Frozen<Source> }
  claim @half_hours.size == 48

  // A half hour has at most six readings from each of two meters.
  claim every half_hour in @half_hours { 0 <= half_hour.energy < 120_000_000_000 }

// `used` has the readings that make each half hour, in order.
pub fn Day.of(used: [List<Reading>]) -> Day {
  require used.size == half_hours_per_day, used.all(parts => 1 <= parts.size <= 12)
  claim every at, half_hour in result.half_hours { half_hour.is_combined_from(used[at]) }
  claim every parts in used { none_later(parts, result.latest) }
  claim any at, parts in used {
    is_first_of_its_revision(parts, result.latest)
      and every before in 0..at { all_earlier(used[before], result.latest) }
  }

  latest = first_latest(used.map(parts => first_latest(parts)))
  Day { half_hours: used.map(parts => combine(parts)), latest: latest.source }
}

fn first_latest(readings: [Reading]) -> Reading {
  claim none_later(readings, result.source) and is_first_of_its_revision(readings, result.source)

  readings.max_by(reading => reading.revised()) else panic("there's at least one reading")
}

pub fn Day.total(self) -> Energy {
  claim never panics
  claim result.units == @half_hours.sum(half_hour => half_hour.energy.units)

  var total: Energy = 0
  for at, half_hour in @half_hours {
    invariant 0 <= total.units <= at * Energy(120_000_000_000).units

    total += half_hour.energy
  }

  total
}

pub fn Day.worst_quality(self) -> Quality {
  claim every half_hour in @half_hours { result.rank <= half_hour.mark.quality.rank }
  claim any half_hour in @half_hours { result == half_hour.mark.quality }

  worst = @half_hours.min_by(each => each.mark.quality.rank) else panic("a day has half hours")
  worst.mark.quality
}

pub fn Versions.of(length: Length, take readings: List<Reading>) -> Versions {
  require readings.size == length.per_day
  claim result.readings(length) == old readings
  claim every other: Length { other == length or result.readings(other).size == 0 }

  match length {
    :five_minutes => Versions { fives: readings }
    :quarter_hour => Versions { quarters: readings }
    :half_hour => Versions { halves: readings }
  }
}

pub fn Versions.merged(self, other: Versions) -> Versions {
  claim every length: Length {
    is_merge_of(result.readings(length), @readings(length), other.readings(length))
  }

  Versions {
    fives: merge_readings(@fives, other.fives),
    quarters: merge_readings(@quarters, other.quarters),
    halves: merge_readings(@halves, other.halves),
  }
}

fn merge_readings(kept: [Reading], offered: [Reading]) -> List<Reading> {
  require kept.is_empty() or offered.is_empty() or kept.size == offered.size
  claim is_merge_of(result, kept, offered)

  if kept.is_empty() { return copy offered }
  if offered.is_empty() { return copy kept }
  List.filled_by(kept.size, at => better(kept[at], offered[at]))
}

// Empty if the day was never delivered at this length.
pub spec fn Versions.readings(self, length: Length) -> [Reading] {
  match length {
    :five_minutes => @fives
    :quarter_hour => @quarters
    :half_hour => @halves
  }
}

pub spec fn Versions.offers(self, reading: Reading, length: Length, at: Int) -> Bool {
  @readings(length).get(at) is some(own) and reading.is_version(own)
}

// Each interval is one of the two versions of that very interval, and is as good as both.
spec fn is_merge_of(merged: [Reading], a: [Reading], b: [Reading]) -> Bool {
  merged.size == max(a.size, b.size)
    and (every at, reading in merged {
      (at < a.size and reading.is_version(a[at])) or (at < b.size and reading.is_version(b[at]))
    })
    and (every at, reading in a { merged[at].is_as_good_as(reading) })
    and (every at, reading in b { merged[at].is_as_good_as(reading) })
}

pub proof fn order_and_repeats_are_ignored(a: Versions, b: Versions, c: Versions) {
  claim a.merged(a) == a
  claim a.merged(b) == b.merged(a)
  claim a.merged(b).merged(c) == a.merged(b.merged(c))

  // Taking one length at a time keeps the search short.
  grouping_is_ignored(a.fives, b.fives, c.fives, 288)
  grouping_is_ignored(a.quarters, b.quarters, c.quarters, 96)
  grouping_is_ignored(a.halves, b.halves, c.halves, 48)
}

pub fn Versions.consolidate(self) -> Day {
  claim every at, half_hour in result.half_hours { half_hour.is_combined_from(@used(at)) }
  claim @is_latest(result.latest)

  // These are about harm, and don't rest on the rule for choosing between lengths.
  claim every at, half_hour in result.half_hours { @is_true_to_readings(at, half_hour) }
  claim every at, half_hour in result.half_hours { @is_fairly_made(at, half_hour) }

  day = Day.of(List.filled_by(half_hours_per_day, at => @parts_of_half_hour(at)))

  // So all that's claimed of one half hour holds for each of the day's.
  prove every at, half_hour in day.half_hours { half_hour == @half_hour(at) }

  day
}

// Whether any reading tied with another amount, even one that isn't used.
pub fn Versions.has_tie(self) -> Bool {
  claim result or every at in 0..48 { not @used(at).any(part => part.has_tie) }

  @fives.any(each => each.has_tie)
    or @quarters.any(each => each.has_tie)
    or @halves.any(each => each.has_tie)
}

pub fn Versions.has_several_lengths(self) -> Bool {
  claim result or every at in 0..48 { not @counts_for_lengths(at) }

  [@fives.size, @quarters.size, @halves.size].count(size => size > 0) > 1
}

// Whether the choice between lengths was a guess in this half hour.
pub fn Versions.lengths_disagree_at(self, at: Int) -> Bool {
  require 0 <= at < half_hours_per_day
  claim result == @counts_for_lengths(at)

  parts = @parts_of_half_hour(at)
  if parts is [whole] {
    return @is_corrected_within(2 * at, whole) or @is_corrected_within(2 * at + 1, whole)
  }

  lengths_disagree(@halves.get(at), parts)
    or @lengths_disagree_in_quarter(2 * at)
    or @lengths_disagree_in_quarter(2 * at + 1)
}

// This leaves the 30-minute reading to its caller.
fn Versions.lengths_disagree_in_quarter(self, at: Int) -> Bool {
  require 0 <= at < 2 * half_hours_per_day
  claim @quarter_counts_for_lengths(at, @shorter_length(at))
    == (result
      or (@halves.get(at / 2) is some(half)
        and @parts_of_quarter(at).any(part => half.corrects(part))))

  parts = @parts_of_quarter(at)
  if parts is [whole] { return @is_corrected_within(at, whole) }
  lengths_disagree(@quarters.get(at), parts)
}

// Whether any reading within a quarter corrects the one that's used for all of it.
fn Versions.is_corrected_within(self, quarter: Int, used: Reading) -> Bool {
  require 0 <= quarter < 2 * half_hours_per_day

  (@quarters.get(quarter) is some(other) and other.corrects(used))
    or @fives_within(quarter).any(five => five.corrects(used))
}

pub fn Versions.half_hour(self, at: Int) -> HalfHour {
  require 0 <= at < half_hours_per_day
  claim result.is_combined_from(@used(at))
  claim @is_true_to_readings(at, result)
  claim @is_fairly_made(at, result)
  claim 0 <= result.energy < 60_000_000_000

  proof used_is_fair(self, at)

  combine(@parts_of_half_hour(at))
}

// Empty if the day was never delivered at this length.
pub fn Versions.at_length(self, length: Length) -> [Reading] {
  claim result == @readings(length)

  match length {
    :five_minutes => @fives
    :quarter_hour => @quarters
    :half_hour => @halves
  }
}

// The reading that's used for a slot.
pub fn Versions.chosen(self, slot: Int) -> Reading {
  require 0 <= slot < slots_per_day
  claim result == @used_at(slot)

  length = @chosen_length(slot)
  @at_length(length)[slot / length.slots]
}

pub fn Versions.chosen_starts_at(self, slot: Int) -> Bool {
  require 0 <= slot < slots_per_day
  claim result == @starts_at(slot)

  slot % @chosen_length(slot).slots == 0
}

fn Versions.chosen_length(self, slot: Int) -> Length {
  require 0 <= slot < slots_per_day
  claim result == @used_length(slot / 3)

  // Most days have nothing shorter to choose from, and needn't build their parts.
  if @fives.is_empty() and @quarters.is_empty() { return :half_hour }

  // The parts cover their time exactly, and that takes at least two of any shorter length. So a
  // lone part can only be the reading for the whole half hour, or the whole quarter.
  if not @halves.is_empty() and @parts_of_half_hour(slot / 6).size == 1 { return :half_hour }
  if @fives.is_empty() { return :quarter_hour }
  if not @quarters.is_empty() and @parts_of_quarter(slot / 3).size == 1 { return :quarter_hour }
  :five_minutes
}

// Returns the chosen readings, which cover the half hour exactly once.
pub fn Versions.parts_of_half_hour(self, at: Int) -> List<Reading> {
  require 0 <= at < half_hours_per_day
  claim result == @used(at)

  choose(@halves.get(at), @parts_of_quarter(2 * at) + @parts_of_quarter(2 * at + 1))
}

fn Versions.parts_of_quarter(self, at: Int) -> List<Reading> {
  require 0 <= at < 2 * half_hours_per_day
  claim result == @within_quarter(@shorter_length(at), at)

  choose(@quarters.get(at), copy @fives_within(at))
}

fn Versions.fives_within(self, quarter: Int) -> [Reading] {
  require 0 <= quarter < 2 * half_hours_per_day

  if @fives.is_empty() { [] } else { @fives[3 * quarter..3 * quarter + 3] }
}
