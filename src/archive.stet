// Every day of every delivery that has been loaded.
part archive_order

import time { Date }
import ./days { Day, Length, Versions, order_and_repeats_are_ignored }
import ./deliveries { DeliveredLine, Delivery }
import ./energy { Measure }
import ./readings { Reading }
import ./records { Channel }
import ./replacements { Replacement }
import ./substitutes {
  Substitutes, has_later, has_later_substitute, uses_withdrawn, withdrawn_count,
}

pub data ChannelDay { channel: Channel, date: Date }

pub ChannelDay is Ordered

pub ChannelDay is Shown {
  fn text(self) -> Text { "{@channel.meter} {@channel.suffix} {@date}" }
}

// A channel's readings can't be compared if some are in kWh and others in kVArh.
pub data MeasureChanged { channel: Channel, earlier: Measure, now: Measure }

pub type Archive {
  days: Map<ChannelDay, Versions>,
  measures: Map<Channel, Measure>,
  serials: Map<ChannelDay, Set<Text>>,  // This includes those whose readings have all lost.
  substitutes: Map<ChannelDay, List<Substitutes>>,  // So does this.
  replacements: Map<ChannelDay, Replacement>,  // These days have two meters, which are added up.
}
  claim every key, _ in @days { @measures.has(key.channel) }

pub fn Archive.new() -> Archive {
  claim result.days.size == 0 and result.measures.size == 0 and result.serials.size == 0
  claim result.substitutes.size == 0 and result.replacements.size == 0

  Archive { days: Map(), measures: Map(), serials: Map(), substitutes: Map(), replacements: Map() }
}

pub fn Archive.load(edit self, delivery: Delivery) {
  // Loading a delivery twice changes nothing, even if others are loaded in between.
  claim if succeeds {
    every line in delivery.lines { includes(@days, key_of(line), line.versions) }
  }

  claim every key: ChannelDay, versions: Versions {
    if includes(old @days, key, versions) { includes(@days, key, versions) }
  }

  claim if every line in delivery.lines { includes(old @days, key_of(line), line.versions) } {
    identical(@days, old @days)
  }

  // Other days are untouched, and no reading comes from another day, length or interval.
  claim every key: ChannelDay {
    delivery.lines.any(line => key_of(line) == key) or @days.get(key) == (old @days).get(key)
  }

  claim holds_only(@days, old @days, delivery.lines)

  // Whatever includes both the old day and the delivered ones also includes the new day.
  claim every key: ChannelDay, bound: Versions {
    if is_within(old @days, key, bound) and are_within(delivery.lines, key, bound) {
      is_within(@days, key, bound)
    }
  }

  // It's refused exactly if a channel would have two measures, and then none of it is loaded.
  claim succeeds == measures_agree(old @measures, delivery.lines)
  claim if fails { identical(@days, old @days) }
  claim if succeeds {
    every line in delivery.lines { @measures.get(line.meter.channel) == line.meter.unit.measure }
  }

  claim every channel, measure in old @measures { @measures.get(channel) == measure }

  // A day's serials are exactly those that it was delivered under, whichever readings won.
  claim if succeeds { gains_serials(@serials, old @serials, delivery.lines) }
  claim if fails { identical(@serials, old @serials) }

  // So are its substitutes.
  claim if succeeds {
    gains_substitutes(@substitutes, old @substitutes, delivery.lines)
  }

  add_measures(edit @measures, delivery.lines)
  for at, line in delivery.lines {
    invariant holds_only(@days, old @days, delivery.lines[..at])
    invariant gains_substitutes(@substitutes, old @substitutes, delivery.lines[..at])

    // These share a loop so that a line's readings are only fetched from memory once.
    add_versions(edit @days, key_of(line), line.versions)
    add_substitutes(edit @substitutes, line)
  }

  add_serials(edit @serials, delivery.lines)
}

// For lines that won't all be loaded, but still have to agree with their channels' other lines.
pub fn Archive.load_measures(edit self, lines: [DeliveredLine]) {
  add_measures(edit @measures, lines)
}

// Call this after the last delivery, since loading doesn't bring a replacement up to date.
pub fn Archive.replace_meter(edit self, key: ChannelDay, take replacement: Replacement) {
  claim identical(self, Archive { ..old self, replacements: @replacements })
  claim @replacements.get(key) == old replacement
  claim every other: ChannelDay {
    other == key or @replacements.get(other) == (old @replacements).get(other)
  }

  @replacements[key] = replacement
}

pub fn Archive.has_replacement(self, key: ChannelDay) -> Bool { @replacements.has(key) }

fn add_substitutes(edit known: Map<ChannelDay, List<Substitutes>>, line: DeliveredLine) {
  claim gains_substitutes(known, old known, [line])

  if Substitutes.of(line) is some(found) {
    known.get_or_insert(key_of(line), []).push_unique(found)
  }
}

fn add_serials(edit serials: Map<ChannelDay, Set<Text>>, lines: [DeliveredLine]) {
  claim gains_serials(serials, old serials, lines)

  for at, line in lines {
    invariant gains_serials(serials, old serials, lines[..at])

    serial = line.serial()
    if serial != "" { serials.get_or_insert(key_of(line), Set()).add(serial) }
  }
}

fn add_measures(edit measures: Map<Channel, Measure>, lines: [DeliveredLine]) {
  claim succeeds == measures_agree(old measures, lines)
  claim if succeeds {
    every line in lines { measures.get(line.meter.channel) == line.meter.unit.measure }
  }

  claim every channel, measure in old measures { measures.get(channel) == measure }

  for at, line in lines {
    invariant every channel, measure in measures {
      (old measures).get(channel) == measure
        or lines[..at].any(
          done => done.meter.channel == channel and done.meter.unit.measure == measure
        )
    }

    channel = line.meter.channel
    now = line.meter.unit.measure
    earlier = measures.get_or_insert(channel, now)
    if earlier != now { fail MeasureChanged { channel, earlier, now } }
  }
}

fn add_versions(edit days: Map<ChannelDay, Versions>, key: ChannelDay, versions: Versions) {
  claim days.get(key)
    == if (old days).get(key) is some(kept) { kept.merged(versions) } else { versions }
  claim every other: ChannelDay { other == key or days.get(other) == (old days).get(other) }
  claim every bound: Versions {
    if is_within(old days, key, bound) and bound.merged(versions) == bound {
      is_within(days, key, bound)
    }
  }

  claim includes(days, key, versions)
  claim every other_key: ChannelDay, other: Versions {
    if includes(old days, other_key, other) { includes(days, other_key, other) }
  }

  claim if includes(old days, key, versions) { identical(days, old days) }

  proof order_and_repeats_are_ignored(versions, versions, versions)
  if edit days.get(key) is some(kept) {
    // The merged day includes the new versions, and all that it included before.
    prove kept.merged(versions).merged(versions) == kept.merged(versions) by {
      order_and_repeats_are_ignored(kept, versions, versions)
    }

    prove every other: Versions {
      if kept.merged(other) == kept { kept.merged(versions).merged(other) == kept.merged(versions) }
    } by {
      order_and_repeats_are_ignored(kept, versions, other)
      order_and_repeats_are_ignored(versions, other, other)
      order_and_repeats_are_ignored(kept, other, versions)
    }

    prove every bound: Versions {
      if bound.merged(kept) == bound and bound.merged(versions) == bound {
        bound.merged(kept.merged(versions)) == bound
      }
    } by {
      order_and_repeats_are_ignored(bound, kept, versions)
    }

    kept = kept.merged(versions)
  } else {
    days[key] = versions
  }
}

pub fn key_of(line: DeliveredLine) -> ChannelDay {
  // The claims on `load` call this too, so they wouldn't notice a slip here.
  claim result.channel == line.meter.channel and result.date == line.date

  ChannelDay { channel: line.meter.channel, date: line.date }
}

// Sorted by meter, suffix and date.
pub fn Archive.keys(self) -> List<ChannelDay> {
  claim is_permutation(result, @days.keys()) and result.is_sorted()

  @days.keys().sorted()
}

pub fn Archive.has(self, key: ChannelDay) -> Bool { @days.has(key) }

// Returns none if the day was never delivered.
pub fn Archive.day(self, key: ChannelDay) -> Day? {
  claim if @days.get(key) is some(versions) {
    result
      == if @replacements.get(key) is some(both) {
        both.consolidate(versions)
      } else {
        versions.consolidate()
      }
  } else {
    result is none
  }

  versions = try @days.get(key)
  if @replacements.get(key) is some(both) { return both.consolidate(versions) }
  versions.consolidate()
}

// Each day that rests on a tie, with the number of its half hours that do.
pub fn Archive.ties(self) -> List<(ChannelDay, Int)> {
  @count_by_day((key, versions) => @tie_count(key, versions))
}

fn Archive.tie_count(self, key: ChannelDay, versions: Versions) -> Int {
  if @replacements.get(key) is some(both) { return both.tie_count() }
  versions.tie_count()
}

// Each day whose lengths leave it in doubt, with the number of its doubtful half hours.
pub fn Archive.lengths(self) -> List<(ChannelDay, Int)> {
  claim every key: ChannelDay, count: Int {
    result.has((key, count))
      == (count > 0 and @days.get(key) is some(versions) and @lengths_count(key, versions) == count)
  }

  @count_by_day((key, versions) => @lengths_count(key, versions))
}

fn Archive.lengths_count(self, key: ChannelDay, versions: Versions) -> Int {
  claim result == (@replacements.get(key)?.lengths_count() else versions.lengths_count())

  if @replacements.get(key) is some(both) { return both.lengths_count() }
  versions.lengths_count()
}

// Each day that uses an actual reading in spite of a later substitute, with the number of its half
// hours that do.
pub fn Archive.withdrawals(self) -> List<(ChannelDay, Int)> {
  claim every key: ChannelDay, count: Int {
    result.has((key, count))
      == (count > 0
        and @days.get(key) is some(versions)
        and @withdrawn_count(key, versions) == count)
  }

  @count_by_day((key, versions) => @withdrawn_count(key, versions))
}

fn Archive.withdrawn_count(self, key: ChannelDay, versions: Versions) -> Int {
  claim result
    == if @replacements.get(key) is some(both) {
      both.withdrawn_count()
    } else {
      range_list(0, 48)
        .count(at => uses_withdrawn(versions, substitutes_for(@substitutes, key), at))
    }

  if @replacements.get(key) is some(both) { return both.withdrawn_count() }
  delivered = @substitutes.get(key) else return 0
  withdrawn_count(versions, delivered)
}

// Each added day whose meters share two or more half hours, with their number. One is normal, for
// the swap itself.
pub fn Archive.overlaps(self) -> List<(ChannelDay, Int)> {
  claim every key: ChannelDay, count: Int {
    result.has((key, count))
      == (count >= 2
        and @days.has(key)
        and @replacements.get(key) is some(both)
        and both.overlap_count() == count)
  }

  @count_by_day((key, _) => @replacements.get(key)?.overlap_count() else 0).filter(day => day.1 > 1)
}

// Sorted, and without the days whose count is 0.
fn Archive.count_by_day(
  self,
  count_of: fn(ChannelDay, Versions) -> Int,
) -> List<(ChannelDay, Int)> {
  claim every key, versions in @days {
    count_of(key, versions) <= 0 or result.has((key, count_of(key, versions)))
  }

  claim every day in result {
    day.1 > 0 and @days.get(day.0) is some(versions) and day.1 == count_of(day.0, versions)
  }

  var counts = List<(ChannelDay, Int)>()
  for key, versions in @days {
    count = count_of(key, versions)
    if count > 0 { counts.push((key, count)) }
  }

  counts.sorted()
}

// Each day that was delivered under two or more serials and isn't added up, with those serials.
pub fn Archive.mixed_serials(self) -> List<(ChannelDay, List<Text>)> {
  claim every key, serials in @serials {
    serials.size < 2 or @replacements.has(key) or result.has((key, serials.keys().sorted()))
  }

  claim every day in result {
    @serials.get(day.0) is some(serials)
      and serials.size >= 2
      and not @replacements.has(day.0)
      and day.1 == serials.keys().sorted()
  }

  var mixed = List<(ChannelDay, List<Text>)>()
  for key, serials in @serials {
    if serials.size > 1 and not @has_replacement(key) { mixed.push((key, serials.keys().sorted())) }
  }

  mixed.sorted()
}

pub fn Archive.measure(self, channel: Channel) -> Measure {
  @measures.get(channel) else panic("only a channel that was loaded is asked about")
}

// Merging these versions in would make no difference.
spec fn includes(days: Map<ChannelDay, Versions>, key: ChannelDay, versions: Versions) -> Bool {
  days.get(key) is some(kept) and kept.merged(versions) == kept
}

// So each interval of a day that was loaded has a reading that's at least as good as that day's.
pub proof fn included_readings_are_weighed(archive: Archive, key: ChannelDay, versions: Versions) {
  require includes(archive.days, key, versions)
  claim every length: Length {
    every at, reading in versions.readings(length) {
      archive.days[key].readings(length)[at].is_as_good_as(reading)
    }
  }
}

// Each reading was there before, or was delivered for that very channel, date and interval.
spec fn holds_only(
  days: Map<ChannelDay, Versions>,
  before: Map<ChannelDay, Versions>,
  delivered: [DeliveredLine],
) -> Bool {
  every key, versions in days {
    every length: Length {
      every at, reading in versions.readings(length) {
        (before.get(key) is some(kept) and kept.offers(reading, length, at))
          or any line in delivered {
            key_of(line) == key and line.versions.offers(reading, length, at)
          }
      }
    }
  }
}

spec fn gains_serials(
  serials: Map<ChannelDay, Set<Text>>,
  before: Map<ChannelDay, Set<Text>>,
  delivered: [DeliveredLine],
) -> Bool {
  every key: ChannelDay, serial: Text {
    has_serial(serials, key, serial)
      == (has_serial(before, key, serial)
        or (serial != ""
          and delivered.any(line => key_of(line) == key and line.meter.equipment.serial == serial)))
  }
}

spec fn has_serial(serials: Map<ChannelDay, Set<Text>>, key: ChannelDay, serial: Text) -> Bool {
  serials.get(key) is some(known) and known.has(serial)
}

spec fn gains_substitutes(
  known: Map<ChannelDay, List<Substitutes>>,
  before: Map<ChannelDay, List<Substitutes>>,
  delivered: [DeliveredLine],
) -> Bool {
  every key: ChannelDay, since: Moment {
    every slot in 0..288 {
      has_later(substitutes_for(known, key), slot, since)
        == (has_later(substitutes_for(before, key), slot, since)
          or delivered.any(line => key_of(line) == key and has_later_substitute(line, slot, since)))
    }
  }
}

spec fn substitutes_for(
  known: Map<ChannelDay, List<Substitutes>>,
  key: ChannelDay,
) -> [Substitutes] {
  if known.get(key) is some(found) { found } else { [] }
}

spec fn measures_agree(known: Map<Channel, Measure>, lines: [DeliveredLine]) -> Bool {
  every line in lines {
    (known.get(line.meter.channel) else line.meter.unit.measure) == line.meter.unit.measure
      and every other in lines {
        other.meter.channel != line.meter.channel
          or other.meter.unit.measure == line.meter.unit.measure
      }
  }
}

// The archive holds nothing for this day that `bound` doesn't include.
spec fn is_within(days: Map<ChannelDay, Versions>, key: ChannelDay, bound: Versions) -> Bool {
  if days.get(key) is some(kept) { bound.merged(kept) == bound } else { true }
}

spec fn are_within(lines: [DeliveredLine], key: ChannelDay, bound: Versions) -> Bool {
  every line in lines { key_of(line) != key or bound.merged(line.versions) == bound }
}
