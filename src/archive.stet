// Every day of every delivery that has been loaded.
part archive_order

import time { Date }
import ./days { Day, Length, Versions, order_and_repeats_are_ignored }
import ./deliveries { DeliveredLine, Delivery }
import ./energy { Measure }
import ./pools { Pool }
import ./records { Channel }
import ./replacements { Replacement }
import ./substitutes { Substitutes, has_later, has_later_substitute }

pub data ChannelDay { channel: Channel, date: Date }

pub ChannelDay is Ordered

pub ChannelDay is Shown {
  fn text(self) -> Text { "{@channel.meter} {@channel.suffix} {@date}" }
}

// A channel's readings can't be compared if some are in kWh and others in kVArh.
pub data MeasureChanged { channel: Channel, earlier: Measure, now: Measure }

pub type Archive { pub readonly days: Days, measures: Map<Channel, Measure> }
  claim every key, _ in @days { @measures.has(key.channel) }

pub type Days = Map<ChannelDay, StoredDay>

// `all` has each of the day's lines that isn't rejected. There's a replacement if `add` applies.
pub type StoredDay { pub readonly all: Pool, replacement: Frozen<Replacement>? = none }

// The pools whose readings are chosen apart from each other.
pub fn StoredDay.pools(self) -> List<read Pool> {
  // The claims on the warnings call this too, so they wouldn't notice a slip here.
  claim if @replacement is none { result == [@all] }
  claim if @replacement is some(both) { result == [both.first, both.second] }

  if @replacement is some(both) { [both.first, both.second] } else { [@all] }
}

pub fn Archive.new() -> Archive {
  claim result.days.size == 0 and result.measures.size == 0

  Archive { days: Map(), measures: Map() }
}

pub fn Archive.load(edit self, delivery: Delivery) {
  // Loading a delivery twice changes nothing, even if others are loaded in between.
  claim if succeeds {
    every line in delivery.lines { includes(@days, key_of(line), line.versions) }
  }

  claim every key: ChannelDay, versions: Versions {
    if includes(old @days, key, versions) { includes(@days, key, versions) }
  }

  claim if every line in delivery.lines { includes(old @days, key_of(line), line.versions) } {
    has_same_readings(@days, old @days)
  }

  // Other days are untouched, and no reading comes from another day, length or interval.
  claim every key: ChannelDay {
    delivery.lines.any(line => key_of(line) == key) or @days.get(key) == (old @days).get(key)
  }

  claim holds_only(@days, old @days, delivery.lines)

  // Whatever includes both the old day and the delivered ones also includes the new day.
  claim every key: ChannelDay, bound: Versions {
    if is_within(old @days, key, bound) and are_within(delivery.lines, key, bound) {
      is_within(@days, key, bound)
    }
  }

  // It's refused exactly if a channel would have two measures, and then none of it is loaded.
  claim succeeds == measures_agree(old @measures, delivery.lines)
  claim if fails { identical(@days, old @days) }
  claim if succeeds {
    every line in delivery.lines { @measures.get(line.meter.channel) == line.meter.unit.measure }
  }

  claim every channel, measure in old @measures { @measures.get(channel) == measure }

  // A day's serials and substitutes are exactly those that were delivered, whichever readings won.
  claim if succeeds { gains_serials(@days, old @days, delivery.lines) }
  claim if succeeds { gains_substitutes(@days, old @days, delivery.lines) }

  // Only a ruling adds a day up.
  claim every key: ChannelDay { @has_replacement(key) == (old self).has_replacement(key) }

  add_measures(edit @measures, delivery.lines)
  for at, line in delivery.lines {
    invariant holds_only(@days, old @days, delivery.lines[..at])
    invariant gains_serials(@days, old @days, delivery.lines[..at])
    invariant gains_substitutes(@days, old @days, delivery.lines[..at])

    add_line(edit @days, line)
  }
}

// For lines that won't all be loaded, but still have to agree with their channels' other lines.
pub fn Archive.load_measures(edit self, lines: [DeliveredLine]) {
  add_measures(edit @measures, lines)
}

// Call this after the last delivery, since loading doesn't bring a replacement up to date.
pub fn Archive.replace_meter(edit self, key: ChannelDay, take replacement: Replacement) {
  require @has(key)
  claim identical(@measures, old @measures)
  claim @days.get(key) is some(day)
    and day.all == (old @days)[key].all
    and day.replacement?.value == old replacement
  claim every other: ChannelDay { other == key or @days.get(other) == (old @days).get(other) }

  @days[key].replacement = Frozen.of(replacement)
}

pub fn Archive.has_replacement(self, key: ChannelDay) -> Bool {
  @days.get(key) is some(day) and day.replacement is not none
}

fn add_measures(edit measures: Map<Channel, Measure>, lines: [DeliveredLine]) {
  claim succeeds == measures_agree(old measures, lines)
  claim if succeeds {
    every line in lines { measures.get(line.meter.channel) == line.meter.unit.measure }
  }

  claim every channel, measure in old measures { measures.get(channel) == measure }

  for at, line in lines {
    invariant every channel, measure in measures {
      (old measures).get(channel) == measure
        or lines[..at].any(
          done => done.meter.channel == channel and done.meter.unit.measure == measure
        )
    }

    channel = line.meter.channel
    now = line.meter.unit.measure
    earlier = measures.get_or_insert(channel, now)
    if earlier != now { fail MeasureChanged { channel, earlier, now } }
  }
}

fn add_line(edit days: Days, line: DeliveredLine) {
  spec key = key_of(line)
  spec versions = line.versions
  claim versions_of(days, key)
    == if versions_of(old days, key) is some(kept) { kept.merged(versions) } else { versions }
  claim every other: ChannelDay { other == key or days.get(other) == (old days).get(other) }
  claim every bound: Versions {
    if is_within(old days, key, bound) and bound.merged(versions) == bound {
      is_within(days, key, bound)
    }
  }

  claim includes(days, key, versions)
  claim every other_key: ChannelDay, other: Versions {
    if includes(old days, other_key, other) { includes(days, other_key, other) }
  }

  claim if includes(old days, key, versions) { has_same_readings(days, old days) }
  claim gains_serials(days, old days, [line])
  claim gains_substitutes(days, old days, [line])

  proof order_and_repeats_are_ignored(versions, versions, versions)
  if edit days.get(key_of(line)) is some(day) {
    spec kept = day.all.versions

    // The merged day includes the new versions, and all that it included before.
    prove kept.merged(versions).merged(versions) == kept.merged(versions) by {
      order_and_repeats_are_ignored(kept, versions, versions)
    }

    prove every other: Versions {
      if kept.merged(other) == kept { kept.merged(versions).merged(other) == kept.merged(versions) }
    } by {
      order_and_repeats_are_ignored(kept, versions, other)
      order_and_repeats_are_ignored(versions, other, other)
      order_and_repeats_are_ignored(kept, other, versions)
    }

    prove every bound: Versions {
      if bound.merged(kept) == bound and bound.merged(versions) == bound {
        bound.merged(kept.merged(versions)) == bound
      }
    } by {
      order_and_repeats_are_ignored(bound, kept, versions)
    }

    day.all.add(line)
  } else {
    days[key_of(line)] = StoredDay { all: Pool(line) }
  }
}

pub fn key_of(line: DeliveredLine) -> ChannelDay {
  // The claims on `load` call this too, so they wouldn't notice a slip here.
  claim result.channel == line.meter.channel and result.date == line.date

  ChannelDay { channel: line.meter.channel, date: line.date }
}

// Sorted by meter, suffix and date.
pub fn Archive.keys(self) -> List<ChannelDay> {
  claim is_permutation(result, @days.keys()) and result.is_sorted()

  @days.keys().sorted()
}

pub fn Archive.has(self, key: ChannelDay) -> Bool { @days.has(key) }

// Returns none if the day was never delivered.
pub fn Archive.day(self, key: ChannelDay) -> Day? {
  claim if @days.get(key) is some(stored) {
    result
      == if stored.replacement is some(both) {
        both.consolidate(stored.all.versions)
      } else {
        stored.all.versions.consolidate()
      }
  } else {
    result is none
  }

  stored = try @days.get(key)
  if stored.replacement is some(both) { return both.consolidate(stored.all.versions) }
  stored.all.versions.consolidate()
}

pub fn Archive.measure(self, channel: Channel) -> Measure {
  @measures.get(channel) else panic("only a channel that was loaded is asked about")
}

spec fn versions_of(days: Days, key: ChannelDay) -> Versions? { days.get(key)?.all.versions }

spec fn has_same_readings(days: Days, before: Days) -> Bool {
  every key: ChannelDay { versions_of(days, key) == versions_of(before, key) }
}

// Merging these versions in would make no difference.
spec fn includes(days: Days, key: ChannelDay, versions: Versions) -> Bool {
  versions_of(days, key) is some(kept) and kept.merged(versions) == kept
}

// So each interval of a day that was loaded has a reading that's at least as good as that day's.
pub proof fn included_readings_are_weighed(archive: Archive, key: ChannelDay, versions: Versions) {
  require includes(archive.days, key, versions)
  claim every length: Length {
    every at, reading in versions.readings(length) {
      archive.days[key].all.versions.readings(length)[at].is_as_good_as(reading)
    }
  }
}

// Each reading was there before, or was delivered for that very channel, date and interval.
spec fn holds_only(days: Days, before: Days, delivered: [DeliveredLine]) -> Bool {
  every key, day in days {
    every length: Length {
      every at, reading in day.all.versions.readings(length) {
        (versions_of(before, key) is some(kept) and kept.offers(reading, length, at))
          or any line in delivered {
            key_of(line) == key and line.versions.offers(reading, length, at)
          }
      }
    }
  }
}

spec fn gains_serials(days: Days, before: Days, delivered: [DeliveredLine]) -> Bool {
  every key: ChannelDay, serial: Text {
    has_serial(days, key, serial)
      == (has_serial(before, key, serial)
        or (serial != ""
          and delivered.any(line => key_of(line) == key and line.meter.equipment.serial == serial)))
  }
}

spec fn has_serial(days: Days, key: ChannelDay, serial: Text) -> Bool {
  days.get(key) is some(day) and day.all.serials.has(serial)
}

spec fn gains_substitutes(days: Days, before: Days, delivered: [DeliveredLine]) -> Bool {
  every key: ChannelDay, since: Moment {
    every slot in 0..288 {
      has_later(substitutes_for(days, key), slot, since)
        == (has_later(substitutes_for(before, key), slot, since)
          or delivered.any(line => key_of(line) == key and has_later_substitute(line, slot, since)))
    }
  }
}

spec fn substitutes_for(days: Days, key: ChannelDay) -> [Substitutes] {
  if days.get(key) is some(day) { day.all.substitutes } else { [] }
}

spec fn measures_agree(known: Map<Channel, Measure>, lines: [DeliveredLine]) -> Bool {
  every line in lines {
    (known.get(line.meter.channel) else line.meter.unit.measure) == line.meter.unit.measure
      and every other in lines {
        other.meter.channel != line.meter.channel
          or other.meter.unit.measure == line.meter.unit.measure
      }
  }
}

// The archive holds nothing for this day that `bound` doesn't include.
spec fn is_within(days: Days, key: ChannelDay, bound: Versions) -> Bool {
  if versions_of(days, key) is some(kept) { bound.merged(kept) == bound } else { true }
}

spec fn are_within(lines: [DeliveredLine], key: ChannelDay, bound: Versions) -> Bool {
  every line in lines { key_of(line) != key or bound.merged(line.versions) == bound }
}
