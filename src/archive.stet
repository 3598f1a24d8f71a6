// Every day of every delivery that has been loaded.
import time { Date }
import ./days { Day, Versions, order_and_repeats_are_ignored }
import ./deliveries { DeliveredDay, Delivery }
import ./energy { Measure }
import ./records { Channel }

pub data ChannelDay { channel: Channel, date: Date }

pub ChannelDay is Ordered

pub ChannelDay is Shown {
  fn text(self) -> Text { "{@channel.meter} {@channel.suffix} {@date}" }
}

// A channel's readings can't be compared if some are in kWh and others in kVArh.
pub data MeasureChanged { channel: Channel, earlier: Measure, now: Measure }

pub type Archive { days: Map<ChannelDay, Versions>, measures: Map<Channel, Measure> }

pub fn Archive.new() -> Archive { Archive { days: Map(), measures: Map() } }

pub fn Archive.load(edit self, delivery: Delivery) {
  // Loading a delivery twice changes nothing, even if others are loaded in between.
  claim if succeeds {
    every day in delivery.days { includes(@days, key_of(day), day.versions) }
  }

  claim every key: ChannelDay, versions: Versions {
    if includes(old @days, key, versions) { includes(@days, key, versions) }
  }

  claim if every day in delivery.days { includes(old @days, key_of(day), day.versions) } {
    identical(@days, old @days)
  }

  for day in delivery.days {
    channel = day.meter.channel
    now = day.meter.unit.measure
    earlier = @measures.get_or_insert(channel, now)
    if earlier != now { fail MeasureChanged { channel, earlier, now } }
  }

  for day in delivery.days { add_versions(edit @days, key_of(day), day.versions) }
}

fn add_versions(edit days: Map<ChannelDay, Versions>, key: ChannelDay, versions: Versions) {
  claim includes(days, key, versions)
  claim every other_key: ChannelDay, other: Versions {
    if includes(old days, other_key, other) { includes(days, other_key, other) }
  }

  claim if includes(old days, key, versions) { identical(days, old days) }

  proof order_and_repeats_are_ignored(versions, versions, versions)
  if edit days.get(key) is some(kept) {
    // The merged day includes the new versions, and all that it included before.
    prove kept.merged(versions).merged(versions) == kept.merged(versions) by {
      order_and_repeats_are_ignored(kept, versions, versions)
    }

    prove every other: Versions {
      if kept.merged(other) == kept { kept.merged(versions).merged(other) == kept.merged(versions) }
    } by {
      order_and_repeats_are_ignored(kept, versions, other)
      order_and_repeats_are_ignored(versions, other, other)
      order_and_repeats_are_ignored(kept, other, versions)
    }

    kept = kept.merged(versions)
  } else {
    days[key] = versions
  }
}

fn key_of(day: DeliveredDay) -> ChannelDay {
  ChannelDay { channel: day.meter.channel, date: day.date }
}

// Sorted by meter, suffix and date.
pub fn Archive.keys(self) -> List<ChannelDay> { @days.keys().sorted() }

pub fn Archive.has(self, key: ChannelDay) -> Bool { @days.has(key) }

// Returns none if the day was never delivered.
pub fn Archive.day(self, key: ChannelDay) -> Day? { (try @days.get(key)).consolidate() }

// Each day that rests on a disputed reading, with the number of its half hours that do.
pub fn Archive.disputes(self) -> List<(ChannelDay, Int)> {
  var disputes = List<(ChannelDay, Int)>()
  for key, versions in @days {
    count = versions.disputed_count()
    if count > 0 { disputes.push((key, count)) }
  }

  disputes.sorted()
}

pub fn Archive.measure(self, channel: Channel) -> Measure {
  @measures.get(channel) else panic("only a channel that was loaded is asked about")
}

// Merging these versions in would make no difference.
spec fn includes(days: Map<ChannelDay, Versions>, key: ChannelDay, versions: Versions) -> Bool {
  days.get(key) is some(kept) and kept.merged(versions) == kept
}
