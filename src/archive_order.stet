// Proves that the order of the deliveries makes no difference. The program never calls this code.
part of archive

// Any order can be reached from any other by swapping neighbors like this.
pub fn order_is_ignored(archive: Archive, a: Delivery, b: Delivery, key: ChannelDay) -> Bool {
  claim if succeeds { result }

  forward = day_after(archive, a, b, key)
  backward = day_after(archive, b, a, key)
  if forward is some(one) and backward is some(other) {
    // Each includes the other, so they're equal.
    prove one.merged(other) == one and other.merged(one) == other
    proof order_and_repeats_are_ignored(one, other, other)
  }

  forward == backward
}

// The result is the least that includes all three.
fn day_after(archive: Archive, first: Delivery, second: Delivery, key: ChannelDay) -> Versions? {
  claim if succeeds {
    (result is not none)
      == (archive.days.has(key)
        or first.lines.any(line => key_of(line) == key)
        or second.lines.any(line => key_of(line) == key))
  }

  claim if succeeds and result is some(day) { includes_all(day, archive, first, second, key) }
  claim if succeeds and result is some(day) {
    every bound: Versions {
      if includes_all(bound, archive, first, second, key) { bound.merged(day) == bound }
    }
  }

  var loaded = copy archive
  if archive.days.get(key) is some(stored) {
    spec kept = stored.all.versions
    proof order_and_repeats_are_ignored(kept, kept, kept)
    prove includes(archive.days, key, kept)
  }

  loaded.load(first)
  spec between = loaded.days
  loaded.load(second)
  prove every line in first.lines { includes(loaded.days, key_of(line), line.versions) }
  prove if versions_of(archive.days, key) is some(kept) { includes(loaded.days, key, kept) }
  prove every bound: Versions {
    if includes_all(bound, archive, first, second, key) {
      is_within(between, key, bound) and is_within(loaded.days, key, bound)
    }
  }

  loaded.days.get(key)?.all.versions
}

spec fn includes_all(
  bound: Versions,
  archive: Archive,
  a: Delivery,
  b: Delivery,
  key: ChannelDay,
) -> Bool {
  is_within(archive.days, key, bound)
    and are_within(a.lines, key, bound)
    and are_within(b.lines, key, bound)
}
