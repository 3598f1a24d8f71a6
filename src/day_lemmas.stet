// Two more harms that never happen to a day, and then the steps that the proofs of days.stet need.
part of days

// A half hour is at least as good as any firm readings that cover it, whatever their lengths.
pub proof fn no_firm_cover_is_passed_over(
  versions: Versions,
  at: Int,
  first: Length,
  second: Length,
) {
  require 0 <= at < 48, versions.can_cover(first, second)
  claim every quality: Quality {
    if quality.is_firm()
        and versions.cover(at, first, second).all(part => part.rank() >= quality.rank) {
      versions.consolidate().half_hours[at].mark.quality.rank >= quality.rank
    }
  }
}

// Whatever their length and however late they are, estimates leave a firm half hour as it was.
pub proof fn estimates_change_nothing_firm(kept: Versions, estimates: Versions, at: Int) {
  require 0 <= at < 48
  require every length: Length {
    estimates.readings(length).all(each => not each.quality().is_firm())
  }

  claim if kept.half_hour(at).mark.quality.is_firm() {
    kept.merged(estimates).half_hour(at) == kept.half_hour(at)
  }

  used_is_kept(kept, kept.merged(estimates), at)
}

pub proof fn firm_slot_is_used(versions: Versions, slot: Int) {
  require 0 <= slot < 288
  claim versions.used_at(slot).quality().is_firm() == any length: Length {
    versions.reading_at(slot, length) is some(found) and found.quality().is_firm()
  }

  used_is_fair(versions, slot / 6)
}

// Only readings that aren't firm have been added or changed.
spec fn has_same_firm(before: [Reading], after: [Reading]) -> Bool {
  before.size <= after.size and every at, reading in after {
    if at < before.size and before[at].quality().is_firm() {
      reading == before[at]
    } else {
      not reading.quality().is_firm()
    }
  }
}

spec fn all_firm(parts: [Reading]) -> Bool { parts.all(part => part.quality().is_firm()) }

proof fn quarter_is_kept(before: Versions, after: Versions, quarter: Int) {
  require 0 <= quarter < 96
  require has_same_firm(before.fives, after.fives), has_same_firm(before.quarters, after.quarters)

  spec was = before.within_quarter(before.shorter_length(quarter), quarter)
  spec now = after.within_quarter(after.shorter_length(quarter), quarter)
  claim if was.size > 0 and all_firm(was) { now == was }
  claim if not all_firm(was) { not all_firm(now) }
  claim if was.size == 0 { now.size == 0 or not all_firm(now) }
}

proof fn used_is_kept(before: Versions, after: Versions, at: Int) {
  require 0 <= at < 48
  require has_same_firm(before.fives, after.fives), has_same_firm(before.quarters, after.quarters)
  require has_same_firm(before.halves, after.halves)
  claim if all_firm(before.used(at)) { after.used(at) == before.used(at) }

  quarter_is_kept(before, after, 2 * at)
  quarter_is_kept(before, after, 2 * at + 1)
}

// Names the lengths that `is_fairly_made` says exist.
proof fn used_is_fair(versions: Versions, at: Int) {
  require 0 <= at < 48

  spec first = versions.used_length(2 * at)
  spec second = versions.used_length(2 * at + 1)
  claim versions.can_cover(first, second) and versions.used(at) == versions.cover(at, first, second)
  claim versions.keeps_firm_readings(2 * at, first)
  claim versions.keeps_firm_readings(2 * at + 1, second)
  claim not versions.is_outdone(at, first, second)

  quarter_is_weighed(versions, 2 * at)
  quarter_is_weighed(versions, 2 * at + 1)
}

// How the readings that a quarter would use compare with those of each other length.
proof fn quarter_is_weighed(versions: Versions, quarter: Int) {
  require 0 <= quarter < 96

  spec chosen = versions.shorter_length(quarter)
  spec parts = versions.within_quarter(chosen, quarter)
  claim every length: Length { not versions.is_ever_better(quarter, length, length) }
  claim every other: Length {
    if other != :half_hour and versions.is_ever_better(quarter, other, chosen) {
      versions.is_ever_better(quarter, chosen, other)
    }
  }

  claim if versions.halves.get(quarter / 2) is some(whole) {
    versions.is_ever_better(quarter, chosen, :half_hour) == parts.any(part => beats(part, whole))
      and versions.is_ever_better(quarter, :half_hour, chosen)
        == parts.any(part => beats(whole, part))
  }

  // If any shorter length is nowhere worse than the half hour, the chosen one stands up to it too.
  claim every other: Length {
    if versions.halves.get(quarter / 2) is some(whole)
        and other != :half_hour
        and versions.readings(other).size > 0
        and not versions.is_ever_better(quarter, :half_hour, other) {
      (whole.quality() == :estimated and parts.any(part => part.quality().is_firm()))
        or (parts.size > 0
          and parts.all(part => part.rank() >= whole.rank())
          and (parts.any(part => beats(part, whole))
            or not (parts.any(part => beats(whole, part))
              or versions.is_ever_better(quarter, other, :half_hour))))
    }
  }
}

proof fn beaten_actual_is_counted(versions: Versions, at: Int, other: Length) {
  require 0 <= at < 48
  claim if not versions.counts_for_lengths(at)
      and versions.used(at).all(part => part.quality() == :actual) {
    not versions.is_ever_better(2 * at, other, versions.used_length(2 * at))
      and not versions.is_ever_better(2 * at + 1, other, versions.used_length(2 * at + 1))
  }
}

proof fn tie_is_even_or_counted(versions: Versions, at: Int, first: Length, second: Length) {
  require 0 <= at < 48, versions.can_cover(first, second)
  require versions.is_tie(2 * at, versions.used_length(2 * at), first)
  require versions.is_tie(2 * at + 1, versions.used_length(2 * at + 1), second)
  claim versions.counts_for_lengths(at)
    or units_of(versions.used(at)) == units_of(versions.cover(at, first, second))

  quarter_is_weighed(versions, 2 * at)
  quarter_is_weighed(versions, 2 * at + 1)
  quarter_tie_is_weighed(versions, 2 * at, first)
  quarter_tie_is_weighed(versions, 2 * at + 1, second)
}

spec fn units_of(parts: [Reading]) -> Int { parts.sum(part => part.energy.units) }

// What follows if the readings of another length tie with those that a quarter might use.
proof fn quarter_tie_is_weighed(versions: Versions, quarter: Int, other: Length) {
  require 0 <= quarter < 96, versions.readings(other).size > 0

  spec chosen = versions.shorter_length(quarter)
  spec parts = versions.within_quarter(chosen, quarter)
  claim if other != :half_hour and versions.is_tie(quarter, chosen, other) {
    versions.quarter_counts_for_lengths(quarter, chosen)
      or units_of(parts) == units_of(versions.within_quarter(other, quarter))
  }

  claim if versions.halves.get(quarter / 2) is some(whole)
      and versions.is_tie(quarter, chosen, :half_hour) {
    parts.all(part => part.ties_with(whole))
  }
}

proof fn grouping_is_ignored(a: List<Reading>, b: List<Reading>, c: List<Reading>, size: u16) {
  require a.size == 0 or a.size == size,
    b.size == 0 or b.size == size,
    c.size == 0 or c.size == size
  claim merge_readings(merge_readings(a, b), c) == merge_readings(a, merge_readings(b, c))

  if a.size > 0 and b.size > 0 and c.size > 0 {
    prove every at in 0..a.size {
      better(better(a[at], b[at]), c[at]) == better(a[at], better(b[at], c[at]))
    }
  }
}
