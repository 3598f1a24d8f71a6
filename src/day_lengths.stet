// Which half hours the `lengths` warning counts, and what can be trusted of a day that has none.
// None of this is built into the program.
part of days

// Without the warning, each minute of an actual half hour has its latest actual reading.
pub proof fn no_correction_is_lost_in_silence(versions: Versions, quarter: Int, other: Length) {
  require 0 <= quarter < 96
  claim if versions.lengths_count() == 0
      and versions.half_hour(quarter / 2).mark.quality == :actual {
    not versions.is_ever_better(quarter, other, versions.used_length(quarter))
  }

  prove if versions.lengths_count() == 0 {
    not versions.counts_for_lengths(range_list(0, 48)[quarter / 2])
  }

  beaten_actual_is_counted(versions, quarter / 2, other)
}

// Without the warning, readings that tie with a half hour's for every minute give its amount.
pub proof fn no_tie_is_broken_in_silence(
  versions: Versions,
  at: Int,
  first: Length,
  second: Length,
) {
  require 0 <= at < 48, versions.can_cover(first, second)
  require versions.is_tie(2 * at, versions.used_length(2 * at), first)
  require versions.is_tie(2 * at + 1, versions.used_length(2 * at + 1), second)
  claim if versions.lengths_count() == 0 {
    versions.half_hour(at).energy.units
      == versions.cover(at, first, second).sum(part => part.energy.units)
  }

  prove if versions.lengths_count() == 0 { not versions.counts_for_lengths(range_list(0, 48)[at]) }

  tie_is_even_or_counted(versions, at, first, second)
}

spec fn Versions.is_tie(self, quarter: Int, one: Length, other: Length) -> Bool {
  require 0 <= quarter < 96

  not (@is_ever_better(quarter, one, other) or @is_ever_better(quarter, other, one))
}

// The `lengths` warning in README.md, written apart from the code that it checks.
spec fn Versions.counts_for_lengths(self, at: Int) -> Bool {
  opaque

  0 <= at < 48
    and (ties_unevenly(@halves.get(at), @used(at))
      or @quarter_counts_for_lengths(2 * at, @used_length(2 * at))
      or @quarter_counts_for_lengths(2 * at + 1, @used_length(2 * at + 1)))
}

spec fn Versions.quarter_counts_for_lengths(self, quarter: Int, used: Length) -> Bool {
  require 0 <= quarter < 96

  @is_ever_corrected(quarter, used)
    or (used == :five_minutes
      and ties_unevenly(@quarters.get(quarter), @within_quarter(used, quarter)))
}

spec fn Versions.is_ever_corrected(self, quarter: Int, used: Length) -> Bool {
  any slot in 3 * quarter..3 * quarter + 3 {
    any length: Length {
      @reading_at(slot, used) is some(own)
        and @reading_at(slot, length) is some(other)
        and own.quality().is_firm()
        and other.quality() == own.quality()
        and other.revised() > own.revised()
    }
  }
}

spec fn ties_unevenly(longer: Reading?, parts: [Reading]) -> Bool {
  longer is some(whole)
    and parts.all(part => part.ties_with(whole))
    and parts.sum(part => part.energy.units) != whole.energy.units
}
