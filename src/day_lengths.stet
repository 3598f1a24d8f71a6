// Which half hours the `lengths` warning counts, and what can be trusted of the others. None of
// this is built into the program.
part of days

// Unless it's counted, an actual half hour has the latest actual reading for each of its minutes.
pub proof fn no_correction_is_lost_in_silence(versions: Versions, quarter: Int, other: Length) {
  require 0 <= quarter < 96
  claim if not versions.counts_for_lengths(quarter / 2)
      and versions.half_hour(quarter / 2).mark.quality == :actual {
    not versions.is_ever_better(quarter, other, versions.used_length(quarter))
  }

  beaten_actual_is_counted(versions, quarter / 2, other)
}

// Unless a half hour is counted, readings that tie with its own for every minute give its amount.
pub proof fn no_tie_is_broken_in_silence(
  versions: Versions,
  at: Int,
  first: Length,
  second: Length,
) {
  require 0 <= at < 48, versions.can_cover(first, second)
  require versions.is_tie(2 * at, versions.used_length(2 * at), first)
  require versions.is_tie(2 * at + 1, versions.used_length(2 * at + 1), second)
  claim if not versions.counts_for_lengths(at) {
    versions.half_hour(at).energy.units
      == versions.cover(at, first, second).sum(part => part.energy.units)
  }

  tie_is_even_or_counted(versions, at, first, second)
}

spec fn Versions.is_tie(self, quarter: Int, one: Length, other: Length) -> Bool {
  require 0 <= quarter < 96

  not (@is_ever_better(quarter, one, other) or @is_ever_better(quarter, other, one))
}

// The `lengths` warning in README.md, written apart from the code that it checks.
pub spec fn Versions.counts_for_lengths(self, at: Int) -> Bool {
  opaque

  0 <= at < 48
    and (ties_unevenly(@halves.get(at), @used(at))
      or @quarter_counts_for_lengths(2 * at, @used_length(2 * at))
      or @quarter_counts_for_lengths(2 * at + 1, @used_length(2 * at + 1)))
}

spec fn Versions.quarter_counts_for_lengths(self, quarter: Int, used: Length) -> Bool {
  require 0 <= quarter < 96

  @is_ever_corrected(quarter, used)
    or (used == :five_minutes
      and ties_unevenly(@quarters.get(quarter), @within_quarter(used, quarter)))
}

spec fn Versions.is_ever_corrected(self, quarter: Int, used: Length) -> Bool {
  any slot in 3 * quarter..3 * quarter + 3 {
    any length: Length {
      @reading_at(slot, used) is some(own)
        and @reading_at(slot, length) is some(other)
        and own.quality().is_firm()
        and other.quality() == own.quality()
        and other.revised() > own.revised()
    }
  }
}

spec fn ties_unevenly(longer: Reading?, parts: [Reading]) -> Bool {
  longer is some(whole)
    and parts.all(part => part.ties_with(whole))
    and parts.sum(part => part.energy.units) != whole.energy.units
}
