// What it means for a half hour to be doubtful, and what can be trusted of one that isn't. None of
// this is built into the program.
part of days

// On a day with no warning, each minute of an actual half hour has its latest actual reading.
pub proof fn no_correction_is_lost_in_silence(versions: Versions, quarter: Int, other: Length) {
  require 0 <= quarter < 96
  claim if versions.doubtful_count() == 0
      and versions.half_hour(quarter / 2).mark.quality == :actual {
    not versions.is_ever_better(quarter, other, versions.used_length(quarter))
  }

  prove if versions.doubtful_count() == 0 {
    not versions.is_in_doubt(range_list(0, 48)[quarter / 2])
  }

  actual_is_only_beaten_in_doubt(versions, quarter / 2, other)
}

// On a day with no warning, readings that tie with a half hour's for every minute give its amount.
pub proof fn no_tie_is_broken_in_silence(
  versions: Versions,
  at: Int,
  first: Length,
  second: Length,
) {
  require 0 <= at < 48, versions.can_cover(first, second)
  require versions.is_tie(2 * at, versions.used_length(2 * at), first)
  require versions.is_tie(2 * at + 1, versions.used_length(2 * at + 1), second)
  claim if versions.doubtful_count() == 0 {
    versions.half_hour(at).energy.units
      == versions.cover(at, first, second).sum(part => part.energy.units)
  }

  prove if versions.doubtful_count() == 0 { not versions.is_in_doubt(range_list(0, 48)[at]) }

  tie_is_even_or_in_doubt(versions, at, first, second)
}

spec fn Versions.is_tie(self, quarter: Int, one: Length, other: Length) -> Bool {
  require 0 <= quarter < 96

  not (@is_ever_better(quarter, one, other) or @is_ever_better(quarter, other, one))
}

// The `lengths` warning in README.md, written apart from the code that it checks.
spec fn Versions.is_in_doubt(self, at: Int) -> Bool {
  opaque

  0 <= at < 48
    and (ties_unevenly(@halves.get(at), @used(at))
      or @is_quarter_in_doubt(2 * at, @used_length(2 * at))
      or @is_quarter_in_doubt(2 * at + 1, @used_length(2 * at + 1)))
}

spec fn Versions.is_quarter_in_doubt(self, quarter: Int, used: Length) -> Bool {
  require 0 <= quarter < 96

  @is_ever_corrected(quarter, used)
    or (used == :five_minutes
      and ties_unevenly(@quarters.get(quarter), @within_quarter(used, quarter)))
}

spec fn Versions.is_ever_corrected(self, quarter: Int, used: Length) -> Bool {
  any slot in 3 * quarter..3 * quarter + 3 {
    any length: Length {
      @reading_at(slot, used) is some(own)
        and @reading_at(slot, length) is some(other)
        and own.quality().is_firm()
        and other.quality() == own.quality()
        and other.revised() > own.revised()
    }
  }
}

spec fn ties_unevenly(longer: Reading?, parts: [Reading]) -> Bool {
  longer is some(whole)
    and parts.all(part => part.ties_with(whole))
    and parts.sum(part => part.energy.units) != whole.energy.units
}
