// The rules for intervals of different lengths.
import ./energy { Energy }
import ./readings { Mark, Quality, Reading }

// One interval of the consolidated file.
pub data HalfHour { energy: Energy, mark: Mark, has_tie: Bool }

// Adds up the readings that make a half hour. The first of the worst gives the method and reason.
pub fn combine(parts: [Reading]) -> HalfHour {
  require not parts.is_empty()
  claim result.is_combined_from(parts)
  claim 0 <= result.energy.units < parts.size * Energy(10_000_000_000).units

  worst = parts.min_by(part => part.rank()) else panic("there's at least one part")
  HalfHour {
    energy: parts.sum(part => part.energy),
    mark: worst.source.mark,
    has_tie: parts.any(part => part.has_tie),
  }
}

// It has exactly the parts' energy and the mark of the first of the worst, and has a tie if any
// part has.
pub spec fn HalfHour.is_combined_from(self, parts: [Reading]) -> Bool {
  @energy.units == parts.sum(part => part.energy.units)
    and (every part in parts { @mark.quality.rank <= part.rank() })
    and (any at, worst in parts {
      @mark == worst.source.mark and every before in 0..at { parts[before].rank() > worst.rank() }
    })
    and @has_tie == parts.any(part => part.has_tie)
}

// Chooses between one reading and the shorter ones that cover the same time. Either may be absent.
pub fn choose(longer: Reading?, take shorter: List<Reading>) -> List<Reading> {
  claim if longer is some(whole) and is_preferred(whole, old shorter) {
    result == [whole]
  } else {
    result == old shorter
  }

  // An estimate never replaces an actual reading, whichever of them is the longer.
  claim if longer?.quality() == :estimated
      and (old shorter).any(part => part.quality() == :actual) {
    result == old shorter
  }

  claim if longer?.quality() == :actual { result.all(part => part.quality() == :actual) }

  if longer is some(whole) and replaces(whole, shorter) { [whole] } else { shorter }
}

fn replaces(whole: Reading, parts: [Reading]) -> Bool {
  if parts.is_empty() { return true }

  has_worse = parts.any(part => part.rank() < whole.rank())
  has_better = parts.any(part => part.rank() > whole.rank())

  // Combined, the parts would have the worse quality, but an estimate mustn't erase a better one.
  if has_worse and has_better { return whole.rank() > Quality.estimated.rank }
  if has_worse { return true }
  if has_better { return false }

  has_earlier = parts.any(part => part.revised() < whole.revised())
  has_later = parts.any(part => part.revised() > whole.revised())
  has_earlier and not has_later
}

// Whether it was a guess to keep these shorter readings over the longer one for the same time.
pub fn lengths_disagree(longer: Reading?, kept: [Reading]) -> Bool {
  whole = longer else return false
  if kept.any(part => whole.corrects(part)) { return true }

  is_tie = kept.all(part => part.rank() == whole.rank() and part.revised() == whole.revised())
  is_tie and kept.sum(part => part.energy) != whole.energy
}

// Step 2 of "How a value is chosen" in README.md, written apart from the code that it checks.
pub spec fn is_preferred(longer: Reading, shorter: [Reading]) -> Bool {
  if longer.quality() == :estimated and shorter.any(part => part.quality().is_firm()) {
    return false
  }

  shorter.is_empty()
    or shorter.any(part => part.rank() < longer.rank())
    or (shorter.all(part => part.quality() == longer.quality())
      and shorter.all(part => part.revised() <= longer.revised())
      and shorter.any(part => part.revised() < longer.revised()))
}
