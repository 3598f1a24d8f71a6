// The rules for intervals of different lengths.
import ./energy { Energy }
import ./readings { Mark, Quality, Reading }

// One interval of the consolidated file.
pub data HalfHour { energy: Energy, mark: Mark, is_disputed: Bool }

// Adds up the readings that make a half hour. The first of the worst gives the method and reason.
pub fn combine(parts: [Reading]) -> HalfHour {
  require not parts.is_empty()
  claim result.energy.units == parts.sum(part => part.energy.units)
  claim every part in parts { result.mark.quality.rank <= part.rank() }
  claim any part in parts { result.mark == part.source.mark }

  worst = parts.min_by(part => part.rank()) else panic("there's at least one part")
  HalfHour {
    energy: parts.sum(part => part.energy),
    mark: worst.source.mark,
    is_disputed: parts.any(part => part.is_disputed),
  }
}

// Chooses between one reading and the shorter ones that cover the same time. Either may be absent.
pub fn choose(longer: Reading?, take shorter: List<Reading>) -> List<Reading> {
  claim result == old shorter or (longer is some(whole) and result == [whole])

  // An estimate never replaces an actual reading, whichever of them is the longer.
  claim if longer?.quality() == :estimated
      and (old shorter).any(part => part.quality() == :actual) {
    result == old shorter
  }

  claim if longer?.quality() == :actual { result.all(part => part.quality() == :actual) }

  if longer is some(whole) and replaces(whole, shorter) { [whole] } else { shorter }
}

fn replaces(whole: Reading, parts: [Reading]) -> Bool {
  has_worse = parts.any(part => part.rank() < whole.rank())
  has_better = parts.any(part => part.rank() > whole.rank())

  // Combined, the parts would have the worse quality, but an estimate mustn't erase a better one.
  if has_worse and has_better { return whole.rank() > Quality.estimated.rank }
  if has_worse { return true }
  if has_better { return false }

  parts.all(part => part.revised() < whole.revised())
}
