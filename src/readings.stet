// One version of one interval, and the choice between two versions of it.
import ./energy { IntervalEnergy }

// A higher rank is better. The flag is how a file writes it.
pub table Quality | rank: Int | flag: Str {
  missing         | 0         | "N"
  estimated       | 1         | "E"
  substituted     | 2         | "S"
  final           | 3         | "F"
  actual          | 4         | "A"
}

// Other claims compare ranks, so this one ties them to the order in README.md.
claim Quality.actual.rank
  > Quality.final.rank
  > Quality.substituted.rank
  > Quality.estimated.rank
  > Quality.missing.rank

// Better than an estimate.
pub spec fn Quality.is_firm(self) -> Bool { self is :actual | :final | :substituted }

// What a quality record says about a run of intervals. Any of the texts may be empty.
pub data Mark { quality: Quality, method: Text = "", reason: Text = "", description: Text = "" }

// The parts of a meter header that change when a meter is replaced or reconfigured.
pub data Equipment { configuration: Text, register: Text, data_stream: Text, serial: Text }

// What the readings of one run have in common.
pub data Source { mark: Mark, revised: Moment, equipment: Frozen<Equipment> }

pub data Reading {
  energy: IntervalEnergy,
  source: Frozen<Source>,
  has_tie: Bool = false,  // Another version has this quality and revision, but more energy.
}

pub fn Reading.quality(self) -> Quality { @source.mark.quality }
pub fn Reading.rank(self) -> Int { @quality().rank }
pub fn Reading.revised(self) -> Moment { @source.revised }

pub fn Reading.is_firm(self) -> Bool {
  claim result == @quality().is_firm()

  @rank() > Quality.estimated.rank
}

// Quality comes first, so a revision only decides between readings of the same quality.
fn Reading.outranks(self, other: Reading) -> Bool {
  @rank() > other.rank() or (@rank() == other.rank() and @revised() > other.revised())
}

// Both are firm and of one quality, and this one was revised later.
pub fn Reading.corrects(self, other: Reading) -> Bool {
  @is_firm() and @rank() == other.rank() and @revised() > other.revised()
}

// Orders sources of the same quality and revision. The order means nothing, but having one keeps
// the output from depending on which delivery came first.
fn Source.tie_key(self) -> (Str, Str, Str, Str, Str, Str, Str) {
  (
    @mark.method,
    @mark.reason,
    @mark.description,
    @equipment.configuration,
    @equipment.register,
    @equipment.data_stream,
    @equipment.serial,
  )
}

// Chooses between two versions of the same interval. If nothing says which is right, it keeps the
// smaller, so that the customer isn't overcharged.
pub fn better(a: Reading, b: Reading) -> Reading {
  claim result.is_version(a) or result.is_version(b)
  claim result.is_as_good_as(a) and result.is_as_good_as(b)

  // An estimate never replaces an actual reading, on whichever side it arrives.
  claim if a.quality() == :actual and b.quality() == :estimated { result == a }
  claim if b.quality() == :actual and a.quality() == :estimated { result == b }

  // A tie between different amounts is remembered until it's outranked.
  claim result.has_tie
    == ((result.ties_with(a) and (a.has_tie or a.energy != result.energy))
      or (result.ties_with(b) and (b.has_tie or b.energy != result.energy)))

  if a.outranks(b) { return a }
  if b.outranks(a) { return b }

  keeps_a = if a.energy == b.energy {
    a.source.tie_key() <= b.source.tie_key()
  } else {
    a.energy < b.energy
  }

  kept = if keeps_a { a } else { b }
  Reading { ..kept, has_tie: a.has_tie or b.has_tie or a.energy != b.energy }
}

pub spec fn Reading.is_version(self, other: Reading) -> Bool {
  @energy == other.energy and @source == other.source
}

// It has the better quality, or else the later revision, or else no more energy.
pub spec fn Reading.is_as_good_as(self, other: Reading) -> Bool {
  (own, others) = (@source, other.source)
  if own.mark.quality != others.mark.quality {
    return own.mark.quality.rank > others.mark.quality.rank
  }

  if own.revised != others.revised { return own.revised > others.revised }
  @energy <= other.energy
}

pub spec fn Reading.ties_with(self, other: Reading) -> Bool {
  @source.mark.quality == other.source.mark.quality and @source.revised == other.source.revised
}

// Together, these mean that the choice depends only on which versions were seen.
pub proof fn order_and_repeats_are_ignored(a: Reading, b: Reading, c: Reading) {
  claim better(a, a) == a
  claim better(a, b) == better(b, a)
  claim better(better(a, b), c) == better(a, better(b, c))
}
