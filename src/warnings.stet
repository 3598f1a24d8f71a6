// The six warnings that make a day doubtful: their names, their order, their messages and the days
// that get them.
import ./archive { Archive, ChannelDay }
import ./deliveries { DeliveredLine }
import ./labels { Label }
import ./ruled_lines { RuledLines }
import ./rulings { Rulings }

// They're printed in this order, and the queries give these names in it too.
pub type Kind = tie | serials | lengths | withdrawn | resent | overlap

// The last two fields are only set for the kinds whose messages give them.
pub data Warning { kind: Kind, key: ChannelDay, half_hours: Int = 0, serials: List<Text> = [] }

pub fn Warning.message(self) -> Text {
  half_hours = @half_hours.with_noun("half hour", "half hours")
  problem: Text = match @kind {
    :tie => "versions of the same quality and revision disagree in {half_hours}, "
      + "so the smaller were kept"
    :serials => "delivered under the serials {@serials.join(", ")}, "
      + "so one meter's readings may have replaced another's"
    :lengths => "readings of different lengths leave {half_hours} in doubt"
    :withdrawn => "later substitutes may have withdrawn the actual readings used in {half_hours}"
    :resent => "a rejected line may have been resent with a later revision"
    :overlap => "the two meters' readings overlap in {half_hours}, "
      + "so some energy may have been added twice"
  }

  "{@key}: {problem}"
}

// Sorted by kind, and then by day. Call this once the rulings are settled.
pub fn find_all(archive: Archive, ruled: RuledLines) -> List<Warning> {
  Kind.all.flat_map(kind => find(kind, archive, ruled))
}

// Sorted by day.
pub fn find(kind: Kind, archive: Archive, ruled: RuledLines) -> List<Warning> {
  match kind {
    :tie => counted(kind, archive.ties())
    :serials => archive.mixed_serials().map(((key, serials)) => Warning { kind, key, serials })
    :lengths => counted(kind, archive.lengths())
    :withdrawn => counted(kind, archive.withdrawals())
    :resent => resent_days(ruled).map(key => Warning { kind, key })
    :overlap => counted(kind, archive.overlaps())
  }
}

fn counted(kind: Kind, days: [(ChannelDay, Int)]) -> List<Warning> {
  days.map(((key, half_hours)) => Warning { kind, key, half_hours })
}

// The archive can't tell, since rejected lines never get there.
fn resent_days(ruled: RuledLines) -> List<ChannelDay> {
  claim every key: ChannelDay {
    result.has(key) == (ruled.lines.get(key) is some(lines) and is_resent(lines, ruled.rulings))
  }

  ruled.lines.keys().filter(key => has_resent_line(ruled.lines[key], ruled.rulings)).sorted()
}

fn has_resent_line(lines: [DeliveredLine], rulings: Rulings) -> Bool {
  claim result == is_resent(lines, rulings)

  rejected = lines.filter(line => rulings.on(line) == :reject).map(Label.of)
  if rejected.is_empty() { return false }
  kept = lines.filter(line => rulings.on(line) != :reject).map(Label.of)
  kept.any(label => rejected.any(earlier => label.repeats(earlier)))
}

// The `resent` warning in README.md, written apart from the code that it checks.
spec fn is_resent(lines: [DeliveredLine], rulings: Rulings) -> Bool {
  opaque

  any first in lines {
    any again in lines {
      rulings.on(first) == :reject
        and rulings.on(again) != :reject
        and Label.of(again).revised > Label.of(first).revised
        and Label { ..Label.of(again), revised: Label.of(first).revised } == Label.of(first)
    }
  }
}
