// The six warnings that make a day doubtful: their names, their order, their messages and the days
// that get them.
part warning_rules

import ./archive { Archive, ChannelDay }
import ./days { half_hours_per_day }
import ./deliveries { DeliveredLine }
import ./labels { Label }
import ./pools { Pool }
import ./replacements { firm_units }
import ./ruled_lines { RuledLines }
import ./rulings { Rulings }
import ./substitutes { is_withdrawn, uses_withdrawn }

// They're printed in this order, and the queries give these names in it too.
pub type Kind = tie | serials | lengths | withdrawn | resent | overlap

// The last two fields are only set for the kinds whose messages give them.
pub data Warning { kind: Kind, key: ChannelDay, half_hours: Int = 0, serials: List<Text> = [] }

pub fn Warning.message(self) -> Text {
  half_hours = @half_hours.with_noun("half hour", "half hours")
  problem: Text = match @kind {
    :tie => "versions of the same quality and revision disagree in {half_hours}, "
      + "so the smaller were kept"
    :serials => "delivered under the serials {@serials.join(", ")}, "
      + "so one meter's readings may have replaced another's"
    :lengths => "readings of different lengths leave {half_hours} in doubt"
    :withdrawn => "later substitutes may have withdrawn the actual readings used in {half_hours}"
    :resent => "a rejected line may have been resent with a later revision"
    :overlap => "the two meters' readings overlap in {half_hours}, "
      + "so some energy may have been added twice"
  }

  "{@key}: {problem}"
}

// Sorted by kind, and then by day. Call this once the rulings are settled.
pub fn find_all(archive: Archive, ruled: RuledLines) -> List<Warning> {
  claim every warning: Warning { result.has(warning) == warning.is_due(archive, ruled) }

  Kind.all.flat_map(kind => find(kind, archive, ruled))
}

// Sorted by day.
pub fn find(kind: Kind, archive: Archive, ruled: RuledLines) -> List<Warning> {
  claim every warning: Warning {
    result.has(warning) == (warning.kind == kind and warning.is_due(archive, ruled))
  }

  var found = match kind {
    :tie => find_by_count(kind, archive, tie_count)
    :serials => find_serials(archive)
    :lengths => find_by_count(kind, archive, lengths_count)
    :withdrawn => find_by_count(kind, archive, withdrawn_count)
    :resent => find_resent(ruled)
    :overlap => find_by_count(kind, archive, overlap_count)
  }

  found.sort_with((a, b) => a.key < b.key)
  found
}

// A day gets the warning if `count_of` finds any half hours in its pools.
fn find_by_count(kind: Kind, archive: Archive, count_of: fn([read Pool]) -> Int) -> List<Warning> {
  claim every warning: Warning {
    result.has(warning) == (warning.kind == kind and warning.has_count(archive, count_of))
  }

  var found = List<Warning>()
  for key, day in archive.days {
    invariant every warning: Warning {
      found.has(warning)
        == (not _rest.has(warning.key)
          and warning.kind == kind
          and warning.has_count(archive, count_of))
    }

    half_hours = count_of(day.pools())
    if half_hours > 0 { found.push(Warning { kind, key, half_hours }) }
  }

  found
}

// This and the next three return at once for nearly every day, without choosing its readings.
fn tie_count(pools: [read Pool]) -> Int {
  claim result == ties_in(pools)

  if not pools.any(pool => pool.versions.has_tie()) { return 0 }
  count_half_hours(at => pools.any(pool => pool.versions.half_hour(at).has_tie))
}

fn lengths_count(pools: [read Pool]) -> Int {
  claim result == lengths_in(pools)

  // So what day_lengths.stet proves holds for all of a day that doesn't get the warning.
  claim result > 0 or every pool in pools {
    every at in 0..48 { not pool.versions.counts_for_lengths(at) }
  }

  if not pools.any(pool => pool.versions.has_several_lengths()) { return 0 }
  count_half_hours(at => pools.any(pool => pool.versions.lengths_disagree_at(at)))
}

fn withdrawn_count(pools: [read Pool]) -> Int {
  claim result == withdrawn_in(pools)

  if pools.all(pool => pool.substitutes.is_empty()) { return 0 }
  count_half_hours(at => pools.any(pool => is_withdrawn(pool.versions, pool.substitutes, at)))
}

fn overlap_count(pools: [read Pool]) -> Int {
  claim result == overlap_in(pools)

  [first, second] = pools else return 0
  count = count_half_hours(at => adds_energy(first, at) and adds_energy(second, at))
  if count == 1 { 0 } else { count }  // One is normal, for the swap itself.
}

fn adds_energy(pool: Pool, at: Int) -> Bool {
  require 0 <= at < half_hours_per_day
  claim result == has_firm_energy(pool, at)

  pool.versions.parts_of_half_hour(at).any(part => part.is_firm() and part.energy > 0)
}

fn count_half_hours(is_counted: fn(Int) -> Bool) -> Int {
  var count = 0
  for at in 0..half_hours_per_day {
    if is_counted(at) { count += 1 }
  }

  count
}

fn find_serials(archive: Archive) -> List<Warning> {
  claim every warning: Warning {
    result.has(warning) == (warning.kind == :serials and warning.has_serials(archive))
  }

  var found = List<Warning>()
  for key, day in archive.days {
    invariant every warning: Warning {
      found.has(warning)
        == (not _rest.has(warning.key)
          and warning.kind == :serials
          and warning.has_serials(archive))
    }

    pools = day.pools()
    mixed = pools.first_where(pool => pool.serials.size > 1) else continue
    found.push(Warning { kind: :serials, key, serials: mixed.serials.keys().sorted() })
  }

  found
}

// The archive can't tell, since rejected lines never get there.
fn find_resent(ruled: RuledLines) -> List<Warning> {
  claim every warning: Warning {
    result.has(warning) == (warning.kind == :resent and warning.has_resent_day(ruled))
  }

  var found = List<Warning>()
  for key, lines in ruled.lines {
    invariant every warning: Warning {
      found.has(warning)
        == (not _rest.has(warning.key)
          and warning.kind == :resent
          and warning.has_resent_day(ruled))
    }

    if has_resent_line(lines, ruled.rulings) { found.push(Warning { kind: :resent, key }) }
  }

  found
}

fn has_resent_line(lines: [DeliveredLine], rulings: Rulings) -> Bool {
  claim result == is_resent(lines, rulings)

  rejected = lines.filter(line => rulings.on(line) == :reject).map(Label.of)
  if rejected.is_empty() { return false }
  kept = lines.filter(line => rulings.on(line) != :reject).map(Label.of)
  kept.any(label => rejected.any(earlier => label.repeats(earlier)))
}
