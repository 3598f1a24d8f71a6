// The six warnings as README.md gives them, written apart from the code that they check. None of
// this is built into the program.
part of warnings

pub spec fn Warning.is_due(self, archive: Archive, ruled: RuledLines) -> Bool {
  match @kind {
    :tie => @has_count(archive, ties_in)
    :serials => @has_serials(archive)
    :lengths => @has_count(archive, lengths_in)
    :withdrawn => @has_count(archive, withdrawn_in)
    :resent => @has_resent_day(ruled)
    :overlap => @has_count(archive, overlap_in)
  }
}

spec fn Warning.has_count(self, archive: Archive, count_in: fn([read Pool]) -> Int) -> Bool {
  archive.days.get(@key) is some(day)
    and @half_hours == count_in(day.pools())
    and @half_hours > 0
    and @serials.is_empty()
}

spec fn Warning.has_serials(self, archive: Archive) -> Bool {
  archive.days.get(@key) is some(day)
    and not archive.has_replacement(@key)
    and day.all.serials.size >= 2
    and @serials == day.all.serials.keys().sorted()
    and @half_hours == 0
}

spec fn Warning.has_resent_day(self, ruled: RuledLines) -> Bool {
  ruled.lines.get(@key) is some(lines)
    and is_resent(lines, ruled.rulings)
    and @half_hours == 0
    and @serials.is_empty()
}

spec fn ties_in(pools: [read Pool]) -> Int {
  range_list(0, 48).count(at => pools.any(pool => uses_tie(pool, at)))
}

spec fn uses_tie(pool: Pool, at: Int) -> Bool {
  0 <= at < 48 and pool.versions.used(at).any(part => part.has_tie)
}

spec fn lengths_in(pools: [read Pool]) -> Int {
  range_list(0, 48).count(at => pools.any(pool => pool.versions.counts_for_lengths(at)))
}

spec fn withdrawn_in(pools: [read Pool]) -> Int {
  range_list(0, 48)
    .count(at => pools.any(pool => uses_withdrawn(pool.versions, pool.substitutes, at)))
}

spec fn overlap_in(pools: [read Pool]) -> Int {
  if pools.size != 2 { return 0 }
  shared_count = range_list(0, 48).count(at => pools.all(pool => has_firm_energy(pool, at)))
  if shared_count >= 2 { shared_count } else { 0 }
}

spec fn has_firm_energy(pool: Pool, at: Int) -> Bool {
  0 <= at < 48 and firm_units(pool.versions.used(at)) > 0
}

spec fn is_resent(lines: [DeliveredLine], rulings: Rulings) -> Bool {
  opaque

  any first in lines {
    any again in lines {
      rulings.on(first) == :reject
        and rulings.on(again) != :reject
        and Label.of(again).revised > Label.of(first).revised
        and Label { ..Label.of(again), revised: Label.of(first).revised } == Label.of(first)
    }
  }
}
