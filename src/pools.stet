// A pool is what's kept of some lines whose readings are taken as versions of each other. All of a
// day's lines make one, and under `add`, so do each meter's.
import ./days { Length, Versions }
import ./deliveries { DeliveredLine }
import ./substitutes { Substitutes, has_later, has_later_substitute }

pub data Pool {
  versions: Versions,
  serials: Set<Text> = Set(),           // This includes those whose readings have all lost.
  substitutes: List<Substitutes> = [],  // So does this.
}

pub fn Pool.new(first: DeliveredLine) -> Pool {
  var pool = Pool { versions: first.versions }
  pool.remember(first)
  pool
}

pub fn Pool.add(edit self, line: DeliveredLine) {
  @versions = @versions.merged(line.versions)
  @remember(line)
}

pub fn Pool.of(lines: [DeliveredLine]) -> Pool {
  require not lines.is_empty()
  claim has_best_readings_of(result.versions, lines)
  claim if lines.all(line => line.serial() == lines[0].serial()) { result.serials.size <= 1 }

  var pool = Pool(lines[0])
  for at in 1..lines.size {
    invariant has_best_readings_of(pool.versions, lines[..at])
    invariant if lines.all(line => line.serial() == lines[0].serial()) {
      pool.serials.size <= 1 and (lines[0].serial() == "" or pool.serials.has(lines[0].serial()))
    }

    pool.add(lines[at])
  }

  pool
}

// Keeps what the warnings need of a line, whether or not its readings win.
fn Pool.remember(edit self, line: DeliveredLine) {
  claim every known: Text {
    @serials.has(known)
      == ((old @serials).has(known) or (known != "" and known == line.meter.equipment.serial))
  }

  claim every since: Moment {
    every slot in 0..288 {
      has_later(@substitutes, slot, since)
        == (has_later(old @substitutes, slot, since) or has_later_substitute(line, slot, since))
    }
  }

  serial = line.serial()
  if serial != "" { @serials.add(serial) }
  if Substitutes.of(line) is some(found) { @substitutes.push_unique(found) }
}

// Each interval has one of the lines' own readings, which is as good as any of theirs.
pub spec fn has_best_readings_of(versions: Versions, lines: [DeliveredLine]) -> Bool {
  every length: Length {
    (every at, reading in versions.readings(length) {
      any line in lines { line.versions.offers(reading, length, at) }
    })
      and every line in lines {
        every at, reading in line.versions.readings(length) {
          versions.readings(length).get(at) is some(best) and best.is_as_good_as(reading)
        }
      }
  }
}
