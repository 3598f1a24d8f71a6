// Compares the daily totals that were billed with what the deliveries now say.
import ./archive { Archive, ChannelDay }
import ./days { Day }
import ./energy { Energy, Measure, format_energy }
import ./readings { Quality }
import ./sheets { Sheet }

// A billed day whose total has moved. `quality` is the worst of its half hours.
pub data Move { key: ChannelDay, billed: Energy, now: Energy, measure: Measure, quality: Quality }

const columns: List<Text> = ["meter", "suffix", "date", "total"]

// Reads a CSV file with those columns, in any order and among any others. A day may be repeated,
// but only with the same total.
pub fn parse(text: Str) -> Map<ChannelDay, Energy> {
  var sheet = Sheet(text, columns), billed = Map<ChannelDay, Energy>()
  while sheet.next() {
    key = sheet.day()
    total = sheet.total()
    if billed.get_or_insert(key, total) != total {
      fail sheet.invalid("{key} is listed again with another total")
    }
  }

  billed
}

// Sorted by meter, suffix and date.
pub fn moves(archive: Archive, billed: Map<ChannelDay, Energy>) -> List<Move> {
  claim every key, total in billed {
    if move_of(archive, key, total) is some(move) { result.has(move) }
  }

  claim every move in result {
    billed.get(move.key) is some(total) and move_of(archive, move.key, total) == move
  }

  claim every key: ChannelDay { result.count(move => move.key == key) <= 1 }

  var found = List<Move>()
  for key, total in billed {
    invariant every other: ChannelDay {
      found.count(move => move.key == other) <= if _rest.has(other) { 0 } else { 1 }
    }

    invariant every move in found {
      billed.get(move.key) is some(sum) and move_of(archive, move.key, sum) == move
    }

    if move_of(archive, key, total) is some(move) { found.push(move) }
  }

  found.sort_by(move => move.key)
  found
}

fn move_of(archive: Archive, key: ChannelDay, billed: Energy) -> Move? {
  claim (result is not none) == (archive.day(key) is some(day) and shown_total(day) != billed.units)
  claim if result is some(move) {
    move.key == key
      and move.billed == billed
      and archive.day(key) is some(day)
      and move.now.units == shown_total(day)
      and move.quality == day.worst_quality()
  }

  day = try archive.day(key)
  now = day.total()
  if now == billed { return none }
  Move { key, billed, now, measure: archive.measure(key.channel), quality: day.worst_quality() }
}

// The exact sum of the 48 amounts that output.stet writes for the day.
spec fn shown_total(day: Day) -> Int { day.half_hours.sum(half_hour => half_hour.energy.units) }

// The billed days that no delivery covers, so that nothing can be said about them.
pub fn undelivered(archive: Archive, billed: Map<ChannelDay, Energy>) -> List<ChannelDay> {
  claim every key: ChannelDay {
    result.has(key) == (billed.has(key) and archive.day(key) is none)
  }

  billed.keys().filter(key => not archive.has(key))
}

// No cell needs quoting, since names are only letters and digits.
pub fn report(moved: [Move]) -> Text {
  var text = "meter,suffix,date,billed,now,change,unit,quality\n"
  for move in moved {
    text.add("{move.key.channel.meter},{move.key.channel.suffix},{move.key.date},")
    for amount in [move.billed, move.now, move.now - move.billed] {
      text.add("{format_energy(amount)},")
    }

    text.add("{move.measure.output_unit().symbol()},{move.quality.name}\n")
  }

  text
}
