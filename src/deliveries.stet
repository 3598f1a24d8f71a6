// Reads a whole NEM12 file. Any fault refuses the file, since a part of one could be billed as if
// it were complete.
import time { Date }
import ./days { Length, Versions, slots_per_day }
import ./readings { Reading, Source }
import ./records { DayRecord, FileHeader, InvalidLine, MeterHeader, Record, Run, is_empty_line }

pub data Delivery { header: FileHeader, lines: List<DeliveredLine> }

// One version of a channel's day: a 300 record, with the qualities that its 400 records give.
pub type DeliveredLine {
  pub readonly meter: Frozen<MeterHeader>,
  pub readonly date: Date,
  pub readonly revised: Moment,
  pub readonly versions: Versions,
}
  claim every length: Length {
    @versions.readings(length).size == if length == @meter.length { length.per_day } else { 0 }
  }

  claim every reading in @versions.readings(@meter.length) { reading.revised() == @revised }

pub fn DeliveredLine.serial(self) -> Str { @meter.equipment.serial }
pub fn DeliveredLine.readings(self) -> [Reading] { @versions.at_length(@meter.length) }

pub fn DeliveredLine.has_firm_reading(self) -> Bool {
  claim result == @versions.readings(@meter.length).any(each => each.quality().is_firm())

  @readings().any(each => each.is_firm())
}

pub fn DeliveredLine.is_firm_at(self, slot: Int) -> Bool {
  require 0 <= slot < slots_per_day
  claim result == (@reading_at(slot) is some(reading) and reading.quality().is_firm())

  @readings()[slot / @meter.length.slots].is_firm()
}

// The file's text, split at its line ends, and how far it has been read.
type Cursor { all: List<Str>, position: Size = 0 }

// Another system could take it for a line's end, if it were copied to the output.
fn has_return_inside_field(line: Str) -> Bool {
  line.has('\r') and line.split(',').any(field => field.trim().has('\r'))
}

// Skips empty lines. A file can only end at its 900 record, so running out is a fault.
fn Cursor.peek(edit self) -> Str {
  while @all.get(@position) is some(line) and is_empty_line(line) { @position += 1 }
  @all.get(@position) else fail InvalidLine {
    line_number: @position + 1,
    problem: "the file ends without a 900 record, so it may have been cut short",
  }
}

fn Cursor.next(edit self) -> Record {
  line = @peek()
  @position += 1
  Record(@position, line)
}

fn Cursor.next_is(edit self, kind: Str) -> Bool { @peek().cut(',').0.trim() == kind }

pub fn parse(text: Str) -> Delivery {
  // No revision can block a correction that's made more than a day after its file.
  claim if succeeds {
    every line in result.lines { is_revised_in_time(line.versions, result.header.created) }
  }

  var cursor = Cursor { all: text.trim_prefix("\u{feff}").lines() }
  if cursor.all.find_where(has_return_inside_field) is some(at) {
    fail InvalidLine { line_number: at + 1, problem: "a field has a carriage return inside it" }
  }

  header = cursor.next().file_header()
  var lines = List<DeliveredLine>()
  while cursor.next_is("200") {
    meter = Frozen.of(cursor.next().meter_header())
    while cursor.next_is("300") {
      lines.push(read_line(edit cursor, meter, header.created))

      // These tell of meter visits and register reads, which don't affect any interval.
      while cursor.next_is("500") { cursor.next().check_width(5) }
    }
  }

  end = cursor.next()
  if end.kind() != "900" { fail end.invalid("a '{end.kind()}' record can't come here") }
  end.check_width(1)
  if not cursor.all[cursor.position..].all(is_empty_line) {
    fail end.invalid("the file goes on after its 900 record")
  }

  Delivery { header, lines }
}

fn read_line(edit cursor: Cursor, meter: Frozen<MeterHeader>, created: Moment) -> DeliveredLine {
  claim if succeeds { is_revised_in_time(result.versions, created) }

  record = cursor.next()
  day = record.day(meter.value)
  runs = read_runs(edit cursor, record, day)

  // The format lets a day with no data go without a revision.
  if day.revised is none and runs.any(run => run.mark.quality != :missing) {
    fail record.invalid("the day has no revision time")
  }

  revised = day.revised else created
  if revised - created > 24h {
    fail record.invalid("the revision is more than 24 hours after the file's own time")
  }

  var readings = List<Reading>()
  for run in runs {
    source = Frozen.of(Source { mark: run.mark, revised, equipment: meter.equipment })
    for energy in day.energies[run.first - 1..run.last] {
      readings.push(Reading { energy, source })
    }
  }

  DeliveredLine { meter, date: day.date, revised, versions: Versions.of(meter.length, readings) }
}

// Returns runs that cover the day exactly, in order.
fn read_runs(edit cursor: Cursor, day_record: Record, day: DayRecord) -> List<Run> {
  count = day.energies.size
  if day.mark is some(mark) and not cursor.next_is("400") {
    return [Run { first: 1, last: count, mark }]
  }

  var runs = List<Run>(), covered = 0
  while cursor.next_is("400") {
    record = cursor.next()
    run = record.run()
    if covered == count {
      fail record.invalid("the day's {count} intervals are already covered")
    }

    if run.first != covered + 1 or not (run.first <= run.last <= count) {
      fail record.invalid("expected a run that starts at {covered + 1} and ends by {count}")
    }

    if day.mark is some(mark) and mark.quality != run.mark.quality {
      fail record.invalid("the quality differs from the day's, which isn't V")
    }

    covered = run.last
    runs.push(run)
  }

  if covered < count {
    fail day_record.invalid("the quality records cover {covered} of the day's {count} intervals")
  }

  runs
}

pub spec fn DeliveredLine.reading_at(self, slot: Int) -> Reading? {
  @versions.reading_at(slot, @meter.length)
}

spec fn is_revised_in_time(versions: Versions, created: Moment) -> Bool {
  every length: Length {
    every reading in versions.readings(length) { reading.revised() - created <= 24h }
  }
}
