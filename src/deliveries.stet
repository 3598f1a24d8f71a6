// Reads a whole NEM12 file. Any fault refuses the file, since a part of one could be billed as if
// it were complete.
import time { Date }
import ./days { Length, Versions, slots_per_day }
import ./readings { Reading, Source }
import ./records { DayRecord, FileHeader, InvalidLine, MeterHeader, Record, Run, is_empty_line }

pub data Delivery { header: FileHeader, days: List<DeliveredDay> }

// One line (300 record).
pub type DeliveredDay {
  pub readonly meter: Frozen<MeterHeader>,
  pub readonly date: Date,
  pub readonly revised: Moment,
  pub readonly versions: Versions,
}
  claim every length: Length {
    @versions.readings(length).size == if length == @meter.length { length.per_day } else { 0 }
  }

  claim every reading in @versions.readings(@meter.length) { reading.revised() == @revised }

pub fn DeliveredDay.serial(self) -> Str { @meter.equipment.serial }
pub fn DeliveredDay.readings(self) -> [Reading] { @versions.at_length(@meter.length) }

pub fn DeliveredDay.has_firm_reading(self) -> Bool {
  claim result == @versions.readings(@meter.length).any(each => each.quality().is_firm())

  @readings().any(each => each.is_firm())
}

pub fn DeliveredDay.is_firm_at(self, slot: Int) -> Bool {
  require 0 <= slot < slots_per_day
  claim result == (@reading_at(slot) is some(reading) and reading.quality().is_firm())

  @readings()[slot / @meter.length.slots].is_firm()
}

// The lines that haven't been read yet.
type Lines { all: List<Str>, position: Size = 0 }

// Another system could take it for a line's end, if it were copied to the output.
fn has_return_inside_field(line: Str) -> Bool {
  line.has('\r') and line.split(',').any(field => field.trim().has('\r'))
}

// Skips empty lines. A file can only end at its 900 record, so running out is a fault.
fn Lines.peek(edit self) -> Str {
  while @all.get(@position) is some(line) and is_empty_line(line) { @position += 1 }
  @all.get(@position) else fail InvalidLine {
    line_number: @position + 1,
    problem: "the file ends without a 900 record, so it may have been cut short",
  }
}

fn Lines.next(edit self) -> Record {
  line = @peek()
  @position += 1
  Record(@position, line)
}

fn Lines.next_is(edit self, kind: Str) -> Bool { @peek().cut(',').0.trim() == kind }

pub fn parse(text: Str) -> Delivery {
  // No revision can block a correction that's made more than a day after its file.
  claim if succeeds {
    every day in result.days { is_revised_in_time(day.versions, result.header.created) }
  }

  var lines = Lines { all: text.trim_prefix("\u{feff}").lines() }
  if lines.all.find_where(has_return_inside_field) is some(at) {
    fail InvalidLine { line_number: at + 1, problem: "a field has a carriage return inside it" }
  }

  header = lines.next().file_header()
  var days = List<DeliveredDay>()
  while lines.next_is("200") {
    meter = Frozen.of(lines.next().meter_header())
    while lines.next_is("300") {
      days.push(read_day(edit lines, meter, header.created))

      // These tell of meter visits and register reads, which don't affect any interval.
      while lines.next_is("500") { lines.next().check_width(5) }
    }
  }

  end = lines.next()
  if end.kind() != "900" { fail end.invalid("a '{end.kind()}' record can't come here") }
  end.check_width(1)
  if not lines.all[lines.position..].all(is_empty_line) {
    fail end.invalid("the file goes on after its 900 record")
  }

  Delivery { header, days }
}

fn read_day(edit lines: Lines, meter: Frozen<MeterHeader>, created: Moment) -> DeliveredDay {
  claim if succeeds { is_revised_in_time(result.versions, created) }

  record = lines.next()
  day = record.day(meter.value)
  runs = read_runs(edit lines, record, day)

  // The format lets a day with no data go without a revision.
  if day.revised is none and runs.any(run => run.mark.quality != :missing) {
    fail record.invalid("the day has no revision time")
  }

  revised = day.revised else created
  if revised - created > 24h {
    fail record.invalid("the revision is more than 24 hours after the file's own time")
  }

  var readings = List<Reading>()
  for run in runs {
    source = Frozen.of(Source { mark: run.mark, revised, equipment: meter.equipment })
    for energy in day.energies[run.first - 1..run.last] {
      readings.push(Reading { energy, source })
    }
  }

  DeliveredDay { meter, date: day.date, revised, versions: Versions.of(meter.length, readings) }
}

// Returns runs that cover the day exactly, in order.
fn read_runs(edit lines: Lines, day_record: Record, day: DayRecord) -> List<Run> {
  count = day.energies.size
  if day.mark is some(mark) and not lines.next_is("400") {
    return [Run { first: 1, last: count, mark }]
  }

  var runs = List<Run>(), covered = 0
  while lines.next_is("400") {
    record = lines.next()
    run = record.run()
    if covered == count {
      fail record.invalid("the day's {count} intervals are already covered")
    }

    if run.first != covered + 1 or not (run.first <= run.last <= count) {
      fail record.invalid("expected a run that starts at {covered + 1} and ends by {count}")
    }

    if day.mark is some(mark) and mark.quality != run.mark.quality {
      fail record.invalid("the quality differs from the day's, which isn't V")
    }

    covered = run.last
    runs.push(run)
  }

  if covered < count {
    fail day_record.invalid("the quality records cover {covered} of the day's {count} intervals")
  }

  runs
}

pub spec fn DeliveredDay.reading_at(self, slot: Int) -> Reading? {
  @versions.reading_at(slot, @meter.length)
}

spec fn is_revised_in_time(versions: Versions, created: Moment) -> Bool {
  every length: Length {
    every reading in versions.readings(length) { reading.revised() - created <= 24h }
  }
}
