// Writes the consolidated NEM12 file.
import io
import time { Date }
import ./archive { Archive }
import ./days { Day, Length }
import ./energy { Measure, format_energy }
import ./readings { Equipment, Mark }
import ./records { Channel, FileHeader, Run }
import ./stamps

// The sender in the header, by which a consolidated file is told from a delivery.
const sender = "MERGED"

// The format wants a quality record for these reasons, even if they cover a whole actual day.
const meter_event_reasons: List<Text> = ["61", "79", "89"]

const line_end = "\r\n"

pub fn is_consolidated(header: FileHeader) -> Bool { header.sender == sender }

// The recipient settles a tie, so that what's written doesn't depend on the headers' order.
pub fn newest_of(headers: [FileHeader]) -> FileHeader {
  require not headers.is_empty()
  claim headers.has(result)
  claim every header in headers {
    header.created < result.created
      or (header.created == result.created and header.recipient <= result.recipient)
  }

  headers.max_by(header => (header.created, header.recipient[..]))
    else panic("there's at least one header")
}

// The file takes its time from the newest delivery and not from the clock, so that the same
// deliveries always give the same bytes.
pub fn write(archive: Archive, newest: FileHeader, add: fn([u8]) fails io.Error) {
  add("100,NEM12,{stamps.format_to_minute(newest.created)},{sender},{newest.recipient}{line_end}")
  var current_header = ""
  for key in archive.keys() {
    day = archive.day(key) else panic("each key has a day")
    header = meter_header(key.channel, archive.measure(key.channel), day.latest.equipment.value)
    if header != current_header {
      add(header)
      current_header = header
    }

    add(day_records(key.date, day))
  }

  add("900{line_end}")
}

fn meter_header(channel: Channel, measure: Measure, equipment: Equipment) -> Text {
  "200,{channel.meter},{equipment.configuration},{equipment.register},{channel.suffix},"
    + "{equipment.data_stream},{equipment.serial},{measure.output_unit().symbol()},"
    + "{Length.half_hour.minutes},{line_end}"
}

fn day_records(date: Date, day: Day) -> Text {
  claim day_start(date, day).bytes.is_prefix_of(result.bytes)

  runs = runs_of(day.half_hours.map(half_hour => half_hour.mark))
  var text = day_start(date, day)
  text.add(if runs is [only] { mark_fields(only.mark) } else { "V,," })
  text.add(",{stamps.format_to_second(day.latest.revised)},{line_end}")
  if runs.size > 1 or is_meter_event(runs[0].mark) {
    for run in runs {
      text.add("400,{run.first},{run.last},{mark_fields(run.mark)}{line_end}")
    }
  }

  text
}

// The day's record, as far as its quality.
fn day_start(date: Date, day: Day) -> Text {
  claim result.bytes
    == "300,{stamps.format_date(date)},".bytes
      + day.half_hours.flat_map(half_hour => "{format_energy(half_hour.energy)},".bytes)

  var text = "300,{stamps.format_date(date)},"
  for half_hour in day.half_hours {
    text.add(format_energy(half_hour.energy))
    text.push(',')
  }

  text
}

fn is_meter_event(mark: Mark) -> Bool {
  mark.quality == :actual and meter_event_reasons.has(mark.reason)
}

fn mark_fields(mark: Mark) -> Text {
  "{mark.quality.flag}{mark.method},{mark.reason},{mark.description}"
}

// Rebuilds the quality records from each interval's mark.
fn runs_of(marks: [Mark]) -> List<Run> {
  require not marks.is_empty()
  claim describes(result, marks, marks.size)

  var runs: List<Run> = [Run { first: 1, last: 1, mark: marks[0] }]
  for at in 1..marks.size {
    if marks[at] == runs[runs.size - 1].mark {
      runs[runs.size - 1].last = at + 1
    } else {
      runs.push(Run { first: at + 1, last: at + 1, mark: marks[at] })
    }
  }

  runs
}

// The runs cover the first `count` intervals with no gap or overlap, give each its own mark, and
// are as few as they can be.
spec fn describes(runs: [Run], marks: [Mark], count: Int) -> Bool {
  runs.size > 0
    and runs[0].first == 1
    and runs[runs.size - 1].last == count
    and (every at in 1..runs.size {
      runs[at].first == runs[at - 1].last + 1 and runs[at].mark != runs[at - 1].mark
    })
    and (every run in runs {
      1 <= run.first <= run.last <= marks.size
        and every at in run.first - 1..run.last { marks[at] == run.mark }
    })
}
