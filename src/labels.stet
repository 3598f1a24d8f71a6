// How the office names a delivered line, in the queries and in its rulings.
import ./archive { ChannelDay }
import ./days { Length }
import ./deliveries { DeliveredLine }
import ./energy { Energy, format_energy }
import ./readings { Quality }
import ./sheets { Sheet }
import ./stamps

// What tells a day's lines apart. Several may have the same label. `quality` is the line's worst.
pub data Label { revised: Moment, serial: Text, minutes: Int, total: Energy, quality: Quality }

pub const columns: List<Text> = [
  "meter", "suffix", "date", "revision", "serial", "minutes", "total", "quality",
]

pub fn Label.of(line: DeliveredLine) -> Label {
  spec own = line.versions.readings(line.meter.length)
  claim result.revised == line.revised and result.serial == line.meter.equipment.serial
  claim result.minutes == line.meter.length.minutes
  claim result.total.units == own.sum(reading => reading.energy.units)
  claim own.all(reading => result.quality.rank <= reading.rank())
  claim own.any(reading => result.quality == reading.quality())

  readings = line.readings()
  worst = readings.min_by(reading => reading.rank()) else panic("a line has readings")
  Label {
    revised: line.revised,
    serial: line.serial(),
    minutes: line.meter.length.minutes,
    total: readings.sum(reading => reading.energy),
    quality: worst.quality(),
  }
}

// Only the revision differs, and this one's is later.
pub fn Label.repeats(self, earlier: Label) -> Bool {
  @revised > earlier.revised
    and (@serial, @minutes, @total, @quality)
      == (earlier.serial, earlier.minutes, earlier.total, earlier.quality)
}

pub fn Label.sort_key(self) -> (Moment, Str, Int, Energy, Int) {
  (@revised, @serial, @minutes, @total, @quality.rank)
}

// One for each of the columns.
pub fn Label.cells(self, key: ChannelDay) -> List<Text> {
  [
    key.channel.meter,
    key.channel.suffix,
    "{key.date}",
    stamps.format_revision(@revised),
    @serial,
    "{@minutes}",
    format_energy(@total),
    @quality.name,
  ]
}

pub fn Label.read(sheet: Sheet) -> Label {
  revised = stamps.parse_revision(sheet.cell("revision"))
    else fail sheet.malformed("revision", "a time such as 2027-01-31T02:00:00")
  length = Length.all.first_where(each => sheet.cell("minutes") == "{each.minutes}")
    else fail sheet.malformed("minutes", "5, 15 or 30")
  total = sheet.total()
  quality = Quality.from_name(sheet.cell("quality"))
    else fail sheet.malformed("quality", "a quality such as actual")
  Label { revised, serial: sheet.cell("serial"), minutes: length.minutes, total, quality }
}
