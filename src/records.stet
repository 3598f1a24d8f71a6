// Reads one line of a delivery at a time. deliveries.stet checks how the lines fit together.
import time { Date }
import ./days { Length }
import ./energy { IntervalEnergy, Unit, parse_energy }
import ./readings { Equipment, Mark, Quality }
import ./stamps

pub data InvalidLine { line_number: Int, problem: Text }

// A line's fields. The format has no quoting, and forbids commas inside a field.
pub type Record { line_number: Int, fields: List<Str> }

pub data FileHeader { created: Moment, sender: Text, recipient: Text }

// One stream of readings: a meter's NMI and a suffix such as E1.
pub data Channel { meter: Text, suffix: Text }

pub Channel is Ordered

pub data MeterHeader { channel: Channel, unit: Unit, length: Length, equipment: Frozen<Equipment> }

// `mark` is none if the quality varies, and is left to the quality records that follow.
pub data DayRecord { date: Date, energies: List<IntervalEnergy>, mark: Mark?, revised: Moment? }

// Intervals are numbered from 1, and `last` is included.
pub data Run { first: Int, last: Int, mark: Mark }

// Names are letters and digits, in either case.
pub fn Channel.of(meter: Str, suffix: Str) -> Channel? {
  if not is_name(meter) or not is_name(suffix) { return none }
  Channel { meter: meter.upper_ascii(), suffix: suffix.upper_ascii() }
}

fn is_name(text: Str) -> Bool {
  not text.is_empty() and text.bytes.all(byte => byte.is_letter() or byte.is_digit())
}

// A spreadsheet saves an empty row as a line of commas.
pub fn is_empty_line(line: Str) -> Bool { line.bytes.all(byte => byte == ',' or byte.is_space()) }

// Empty fields at the end are dropped, since senders both pad lines and cut them short.
pub fn Record.new(line_number: Int, line: Str) -> Record {
  var fields = line.split(',').map(field => field.trim())
  while fields.last() == "" { _ = fields.pop() }
  Record { line_number, fields }
}

pub fn Record.kind(self) -> Str { @field(0) }

pub fn Record.invalid(self, problem: Str) -> InvalidLine {
  InvalidLine { line_number: @line_number, problem }
}

fn Record.field(self, at: Int) -> Str { @fields.get(at) else "" }

// Every record needs this, even one that isn't read, or a lost line break could hide the next.
pub fn Record.check_width(self, width: Int) {
  if @fields.size > width {
    fail @invalid("a {@kind()} record has at most {width.with_noun("field", "fields")}")
  }
}

pub fn Record.file_header(self) -> FileHeader {
  if @kind() != "100" or not @field(1).equals_no_case_ascii("NEM12") {
    fail @invalid("expected a header that begins 100,NEM12")
  }

  @check_width(5)
  FileHeader { created: @moment(2), sender: @field(3), recipient: @field(4) }
}

pub fn Record.meter_header(self) -> MeterHeader {
  @check_width(10)
  channel = Channel.of(@field(1), @field(4))
    else fail @invalid("the meter and its suffix must be letters and digits")
  unit = Unit.parse(@field(7)) else fail @invalid("'{@field(7)}' isn't a unit of energy")
  length = Length.all.first_where(each => @field(8).to_int() == each.minutes)
    else fail @invalid("the interval must be 5, 15 or 30 minutes")
  equipment = Equipment {
    configuration: @field(2),
    register: @field(3),
    data_stream: @field(5),
    serial: @field(6),
  }

  MeterHeader { channel, unit, length, equipment: Frozen.of(equipment) }
}

pub fn Record.day(self, header: MeterHeader) -> DayRecord {
  date = stamps.parse_date(@field(1)) else fail @invalid("'{@field(1)}' isn't a date")
  count = header.length.per_day
  quality_at = 2 + count
  if not (@field(quality_at).get(0) is some(flag) and flag.is_letter()) {
    fail @invalid("expected {count} readings and then a quality")
  }

  @check_width(quality_at + 5)
  var energies = List<IntervalEnergy>()
  for text in @fields[2..quality_at] {
    energies.push(
      parse_reading(text, header.unit)
        else fail @invalid("reading {energies.size + 1}, '{text}', isn't a valid amount")
    )
  }

  mark: Mark? = if @field(quality_at) == "V" { none } else { @mark(quality_at) }
  revised: Moment? = if @field(quality_at + 3) == "" { none } else { @moment(quality_at + 3) }
  DayRecord { date, energies, mark, revised }
}

fn parse_reading(text: Str, unit: Unit) -> IntervalEnergy? {
  IntervalEnergy.of(try parse_energy(text, unit.prefix))
}

pub fn Record.run(self) -> Run {
  @check_width(6)
  (some(first), some(last)) = (@field(1).to_int(), @field(2).to_int())
    else fail @invalid("expected the numbers of the first and last interval")
  Run { first, last, mark: @mark(3) }
}

// Reads three fields: a quality with its method, such as S14, a reason code and a description.
fn Record.mark(self, at: Int) -> Mark {
  code = @field(at)
  quality = Quality.all.first_where(each => code.starts_with(each.flag))
    else fail @invalid("'{code}' isn't a quality")
  method = code.trim_prefix(quality.flag)
  if not is_digits(method) { fail @invalid("'{code}' isn't a quality") }
  reason = @field(at + 1)
  if not is_digits(reason) { fail @invalid("'{reason}' isn't a reason code") }
  Mark { quality, method, reason, description: @field(at + 2) }
}

fn is_digits(text: Str) -> Bool { text.bytes.all(byte => byte.is_digit()) }

fn Record.moment(self, at: Int) -> Moment {
  stamps.parse_moment(@field(at)) else fail @invalid("'{@field(at)}' isn't a date and time")
}
