// Runs generated deliveries from text to text, and compares the result with a slow model that
// follows README.md and shares no code with the program.
import ./archive { Archive }
import ./deliveries
import ./output
import ./ruled_lines { RuledLines }
import ./rulings { Rulings }
import ./samples { file_of }
import ./warnings

// In order from worst to best.
pub table Flag | text: Str | word: Str {
  null         | "N"       | "missing"
  estimate     | "E52"     | "estimated"
  stand_in     | "S14"     | "substituted"
  final        | "F14"     | "final"
  actual       | "A"       | "actual"
}

pub table Span | minutes: Int {
  five         | 5
  fifteen      | 15
  thirty       | 30
}

// Each holds a reason code and a description. These and the fittings are in sorted order.
pub table Reason | text: Str {
  unstated       | ","
  flood          | "0,Flooded"
  outage         | "79,"
}

pub table Fitting | before_suffix: Str | after_suffix: Str {
  unnumbered      | "E1,1"             | "N1,"
  original        | "E1,1"             | "N1,M1"
  replaced        | "E1,1"             | "N1,M2"
  lowercase       | "E1,1"             | "N1,m1"
  rewired         | "E1Q1,2"           | "N2,M1"
}

pub table Scale | prefix: Str | before_digit: Str {
  single        | ""          | ""
  thousand      | "k"         | "0.00"
  million       | "M"         | ".00000"
}

// The streams and the dates are in the order of the output.
pub table Stream | meter: Str | suffix: Str | unit: Str {
  imports        | "NMI1"     | "E1"        | "Wh"
  reactive       | "NMI1"     | "Q1"        | "VArh"
  neighbor       | "NMI2"     | "E1"        | "Wh"
}

pub table When | digits: Str | text: Str {
  eve          | "20261231"  | "2026-12-31"
  new_year     | "20270101"  | "2027-01-01"
}

// The ranges are small, so that versions often tie.
type Revision = Int where 1 <= it <= 3
type WattHours = Int where 0 <= it <= 9
pub data Cell { flag: Flag, watt_hours: WattHours, reason: Reason }

// One version of a day, which repeats its cells from midnight on.
pub data Sent { span: Span, revision: Revision, fitting: Fitting, scale: Scale, cells: Cells }
type Cells = List<Cell> where 1 <= it.size <= 7
pub type History = List<Sent> where 1 <= it.size <= 6

data Version {
  start: Int,
  minutes: Int,
  cell: Cell,
  revision: Int,
  fitting: Fitting,
  has_tie: Bool = false,
}

pub fn Sent.cell_at(self, minute: Int) -> Cell { @cells[minute / @span.minutes % @cells.size] }

pub fn Sent.serial(self) -> Text { @fitting.after_suffix[3..] }

fn Cell.mark(self) -> Text { "{@flag.text},{@reason.text}" }

fn header_line(stream: Stream, fitting: Fitting, scale: Scale, span: Span) -> Text {
  "200,{stream.meter},{fitting.before_suffix},{stream.suffix},{fitting.after_suffix},"
    + "{scale.prefix}{stream.unit},{span.minutes},"
}

pub fn Sent.lines(self, stream: Stream, date: When) -> List<Text> {
  var day = "300,{date.digits},", runs = List<Text>()
  for minute in 0..1440 by @span.minutes {
    cell = @cell_at(minute)
    day.add("{@scale.before_digit}{cell.watt_hours},")
    runs.push("400,{runs.size + 1},{runs.size + 1},{cell.mark()}")
  }

  day.add("V,,,2027020{@revision}000000")
  var lines: List<Text> = [header_line(stream, @fitting, @scale, @span), day]
  lines + runs
}

fn loaded(history: [Sent]) -> Archive {
  var archive = Archive()
  for sent in history {
    archive.load(deliveries.parse(file_of(sent.lines(:imports, :eve))))
  }

  archive
}

// The lines for the day, from its meter header on.
fn consolidated(history: [Sent]) -> List<Text> {
  archive = loaded(history)
  var text = ""
  output.write(archive, deliveries.parse(file_of([])).header, bytes => text.add(bytes.utf8_lossy()))
  lines = text.lines()
  lines[1..lines.size - 1].map(line => Text(line))
}

fn best_version(history: [Sent], start: Int, minutes: Int) -> Version? {
  versions = history.filter(sent => sent.span.minutes == minutes).map(sent => Version {
    start,
    minutes,
    cell: sent.cell_at(start),
    revision: sent.revision,
    fitting: sent.fitting,
  })

  best = try versions.min_by(
    each => (
      -Int(each.cell.flag),
      -each.revision,
      each.cell.watt_hours,
      Int(each.cell.reason),
      Int(each.fitting),
    )
  )
  rivals =
    versions.filter(each => each.cell.flag == best.cell.flag and each.revision == best.revision)
  Version { ..best, has_tie: rivals.any(each => each.cell.watt_hours != best.cell.watt_hours) }
}

fn chosen(history: [Sent], start: Int, minutes: Int) -> List<Version> {
  var shorter = List<Version>()
  if minutes > 5 {
    step = if minutes == 30 { 15 } else { 5 }
    for at in start..start + minutes by step { shorter.append(chosen(history, at, step)) }
  }

  whole = best_version(history, start, minutes) else return shorter
  if shorter.is_empty() { return [whole] }

  flags = shorter.map(each => Int(each.cell.flag)).sorted()
  (worst, best, own) = (flags[0], flags[flags.size - 1], Int(whole.cell.flag))
  if whole.cell.flag == :estimate and best > own { return shorter }
  revisions = shorter.map(each => each.revision).sorted()
  is_later = revisions[0] < whole.revision and revisions[revisions.size - 1] <= whole.revision
  if own > worst or (own == best and is_later) { [whole] } else { shorter }
}

fn Version.is_firm(self) -> Bool { @cell.flag is not :null | :estimate }
fn Version.has(self, minute: Int) -> Bool { 0 <= minute - @start < @minutes }

// The meters' firm readings, and for any other minute, the reading that it has without `add`.
fn added(history: [Sent], meters: [List<Sent>], start: Int) -> List<Version> {
  var parts = meters.flat_map(own => chosen(own, start, 30)).filter(part => part.is_firm())
  usual = chosen(history, start, 30)
  for minute in start..start + 30 by 5 {
    if not parts.any(part => part.has(minute)) {
      parts.append(usual.filter(part => part.has(minute)))
    }
  }

  parts.sorted_by(part => (part.start, part.fitting.after_suffix[3..]))
}

// The lines for the day, from its meter header on. Under `add`, `meters` has each serial's history.
pub fn modeled(
  history: [Sent],
  stream: Stream,
  date: When,
  meters: [List<Sent>] = [],
) -> List<Text> {
  var day = "300,{date.digits},", marks = List<Text>(), used = List<Version>()
  for start in 0..1440 by 30 {
    parts = if meters.is_empty() {
      chosen(history, start, 30)
    } else {
      added(history, meters, start)
    }

    day.add("0.{parts.sum(part => Int(part.cell.watt_hours)).zero_pad(3)},")
    marks.push(parts.sorted_by(part => Int(part.cell.flag))[0].cell.mark())
    used.append(parts)
  }

  var runs = List<Text>(), first = 1
  for last in 1..=48 {
    if last < 48 and marks[last] == marks[last - 1] { continue }
    runs.push("400,{first},{last},{marks[last - 1]}")
    first = last + 1
  }

  latest = used.sorted_by(part => -part.revision)[0]
  day.add(if runs.size == 1 { marks[0] } else { "V,," })
  day.add(",2027020{latest.revision}000000,")
  var lines: List<Text> = [header_line(stream, latest.fitting, :thousand, :thirty), day]
  if runs.size > 1 or marks[0] == "A,79," { lines.append(runs) }
  lines
}

// Each history is judged alone, and a half hour counts if any of them has it.
fn count_in_any(histories: [List<Sent>], has: fn([Sent], Int) -> Bool) -> Int {
  var count = 0
  for start in 0..1440 by 30 {
    if histories.any(history => has(history, start)) { count += 1 }
  }

  count
}

pub fn tie_half_hours(histories: [List<Sent>]) -> Int {
  count_in_any(histories, (history, start) => chosen(history, start, 30).any(part => part.has_tie))
}

pub fn lengths_half_hours(histories: [List<Sent>]) -> Int {
  count_in_any(histories, (history, start) => {
    used = chosen(history, start, 30)
    longer = [(start, 30), (start, 15), (start + 15, 15)].filter_map(
      ((at, minutes)) => best_version(history, at, minutes)
    )
    used.any(part => was_corrected(history, part))
      or longer.any(whole => ties_unevenly(whole, used))
  })
}

fn was_corrected(history: [Sent], used: Version) -> Bool {
  if used.cell.flag is :null | :estimate { return false }
  for minute in used.start..used.start + used.minutes by 5 {
    for span in Span.all.filter(each => each.minutes != used.minutes) {
      other = best_version(history, minute - minute % span.minutes, span.minutes) else continue
      if other.cell.flag == used.cell.flag and other.revision > used.revision { return true }
    }
  }

  false
}

fn ties_unevenly(whole: Version, used: [Version]) -> Bool {
  inside = used.filter(
    part => part.minutes < whole.minutes and 0 <= part.start - whole.start < whole.minutes
  )
  not inside.is_empty()
    and inside.all(part => part.cell.flag == whole.cell.flag and part.revision == whole.revision)
    and inside.sum(part => Int(part.cell.watt_hours)) != whole.cell.watt_hours
}

pub fn withdrawn_half_hours(histories: [List<Sent>]) -> Int {
  count_in_any(
    histories,
    (history, start) => chosen(history, start, 30).any(part => was_withdrawn(history, part)),
  )
}

fn was_withdrawn(history: [Sent], used: Version) -> Bool {
  if used.cell.flag != :actual { return false }
  later = history.filter(sent => sent.revision > used.revision)
  for minute in used.start..used.start + used.minutes by 5 {
    if later.any(sent => sent.cell_at(minute).flag is :stand_in | :final) { return true }
  }

  false
}

// `meters` has each serial's history.
pub fn shared_half_hours(meters: [List<Sent>]) -> Int {
  var count = 0
  for start in 0..1440 by 30 {
    running = meters.count(
      own => chosen(own, start, 30).any(part => part.is_firm() and part.cell.watt_hours > 0)
    )
    if running == 2 { count += 1 }
  }

  count
}

test "the output matches the model" (history: History) {
  expect consolidated(history) == modeled(history, :imports, :eve)
}

test "loading everything again, backward, changes nothing" (history: History) {
  expect consolidated(history.reversed() + history) == consolidated(history)
}

// This is README.md's advice for a doubtful day.
test "a later, wholly actual delivery settles any day" (history: History, last: Sent) {
  cells = last.cells.map(cell => Cell { ..cell, flag: :actual })
  newer = Sent { ..last, revision: 3, cells }
  all = history.map(sent => Sent { ..sent, revision: min(sent.revision, 2) }) + [newer]
  expect consolidated(all) == consolidated([newer])
  found = warnings.find_all(loaded(all), RuledLines(Rulings()))
  expect found.all(warning => warning.kind == :serials)
}

// This doesn't use the model. Estimates get a watt-hour for each five minutes and all else gets
// none, so a half hour's energy shows how much of it was taken from estimates.
test "no time that was ever measured is estimated" (history: History) {
  var traced = copy history
  for edit sent in traced {
    sent.cells = sent.cells.map(cell => Cell {
      ..cell,
      watt_hours: if cell.flag == :estimate { sent.span.minutes / 5 } else { 0 },
    })
  }

  fields = consolidated(traced)[1].split(',').map(field => Text(field))
  for half_hour in 0..48 {
    var unmeasured = 0
    for minute in half_hour * 30..half_hour * 30 + 30 by 5 {
      if history.all(sent => sent.cell_at(minute).flag != :actual) { unmeasured += 1 }
    }

    expect fields[2 + half_hour].trim_prefix("0.").to_int() is some(estimated)
      and estimated <= unmeasured
  }
}
