// Runs generated deliveries from text to text, and compares the result with a slow model that
// follows README.md and shares no code with the program.
import ./archive { Archive }
import ./deliveries
import ./output
import ./samples { file_of, meter_line }

// In order from worst to best.
table Flag | text: Str {
  null     | "N"
  estimate | "E52"
  stand_in | "S14"
  final    | "F14"
  actual   | "A"
}

table Span | minutes: Int {
  five     | 5
  fifteen  | 15
  thirty   | 30
}

// The ranges are small, so that versions often tie.
type Revision = Int where 1 <= it <= 3
type WattHours = Int where 0 <= it <= 9
data Cell { flag: Flag, watt_hours: WattHours }

// A delivery of one day, which repeats its cells from midnight on.
data Sent { span: Span, revision: Revision, cells: Cells }
type Cells = List<Cell> where 1 <= it.size <= 7
type History = List<Sent> where 1 <= it.size <= 6

data Version { cell: Cell, revision: Int }

fn Sent.cell_at(self, minute: Int) -> Cell { @cells[minute / @span.minutes % @cells.size] }

fn Sent.text(self) -> Text {
  var day = "300,20270104,", runs = List<Text>()
  for minute in 0..1440 by @span.minutes {
    cell = @cell_at(minute)
    day.add("{cell.watt_hours},")
    runs.push("400,{runs.size + 1},{runs.size + 1},{cell.flag.text}")
  }

  day.add("V,,,2027020{@revision}000000")
  var lines: List<Text> = [meter_line(unit: "Wh", minutes: @span.minutes), day]
  file_of(lines + runs)
}

// The lines for the day, without the headers and the end.
fn consolidated(history: [Sent]) -> List<Text> {
  var archive = Archive(), text = ""
  for sent in history { archive.load(deliveries.parse(sent.text())) }
  output.write(archive, deliveries.parse(file_of([])).header, bytes => text.add(bytes.utf8_lossy()))
  lines = text.lines()
  lines[2..lines.size - 1].map(line => Text(line))
}

fn chosen(history: [Sent], start: Int, minutes: Int) -> List<Version> {
  var shorter = List<Version>()
  if minutes > 5 {
    step = if minutes == 30 { 15 } else { 5 }
    for at in start..start + minutes by step { shorter.append(chosen(history, at, step)) }
  }

  versions = history
    .filter(sent => sent.span.minutes == minutes)
    .map(sent => Version { cell: sent.cell_at(start), revision: sent.revision })
  whole = versions.max_by(each => (Int(each.cell.flag), each.revision, -each.cell.watt_hours))
    else return shorter
  if shorter.is_empty() { return [whole] }

  flags = shorter.map(each => Int(each.cell.flag)).sorted()
  (worst, best, own) = (flags[0], flags[flags.size - 1], Int(whole.cell.flag))
  if whole.cell.flag == :estimate and best > own { return shorter }
  is_later = shorter.all(each => each.revision < whole.revision)
  if own > worst or (own == best and is_later) { [whole] } else { shorter }
}

fn modeled(history: [Sent]) -> List<Text> {
  var day = "300,20270104,", flags = List<Int>(), revision = 0
  for start in 0..1440 by 30 {
    parts = chosen(history, start, 30)
    day.add("0.{parts.sum(part => Int(part.cell.watt_hours)).zero_pad(3)},")
    flags.push(parts.map(part => Int(part.cell.flag)).sorted()[0])
    for part in parts { revision = max(revision, part.revision) }
  }

  var runs = List<Text>(), first = 1
  for last in 1..=48 {
    if last < 48 and flags[last] == flags[last - 1] { continue }
    runs.push("400,{first},{last},{Flag.all[flags[last - 1]].text},,")
    first = last + 1
  }

  ending = ",,,2027020{revision}000000,"
  if runs.size == 1 { return ["{day}{Flag.all[flags[0]].text}{ending}"] }
  runs.insert(0, "{day}V{ending}")
  runs
}

test "the output matches the model" (history: History) {
  expect consolidated(history) == modeled(history)
}

test "loading everything again, backward, changes nothing" (history: History) {
  expect consolidated(history.reversed() + history) == consolidated(history)
}

// This doesn't use the model. Estimates get a watt-hour for each five minutes and all else gets
// none, so a half hour's energy shows how much of it was taken from estimates.
test "no time that was ever measured is estimated" (history: History) {
  var traced = copy history
  for edit sent in traced {
    sent.cells = sent.cells.map(cell => Cell {
      flag: cell.flag,
      watt_hours: if cell.flag == :estimate { sent.span.minutes / 5 } else { 0 },
    })
  }

  fields = consolidated(traced)[0].split(',').map(field => Text(field))
  for half_hour in 0..48 {
    var unmeasured = 0
    for minute in half_hour * 30..half_hour * 30 + 30 by 5 {
      if history.all(sent => sent.cell_at(minute).flag != :actual) { unmeasured += 1 }
    }

    expect fields[2 + half_hour].trim_prefix("0.").to_int() is some(estimated)
      and estimated <= unmeasured
  }
}
