// Extends the model of one day to a whole run: several files, channels and dates, and the bills.
// main.tests compares the real command with it.
import ./model {
  Flag, Sent, Stream, When, tie_half_hours, lengths_half_hours, modeled, shared_half_hours,
  withdrawn_half_hours,
}

// In sorted order.
pub type Recipient = accounts | office

pub data Entry { stream: Stream, date: When, sent: Sent }
pub data Batch { hour: Hour, recipient: Recipient, entries: Entries }
type Hour = Int where 1 <= it <= 2
type Entries = List<Entry> where it.size <= 4
pub type Batches = List<Batch> where 1 <= it.size <= 4

// How a day was billed, compared with its true total.
pub type Billing = under | exactly | over | unbilled
pub type Billings = [Billing; 6]

// What the office does with a line's row. A stray row is rejected, but has the wrong revision.
pub table Verdict | cell: Str {
  blank           | ""
  reject          | "reject"
  stray           | "REJECT"
  add             | "Add"
}

// `billed` and `rulings` are inputs. If there's a `fault`, it's all that the run gives.
pub data Expected {
  file: Text,
  billed: Text,
  rulings: List<Text>,
  list: Text,
  queries: Text,
  warnings: Text,
  fault: Text?,
}

fn Batch.first_line(self, sender: Str) -> Text {
  "100,NEM12,202702040{@hour}00,{sender},{@recipient.name}"
}

pub fn Batch.text(self) -> Text {
  days = @entries.flat_map(entry => entry.sent.lines(entry.stream, entry.date))
  "{@first_line("MDP")}\n{days.map(line => "{line}\n").join("")}900\n"
}

// Writes thousandths of a watt-hour as kilowatt-hours.
fn kilo(amount: Int) -> Text {
  whole = "{if amount < 0 { "-" } else { "" }}{amount.abs() / 1_000_000}"
  rest = amount.abs() % 1_000_000
  if rest % 1000 == 0 {
    "{whole}.{(rest / 1000).zero_pad(3)}"
  } else {
    "{whole}.{rest.zero_pad(6)}"
  }
}

// The total and the quality are read from the file's lines, as someone checking the list would.
fn shown_total(day_line: Str) -> Int {
  fields = day_line.split(',').list()
  1000 * fields[2..50].sum(field => field.replace(".", "").to_int() else panic("it's a number"))
}

fn shown_quality(lines: [Text]) -> Str {
  marks = lines.flat_map(line => line.split(',').list().map(field => Text(field)))
  for (code, name) in [
    ("N", "missing"),
    ("E52", "estimated"),
    ("S14", "substituted"),
    ("F14", "final"),
  ] {
    if marks.has(code) { return name }
  }

  "actual"
}

fn watt_hours_of(sent: Sent) -> Int {
  var total = 0
  for minute in 0..1440 by sent.span.minutes { total += sent.cell_at(minute).watt_hours }
  total
}

fn worst_of(sent: Sent) -> Flag { sent.cells.sorted_by(cell => Int(cell.flag))[0].flag }

// A query's cells from the revision to the quality.
fn row_of(sent: Sent) -> Text {
  "2027-02-0{sent.revision}T00:00:00,{sent.serial()},{sent.span.minutes},"
    + "{kilo(1000 * watt_hours_of(sent))},{worst_of(sent).word}"
}

fn rows_of(history: [Sent]) -> List<Text> {
  sorted = history.sorted_by(
    sent => (
      sent.revision,
      sent.serial(),
      sent.span.minutes,
      watt_hours_of(sent),
      Int(worst_of(sent)),
    )
  )
  Set.of(sorted.map(row_of)).keys()
}

fn Entry.row(self) -> Text {
  "{@stream.meter},{@stream.suffix},{@date.text},{row_of(@sent)}"
}

// The verdicts are dealt out in turn. Lines with the same row share the first one's.
fn verdicts_by_row(batches: [Batch], verdicts: [Verdict]) -> Map<Text, Verdict> {
  var by_row = Map<Text, Verdict>()
  for at, entry in batches.flat_map(batch => batch.entries) {
    _ = by_row.get_or_insert(entry.row(), verdicts.get(at) else :blank)
  }

  by_row
}

fn ruling_row(row: Str, verdict: Verdict) -> Text {
  "{row.replace("T00", if verdict == :stray { "T01" } else { "T00" })},,{verdict.cell}\n"
}

fn firm_minutes(history: [Sent]) -> Int {
  var count = 0
  for minute in 0..1440 by 5 {
    if history.any(sent => sent.cell_at(minute).flag is not :null | :estimate) { count += 5 }
  }

  count
}

// Each serial's history if `add` applies, or else nothing.
fn meters_of(history: [Sent], is_marked: fn(Sent) -> Bool) -> List<List<Sent>> {
  firm = history.filter(sent => firm_minutes([sent]) > 0)
  serials = Set.of(firm.map(sent => sent.serial())).keys()
  if serials.size != 2 or serials.has("") or not firm.all(is_marked) { return [] }
  serials.map(serial => history.filter(sent => sent.serial() == serial))
}

fn unused_warnings(by_row: Map<Text, Verdict>, added_days: [Text]) -> Text {
  var text = ""
  for at, row in by_row.keys() {
    start = "consolidate: warning: r:{at + 2}: unused ruling"
    if by_row[row] == :stray { text.add("{start}: it names no delivered line\n") }
    if by_row[row] == :add and not added_days.any(day => row.starts_with(day)) {
      text.add("{start}: add doesn't apply to its day's lines\n")
    }
  }

  text
}

pub fn expected_run(batches: [Batch], billings: Billings, verdicts: [Verdict] = []) -> Expected {
  by_row = verdicts_by_row(batches, verdicts)
  var fault: Text? = none, added_days = List<Text>()
  newest = batches.sorted_by(batch => (-batch.hour, -Int(batch.recipient)))[0]
  var lines: List<Text> = [newest.first_line("MERGED")]
  var billed = "meter,suffix,date,total\n"
  var list = "meter,suffix,date,billed,now,change,unit,quality\n"
  var queries = "meter,suffix,date,revision,serial,minutes,total,quality,why,ruling\n"
  var by_kind = List.filled(6, Text(""))
  var undelivered = List<Text>(), meter_header = ""
  for stream in Stream.all {
    for date in When.all {
      cells = "{stream.meter},{stream.suffix},{date.text}"
      name = cells.replace(",", " ")
      billing = billings[2 * Int(stream) + Int(date)]
      delivered = batches
        .flat_map(
          batch => batch.entries.filter(entry => entry.stream == stream and entry.date == date)
        )
        .map(entry => entry.sent)
      history = delivered.filter(sent => by_row["{cells},{row_of(sent)}"] != :reject)
      if fault is none and firm_minutes(history) < firm_minutes(delivered) {
        fault = "r: {name}: the rejections would take away the last firm reading for some minutes"
      }

      if history.is_empty() {
        if billing != :unbilled {
          billed.add("{cells},1\n")
          undelivered.push(name)
        }

        continue
      }

      meters = meters_of(history, sent => by_row["{cells},{row_of(sent)}"] == :add)
      if not meters.is_empty() { added_days.push(cells) }
      day = modeled(history, stream, date, meters)
      lines.extend(day[if day[0] == meter_header { 1 } else { 0 }..])
      meter_header = day[0]
      var why = List<Text>()
      rejected = delivered.filter(sent => not history.has(sent))
      for kind, (word, warning) in day_warnings(name, history, rejected, meters) {
        by_kind[kind].add(warning)
        if warning != "" { why.push(word) }
      }

      if not why.is_empty() {
        for row in rows_of(history) { queries.add("{cells},{row},{why.join(" ")},\n") }
      }

      now = shown_total(day[1])
      total = match billing {
        :under => max(now - 1, 0)
        :exactly => now
        :over => now + 1
        :unbilled => continue
      }

      billed.add("{cells},{kilo(total)}\n")
      if total != now {
        list.add("{cells},{kilo(total)},{kilo(now)},{kilo(now - total)},")
        list.add("k{stream.unit},{shown_quality(day[1..])}\n")
      }
    }
  }

  var warnings = by_kind.join("") + unused_warnings(by_row, added_days)
  if undelivered.first() is some(first) {
    count = undelivered.size.with_noun("billed day", "billed days")
    warnings.add("consolidate: warning: no delivery covers {count}, such as {first}\n")
  }

  rulings = by_row.map(ruling_row)
  Expected {
    file: "{lines.join("\r\n")}\r\n900\r\n",
    billed,
    rulings,
    list,
    queries,
    warnings,
    fault,
  }
}

fn day_warnings(
  name: Str,
  history: List<Sent>,
  rejected: [Sent],
  meters: [List<Sent>],
) -> List<(Text, Text)> {
  apart: List<List<Sent>> = if meters.is_empty() { [history] } else { meters }
  [
    ("tie", tie_warning(name, tie_half_hours(apart))),
    ("serials", if meters.is_empty() { serials_warning(name, history) } else { "" }),
    ("lengths", lengths_warning(name, lengths_half_hours(apart))),
    ("withdrawn", withdrawn_warning(name, withdrawn_half_hours(apart))),
    ("resent", resent_warning(name, history, rejected)),
    ("overlap", overlap_warning(name, shared_half_hours(meters))),
  ]
}

fn tie_warning(day: Str, count: Int) -> Text {
  if count == 0 { return "" }
  "consolidate: warning: {day}: versions of the same quality and revision disagree in "
    + "{count.with_noun("half hour", "half hours")}, so the smaller were kept\n"
}

fn serials_warning(day: Str, history: [Sent]) -> Text {
  serials = ["M1", "M2", "m1"].filter(
    serial => history.any(sent => sent.fitting.after_suffix.ends_with(serial))
  )
  if serials.size < 2 { return "" }
  "consolidate: warning: {day}: delivered under the serials {serials.join(", ")}, "
    + "so one meter's readings may have replaced another's\n"
}

fn lengths_warning(day: Str, count: Int) -> Text {
  if count == 0 { return "" }
  "consolidate: warning: {day}: readings of different lengths leave "
    + "{count.with_noun("half hour", "half hours")} in doubt\n"
}

fn withdrawn_warning(day: Str, count: Int) -> Text {
  if count == 0 { return "" }
  "consolidate: warning: {day}: later substitutes may have withdrawn the actual readings used in "
    + "{count.with_noun("half hour", "half hours")}\n"
}

fn resent_warning(day: Str, history: [Sent], rejected: [Sent]) -> Text {
  is_resent = rejected.any(
    first => history.any(
      again => again.revision > first.revision
        and row_of(Sent { ..again, revision: first.revision }) == row_of(first)
    )
  )
  if not is_resent { return "" }
  "consolidate: warning: {day}: a rejected line may have been resent with a later revision\n"
}

fn overlap_warning(day: Str, count: Int) -> Text {
  if count < 2 { return "" }
  "consolidate: warning: {day}: the two meters' readings overlap in {count} half hours, "
    + "so some energy may have been added twice\n"
}
