import ./archive { Archive }
import ./days { Length }
import ./deliveries
import ./energy { IntervalEnergy }
import ./queries { LineLabels }
import ./readings { Quality }
import ./ruled_lines { RuledLines }
import ./samples { day_line, file_of, meter_line, refusal }
import ./warnings

const heading = "meter,suffix,date,revision,serial,minutes,total,quality,ruling\n"
const cells = "NMI1,E1,2027-01-04,2027-02-01T00:00:00,M1,30,48.000,actual"

// What a file says of the line that has those cells.
fn ruling_in(text: Str) -> Ruling? {
  parse(text).on(deliveries.parse(file_of([meter_line(), day_line(4, "1", "A")])).lines[0])
}

test "a ruling is read like a billed day, and in either case" {
  expect ruling_in("{heading}{cells},ADD\n{cells},add") == :add
  expect ruling_in(
    "\u{feff},,\nRuling,note,meter,suffix,date,revision,serial,minutes,total, quality,note\r\n"
      + " Reject,\"a, b\",nmi1,e1,2027-01-04,2027-02-01T00:00:00, M1 ,30,48,actual,\r\n,,,\r\n"
  ) == :reject
}

test "a row only names a line if all eight cells agree" {
  (own, other) = each(
    ("NMI1", "NMI2"),
    ("E1", "E2"),
    ("01-04", "01-05"),
    (":00,", ":01,"),
    ("M1", "m1"),
    ("M1", ""),
    (",30,", ",15,"),
    ("48.000", "48.000001"),
    ("actual", "final"),
  )
  expect ruling_in("{heading}{cells.replace(own, other)},reject") is none
}

test "a row with no ruling is skipped, whatever its cells hold" {
  expect parse("{heading}{cells}, \nx,x,x,x,x,x,x,x,\n").rows.is_empty()
  expect refusal(parse, "{heading}{cells}")
    == "2: a row has a different number of cells than the header"
}

test "a malformed cell is refused with its line" {
  time = "2027-02-01T00:00:00"
  (good, bad, expected) = each(
    ("reject", "keep", "reject or add"),
    ("2027-01-04", "4/1/2027", "a date such as 2027-01-31"),
    (time, "2027-02-01 00:00:00", "a time such as 2027-01-31T02:00:00"),
    (time, "2027-02-01T00:00", "a time such as 2027-01-31T02:00:00"),
    (time, "2027-02-01T24:00:00", "a time such as 2027-01-31T02:00:00"),
    (time, "2027-02-01T00:00:00Z", "a time such as 2027-01-31T02:00:00"),
    ("30", "10", "5, 15 or 30"),
    ("48.000", "-48", "a valid amount"),
    ("actual", "A", "a quality such as actual"),
  )
  row = "{cells},reject".replace(good, bad)
  expect refusal(parse, "{heading}\n{row}") == "3: '{bad}' isn't {expected}"
}

test "every column but why is needed" {
  names = heading.trim().split(',').list()
  missing = names[each(0..9)]
  expect refusal(parse, heading.replace(missing, "why"))
    == "1: expected the columns {names.join(", ")}"
}

test "both rulings for one line are refused, however its total is written" {
  (first, second) = each(("add", "reject"), ("reject", "add"))
  expect refusal(parse, "{heading}{cells},{first}\n{cells.replace("48.000", "48")},{second}")
    == "3: a line of NMI1 E1 2027-01-04 is marked both reject and add"
}

// What a spreadsheet might put between the eight cells and the ruling, and after the ruling.
table Layout | before: Str | after: Str {
  plain      | ""          | ""
  spaced     | ", "        | " "
  two_lines  | ",\"a\nb\"" | ""
  note_last  | ""          | ",note"
}

test "wherever a file is cut, a row that was begun keeps its ruling, or there's a fault" (
  marks: [Ruling?; 3],
  layout: Layout,
  is_from_windows: Bool,
) {
  ending = if is_from_windows { "\r\n" } else { "\n" }
  var text = "{labels.columns.join(",")}{layout.before},ruling{layout.after}{ending}"
  var marked_starts = List<Int>()
  for at, mark in marks {
    if mark is not none { marked_starts.push(text.size) }
    row = "{cells.replace("M1,30", "M{at},30")}{layout.before},{mark?.name else ""}{layout.after}"
    text.add("{row}{ending}")
  }

  whole = parse(text).rows
  expect whole.map(row => row.ruling) == marks.filter_map(mark => mark)
  for size in 0..text.size {
    left = parse(text[..size]) catch _ { continue }
    expect left.rows == whole[..marked_starts.count(start => start < size)]
  }
}

test "only a blank last row needs a line end, wherever its ruling's column is" {
  problem = "the last row has no ruling and no line end, so the file may have been cut short"
  expect refusal(parse, "{heading}{cells},add\n\n{cells},{each("", " ", `""`)}") == "4: {problem}"
  expect refusal(parse, "ruling,{labels.columns.join(",")},note\n,{cells},\"a\nb\"")
    == "2: {problem}"

  rest = each("", "\n{cells},\n{cells},add", "\n{cells},\n ", "\n{cells},\r\n,,,,,,,,")
  expect refusal(parse, heading.trim() + rest) == "accepted"
}

// Two more serials make sure that the day is queried.
fn check_round_trip(lines: List<Text>) {
  day = day_line(4, "1", "A")
  delivery = deliveries.parse(file_of(lines + [meter_line(), day, meter_line(serial: "M2"), day]))
  var archive = Archive(), line_labels = LineLabels(), printed = ""
  archive.load(delivery)
  line_labels.add(delivery.lines)
  found = warnings.find_all(archive, RuledLines(Rulings()))
  line_labels.write(found, piece => printed.add(piece.utf8_lossy()))
  rulings = parse(printed.replace(",\n", ",add\n"))
  expect delivery.lines.all(line => rulings.on(line) == :add)
  expect rulings.rows.all(row => delivery.lines.any(line => Label.of(line) == row.label))
}

test "a query names its line when it's handed back" (
  serial: Text,
  amount: IntervalEnergy,
  length: Length,
  quality: Quality,
) {
  // A delivery's field can't hold these.
  field = serial.replace(",", "\"").replace("\n", " ").replace("\r", "\t")
  check_round_trip([
    meter_line(minutes: length.minutes, serial: field),
    day_line(4, "{amount}", quality.flag, count: length.per_day),
  ])
}

test "a query names its line even with the largest total, an odd serial, or an odd or no revision" {
  serial = each("", "\"", "\"M1\"", "007", "\u{a0}M1\u{a0}", "\u{feff}")
  day = day_line(4, "9999999999.999999", "N", count: 288)
  revision = each("", "202702010304", "00010101000001")
  check_round_trip([
    meter_line(minutes: 5, serial: serial),
    day.replace("20270201000000", revision),
  ])
}
