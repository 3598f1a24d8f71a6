import csv
import ./deliveries
import ./samples { day_line, file_of, meter_line, refusal }

const heading = "meter,suffix,date,total\n"

test "only the billed days whose totals differ are listed" {
  var archive = Archive()
  archive.load(deliveries.parse(file_of([
    meter_line(),
    day_line(1, "1", "A"),
    day_line(2, "1", "A"),
    day_line(3, "1", "V"),
    "400,1,47,A",
    "400,48,48,S14",
    day_line(4, "1", "A"),
    meter_line("NMI2", "VArh"),
    day_line(1, "10", "E52"),
  ])))
  billed = parse(
    heading
      + "NMI2,E1,2027-01-01,0\nNMI1,E1,2027-01-03,50\nNMI1,E1,2027-01-02,47.999999\n"
      + "NMI1,E1,2027-01-01,48\nNMI1,E1,2027-01-09,48\n"
  )
  expect report(moves(archive, billed)).lines()[1..] == [
    "NMI1,E1,2027-01-02,47.999999,48.000,0.000001,kWh,actual",
    "NMI1,E1,2027-01-03,50.000,48.000,-2.000,kWh,substituted",
    "NMI2,E1,2027-01-01,0.000,0.480,0.480,kVArh,estimated",
  ]
  expect undelivered(archive, billed).map(key => "{key}") == ["NMI1 E1 2027-01-09"]
}

test "the columns may come in any order, among others" {
  expect parse("Total,invoice,Date, Meter,suffix\r\n1.5,\"7, a\",2027-01-01, nmi1,e1\r\n")
    == parse("{heading}NMI1,E1,2027-01-01,1.500\nNMI1,E1,2027-01-01,1.5\n")
}

test "two other columns may have the same name" {
  expect parse("id,meter,suffix,date,total,ID\n7,NMI1,E1,2027-01-01,1.5,8\n")
    == parse("{heading}NMI1,E1,2027-01-01,1.5\n")
}

data Column { name: Text, cell: Text, place: u8 }

// Each other column comes twice, so that names are repeated.
test "other columns make no difference, whatever they hold" (others: List<Column>) {
  var all: List<Column> = [
    Column { name: "meter", cell: "NMI1", place: 50 },
    Column { name: "suffix", cell: "E1", place: 100 },
    Column { name: "date", cell: "2027-01-01", place: 150 },
    Column { name: "total", cell: "1.5", place: 200 },
  ]
  all.extend((others + others).filter(other => not columns.has(other.name.trim().lower_ascii())))
  all.sort_by(column => column.place)
  var file = csv.Writer.for_programs(',')
  file.write_row(all.map(column => column.name))
  file.write_row(all.map(column => column.cell))
  expect parse(file.take_text()) == parse("{heading}NMI1,E1,2027-01-01,1.5\n")
}

test "a column that's read can't come twice" {
  name = each("meter", "Suffix", " date", "TOTAL")
  expect refusal(parse, "meter,suffix,date,total,{name}\n") == "1: two columns have the same name"
}

test "a byte-order mark and empty lines are ignored" {
  expect parse("\u{feff}{heading}\nN1,E1,2027-01-01,1\n\n") == parse("{heading}N1,E1,2027-01-01,1")
}

test "a line of only commas and spaces is skipped anywhere, but counted" (cells: List<Bool>) {
  empty = cells.map(has_space => Text(if has_space { " " } else { "" })).join(",")
  lines: List<Text> = [
    "note,meter,suffix,date,total", "\"a\n,,\nb\",N1,E1,2027-01-01,1", ",N2,E1,2027-01-01,2",
  ]
  start = each("", "\u{feff}")
  line_end = each("\n", "\r\n")
  for at in 0..=lines.size {
    text = start + (lines[..at] + [empty, empty] + lines[at..]).join(line_end)
    expect parse(text) == parse("{heading}N1,E1,2027-01-01,1\nN2,E1,2027-01-01,2")
    expect refusal(parse, "{text}{line_end},N3,E1,2027-01-01,x") == "8: 'x' isn't a valid amount"
  }
}

test "a row with anything else isn't skipped" {
  expect refusal(parse, "{heading}{each(",,,,1", `"",""`, `","`)}\n")
    == "2: a row has a different number of cells than the header"
  expect refusal(parse, ",,,\n, \n").ends_with("expected the columns meter, suffix, date, total")
}

test "a row of the wrong width is refused, so that 1,234.5 isn't read as 1" {
  row = each("N1,E1,2027-01-01,1,234.5,", "N1,E1,2027-01-01,1")
  expect refusal(parse, "meter,suffix,date,total,note\n{row}\n")
    == "2: a row has a different number of cells than the header"
}

test "a bad row is refused with its line" {
  expect refusal(parse, each("", "meter,date,total\n"))
    == "1: expected the columns meter, suffix, date, total"
  expect refusal(parse, "\n\nmeter\n") == "3: expected the columns meter, suffix, date, total"
  expect refusal(parse, "{heading}N 1,E1,2027-01-01,1")
    == "2: the meter and its suffix must be letters and digits"
  expect refusal(parse, "{heading}N1,E1,2027-02-30,1")
    == "2: '2027-02-30' isn't a date such as 2027-01-31"
  expect refusal(parse, "{heading}N1,E1,2027-01-01,-1") == "2: '-1' isn't a valid amount"
  expect refusal(parse, "{heading}N1,E1,2027-01-01").starts_with("2: ")
  expect refusal(parse, "{heading}N1,E1,2027-01-01,1\nn1,E1,2027-01-01,{each(0, 2)}")
    == "3: N1 E1 2027-01-01 is listed again with another total"
}
