import ./deliveries
import ./samples { day_line, file_of, meter_line }

// Returns the lines that are written for one delivery, with a short form for a run of readings.
fn written(lines: [Text]) -> List<Text> {
  delivery = deliveries.parse(file_of(lines))
  var archive = Archive(), text = ""
  archive.load(delivery)
  write(archive, delivery.header, bytes => text.add(bytes.utf8_lossy()))
  expect is_consolidated(deliveries.parse(text).header)
  text.replace("1.500,".repeat(48), "1.500 x 48,").split_text("\r\n").map(line => Text(line))
}

test "a day of one quality needs no quality records, even if it came with some" {
  expect written([
    meter_line(unit: "Wh", minutes: 15),
    day_line(4, "750", "V", count: 96),
    "400,1,9,S14,0,Flooded",
    "400,10,96,S14,0,Flooded",
  ])
    == [
      "100,NEM12,202702280000,MERGED,RETAIL",
      "200,NMI1,E1,1,E1,N1,M1,kWh,30,",
      "300,20270104,1.500 x 48,S14,0,Flooded,20270201000000,",
      "900",
      "",
    ]
}

test "quality records are renumbered in half hours, and split where the reason changes" {
  expect written([
    meter_line(minutes: 5),
    day_line(4, "0.25", "V", count: 288),
    "400,1,11,A",
    "400,12,13,E52",
    "400,14,282,A",
    "400,283,288,A,79",
  ])[2..7]
    == [
      "300,20270104,1.500 x 48,V,,,20270201000000,",
      "400,1,1,A,,",
      "400,2,3,E52,,",
      "400,4,47,A,,",
      "400,48,48,A,79,",
    ]
}

test "a meter event for a whole day, such as an outage, keeps its quality record" {
  reason = each("61", "79", "89")
  expect written([meter_line(), day_line(4, "1.5", "A"), "400,1,48,A,{reason}"])[2..5]
    == ["300,20270104,1.500 x 48,A,{reason},,20270201000000,", "400,1,48,A,{reason},", "900"]
}

test "another reason doesn't, and nor does that reason on a day that isn't actual" {
  mark = each("A,6", "A,78", "S14,79", "E52,61", "F14,89")
  expect written([meter_line(), day_line(4, "1.5", "V"), "400,1,48,{mark}"])[2..4]
    == ["300,20270104,1.500 x 48,{mark},,20270201000000,", "900"]
}

test "when revisions tie, the day's earliest reading gives the meter details" {
  (early, late) = each(("M1", "M2"), ("M2", "M1"))
  lines = written([
    meter_line(serial: late),
    day_line(4, "1.5", "V"),
    "400,1,24,N",
    "400,25,48,A",
    meter_line(serial: early),
    day_line(4, "1.5", "V"),
    "400,1,24,A",
    "400,25,48,N",
  ])
  expect lines[1] == "200,NMI1,E1,1,E1,N1,{early},kWh,30,"
}

test "a meter header is repeated only where it changes" {
  lines = written([
    meter_line(unit: "MVARH"),
    day_line(4, "1", "A"),
    meter_line(unit: "varh"),
    day_line(5, "1", "A"),
    meter_line(unit: "kvarh", serial: "M2"),
    day_line(6, "1", "A"),
  ])
  expect lines.map(line => line.first_bytes(3)).join(" ") == "100 200 300 300 200 300 900 "
  expect lines[4] == "200,NMI1,E1,1,E1,N1,M2,kVArh,30,"
}
