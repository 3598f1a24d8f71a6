import ./samples { day_line, day_starting, file_of, meter_line, refusal }
import ./stamps

fn refusal_of_runs(quality: Str, runs: List<Text>) -> Text {
  refusal(parse, file_of([meter_line(), day_line(4, "1", quality)] + runs))
}

test "a file with every kind of record" {
  text = file_of([
    meter_line("NMI1"),
    day_line(4, "1", "V"),
    "400,1,2,A,,",
    "400,3,48,S14,9,No signal",
    "500,S,ORDER1,20270105090000,001123.5",
    "",
    day_line(5, "2", "E52"),
    meter_line("NMI2", "Wh", 15),
    day_line(4, "5", "A", count: 96),
  ])
  delivery = parse(each(text, "\u{feff}{text.replace("\n", "\r\n")}\r\n", text.trim()))
  expect delivery.lines.map(
    line => "{line.meter.channel.meter} {line.date} {line.versions.consolidate().total()}"
  ) == ["NMI1 2027-01-04 48.000000", "NMI1 2027-01-05 96.000000", "NMI2 2027-01-04 0.480000"]
  half_hours = delivery.lines[0].versions.consolidate().half_hours
  expect half_hours[1].mark.quality == :actual
  expect half_hours[2].mark.description == "No signal"
}

test "spaces, blank lines and 500 records make no difference" {
  plain: List<Text> = [meter_line(), day_line(4, "1", "V"), "400,1,48,A", day_line(5, "2", "A")]
  var padded = plain.flat_map(line => [" {line.replace(",", " , ")} ,,", "  "])
  padded.append(["500,S,ORDER1", "500,S,ORDER2"])
  expect parse(file_of(padded) + " \n") == parse(file_of(plain))
}

test "a spreadsheet's empty row at the end is ignored" {
  expect refusal(parse, file_of([meter_line(), day_line(4, "1", "A")]) + ",,,,,,\r\n") == "accepted"
}

test "a line with nothing in its fields makes no difference anywhere" (fields: List<Bool>) {
  empty = fields.map(has_space => Text(if has_space { " " } else { "" })).join(",")
  text = file_of([meter_line(), day_line(4, "1", "V"), "400,1,2,A", "400,3,48,E52", "500,S"])
  lines = text.lines()
  for at in 0..=lines.size {
    expect parse("{lines[..at].join("\n")}\n{empty}\n{lines[at..].join("\n")}") == parse(text)
  }
}

test "a file that's cut short anywhere is refused" {
  text = file_of([meter_line(), day_line(4, "1", "V"), "400,1,48,A,,"]).trim()
  for size in 0..text.size { expect parse(text[..size]) fails InvalidLine { .. } }
}

test "a meter header that has run into a 500 record doesn't give its days to the meter before" {
  joined = "500,S,ORDER1,20270105090000,1123.5{meter_line("NMI2")}"
  expect refusal(parse, file_of([
    meter_line("NMI1"),
    day_line(4, "1", "A"),
    joined,
    day_line(4, "9", "A"),
  ])) == "4: a 500 record has at most 5 fields"
}

// Each kind of record runs into each that can follow it, and last, the end runs into another file.
test "a file is refused if any line has run into the next" {
  visit = "500,S,ORDER1,20270105090000,1123.5"
  varied: List<Text> = [day_line(4, "1", "V"), "400,1,2,A", "400,3,48,E52"]
  steady: List<Text> = [day_line(5, "2", "A")]
  ending = each(varied, steady) + each(List<Text>(), [visit], [visit, visit])
  text = file_of([meter_line("NMI1")] + ending + ending + [meter_line("NMI2")] + ending)
  expect refusal(parse, text) == "accepted"

  lines = text.lines()
  joint = each("", "\r", ",", ",,,\r")
  for at in 1..lines.size {
    expect parse("{lines[..at].join("\n")}{joint}{lines[at..].join("\n")}") fails InvalidLine { .. }
  }

  expect parse("{text.trim()}{joint}{lines.join(joint)}") fails InvalidLine { .. }
}

test "a carriage return is refused inside any field, and ignored at its edge" {
  text = file_of([
    "{meter_line()}20270401",
    "{day_line(4, "10", "V")}20270202000000",
    "400,1,48,S14,0, Meter fault ",
    "500,S,ORDER1,20270105090000,1123.5",
  ])
  plain = parse(text)
  for at in 0..=text.size {
    (before, after) = (text[..at], text[at..])
    is_inside = before.trim_chars(" ").bytes.last() is some(left)
      and left is not ',' | '\n'
      and after.trim_chars(" ").bytes.first() is some(right)
      and right is not ',' | '\n'
    if is_inside {
      expect refusal(parse, "{before}\r{after}")
        == "{before.count("\n") + 1}: a field has a carriage return inside it"
    } else {
      expect parse("{before}\r{after}") == plain
    }
  }
}

test "records must come in order" {
  expect refusal(parse, "")
    == "1: the file ends without a 900 record, so it may have been cut short"
  expect refusal(parse, meter_line()) == "1: expected a header that begins 100,NEM12"
  expect refusal(parse, file_of([day_line(4, "1", "A")])) == "2: a '300' record can't come here"
  expect refusal(parse, file_of([meter_line(), "400,1,48,A"]))
    == "3: a '400' record can't come here"
  expect refusal(parse, file_of([]).repeat(2)) == "2: the file goes on after its 900 record"
  expect refusal(parse, file_of([])) == "accepted"
}

test "quality records must cover the day exactly" {
  expect refusal_of_runs("V", []) == "3: the quality records cover 0 of the day's 48 intervals"
  expect refusal_of_runs("V", ["400,1,47,A"])
    == "3: the quality records cover 47 of the day's 48 intervals"
  expect refusal_of_runs("V", ["400,1,9,A", "400,{each("9,48", "11,48", "10,49", "10,9")},E52"])
    == "5: expected a run that starts at 10 and ends by 48"
  expect refusal_of_runs("V", ["400,1,48,A", "400,49,49,A"])
    == "5: the day's 48 intervals are already covered"
}

test "a day of one quality may have runs for its reasons, but not for another quality" {
  expect refusal_of_runs("A", ["400,1,9,A,79", "400,10,48,A"]) == "accepted"
  expect refusal_of_runs("A", ["400,1,48,E52"])
    == "4: the quality differs from the day's, which isn't V"
}

test "only a day with no data may leave out its revision" {
  start = "300,20270104,{"0,".repeat(48)}"
  expect refusal(parse, file_of([meter_line(), "{start}A,,,,"]))
    == "3: the day has no revision time"
  expect refusal(parse, file_of([
    meter_line(),
    "{start}V",
    "400,1,47,N",
    "400,48,48,{each("A", "F", "S", "E")}",
  ])) == "3: the day has no revision time"
  delivery = parse(file_of([meter_line(), "{start}N,,,,"]))
  expect delivery.lines[0].versions.consolidate().latest.revised == delivery.header.created
}

// The file's time ranges from 1970 to 2106, so the clock can have no part in it.
test "a revision is refused exactly if it's over 24 hours late" (seconds: u32, excess: i32) {
  created = Moment.from_seconds(seconds)
  revised = Moment.from_seconds(Int(seconds) + 86_400 + excess)
  quality = each("A", "F14", "S14", "E52", "N", "V")
  var lines: List<Text> = [
    meter_line(),
    day_starting([], quality, stamps.format_to_second(revised)),
  ]
  if quality == "V" { lines.push("400,1,48,A") }
  problem = "3: the revision is more than 24 hours after the file's own time"
  expect refusal(parse, file_of(lines, stamps.format_to_second(created)))
    == if excess > 0 { problem } else { "accepted" }
}
