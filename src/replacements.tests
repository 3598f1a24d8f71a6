import ./deliveries
import ./samples { day_line, file_of, meter_line }

// A line with one amount throughout, whose intervals repeat these marks.
pub fn sent(serial: Str, minutes: Int, amount: Str, marks: [Text], revised: Int = 1) -> List<Text> {
  count = 1440 / minutes
  var lines: List<Text> = [
    meter_line(minutes: minutes, serial: serial),
    day_line(4, amount, "V", revised, count),
  ]
  for at in 0..count { lines.push("400,{at + 1},{at + 1},{marks[at % marks.size]}") }
  lines
}

pub fn replaced(lines: [Text]) -> Replacement {
  Replacement.of(deliveries.parse(file_of(lines)).lines, "M1", "M2")
}

fn added(lines: [Text]) -> Day {
  replaced(lines).consolidate(Pool.of(deliveries.parse(file_of(lines)).lines).versions)
}

fn first_half_hour(lines: [Text]) -> Text {
  half_hour = added(lines).half_hours[0]
  "{half_hour.energy.text().without_trailing_zeros()} {half_hour.mark.quality.flag}{half_hour.mark.method}"
}

test "each meter's readings are chosen apart, and then added with the worst quality" {
  corrected = sent("M1", 30, "100", ["A"]) + sent("M1", 5, "1", ["A"], revised: 2)
  expect first_half_hour(corrected + sent("M2", 15, "0.000001", ["A", "S14"])) == "6.000002 S14"
}

test "estimated and missing readings aren't added in" {
  weak = each("E52", "N")
  expect first_half_hour(sent("M1", 30, "1", ["A"]) + sent("M2", 30, "9", [weak])) == "1 A"
  expect first_half_hour(sent("M1", 5, "1", ["A", weak]) + sent("M2", 5, "10", [weak, "A"]))
    == "33 A"
}

test "a gap in the firm readings is filled as it would be without adding" {
  gappy = sent("M1", 15, "1", ["A", "N"]) + sent("M2", 15, "2", ["A", "N"], revised: 2)
  expect first_half_hour(gappy) == "5 N"
  expect first_half_hour(gappy + sent(each("", "M3"), 15, "10", ["E52"])) == "13 E52"
}

test "a longer estimate only fills a gap that holds all of it" {
  firm = sent("M1", 5, "1", ["A", "N", "N", "N", "N", "N"])
  expect first_half_hour(firm + sent("M2", 15, "100", ["E52"])) == "103 N"
  expect first_half_hour(firm + sent("M2", 30, "100", ["E52"])) == "6 N"
}

test "the first of several readings goes by start time, and then serial" {
  late = sent("M1", 15, "1", ["E52", "S11"]) + sent("M2", 30, "1", ["S22"])
  expect first_half_hour(late) == "2 S22" and added(late).latest.equipment.serial == "M2"
  together = sent("M2", 5, "1", ["S11"]) + sent("M1", 30, "1", ["S22"])
  expect first_half_hour(together) == "7 S22" and added(together).latest.equipment.serial == "M1"
}

test "an estimate that's left out doesn't give the day its revision" {
  day = added(sent("M1", 30, "1", ["A"]) + sent("M2", 30, "1", ["E52"], revised: 2))
  expect day.latest.equipment.serial == "M1"
}

test "two meters' largest readings don't overflow" {
  largest = "9999999999.999999"
  day = added(sent("M1", 5, largest, ["A"]) + sent("M2", 5, largest, ["A"]))
  expect day.total() == 5_759_999_999_999.999424
}
