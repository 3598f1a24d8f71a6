import ./days { Length, Versions, delivered }
import ./deliveries
import ./readings { Quality }
import ./replacements { replaced, sent }
import ./samples { day_line, file_of, meter_line }

// The warnings of one kind that these files get, with no rulings.
pub fn warnings_in(kind: Kind, files: [List<Text>]) -> List<Warning> {
  var archive = Archive()
  for lines in files { archive.load(deliveries.parse(file_of(lines))) }
  find(kind, archive, RuledLines(Rulings()))
}

fn pool_of(take versions: Versions) -> Pool { Pool { versions } }

test "days with a tie are sorted, whichever came first" {
  days: List<Int> = each([4, 5], [5, 4])
  found = warnings_in(:tie, days.map(day => [
    meter_line(),
    day_line(day, "1", "A"),
    day_line(day, "2", "A"),
  ]))
  expect found.map(warning => "{warning.key}: {warning.half_hours}")
    == ["NMI1 E1 2027-01-04: 48", "NMI1 E1 2027-01-05: 48"]
}

test "a day's serials count even if none of their readings is used, but a blank one doesn't" {
  found = warnings_in(:serials, [
    [meter_line(serial: "m1"), day_line(5, "1", "N"), day_line(4, "1", "N")],
    [meter_line(serial: "M1"), day_line(4, "1", "A"), day_line(5, "1", "A"), day_line(6, "1", "A")],
    [meter_line(serial: "M01"), day_line(4, "1", "E52"), day_line(7, "1", "A")],
    [meter_line(serial: each("", " ", " M1 ")), day_line(5, "2", "A"), day_line(6, "2", "A")],
  ])
  expect found.map(warning => "{warning.key}: {warning.serials.join(" ")}")
    == ["NMI1 E1 2027-01-04: M01 M1 m1", "NMI1 E1 2027-01-05: M1 m1"]
}

test "a tie at any length is counted, until a longer or shorter reading settles it" {
  length = each(Length.all)
  tie = delivered(length, 1, [:actual], 1).merged(delivered(length, 2, [:actual], 1))
  expect tie_count([pool_of(tie)]) == 48
  expect tie_count([pool_of(tie.merged(delivered(each(Length.all), 3, [:actual], 2)))]) == 0
}

test "an uneven tie counts for lengths at any quality, until any later reading settles it" {
  quality = each(Quality.all)
  longer = each(Length.quarter_hour, Length.half_hour)
  tie = delivered(:five_minutes, 1, [quality], 1).merged(delivered(longer, 4, [quality], 1))
  expect lengths_count([pool_of(tie)]) == 48
  expect lengths_count([pool_of(tie.merged(delivered(each(Length.all), 9, [quality], 2)))]) == 0
}

test "a half hour's tie adds up the readings that are used, even at two lengths" {
  fives = delivered(:five_minutes, 1, [:actual, :actual, :actual, :missing, :missing, :missing], 1)
  shorter = fives.merged(delivered(:quarter_hour, 10, [:missing, :actual], 1))
  expect lengths_count([pool_of(shorter.merged(delivered(:half_hour, 13, [:actual], 1)))]) == 0
  expect lengths_count([pool_of(shorter.merged(delivered(:half_hour, 13.000001, [:actual], 1)))])
    == 48
}

test "one meter's readings cast no doubt on the other's" {
  other = sent("M2", each(15, 30), "2", [each("A", "S14")], revised: each(1, 2))
  both = replaced(sent("M1", 30, "1", ["A"]) + other)
  meters: List<read Pool> = [both.first, both.second]
  expect (tie_count(meters), lengths_count(meters), withdrawn_count(meters)) == (0, 0, 0)
}

test "a half hour that's in doubt for both meters is counted once" {
  first = sent("M1", 30, "1", ["A"]) + sent("M1", 30, "1", ["S14", "N"], revised: 2)
  second = sent("M2", 30, "1", ["A"]) + sent("M2", 30, "1", ["S14", "N", "N"], revised: 2)
  both = replaced(first + second)
  expect withdrawn_count([both.first, both.second]) == 24 + 16 - 8
}
