import ./deliveries
import ./samples { day_line, file_of, meter_line }

// The warnings of one kind that these files get, with no rulings.
pub fn warnings_in(kind: Kind, files: [List<Text>]) -> List<Warning> {
  var archive = Archive()
  for lines in files { archive.load(deliveries.parse(file_of(lines))) }
  find(kind, archive, RuledLines(Rulings()))
}

test "days with a tie are sorted, whichever came first" {
  days: List<Int> = each([4, 5], [5, 4])
  found = warnings_in(:tie, days.map(day => [
    meter_line(),
    day_line(day, "1", "A"),
    day_line(day, "2", "A"),
  ]))
  expect found.map(warning => "{warning.key}: {warning.half_hours}")
    == ["NMI1 E1 2027-01-04: 48", "NMI1 E1 2027-01-05: 48"]
}

test "a day's serials count even if none of their readings is used, but a blank one doesn't" {
  found = warnings_in(:serials, [
    [meter_line(serial: "m1"), day_line(5, "1", "N"), day_line(4, "1", "N")],
    [meter_line(serial: "M1"), day_line(4, "1", "A"), day_line(5, "1", "A"), day_line(6, "1", "A")],
    [meter_line(serial: "M01"), day_line(4, "1", "E52"), day_line(7, "1", "A")],
    [meter_line(serial: each("", " ", " M1 ")), day_line(5, "2", "A"), day_line(6, "2", "A")],
  ])
  expect found.map(warning => "{warning.key}: {warning.serials.join(" ")}")
    == ["NMI1 E1 2027-01-04: M01 M1 m1", "NMI1 E1 2027-01-05: M1 m1"]
}
