import ./deliveries
import ./samples { day_line, file_of, meter_line }

fn loaded(files: [List<Text>]) -> Archive {
  var archive = Archive()
  for lines in files { archive.load(deliveries.parse(file_of(lines))) }
  archive
}

fn totals(archive: Archive) -> List<Text> {
  archive.keys().map(key => "{key}: {archive.day(key)?.total() else panic("it was delivered")}")
}

test "days are kept apart by meter, suffix and date, and sorted" {
  archive = loaded([
    [meter_line("NMI2"), day_line(5, "1", "A"), day_line(4, "2", "A")],
    [meter_line("NMI1"), day_line(5, "3", "A")],
    [meter_line("NMI1").replace("E1", "B1"), day_line(5, "4", "A")],
  ])
  expect totals(archive) == [
    "NMI1 B1 2027-01-05: 192.000000",
    "NMI1 E1 2027-01-05: 144.000000",
    "NMI2 E1 2027-01-04: 96.000000",
    "NMI2 E1 2027-01-05: 48.000000",
  ]
}

test "a correction from a replaced meter, in another unit, replaces the same day" {
  first: List<Text> = [meter_line(), day_line(4, "1", "A", revised: 1)]
  second: List<Text> = [meter_line("nmi1", "Wh", serial: "M2"), day_line(4, "500", "A", revised: 2)]
  expect totals(loaded([first, second])) == ["NMI1 E1 2027-01-04: 24.000000"]
  expect loaded([second, first, second, first]) == loaded([first, second])
}

test "a delivery that's refused adds none of its days" {
  var archive = loaded([[meter_line(), day_line(4, "1", "A")]])
  mixed =
    file_of([meter_line(), day_line(5, "1", "A"), meter_line(unit: "kVAh"), day_line(6, "1", "A")])
  expect archive.load(deliveries.parse(mixed)) fails MeasureChanged { now: :apparent, .. }
  expect totals(archive) == ["NMI1 E1 2027-01-04: 48.000000"]
}

test "a channel can't change what it measures" {
  expect loaded([
    [meter_line(unit: "kWh"), day_line(4, "1", "A")],
    [meter_line(unit: "kVArh"), day_line(5, "1", "A")],
  ]) fails MeasureChanged { earlier: :active, now: :reactive, .. }
}
