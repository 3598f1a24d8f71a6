fn header(unit: Str, minutes: Str) -> MeterHeader {
  Record(2, "200,nmi0000001,E1Q1,1,e1,N1,M77,{unit},{minutes},20270401").meter_header()
}

fn day(readings: Str, rest: Str) -> DayRecord {
  Record(3, "300,20270104,{readings}{rest}").day(header("Wh", "30"))
}

fn problem_of<T>(read_it: fn() -> T fails InvalidLine) -> Text {
  _ = read_it() catch e { return e.problem }
  "accepted"
}

test "a file header may be padded" {
  found = Record(1, "100, nem12 ,202701050400,MDP ,RETAIL,,,,").file_header()
  expect found.sender == "MDP" and found.recipient == "RETAIL"
  expect Record(1, "100,NEM13,202701050400,MDP,RETAIL").file_header() fails InvalidLine { .. }
}

test "a meter header" {
  found = header("kWh", "15")
  expect found.channel == Channel { meter: "NMI0000001", suffix: "E1" }
  expect found.length == :quarter_hour
  expect found.equipment.value
    == Equipment { configuration: "E1Q1", register: "1", data_stream: "N1", serial: "M77" }
  expect problem_of(() => header("kW", "30")) == "'kW' isn't a unit of energy"
  expect problem_of(() => header("kWh", "10")) == "the interval must be 5, 15 or 30 minutes"
  expect problem_of(() => Record(2, "200,,E1,1,E1,N1,M1,kWh,30").meter_header())
    == "the meter and its suffix must be letters and digits"
  expect problem_of(() => Record(2, "200,NMI1,E1,1,{each("", "E-1")},N1,M1,kWh,30").meter_header())
    == "the meter and its suffix must be letters and digits"
}

test "a record with a field too many is refused" {
  expect problem_of(() => Record(1, "100,NEM12,202701050400,MDP,RETAIL,x").file_header())
    == "a 100 record has at most 5 fields"
  expect problem_of(() => Record(2, "200,NMI1,E1,1,E1,N1,M1,kWh,30,,x").meter_header())
    == "a 200 record has at most 10 fields"
  expect problem_of(() => Record(4, "400,1,48,S14,0,Flooded,then dried").run())
    == "a 400 record has at most 6 fields"
}

test "a day's readings are converted from the header's unit" {
  found = day("1500,".repeat(48), "S14,0,Flooded,20270105030000,20270105040000")
  expect found.energies == List.filled(48, IntervalEnergy(1.5))
  expect found.mark
    == Mark { quality: :substituted, method: "14", reason: "0", description: "Flooded" }
  expect found.revised == stamps.parse_moment("20270105030000")
  expect day("1,".repeat(48), "V,,,20270105030000").mark is none
}

test "a day must have exactly the header's number of readings" {
  expect problem_of(() => day("1,".repeat(each(0, 47, 49, 96)), "A,,,20270105030000"))
    == "expected 48 readings and then a quality"
}

test "a reading that's empty, negative, inexact or too large is refused" {
  text = each("", "-1", "0.0001", "10000000000000")
  expect problem_of(() => day("1,{text},{"1,".repeat(46)}", "A,,,20270105030000"))
    == "reading 2, '{text}', isn't a valid amount"
}

test "the fields after the readings are checked" {
  readings = "1,".repeat(48)
  expect problem_of(() => day(readings, "X,,,20270105030000")) == "'X' isn't a quality"
  expect problem_of(() => day(readings, "V1,,,20270105030000")) == "'V1' isn't a quality"
  expect problem_of(() => day(readings, "Ax,,,20270105030000")) == "'Ax' isn't a quality"
  expect problem_of(() => day(readings, "A,no,,20270105030000")) == "'no' isn't a reason code"
  expect problem_of(() => day(readings, "A,,,2027")) == "'2027' isn't a date and time"
  expect problem_of(() => day(readings, "A,,,20270105030000,,1"))
    == "a 300 record has at most 55 fields"
}

test "a quality record" {
  expect Record(4, "400,3,9,E52").run()
    == Run { first: 3, last: 9, mark: Mark { quality: :estimated, method: "52" } }
  expect problem_of(() => Record(4, "400,3,9,V").run()) == "'V' isn't a quality"
  expect problem_of(() => Record(4, "400,3,,A").run())
    == "expected the numbers of the first and last interval"
}
