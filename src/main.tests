// These tests run the real main on a simulated machine, as do those in the main_*.tests files. The
// helpers that several of those files share are here. Most are about "the usual day", which is
// NMI1 E1 on 2027-01-04.
import server/scenarios { CommandResult, main_host, read_file, run_command, write_file }
import ./samples { day_line, day_starting, file_of, meter_line }

// ---- Running the command

// The disk starts empty.
pub fn with_tool(scene: fn()) { scenarios.run(main, autostart: false, scene) }

// Runs the command on deliveries for the usual day, which was billed at this total.
pub fn run_billed(names: Str, total: Energy) -> CommandResult {
  write_file("billed", "meter,suffix,date,total\nNMI1,E1,2027-01-04,{total}\n")
  run_command("{names} --billed billed --out out")
}

// For a run that has to leave every file as it was, and make none.
pub fn run_changing_nothing(command: Str) -> CommandResult {
  before = all_files()
  result = run_command(command)
  expect all_files() == before
  result
}

fn all_files() -> Map<Text, List<u8>> {
  var files = Map<Text, List<u8>>()
  main_host().edit_disk(disk => files = disk.files)
  files
}

pub fn mark_all_add(names: Str) {
  write_file("r", run_command("{names} --queries -o out").stdout.replace(",\n", ",add\n"))
}

// ---- What a run prints

pub fn refused(exit_code: u8, message: Str) -> CommandResult {
  CommandResult { exit_code, stderr: "consolidate: {message}\n" }
}

pub const list_heading = "meter,suffix,date,billed,now,change,unit,quality\n"

// A run that lists the usual day. `amounts` are its cells for billed, now and change.
pub fn listed(amounts: Str, stderr: Str = "", quality: Str = "actual") -> CommandResult {
  CommandResult { stdout: "{list_heading}NMI1,E1,2027-01-04,{amounts},kWh,{quality}\n", stderr }
}

pub fn serials_warning(serials: Str) -> Text {
  "consolidate: warning: NMI1 E1 2027-01-04: delivered under the serials {serials}, "
    + "so one meter's readings may have replaced another's\n"
}

pub fn lengths_warning(count: Str) -> Text {
  "consolidate: warning: NMI1 E1 2027-01-04: readings of different lengths leave {count} in doubt\n"
}

pub fn withdrawn_warning(count: Str) -> Text {
  "consolidate: warning: NMI1 E1 2027-01-04: later substitutes may have withdrawn "
    + "the actual readings used in {count}\n"
}

pub const cut_short =
  "the last row has no ruling and no line end, so the file may have been cut short"

pub const query_heading = "meter,suffix,date,revision,serial,minutes,total,quality,why,ruling\n"

// Queries or rulings for the usual day. Each row starts at the revision.
pub fn day_rows(rows: [Text]) -> Text {
  query_heading + rows.map(row => "NMI1,E1,2027-01-04,{row}\n").join("")
}

// ---- Files to run it on

pub fn first_delivery() -> Text {
  file_of([meter_line(), day_line(4, "1", "V"), "400,1,20,A", "400,21,48,E52"])
}

// The meter has changed to quarter hours. This estimates the morning, and measures the evening.
fn second_delivery() -> Text {
  file_of([
    meter_line(unit: "Wh", minutes: 15, serial: "M2"),
    day_line(4, "125.5", "V", revised: 2, count: 96),
    "400,1,49,E54",
    "400,50,96,A",
    "500,S,ORDER1,20270105090000,1123.5",
  ])
}

pub fn write_both_deliveries() {
  write_file("a", first_delivery())
  write_file("b", second_delivery())
}

// The file that those two give.
pub fn consolidated() -> Text {
  [
    "100,NEM12,202702280000,MERGED,RETAIL",
    "200,NMI1,E1,1,E1,N1,M2,kWh,30,",
    "300,20270104,{"1.000,".repeat(20)}{"0.251,".repeat(28)}V,,,20270202000000,",
    "400,1,20,A,,",
    "400,21,25,E54,,",
    "400,26,48,A,,",
    "900\r\n",
  ].join("\r\n")
}

// A run with both of the deliveries above, which come from different meters.
pub fn mixed_run(stdout: Str = "") -> CommandResult {
  CommandResult { stdout, stderr: serials_warning("M1, M2") }
}

// A delivery whose first half hour has this actual reading.
pub fn in_halves(amount: Int, revised: Str) -> Text {
  file_of([meter_line(), day_starting([amount], "A", revised)])
}

// a has a faulty actual day of 4,800 beside a sound one, and b has its final substitute of 96.
pub fn write_faulty_day() {
  faulty = day_starting(List.filled(48, 100), "A", "20270105020000")
  write_file("a", file_of([meter_line(), day_line(3, "7", "A"), faulty]))
  final = day_starting(List.filled(48, 2000), "F14", "20270106020000")
  write_file("b", file_of([meter_line(unit: "Wh"), final]))
}

// That day's two queries, and the first with a ruling.
pub const faulty_row = "2027-01-05T02:00:00,M1,30,4800.000,actual,withdrawn,"
pub const final_row = "2027-01-06T02:00:00,M1,30,96.000,final,withdrawn,"
pub const rejected_row = "{faulty_row}reject"

// In a, meter 6001 is replaced, and 6002 has a faulty reading. b has its substitute.
pub fn write_morning() {
  revised = "20270105020000"
  write_file("a", file_of([
    meter_line("6001"),
    day_starting([3], "A", revised),
    meter_line("6001", serial: "M2"),
    day_starting(List.filled(47, 0) + [5], "A", revised),
    meter_line("6002", serial: "M7"),
    day_starting([90], "A", revised),
  ]))
  substitute = day_starting([2], "F14", "20270107020000")
  write_file("b", file_of([meter_line("6002", serial: "M7"), substitute]))
  write_file("billed", "meter,suffix,date,total\n6001,E1,2027-01-04,3\n6002,E1,2027-01-04,90\n")
}

pub fn morning_queries() -> Text {
  query_heading
    + "6001,E1,2027-01-04,2027-01-05T02:00:00,M1,30,3.000,actual,tie serials,\n"
    + "6001,E1,2027-01-04,2027-01-05T02:00:00,M2,30,5.000,actual,tie serials,\n"
    + "6002,E1,2027-01-04,2027-01-05T02:00:00,M7,30,90.000,actual,withdrawn,\n"
    + "6002,E1,2027-01-04,2027-01-07T02:00:00,M7,30,2.000,final,withdrawn,\n"
}

pub fn morning_rulings() -> Text {
  morning_queries()
    .replace("serials,", "serials,add")
    .replace("actual,withdrawn,", "actual,withdrawn,reject")
}

// ---- The consolidated file

test "deliveries give the same file in any order, and however often they're loaded" with scenarios {
  with_tool(() => {
    write_both_deliveries()
    for names in ["a b", "b a", "a b a", "b b a a"] {
      expect run_command("{names} --out out") == mixed_run()
      expect read_file("out") == consolidated()
    }
  })
}

test "the header comes from the newest delivery" with scenarios {
  with_tool(() => {
    write_both_deliveries()
    write_file("c", "100,NEM12,202703010000,MDP,OFFICE\n900\n")
    expect run_command("a c b --out out") == mixed_run()
    expect read_file("out")?.lines()[0] == "100,NEM12,202703010000,MERGED,OFFICE"
  })
}

test "two deliveries of one time give the same header in either order" with scenarios {
  with_tool(() => {
    write_both_deliveries()
    write_file("c", "100,NEM12,202703010000,MDP1,OFFICE\n900\n")
    write_file("d", "100,NEM12,202703010000,MDP2,BILLING\n900\n")
    for names in ["a c d", "d c a"] {
      expect run_command("{names} --out out") == CommandResult {}
      expect read_file("out")?.lines()[0] == "100,NEM12,202703010000,MERGED,OFFICE"
    }
  })
}

// ---- The list of moved days

test "a correction lists the billed day that it moves" with scenarios {
  with_tool(() => {
    write_both_deliveries()
    write_file("billed", "meter,suffix,date,total\nNMI1,E1,2027-01-04,48\n")
    expect run_command("a -o out --billed billed") == CommandResult { stdout: list_heading }
    row = "NMI1,E1,2027-01-04,48.000,27.028,-20.972,kWh,estimated\n"
    expect run_command("a b -o out --billed billed") == mixed_run(list_heading + row)
    expect read_file("out") == consolidated()

    write_file("other", "meter,suffix,date,total\nNMI2,E1,2027-01-04,1\nNMI3,E1,2027-01-04,1\n")
    warning = "consolidate: warning: no delivery covers 2 billed days, such as NMI2 E1 2027-01-04\n"
    expect run_command("a -o out -b other")
      == CommandResult { stdout: list_heading, stderr: warning }
  })
}

test "a later estimate only moves the estimated part of a billed day" with scenarios {
  with_tool(() => {
    write_file("a", file_of([meter_line(), day_line(4, "1", "V"), "400,1,24,A", "400,25,48,E52"]))
    write_file("b", file_of([meter_line(), day_line(4, "3", "E52", revised: 2)]))
    expect run_billed("b a b a", 48) == listed("48.000,96.000,48.000", quality: "estimated")
  })
}

test "the smallest move is listed, whatever the unit and the length" with scenarios {
  with_tool(() => {
    write_file("a", file_of([
      meter_line("6003"),
      day_line(4, "1", "A"),
      meter_line("6002", "MVArh", 15),
      day_line(4, "0.0005", "V", count: 96),
      "400,1,95,A,,",
      "400,96,96,F14,76,",
      meter_line("6001", "Wh", 5),
      day_line(4, "100.001", "V", count: 288),
      "400,1,7,A,,",
      "400,8,8,S14,0,",
      "400,9,288,A,,",
    ]))
    write_file(
      "billed",
      "meter,suffix,date,total\n"
        + "6003,E1,2027-01-04,48\n6002,E1,2027-01-04,48.000001\n6001,E1,2027-01-04,28.8\n",
    )
    expect run_command("a --billed billed --out out") == CommandResult {
      stdout: list_heading
        + "6001,E1,2027-01-04,28.800,28.800288,0.000288,kWh,substituted\n"
        + "6002,E1,2027-01-04,48.000001,48.000,-0.000001,kVArh,final\n",
    }
  })
}

test "a billed day is undelivered even if its meter has other days" with scenarios {
  with_tool(() => {
    write_file("a", file_of([meter_line(), day_line(4, "1", "A")]))
    write_file(
      "billed",
      "meter,suffix,date,total\n"
        + "NMI1,E1,2027-01-04,48\nNMI1,E1,2027-01-05,48\nNMI2,E1,2027-01-04,7\n",
    )
    warning = "consolidate: warning: no delivery covers 2 billed days, such as NMI1 E1 2027-01-05\n"
    expect run_command("a --billed billed --out out")
      == CommandResult { stdout: list_heading, stderr: warning }
  })
}

test "a billed file's empty rows are skipped" with scenarios {
  with_tool(() => {
    write_file("a", in_halves(2, "20270106020000"))
    write_file("billed", ",,,\nmeter,suffix,date,total\nNMI1,E1,2027-01-04,1\n,,,\n  \n, ,\n")
    expect run_command("a -b billed -o out") == listed("1.000,2.000,1.000")
  })
}

test "a bad list of billed days stops the run before anything is written" with scenarios {
  with_tool(() => {
    write_both_deliveries()
    expect run_command("a -o out -b b")
      == refused(1, "b:1: expected the columns meter, suffix, date, total")
    expect read_file("out") is none
  })
}

// ---- Faults in a delivery

test "a bad delivery leaves the last output as it was" with scenarios {
  with_tool(() => {
    write_both_deliveries()
    write_file("out", consolidated())
    write_file("short", file_of([meter_line(), day_line(4, "1", "A", count: 47)]))
    write_file("reactive", file_of([meter_line(unit: "kVArh"), day_line(4, "1", "A")]))
    write_file("binary", [0xff, 0xfe])
    expect run_command("a short -o out")
      == refused(1, "short:3: expected 48 readings and then a quality")
    expect run_command("a reactive -o out")
      == refused(1, "reactive: NMI1 E1 is in VArh, but was delivered before in Wh")
    expect run_command("a binary -o out") == refused(1, "binary: this isn't UTF-8 text")
    expect run_command("a lost -o out") == refused(2, "lost: no such file or folder")
    expect run_command("a out -o out")
      == refused(1, "out: this is a consolidated file; name the deliveries that it was made from")
    expect read_file("out") == consolidated()
  })
}

test "a consolidated file or a change of measure is refused, and no file is made" with scenarios {
  with_tool(() => {
    write_file("a", file_of([meter_line(), day_line(4, "1", "A")]))
    write_file("b", file_of([meter_line(unit: "kVArh"), day_line(5, "1", "A", revised: 2)]))
    expect run_changing_nothing("a b --out out")
      == refused(1, "b: NMI1 E1 is in VArh, but was delivered before in Wh")

    expect run_command("a --out out") == CommandResult {}
    expect run_changing_nothing("a out --out again")
      == refused(1, "out: this is a consolidated file; name the deliveries that it was made from")
  })
}

test "a revision may be 24 hours after its own file's time, but no more" with scenarios {
  with_tool(() => {
    wrong = file_of([meter_line(), day_starting([100], "A", "20270106040000")], "202701050400")
    right = file_of([meter_line(), day_starting([2], "A", "20270106020000")], "202701060400")
    write_file("a", wrong.replace("20270106040000", "20270106040001"))
    write_file("b", right)
    expect run_billed("a b", 100)
      == refused(1, "a:3: the revision is more than 24 hours after the file's own time")
    expect read_file("out") is none

    write_file("a", wrong)
    expect run_billed("a b", 2) == listed("2.000,100.000,98.000")
  })
}

test "a carriage return inside a description is refused" with scenarios {
  with_tool(() => {
    day = day_starting([2], "S14", "20270106020000").replace("S14,,", "S14,0,Meter\rfault")
    write_file("a", file_of([meter_line(), day]))
    expect run_billed("a", 1) == refused(1, "a:3: a field has a carriage return inside it")
    expect read_file("out") is none
  })
}

// ---- The command line

test "mistakes on the command line" with scenarios {
  with_tool(() => {
    write_both_deliveries()
    expect run_command("a").exit_code == 2
    expect run_command("-o out").exit_code == 2
    write_file("folder/file", "")
    expect run_command("a -o folder") == refused(3, "folder: it's a folder")
    expect run_command("a -o nowhere/out") == refused(3, "nowhere/out: no such file or folder")
  })
}

test "a second billed file or output is refused, so that the first isn't passed over"
    with scenarios {
  with_tool(() => {
    write_both_deliveries()
    write_file("moved", "meter,suffix,date,total\nNMI1,E1,2027-01-04,1\n")
    write_file("steady", "meter,suffix,date,total\n")
    expect run_command("a -o out --billed moved --billed steady")
      == refused(2, "--billed was given twice (see --help)")
    expect run_command("a --out out --out other")
      == refused(2, "--out was given twice (see --help)")
    expect read_file("out") is none and read_file("other") is none
  })
}
