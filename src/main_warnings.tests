// Runs the command on days that get each of the six warnings, in the order that they're given.
import server/scenarios { CommandResult, read_file, run_command, write_file }
import ./main {
  day_rows, final_row, first_delivery, in_halves, lengths_warning, listed, mark_all_add,
  query_heading, rejected_row, run_billed, serials_warning, with_tool, withdrawn_warning,
  write_both_deliveries, write_faulty_day,
}
import ./samples { day_starting, file_of, meter_line }

// A delivery that starts with these quarters. The first is actual, and the rest have this quality.
fn in_quarters(amounts: [Int], rest: Str, revised: Str) -> Text {
  day = day_starting(amounts, "V", revised, count: 96)
  file_of([meter_line(minutes: 15), day, "400,1,1,A", "400,2,96,{rest}"])
}

const resent_warning = "consolidate: warning: NMI1 E1 2027-01-04: "
  + "a rejected line may have been resent with a later revision\n"

fn overlap_warning(count: Int) -> Text {
  "consolidate: warning: NMI1 E1 2027-01-04: the two meters' readings overlap in {count} half hours, "
    + "so some energy may have been added twice\n"
}

// The old meter's afternoon is substituted, though the new meter measured it.
fn write_substituted_afternoon() {
  write_file("a", file_of([
    meter_line(),
    day_starting(List.filled(48, 1), "V", "20270105020000"),
    "400,1,24,A,,",
    "400,25,48,S14,0,",
    meter_line(serial: "M2"),
    day_starting(List.filled(24, 0) + List.filled(24, 2), "A", "20270105020000"),
  ]))
}

test "a tie that affects the output is reported" with scenarios {
  with_tool(() => {
    write_both_deliveries()
    write_file("rival", first_delivery().replace(",1,V", ",2,V").replace("04,1,1,", "04,0,3,"))
    warning = "consolidate: warning: NMI1 E1 2027-01-04: versions of the same quality and revision"
    expect run_command("a rival -o out")
      == CommandResult { stderr: "{warning} disagree in 3 half hours, so the smaller were kept\n" }
    expect read_file("out")?.lines()[2].starts_with("300,20270104,0.000,1.000,") == true

    // The second delivery settles the last half hour.
    tie = "{warning} disagree in 2 half hours, so the smaller were kept\n"
    expect run_command("rival b a -o out")
      == CommandResult { stderr: tie + serials_warning("M1, M2") }
  })
}

test "a meter that's replaced at noon gets a warning" with scenarios {
  with_tool(() => {
    write_file("a", file_of([
      meter_line(serial: "M1"),
      day_starting(List.filled(24, 1), "A", "20270105020000"),
      meter_line(serial: "M2"),
      day_starting(List.filled(24, 0) + List.filled(24, 2), "A", "20270105030000"),
    ]))
    expect run_billed("a", 72) == listed("72.000,48.000,-24.000", serials_warning("M1, M2"))
    expect run_command("a -o out") == CommandResult { stderr: serials_warning("M1, M2") }
  })
}

test "a corrected reading that comes back gets a warning" with scenarios {
  with_tool(() => {
    write_file("a", in_quarters([100, 100], "A", "20270105020000"))
    write_file("b", in_halves(2, "20270106020000"))
    write_file("c", in_quarters([1], "N", "20270107020000"))
    warning = lengths_warning("1 half hour")
    expect run_billed("a b c", 2) == listed("2.000,101.000,99.000", warning)
    expect run_command("c b a b -o out") == CommandResult { stderr: warning }
    expect run_command("a b -o out") == CommandResult {}
  })
}

test "a half hour that's kept over a later quarter gets a warning" with scenarios {
  with_tool(() => {
    write_file("a", in_halves(2, "20270106020000"))
    write_file("b", in_quarters([5, 5], "E52", "20270107020000"))
    expect run_billed("a b", 10) == listed("10.000,2.000,-8.000", lengths_warning("1 half hour"))
  })
}

test "a tie between lengths gets a warning, unless the amounts agree" with scenarios {
  with_tool(() => {
    write_file("a", in_quarters([100, 100], "A", "20270105020000"))
    write_file("b", in_halves(2, "20270105020000"))
    write_file("same", in_halves(200, "20270105020000"))
    expect run_billed("a b", 2) == listed("2.000,200.000,198.000", lengths_warning("1 half hour"))
    expect run_billed("a same", 2) == listed("2.000,200.000,198.000")
  })
}

test "an actual reading outranks its later substitute, with a warning" with scenarios {
  with_tool(() => {
    write_file("a", in_halves(100, "20270105020000"))
    write_file("b", file_of([meter_line(), day_starting([2], "F14", "20270110020000")]))
    warning = withdrawn_warning("48 half hours")
    expect run_billed("a b", 2) == listed("2.000,100.000,98.000", warning)
    expect run_command("b a b -o out") == CommandResult { stderr: warning }
  })
}

test "a rejected reading that's sent again is used, with a warning until that's settled"
    with scenarios {
  with_tool(() => {
    write_faulty_day()
    resent = day_starting(List.filled(48, 100), "A", "20270107020000")
    write_file("c", file_of([meter_line(), resent]))
    write_file("r", day_rows([rejected_row]))
    expect run_billed("a b c --rulings r", 96) == listed("96.000,4800.000,4704.000", resent_warning)

    again = "2027-01-07T02:00:00,M1,30,4800.000,actual,resent,"
    command = "a b c --rulings r --queries -o out"
    expect run_command(command) == CommandResult {
      stdout: day_rows([final_row.replace("withdrawn", "resent"), again]),
      stderr: resent_warning,
    }

    for settled in [day_rows([rejected_row, "{again}reject"]), day_rows([])] {
      write_file("r", settled)
      expect run_command(command) == CommandResult { stdout: query_heading }
    }
  })
}

test "an afternoon that both meters give is added, with a warning" with scenarios {
  with_tool(() => {
    write_substituted_afternoon()
    mark_all_add("a")
    expect run_billed("a --rulings r", 72)
      == listed("72.000,96.000,24.000", overlap_warning(24), "substituted")
    expect run_command("a --rulings r --queries -o out") == CommandResult {
      stdout: day_rows([
        "2027-01-05T02:00:00,M1,30,48.000,substituted,overlap,",
        "2027-01-05T02:00:00,M2,30,48.000,actual,overlap,",
      ]),
      stderr: overlap_warning(24),
    }
  })
}

test "a corrected line clears an overlap, once it's marked add too" with scenarios {
  with_tool(() => {
    write_substituted_afternoon()
    write_file("b", file_of([
      meter_line(),
      day_starting(List.filled(24, 1), "A", "20270108020000"),
    ]))
    mark_all_add("a b")
    expect run_billed("a b --rulings r", 96) == listed("96.000,72.000,-24.000")
  })
}

test "one line for both meters clears an overlap, once the others are rejected" with scenarios {
  with_tool(() => {
    write_substituted_afternoon()
    whole = day_starting(List.filled(24, 1) + List.filled(24, 2), "A", "20270108020000")
    write_file("b", file_of([meter_line(serial: "M2"), whole]))
    write_file("r", run_command("a --queries -o out").stdout.replace(",\n", ",reject\n"))
    expect run_billed("a b --rulings r", 96) == listed("96.000,72.000,-24.000")
  })
}

test "the meters may share the half hour of the swap, but not two" with scenarios {
  with_tool(() => {
    (shared_count, total, warning) =
      each((1, "73.000", Text("")), (2, "74.000", overlap_warning(2)))
    write_file("a", file_of([
      meter_line(serial: "M7"),
      day_starting(List.filled(24 + shared_count, 1), "A", "20270105020000"),
      meter_line(serial: "M8"),
      day_starting(List.filled(24, 0) + List.filled(24, 2), "A", "20270105020000"),
    ]))
    mark_all_add("a")
    expect run_billed("a --rulings r", 0) == listed("0.000,{total},{total}", warning)
  })
}

test "of two added days, only the one that's resent and overlaps is queried" with scenarios {
  with_tool(() => {
    evening = day_starting(List.filled(24, 0) + List.filled(24, 2), "A", "20270105020000")
    write_file("a", file_of([
      meter_line("NMI0"),
      day_starting(List.filled(25, 1), "A", "20270105020000"),
      meter_line("NMI0", serial: "M2"),
      evening,
      meter_line(serial: "M7"),
      day_starting(List.filled(26, 1), "A", "20270105020000"),
      day_starting(List.filled(26, 1), "A", "20270108020000"),
      meter_line(serial: "M8"),
      evening,
    ]))
    other_day = "NMI0,E1,2027-01-04,2027-01-05T02:00:00"
    rows = day_rows([
      "2027-01-05T02:00:00,M7,30,26,actual,,reject",
      "2027-01-08T02:00:00,M7,30,26,actual,,add",
      "2027-01-05T02:00:00,M8,30,48,actual,,add",
    ])
    write_file("r", "{rows}{other_day},M1,30,25,actual,,add\n{other_day},M2,30,48,actual,,add\n")
    expect run_command("a --rulings r --queries -o out") == CommandResult {
      stdout: day_rows([
        "2027-01-05T02:00:00,M8,30,48.000,actual,resent overlap,",
        "2027-01-08T02:00:00,M7,30,26.000,actual,resent overlap,",
      ]),
      stderr: resent_warning + overlap_warning(2),
    }
  })
}
