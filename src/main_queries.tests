// Runs the command to print the queries, and to save them.
import server/scenarios { CommandResult, read_file, run_command, write_file }
import ./main {
  consolidated, day_rows, faulty_row, final_row, list_heading, morning_queries, morning_rulings,
  query_heading, refused, run_billed, serials_warning, with_tool, withdrawn_warning,
  write_both_deliveries, write_faulty_day, write_morning,
}
import ./samples { day_line, file_of, meter_line }

test "the queries have each line of a doubtful day once, and always have a header" with scenarios {
  with_tool(() => {
    write_faulty_day()
    expect run_command("a b a --queries -o out") == CommandResult {
      stdout: day_rows([faulty_row, final_row]),
      stderr: withdrawn_warning("48 half hours"),
    }

    expect run_command("a --queries -o out") == CommandResult { stdout: query_heading }
  })
}

test "a serial is only quoted if CSV requires it" with scenarios {
  with_tool(() => {
    serials: List<Text> = [`"M1`, "=M 2", "M'3;\t#"]
    write_file("a", file_of(serials.flat_map(serial => [
      meter_line(serial: serial),
      day_line(4, "0", "A"),
    ])))
    cells: List<Text> = [`"""M1"`, "=M 2", "M'3;\t#"]
    expect run_command("a --queries -o out").stdout
      == day_rows(cells.map(cell => "2027-02-01T00:00:00,{cell},30,0.000,actual,serials,"))
  })
}

test "one run gives the list and the queries, and the next replaces them" with scenarios {
  with_tool(() => {
    write_morning()
    morning = "a b --billed billed --queries-out q --out out"
    expect run_command(morning) == CommandResult {
      stdout: list_heading + "6001,E1,2027-01-04,3.000,0.000,-3.000,kWh,actual\n",
      stderr: run_command("a b -o plain").stderr,
    }

    expect read_file("q") == morning_queries()
    expect run_command("a b --rulings q --queries -o out").stdout == morning_queries()

    write_file("r", morning_rulings())
    expect run_command("{morning} --rulings r") == CommandResult {
      stdout: list_heading
        + "6001,E1,2027-01-04,3.000,8.000,5.000,kWh,actual\n"
        + "6002,E1,2027-01-04,90.000,2.000,-88.000,kWh,final\n",
    }

    expect read_file("q") == query_heading
  })
}

test "saved queries are only printed if that's asked for too" with scenarios {
  with_tool(() => {
    write_morning()
    printed = run_command("a b --queries --queries-out q -o out")
    expect printed == run_command("a b --queries -o out")
    expect printed.stdout == morning_queries() and read_file("q") == morning_queries()
    expect run_command("b --queries-out q -o out") == CommandResult {}
    expect read_file("q") == query_heading
  })
}

test "the queries are saved after the consolidated file, and before anything is printed"
    with scenarios {
  with_tool(() => {
    write_both_deliveries()
    unsaved = CommandResult {
      exit_code: 3,
      stderr: serials_warning("M1, M2") + "consolidate: nowhere/q: no such file or folder\n",
    }

    expect run_billed("a b --queries-out nowhere/q", 1) == unsaved
    expect read_file("out") == consolidated()
    expect run_command("a b --queries --queries-out nowhere/q -o out") == unsaved

    write_file("folder/file", "")
    expect run_billed("a --queries-out folder", 1) == refused(3, "folder: it's a folder")
    expect run_billed("a --queries-out b/q", 1) == refused(3, "b/q: it isn't a folder")
    expect run_command("a --queries-out q -o folder") == refused(3, "folder: it's a folder")
    expect read_file("q") is none
  })
}

test "the queries can't be asked for along with the billed list" with scenarios {
  with_tool(() => {
    write_both_deliveries()
    expect run_billed("a --queries", 1)
      == refused(2, "--queries can't be used with --billed (see --help)")
    expect read_file("out") is none
  })
}
