// Runs the command with rulings: first `reject`, then `add`, and then files that are at fault.
import server/scenarios { CommandResult, read_file, run_command, write_file }
import ./main {
  cut_short, day_rows, faulty_row, final_row, first_delivery, lengths_warning, listed, mark_all_add,
  query_heading, refused, rejected_row, run_billed, serials_warning, with_tool,
  write_both_deliveries, write_faulty_day,
}
import ./samples { day_line, day_starting, file_of, meter_line }

fn unused_warning(line_number: Int, reason: Str = "it names no delivered line") -> Text {
  "consolidate: warning: r:{line_number}: unused ruling: {reason}\n"
}

// In a, a meter is replaced at noon. b corrects the new meter's line, and c has a third serial.
fn write_replaced_meter() {
  morning = day_starting(List.filled(24, 1), "A", "20270105020000")
  evening = day_starting(List.filled(24, 0) + List.filled(24, 2), "A", "20270105020000")
  corrected = day_starting(List.filled(24, 0) + List.filled(24, 3), "A", "20270108020000")
  write_file("a", file_of([meter_line(), morning, meter_line(serial: "M2"), evening]))
  write_file("b", file_of([meter_line(serial: "M2"), corrected]))
  write_file("c", file_of([meter_line(serial: "M3"), day_starting([5], "A", "20270109020000")]))
}

const not_added = "add doesn't apply to its day's lines"

// Five-minute readings that are actual, apart from the third, when no meter was fitted.
fn around_swap(serial: Str, amounts: [Int], gap: Str, revised: Str) -> List<Text> {
  day = day_starting(amounts, "V", revised, count: 288)
  [meter_line(minutes: 5, serial: serial), day, "400,1,2,A,,", "400,3,3,{gap},,", "400,4,288,A,,"]
}

test "rejecting a faulty reading lets its substitute be billed" with scenarios {
  with_tool(() => {
    write_faulty_day()
    write_file("r", day_rows(["{faulty_row}Reject", final_row]))
    expect run_billed("a b a --rulings r", 4800)
      == listed("4800.000,96.000,-4704.000", quality: "final")
    expect run_command("b a --rulings r --queries -o out")
      == CommandResult { stdout: query_heading }
  })
}

test "a minute's last firm reading can't be rejected" with scenarios {
  with_tool(() => {
    write_faulty_day()
    write_file("r", day_rows([rejected_row]))
    for (minutes, count) in [(30, 48), (5, 288)] {
      write_file("partial", file_of([
        meter_line(minutes: minutes),
        day_starting([2], "V", "20270110020000", count),
        "400,1,{count - 1},S14,0,Faulty meter",
        "400,{count},{count},E52,,",
      ]))
      problem = "the rejections would take away the last firm reading for some minutes"
      expect run_billed("a partial --rulings r", 4800)
        == refused(1, "r: NMI1 E1 2027-01-04: {problem}")
      expect read_file("out") is none
    }
  })
}

test "a day that's still in doubt is queried without its rejected lines" with scenarios {
  with_tool(() => {
    revised = "20270105020000"
    (halves, fives) = (meter_line(), meter_line(minutes: 5))
    earlier = [2, 20].map(amount => day_starting([amount], "A", revised).replace("0104,", "0103,"))
    write_file("a", file_of([
      halves,
      earlier[0],
      day_starting([10], "A", revised),
      day_starting([1], "A", revised),
    ]))
    write_file("b", file_of([
      halves,
      earlier[1],
      day_starting([9], "A", revised),
      fives,
      day_starting([11], "A", revised, 288).replace(",11,", ",11.0005,"),
      day_starting([12], "A", revised, 288),
    ]))
    start = "2027-01-05T02:00:00,M1"
    write_file(
      "r",
      [
        "ruling,meter,suffix,date,revision,serial,minutes,total,quality,note",
        "reject,NMI1,E1,2027-01-03,{start},30,2,actual,\"wrong, says the sender\"",
        ",,,",
        "reject,NMI1,E1,2027-01-04,{start},30,1,actual,",
      ].join("\n"),
    )
    result = run_command("a b --rulings r --queries -o out")
    left = ["5,11.0005", "5,12.000", "30,9.000", "30,10.000"]
    expect result.stdout == day_rows(left.map(cells => "{start},{cells},actual,tie lengths,"))
    expect result.exit_code == 0 and result.stderr.ends_with(lengths_warning("1 half hour"))
  })
}

test "a day whose lines are all rejected was never delivered, and a stray row is unused"
    with scenarios {
  with_tool(() => {
    write_file("a", file_of([meter_line(), day_line(4, "1", "E52")]))
    estimate = "2027-02-01T00:00:00,M1,30,48,estimated,,reject"
    write_file("r", day_rows([rejected_row, estimate, rejected_row]))
    result = run_billed("a --rulings r", 1)
    expect result.exit_code == 0 and result.stdout.lines().size == 1
    expect result.stderr
      == unused_warning(2)
        + unused_warning(4)
        + "consolidate: warning: no delivery covers 1 billed day, such as NMI1 E1 2027-01-04\n"
    expect read_file("out") == "100,NEM12,202702280000,MERGED,RETAIL\r\n900\r\n"
  })
}

test "a rejected line is still checked for faults" with scenarios {
  with_tool(() => {
    write_file("a", first_delivery())
    write_file("b", file_of([meter_line(unit: "kVArh"), day_line(4, "2", "E52")]))
    write_file("r", day_rows(["2027-02-01T00:00:00,M1,30,96,estimated,,reject"]))
    expect run_command("a b --rulings r -o out")
      == refused(1, "b: NMI1 E1 is in VArh, but was delivered before in Wh")
    expect run_command("b a --rulings r -o out")
      == refused(1, "a: NMI1 E1 is in Wh, but was delivered before in VArh")
  })
}

test "a replaced meter's energy is added up, until a new firm line comes" with scenarios {
  with_tool(() => {
    write_replaced_meter()
    mark_all_add("a")
    expect run_billed("a a --rulings r", 0) == listed("0.000,72.000,72.000")
    expect run_command("a b --rulings r --queries -o out") == CommandResult {
      stdout: day_rows([
        "2027-01-05T02:00:00,M1,30,24.000,actual,serials,",
        "2027-01-05T02:00:00,M2,30,48.000,actual,serials,",
        "2027-01-08T02:00:00,M2,30,72.000,actual,serials,",
      ]),
      stderr: serials_warning("M1, M2")
        + unused_warning(2, not_added)
        + unused_warning(3, not_added),
    }
  })
}

test "add applies once a third serial is rejected" with scenarios {
  with_tool(() => {
    write_replaced_meter()
    mark_all_add("a b c")
    unused = [2, 3, 4, 5].map(at => unused_warning(at, not_added)).join("")
    expect run_billed("a b c --rulings r", 72)
      == listed("72.000,5.000,-67.000", serials_warning("M1, M2, M3") + unused)

    marked = read_file("r") else panic("it was just written")
    write_file("r", marked.replace("5.000,actual,serials,add", "5.000,actual,serials,reject"))
    expect run_billed("a b c --rulings r", 72) == listed("72.000,96.000,24.000")
  })
}

test "a new meter's estimates for the time before it was fitted aren't added" with scenarios {
  with_tool(() => {
    morning = day_starting(List.filled(24, 1) + [5], "A", "20270105020000").replace(",5,", ",0.5,")
    write_file("a", file_of([meter_line(), morning]))
    write_file("b", file_of([
      meter_line(minutes: 15, serial: "M2"),
      day_starting(List.filled(49, 9) + List.filled(47, 1), "V", "20270106020000", 96),
      "400,1,49,E52,,",
      "400,50,50,S14,0,New meter",
      "400,51,96,A,,",
    ]))
    write_file("r", day_rows([
      "2027-01-05T02:00:00,M1,30,24.500,actual,,add",
      "2027-01-06T02:00:00,M2,15,488.000,estimated,,add",
    ]))
    expect run_billed("a b --rulings r", 24.5)
      == listed("24.500,71.500,47.000", quality: "substituted")
  })
}

test "add keeps what both meters measured around a missing five minutes" with scenarios {
  with_tool(() => {
    write_file(
      "a",
      file_of(
        around_swap("M1", [10, 10], "N", "20270105020000")
          + around_swap("M2", [0, 0, 0, 10, 10, 10], "N", "20270105020000")
      ),
    )
    mark_all_add("a")
    expect run_billed("a --rulings r", 20) == listed("20.000,50.000,30.000", quality: "missing")
  })
}

test "add fills such a gap with one estimate, the one that's used without it" with scenarios {
  with_tool(() => {
    write_file(
      "a",
      file_of(
        around_swap("M7", [10, 10, 7], "E52", "20270105020000")
          + around_swap("M8", [0, 0, 4, 10, 10, 10], "E52", "20270106020000")
      ),
    )
    mark_all_add("a")
    expect run_billed("a --rulings r", 27) == listed("27.000,54.000,27.000", quality: "estimated")
  })
}

test "bad rulings stop the run before anything is written, and aren't replaced" with scenarios {
  with_tool(() => {
    write_both_deliveries()
    write_file("r", day_rows(["{faulty_row}add", faulty_row, rejected_row]))
    expect run_billed("a --rulings r", 1)
      == refused(1, "r:4: a line of NMI1 E1 2027-01-04 is marked both reject and add")
    expect run_billed("a --rulings lost", 1) == refused(2, "lost: no such file or folder")
    expect run_billed("a --rulings r --rulings r", 1)
      == refused(2, "--rulings was given twice (see --help)")
    expect read_file("out") is none
    expect run_command("a --rulings r -o r")
      == refused(2, "r: this isn't a consolidated file, so it won't be replaced")
  })
}

test "a rulings file that has lost its last word is a fault" with scenarios {
  with_tool(() => {
    sent = [(1, "20270105020000"), (10, "20270106020000"), (20, "20270106020000")]
    write_file("a", file_of(sent.flat_map(((amount, revised)) => [
      meter_line(),
      day_starting(List.filled(48, amount), "A", revised),
    ])))
    whole = day_rows([
      "2027-01-06T02:00:00,M1,30,480.000,actual,tie,reject",
      "2027-01-06T02:00:00,M1,30,960.000,actual,tie,reject",
    ])
    write_file("r", whole.trim_suffix("reject\n"))
    expect run_billed("a --rulings r", 48) == refused(1, "r:3: {cut_short}")
    expect read_file("out") is none

    write_file("r", whole.trim_suffix("\n"))
    expect run_billed("a --rulings r", 1) == listed("1.000,48.000,47.000")
  })
}
