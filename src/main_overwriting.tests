// Which files a run may replace: first with `--out`, and then with `--queries-out`.
import server/scenarios {
  CommandResult, main_host, read_file, read_file_bytes, run_command, write_file,
}
import ./main {
  consolidated, cut_short, day_rows, faulty_row, final_row, first_delivery, listed, mixed_run,
  morning_queries, morning_rulings, query_heading, refused, rejected_row, run_billed,
  run_changing_nothing, with_tool, write_both_deliveries, write_faulty_day, write_morning,
}
import ./rulings { Ruling }
import ./run_model { Verdict }

fn mark_would_be_lost(name: Str, line_number: Int) -> CommandResult {
  refused(
    2,
    "{name}: this run's rulings lack the mark on line {line_number}, so it won't be replaced",
  )
}

fn not_rulings(problem: Str) -> CommandResult {
  refused(2, "q: this can't be read as rulings ({problem}), so it won't be replaced")
}

// How a row of the old queries gets into the rulings, and whether it then names the same lines.
table Copying | was: Str     | now: Str     | is_faithful: Bool {
  exactly     | "M7"         | "M7"         | true
  lowercase   | "NMI1,E1"    | "nmi1,e1"    | true
  short_total | "48.000"     | "48"         | true
  quoted      | "M7"         | "\" M7\""    | true
  other_why   | "tie"        | "serials"    | true
  meter       | "NMI1"       | "NMI2"       | false
  suffix      | "E1"         | "E2"         | false
  date        | "2027-01-04" | "2027-01-03" | false
  revision    | "T02"        | "T03"        | false
  serial      | "M7"         | "m7"         | false
  minutes     | ",30,"       | ",15,"       | false
  total       | "48.000"     | "48.000001"  | false
  quality     | "actual"     | "final"      | false
}

// `copied` is none if the row is left out of the rulings, and `retyped` if its mark is left alone.
data OldRow { mark: Ruling?, copied: Copying?, retyped: Verdict? }
type OldRows = List<OldRow> where it.size <= 4

test "only a consolidated or empty file is replaced" with scenarios {
  with_tool(() => {
    write_both_deliveries()
    write_file("notes", "Call the meter reader\n")
    write_file("spaced", "\n{first_delivery()}")
    write_file("marked", "\u{feff}{first_delivery()}")
    for name in ["a", "b", "notes", "spaced", "marked"] {
      expect run_changing_nothing("a -o {name}")
        == refused(2, "{name}: this isn't a consolidated file, so it won't be replaced")
    }

    // This is what a shell makes of `--out *`.
    expect run_changing_nothing("--out a b")
      == refused(2, "a: this isn't a consolidated file, so it won't be replaced")

    write_file("empty", "")
    expect run_command("a b -o empty") == mixed_run()
    expect read_file("empty") == consolidated()
  })
}

test "an earlier output is replaced even if its header has a carriage return" with scenarios {
  with_tool(() => {
    write_both_deliveries()
    write_file("out", consolidated().replace("RETAIL", "RE\rTAIL"))
    expect run_command("a b -o out") == mixed_run()
    expect read_file("out") == consolidated()
  })
}

test "a list of billed days isn't replaced, and nor is a file that isn't text" with scenarios {
  with_tool(() => {
    write_both_deliveries()
    write_file("billed", "meter,suffix,date,total\n")
    write_file("binary", [0xff, 0xfe])
    for name in ["billed", "binary"] {
      before = read_file_bytes(name)
      expect run_command("a -b billed -o {name}")
        == refused(2, "{name}: this isn't a consolidated file, so it won't be replaced")
      expect read_file_bytes(name) == before
    }
  })
}

// These are the two kinds of file that may be replaced.
test "an empty or consolidated file is never accepted as an input" with scenarios {
  with_tool(() => {
    write_both_deliveries()
    for contents in [Text(""), consolidated()] {
      write_file("out", contents)
      expect run_command("a out -o out").exit_code == 1
      expect run_command("a -b out -o out").exit_code == 1
      expect run_command("a --rulings out -o out").exit_code == 1
      expect read_file("out") == contents
    }
  })
}

test "the queries replace an empty file, or unmarked queries" with scenarios {
  with_tool(() => {
    write_both_deliveries()
    for contents in [Text(""), query_heading, morning_queries().replace("\n", "\r\n")] {
      write_file("q", contents)
      expect run_command("a --queries-out q -o out") == CommandResult {}
      expect read_file("q") == query_heading
    }
  })
}

test "the queries replace no other file" with scenarios {
  with_tool(() => {
    write_both_deliveries()
    header = query_heading.trim()
    others: List<Text> = [
      "Ask the sender about meter 6001.\n",
      first_delivery(),
      consolidated(),
      "\n",
      "\u{feff}",
      header,
      "{header}\r",
      "{header}\r\r\n",
      "{header},note\n",
      "{header} \n",
      "\n{header}\n",
      "\u{feff}{header}\n",
      query_heading.upper_ascii(),
    ]
    for contents in others {
      write_file("q", contents)
      expect run_command("a --queries-out q -o out")
        == refused(2, "q: this isn't a queries file, so it won't be replaced")
      expect read_file("q") == contents and read_file("out") is none
    }
  })
}

test "the queries never replace the run's own rulings or billed days" with scenarios {
  with_tool(() => {
    write_faulty_day()
    write_file("r", day_rows([rejected_row]))
    (option, name) = (each("--rulings", "--billed"), each("r", "./r"))
    expect run_changing_nothing("a b {option} r --queries-out {name} -o out")
      == refused(2, "{name}: this is also the {option} file, so it won't be replaced")
    expect run_command("a b {option} r --queries-out q -o out").exit_code == 0
  })
}

test "a file that the queries may replace is never accepted as a delivery" with scenarios {
  with_tool(() => {
    write_both_deliveries()
    cases: List<(Text, Int)> = [
      ("", 1),
      (morning_queries(), 1),
      (query_heading + first_delivery(), 2),
    ]
    for (contents, exit_code) in cases {
      write_file("q", contents)
      expect run_command("a q --queries-out q -o out").exit_code == exit_code
      expect read_file("q") == contents and read_file("out") is none
    }
  })
}

test "the two outputs can't be one file, even if it's new" with scenarios {
  with_tool(() => {
    write_both_deliveries()
    write_file("folder/file", "")
    name = each("out", "./out", "folder/../out")
    earlier: List<Text?> = [none, "", consolidated()]
    for contents in earlier {
      if contents is some(text) { write_file("out", text) }
      expect run_command("a --queries-out {name} -o out")
        == refused(2, "{name}: this is also the --out file, so it won't be replaced")
      expect read_file("out") == contents
    }

    expect run_command("a --queries-out folder/new -o new") == CommandResult {}
  })
}

test "after a wrong argument or a fault, neither file is written" with scenarios {
  with_tool(() => {
    write_morning()
    write_file("q", morning_queries())
    write_file("r", morning_rulings())
    mistakes: List<(Text, Int)> = [
      ("billed", 1),
      ("--billed b", 1),
      ("--rulings b", 1),
      ("--rulings r", 1),
      ("lost", 2),
      ("--queries --billed billed", 2),
    ]
    for (mistake, exit_code) in mistakes {
      expect run_command("a {mistake} --queries-out q -o out").exit_code == exit_code
    }

    expect run_command("a --queries-out q --queries-out other -o out")
      == refused(2, "--queries-out was given twice (see --help)")
    expect read_file("q") == morning_queries()
    expect read_file("out") is none and read_file("other") is none
  })
}

test "swapping the names of the rulings and the queries erases no ruling" with scenarios {
  with_tool(() => {
    write_faulty_day()
    write_file("q", day_rows([faulty_row, final_row]))
    write_file("r", day_rows([rejected_row]))
    expect run_billed("a b --rulings q --queries-out r", 4800) == mark_would_be_lost("r", 2)
    expect read_file("r") == day_rows([rejected_row]) and read_file("out") is none
  })
}

test "marked queries are replaced once the rulings have their marks" with scenarios {
  with_tool(() => {
    write_faulty_day()
    write_file("q", day_rows([rejected_row, final_row]))
    write_file(
      "r",
      "meter,suffix,date,revision,serial,minutes,total,quality,ruling\n"
        + "NMI1,E1,2027-01-04,2027-01-05T02:00:00,M1,30,4800,actual,REJECT",
    )
    expect run_billed("a b --queries-out q", 4800) == mark_would_be_lost("q", 2)
    expect run_billed("a b --rulings r --queries-out q", 4800)
      == listed("4800.000,96.000,-4704.000", quality: "final")
    expect read_file("q") == query_heading
  })
}

test "the old queries are replaced exactly if no mark would be lost" (
  rows: OldRows,
  has_rulings: Bool,
  is_from_windows: Bool,
) with scenarios {
  var marked = Text(query_heading), given = List<Text>(), lost = List<Int>()
  for at, row in rows {
    cells = "NMI1,E1,2027-01-04,2027-01-05T02:00:0{at},M7,30,48.000,actual,tie"
    mark = row.mark?.name else ""
    word = row.retyped?.cell else mark
    marked.add("{cells},{mark}\n")
    if row.copied is some(how) { given.push("{cells.replace(how.was, how.now)},{word}\n") }
    is_kept = has_rulings and row.copied?.is_faithful == true and word.lower_ascii() == mark
    if mark != "" and not is_kept { lost.push(at + 2) }
  }

  if is_from_windows { marked = marked.replace("\n", "\r\n") }
  with_tool(() => {
    write_both_deliveries()
    write_file("q", marked)
    write_file("r", query_heading + given.reversed().join(""))
    result = run_command("a --queries-out q -o out{if has_rulings { " --rulings r" } else { "" }}")
    if lost.first() is some(line_number) {
      expect result == mark_would_be_lost("q", line_number)
      expect read_file("q") == marked and read_file("out") is none
    } else {
      expect result.exit_code == 0 and read_file("q") == query_heading
    }
  })
}

test "old queries that can't be read as rulings are kept, since they may hold marks"
    with scenarios {
  with_tool(() => {
    write_faulty_day()
    write_file("r", day_rows([rejected_row]))
    (rows, problem): (List<Text>, Text) = each(
      ([rejected_row + "ed"], "'rejected' isn't reject or add"),
      ([rejected_row + ",ask Sam"], "a row has a different number of cells than the header"),
      (
        [rejected_row.replace("T02:00:00", "")],
        "'2027-01-05' isn't a time such as 2027-01-31T02:00:00",
      ),
      (
        [rejected_row, rejected_row.replace("reject", "add")],
        "a line of NMI1 E1 2027-01-04 is marked both reject and add",
      ),
    )
    command = "a b --rulings r --queries-out q -o out"
    write_file("q", day_rows(rows))
    expect run_command(command) == not_rulings("line {rows.size + 1}: {problem}")
    expect read_file("q") == day_rows(rows)

    write_file("q", day_rows([final_row]).trim())
    expect run_command(command) == not_rulings("line 2: {cut_short}")

    latin = concat([day_rows([final_row]), [0xe9]])
    write_file("q", latin)
    expect run_command(command) == not_rulings("it isn't UTF-8 text")
    expect read_file_bytes("q") == latin and read_file("out") is none

    main_host().edit_disk(disk => disk.denied = ["q"])
    expect run_command(command)
      == refused(2, "q: this can't be checked (q: access is denied), so it won't be replaced")
  })
}
