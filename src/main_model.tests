// Compares generated runs of the command with run_model.tests.
import server/scenarios { CommandResult, read_file, run_command, write_file }
import ./main { query_heading, refused, with_tool }
import ./model { Cell, Fitting, Flag, History, Sent }
import ./run_model { Batch, Batches, Billings, Entry, Verdict, expected_run }

// Returns the files' names.
fn write_batches(batches: [Batch]) -> List<Text> {
  var names = List<Text>()
  for at, batch in batches {
    write_file("batch{at}", batch.text())
    names.push("batch{at}")
  }

  names
}

// Lengths meet far more often when all the deliveries are for one day.
fn one_day(history: [Sent]) -> List<Batch> {
  history.map(sent => Batch {
    hour: 1,
    recipient: :office,
    entries: [Entry { stream: :imports, date: :eve, sent }],
  })
}

fn compare_with_model(batches: [Batch], billings: Billings) {
  expected = expected_run(batches, billings)
  with_tool(() => {
    write_file("billed", expected.billed)
    names = write_batches(batches)
    for order in [names, names.reversed() + names] {
      expect run_command("{order.join(" ")} -o out -b billed")
        == CommandResult { stdout: expected.list, stderr: expected.warnings }
      expect read_file("out") == expected.file
      expect run_command("{order.join(" ")} -o queried --queries").stdout == expected.queries
      expect read_file("queried") == expected.file
      expect run_command("{order.join(" ")} -o both -b billed --queries-out q")
        == CommandResult { stdout: expected.list, stderr: expected.warnings }
      expect read_file("both") == expected.file and read_file("q") == expected.queries
    }
  })
}

fn compare_day_with_model(history: [Sent]) { compare_with_model(one_day(history), [:unbilled; 6]) }

// The others depend on the rulings' line numbers, or on the billed file.
fn day_warnings_in(stderr: Str) -> List<Text> {
  stderr.lines()
    .filter(line => line.starts_with("consolidate: warning: NMI"))
    .map(line => Text(line))
}

fn compare_rulings_with_model(batches: [Batch], billings: Billings, verdicts: [Verdict]) {
  expected = expected_run(batches, billings, verdicts)
  with_tool(() => {
    names = write_batches(batches)
    write_file("billed", expected.billed)
    write_file("r", query_heading + expected.rulings.join(""))
    result = run_command("{names.join(" ")} -o out -b billed --rulings r")
    expect run_command("{names.join(" ")} -o both -b billed --rulings r --queries-out q") == result
    if expected.fault is some(fault) {
      expect result == refused(1, fault) and read_file("out") is none
      expect read_file("both") is none and read_file("q") is none
      return
    }

    expect result == CommandResult { stdout: expected.list, stderr: expected.warnings }
    expect read_file("out") == expected.file
    expect read_file("both") == expected.file and read_file("q") == expected.queries

    write_file("r", query_heading + (expected.rulings.reversed() + expected.rulings).join(""))
    again = "{(names.reversed() + names).join(" ")} -o again --rulings r"
    expect run_command("{again} -b billed").stdout == expected.list
    queried = run_command("{again} --queries")
    expect queried.stdout == expected.queries
    expect day_warnings_in(queried.stderr) == day_warnings_in(expected.warnings)
    expect read_file("again") == expected.file
  })
}

// How a line differs when it's sent again. Only its reasons may, if it's to count as resent.
type Difference = reasons | serial | minutes | total | quality | date

fn sent_again(first: Entry, difference: Difference, other: Sent) -> Entry {
  var again = copy first
  again.sent.revision = other.revision
  match difference {
    :reasons => for edit cell in again.sent.cells { cell.reason = other.cells[0].reason }
    :serial => again.sent.fitting = other.fitting
    :minutes => again.sent.span = other.span
    :total => again.sent.cells[0].watt_hours = other.cells[0].watt_hours
    :quality => again.sent.cells[0].flag = other.cells[0].flag
    :date => again.date = :new_year
  }

  again
}

test "a whole run matches the model" (batches: Batches, billings: Billings) with scenarios {
  compare_with_model(batches, billings)
}

test "a run on one day's versions matches the model" (history: History) with scenarios {
  compare_day_with_model(history)
}

test "a run on versions that mostly tie matches the model" (history: History, flag: Flag)
    with scenarios {
  var tied = copy history
  for edit sent in tied {
    sent.revision = min(sent.revision, 2)
    sent.cells =
      sent.cells.map(cell => if cell.reason == :outage { cell } else { Cell { ..cell, flag } })
  }

  compare_day_with_model(tied)
}

test "a run with rulings matches the model" (
  batches: Batches,
  billings: Billings,
  verdicts: List<Verdict>,
) with scenarios {
  compare_rulings_with_model(batches, billings, verdicts)
}

test "rulings on one day match the model" (history: History, verdicts: [Verdict; 6])
    with scenarios {
  compare_rulings_with_model(one_day(history), [:over; 6], verdicts)
}

// A line is rejected, and comes twice more, at any revision. Zeros have one total at any length.
test "a rejected line that's sent again matches the model" (
  line: Sent,
  is_zero: Bool,
  repeats: [(Difference, Sent); 2],
  verdicts: [Verdict; 2],
  rival: Sent,
) with scenarios {
  var first = Entry { stream: :imports, date: :eve, sent: line }
  if is_zero {
    for edit cell in first.sent.cells { cell.watt_hours = 0 }
  }

  // This one is firm throughout, so that the rejections aren't a fault.
  firm = Sent { ..rival, cells: rival.cells.map(cell => Cell { ..cell, flag: :final }) }
  again = repeats.map(((difference, other)) => sent_again(first, difference, other))
  batch = Batch { hour: 1, recipient: :office, entries: [first, again[0], again[1]] }
  marks: List<Verdict> = [:reject, verdicts[0], verdicts[1]]
  compare_rulings_with_model([batch] + one_day([firm]), [:over; 6], marks)
}

// Most lines get one of two serials and are marked add, so that it usually applies.
test "a replaced meter matches the model" (
  history: History,
  other: Sent,
  verdict: Verdict,
  flag: Flag?,
) with scenarios {
  var lines = history + history.first_items(1)
  for at, edit sent in lines {
    sent.fitting = if at % 2 == 0 { Fitting.original } else { Fitting.replaced }
    if flag is some(usual) {
      sent.cells = sent.cells.map(cell => if cell.reason == :outage {
        cell
      } else {
        Cell { ..cell, flag: usual }
      })
    }
  }

  verdicts = List.filled(lines.size, Verdict.add) + [verdict]
  compare_rulings_with_model(one_day(lines + [other]), [:over; 6], verdicts)
}

// Each day has two meters that are added up, and the rejected first version of one's line.
test "several days with both of a ruling's warnings match the model" (days: [Entry; 3])
    with scenarios {
  var batches = List<Batch>(), verdicts = List<Verdict>()
  for day in days {
    firm = Sent {
      ..day.sent,
      cells: day.sent.cells[1..] + [Cell { flag: :actual, watt_hours: 1, reason: :unstated }],
    }

    lines = [(Fitting.original, 1), (Fitting.original, 2), (Fitting.replaced, 2)]
    entries =
      lines.map(((fitting, revision)) => Entry { ..day, sent: Sent { ..firm, fitting, revision } })
    batches.push(Batch { hour: 1, recipient: :office, entries })
    verdicts.extend([Verdict.reject, :add, :add])
  }

  compare_rulings_with_model(batches, [:over; 6], verdicts)
}
