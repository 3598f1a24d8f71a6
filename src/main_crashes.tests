// Runs the command through crashes, on a failing disk, and beside another run.
import server/scenarios {
  CommandResult, check_all_or_nothing, check_concurrent, read_file, run_command,
}
import ./main { consolidated, mixed_run, query_heading, with_tool, write_both_deliveries }

test "whatever fails, the output is the old one or the new one" with scenarios {
  with_tool(() => {
    write_both_deliveries()
    expect run_command("a -o out") == CommandResult {}
    check_all_or_nothing("a b -o out")
  })
}

test "whatever fails, each file is whole, and the queries are never ahead of the output"
    with scenarios {
  with_tool(() => {
    write_both_deliveries()
    command = "a b --queries --queries-out q -o out"
    printed = run_command(command).stdout
    expect run_command("a --queries-out q -o out") == CommandResult {}
    earlier = read_file("out")

    result = simulate(() => run_command(command))
    if result.exit_code == 0 or result.stdout != "" or read_file("q") != query_heading {
      expect read_file("q") == printed and read_file("out") == consolidated()
    } else {
      expect read_file("out") == earlier or read_file("out") == consolidated()
    }

    expect run_command(command) == mixed_run(printed)
    expect read_file("q") == printed and read_file("out") == consolidated()
  })
}

test "two runs at once act as if one ran after the other" with scenarios {
  with_tool(() => {
    write_both_deliveries()
    check_concurrent("a -o out", "a b -o out")
  })
}

test "a run that saves the queries can be started twice at once" with scenarios {
  command = "a b --queries-out q -o out"
  with_tool(() => {
    write_both_deliveries()
    check_concurrent(command, command)
  })
}

test "two runs that share a queries file leave one's queries whole" with scenarios {
  with_tool(() => {
    write_both_deliveries()
    check_concurrent("a --queries-out q -o one", "a b --queries-out q -o other")
  })
}
