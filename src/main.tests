// The command's options, files and exit codes. The plans that it prints are tested in end_to_end/.
import server/scenarios { CommandResult, run_command }
import ./end_to_end/command { lisbon, lisbon_with, refused, with_tool }

test "plans the Lisbon hub, from a file or from standard input" with scenarios {
  stdout = """
    09:00          status  in time  agents
    Airline Dutch  kept     90.06%  Anouk, Bram
    Bank Dutch     kept     84.66%  Carla
    Shop English   kept     88.44%  Duarte, Inês, Marta
    (spare)                         João

    09:30          status      in time  agents
    Airline Dutch  missed       57.90%  Anouk, Bram
    Bank Dutch     missed       52.04%  Carla
    Shop Dutch     overloaded    0.00%  (nobody)
    Shop English   kept         90.71%  Duarte, Inês, Marta
    (spare)                             João

    Promises that are likely to be missed
    at     queue          status      in time  promised  has  needs  penalty
    09:30  Airline Dutch  missed       57.90%    80.00%    2      3    23.87
    09:30  Bank Dutch     missed       52.04%    80.00%    1      2     3.49
    09:30  Shop Dutch     overloaded    0.00%    70.00%    0      1     3.15

    Names that match nothing
    kind      name  used by
    language  pt    agent Carla and 4 more
    language  es    agent Duarte
    language  fr    agent Inês
    language  de    agent Marta

    Expected penalty: 30.51

    """

  with_tool(() => {
    expect run_command("lisbon.json") == CommandResult { stdout }
    expect run_command("", input: lisbon.utf8_lossy()) == CommandResult { stdout }
  })
}

test "--json prints a report that reads back" with scenarios {
  with_tool(() => {
    printed = json.decode_strict<Report>(run_command("--json lisbon.json").stdout)
    expect printed.penalty == 30.51 and printed.missed_promises.size == 3
  })
}

test "a search that's cut short says how much it may have missed" with scenarios {
  // At 09:30 the airline then needs all three Dutch speakers, and the bank's minimum has one.
  input = lisbon_with(`"calls": 9`, `"calls": 16`)
  with_tool(() => {
    expect run_command("--effort 0", input: input).stdout
      .ends_with("More effort could save at most 60.77.\n")
    expect not run_command("", input: input).stdout.contains("More effort")
  })
}

test "a mistake in the hub exits with 1, and a missing file with 2" with scenarios {
  with_tool(() => {
    expect run_command("", input: lisbon_with("Bram", "Anouk"))
      == refused(1, "two agents are named Anouk")
    expect run_command("", input: lisbon_with(`"calls": 9`, `"calls": -9`))
      == refused(1, `"queues[0].forecast.*.calls, line 7": can't be negative`)
    expect run_command("", input: lisbon_with(`call": 12`, `call": 90000000000000000`))
      == refused(1, "the penalties are too large to add up")
    expect run_command("x") == refused(2, `"x": no such file or folder`)
  })
}

test "damaged input is planned or refused, and never causes a panic" (position: u16, byte: u8?) {
  var input = copy lisbon
  index = Int(position) % input.size
  if byte is some(changed) { input[index] = changed } else { input.truncate(index) }
  supplied = hub.read_json(input) catch _ { return }
  made = planner.plan(supplied) catch _ { return }
  expect Report.new(supplied, made).text().contains("Expected penalty")
}
