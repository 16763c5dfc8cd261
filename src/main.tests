// These tests run the real main on a simulated machine.
import server/scenarios { CommandResult, run_command }
import ./samples { agent, queue }

const lisbon: [u8] = embed "../examples/lisbon.json"

fn lisbon_with(before: Str, after: Str) -> Text { lisbon.utf8_lossy().replace(before, after) }

fn with_tool(scene: fn()) {
  scenarios.run(main, autostart: false, files: [("lisbon.json", lisbon.utf8_lossy())], scene)
}

fn refused(exit_code: u8, message: Str) -> CommandResult {
  CommandResult { exit_code, stderr: "share-agents: {message}\n" }
}

test "plans the Lisbon hub, from a file or from standard input" with scenarios {
  stdout = """
    09:00          status  in time  agents
    Airline Dutch  kept     90.06%  Anouk, Bram
    Bank Dutch     kept     84.66%  Carla
    Shop English   kept     88.44%  Duarte, Inês, Marta
    (spare)                         João

    09:30          status      in time  agents
    Airline Dutch  missed       57.90%  Anouk, Bram
    Bank Dutch     missed       52.04%  Carla
    Shop Dutch     overloaded    0.00%  (nobody)
    Shop English   kept         90.71%  Duarte, Inês, Marta
    (spare)                             João

    Promises that are likely to be missed
    at     queue          status      in time  promised  has  needs  penalty
    09:30  Airline Dutch  missed       57.90%    80.00%    2      3    23.87
    09:30  Bank Dutch     missed       52.04%    80.00%    1      2     3.49
    09:30  Shop Dutch     overloaded    0.00%    70.00%    0      1     3.15

    Names that match nothing
    kind      name  used by
    language  pt    agent Carla and 4 more
    language  es    agent Duarte
    language  fr    agent Inês
    language  de    agent Marta

    Expected penalty: 30.51

    """

  with_tool(() => {
    expect run_command("lisbon.json") == CommandResult { stdout }
    expect run_command("", input: lisbon.utf8_lossy()) == CommandResult { stdout }
  })
}

test "--json prints a report that reads back" with scenarios {
  with_tool(() => {
    printed = json.decode_strict<Report>(run_command("--json lisbon.json").stdout)
    expect printed.penalty == 30.51 and printed.missed_promises.size == 3
  })
}

test "a search that's cut short says how much it may have missed" with scenarios {
  // At 09:30 the airline then needs all three Dutch speakers, and the bank's minimum has one.
  input = lisbon_with(`"calls": 9`, `"calls": 16`)
  with_tool(() => {
    expect run_command("--effort 0", input: input).stdout
      .ends_with("More effort could save at most 60.77.\n")
    expect not run_command("", input: input).stdout.contains("More effort")
  })
}

test "a mistake in the hub exits with 1, and a missing file with 2" with scenarios {
  with_tool(() => {
    expect run_command("", input: lisbon_with("Bram", "Anouk"))
      == refused(1, "two agents are named Anouk")
    expect run_command("", input: lisbon_with(`"calls": 9`, `"calls": -9`))
      == refused(1, `"queues[0].forecast.*.calls, line 7": can't be negative`)
    expect run_command("", input: lisbon_with(`call": 12`, `call": 90000000000000000`))
      == refused(1, "the penalties are too large to add up")
    expect run_command("x") == refused(2, `"x": no such file or folder`)
  })
}

test "a name that's spelled in two ways gets no plan" with scenarios {
  (before, after, spellings) = each(
    (
      `"Bram", "languages": ["nl"`,
      `"Bram", "languages": ["NL"`,
      `language: "nl" (queue Airline Dutch) and "NL" (agent Bram)`,
    ),
    (
      `"dedicated_to": "Shop"`,
      `"dedicated_to": "shop"`,
      `client: "Shop" (queue Shop Dutch) and "shop" (agent Inês)`,
    ),
  )

  with_tool(() => {
    expect run_command(each("", "--json"), input: lisbon_with(before, after))
      == refused(1, "two spellings of one {spellings}")
  })
}

test "a queue that never opens can have the second spelling, with an invisible mark"
    with scenarios {
  dutch = hub.Queue { ..queue("Air", "nl", 1), training: ["fares"] }
  german = hub.Queue { ..queue("Air", "de", 1), training: ["fares \u{200e}"], forecast: Map() }
  anouk = hub.Agent { ..agent("Anouk", ["nl"]), training: ["fares"] }
  input = json.encode(hub.Hub { queues: [dutch, german], agents: [anouk] })
  spellings = `"fares" (queue Air-nl) and "fares \xe2\x80\x8e" (queue Air-de)`
  with_tool(() => {
    expect run_command("", input: input) == refused(1, "two spellings of one course: {spellings}")
  })
}

test "a course that's misspelled is listed, with the languages that no queue asks for"
    with scenarios {
  input = lisbon_with(`"en"], "training": ["fares"],`, `"en"], "training": ["faers"],`)
  stdout = """
    09:00          status  in time  agents
    Airline Dutch  missed   48.70%  Anouk
    Bank Dutch     kept     84.66%  Carla
    Shop English   kept     88.44%  Bram, Duarte, Inês
    (spare)                         João, Marta

    09:30          status      in time  agents
    Airline Dutch  overloaded    0.00%  (nobody)
    Bank Dutch     kept         91.17%  Anouk, Carla
    Shop Dutch     kept         76.24%  Bram
    Shop English   kept         90.71%  Duarte, Inês, Marta
    (spare)                             João

    Promises that are likely to be missed
    at     queue          status      in time  promised  has  needs  penalty
    09:00  Airline Dutch  missed       48.70%    80.00%    1      2    15.02
    09:30  Airline Dutch  overloaded    0.00%    80.00%    0      3    86.40

    Names that match nothing
    kind      name   used by
    language  pt     agent Carla and 4 more
    language  es     agent Duarte
    language  fr     agent Inês
    language  de     agent Marta
    course    faers  agent Bram

    Expected penalty: 101.42

    """

  with_tool(() => {
    expect run_command("", input: input) == CommandResult { stdout }
  })
}

test "damaged input is planned or refused, and never causes a panic" (position: u16, byte: u8?) {
  var input = copy lisbon
  index = Int(position) % input.size
  if byte is some(changed) { input[index] = changed } else { input.truncate(index) }
  supplied = hub.read_json(input) catch _ { return }
  made = planner.plan(supplied) catch _ { return }
  expect Report.new(supplied, made).text().contains("Expected penalty")
}

// These are about promises that are judged by the day.

fn check_output(options: Str, input: Str, stdout: Str) {
  with_tool(() => {
    expect run_command(options, input: input) == CommandResult { stdout }
  })
}

test "a daily queue lends a speaker whom it can do without" with scenarios {
  input = `
    {"queues": [
      {"name": "Air Dutch", "client": "Air", "language": "nl", "training": ["fares"],
        "promise": {"percent": 80, "within_seconds": 20, "penalty_per_call": 12,
          "judged_by": "day"},
        "handling_seconds": 180,
        "forecast": {"09:00": {"calls": 10}, "09:30": {"calls": 4}}},
      {"name": "Bank Dutch", "client": "Bank", "language": "nl", "training": ["banking"],
        "promise": {"percent": 80, "within_seconds": 20, "penalty_per_call": 5},
        "handling_seconds": 180,
        "forecast": {"09:30": {"calls": 2}}}],
    "agents": [
      {"name": "Anouk", "languages": ["nl"], "training": ["fares", "banking"],
        "shifts": [{"from": "09:00", "to": "17:00"}]},
      {"name": "Bram", "languages": ["nl"], "training": ["fares"],
        "shifts": [{"from": "09:00", "to": "17:00"}]},
      {"name": "Carla", "languages": ["nl"], "training": ["fares"],
        "shifts": [{"from": "09:00", "to": "09:30"}]}]}
    `

  stdout = """
    09:00      status  in time  agents
    Air Dutch  daily    92.72%  Anouk, Bram, Carla

    09:30       status  in time  agents
    Air Dutch   daily    62.57%  Bram
    Bank Dutch  kept     81.70%  Anouk

    Every promise is likely to be kept.

    Promises for the day
    queue      status  in time  promised  penalty
    Air Dutch  kept     84.10%    80.00%     0.00

    Expected penalty: 0.00

    """

  check_output("", input, stdout)
}

test "a daily queue goes above its percent to make up for a later half hour" with scenarios {
  input = `
    {"queues": [
      {"name": "Air Dutch", "client": "Air", "language": "nl", "training": [],
        "promise": {"percent": 80, "within_seconds": 20, "penalty_per_call": 12,
          "judged_by": "day"},
        "handling_seconds": 180,
        "forecast": {"09:00": {"calls": 6}, "09:30": {"calls": 4}}},
      {"name": "Air German", "client": "Air", "language": "de", "training": [],
        "promise": {"percent": 80, "within_seconds": 20, "penalty_per_call": 4},
        "handling_seconds": 180,
        "forecast": {"09:00": {"calls": 0}, "09:30": {"calls": 0}}}],
    "agents": [
      {"name": "Anouk", "languages": ["nl"], "shifts": [{"from": "09:00", "to": "17:00"}]},
      {"name": "Bram", "languages": ["nl"], "shifts": [{"from": "09:00", "to": "09:30"}]},
      {"name": "Carla", "languages": ["nl"], "shifts": [{"from": "09:00", "to": "09:30"}]},
      {"name": "Jonas", "languages": ["de", "nl"], "shifts": [{"from": "09:00", "to": "09:30"}]}]}
    `

  stdout = """
    09:00       status  in time  agents
    Air Dutch   daily    98.11%  Anouk, Bram, Carla
    Air German  kept    100.00%  (nobody)
    (spare)                      Jonas

    09:30       status  in time  agents
    Air Dutch   daily    62.57%  Anouk
    Air German  kept    100.00%  (nobody)

    Every promise is likely to be kept.

    Promises for the day
    queue      status  in time  promised  penalty
    Air Dutch  kept     83.89%    80.00%     0.00

    Expected penalty: 0.00

    """

  check_output("", input, stdout)
}

test "a missed day is charged once, beside a half-hourly promise" with scenarios {
  input = `
    {"queues": [
      {"name": "Air Dutch", "client": "Air", "language": "nl", "training": [],
        "promise": {"percent": 80, "within_seconds": 20, "penalty_per_call": 10,
          "judged_by": "day"},
        "handling_seconds": 180,
        "forecast": {"09:00": {"calls": 2}, "09:30": {"calls": 2}, "10:00": {"calls": 18}}},
      {"name": "Shop English", "client": "Shop", "language": "en", "training": [],
        "promise": {"percent": 80, "within_seconds": 20, "penalty_per_call": 3},
        "handling_seconds": 180,
        "forecast": {"09:00": {"calls": 1}, "09:30": {"calls": 1}, "10:00": {"calls": 1}}}],
    "agents": [
      {"name": "Anouk", "languages": ["nl", "en"], "shifts": [{"from": "09:00", "to": "17:00"}]},
      {"name": "Bram", "languages": ["nl"], "shifts": [{"from": "09:00", "to": "17:00"}]},
      {"name": "Duarte", "languages": ["en"], "shifts": [{"from": "09:00", "to": "10:00"}]},
      {"name": "Carla", "languages": ["nl"], "dedicated_to": "Shop",
        "shifts": [{"from": "09:00", "to": "10:00"}]}]}
    `

  stdout = """
    09:00         status  in time  agents
    Air Dutch     daily    98.51%  Anouk, Bram
    Shop English  kept     90.95%  Duarte
    (spare)                        Carla

    09:30         status  in time  agents
    Air Dutch     daily    98.51%  Anouk, Bram
    Shop English  kept     90.95%  Duarte
    (spare)                        Carla

    10:00         status      in time  agents
    Air Dutch     daily        16.61%  Anouk, Bram
    Shop English  overloaded    0.00%  (nobody)

    Promises that are likely to be missed
    at     queue         status      in time  promised  has  needs  penalty
    10:00  Shop English  overloaded    0.00%    80.00%    0      1     2.40

    Promises for the day
    queue      status  in time  promised  penalty
    Air Dutch  missed   31.50%    80.00%   106.70

    Expected penalty: 109.10

    """

  check_output("", input, stdout)
}

test "an overloaded half hour is listed though its day is kept" with scenarios {
  input = `
    {"queues": [
      {"name": "Shop Dutch", "client": "Shop", "language": "nl", "training": [],
        "promise": {"percent": 75, "within_seconds": 20, "penalty_per_call": 20,
          "judged_by": "day"},
        "handling_seconds": 180,
        "forecast": {"09:00": {"calls": 2}, "09:30": {"calls": 0.2}, "10:00": {"calls": 2}}},
      {"name": "Bank Dutch", "client": "Bank", "language": "nl", "training": [],
        "promise": {"percent": 80, "within_seconds": 20, "penalty_per_call": 2},
        "handling_seconds": 180,
        "forecast": {"09:30": {"calls": 1}}}],
    "agents": [
      {"name": "Anouk", "languages": ["nl"], "shifts": [{"from": "09:00", "to": "17:00"}]}]}
    `

  stdout = """
    09:00       status  in time  agents
    Shop Dutch  daily    81.70%  Anouk

    09:30       status      in time  agents
    Shop Dutch  overloaded    0.00%  (nobody)
    Bank Dutch  kept         90.95%  Anouk

    10:00       status  in time  agents
    Shop Dutch  daily    81.70%  Anouk

    Promises that are likely to be missed
    at     queue       status      in time  promised  has  needs  penalty
    09:30  Shop Dutch  overloaded    0.00%    75.00%    0      1     0.00

    Promises for the day
    queue       status  in time  promised  penalty
    Shop Dutch  kept     77.81%    75.00%     0.00

    Expected penalty: 0.00

    """

  check_output("", input, stdout)
}

test "minimums come before a day's promise" with scenarios {
  input = `
    {"queues": [
      {"name": "Air Dutch", "client": "Air", "language": "nl", "training": [],
        "promise": {"percent": 80, "within_seconds": 20, "penalty_per_call": 30,
          "judged_by": "day"},
        "handling_seconds": 180,
        "forecast": {"09:00": {"calls": 7}, "09:30": {"calls": 8}}},
      {"name": "Bank Dutch", "client": "Bank", "language": "nl", "training": ["banking"],
        "promise": {"percent": 80, "within_seconds": 20, "penalty_per_call": 1,
          "judged_by": "day"},
        "handling_seconds": 180, "minimum_agents": 1,
        "forecast": {"09:00": {"calls": 0}, "09:30": {"calls": 1}}},
      {"name": "Shop Dutch", "client": "Shop", "language": "nl", "training": ["returns"],
        "promise": {"percent": 80, "within_seconds": 20, "penalty_per_call": 1},
        "handling_seconds": 180, "minimum_agents": 2,
        "forecast": {"09:30": {"calls": 1}}}],
    "agents": [
      {"name": "Anouk", "languages": ["nl"], "training": ["banking"],
        "shifts": [{"from": "09:00", "to": "17:00"}]},
      {"name": "Bram", "languages": ["nl"], "shifts": [{"from": "09:00", "to": "17:00"}]},
      {"name": "Carla", "languages": ["nl"], "training": ["returns"],
        "shifts": [{"from": "09:00", "to": "17:00"}]}]}
    `

  stdout = """
    09:00       status  in time  agents
    Air Dutch   daily    84.29%  Bram, Carla
    Bank Dutch  daily   100.00%  Anouk

    09:30       status  in time  agents
    Air Dutch   daily    21.75%  Bram
    Bank Dutch  daily    90.95%  Anouk
    Shop Dutch  kept     90.95%  Carla

    Promises for the day
    queue       status  in time  promised  penalty
    Air Dutch   missed   50.94%    80.00%   130.77
    Bank Dutch  kept     90.95%    80.00%     0.00

    Minimums that can't be filled
    at     queue       has  short by
    09:30  Shop Dutch    1         1

    Expected penalty: 130.77

    """

  check_output("", input, stdout)
}

test "a half hour that has reached 99.99% gets nobody more" with scenarios {
  input = `
    {"queues": [
      {"name": "Air Dutch", "client": "Air", "language": "nl", "training": [],
        "promise": {"percent": 80, "within_seconds": 300, "penalty_per_call": 4,
          "judged_by": "day"},
        "handling_seconds": 180,
        "forecast": {"09:00": {"calls": 1}, "09:30": {"calls": 30}}},
      {"name": "Air German", "client": "Air", "language": "de", "training": [],
        "promise": {"percent": 80, "within_seconds": 20, "penalty_per_call": 4,
          "judged_by": "day"},
        "handling_seconds": 180,
        "forecast": {"09:00": {"calls": 0}, "09:30": {"calls": 0}}}],
    "agents": [
      {"name": "Anouk", "languages": ["nl"], "shifts": [{"from": "09:00", "to": "17:00"}]},
      {"name": "Bram", "languages": ["nl"], "shifts": [{"from": "09:00", "to": "09:30"}]},
      {"name": "Carla", "languages": ["nl"], "shifts": [{"from": "09:00", "to": "09:30"}]},
      {"name": "Jonas", "languages": ["de", "nl"], "shifts": [{"from": "09:00", "to": "09:30"}]}]}
    `

  stdout = """
    09:00       status  in time  agents
    Air Dutch   daily    99.99%  Anouk, Bram, Carla
    Air German  daily   100.00%  (nobody)
    (spare)                      Jonas

    09:30       status      in time  agents
    Air Dutch   overloaded    0.00%  Anouk
    Air German  daily       100.00%  (nobody)

    Promises that are likely to be missed
    at     queue      status      in time  promised  has  needs  penalty
    09:30  Air Dutch  overloaded    0.00%    80.00%    1      4     0.00

    Promises for the day
    queue       status  in time  promised  penalty
    Air Dutch   missed    3.22%    80.00%    95.20
    Air German  kept    100.00%    80.00%     0.00

    Expected penalty: 95.20

    """

  check_output("", input, stdout)
}

test "the JSON has an entry for each daily queue that opens" with scenarios {
  input = `
    {"queues": [
      {"name": "Air Dutch", "client": "Air", "language": "nl", "training": [],
        "promise": {"percent": 80, "within_seconds": 20, "penalty_per_call": 6,
          "judged_by": "day"},
        "handling_seconds": 180,
        "forecast": {"09:00": {"calls": 3}, "09:30": {"calls": 1.5}}},
      {"name": "Bank Dutch", "client": "Bank", "language": "nl", "training": [],
        "promise": {"percent": 80, "within_seconds": 20, "penalty_per_call": 6,
          "judged_by": "day"},
        "handling_seconds": 180,
        "forecast": {}},
      {"name": "Bank German", "client": "Bank", "language": "de", "training": [],
        "promise": {"percent": 80, "within_seconds": 20, "penalty_per_call": 6,
          "judged_by": "day"},
        "handling_seconds": 180,
        "forecast": {"09:00": {"calls": 0}}},
      {"name": "Shop English", "client": "Shop", "language": "en", "training": [],
        "promise": {"percent": 80, "within_seconds": 20, "penalty_per_call": 2.5,
          "judged_by": "half_hour"},
        "handling_seconds": 180,
        "forecast": {"09:30": {"calls": 3}}}],
    "agents": [
      {"name": "Anouk", "languages": ["nl"], "shifts": [{"from": "09:00", "to": "17:00"}]},
      {"name": "Marta", "languages": ["en", "de"], "shifts": [{"from": "09:00", "to": "17:00"}]}]}
    `

  expected = `
    {"half_hours":[{"at":"09:00","queues":[{"queue":"Air Dutch","agents":["Anouk"],
    "status":"daily","answered_in_time":72.24,"penalty":0.00},{"queue":"Bank German","agents":[],
    "status":"daily","answered_in_time":100.00,"penalty":0.00}],"spare":["Marta"]},{"at":"09:30",
    "queues":[{"queue":"Air Dutch","agents":["Anouk"],"status":"daily","answered_in_time":86.35,
    "penalty":0.00},{"queue":"Shop English","agents":["Marta"],"status":"missed",
    "answered_in_time":72.24,"penalty":0.58}],"spare":[]}],"missed_promises":[{"at":"09:30",
    "queue":"Shop English","status":"missed","promised":80.00,"answered_in_time":72.24,"agents":1,
    "agents_needed":2,"penalty":0.58}],"daily_promises":[{"queue":"Air Dutch","status":"missed",
    "promised":80.00,"answered_in_time":76.94,"penalty":0.82},{"queue":"Bank German",
    "status":"kept","promised":80.00,"answered_in_time":100.00,"penalty":0.00}],
    "unfilled_minimums":[],"unmatched_names":[],"penalty":1.40,"possible_saving":0.00}
    `

  check_output("--json", input, json.pretty(expected.replace("\n", "")) + "\n")
}

test "a promise can't be judged by the month" with scenarios {
  input = `
    {"queues": [
      {"name": "Air Dutch", "client": "Air", "language": "nl", "training": [],
        "promise": {"percent": 80, "within_seconds": 20, "penalty_per_call": 6,
          "judged_by": "month"},
        "handling_seconds": 180,
        "forecast": {"09:00": {"calls": 3}}}],
    "agents": [
      {"name": "Anouk", "languages": ["nl"], "shifts": [{"from": "09:00", "to": "17:00"}]}]}
    `

  with_tool(() => {
    expect run_command("", input: input)
      == refused(1, `"queues[0].promise.judged_by": must be half_hour or day`)
  })
}

// The rest are about pins.

test "a pinned agent isn't moved to save another queue's penalty" with scenarios {
  input = `
    {"queues": [
      {"name": "Air Dutch", "client": "Air", "language": "nl", "training": [],
        "promise": {"percent": 80, "within_seconds": 20, "penalty_per_call": 12},
        "handling_seconds": 180, "forecast": {"09:00": {"calls": 6}, "09:30": {"calls": 6}}},
      {"name": "Shop Dutch", "client": "Shop", "language": "nl", "training": [],
        "promise": {"percent": 80, "within_seconds": 20, "penalty_per_call": 1},
        "handling_seconds": 180, "forecast": {"09:00": {"calls": 2}, "09:30": {"calls": 2}}}],
    "agents": [
      {"name": "Anouk", "languages": ["nl"], "shifts": [{"from": "09:00", "to": "12:00"}],
        "pins": [{"queue": "Shop Dutch", "from": "09:00", "to": "09:30"}]},
      {"name": "Bram", "languages": ["nl"], "shifts": [{"from": "09:00", "to": "12:00"}],
        "pins": []}]}
    `

  stdout = """
    09:00       status  in time  agents
    Air Dutch   missed   42.60%  Bram
    Shop Dutch  kept     81.70%  Anouk

    09:30       status      in time  agents
    Air Dutch   kept         88.14%  Anouk, Bram
    Shop Dutch  overloaded    0.00%  (nobody)

    Promises that are likely to be missed
    at     queue       status      in time  promised  has  needs  penalty
    09:00  Air Dutch   missed       42.60%    80.00%    1      2    26.92
    09:30  Shop Dutch  overloaded    0.00%    80.00%    0      1     1.60

    Expected penalty: 28.52

    """

  check_output("", input, stdout)
}

test "no swap moves a pinned agent" with scenarios {
  input = `
    {"queues": [
      {"name": "Air Dutch", "client": "Air", "language": "nl", "training": [],
        "promise": {"percent": 80, "within_seconds": 20, "penalty_per_call": 12},
        "handling_seconds": 180, "forecast": {"09:00": {"calls": 2}, "09:30": {"calls": 2}}},
      {"name": "Shop English", "client": "Shop", "language": "en", "training": [],
        "promise": {"percent": 80, "within_seconds": 20, "penalty_per_call": 8},
        "handling_seconds": 180, "forecast": {"09:00": {"calls": 2}, "09:30": {"calls": 2}}}],
    "agents": [
      {"name": "Anouk", "languages": ["nl", "en"], "shifts": [{"from": "09:00", "to": "12:00"}],
        "pins": [{"queue": "Shop English", "from": "09:30", "to": "10:00"}]},
      {"name": "Duarte", "languages": ["en"], "shifts": [{"from": "09:00", "to": "12:00"}]}]}
    `

  stdout = """
    09:00         status  in time  agents
    Air Dutch     kept     81.70%  Anouk
    Shop English  kept     81.70%  Duarte

    09:30         status      in time  agents
    Air Dutch     overloaded    0.00%  (nobody)
    Shop English  kept         81.70%  Anouk
    (spare)                            Duarte

    Promises that are likely to be missed
    at     queue      status      in time  promised  has  needs  penalty
    09:30  Air Dutch  overloaded    0.00%    80.00%    0      1    19.20

    Expected penalty: 19.20

    """

  check_output("", input, stdout)
}

test "a pin comes before another queue's minimum" with scenarios {
  input = `
    {"queues": [
      {"name": "Air Dutch", "client": "Air", "language": "nl", "training": [],
        "promise": {"percent": 80, "within_seconds": 20, "penalty_per_call": 12},
        "handling_seconds": 180, "forecast": {"09:00": {"calls": 2}, "09:30": {"calls": 2}}},
      {"name": "Bank Dutch", "client": "Bank", "language": "nl", "training": ["banking"],
        "promise": {"percent": 80, "within_seconds": 20, "penalty_per_call": 5},
        "handling_seconds": 180, "forecast": {"09:00": {"calls": 1}, "09:30": {"calls": 1}},
        "minimum_agents": 1}],
    "agents": [
      {"name": "Anouk", "languages": ["nl"], "shifts": [{"from": "09:00", "to": "12:00"}],
        "training": ["banking"],
        "pins": [{"queue": "Air Dutch", "from": "09:00", "to": "09:30"},
          {"queue": "Bank Dutch", "from": "09:30", "to": "10:00"}]},
      {"name": "Bram", "languages": ["nl"], "shifts": [{"from": "09:00", "to": "12:00"}]}]}
    `

  expected = `
    {"half_hours":[{"at":"09:00","queues":[{"queue":"Air Dutch","agents":["Anouk"],"status":"kept",
    "answered_in_time":81.70,"penalty":0.00},{"queue":"Bank Dutch","agents":[],
    "status":"overloaded","answered_in_time":0.00,"penalty":4.00}],"spare":["Bram"]},{"at":"09:30",
    "queues":[{"queue":"Air Dutch","agents":["Bram"],"status":"kept","answered_in_time":81.70,
    "penalty":0.00},{"queue":"Bank Dutch","agents":["Anouk"],"status":"kept",
    "answered_in_time":90.95,"penalty":0.00}],"spare":[]}],"missed_promises":[{"at":"09:00",
    "queue":"Bank Dutch","status":"overloaded","promised":80.00,"answered_in_time":0.00,"agents":0,
    "agents_needed":1,"penalty":4.00}],"daily_promises":[],"unfilled_minimums":[{"at":"09:00",
    "queue":"Bank Dutch","agents":0,"short_by":1}],"unmatched_names":[],"penalty":4.00,
    "possible_saving":0.00}
    `

  check_output("--json", input, json.pretty(expected.replace("\n", "")) + "\n")
}

test "a pin holds at a queue with no calls, and does nothing while it's closed" with scenarios {
  input = `
    {"queues": [
      {"name": "Air Dutch", "client": "Air", "language": "nl", "training": [],
        "promise": {"percent": 80, "within_seconds": 20, "penalty_per_call": 12},
        "handling_seconds": 180, "forecast": {"09:00": {"calls": 2}, "09:30": {"calls": 2}}},
      {"name": "Shop Dutch", "client": "Shop", "language": "nl", "training": [],
        "promise": {"percent": 80, "within_seconds": 20, "penalty_per_call": 1},
        "handling_seconds": 180, "forecast": {"09:00": {"calls": 0}, "10:00": {"calls": 2}}}],
    "agents": [
      {"name": "Anouk", "languages": ["nl"], "shifts": [{"from": "09:00", "to": "12:00"}],
        "pins": [{"queue": "Shop Dutch", "from": "09:00", "to": "11:00"}]}]}
    `

  stdout = """
    09:00       status      in time  agents
    Air Dutch   overloaded    0.00%  (nobody)
    Shop Dutch  kept        100.00%  Anouk

    09:30      status  in time  agents
    Air Dutch  kept     81.70%  Anouk

    10:00       status  in time  agents
    Shop Dutch  kept     81.70%  Anouk

    Promises that are likely to be missed
    at     queue      status      in time  promised  has  needs  penalty
    09:00  Air Dutch  overloaded    0.00%    80.00%    0      1    19.20

    Expected penalty: 19.20

    """

  check_output("", input, stdout)
}

test "pinned agents count toward a day's promise" with scenarios {
  input = `
    {"queues": [
      {"name": "Air Dutch", "client": "Air", "language": "nl", "training": [],
        "promise": {"percent": 80, "within_seconds": 20, "penalty_per_call": 3},
        "handling_seconds": 180, "forecast": {"09:00": {"calls": 6}, "09:30": {"calls": 6}}},
      {"name": "Bank Dutch", "client": "Bank", "language": "nl", "training": [],
        "promise": {"percent": 80, "within_seconds": 20, "penalty_per_call": 20,
          "judged_by": "day"},
        "handling_seconds": 180, "forecast": {"09:00": {"calls": 8}, "09:30": {"calls": 1}}}],
    "agents": [
      {"name": "Anouk", "languages": ["nl"], "shifts": [{"from": "09:00", "to": "12:00"}],
        "pins": [{"queue": "Bank Dutch", "from": "09:00", "to": "09:30"}]},
      {"name": "Bram", "languages": ["nl"], "shifts": [{"from": "09:00", "to": "12:00"}],
        "pins": [{"queue": "Bank Dutch", "from": "09:00", "to": "09:30"}]},
      {"name": "Carla", "languages": ["nl"], "shifts": [{"from": "09:00", "to": "09:30"}],
        "pins": [{"queue": "Bank Dutch", "from": "09:00", "to": "09:30"}]}]}
    `

  stdout = """
    09:00       status      in time  agents
    Air Dutch   overloaded    0.00%  (nobody)
    Bank Dutch  daily        95.92%  Anouk, Bram, Carla

    09:30       status      in time  agents
    Air Dutch   kept         88.14%  Anouk, Bram
    Bank Dutch  overloaded    0.00%  (nobody)

    Promises that are likely to be missed
    at     queue       status      in time  promised  has  needs  penalty
    09:00  Air Dutch   overloaded    0.00%    80.00%    0      2    14.40
    09:30  Bank Dutch  overloaded    0.00%    80.00%    0      1     0.00

    Promises for the day
    queue       status  in time  promised  penalty
    Bank Dutch  kept     85.26%    80.00%     0.00

    Expected penalty: 14.40

    """

  check_output("", input, stdout)
}

test "a daily queue keeps pinned agents whom it has no need of" with scenarios {
  input = `
    {"queues": [
      {"name": "Air Dutch", "client": "Air", "language": "nl", "training": [],
        "promise": {"percent": 80, "within_seconds": 20, "penalty_per_call": 12},
        "handling_seconds": 180, "forecast": {"09:00": {"calls": 2}, "09:30": {"calls": 2}}},
      {"name": "Bank Dutch", "client": "Bank", "language": "nl", "training": [],
        "promise": {"percent": 80, "within_seconds": 20, "penalty_per_call": 5,
          "judged_by": "day"},
        "handling_seconds": 180, "forecast": {"09:00": {"calls": 0}, "09:30": {"calls": 1}}}],
    "agents": [
      {"name": "Anouk", "languages": ["nl"], "shifts": [{"from": "09:00", "to": "12:00"}],
        "pins": [{"queue": "Bank Dutch", "from": "09:00", "to": "10:00"}]},
      {"name": "Bram", "languages": ["nl"], "shifts": [{"from": "09:00", "to": "12:00"}],
        "dedicated_to": "Bank",
        "pins": [{"queue": "Bank Dutch", "from": "09:00", "to": "10:00"}]}]}
    `

  stdout = """
    09:00       status      in time  agents
    Air Dutch   overloaded    0.00%  (nobody)
    Bank Dutch  daily       100.00%  Anouk, Bram

    09:30       status      in time  agents
    Air Dutch   overloaded    0.00%  (nobody)
    Bank Dutch  daily        99.61%  Anouk, Bram

    Promises that are likely to be missed
    at     queue      status      in time  promised  has  needs  penalty
    09:00  Air Dutch  overloaded    0.00%    80.00%    0      1    19.20
    09:30  Air Dutch  overloaded    0.00%    80.00%    0      1    19.20

    Promises for the day
    queue       status  in time  promised  penalty
    Bank Dutch  kept     99.61%    80.00%     0.00

    Expected penalty: 38.40

    """

  check_output("", input, stdout)
}

test "a pin that names no queue gets no plan" with scenarios {
  input = `
    {"queues": [
      {"name": "Air Dutch", "client": "Air", "language": "nl", "training": [],
        "promise": {"percent": 80, "within_seconds": 20, "penalty_per_call": 12},
        "handling_seconds": 180, "forecast": {"09:00": {"calls": 2}, "09:30": {"calls": 2}}}],
    "agents": [
      {"name": "Anouk", "languages": ["nl"], "shifts": [{"from": "09:00", "to": "12:00"}],
        "pins": [{"queue": "Air Duch", "from": "09:00", "to": "10:00"}]}]}
    `

  with_tool(() => {
    expect run_command("", input: input)
      == refused(1, `Anouk is pinned to "Air Duch", but no queue has that name`)
  })
}

test "a pin has to end after it starts" with scenarios {
  input = `
    {"queues": [
      {"name": "Air Dutch", "client": "Air", "language": "nl", "training": [],
        "promise": {"percent": 80, "within_seconds": 20, "penalty_per_call": 12},
        "handling_seconds": 180, "forecast": {"09:00": {"calls": 2}, "09:30": {"calls": 2}}}],
    "agents": [
      {"name": "Anouk", "languages": ["nl"], "shifts": [{"from": "09:00", "to": "12:00"}],
        "pins": [{"queue": "Air Dutch", "from": "09:30", "to": "09:30"}]}]}
    `

  with_tool(() => {
    expect run_command("", input: input)
      == refused(1, `"agents[0].pins[0]": must end after it starts (split a night pin at 24:00)`)
  })
}

test "a pin to a closed queue isn't refused, though the agent lacks its language" with scenarios {
  input = `
    {"queues": [
      {"name": "Air Dutch", "client": "Air", "language": "nl", "training": [],
        "promise": {"percent": 80, "within_seconds": 20, "penalty_per_call": 1},
        "handling_seconds": 180, "forecast": {"09:00": {"calls": 2}}},
      {"name": "Shop German", "client": "Shop", "language": "de", "training": [],
        "promise": {"percent": 80, "within_seconds": 20, "penalty_per_call": 1},
        "handling_seconds": 180, "forecast": {"10:00": {"calls": 2}}}],
    "agents": [
      {"name": "Anouk", "languages": ["nl"], "shifts": [{"from": "09:00", "to": "17:00"}],
        "pins": [{"queue": "Shop German", "from": "09:00", "to": "09:30"}]},
      {"name": "Marta", "languages": ["de"], "shifts": [{"from": "10:00", "to": "17:00"}]}]}
    `

  stdout = """
    09:00      status  in time  agents
    Air Dutch  kept     81.70%  Anouk

    10:00        status  in time  agents
    Shop German  kept     81.70%  Marta
    (spare)                       Anouk

    Every promise is likely to be kept.

    Expected penalty: 0.00

    """

  check_output("", input, stdout)
}

// These are about names with a Turkish i.

fn turkish_hub(take agents: List<hub.Agent>) -> Text {
  bank = hub.Queue { ..queue("Yıldız", "tr", 2, penalty: 10), name: "Bank Turkish" }
  shop = hub.Queue { ..queue("Shop", "tr", 2, penalty: 10), name: "Shop Turkish" }
  json.encode(hub.Hub { queues: [bank, shop], agents })
}

test "a Turkish name that's listed again in capitals gets no plan" with scenarios {
  (name, capitals) = each(("Ayşe Yılmaz", "AYŞE YILMAZ"), ("Ali", "ALİ"))
  with_tool(() => {
    expect run_command("", input: turkish_hub([agent(name, ["tr"]), agent(capitals, ["tr"])]))
      == refused(1, "two agents are named {capitals}")
  })
}

test "so does a Turkish client that's also spelled in capitals" with scenarios {
  spellings = `"Yıldız" (queue Bank Turkish) and "YILDIZ" (agent Ali)`
  with_tool(() => {
    expect run_command("", input: turkish_hub([agent("Ali", ["tr"], dedicated_to: "YILDIZ")]))
      == refused(1, "two spellings of one client: {spellings}")
  })
}

test "other Turkish accents still tell two agents apart" with scenarios {
  input = turkish_hub([agent("Şule", ["tr"]), agent("Sule", ["tr"], dedicated_to: "Shop")])
  stdout = """
    09:00         status  in time  agents
    Bank Turkish  kept     81.70%  Şule
    Shop Turkish  kept     81.70%  Sule

    Every promise is likely to be kept.

    Expected penalty: 0.00

    """

  check_output("", input, stdout)
}

// These are about who sits where, when it makes no difference to the penalty.

test "a vacancy goes to a dedicated agent, even after a swap" with scenarios {
  input = `
    {"queues": [
      {"name": "Air English", "client": "Air", "language": "en", "training": [],
        "promise": {"percent": 80, "within_seconds": 20, "penalty_per_call": 1},
        "handling_seconds": 180, "forecast": {"09:30": {"calls": 4}}},
      {"name": "Shop Sales", "client": "Shop", "language": "nl", "training": [],
        "promise": {"percent": 80, "within_seconds": 20, "penalty_per_call": 1},
        "handling_seconds": 180, "forecast": {"09:00": {"calls": 4}, "09:30": {"calls": 1}}},
      {"name": "Shop Returns", "client": "Shop", "language": "nl", "training": [],
        "promise": {"percent": 80, "within_seconds": 20, "penalty_per_call": 1},
        "handling_seconds": 180, "forecast": {"09:30": {"calls": 1}}}],
    "agents": [
      {"name": "Anouk", "languages": ["en", "nl"], "shifts": [{"from": "09:00", "to": "17:00"}]},
      {"name": "Bram", "languages": ["nl"], "shifts": [{"from": "09:30", "to": "17:00"}]},
      {"name": "Carla", "languages": ["nl"], "shifts": [{"from": "09:00", "to": "17:00"}]},
      {"name": "Daan", "languages": ["nl"], "shifts": [{"from": "09:30", "to": "17:00"}],
        "dedicated_to": "Shop"}]}
    `

  stdout = """
    09:00       status  in time  agents
    Shop Sales  kept     94.41%  Anouk, Carla

    09:30         status  in time  agents
    Air English   missed   62.57%  Anouk
    Shop Sales    kept     90.95%  Carla
    Shop Returns  kept     90.95%  Daan
    (spare)                        Bram

    Promises that are likely to be missed
    at     queue        status  in time  promised  has  needs  penalty
    09:30  Air English  missed   62.57%    80.00%    1      2     0.70

    Expected penalty: 0.70

    """

  check_output("", input, stdout)
}

test "an agent keeps their queue though a dedicated agent is spare" with scenarios {
  input = `
    {"queues": [
      {"name": "Shop Dutch", "client": "Shop", "language": "nl", "training": [],
        "promise": {"percent": 80, "within_seconds": 20, "penalty_per_call": 1},
        "handling_seconds": 180, "forecast": {"09:00": {"calls": 1}, "09:30": {"calls": 1}}}],
    "agents": [
      {"name": "Bram", "languages": ["nl"], "shifts": [{"from": "09:00", "to": "17:00"}]},
      {"name": "Daan", "languages": ["nl"], "shifts": [{"from": "09:30", "to": "17:00"}],
        "dedicated_to": "Shop"}]}
    `

  stdout = """
    09:00       status  in time  agents
    Shop Dutch  kept     90.95%  Bram

    09:30       status  in time  agents
    Shop Dutch  kept     90.95%  Bram
    (spare)                      Daan

    Every promise is likely to be kept.

    Expected penalty: 0.00

    """

  check_output("", input, stdout)
}

test "a speaker who saves nothing at a daily queue goes to a queue with nobody" with scenarios {
  input = `
    {"queues": [
      {"name": "Air English", "client": "Air", "language": "en", "training": [],
        "promise": {"percent": 80, "within_seconds": 20, "penalty_per_call": 1,
          "judged_by": "day"},
        "handling_seconds": 180, "forecast": {"09:00": {"calls": 8}, "09:30": {"calls": 1}}},
      {"name": "Bank English", "client": "Bank", "language": "en", "training": [],
        "promise": {"percent": 80, "within_seconds": 20, "penalty_per_call": 1,
          "judged_by": "day"},
        "handling_seconds": 180, "forecast": {"09:30": {"calls": 12}}},
      {"name": "Shop Dutch", "client": "Shop", "language": "nl", "training": [],
        "promise": {"percent": 80, "within_seconds": 20, "penalty_per_call": 1,
          "judged_by": "day"},
        "handling_seconds": 180, "forecast": {"09:00": {"calls": 10}, "10:00": {"calls": 1}}}],
    "agents": [
      {"name": "Anouk", "languages": ["en", "nl"], "shifts": [{"from": "09:00", "to": "17:00"}]},
      {"name": "Bram", "languages": ["en", "nl"], "shifts": [{"from": "09:30", "to": "17:00"}]},
      {"name": "Carla", "languages": ["en"], "shifts": [{"from": "09:00", "to": "17:00"}]},
      {"name": "Duarte", "languages": ["en"], "shifts": [{"from": "09:00", "to": "09:30"}]},
      {"name": "Eva", "languages": ["en"], "shifts": [{"from": "09:30", "to": "17:00"}]}]}
    `

  stdout = """
    09:00        status      in time  agents
    Air English  daily        79.99%  Carla, Duarte
    Shop Dutch   overloaded    0.00%  Anouk

    09:30         status  in time  agents
    Air English   daily    90.95%  Carla
    Bank English  daily    88.44%  Anouk, Bram, Eva

    10:00       status  in time  agents
    Shop Dutch  daily    99.61%  Anouk, Bram
    (spare)                      Carla, Eva

    Promises that are likely to be missed
    at     queue       status      in time  promised  has  needs  penalty
    09:00  Shop Dutch  overloaded    0.00%    80.00%    1      3     0.00

    Promises for the day
    queue         status  in time  promised  penalty
    Air English   kept     81.21%    80.00%     0.00
    Bank English  kept     88.44%    80.00%     0.00
    Shop Dutch    missed    9.05%    80.00%     7.80

    Expected penalty: 7.80

    """

  check_output("", input, stdout)
}
