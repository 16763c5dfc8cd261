// These tests run the real main on a simulated machine.
import server/scenarios { CommandResult, run_command }
import ./end_to_end/inputs { agent, daily, hub_json, pin, queue }

const lisbon: [u8] = embed "../examples/lisbon.json"

fn lisbon_with(before: Str, after: Str) -> Text { lisbon.utf8_lossy().replace(before, after) }

fn with_tool(scene: fn()) {
  scenarios.run(main, autostart: false, files: [("lisbon.json", lisbon.utf8_lossy())], scene)
}

fn refused(exit_code: u8, message: Str) -> CommandResult {
  CommandResult { exit_code, stderr: "share-agents: {message}\n" }
}

fn check_text(input: Str, stdout: Str, options: Str = "") {
  with_tool(() => {
    expect run_command(options, input: input) == CommandResult { stdout }
  })
}

// The expected JSON may be wrapped anywhere, and is laid out here as the command prints it.
fn check_json(input: Str, expected: Str) {
  check_text(input, json.pretty(expected.replace("\n", "")) + "\n", "--json")
}

fn check_refusal(input: Str, message: Str, options: Str = "") {
  with_tool(() => {
    expect run_command(options, input: input) == refused(1, message)
  })
}

test "plans the Lisbon hub, from a file or from standard input" with scenarios {
  stdout = """
    09:00          status  in time  agents
    Airline Dutch  kept     90.06%  Anouk, Bram
    Bank Dutch     kept     84.66%  Carla
    Shop English   kept     88.44%  Duarte, Inês, Marta
    (spare)                         João

    09:30          status      in time  agents
    Airline Dutch  missed       57.90%  Anouk, Bram
    Bank Dutch     missed       52.04%  Carla
    Shop Dutch     overloaded    0.00%  (nobody)
    Shop English   kept         90.71%  Duarte, Inês, Marta
    (spare)                             João

    Promises that are likely to be missed
    at     queue          status      in time  promised  has  needs  penalty
    09:30  Airline Dutch  missed       57.90%    80.00%    2      3    23.87
    09:30  Bank Dutch     missed       52.04%    80.00%    1      2     3.49
    09:30  Shop Dutch     overloaded    0.00%    70.00%    0      1     3.15

    Names that match nothing
    kind      name  used by
    language  pt    agent Carla and 4 more
    language  es    agent Duarte
    language  fr    agent Inês
    language  de    agent Marta

    Expected penalty: 30.51

    """

  with_tool(() => {
    expect run_command("lisbon.json") == CommandResult { stdout }
    expect run_command("", input: lisbon.utf8_lossy()) == CommandResult { stdout }
  })
}

test "--json prints a report that reads back" with scenarios {
  with_tool(() => {
    printed = json.decode_strict<Report>(run_command("--json lisbon.json").stdout)
    expect printed.penalty == 30.51 and printed.missed_promises.size == 3
  })
}

test "a search that's cut short says how much it may have missed" with scenarios {
  // At 09:30 the airline then needs all three Dutch speakers, and the bank's minimum has one.
  input = lisbon_with(`"calls": 9`, `"calls": 16`)
  with_tool(() => {
    expect run_command("--effort 0", input: input).stdout
      .ends_with("More effort could save at most 60.77.\n")
    expect not run_command("", input: input).stdout.contains("More effort")
  })
}

test "a mistake in the hub exits with 1, and a missing file with 2" with scenarios {
  with_tool(() => {
    expect run_command("", input: lisbon_with("Bram", "Anouk"))
      == refused(1, "two agents are named Anouk")
    expect run_command("", input: lisbon_with(`"calls": 9`, `"calls": -9`))
      == refused(1, `"queues[0].forecast.*.calls, line 7": can't be negative`)
    expect run_command("", input: lisbon_with(`call": 12`, `call": 90000000000000000`))
      == refused(1, "the penalties are too large to add up")
    expect run_command("x") == refused(2, `"x": no such file or folder`)
  })
}

test "a name that's spelled in two ways gets no plan" with scenarios {
  (before, after, spellings) = each(
    (
      `"Bram", "languages": ["nl"`,
      `"Bram", "languages": ["NL"`,
      `language: "nl" (queue Airline Dutch) and "NL" (agent Bram)`,
    ),
    (
      `"dedicated_to": "Shop"`,
      `"dedicated_to": "shop"`,
      `client: "Shop" (queue Shop Dutch) and "shop" (agent Inês)`,
    ),
  )

  options = each("", "--json")
  check_refusal(lisbon_with(before, after), "two spellings of one {spellings}", options)
}

test "a queue that never opens can have the second spelling, with an invisible mark"
    with scenarios {
  queues = [
    queue("Air Dutch", [("09:00", 1)], training: ["fares"]),
    queue("Air German", [], training: ["fares \u{200e}"]),
  ]
  input = hub_json(queues, [agent("Anouk", ["nl"], training: ["fares"])])
  spellings = `"fares" (queue Air Dutch) and "fares \xe2\x80\x8e" (queue Air German)`
  check_refusal(input, "two spellings of one course: {spellings}")
}

test "a course that's misspelled is listed, with the languages that no queue asks for"
    with scenarios {
  input = lisbon_with(`"en"], "training": ["fares"],`, `"en"], "training": ["faers"],`)
  stdout = """
    09:00          status  in time  agents
    Airline Dutch  missed   48.70%  Anouk
    Bank Dutch     kept     84.66%  Carla
    Shop English   kept     88.44%  Bram, Duarte, Inês
    (spare)                         João, Marta

    09:30          status      in time  agents
    Airline Dutch  overloaded    0.00%  (nobody)
    Bank Dutch     kept         91.17%  Anouk, Carla
    Shop Dutch     kept         76.24%  Bram
    Shop English   kept         90.71%  Duarte, Inês, Marta
    (spare)                             João

    Promises that are likely to be missed
    at     queue          status      in time  promised  has  needs  penalty
    09:00  Airline Dutch  missed       48.70%    80.00%    1      2    15.02
    09:30  Airline Dutch  overloaded    0.00%    80.00%    0      3    86.40

    Names that match nothing
    kind      name   used by
    language  pt     agent Carla and 4 more
    language  es     agent Duarte
    language  fr     agent Inês
    language  de     agent Marta
    course    faers  agent Bram

    Expected penalty: 101.42

    """

  check_text(input, stdout)
}

test "damaged input is planned or refused, and never causes a panic" (position: u16, byte: u8?) {
  var input = copy lisbon
  index = Int(position) % input.size
  if byte is some(changed) { input[index] = changed } else { input.truncate(index) }
  supplied = hub.read_json(input) catch _ { return }
  made = planner.plan(supplied) catch _ { return }
  expect Report.new(supplied, made).text().contains("Expected penalty")
}

// These are about promises that are judged by the day.

test "a daily queue lends a speaker whom it can do without" with scenarios {
  queues = [
    daily(queue("Air Dutch", [("09:00", 10), ("09:30", 4)], penalty: 12, training: ["fares"])),
    queue("Bank Dutch", [("09:30", 2)], penalty: 5, training: ["banking"]),
  ]
  agents = [
    agent("Anouk", ["nl"], training: ["fares", "banking"]),
    agent("Bram", ["nl"], training: ["fares"]),
    agent("Carla", ["nl"], to: "09:30", training: ["fares"]),
  ]

  stdout = """
    09:00      status  in time  agents
    Air Dutch  daily    92.72%  Anouk, Bram, Carla

    09:30       status  in time  agents
    Air Dutch   daily    62.57%  Bram
    Bank Dutch  kept     81.70%  Anouk

    Every promise is likely to be kept.

    Promises for the day
    queue      status  in time  promised  penalty
    Air Dutch  kept     84.10%    80.00%     0.00

    Expected penalty: 0.00

    """

  check_text(hub_json(queues, agents), stdout)
}

test "a daily queue goes above its percent to make up for a later half hour" with scenarios {
  queues = [
    daily(queue("Air Dutch", [("09:00", 6), ("09:30", 4)], penalty: 12)),
    queue("Air German", [("09:00", 0), ("09:30", 0)], penalty: 4),
  ]
  agents = [
    agent("Anouk", ["nl"]),
    agent("Bram", ["nl"], to: "09:30"),
    agent("Carla", ["nl"], to: "09:30"),
    agent("Jonas", ["de", "nl"], to: "09:30"),
  ]

  stdout = """
    09:00       status  in time  agents
    Air Dutch   daily    98.11%  Anouk, Bram, Carla
    Air German  kept    100.00%  (nobody)
    (spare)                      Jonas

    09:30       status  in time  agents
    Air Dutch   daily    62.57%  Anouk
    Air German  kept    100.00%  (nobody)

    Every promise is likely to be kept.

    Promises for the day
    queue      status  in time  promised  penalty
    Air Dutch  kept     83.89%    80.00%     0.00

    Expected penalty: 0.00

    """

  check_text(hub_json(queues, agents), stdout)
}

test "a missed day is charged once, beside a half-hourly promise" with scenarios {
  queues = [
    daily(queue("Air Dutch", [("09:00", 2), ("09:30", 2), ("10:00", 18)], penalty: 10)),
    queue("Shop English", [("09:00", 1), ("09:30", 1), ("10:00", 1)], penalty: 3),
  ]
  agents = [
    agent("Anouk", ["nl", "en"]),
    agent("Bram", ["nl"]),
    agent("Duarte", ["en"], to: "10:00"),
    agent("Carla", ["nl"], to: "10:00", dedicated_to: "Shop"),
  ]

  stdout = """
    09:00         status  in time  agents
    Air Dutch     daily    98.51%  Anouk, Bram
    Shop English  kept     90.95%  Duarte
    (spare)                        Carla

    09:30         status  in time  agents
    Air Dutch     daily    98.51%  Anouk, Bram
    Shop English  kept     90.95%  Duarte
    (spare)                        Carla

    10:00         status      in time  agents
    Air Dutch     daily        16.61%  Anouk, Bram
    Shop English  overloaded    0.00%  (nobody)

    Promises that are likely to be missed
    at     queue         status      in time  promised  has  needs  penalty
    10:00  Shop English  overloaded    0.00%    80.00%    0      1     2.40

    Promises for the day
    queue      status  in time  promised  penalty
    Air Dutch  missed   31.50%    80.00%   106.70

    Expected penalty: 109.10

    """

  check_text(hub_json(queues, agents), stdout)
}

test "an overloaded half hour is listed though its day is kept" with scenarios {
  queues = [
    daily(
      queue("Shop Dutch", [("09:00", 2), ("09:30", 0.2), ("10:00", 2)], percent: 75, penalty: 20)
    ),
    queue("Bank Dutch", [("09:30", 1)], penalty: 2),
  ]
  agents = [agent("Anouk", ["nl"])]

  stdout = """
    09:00       status  in time  agents
    Shop Dutch  daily    81.70%  Anouk

    09:30       status      in time  agents
    Shop Dutch  overloaded    0.00%  (nobody)
    Bank Dutch  kept         90.95%  Anouk

    10:00       status  in time  agents
    Shop Dutch  daily    81.70%  Anouk

    Promises that are likely to be missed
    at     queue       status      in time  promised  has  needs  penalty
    09:30  Shop Dutch  overloaded    0.00%    75.00%    0      1     0.00

    Promises for the day
    queue       status  in time  promised  penalty
    Shop Dutch  kept     77.81%    75.00%     0.00

    Expected penalty: 0.00

    """

  check_text(hub_json(queues, agents), stdout)
}

test "minimums come before a day's promise" with scenarios {
  queues = [
    daily(queue("Air Dutch", [("09:00", 7), ("09:30", 8)], penalty: 30)),
    daily(queue("Bank Dutch", [("09:00", 0), ("09:30", 1)], minimum: 1, training: ["banking"])),
    queue("Shop Dutch", [("09:30", 1)], minimum: 2, training: ["returns"]),
  ]
  agents = [
    agent("Anouk", ["nl"], training: ["banking"]),
    agent("Bram", ["nl"]),
    agent("Carla", ["nl"], training: ["returns"]),
  ]

  stdout = """
    09:00       status  in time  agents
    Air Dutch   daily    84.29%  Bram, Carla
    Bank Dutch  daily   100.00%  Anouk

    09:30       status  in time  agents
    Air Dutch   daily    21.75%  Bram
    Bank Dutch  daily    90.95%  Anouk
    Shop Dutch  kept     90.95%  Carla

    Promises for the day
    queue       status  in time  promised  penalty
    Air Dutch   missed   50.94%    80.00%   130.77
    Bank Dutch  kept     90.95%    80.00%     0.00

    Minimums that can't be filled
    at     queue       has  short by
    09:30  Shop Dutch    1         1

    Expected penalty: 130.77

    """

  check_text(hub_json(queues, agents), stdout)
}

test "a half hour that has reached 99.99% gets nobody more" with scenarios {
  queues = [
    daily(queue("Air Dutch", [("09:00", 1), ("09:30", 30)], within_seconds: 300, penalty: 4)),
    daily(queue("Air German", [("09:00", 0), ("09:30", 0)], penalty: 4)),
  ]
  agents = [
    agent("Anouk", ["nl"]),
    agent("Bram", ["nl"], to: "09:30"),
    agent("Carla", ["nl"], to: "09:30"),
    agent("Jonas", ["de", "nl"], to: "09:30"),
  ]

  stdout = """
    09:00       status  in time  agents
    Air Dutch   daily    99.99%  Anouk, Bram, Carla
    Air German  daily   100.00%  (nobody)
    (spare)                      Jonas

    09:30       status      in time  agents
    Air Dutch   overloaded    0.00%  Anouk
    Air German  daily       100.00%  (nobody)

    Promises that are likely to be missed
    at     queue      status      in time  promised  has  needs  penalty
    09:30  Air Dutch  overloaded    0.00%    80.00%    1      4     0.00

    Promises for the day
    queue       status  in time  promised  penalty
    Air Dutch   missed    3.22%    80.00%    95.20
    Air German  kept    100.00%    80.00%     0.00

    Expected penalty: 95.20

    """

  check_text(hub_json(queues, agents), stdout)
}

test "the JSON has an entry for each daily queue that opens" with scenarios {
  queues = [
    daily(queue("Air Dutch", [("09:00", 3), ("09:30", 1.5)], penalty: 6)),
    daily(queue("Bank Dutch", [], penalty: 6)),
    daily(queue("Bank German", [("09:00", 0)], penalty: 6)),
    queue("Shop English", [("09:30", 3)], penalty: 2.5),
  ]
  agents = [agent("Anouk", ["nl"]), agent("Marta", ["en", "de"])]

  expected = `
    {"half_hours":[{"at":"09:00","queues":[{"queue":"Air Dutch","agents":["Anouk"],
    "status":"daily","answered_in_time":72.24,"penalty":0.00},{"queue":"Bank German","agents":[],
    "status":"daily","answered_in_time":100.00,"penalty":0.00}],"spare":["Marta"]},{"at":"09:30",
    "queues":[{"queue":"Air Dutch","agents":["Anouk"],"status":"daily","answered_in_time":86.35,
    "penalty":0.00},{"queue":"Shop English","agents":["Marta"],"status":"missed",
    "answered_in_time":72.24,"penalty":0.58}],"spare":[]}],"missed_promises":[{"at":"09:30",
    "queue":"Shop English","status":"missed","promised":80.00,"answered_in_time":72.24,"agents":1,
    "agents_needed":2,"penalty":0.58}],"daily_promises":[{"queue":"Air Dutch","status":"missed",
    "promised":80.00,"answered_in_time":76.94,"penalty":0.82},{"queue":"Bank German",
    "status":"kept","promised":80.00,"answered_in_time":100.00,"penalty":0.00}],
    "unfilled_minimums":[],"unmatched_names":[],"penalty":1.40,"possible_saving":0.00}
    `

  check_json(hub_json(queues, agents), expected)
}

test "a promise can't be judged by the month" with scenarios {
  queues = [daily(queue("Air Dutch", [("09:00", 3)], penalty: 6))]
  agents = [agent("Anouk", ["nl"])]
  input = hub_json(queues, agents).replace(`"day"`, `"month"`)
  check_refusal(input, `"queues[0].promise.judged_by": must be half_hour or day`)
}

// The rest are about pins.

test "a pinned agent isn't moved to save another queue's penalty" with scenarios {
  queues = [
    queue("Air Dutch", [("09:00", 6), ("09:30", 6)], penalty: 12),
    queue("Shop Dutch", [("09:00", 2), ("09:30", 2)]),
  ]
  agents = [
    agent("Anouk", ["nl"], to: "12:00", pins: [pin("Shop Dutch", "09:00", "09:30")]),
    agent("Bram", ["nl"], to: "12:00"),
  ]

  stdout = """
    09:00       status  in time  agents
    Air Dutch   missed   42.60%  Bram
    Shop Dutch  kept     81.70%  Anouk

    09:30       status      in time  agents
    Air Dutch   kept         88.14%  Anouk, Bram
    Shop Dutch  overloaded    0.00%  (nobody)

    Promises that are likely to be missed
    at     queue       status      in time  promised  has  needs  penalty
    09:00  Air Dutch   missed       42.60%    80.00%    1      2    26.92
    09:30  Shop Dutch  overloaded    0.00%    80.00%    0      1     1.60

    Expected penalty: 28.52

    """

  check_text(hub_json(queues, agents), stdout)
}

test "no swap moves a pinned agent" with scenarios {
  queues = [
    queue("Air Dutch", [("09:00", 2), ("09:30", 2)], penalty: 12),
    queue("Shop English", [("09:00", 2), ("09:30", 2)], penalty: 8),
  ]
  agents = [
    agent("Anouk", ["nl", "en"], to: "12:00", pins: [pin("Shop English", "09:30", "10:00")]),
    agent("Duarte", ["en"], to: "12:00"),
  ]

  stdout = """
    09:00         status  in time  agents
    Air Dutch     kept     81.70%  Anouk
    Shop English  kept     81.70%  Duarte

    09:30         status      in time  agents
    Air Dutch     overloaded    0.00%  (nobody)
    Shop English  kept         81.70%  Anouk
    (spare)                            Duarte

    Promises that are likely to be missed
    at     queue      status      in time  promised  has  needs  penalty
    09:30  Air Dutch  overloaded    0.00%    80.00%    0      1    19.20

    Expected penalty: 19.20

    """

  check_text(hub_json(queues, agents), stdout)
}

test "a pin comes before another queue's minimum" with scenarios {
  queues = [
    queue("Air Dutch", [("09:00", 2), ("09:30", 2)], penalty: 12),
    queue("Bank Dutch", [("09:00", 1), ("09:30", 1)], penalty: 5, minimum: 1, training: [
      "banking",
    ]),
  ]
  agents = [
    agent("Anouk", ["nl"], to: "12:00", training: ["banking"], pins: [
      pin("Air Dutch", "09:00", "09:30"),
      pin("Bank Dutch", "09:30", "10:00"),
    ]),
    agent("Bram", ["nl"], to: "12:00"),
  ]

  expected = `
    {"half_hours":[{"at":"09:00","queues":[{"queue":"Air Dutch","agents":["Anouk"],"status":"kept",
    "answered_in_time":81.70,"penalty":0.00},{"queue":"Bank Dutch","agents":[],
    "status":"overloaded","answered_in_time":0.00,"penalty":4.00}],"spare":["Bram"]},{"at":"09:30",
    "queues":[{"queue":"Air Dutch","agents":["Bram"],"status":"kept","answered_in_time":81.70,
    "penalty":0.00},{"queue":"Bank Dutch","agents":["Anouk"],"status":"kept",
    "answered_in_time":90.95,"penalty":0.00}],"spare":[]}],"missed_promises":[{"at":"09:00",
    "queue":"Bank Dutch","status":"overloaded","promised":80.00,"answered_in_time":0.00,"agents":0,
    "agents_needed":1,"penalty":4.00}],"daily_promises":[],"unfilled_minimums":[{"at":"09:00",
    "queue":"Bank Dutch","agents":0,"short_by":1}],"unmatched_names":[],"penalty":4.00,
    "possible_saving":0.00}
    `

  check_json(hub_json(queues, agents), expected)
}

test "a pin holds at a queue with no calls, and does nothing while it's closed" with scenarios {
  queues = [
    queue("Air Dutch", [("09:00", 2), ("09:30", 2)], penalty: 12),
    queue("Shop Dutch", [("09:00", 0), ("10:00", 2)]),
  ]
  agents = [agent("Anouk", ["nl"], to: "12:00", pins: [pin("Shop Dutch", "09:00", "11:00")])]

  stdout = """
    09:00       status      in time  agents
    Air Dutch   overloaded    0.00%  (nobody)
    Shop Dutch  kept        100.00%  Anouk

    09:30      status  in time  agents
    Air Dutch  kept     81.70%  Anouk

    10:00       status  in time  agents
    Shop Dutch  kept     81.70%  Anouk

    Promises that are likely to be missed
    at     queue      status      in time  promised  has  needs  penalty
    09:00  Air Dutch  overloaded    0.00%    80.00%    0      1    19.20

    Expected penalty: 19.20

    """

  check_text(hub_json(queues, agents), stdout)
}

test "pinned agents count toward a day's promise" with scenarios {
  queues = [
    queue("Air Dutch", [("09:00", 6), ("09:30", 6)], penalty: 3),
    daily(queue("Bank Dutch", [("09:00", 8), ("09:30", 1)], penalty: 20)),
  ]
  agents = [
    agent("Anouk", ["nl"], to: "12:00", pins: [pin("Bank Dutch", "09:00", "09:30")]),
    agent("Bram", ["nl"], to: "12:00", pins: [pin("Bank Dutch", "09:00", "09:30")]),
    agent("Carla", ["nl"], to: "09:30", pins: [pin("Bank Dutch", "09:00", "09:30")]),
  ]

  stdout = """
    09:00       status      in time  agents
    Air Dutch   overloaded    0.00%  (nobody)
    Bank Dutch  daily        95.92%  Anouk, Bram, Carla

    09:30       status      in time  agents
    Air Dutch   kept         88.14%  Anouk, Bram
    Bank Dutch  overloaded    0.00%  (nobody)

    Promises that are likely to be missed
    at     queue       status      in time  promised  has  needs  penalty
    09:00  Air Dutch   overloaded    0.00%    80.00%    0      2    14.40
    09:30  Bank Dutch  overloaded    0.00%    80.00%    0      1     0.00

    Promises for the day
    queue       status  in time  promised  penalty
    Bank Dutch  kept     85.26%    80.00%     0.00

    Expected penalty: 14.40

    """

  check_text(hub_json(queues, agents), stdout)
}

test "a daily queue keeps pinned agents whom it has no need of" with scenarios {
  queues = [
    queue("Air Dutch", [("09:00", 2), ("09:30", 2)], penalty: 12),
    daily(queue("Bank Dutch", [("09:00", 0), ("09:30", 1)], penalty: 5)),
  ]
  agents = [
    agent("Anouk", ["nl"], to: "12:00", pins: [pin("Bank Dutch", "09:00", "10:00")]),
    agent("Bram", ["nl"], to: "12:00", dedicated_to: "Bank", pins: [
      pin("Bank Dutch", "09:00", "10:00"),
    ]),
  ]

  stdout = """
    09:00       status      in time  agents
    Air Dutch   overloaded    0.00%  (nobody)
    Bank Dutch  daily       100.00%  Anouk, Bram

    09:30       status      in time  agents
    Air Dutch   overloaded    0.00%  (nobody)
    Bank Dutch  daily        99.61%  Anouk, Bram

    Promises that are likely to be missed
    at     queue      status      in time  promised  has  needs  penalty
    09:00  Air Dutch  overloaded    0.00%    80.00%    0      1    19.20
    09:30  Air Dutch  overloaded    0.00%    80.00%    0      1    19.20

    Promises for the day
    queue       status  in time  promised  penalty
    Bank Dutch  kept     99.61%    80.00%     0.00

    Expected penalty: 38.40

    """

  check_text(hub_json(queues, agents), stdout)
}

test "a pin that names no queue gets no plan" with scenarios {
  queues = [queue("Air Dutch", [("09:00", 2), ("09:30", 2)], penalty: 12)]
  agents = [agent("Anouk", ["nl"], to: "12:00", pins: [pin("Air Duch", "09:00", "10:00")])]
  input = hub_json(queues, agents)
  check_refusal(input, `Anouk is pinned to "Air Duch", but no queue has that name`)
}

test "a pin has to end after it starts" with scenarios {
  queues = [queue("Air Dutch", [("09:00", 2), ("09:30", 2)], penalty: 12)]
  agents = [agent("Anouk", ["nl"], to: "12:00", pins: [pin("Air Dutch", "09:30", "10:00")])]
  input = hub_json(queues, agents).replace("10:00", "09:30")
  check_refusal(input, `"agents[0].pins[0]": must end after it starts (split a night pin at 24:00)`)
}

test "a pin to a closed queue isn't refused, though the agent lacks its language" with scenarios {
  queues = [queue("Air Dutch", [("09:00", 2)]), queue("Shop German", [("10:00", 2)])]
  agents = [
    agent("Anouk", ["nl"], pins: [pin("Shop German", "09:00", "09:30")]),
    agent("Marta", ["de"], from: "10:00"),
  ]

  stdout = """
    09:00      status  in time  agents
    Air Dutch  kept     81.70%  Anouk

    10:00        status  in time  agents
    Shop German  kept     81.70%  Marta
    (spare)                       Anouk

    Every promise is likely to be kept.

    Expected penalty: 0.00

    """

  check_text(hub_json(queues, agents), stdout)
}

// These are about names with a Turkish i.

fn turkish_hub(take agents: List<hub.Agent>) -> Text {
  bank = hub.Queue { ..queue("Bank Turkish", [("09:00", 2)], penalty: 10), client: "Yıldız" }
  hub_json([bank, queue("Shop Turkish", [("09:00", 2)], penalty: 10)], agents)
}

test "a Turkish name that's listed again in capitals gets no plan" with scenarios {
  (name, capitals) = each(("Ayşe Yılmaz", "AYŞE YILMAZ"), ("Ali", "ALİ"))
  input = turkish_hub([agent(name, ["tr"]), agent(capitals, ["tr"])])
  check_refusal(input, "two agents are named {capitals}")
}

test "so does a Turkish client that's also spelled in capitals" with scenarios {
  spellings = `"Yıldız" (queue Bank Turkish) and "YILDIZ" (agent Ali)`
  input = turkish_hub([agent("Ali", ["tr"], dedicated_to: "YILDIZ")])
  check_refusal(input, "two spellings of one client: {spellings}")
}

test "other Turkish accents still tell two agents apart" with scenarios {
  input = turkish_hub([agent("Şule", ["tr"]), agent("Sule", ["tr"], dedicated_to: "Shop")])
  stdout = """
    09:00         status  in time  agents
    Bank Turkish  kept     81.70%  Şule
    Shop Turkish  kept     81.70%  Sule

    Every promise is likely to be kept.

    Expected penalty: 0.00

    """

  check_text(input, stdout)
}

// These are about who sits where, when it makes no difference to the penalty.

test "a vacancy goes to a dedicated agent, even after a swap" with scenarios {
  queues = [
    queue("Air English", [("09:30", 4)]),
    hub.Queue { ..queue("Shop Dutch", [("09:00", 4), ("09:30", 1)]), name: "Shop Sales" },
    hub.Queue { ..queue("Shop Dutch", [("09:30", 1)]), name: "Shop Returns" },
  ]
  agents = [
    agent("Anouk", ["en", "nl"]),
    agent("Bram", ["nl"], from: "09:30"),
    agent("Carla", ["nl"]),
    agent("Daan", ["nl"], from: "09:30", dedicated_to: "Shop"),
  ]

  stdout = """
    09:00       status  in time  agents
    Shop Sales  kept     94.41%  Anouk, Carla

    09:30         status  in time  agents
    Air English   missed   62.57%  Anouk
    Shop Sales    kept     90.95%  Carla
    Shop Returns  kept     90.95%  Daan
    (spare)                        Bram

    Promises that are likely to be missed
    at     queue        status  in time  promised  has  needs  penalty
    09:30  Air English  missed   62.57%    80.00%    1      2     0.70

    Expected penalty: 0.70

    """

  check_text(hub_json(queues, agents), stdout)
}

test "an agent keeps their queue though a dedicated agent is spare" with scenarios {
  queues = [queue("Shop Dutch", [("09:00", 1), ("09:30", 1)])]
  agents = [agent("Bram", ["nl"]), agent("Daan", ["nl"], from: "09:30", dedicated_to: "Shop")]

  stdout = """
    09:00       status  in time  agents
    Shop Dutch  kept     90.95%  Bram

    09:30       status  in time  agents
    Shop Dutch  kept     90.95%  Bram
    (spare)                      Daan

    Every promise is likely to be kept.

    Expected penalty: 0.00

    """

  check_text(hub_json(queues, agents), stdout)
}

test "a speaker who saves nothing at a daily queue goes to a queue with nobody" with scenarios {
  queues = [
    daily(queue("Air English", [("09:00", 8), ("09:30", 1)])),
    daily(queue("Bank English", [("09:30", 12)])),
    daily(queue("Shop Dutch", [("09:00", 10), ("10:00", 1)])),
  ]
  agents = [
    agent("Anouk", ["en", "nl"]),
    agent("Bram", ["en", "nl"], from: "09:30"),
    agent("Carla", ["en"]),
    agent("Duarte", ["en"], to: "09:30"),
    agent("Eva", ["en"], from: "09:30"),
  ]

  stdout = """
    09:00        status      in time  agents
    Air English  daily        79.99%  Carla, Duarte
    Shop Dutch   overloaded    0.00%  Anouk

    09:30         status  in time  agents
    Air English   daily    90.95%  Carla
    Bank English  daily    88.44%  Anouk, Bram, Eva

    10:00       status  in time  agents
    Shop Dutch  daily    99.61%  Anouk, Bram
    (spare)                      Carla, Eva

    Promises that are likely to be missed
    at     queue       status      in time  promised  has  needs  penalty
    09:00  Shop Dutch  overloaded    0.00%    80.00%    1      3     0.00

    Promises for the day
    queue         status  in time  promised  penalty
    Air English   kept     81.21%    80.00%     0.00
    Bank English  kept     88.44%    80.00%     0.00
    Shop Dutch    missed    9.05%    80.00%     7.80

    Expected penalty: 7.80

    """

  check_text(hub_json(queues, agents), stdout)
}
