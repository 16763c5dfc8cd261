// What the command prints for promises that are judged by the day.
import server/scenarios
import ./command { check_json, check_refusal, check_text }
import ./inputs { agent, daily, hub_json, queue }

test "a daily queue lends a speaker whom it can do without" with scenarios {
  queues = [
    daily(queue("Air Dutch", [("09:00", 10), ("09:30", 4)], penalty: 12, training: ["fares"])),
    queue("Bank Dutch", [("09:30", 2)], penalty: 5, training: ["banking"]),
  ]
  agents = [
    agent("Anouk", ["nl"], training: ["fares", "banking"]),
    agent("Bram", ["nl"], training: ["fares"]),
    agent("Carla", ["nl"], to: "09:30", training: ["fares"]),
  ]

  stdout = """
    09:00      status  in time  agents
    Air Dutch  daily    92.72%  Anouk, Bram, Carla

    09:30       status  in time  agents
    Air Dutch   daily    62.57%  Bram
    Bank Dutch  kept     81.70%  Anouk

    Every promise is likely to be kept.

    Promises for the day
    queue      status  in time  promised  penalty
    Air Dutch  kept     84.10%    80.00%     0.00

    Expected penalty: 0.00

    """

  check_text(hub_json(queues, agents), stdout)
}

test "a daily queue goes above its percent to make up for a later half hour" with scenarios {
  queues = [
    daily(queue("Air Dutch", [("09:00", 6), ("09:30", 4)], penalty: 12)),
    queue("Air German", [("09:00", 0), ("09:30", 0)], penalty: 4),
  ]
  agents = [
    agent("Anouk", ["nl"]),
    agent("Bram", ["nl"], to: "09:30"),
    agent("Carla", ["nl"], to: "09:30"),
    agent("Jonas", ["de", "nl"], to: "09:30"),
  ]

  stdout = """
    09:00       status  in time  agents
    Air Dutch   daily    98.11%  Anouk, Bram, Carla
    Air German  kept    100.00%  (nobody)
    (spare)                      Jonas

    09:30       status  in time  agents
    Air Dutch   daily    62.57%  Anouk
    Air German  kept    100.00%  (nobody)

    Every promise is likely to be kept.

    Promises for the day
    queue      status  in time  promised  penalty
    Air Dutch  kept     83.89%    80.00%     0.00

    Expected penalty: 0.00

    """

  check_text(hub_json(queues, agents), stdout)
}

test "a missed day is charged once, beside a half-hourly promise" with scenarios {
  queues = [
    daily(queue("Air Dutch", [("09:00", 2), ("09:30", 2), ("10:00", 18)], penalty: 10)),
    queue("Shop English", [("09:00", 1), ("09:30", 1), ("10:00", 1)], penalty: 3),
  ]
  agents = [
    agent("Anouk", ["nl", "en"]),
    agent("Bram", ["nl"]),
    agent("Duarte", ["en"], to: "10:00"),
    agent("Carla", ["nl"], to: "10:00", dedicated_to: "Shop"),
  ]

  stdout = """
    09:00         status  in time  agents
    Air Dutch     daily    98.51%  Anouk, Bram
    Shop English  kept     90.95%  Duarte
    (spare)                        Carla

    09:30         status  in time  agents
    Air Dutch     daily    98.51%  Anouk, Bram
    Shop English  kept     90.95%  Duarte
    (spare)                        Carla

    10:00         status      in time  agents
    Air Dutch     daily        16.61%  Anouk, Bram
    Shop English  overloaded    0.00%  (nobody)

    Promises that are likely to be missed
    at     queue         status      in time  promised  has  needs  penalty
    10:00  Shop English  overloaded    0.00%    80.00%    0      1     2.40

    Promises for the day
    queue      status  in time  promised  penalty
    Air Dutch  missed   31.50%    80.00%   106.70

    Expected penalty: 109.10

    """

  check_text(hub_json(queues, agents), stdout)
}

test "an overloaded half hour is listed though its day is kept" with scenarios {
  queues = [
    daily(
      queue("Shop Dutch", [("09:00", 2), ("09:30", 0.2), ("10:00", 2)], percent: 75, penalty: 20)
    ),
    queue("Bank Dutch", [("09:30", 1)], penalty: 2),
  ]
  agents = [agent("Anouk", ["nl"])]

  stdout = """
    09:00       status  in time  agents
    Shop Dutch  daily    81.70%  Anouk

    09:30       status      in time  agents
    Shop Dutch  overloaded    0.00%  (nobody)
    Bank Dutch  kept         90.95%  Anouk

    10:00       status  in time  agents
    Shop Dutch  daily    81.70%  Anouk

    Promises that are likely to be missed
    at     queue       status      in time  promised  has  needs  penalty
    09:30  Shop Dutch  overloaded    0.00%    75.00%    0      1     0.00

    Promises for the day
    queue       status  in time  promised  penalty
    Shop Dutch  kept     77.81%    75.00%     0.00

    Expected penalty: 0.00

    """

  check_text(hub_json(queues, agents), stdout)
}

test "minimums come before a day's promise" with scenarios {
  queues = [
    daily(queue("Air Dutch", [("09:00", 7), ("09:30", 8)], penalty: 30)),
    daily(queue("Bank Dutch", [("09:00", 0), ("09:30", 1)], minimum: 1, training: ["banking"])),
    queue("Shop Dutch", [("09:30", 1)], minimum: 2, training: ["returns"]),
  ]
  agents = [
    agent("Anouk", ["nl"], training: ["banking"]),
    agent("Bram", ["nl"]),
    agent("Carla", ["nl"], training: ["returns"]),
  ]

  stdout = """
    09:00       status  in time  agents
    Air Dutch   daily    84.29%  Bram, Carla
    Bank Dutch  daily   100.00%  Anouk

    09:30       status  in time  agents
    Air Dutch   daily    21.75%  Bram
    Bank Dutch  daily    90.95%  Anouk
    Shop Dutch  kept     90.95%  Carla

    Promises for the day
    queue       status  in time  promised  penalty
    Air Dutch   missed   50.94%    80.00%   130.77
    Bank Dutch  kept     90.95%    80.00%     0.00

    Minimums that can't be filled
    at     queue       has  short by
    09:30  Shop Dutch    1         1

    Expected penalty: 130.77

    """

  check_text(hub_json(queues, agents), stdout)
}

test "a half hour that has reached 99.99% gets nobody more" with scenarios {
  queues = [
    daily(queue("Air Dutch", [("09:00", 1), ("09:30", 30)], within_seconds: 300, penalty: 4)),
    daily(queue("Air German", [("09:00", 0), ("09:30", 0)], penalty: 4)),
  ]
  agents = [
    agent("Anouk", ["nl"]),
    agent("Bram", ["nl"], to: "09:30"),
    agent("Carla", ["nl"], to: "09:30"),
    agent("Jonas", ["de", "nl"], to: "09:30"),
  ]

  stdout = """
    09:00       status  in time  agents
    Air Dutch   daily    99.99%  Anouk, Bram, Carla
    Air German  daily   100.00%  (nobody)
    (spare)                      Jonas

    09:30       status      in time  agents
    Air Dutch   overloaded    0.00%  Anouk
    Air German  daily       100.00%  (nobody)

    Promises that are likely to be missed
    at     queue      status      in time  promised  has  needs  penalty
    09:30  Air Dutch  overloaded    0.00%    80.00%    1      4     0.00

    Promises for the day
    queue       status  in time  promised  penalty
    Air Dutch   missed    3.22%    80.00%    95.20
    Air German  kept    100.00%    80.00%     0.00

    Expected penalty: 95.20

    """

  check_text(hub_json(queues, agents), stdout)
}

test "a daily queue with no penalty may miss its day for another's half hour" with scenarios {
  queues = [
    daily(queue("Air Dutch", [("09:00", 6), ("09:30", 4)], penalty: 0)),
    queue("Shop English", [("09:00", 10)]),
  ]
  agents = [
    agent("Anouk", ["nl"]),
    agent("Bram", ["nl"], to: "09:30"),
    agent("Carla", ["nl", "en"], to: "09:30"),
  ]

  stdout = """
    09:00         status      in time  agents
    Air Dutch     daily        88.14%  Anouk, Bram
    Shop English  overloaded    0.00%  Carla

    09:30      status  in time  agents
    Air Dutch  daily    62.57%  Anouk

    Promises that are likely to be missed
    at     queue         status      in time  promised  has  needs  penalty
    09:00  Shop English  overloaded    0.00%    80.00%    1      3     8.00

    Promises for the day
    queue      status  in time  promised  penalty
    Air Dutch  missed   77.92%    80.00%     0.00

    Expected penalty: 8.00

    """

  check_text(hub_json(queues, agents), stdout)
}

test "the JSON has an entry for each daily queue that opens" with scenarios {
  queues = [
    daily(queue("Air Dutch", [("09:00", 3), ("09:30", 1.5)], penalty: 6)),
    daily(queue("Bank Dutch", [], penalty: 6)),
    daily(queue("Bank German", [("09:00", 0)], penalty: 6)),
    queue("Shop English", [("09:30", 3)], penalty: 2.5),
  ]
  agents = [agent("Anouk", ["nl"]), agent("Marta", ["en", "de"])]

  expected = `
    {"half_hours":[{"at":"09:00","queues":[{"queue":"Air Dutch","agents":["Anouk"],
    "status":"daily","answered_in_time":72.24,"penalty":0.00},{"queue":"Bank German","agents":[],
    "status":"daily","answered_in_time":100.00,"penalty":0.00}],"spare":["Marta"]},{"at":"09:30",
    "queues":[{"queue":"Air Dutch","agents":["Anouk"],"status":"daily","answered_in_time":86.35,
    "penalty":0.00},{"queue":"Shop English","agents":["Marta"],"status":"missed",
    "answered_in_time":72.24,"penalty":0.58}],"spare":[]}],"missed_promises":[{"at":"09:30",
    "queue":"Shop English","status":"missed","promised":80.00,"answered_in_time":72.24,"agents":1,
    "agents_needed":2,"penalty":0.58}],"daily_promises":[{"queue":"Air Dutch","status":"missed",
    "promised":80.00,"answered_in_time":76.94,"penalty":0.82},{"queue":"Bank German",
    "status":"kept","promised":80.00,"answered_in_time":100.00,"penalty":0.00}],
    "unfilled_minimums":[],"unmatched_names":[],"penalty":1.40,"possible_saving":0.00}
    `

  check_json(hub_json(queues, agents), expected)
}

test "a promise can't be judged by the month" with scenarios {
  queues = [daily(queue("Air Dutch", [("09:00", 3)], penalty: 6))]
  agents = [agent("Anouk", ["nl"])]
  input = hub_json(queues, agents).replace(`"day"`, `"month"`)
  check_refusal(input, `"queues[0].promise.judged_by": must be half_hour or day`)
}
