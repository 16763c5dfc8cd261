// What the command prints for a hub with pins.
import server/scenarios
import ../hub { Pin }
import ./command { check_json, check_refusal, check_text }
import ./inputs { agent, daily, hub_json, pin, queue, shift }

test "a pinned agent isn't moved to save another queue's penalty" with scenarios {
  queues = [
    queue("Air Dutch", [("09:00", 6), ("09:30", 6)], penalty: 12),
    queue("Shop Dutch", [("09:00", 2), ("09:30", 2)]),
  ]
  agents = [
    agent("Anouk", ["nl"], to: "12:00", pins: [pin("Shop Dutch", "09:00", "09:30")]),
    agent("Bram", ["nl"], to: "12:00"),
  ]

  stdout = """
    09:00       status  in time  agents
    Air Dutch   missed   42.60%  Bram
    Shop Dutch  kept     81.70%  Anouk

    09:30       status      in time  agents
    Air Dutch   kept         88.14%  Anouk, Bram
    Shop Dutch  overloaded    0.00%  (nobody)

    Promises that are likely to be missed
    at     queue       status      in time  promised  has  needs  penalty
    09:00  Air Dutch   missed       42.60%    80.00%    1      2    26.92
    09:30  Shop Dutch  overloaded    0.00%    80.00%    0      1     1.60

    Expected penalty: 28.52

    """

  check_text(hub_json(queues, agents), stdout)
}

test "no swap moves a pinned agent" with scenarios {
  queues = [
    queue("Air Dutch", [("09:00", 2), ("09:30", 2)], penalty: 12),
    queue("Shop English", [("09:00", 2), ("09:30", 2)], penalty: 8),
  ]
  agents = [
    agent("Anouk", ["nl", "en"], to: "12:00", pins: [pin("Shop English", "09:30", "10:00")]),
    agent("Duarte", ["en"], to: "12:00"),
  ]

  stdout = """
    09:00         status  in time  agents
    Air Dutch     kept     81.70%  Anouk
    Shop English  kept     81.70%  Duarte

    09:30         status      in time  agents
    Air Dutch     overloaded    0.00%  (nobody)
    Shop English  kept         81.70%  Anouk
    (spare)                            Duarte

    Promises that are likely to be missed
    at     queue      status      in time  promised  has  needs  penalty
    09:30  Air Dutch  overloaded    0.00%    80.00%    0      1    19.20

    Expected penalty: 19.20

    """

  check_text(hub_json(queues, agents), stdout)
}

test "a pin comes before another queue's minimum" with scenarios {
  queues = [
    queue("Air Dutch", [("09:00", 2), ("09:30", 2)], penalty: 12),
    queue("Bank Dutch", [("09:00", 1), ("09:30", 1)], penalty: 5, minimum: 1, training: [
      "banking",
    ]),
  ]
  agents = [
    agent("Anouk", ["nl"], to: "12:00", training: ["banking"], pins: [
      pin("Air Dutch", "09:00", "09:30"),
      pin("Bank Dutch", "09:30", "10:00"),
    ]),
    agent("Bram", ["nl"], to: "12:00"),
  ]

  expected = `
    {"half_hours":[{"at":"09:00","queues":[{"queue":"Air Dutch","agents":["Anouk"],"status":"kept",
    "answered_in_time":81.70,"penalty":0.00},{"queue":"Bank Dutch","agents":[],
    "status":"overloaded","answered_in_time":0.00,"penalty":4.00}],"spare":["Bram"]},{"at":"09:30",
    "queues":[{"queue":"Air Dutch","agents":["Bram"],"status":"kept","answered_in_time":81.70,
    "penalty":0.00},{"queue":"Bank Dutch","agents":["Anouk"],"status":"kept",
    "answered_in_time":90.95,"penalty":0.00}],"spare":[]}],"missed_promises":[{"at":"09:00",
    "queue":"Bank Dutch","status":"overloaded","promised":80.00,"answered_in_time":0.00,"agents":0,
    "agents_needed":1,"penalty":4.00}],"daily_promises":[],"unfilled_minimums":[{"at":"09:00",
    "queue":"Bank Dutch","agents":0,"short_by":1}],"unmatched_names":[],"penalty":4.00,
    "possible_saving":0.00}
    `

  check_json(hub_json(queues, agents), expected)
}

test "a pin holds at a queue with no calls, and does nothing while it's closed" with scenarios {
  queues = [
    queue("Air Dutch", [("09:00", 2), ("09:30", 2)], penalty: 12),
    queue("Shop Dutch", [("09:00", 0), ("10:00", 2)]),
  ]
  agents = [agent("Anouk", ["nl"], to: "12:00", pins: [pin("Shop Dutch", "09:00", "11:00")])]

  stdout = """
    09:00       status      in time  agents
    Air Dutch   overloaded    0.00%  (nobody)
    Shop Dutch  kept        100.00%  Anouk

    09:30      status  in time  agents
    Air Dutch  kept     81.70%  Anouk

    10:00       status  in time  agents
    Shop Dutch  kept     81.70%  Anouk

    Promises that are likely to be missed
    at     queue      status      in time  promised  has  needs  penalty
    09:00  Air Dutch  overloaded    0.00%    80.00%    0      1    19.20

    Expected penalty: 19.20

    """

  check_text(hub_json(queues, agents), stdout)
}

test "pinned agents count toward a day's promise" with scenarios {
  queues = [
    queue("Air Dutch", [("09:00", 6), ("09:30", 6)], penalty: 3),
    daily(queue("Bank Dutch", [("09:00", 8), ("09:30", 1)], penalty: 20)),
  ]
  agents = [
    agent("Anouk", ["nl"], to: "12:00", pins: [pin("Bank Dutch", "09:00", "09:30")]),
    agent("Bram", ["nl"], to: "12:00", pins: [pin("Bank Dutch", "09:00", "09:30")]),
    agent("Carla", ["nl"], to: "09:30", pins: [pin("Bank Dutch", "09:00", "09:30")]),
  ]

  stdout = """
    09:00       status      in time  agents
    Air Dutch   overloaded    0.00%  (nobody)
    Bank Dutch  daily        95.92%  Anouk, Bram, Carla

    09:30       status      in time  agents
    Air Dutch   kept         88.14%  Anouk, Bram
    Bank Dutch  overloaded    0.00%  (nobody)

    Promises that are likely to be missed
    at     queue       status      in time  promised  has  needs  penalty
    09:00  Air Dutch   overloaded    0.00%    80.00%    0      2    14.40
    09:30  Bank Dutch  overloaded    0.00%    80.00%    0      1     0.00

    Promises for the day
    queue       status  in time  promised  penalty
    Bank Dutch  kept     85.26%    80.00%     0.00

    Expected penalty: 14.40

    """

  check_text(hub_json(queues, agents), stdout)
}

test "a daily queue keeps pinned agents whom it has no need of" with scenarios {
  queues = [
    queue("Air Dutch", [("09:00", 2), ("09:30", 2)], penalty: 12),
    daily(queue("Bank Dutch", [("09:00", 0), ("09:30", 1)], penalty: 5)),
  ]
  agents = [
    agent("Anouk", ["nl"], to: "12:00", pins: [pin("Bank Dutch", "09:00", "10:00")]),
    agent("Bram", ["nl"], to: "12:00", dedicated_to: "Bank", pins: [
      pin("Bank Dutch", "09:00", "10:00"),
    ]),
  ]

  stdout = """
    09:00       status      in time  agents
    Air Dutch   overloaded    0.00%  (nobody)
    Bank Dutch  daily       100.00%  Anouk, Bram

    09:30       status      in time  agents
    Air Dutch   overloaded    0.00%  (nobody)
    Bank Dutch  daily        99.61%  Anouk, Bram

    Promises that are likely to be missed
    at     queue      status      in time  promised  has  needs  penalty
    09:00  Air Dutch  overloaded    0.00%    80.00%    0      1    19.20
    09:30  Air Dutch  overloaded    0.00%    80.00%    0      1    19.20

    Promises for the day
    queue       status  in time  promised  penalty
    Bank Dutch  kept     99.61%    80.00%     0.00

    Expected penalty: 38.40

    """

  check_text(hub_json(queues, agents), stdout)
}

// Anouk is off from 12:00 to 13:00, while Shop Dutch is open.
fn hub_with_break(take pins: List<Pin>) -> Text {
  queues = [
    queue("Air Dutch", [("11:30", 2), ("13:00", 2)], penalty: 10),
    queue("Shop Dutch", [("11:30", 1), ("12:00", 1), ("13:00", 1)]),
  ]
  var anouk = agent("Anouk", ["nl"], pins: pins)
  anouk.shifts = [shift("09:00", "12:00"), shift("13:00", "17:00")]
  hub_json(queues, [anouk])
}

test "one pin across a break gets no plan" with scenarios {
  input = hub_with_break([pin("Shop Dutch", "09:00", "17:00")])
  check_refusal(input, `Anouk is pinned to "Shop Dutch", but isn't on shift at 12:00`)
}

test "a pin on each side of a break is kept" with scenarios {
  pins = [pin("Shop Dutch", "09:00", "12:00"), pin("Shop Dutch", "13:00", "17:00")]

  stdout = """
    11:30       status      in time  agents
    Air Dutch   overloaded    0.00%  (nobody)
    Shop Dutch  kept         90.95%  Anouk

    12:00       status      in time  agents
    Shop Dutch  overloaded    0.00%  (nobody)

    13:00       status      in time  agents
    Air Dutch   overloaded    0.00%  (nobody)
    Shop Dutch  kept         90.95%  Anouk

    Promises that are likely to be missed
    at     queue       status      in time  promised  has  needs  penalty
    11:30  Air Dutch   overloaded    0.00%    80.00%    0      1    16.00
    12:00  Shop Dutch  overloaded    0.00%    80.00%    0      1     0.80
    13:00  Air Dutch   overloaded    0.00%    80.00%    0      1    16.00

    Expected penalty: 32.80

    """

  check_text(hub_with_break(pins), stdout)
}

test "a pin that names no queue gets no plan" with scenarios {
  queues = [queue("Air Dutch", [("09:00", 2), ("09:30", 2)], penalty: 12)]
  agents = [agent("Anouk", ["nl"], to: "12:00", pins: [pin("Air Duch", "09:00", "10:00")])]
  input = hub_json(queues, agents)
  check_refusal(input, `Anouk is pinned to "Air Duch", but no queue has that name`)
}

test "a pin has to end after it starts" with scenarios {
  queues = [queue("Air Dutch", [("09:00", 2), ("09:30", 2)], penalty: 12)]
  agents = [agent("Anouk", ["nl"], to: "12:00", pins: [pin("Air Dutch", "09:30", "10:00")])]
  input = hub_json(queues, agents).replace("10:00", "09:30")
  check_refusal(input, `"agents[0].pins[0]": must end after it starts (split a night pin at 24:00)`)
}

test "a pin to a closed queue isn't refused, though the agent lacks its language" with scenarios {
  queues = [queue("Air Dutch", [("09:00", 2)]), queue("Shop German", [("10:00", 2)])]
  agents = [
    agent("Anouk", ["nl"], pins: [pin("Shop German", "09:00", "09:30")]),
    agent("Marta", ["de"], from: "10:00"),
  ]

  stdout = """
    09:00      status  in time  agents
    Air Dutch  kept     81.70%  Anouk

    10:00        status  in time  agents
    Shop German  kept     81.70%  Marta
    (spare)                       Anouk

    Every promise is likely to be kept.

    Expected penalty: 0.00

    """

  check_text(hub_json(queues, agents), stdout)
}
