// What the command prints for promises that are judged by the half hour.
import server/scenarios
import ./command { check_text }
import ./inputs { agent, hub_json, queue, shift }

test "an overload starts where the work fills the time, at either end of the day" with scenarios {
  air = queue("Air Dutch", [("23:30", 10), ("00:00", 9.999)])
  var anouk = agent("Anouk", ["nl"])
  anouk.shifts = [shift("22:00", "24:00"), shift("00:00", "06:00")]

  stdout = """
    00:00      status  in time  agents
    Air Dutch  missed    0.01%  Anouk

    23:30      status      in time  agents
    Air Dutch  overloaded    0.00%  Anouk

    Promises that are likely to be missed
    at     queue      status      in time  promised  has              needs  penalty
    00:00  Air Dutch  missed        0.01%    80.00%    1  more than the hub     8.00
    23:30  Air Dutch  overloaded    0.00%    80.00%    1  more than the hub     8.00

    Expected penalty: 16.00

    """

  check_text(hub_json([air], [anouk]), stdout)
}

test "a percent of 0.8 promises 0.8%, and not 80%" with scenarios {
  queues = [queue("Air Dutch", [("09:00", 6)], percent: 0.8)]
  agents = [agent("Anouk", ["nl"])]

  stdout = """
    09:00      status  in time  agents
    Air Dutch  kept     42.60%  Anouk

    Every promise is likely to be kept.

    Expected penalty: 0.00

    """

  check_text(hub_json(queues, agents), stdout)
}

test "a rescue that isn't searched for is given as a possible saving" with scenarios {
  queues = [
    queue("Air Dutch", [("09:00", 25)]),
    queue("Bank Dutch", [("09:00", 0)], minimum: 1, training: ["banking"]),
  ]
  agents = [
    agent("Anouk", ["nl"]),
    agent("Bram", ["nl"]),
    agent("Carla", ["nl"], training: ["banking"]),
  ]

  stdout = """
    09:00       status      in time  agents
    Air Dutch   overloaded    0.00%  Anouk, Bram
    Bank Dutch  kept        100.00%  Carla

    Promises that are likely to be missed
    at     queue      status      in time  promised  has              needs  penalty
    09:00  Air Dutch  overloaded    0.00%    80.00%    2  more than the hub    20.00

    Expected penalty: 20.00

    The search was cut short. More effort could save at most 5.60.

    """

  check_text(hub_json(queues, agents), stdout, "--effort 0")
}
