// Who sits where in the command's plan, when it makes no difference to the penalty.
import server/scenarios
import ../hub
import ./command { check_text }
import ./inputs { agent, daily, hub_json, queue }

test "a vacancy goes to a dedicated agent, even after a swap" with scenarios {
  queues = [
    queue("Air English", [("09:30", 4)]),
    hub.Queue { ..queue("Shop Dutch", [("09:00", 4), ("09:30", 1)]), name: "Shop Sales" },
    hub.Queue { ..queue("Shop Dutch", [("09:30", 1)]), name: "Shop Returns" },
  ]
  agents = [
    agent("Anouk", ["en", "nl"]),
    agent("Bram", ["nl"], from: "09:30"),
    agent("Carla", ["nl"]),
    agent("Daan", ["nl"], from: "09:30", dedicated_to: "Shop"),
  ]

  stdout = """
    09:00       status  in time  agents
    Shop Sales  kept     94.41%  Anouk, Carla

    09:30         status  in time  agents
    Air English   missed   62.57%  Anouk
    Shop Sales    kept     90.95%  Carla
    Shop Returns  kept     90.95%  Daan
    (spare)                        Bram

    Promises that are likely to be missed
    at     queue        status  in time  promised  has  needs  penalty
    09:30  Air English  missed   62.57%    80.00%    1      2     0.70

    Expected penalty: 0.70

    """

  check_text(hub_json(queues, agents), stdout)
}

test "an agent keeps their queue though a dedicated agent is spare" with scenarios {
  queues = [queue("Shop Dutch", [("09:00", 1), ("09:30", 1)])]
  agents = [agent("Bram", ["nl"]), agent("Daan", ["nl"], from: "09:30", dedicated_to: "Shop")]

  stdout = """
    09:00       status  in time  agents
    Shop Dutch  kept     90.95%  Bram

    09:30       status  in time  agents
    Shop Dutch  kept     90.95%  Bram
    (spare)                      Daan

    Every promise is likely to be kept.

    Expected penalty: 0.00

    """

  check_text(hub_json(queues, agents), stdout)
}

test "a speaker who saves nothing at a daily queue goes to a queue with nobody" with scenarios {
  queues = [
    daily(queue("Air English", [("09:00", 8), ("09:30", 1)])),
    daily(queue("Bank English", [("09:30", 12)])),
    daily(queue("Shop Dutch", [("09:00", 10), ("10:00", 1)])),
  ]
  agents = [
    agent("Anouk", ["en", "nl"]),
    agent("Bram", ["en", "nl"], from: "09:30"),
    agent("Carla", ["en"]),
    agent("Duarte", ["en"], to: "09:30"),
    agent("Eva", ["en"], from: "09:30"),
  ]

  stdout = """
    09:00        status      in time  agents
    Air English  daily        79.99%  Carla, Duarte
    Shop Dutch   overloaded    0.00%  Anouk

    09:30         status  in time  agents
    Air English   daily    90.95%  Carla
    Bank English  daily    88.44%  Anouk, Bram, Eva

    10:00       status  in time  agents
    Shop Dutch  daily    99.61%  Anouk, Bram
    (spare)                      Carla, Eva

    Promises that are likely to be missed
    at     queue       status      in time  promised  has  needs  penalty
    09:00  Shop Dutch  overloaded    0.00%    80.00%    1      3     0.00

    Promises for the day
    queue         status  in time  promised  penalty
    Air English   kept     81.21%    80.00%     0.00
    Bank English  kept     88.44%    80.00%     0.00
    Shop Dutch    missed    9.05%    80.00%     7.80

    Expected penalty: 7.80

    """

  check_text(hub_json(queues, agents), stdout)
}
