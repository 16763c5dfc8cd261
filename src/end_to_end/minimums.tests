// What the command prints for queues with contractual minimums.
import server/scenarios { CommandResult, run_command, write_file }
import ../hub { Forecast }
import ./command { check_text, with_tool }
import ./inputs { agent, hub_json, queue, time }

test "a half hour's own minimum and handling time are read from a named file" with scenarios {
  var air = queue("Air Dutch", [("09:30", 1)], minimum: 2)
  air.forecast[time("09:00")] = Forecast { calls: 6, handling_seconds: 30, minimum_agents: 0 }
  agents = [agent("Anouk", ["nl"]), agent("Bram", ["nl"], dedicated_to: "Air")]

  stdout = """
    09:00      status  in time  agents
    Air Dutch  kept     94.51%  Bram
    (spare)                     Anouk

    09:30      status  in time  agents
    Air Dutch  kept     99.61%  Anouk, Bram

    Every promise is likely to be kept.

    Expected penalty: 0.00

    """

  with_tool(() => {
    write_file("monday.json", hub_json([air], agents))
    expect run_command("monday.json") == CommandResult { stdout }
  })
}

test "penalties decide between minimums that conflict, and the short one is reported"
    with scenarios {
  queues = [
    queue("Air Dutch", [("09:00", 6)], penalty: 10, minimum: 2),
    queue("Shop Dutch", [("09:00", 2)], minimum: 1),
  ]
  agents = [agent("Anouk", ["nl"]), agent("Bram", ["nl"])]

  stdout = """
    09:00       status      in time  agents
    Air Dutch   kept         88.14%  Anouk, Bram
    Shop Dutch  overloaded    0.00%  (nobody)

    Promises that are likely to be missed
    at     queue       status      in time  promised  has  needs  penalty
    09:00  Shop Dutch  overloaded    0.00%    80.00%    0      1     1.60

    Minimums that can't be filled
    at     queue       has  short by
    09:00  Shop Dutch    0         1

    Expected penalty: 1.60

    """

  check_text(hub_json(queues, agents), stdout)
}
