import ./planner
import ./samples { agent, early_agent, half_hourly, pin }

// Both queues are open at 09:00 and 09:30, and Air's at 10:00 too.
fn verdict(anouk: Agent, pins: List<Pin>) -> Text {
  bank = Queue { ..half_hourly("Bank", "nl", [1, 1]), training: ["fraud", "loans"] }
  agents = [agent("Bram", ["nl"]), Agent { ..anouk, pins }]
  _ = planner.plan(Hub { queues: [half_hourly("Air", "nl", [1, 1, 1]), bank], agents }) catch e {
    return "{e}"
  }

  "accepted"
}

fn trained() -> Agent {
  Agent { ..agent("Anouk", ["nl"]), training: ["fraud", "loans"] }
}

test "a pin needs a queue's exact name, even at a time when every queue is closed" {
  name = each("Air-n", "air-nl", "Air-nl ", "Air", "")
  expect verdict(trained(), [pin("Air-nl", 0, 1), pin(name, each(0, 8), 9)])
    == "Anouk is pinned to \"{name}\", but no queue has that name"
}

test "a pin doesn't make an agent qualified, or lend them out" {
  expect verdict(agent("Anouk", ["en"]), [pin("Air-nl", 0, 1)])
    == `Anouk is pinned to "Air-nl", but doesn't have the language nl`
  expect verdict(Agent { ..trained(), training: ["fraud"] }, [pin("Bank-nl", 0, 1)])
    == `Anouk is pinned to "Bank-nl", but doesn't have the course loans`
  dedicated = Agent { ..trained(), dedicated_to: "Bank" }
  expect verdict(dedicated, [pin("Air-nl", 0, 1)])
    == `Anouk is pinned to "Air-nl", but is dedicated to Bank`
  expect verdict(dedicated, [pin("Bank-nl", 0, 1)]) == "accepted"
}

test "a pin may span two shifts, but not a break between them" {
  (first_length, expected) =
    each((2, "accepted"), (1, `Anouk is pinned to "Air-nl", but isn't on shift at 09:30`))

  var anouk = early_agent("Anouk", ["nl"], first_length)
  anouk.shifts.push(hub.Shift { from: samples.after_nine(2), to: samples.after_nine(3) })
  expect verdict(anouk, [pin("Air-nl", 0, 3)]) == expected
}

test "pins to two queues may touch, and only pins to one queue may overlap" {
  expect verdict(trained(), [pin("Air-nl", 1, 2), pin("Bank-nl", 0, 1)]) == "accepted"
  expect verdict(trained(), [pin("Air-nl", 0, 2), pin("Air-nl", each(0, 1), 2)]) == "accepted"
  expect verdict(trained(), [pin("Air-nl", 1, 2), pin("Air-nl", 2, 3), pin("Bank-nl", 0, 2)])
    == `Anouk is pinned to "Bank-nl", but also to "Air-nl" at 09:30`
}

test "a pin breaks no rule while its queue is closed" {
  expect verdict(trained(), [pin("Bank-nl", 0, 3), pin("Air-nl", 2, 3)]) == "accepted"
  expect verdict(early_agent("Anouk", ["nl"], 3), [pin("Air-nl", -18, 30)]) == "accepted"
  expect verdict(agent("Anouk", ["en"], dedicated_to: "Air"), [pin("Bank-nl", 2, 3)]) == "accepted"
}
