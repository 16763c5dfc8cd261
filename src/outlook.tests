import ./hub { Target }

// With 100 calls, this is exactly 10 agents' work.
fn outlook_with(
  agents: Size,
  calls: Calls = 100,
  percent: Target = 80,
  hub_size: Size = 20,
) -> Outlook {
  queue = Queue {
    name: "air-nl",
    client: "Air",
    language: "nl",
    training: [],
    promise: Promise { percent, within_seconds: 20, penalty_per_call: 2 },
    handling_seconds: 180,
    minimum_agents: 12,
    forecast: Map(),
  }

  estimate(queue, Forecast { calls }, agents, hub_size)
}

test "an overloaded queue pays for every call that its promise covers" {
  expect outlook_with(10) == Outlook {
    agents: 10,
    agents_needed: 14,
    unfilled_minimum: 2,
    status: :overloaded,
    answered_in_time: 0,
    penalty: 160,
  }
}

test "a near miss pays only for the calls that it's short by" {
  outlook = outlook_with(13)
  expect outlook.status == :missed and outlook.answered_in_time == 79.55
  expect outlook.penalty == 0.88 and outlook.unfilled_minimum == 0
}

test "a promise is kept only if the unrounded level reaches it" {
  // The level is 79.559%.
  expect outlook_with(13, percent: 79.55).status == :kept
  expect outlook_with(13, percent: 79.55).penalty == 0
  expect outlook_with(13, percent: 79.56).status == :missed
}

test "no number is given for a queue that needs more than the whole hub" {
  expect outlook_with(3, hub_size: 13).agents_needed is none
  expect outlook_with(3, hub_size: 14).agents_needed == 14
}

test "a queue with no calls keeps its promise, but still has its minimum" {
  outlook = outlook_with(0, calls: 0)
  expect outlook.status == :kept and outlook.agents_needed == 0 and outlook.unfilled_minimum == 12
}
