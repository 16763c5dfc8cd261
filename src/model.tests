// Compares the planner with a slow model, which tries every way to seat a small hub. The model
// calls nothing of the library's.
import random
import ./day { Time }
import ./hub { Agent, Forecast, Hub, Money, Name, Percent, Promise, Queue, Shift }
import ./erlang { Thousandths }
import ./planner { HalfHourPlan }

const clients: List<Name> = ["Air", "Bank"]
const languages: List<Name> = ["nl", "en"]
const courses: List<Name> = ["fares", "fraud"]

fn pick<T: Copy>(edit rng: random.Rng, items: [T]) -> T { items[rng.below(items.size)] }

fn some_of(edit rng: random.Rng, names: [Name], chance: F64) -> List<Name> {
  var chosen = List<Name>()
  for name in names {
    if rng.chance(chance) { chosen.push(name) }
  }

  chosen
}

// Ten calls are one agent's work, so many queues are overloaded, and some exactly on the edge.
fn random_queue(edit rng: random.Rng, name: Name) -> Queue {
  var forecast = Map<day.HalfHour, Forecast>()
  for half_hours in 0..2 {
    calls = Thousandths.units(rng.below(15) * 2_500)
    if rng.chance(0.9) { forecast[Time { half_hours }] = Forecast { calls } }
  }

  Queue {
    name,
    client: pick(edit rng, clients),
    language: pick(edit rng, languages),
    training: some_of(edit rng, courses, 0.2),
    promise: Promise {
      percent: Percent.units(pick(edit rng, [2_000, 8_000, 9_500])),
      within_seconds: Thousandths.units(pick(edit rng, [0, 20_000, 600_000])),
      penalty_per_call: Money.units(rng.below(8) * 150),
    },
    handling_seconds: 180,
    minimum_agents: pick(edit rng, [0, 0, 0, 0, 1, 2, 3]),
    forecast,
  }
}

fn random_hub(seed: u64) -> Hub {
  var rng = random.new(seed), queues = List<Queue>(), agents = List<Agent>()
  for index in 0..rng.between(2, 4) { queues.push(random_queue(edit rng, "queue {index}")) }
  for index in 0..rng.between(2, 7) {
    (from, to) = pick(edit rng, [(0, 2), (0, 2), (0, 2), (0, 1), (1, 2)])
    agents.push(Agent {
      name: "agent {index}",
      languages: some_of(edit rng, languages, 0.8),
      training: some_of(edit rng, courses, 0.7),
      dedicated_to: if rng.chance(0.2) { pick(edit rng, clients) } else { none },
      shifts: [Shift { from: Time { half_hours: from }, to: Time { half_hours: to } }],
    })
  }

  Hub { queues, agents }
}

fn is_allowed(agent: Agent, queue: Queue, at: Time) -> Bool {
  if agent.dedicated_to is some(client) and client != queue.client { return false }
  if queue.training.any(course => not agent.training.has(course)) { return false }
  if at < agent.shifts[0].from or at >= agent.shifts[0].to { return false }
  queue.forecast.has(at) and agent.languages.has(queue.language)
}

// Returns the queues' head counts under every allowed seating.
fn possible_counts(hub: Hub, at: Time) -> Set<List<Int>> {
  var possible = Set.of([List.filled(hub.queues.size, 0)])
  for agent in hub.agents {
    for counts in possible.keys() {
      for index, queue in hub.queues {
        var more = copy counts
        more[index] += 1
        if is_allowed(agent, queue, at) { possible.add(more) }
      }
    }
  }

  possible
}

fn level(queue: Queue, calls: F64, agents: Int) -> F64 {
  load = calls / 10.0
  if calls == 0.0 { return 1.0 }
  if load >= F64(agents) { return 0.0 }
  var below = 0.0, term = 1.0
  for k in 1..=agents {
    below += term
    term *= load / F64(k)
  }

  top = term * F64(agents) / (F64(agents) - load)
  1.0
    - top / (below + top) * ((load - F64(agents)) * F64(queue.promise.within_seconds) / 180.0).exp()
}

fn penalty(queue: Queue, calls: F64, agents: Int) -> F64 {
  late = calls * (1.0 - level(queue, calls, agents))
  allowed = calls * (100.0 - F64(queue.promise.percent)) / 100.0
  max(late - allowed, 0.0) * F64(queue.promise.penalty_per_call)
}

// Returns the seats that the minimums lack, and the penalty.
fn cost(hub: Hub, at: Time, counts: [Int]) -> (Int, F64) {
  var lacking = 0, total = 0.0
  for index, queue in hub.queues {
    forecast = queue.forecast.get(at) else continue
    lacking += max(queue.minimum_agents - counts[index], 0)
    total += penalty(queue, F64(forecast.calls), counts[index])
  }

  (lacking, total)
}

fn check_half_hour(hub: Hub, made: HalfHourPlan) {
  var counts = List.filled(hub.queues.size, 0)
  for index, agent in hub.agents {
    queue = made.seats[index] else continue
    expect is_allowed(agent, hub.queues[queue], made.at)
    counts[queue] += 1
  }

  possible = possible_counts(hub, made.at)
  (lacking, total) = cost(hub, made.at, counts)
  for other in possible {
    (other_lacking, other_total) = cost(hub, made.at, other)
    expect lacking <= other_lacking
    if lacking == other_lacking {
      expect total <= other_total + F64(made.possible_saving) + 0.005
    }
  }

  for index, queue in hub.queues {
    expect (made.outlooks[index] is not none) == queue.forecast.has(made.at)
    expected = made.outlooks[index] else continue
    calls = F64(queue.forecast.get(made.at)?.calls else panic("it's open"))
    agents = counts[index]
    expect expected.agents == agents
    expect expected.unfilled_minimum == max(queue.minimum_agents - agents, 0)
    expect (F64(expected.penalty) - penalty(queue, calls, agents)).abs() <= 0.005 + 1e-9
    expect (expected.status == :overloaded) == (calls > 0.0 and calls >= F64(agents * 10))
    margin = level(queue, calls, agents) * 100.0 - F64(queue.promise.percent)
    expect (expected.status == :kept) == (margin >= 0.0)

    // Nobody who's spare could have helped, even by way of swaps.
    var more = copy counts
    more[index] += 1
    if expected.status != :kept { expect not possible.has(more) }
  }
}

fn check_hub(hub: Hub) {
  searched = planner.plan(hub)
  expect searched.possible_saving == 0
  for half_hour in searched.half_hours { check_half_hour(hub, half_hour) }

  // A search that's cut short keeps the rules too, and owns up to what it may have missed.
  for effort in 0..2 {
    for half_hour in planner.plan(hub, effort).half_hours { check_half_hour(hub, half_hour) }
  }
}

test "the plan keeps every rule, and no other seating is better" (seed: u64) {
  check_hub(random_hub(seed))
}

test "the same holds for a thousand fixed hubs" {
  for seed in 0..1_000 { check_hub(random_hub(u64(seed))) }
}
