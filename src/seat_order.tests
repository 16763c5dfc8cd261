// Checks the orders that decide who sits where when it makes no difference to the penalty. These
// hubs are too large to try every seating, since it takes several swaps to upset an order.
import random
import ./erlang { Thousandths }
import ./hub { Agent, Forecast, Hub, Money, Name, Queue, Shift }
import ./model { is_allowed, pick }
import ./planner { HalfHourPlan }
import ./samples { after_nine }

const languages: List<Name> = ["nl", "en", "pt", "de"]
const clients: List<Name> = ["Air", "Bank"]
const span = 8  // in half hours

// Most half hours are quiet, so that agents are spare and days are kept. A few are hopeless.
fn random_queue(edit rng: random.Rng, name: Name, daily_chance: F64) -> Queue {
  var made = samples.half_hourly(pick(edit rng, clients), pick(edit rng, languages), [])
  made.name = name
  made.promise.penalty_per_call = Money.units(pick(edit rng, [0, 100, 100, 500]))
  made.minimum_agents = pick(edit rng, [0, 0, 0, 0, 0, 1])
  if rng.chance(daily_chance) { made.promise.judged_by = :day }
  for half_hours in 0..span {
    if rng.chance(0.2) { continue }
    calls = Thousandths.units(1_000 * rng.below(pick(edit rng, [3, 3, 3, 12, 12, 12, 60])))
    made.forecast[after_nine(half_hours)] = Forecast { calls }
  }

  made
}

fn random_agent(edit rng: random.Rng, name: Name) -> Agent {
  from = rng.below(span / 2)
  Agent {
    name,
    languages: model.some_of(edit rng, languages, 0.45),
    dedicated_to: if rng.chance(0.25) { pick(edit rng, clients) } else { none },
    shifts: [Shift { from: after_nine(from), to: after_nine(rng.between(span / 2, span)) }],
  }
}

fn random_hub(seed: u64) -> Hub {
  var rng = random.new(seed), made = Hub { queues: [], agents: [] }
  daily_chance = pick(edit rng, [0.0, 0.6, 1.0])
  for index in 0..rng.between(3, 8) {
    made.queues.push(random_queue(edit rng, "queue {index}", daily_chance))
  }

  for index in 0..rng.between(8, 25) { made.agents.push(random_agent(edit rng, "agent {index}")) }
  if rng.chance(0.3) { model.with_pins(made, seed) } else { made }
}

fn comes_before(agent: Agent, other: Agent) -> Bool {
  if (agent.dedicated_to is none) != (other.dedicated_to is none) {
    return other.dedicated_to is none
  }

  Set.of(agent.languages).size < Set.of(other.languages).size
}

// Nobody takes a new queue ahead of someone who's spare and comes first, unless they're pinned.
fn check_vacancies(hub: Hub, earlier_seats: [Size?], made: HalfHourPlan) {
  for index, agent in hub.agents {
    queue = made.seats[index] else continue
    if earlier_seats.get(index) == some(some(queue)) { continue }
    if not model.pinned_queues(hub, agent, made.at).is_empty() { continue }
    for position, other in hub.agents {
      if made.seats[position] is none and is_allowed(other, hub.queues[queue], made.at) {
        expect not comes_before(other, agent)
      }
    }
  }
}

fn check_orders(hub: Hub) {
  for effort in [0, 1, 5] {
    made = planner.plan(hub, effort)
    for index, half_hour in made.half_hours {
      check_vacancies(hub, made.half_hours.get(index - 1)?.seats else [], half_hour)
    }
  }
}

test "the orders for seats hold at any effort" (seed: u64) { check_orders(random_hub(seed)) }

test "they hold for a thousand fixed hubs" {
  set_time_limit(120s)
  for seed in 0..1_000 { check_orders(random_hub(u64(seed))) }
}
