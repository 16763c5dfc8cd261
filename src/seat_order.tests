// Checks the orders that decide who sits where when it makes no difference to the penalty. These
// hubs are too large to try every seating, since it takes several swaps to upset an order.
import random
import ./erlang { Thousandths }
import ./hub { Agent, Forecast, Hub, Money, Name, Percent, Queue, Shift }
import ./model { Terms, is_allowed, pick }
import ./planner
import ./plans { HalfHourPlan }
import ./samples { after_nine }

const languages: List<Name> = ["nl", "en", "pt"]
const clients: List<Name> = ["Air", "Bank"]
const span = 8  // in half hours

// There are about enough agents, so that some are spare and some days are kept with little to
// spare.
fn random_queue(edit rng: random.Rng, name: Name, daily_chance: F64) -> Queue {
  var made = samples.half_hourly(pick(edit rng, clients), pick(edit rng, languages), [])
  made.name = name
  made.promise.percent = Percent.units(pick(edit rng, [5_000, 8_000]))
  made.promise.penalty_per_call = Money.units(pick(edit rng, [0, 100, 100, 500]))
  made.minimum_agents = pick(edit rng, [0, 0, 0, 0, 0, 1])
  if rng.chance(daily_chance) { made.promise.judged_by = :day }
  for half_hours in 0..span {
    if rng.chance(0.2) { continue }
    calls = Thousandths.units(1_000 * rng.below(pick(edit rng, [4, 12, 12, 25, 25])))
    made.forecast[after_nine(half_hours)] = Forecast { calls }
  }

  made
}

fn random_agent(edit rng: random.Rng, name: Name) -> Agent {
  from = rng.below(span / 2)
  Agent {
    name,
    languages: model.some_of(edit rng, languages, 0.6),
    dedicated_to: if rng.chance(0.25) { pick(edit rng, clients) } else { none },
    shifts: [Shift { from: after_nine(from), to: after_nine(rng.between(span / 2, span)) }],
  }
}

fn random_hub(seed: u64) -> Hub {
  var rng = random.new(seed), made = Hub { queues: [], agents: [] }
  daily_chance = pick(edit rng, [0.0, 0.7, 1.0, 1.0])
  for index in 0..rng.between(3, 8) {
    made.queues.push(random_queue(edit rng, "queue {index}", daily_chance))
  }

  for index in 0..rng.between(8, 25) { made.agents.push(random_agent(edit rng, "agent {index}")) }
  if rng.chance(0.3) { model.with_pins(made, seed) } else { made }
}

fn comes_before(agent: Agent, other: Agent) -> Bool {
  if (agent.dedicated_to is none) != (other.dedicated_to is none) {
    return other.dedicated_to is none
  }

  Set.of(agent.languages).size < Set.of(other.languages).size
}

// Nobody takes a new queue ahead of someone who's spare and comes first, unless they're pinned.
fn check_vacancies(hub: Hub, earlier_seats: [Size?], made: HalfHourPlan) {
  for index, agent in hub.agents {
    queue = made.seats[index] else continue
    if earlier_seats.get(index) == some(some(queue)) { continue }
    if not model.pinned_queues(hub, agent, made.at).is_empty() { continue }
    for position, other in hub.agents {
      if made.seats[position] is none and is_allowed(other, hub.queues[queue], made.at) {
        expect not comes_before(other, agent)
      }
    }
  }
}

// One queue's terms and number of agents in each half hour.
data Team { terms: List<Terms>, counts: List<Int> }

fn Team.is_daily(self) -> Bool { @terms[0].promise.judged_by == :day }

// Counts the late calls beyond those that the promise allows, in the period that has this half
// hour.
fn Team.excess(self, index: Size) -> F64 {
  var excess = 0.0
  for each, terms in @terms {
    if each != index and not @is_daily() { continue }
    excess += terms.calls * (F64(terms.promise.percent) / 100.0 - terms.level(@counts[each]))
  }

  max(excess, 0.0)
}

fn Team.penalty(self, index: Size) -> F64 {
  @excess(index) * F64(@terms[index].promise.penalty_per_call)
}

// The queue's place in line for an agent who saves nothing, or none if it wants nobody.
fn Team.place(self, index: Size) -> (Bool, Bool, F64)? {
  (terms, agents) = (@terms[index], @counts[index])
  is_behind = @is_daily() and @excess(index) > 0.0 and terms.level(agents) < 0.9999
  if terms.is_kept(agents) and not is_behind { return none }
  (terms.is_kept(agents), agents > 0, -terms.calls * terms.handling / F64(max(agents, 1)))
}

// Returns the queues that could have one of this queue's agents, even by way of swaps.
fn within_reach(hub: Hub, made: HalfHourPlan, from: Size) -> List<Size> {
  var reached: List<Size> = [from], searched = 0
  while reached.get(searched) is some(losing) {
    searched += 1
    for index, agent in hub.agents {
      if made.seats[index] != losing { continue }
      if not model.pinned_queues(hub, agent, made.at).is_empty() { continue }
      for position, queue in hub.queues {
        if is_allowed(agent, queue, made.at) { reached.push_unique(position) }
      }
    }
  }

  reached[1..]
}

// Nobody who fills no minimum and saves no penalty could go to a queue that's ahead of their own.
fn check_leftovers(hub: Hub, teams: [Team], index: Size, made: HalfHourPlan) {
  for queue, team in teams {
    if team.counts[index] <= max(team.terms[index].minimum, team.terms[index].pinned) { continue }
    var without = copy team
    without.counts[index] -= 1
    if without.penalty(index) > team.penalty(index) { continue }
    own = without.place(index)
    expect own is not none
    for other in within_reach(hub, made, queue) {
      place = teams[other].place(index) else continue

      // A day that's kept isn't given up for one that's missed.
      if place.0 and team.excess(index) == 0.0 { continue }
      expect own is some(ahead) and ahead <= place
    }
  }
}

fn check_orders(hub: Hub, efforts: [Size]) {
  for effort in efforts {
    made = planner.plan(hub, effort)
    teams = List.filled_by(hub.queues.size, queue => Team {
      terms: made.half_hours.map(each => model.terms_of(hub, queue, each.at)),
      counts: made.half_hours.map(each => each.seats.count(seat => seat == queue)),
    })

    for index, half_hour in made.half_hours {
      check_leftovers(hub, teams, index, half_hour)
      check_vacancies(hub, made.half_hours.get(index - 1)?.seats else [], half_hour)
    }
  }
}

test "leftovers and vacancies go in order at any effort" (seed: u64) {
  check_orders(random_hub(seed), [0, 1, 5])
}

test "leftovers and vacancies go in order in a thousand fixed hubs, at low efforts" {
  set_time_limit(120s)
  for seed in 0..1_000 { check_orders(random_hub(u64(seed)), [0, 1, 5]) }
}

test "leftovers and vacancies go in order in forty fixed hubs, at the default effort" {
  set_time_limit(120s)
  for seed in 1_000..1_040 {
    check_orders(random_hub(u64(seed)), [planner.default_effort])
  }
}
