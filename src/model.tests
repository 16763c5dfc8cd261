// Compares the planner with a slow model, which tries every way to seat a small hub. The model
// calls nothing of the library's.
import random
import ./clock { Time }
import ./hub { Agent, Forecast, Hub, Money, Name, Percent, Pin, Promise, Queue, Shift }
import ./erlang { HandlingSeconds, Thousandths }
import ./outlook { Outlook }
import ./planner
import ./plans { HalfHourPlan, Plan }
import ./pins

const clients: List<Name> = ["Air", "Bank"]
const courses: List<Name> = ["fares", "fraud"]
const handling_times: List<HandlingSeconds> = [180, 180, 180, 45, 90, 300, 72.5]

// What hubs of one kind are drawn from.
pub data Shape { most_queues: Size, most_agents: Size, languages: List<Name>, fluency: F64 }

// Most agents may serve most queues, so there are many ways to rescue an overloaded one.
pub const close_knit = Shape {
  most_queues: 4,
  most_agents: 7,
  languages: ["nl", "en"],
  fluency: 0.8,
}

// Each agent may serve few queues, so chains of swaps are longer.
pub const scattered = Shape {
  most_queues: 8,
  most_agents: 11,
  languages: ["nl", "en", "pt", "de", "sv"],
  fluency: 0.45,
}

// A hub is open for this many half hours at most.
const span = 3

pub fn pick<T: Copy>(edit rng: random.Rng, items: [T]) -> T { items[rng.below(items.size)] }

pub fn some_of(edit rng: random.Rng, names: [Name], chance: F64) -> List<Name> {
  var chosen = List<Name>()
  for name in names {
    if rng.chance(chance) { chosen.push(name) }
  }

  chosen
}

// At 180 seconds, ten calls are one agent's work. So many queues are overloaded, and some are
// exactly on the edge.
fn random_forecast(edit rng: random.Rng) -> Forecast {
  Forecast {
    calls: Thousandths.units(rng.below(15) * 2_500),
    handling_seconds: if rng.chance(0.3) { pick(edit rng, handling_times) } else { none },
    minimum_agents: if rng.chance(0.2) { rng.below(4) } else { none },
  }
}

fn random_queue(edit rng: random.Rng, name: Name, shape: Shape, opening: Int) -> Queue {
  var forecast = Map<clock.HalfHour, Forecast>()
  for half_hours in reverse opening..opening + span {
    if rng.chance(0.9) { forecast[Time { half_hours }] = random_forecast(edit rng) }
  }

  Queue {
    name,
    client: pick(edit rng, clients),
    language: pick(edit rng, shape.languages),
    training: some_of(edit rng, courses, 0.2),
    promise: Promise {
      percent: Percent.units(pick(edit rng, [2_000, 8_000, 9_500])),
      within_seconds: Thousandths.units(pick(edit rng, [0, 20_000, 600_000])),
      penalty_per_call: Money.units(rng.below(8) * 150),
    },
    handling_seconds: pick(edit rng, handling_times),
    minimum_agents: pick(edit rng, [0, 0, 0, 0, 1, 2, 3]),
    forecast,
  }
}

// Shifts may overlap, leave a break, come in any order, or be missing.
fn random_shifts(edit rng: random.Rng, opening: Int) -> List<Shift> {
  if rng.chance(0.5) { return [shift(opening, opening + span)] }
  var shifts = List<Shift>()
  for _ in 0..rng.below(4) {
    from = rng.below(span)
    shifts.push(shift(opening + from, opening + rng.between(from + 1, span)))
  }

  shifts
}

fn shift(from: Int, to: Int) -> Shift {
  Shift { from: Time { half_hours: from }, to: Time { half_hours: to } }
}

pub fn random_hub(seed: u64, shape: Shape) -> Hub {
  var rng = random.new(seed), queues = List<Queue>(), agents = List<Agent>()
  opening = pick(edit rng, [0, 18, 48 - span])
  for index in 0..rng.between(2, shape.most_queues) {
    queues.push(random_queue(edit rng, "queue {index}", shape, opening))
  }

  for index in 0..rng.between(2, shape.most_agents) {
    agents.push(Agent {
      name: "agent {index}",
      languages: some_of(edit rng, shape.languages, shape.fluency),
      training: some_of(edit rng, courses, 0.7),
      dedicated_to: if rng.chance(0.2) { pick(edit rng, clients) } else { none },
      shifts: random_shifts(edit rng, opening),
    })
  }

  Hub { queues, agents }
}

// Pins may overlap, come in any order, and be for any queue while it's closed. Those that would
// break a rule are left out.
pub fn with_pins(take hub: Hub, seed: u64) -> Hub {
  var rng = random.new(seed +% 1)
  for _ in 0..rng.between(1, 3 * hub.agents.size) {
    index = rng.below(hub.agents.size)
    pin = random_pin(edit rng, hub.queues)
    hub.agents[index].pins.push(pin)
    if not can_keep_pins(hub, hub.agents[index]) { _ = hub.agents[index].pins.pop() }
  }

  hub
}

pub fn with_and_without_pins(hub: Hub, seed: u64) -> Hub {
  if each(false, true) { with_pins(hub, seed) } else { hub }
}

fn random_pin(edit rng: random.Rng, queues: [Queue]) -> Pin {
  opening = queues.flat_map(queue => queue.forecast.keys()).min()?.half_hours else 0
  from = min(opening + rng.below(span), 47)
  times = shift(from, min(from + rng.between(1, span), 48))
  Pin { queue: pick(edit rng, queues).name, from: times.from, to: times.to }
}

// Returns the open queues that the agent is pinned to.
pub fn pinned_queues(hub: Hub, agent: Agent, at: Time) -> List<Size> {
  names = agent.pins.filter(pin => pin.from <= at and at < pin.to).map(pin => pin.queue)
  List<Size>
    .filled_by(hub.queues.size, queue => queue)
    .filter(queue => names.has(hub.queues[queue].name) and hub.queues[queue].forecast.has(at))
}

fn can_keep_pins(hub: Hub, agent: Agent) -> Bool {
  hub.queues.flat_map(queue => queue.forecast.keys()).all(at => {
    pinned = pinned_queues(hub, agent, at)
    pinned.size <= 1 and pinned.all(queue => is_allowed(agent, hub.queues[queue], at))
  })
}

pub fn is_allowed(agent: Agent, queue: Queue, at: Time) -> Bool {
  if agent.dedicated_to is some(client) and client != queue.client { return false }
  if queue.training.any(course => not agent.training.has(course)) { return false }
  if agent.shifts.all(each => at < each.from or at >= each.to) { return false }
  queue.forecast.has(at) and agent.languages.has(queue.language)
}

// Returns the queues' head counts under every allowed seating that keeps the pins.
fn possible_counts(hub: Hub, at: Time) -> Set<List<Int>> {
  var possible = Set.of([List.filled(hub.queues.size, 0)])
  for agent in hub.agents {
    without_agent = possible.keys()
    if pinned_queues(hub, agent, at) is [pinned] {
      possible = Set.of(without_agent.map(counts => with_one_more(counts, pinned)))
      continue
    }

    for index, queue in hub.queues {
      if not is_allowed(agent, queue, at) { continue }
      for counts in without_agent { possible.add(with_one_more(counts, index)) }
    }
  }

  possible
}

pub fn with_one_more(counts: [Int], queue: Int) -> List<Int> {
  var more = copy counts
  more[queue] += 1
  more
}

// One queue in one half hour. A closed one has no calls and no minimum.
pub data Terms { calls: F64, handling: F64, minimum: Int, pinned: Int, promise: Promise }

pub fn terms_of(hub: Hub, index: Size, at: Time) -> Terms {
  queue = hub.queues[index]
  forecast = queue.forecast.get(at) else Forecast { calls: 0, minimum_agents: 0 }
  Terms {
    calls: F64(forecast.calls),
    handling: F64(forecast.handling_seconds else queue.handling_seconds),
    minimum: forecast.minimum_agents else queue.minimum_agents,
    pinned: hub.agents.count(agent => pinned_queues(hub, agent, at).has(index)),
    promise: queue.promise,
  }
}

fn Terms.load(self) -> F64 { @calls * @handling / 1800.0 }

pub fn Terms.is_overloaded(self, agents: Int) -> Bool { @calls > 0.0 and @load() >= F64(agents) }

pub fn Terms.level(self, agents: Int) -> F64 {
  if @calls == 0.0 { return 1.0 }
  if @is_overloaded(agents) { return 0.0 }
  var below = 0.0, term = 1.0
  for k in 1..=agents {
    below += term
    term *= @load() / F64(k)
  }

  headroom = F64(agents) - @load()
  top = term * F64(agents) / headroom
  1.0 - top / (below + top) * (-headroom * F64(@promise.within_seconds) / @handling).exp()
}

pub fn Terms.is_kept(self, agents: Int) -> Bool { @level(agents) * 100.0 >= F64(@promise.percent) }

pub fn Terms.penalty(self, agents: Int) -> F64 {
  late = @calls * (1.0 - @level(agents))
  allowed = @calls * (100.0 - F64(@promise.percent)) / 100.0
  max(late - allowed, 0.0) * F64(@promise.penalty_per_call)
}

// Returns the seats that the minimums lack, and the penalty.
pub fn cost(terms: [Terms], counts: [Int]) -> (Int, F64) {
  var lacking = 0, total = 0.0
  for index, each in terms {
    lacking += max(each.minimum - counts[index], 0)
    total += each.penalty(counts[index])
  }

  (lacking, total)
}

// All that the model knows of one half hour.
pub data Model { terms: List<Terms>, possible: Set<List<Int>>, lowest_cost: (Int, F64) }

pub fn Model.new(hub: Hub, at: Time) -> Model {
  terms = List.filled_by(hub.queues.size, queue => terms_of(hub, queue, at))
  possible = possible_counts(hub, at)
  lowest_cost = possible.map(counts => cost(terms, counts)).min_by(each => each)
    else panic("nobody has to be seated")
  Model { terms, possible, lowest_cost }
}

pub fn check_outlook(given: Outlook, terms: Terms, agents: Int, hub_size: Int) {
  is_daily = terms.promise.judged_by == :day
  penalty = if is_daily { 0.0 } else { terms.penalty(agents) }
  expect given.agents == agents
  expect given.agents_needed
    == List.filled_by(hub_size + 1, count => terms.is_kept(count)).find(true)
  expect given.unfilled_minimum == max(terms.minimum - agents, 0)
  expect (F64(given.penalty) - penalty).abs() <= 0.005 + 1e-9
  expect -1e-9 <= terms.level(agents) * 100.0 - F64(given.answered_in_time) < 0.01
  expect (given.status == :overloaded) == terms.is_overloaded(agents)
  expect (given.status == :kept) == (not is_daily and terms.is_kept(agents))
  expect (given.status == :daily) == (is_daily and not terms.is_overloaded(agents))
}

pub fn head_counts(hub: Hub, made: HalfHourPlan) -> List<Int> {
  List.filled_by(hub.queues.size, queue => made.seats.count(seat => seat == queue))
}

pub fn has_allowed_seats(hub: Hub, at: Time, seats: [Size?]) -> Bool {
  for index, agent in hub.agents {
    if seats[index] is some(queue) and not is_allowed(agent, hub.queues[queue], at) { return false }
    if pinned_queues(hub, agent, at).any(pinned => seats[index] != pinned) { return false }
  }

  true
}

// Returns the lowest penalty that moving only those who save nothing, and fill no minimum, can
// give.
fn Model.lowest_without_waste(self, counts: [Int]) -> F64 {
  needed = List.filled_by(counts.size, queue => {
    (terms, count) = (@terms[queue], counts[queue])
    if terms.penalty(count) < terms.penalty(0) { count } else { min(count, terms.minimum) }
  })

  @possible.filter(other => has_at_least(other, needed)).map(other => cost(@terms, other).1).min()
    else panic("these counts are possible")
}

fn has_at_least(counts: [Int], needed: [Int]) -> Bool {
  for queue, count in counts {
    if count < needed[queue] { return false }
  }

  true
}

fn check_half_hour(hub: Hub, model: Model, made: HalfHourPlan) {
  expect has_allowed_seats(hub, made.at, made.seats)
  counts = head_counts(hub, made)
  (lacking, total) = cost(model.terms, counts)
  expect lacking == model.lowest_cost.0
  expect total <= model.lowest_cost.1 + F64(made.possible_saving) + 0.005

  // At any effort, those who save nothing couldn't save anything elsewhere, alone or together.
  expect total <= model.lowest_without_waste(counts) + 1e-9

  // No search could save more than is due.
  expect F64(made.possible_saving) <= total + 0.005

  for index, terms in model.terms {
    agents = counts[index]
    expect (made.outlooks[index] is not none) == hub.queues[index].forecast.has(made.at)
    if made.outlooks[index] is some(given) { check_outlook(given, terms, agents, hub.agents.size) }

    // Nobody who's spare could have helped, even by way of swaps.
    if not terms.is_kept(agents) { expect not model.possible.has(with_one_more(counts, index)) }

    // Whoever isn't needed for a pin, a minimum or a promise is spare.
    if agents > max(terms.minimum, terms.pinned) { expect not terms.is_kept(agents - 1) }
  }
}

// Whoever lost their queue could only have kept it at the cost of someone who did keep theirs.
pub fn check_moves(hub: Hub, earlier: HalfHourPlan, later: HalfHourPlan) {
  for moved, seat in earlier.seats {
    queue = seat else continue
    if later.seats[moved] == queue { continue }
    if not pinned_queues(hub, hub.agents[moved], later.at).is_empty() { continue }
    if not is_allowed(hub.agents[moved], hub.queues[queue], later.at) { continue }
    var vacancies = head_counts(hub, later), others = List<Agent>()
    for index, agent in hub.agents {
      if earlier.seats[index] is some(kept) and (index == moved or later.seats[index] == kept) {
        vacancies[kept] -= 1
      } else {
        others.push(agent)
      }
    }

    expect vacancies[queue] < 0
      or not possible_counts(Hub { ..hub, agents: others }, later.at).has(vacancies)
  }
}

fn check_day(hub: Hub, times: [Time], models: [Model], made: Plan) {
  expect made.half_hours.map(half_hour => half_hour.at) == times
  var penalty: Money = 0, possible_saving: Money = 0
  for index, half_hour in made.half_hours {
    check_half_hour(hub, models[index], half_hour)
    for open in half_hour.outlooks { penalty += open?.penalty else 0 }
    possible_saving += half_hour.possible_saving

    // Nobody moves if the seats that they had would do.
    earlier = made.half_hours.get(index - 1) else continue
    if head_counts(hub, earlier) == head_counts(hub, half_hour)
        and has_allowed_seats(hub, half_hour.at, earlier.seats) {
      expect half_hour.seats == earlier.seats
    }

    check_moves(hub, earlier, half_hour)
  }

  expect made.penalty == penalty and made.possible_saving == possible_saving
}

fn check_hub(hub: Hub) {
  times = List
    .filled_by(48, half_hours => Time { half_hours })
    .filter(at => hub.queues.any(queue => queue.forecast.has(at)))
  models = times.map(at => Model.new(hub, at))
  searched = planner.plan(hub)
  expect searched.possible_saving == 0
  check_day(hub, times, models, searched)

  // A search that's cut short keeps the rules too, and owns up to what it may have missed.
  for effort in 0..2 { check_day(hub, times, models, planner.plan(hub, effort)) }
}

test "the plan keeps every rule, and no other seating is better" (seed: u64) {
  check_hub(with_and_without_pins(random_hub(seed, each(close_knit, scattered)), seed))
}

test "a thousand fixed hubs of each shape keep every rule, at the lowest penalty" {
  set_time_limit(120s)
  shape = each(close_knit, scattered)
  for seed in 0..1_000 { check_hub(random_hub(u64(seed), shape)) }
}

test "a thousand fixed hubs of each shape, with pins, keep every rule at the lowest penalty" {
  set_time_limit(120s)
  shape = each(close_knit, scattered)
  for seed in 0..1_000 {
    check_hub(with_pins(random_hub(u64(seed), shape), u64(seed)))
  }
}

test "a pin is refused exactly if keeping it would break a rule" (seed: u64) {
  var hub = with_pins(random_hub(seed, close_knit), seed), rng = random.new(~seed)
  pin = random_pin(edit rng, hub.queues)
  hub.agents[1].pins.push(pin)
  if can_keep_pins(hub, hub.agents[1]) {
    check_hub(hub)
  } else {
    expect planner.plan(hub) fails pins.BadPin { agent: "agent 1", .. }
  }
}
