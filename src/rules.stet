// The rules that every plan is proved to keep. They're written from the hub's own fields, and call
// none of the code that they judge, apart from `name_key`.
import ./clock { HalfHour }
import ./hub { Agent, Forecast, Hub, Name, NameKind, Percent, Pin, Queue }
import ./matching { count_at }
import ./names { name_key }
import ./outlook { DailyOutlook, Outlook }
import ./plans { HalfHourPlan, Plan }

pub spec fn is_qualified(agent: Agent, queue: Queue) -> Bool {
  agent.languages.has(queue.language)
    and every course in queue.training { agent.training.has(course) }
}

pub spec fn is_lent(agent: Agent, queue: Queue) -> Bool {
  agent.dedicated_to is some(client) and client != queue.client
}

pub spec fn is_at_work(agent: Agent, at: HalfHour) -> Bool {
  any shift in agent.shifts { shift.from.half_hours <= at.half_hours < shift.to.half_hours }
}

pub spec fn is_allowed(agent: Agent, queue: Queue, at: HalfHour) -> Bool {
  is_qualified(agent, queue)
    and not is_lent(agent, queue)
    and is_at_work(agent, at)
    and queue.forecast.has(at)
}

pub spec fn is_in_force(pin: Pin, queue: Queue, at: HalfHour) -> Bool {
  pin.queue == queue.name
    and pin.from.half_hours <= at.half_hours < pin.to.half_hours
    and queue.forecast.has(at)
}

pub spec fn is_pinned(agent: Agent, queue: Queue, at: HalfHour) -> Bool {
  any pin in agent.pins { is_in_force(pin, queue, at) }
}

pub spec fn is_unpinned(agent: Agent, queues: [Queue], at: HalfHour) -> Bool {
  every queue in queues { not is_pinned(agent, queue, at) }
}

// The agent is pinned to at most one queue, and is allowed to serve it.
pub spec fn can_keep_pins(agent: Agent, queues: [Queue], at: HalfHour) -> Bool {
  every i, queue in queues {
    if is_pinned(agent, queue, at) {
      is_allowed(agent, queue, at)
        and every j, other in queues { i == j or not is_pinned(agent, other, at) }
    }
  }
}

pub spec fn has_good_pins(hub: Hub) -> Bool {
  every agent in hub.agents {
    every pin in agent.pins { hub.queues.any(queue => queue.name == pin.queue) }
      and every at: HalfHour { can_keep_pins(agent, hub.queues, at) }
  }
}

pub spec fn keeps_pins(hub: Hub, at: HalfHour, seats: [Size?]) -> Bool {
  seats.size == hub.agents.size and every index, agent in hub.agents {
    every position, queue in hub.queues {
      if is_pinned(agent, queue, at) { seats[index] == position }
    }
  }
}

// A report knows agents and queues only by their names.
pub spec fn has_distinct_names(hub: Hub) -> Bool {
  every j in 0..hub.agents.size {
    every i in 0..j { hub.agents[i].name != hub.agents[j].name }
  }
    and every j in 0..hub.queues.size {
      every i in 0..j { hub.queues[i].name != hub.queues[j].name }
    }
}

pub spec fn queue_uses(queue: Queue, kind: NameKind, name: Name) -> Bool {
  match kind {
    :language => queue.language == name
    :course => queue.training.has(name)
    :client => queue.client == name
  }
}

pub spec fn agent_uses(agent: Agent, kind: NameKind, name: Name) -> Bool {
  match kind {
    :language => agent.languages.has(name)
    :course => agent.training.has(name)
    :client => agent.dedicated_to == name
  }
}

pub spec fn is_used(hub: Hub, kind: NameKind, name: Name) -> Bool {
  hub.queues.any(queue => queue_uses(queue, kind, name))
    or hub.agents.any(agent => agent_uses(agent, kind, name))
}

// Two names that would count as one for two agents are exactly alike.
pub spec fn has_one_spelling_of_each(hub: Hub, kind: NameKind) -> Bool {
  every name: Name {
    every other: Name {
      if is_used(hub, kind, name) and is_used(hub, kind, other) {
        name == other or name_key(name) != name_key(other)
      }
    }
  }
}

// Each half hour in which a queue is open is listed, in order and only once.
pub spec fn covers_the_day(hub: Hub, times: [HalfHour]) -> Bool {
  every at: HalfHour {
    if hub.queues.any(queue => queue.forecast.has(at)) { times.has(at) }
  } and every i in 1..times.size { times[i - 1].half_hours < times[i].half_hours }
}

// Each agent has exactly one entry, which is no queue or one that they're allowed to serve. Those
// who are pinned have their pin's queue.
pub spec fn has_allowed_seats(hub: Hub, plan: HalfHourPlan) -> Bool {
  is_allowed_seating(hub, plan.at, plan.seats)
}

pub spec fn is_allowed_seating(hub: Hub, at: HalfHour, seats: [Size?]) -> Bool {
  seats.size == hub.agents.size and keeps_pins(hub, at, seats) and every agent, seat in seats {
    if seat is some(queue) {
      queue < hub.queues.size and is_allowed(hub.agents[agent], hub.queues[queue], at)
    }
  }
}

// A closed queue has no minimum.
pub spec fn minimum_at(queue: Queue, at: HalfHour) -> Int {
  forecast = queue.forecast.get(at) else return 0
  forecast.minimum_agents else queue.minimum_agents
}

pub spec fn short_by(hub: Hub, at: HalfHour, seats: [Size?], index: Int) -> Int {
  queue = hub.queues.get(index) else return 0
  max(minimum_at(queue, at) - count_at(seats, index), 0)
}

pub spec fn unfilled_seats(hub: Hub, at: HalfHour, seats: [Size?]) -> Int {
  range_list(0, hub.queues.size).sum(queue => short_by(hub, at, seats, queue))
}

// No allowed seating fills more of the minimums' seats, whatever it would cost in penalties.
pub spec fn fills_minimums(hub: Hub, at: HalfHour, seats: [Size?]) -> Bool {
  every other: List<Size?> {
    if is_allowed_seating(hub, at, other) {
      unfilled_seats(hub, at, seats) <= unfilled_seats(hub, at, other)
    }
  }
}

// Compares the calls' work with the agents' time, both in microseconds.
pub spec fn has_too_much_work(queue: Queue, forecast: Forecast, agents: Int) -> Bool {
  handling = forecast.handling_seconds else queue.handling_seconds
  forecast.calls > 0 and forecast.calls.units * handling.units >= agents * 30 * 60 * 1_000_000
}

pub spec fn is_honest(outlook: Outlook, queue: Queue, forecast: Forecast, agents: Int) -> Bool {
  is_overloaded = has_too_much_work(queue, forecast, agents)
  is_daily = queue.promise.judged_by == :day
  minimum = forecast.minimum_agents else queue.minimum_agents
  outlook.agents == agents
    and (outlook.status == :overloaded) == is_overloaded
    and (outlook.status == :daily) == (is_daily and not is_overloaded)
    and (outlook.status == :kept)
      == (not is_daily and not is_overloaded and outlook.answered_in_time >= queue.promise.percent)
    and (not is_daily or outlook.penalty == 0)
    and outlook.unfilled_minimum == max(minimum - agents, 0)
}

pub spec fn reaches(outlook: Outlook, percent: Percent) -> Bool {
  outlook.status != :overloaded and outlook.answered_in_time >= percent
}

// Every open queue has an outlook, which goes by the agents who are really seated there.
pub spec fn has_honest_outlooks(
  hub: Hub,
  at: HalfHour,
  seats: [Size?],
  outlooks: [Outlook?],
) -> Bool {
  outlooks.size == hub.queues.size and every index, queue in hub.queues {
    is_honest_if_open(outlooks[index], queue, at, seats.count(seat => seat == index))
  }
}

pub spec fn is_honest_if_open(outlook: Outlook?, queue: Queue, at: HalfHour, agents: Int) -> Bool {
  forecast = queue.forecast.get(at) else return outlook is none
  outlook is some(given) and is_honest(given, queue, forecast, agents)
}

// No allowed seating gives this queue another agent without taking one from some other queue.
pub spec fn cannot_be_helped(hub: Hub, at: HalfHour, seats: [Size?], queue: Int) -> Bool {
  every other: List<Size?> {
    if is_allowed_seating(hub, at, other) and count_at(other, queue) > count_at(seats, queue) {
      any loser in 0..hub.queues.size { count_at(other, loser) < count_at(seats, loser) }
    }
  }
}

// The queue is open in this half hour, and is overloaded or below this percent.
pub spec fn is_below(plan: HalfHourPlan, queue: Int, percent: Percent) -> Bool {
  plan.outlooks.get(queue) is some(some(outlook)) and not reaches(outlook, percent)
}

pub spec fn wastes_nobody(hub: Hub, plan: HalfHourPlan) -> Bool {
  every index, queue in hub.queues {
    if is_below(plan, index, queue.promise.percent) {
      cannot_be_helped(hub, plan.at, plan.seats, index)
    }
  }
}

// The queue has reached 99.99% in this half hour, or has everyone that it can get.
pub spec fn has_all_help(hub: Hub, plan: HalfHourPlan, queue: Int) -> Bool {
  not is_below(plan, queue, 99.99) or cannot_be_helped(hub, plan.at, plan.seats, queue)
}

pub spec fn helps_missed_days(hub: Hub, plan: Plan) -> Bool {
  every queue, daily in plan.daily_outlooks {
    if daily?.status == :missed {
      every each in plan.half_hours { has_all_help(hub, each, queue) }
    }
  }
}

pub spec fn has_a_day(queue: Queue) -> Bool {
  queue.promise.judged_by == :day and queue.forecast.size > 0
}

// Each daily queue that opens has one outlook for its day, and no other queue has any.
pub spec fn has_honest_days(hub: Hub, outlooks: [DailyOutlook?]) -> Bool {
  outlooks.size == hub.queues.size and every index, queue in hub.queues {
    (outlooks[index] is not none) == has_a_day(queue)
      and if outlooks[index] is some(daily) {
        (daily.status == :kept) == (daily.answered_in_time >= queue.promise.percent)
      }
  }
}

pub spec fn cents_due_daily(outlooks: [DailyOutlook?]) -> Int {
  outlooks.sum(if_daily => if if_daily is some(daily) { daily.penalty.units } else { 0 })
}

pub spec fn cents_due(outlooks: [Outlook?]) -> Int {
  outlooks.sum(open => if open is some(outlook) { outlook.penalty.units } else { 0 })
}

// Whatever the formula says, calls with nobody to answer them never look like a promise that's
// kept.
pub proof fn nobody_is_an_overload(outlook: Outlook, queue: Queue, forecast: Forecast) {
  require is_honest(outlook, queue, forecast, 0), forecast.calls > 0
  claim outlook.status == :overloaded
}

// While a minimum is short, whoever could fill it is pinned, or needed for a minimum where they
// are.
pub proof fn nobody_is_kept_from_a_minimum(
  hub: Hub,
  at: HalfHour,
  seats: [Size?],
  agent: Size,
  queue: Size,
) {
  require is_allowed_seating(hub, at, seats), fills_minimums(hub, at, seats)
  require agent < hub.agents.size, queue < hub.queues.size
  require short_by(hub, at, seats, queue) > 0, is_allowed(hub.agents[agent], hub.queues[queue], at)
  require is_unpinned(hub.agents[agent], hub.queues, at)
  claim seats[agent] is some(current)
    and count_at(seats, current) <= minimum_at(hub.queues[current], at)

  if seats[agent] is some(current)
      and count_at(seats, current) <= minimum_at(hub.queues[current], at) {
    return
  }

  moved = seats.with_item_at(agent, some(queue))
  sum_differs_at(
    range_list(0, hub.queues.size),
    queue,
    each => short_by(hub, at, seats, each),
    each => short_by(hub, at, moved, each),
  )
}

// A promise is never missed while someone who could answer its calls sits idle.
pub proof fn nobody_idles_beside_a_miss(hub: Hub, plan: HalfHourPlan, agent: Size, queue: Size) {
  require has_allowed_seats(hub, plan), wastes_nobody(hub, plan)
  require agent < hub.agents.size,
    queue < hub.queues.size,
    is_allowed(hub.agents[agent], hub.queues[queue], plan.at)
  require is_below(plan, queue, hub.queues[queue].promise.percent)
  claim plan.seats[agent] is not none

  if plan.seats[agent] is not none { return }
  prove is_allowed_seating(hub, plan.at, plan.seats.with_item_at(agent, some(queue)))
}

// Nor is a day's promise, unless they'd have almost no call left to answer in time.
pub proof fn nobody_idles_beside_a_missed_day(
  hub: Hub,
  plan: Plan,
  half_hour: HalfHourPlan,
  agent: Size,
  queue: Size,
) {
  require helps_missed_days(hub, plan),
    plan.half_hours.has(half_hour),
    has_allowed_seats(hub, half_hour)
  require agent < hub.agents.size,
    queue < hub.queues.size,
    is_allowed(hub.agents[agent], hub.queues[queue], half_hour.at)
  require plan.daily_outlooks.get(queue) is some(some(daily)) and daily.status == :missed
  require is_below(half_hour, queue, 99.99)
  claim half_hour.seats[agent] is not none

  if half_hour.seats[agent] is not none { return }
  prove is_allowed_seating(hub, half_hour.at, half_hour.seats.with_item_at(agent, some(queue)))
}
