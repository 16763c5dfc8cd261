// What a queue can expect of one half hour, given how many agents it has.
import ./erlang { Calls, Workload }
import ./hub { Forecast, Money, Percent, Promise, Queue }
import ./rules

pub type Status = kept | missed | overloaded

pub data Outlook {
  agents: Size,
  agents_needed: Size?,  // to keep the promise. It's none if the whole hub would be too few.
  unfilled_minimum: Size,
  status: Status,
  answered_in_time: Percent,
  penalty: Money,
}

// A level of exactly 60% may be worked out as 0.5999999999999999, and still keeps a promise of 60%.
const rounding_error = 1e-12

pub data PenaltyTooLarge {}

pub PenaltyTooLarge is Shown {
  fn text(self) -> Text { "the penalties are too large to add up" }
}

pub fn estimate(queue: Queue, forecast: Forecast, agents: Size, hub_size: Size) -> Outlook {
  require agents <= hub_size
  claim if succeeds { rules.is_honest(result, queue, forecast, agents) }
  claim if succeeds and is_enough(queue, forecast, agents) { result.status == :kept }

  workload = queue.workload(forecast)
  levels = workload.service_levels(queue.promise.within_seconds, hub_size)
  penalty = expected_penalty(queue.promise, forecast.calls, levels[agents])
  Outlook {
    agents,
    agents_needed: fewest_agents(queue.promise, levels),
    unfilled_minimum: max(queue.minimum(forecast) - agents, 0),
    status: status(queue.promise, workload, agents, levels[agents]),
    answered_in_time: as_percent(levels[agents]),
    penalty: Money.from_float(penalty, :half_even) else fail PenaltyTooLarge {},
  }
}

fn status(promise: Promise, workload: Workload, agents: Size, level: F64) -> Status {
  if workload.overloads(agents) {
    :overloaded
  } else if as_percent(level) < promise.percent {
    :missed
  } else {
    :kept
  }
}

// With this many agents, the queue's outlook would say that its promise is kept.
pub spec fn is_enough(queue: Queue, forecast: Forecast, agents: Size) -> Bool {
  workload = queue.workload(forecast)
  status(queue.promise, workload, agents, workload.level(queue.promise.within_seconds, agents))
    == :kept
}

// Returns the number of agents from which on the promise is kept, or one more than `levels` covers.
// It searches from the top, so as not to assume that rounding never makes a level dip.
pub fn enough_agents(promise: Promise, workload: Workload, levels: [F64]) -> Size {
  claim every agents in result..levels.size {
    status(promise, workload, agents, levels[agents]) == :kept
  }

  for agents, level in reverse levels {
    if status(promise, workload, agents, level) != :kept { return agents + 1 }
  }

  0
}

// Takes the service level for each number of agents, from none up.
fn fewest_agents(promise: Promise, levels: [F64]) -> Size? {
  levels.find_where(level => as_percent(level) >= promise.percent)
}

pub fn expected_penalty(promise: Promise, calls: Calls, level: F64) -> F64 {
  shortfall = F64(promise.percent) / 100.0 - level
  if shortfall <= rounding_error { return 0.0 }
  F64(calls) * shortfall * F64(promise.penalty_per_call)
}

// Rounds down, so that a near miss doesn't look like a promise that's kept.
fn as_percent(level: F64) -> Percent {
  Percent.from_float((level + rounding_error) * 100.0, :down)
    else panic("a service level is between 0 and 1")
}
