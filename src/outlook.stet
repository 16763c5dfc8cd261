// What a queue can expect of one half hour or of its day, given how many agents it has.
import ./clock { HalfHour }
import ./erlang { Calls, Workload }
import ./hub { Forecast, Money, Percent, Promise, Queue }
import ./rules

// A promise that's judged by the day is neither kept nor missed in a half hour.
pub type Status = kept | missed | overloaded | daily
pub type DailyStatus = kept | missed

pub data Outlook {
  agents: Size,          // all who are seated there, pinned or not
  agents_needed: Size?,  // to keep the promise. It's none if the whole hub would be too few.
  unfilled_minimum: Size,
  status: Status,
  answered_in_time: Percent,
  penalty: Money,
}

pub data DailyOutlook { status: DailyStatus, answered_in_time: Percent, penalty: Money }

// Beyond its minimum, a daily queue gets nobody more in a half hour that has reached this.
pub const ceiling: Percent = 99.99

// A level of exactly 60% may be worked out as 0.5999999999999999, and still keeps a promise of 60%.
const rounding_error = 1e-12

pub data PenaltyTooLarge {}

pub PenaltyTooLarge is Shown {
  fn text(self) -> Text { "the penalties are too large to add up" }
}

pub fn estimate(queue: Queue, forecast: Forecast, agents: Size, hub_size: Size) -> Outlook {
  require agents <= hub_size
  claim if succeeds { rules.is_honest(result, queue, forecast, agents) }
  claim if succeeds {
    every percent: Percent {
      if is_enough(queue, forecast, agents, percent) { rules.reaches(result, percent) }
    }
  }

  workload = queue.workload(forecast)
  levels = workload.service_levels(queue.promise.within_seconds, hub_size)
  penalty: Money = match queue.promise.judged_by {
    :half_hour => as_money(expected_penalty(queue.promise, F64(forecast.calls), levels[agents]))
    :day => 0
  }

  Outlook {
    agents,
    agents_needed: fewest_agents(queue.promise, levels),
    unfilled_minimum: max(queue.minimum(forecast) - agents, 0),
    status: status(queue.promise, workload, agents, levels[agents]),
    answered_in_time: as_percent(levels[agents]),
    penalty,
  }
}

fn status(promise: Promise, workload: Workload, agents: Size, level: F64) -> Status {
  if workload.overloads(agents) {
    :overloaded
  } else if promise.judged_by == :day {
    :daily
  } else if as_percent(level) < promise.percent {
    :missed
  } else {
    :kept
  }
}

fn reaches(percent: Percent, workload: Workload, agents: Size, level: F64) -> Bool {
  not workload.overloads(agents) and as_percent(level) >= percent
}

// With this many agents, the queue's outlook would say that it reaches the percent.
pub spec fn is_enough(queue: Queue, forecast: Forecast, agents: Size, percent: Percent) -> Bool {
  workload = queue.workload(forecast)
  level = workload.level(queue.promise.within_seconds, agents)
  reaches(percent, workload, agents, level)
}

pub spec fn is_enough_if_open(queue: Queue, at: HalfHour, agents: Size, percent: Percent) -> Bool {
  forecast = queue.forecast.get(at) else return true
  is_enough(queue, forecast, agents, percent)
}

// Returns the number of agents from which on the percent is reached, or one more than `levels`
// covers. It searches from the top, so as not to assume that rounding never makes a level dip.
pub fn enough_agents(percent: Percent, workload: Workload, levels: [F64]) -> Size {
  claim every agents in result..levels.size { reaches(percent, workload, agents, levels[agents]) }

  for agents, level in reverse levels {
    if not reaches(percent, workload, agents, level) { return agents + 1 }
  }

  0
}

// Takes the service level for each number of agents, from none up.
fn fewest_agents(promise: Promise, levels: [F64]) -> Size? {
  levels.find_where(level => as_percent(level) >= promise.percent)
}

pub fn expected_penalty(promise: Promise, calls: F64, level: F64) -> F64 {
  shortfall = F64(promise.percent) / 100.0 - level
  if shortfall <= rounding_error { return 0.0 }
  calls * shortfall * F64(promise.penalty_per_call)
}

// One queue's calls over the day, and those that are answered in time, both in thousandths.
pub type Tally { calls: i128, answered: F64 }

pub fn Tally.new() -> Tally { Tally { calls: 0, answered: 0.0 } }

pub fn Tally.add(edit self, calls: Calls, level: F64) {
  @calls += calls.units
  @answered += F64(calls.units) * level
}

fn Tally.share(self) -> F64 {
  if @calls == 0 { 1.0 } else { @answered / F64(@calls) }
}

pub fn Tally.keeps(self, promise: Promise) -> Bool { as_percent(@share()) >= promise.percent }

pub fn Tally.penalty(self, promise: Promise) -> F64 {
  expected_penalty(promise, F64(@calls) / 1000.0, @share())
}

pub fn Tally.outlook(self, promise: Promise) -> DailyOutlook {
  DailyOutlook {
    status: if @keeps(promise) { :kept } else { :missed },
    answered_in_time: as_percent(@share()),
    penalty: as_money(@penalty(promise)),
  }
}

pub fn as_money(amount: F64) -> Money {
  Money.from_float(amount, :half_even) else fail PenaltyTooLarge {}
}

// Rounds down, so that a near miss doesn't look like a promise that's kept.
fn as_percent(level: F64) -> Percent {
  Percent.from_float((level + rounding_error) * 100.0, :down)
    else panic("a service level is between 0 and 1")
}
