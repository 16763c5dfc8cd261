// What the planner supplies for one day, and who may serve which queue.
import json { Json }
import ./clock { HalfHour, Time }
import ./erlang { Calls, HandlingSeconds, Seconds, Workload }
import ./names
import ./rules

pub type Name = Text where not names.is_blank(it), "can't be blank"
pub type Money = Decimal(2)
pub type Rate = Money where it >= 0, "can't be negative"
pub type Percent = Decimal(2)

// By Erlang C some caller may always wait, so no number of agents could keep a promise of 100%.
pub type Target = Percent where 0 < it < 100, "must be more than 0 and less than 100"

pub data Hub { queues: List<Queue>, agents: List<Agent> }

// One client's calls in one language.
pub data Queue {
  name: Name,
  client: Name,
  language: Name,
  training: List<Name>,  // An agent needs all of it.
  promise: Promise,
  handling_seconds: HandlingSeconds,
  minimum_agents: Size = 0,
  forecast: Map<HalfHour, Forecast>,  // The queue is closed in any half hour that's left out.
}

// Such as "80% of calls are answered within 20 seconds". The penalty is due for each late call
// beyond those that the promise allows.
pub data Promise {
  percent: Target,
  within_seconds: Seconds,
  penalty_per_call: Rate,
  judged_by: Period = :half_hour,
}

// The calls of one period are judged together.
pub type Period = half_hour | day

// A handling time or a minimum here replaces the queue's own for this half hour.
pub data Forecast {
  calls: Calls,
  handling_seconds: HandlingSeconds? = none,
  minimum_agents: Size? = none,
}

pub data Agent {
  name: Name,
  languages: List<Name>,
  training: List<Name> = [],
  dedicated_to: Name? = none,  // a client
  shifts: List<Shift>,
  pins: List<Pin> = [],
}

pub data Shift { from: Time, to: Time }
  where from.half_hours < to.half_hours, "must end after it starts (split a night shift at 24:00)"

// The agent serves the queue with exactly this name, whenever it's open between these times.
pub data Pin { queue: Text, from: Time, to: Time }
  where from.half_hours < to.half_hours, "must end after it starts (split a night pin at 24:00)"

// The names by which agents are matched to queues. Those of different kinds are unrelated.
pub type NameKind = language | course | client

pub Hub is Json

// A misspelled field is refused, since skipping one such as `dedicated_to` would lend the agent
// out.
pub fn read_json(source: [u8]) -> Hub { json.decode_strict<Hub>(source) }

// Returns the half hours in which any queue is open, in order.
internal fn Hub.open_half_hours(self) -> List<HalfHour> {
  claim rules.covers_the_day(self, result)

  all = clock.half_hours()
  prove every at: HalfHour { all[at.half_hours] == at }
  all.filter(at => @queues.any(queue => queue.forecast.has(at)))
}

internal fn Agent.is_on_shift(self, at: HalfHour) -> Bool {
  @shifts.any(shift => shift.from.half_hours <= at.half_hours < shift.to.half_hours)
}

// Returns the position of the pin's queue, or none if the pin does nothing in this half hour.
internal fn Pin.seat(self, queues: [Queue], at: HalfHour) -> Size? {
  claim if result is some(index) {
    index < queues.size and rules.is_in_force(self, queues[index], at)
  } else {
    every queue in queues { not rules.is_in_force(self, queue, at) }
  }

  if not (@from.half_hours <= at.half_hours < @to.half_hours) { return none }
  queues.find_where(queue => queue.name == @queue and queue.forecast.has(at))
}

internal fn Agent.may_serve(self, queue: Queue, at: HalfHour) -> Bool {
  queue.forecast.has(at)
    and @is_on_shift(at)
    and @languages.has(queue.language)
    and queue.training.all(course => @training.has(course))
    and (@dedicated_to is none or @dedicated_to == queue.client)
}

// A queue that never opens has no day to judge.
internal fn Queue.is_daily(self) -> Bool { @promise.judged_by == :day and not @forecast.is_empty() }

internal fn Queue.workload(self, forecast: Forecast) -> Workload {
  Workload {
    calls: forecast.calls,
    handling_seconds: forecast.handling_seconds else @handling_seconds,
  }
}

internal fn Queue.minimum(self, forecast: Forecast) -> Size {
  forecast.minimum_agents else @minimum_agents
}
