// Estimates waiting with the Erlang C formula. It assumes that calls arrive at random, that nobody
// hangs up, and that the queue has settled within its half hour.

pub type Thousandths = Decimal(3)
pub type Calls = Thousandths where it >= 0, "can't be negative"
pub type Seconds = Thousandths where it >= 0, "can't be negative"
pub type HandlingSeconds = Thousandths where it > 0, "must be more than 0"

// The calls that one queue expects in one half hour, and how long each takes on average.
pub data Workload { calls: Calls, handling_seconds: HandlingSeconds }

// Work is counted in whole microseconds, so that rounding never decides what's overloaded.
const half_hour_micros = 1_800_000_000

fn Workload.micros(self) -> i128 { i128(@calls.units) * i128(@handling_seconds.units) }

// Returns how many agents the work would keep busy.
pub fn Workload.erlangs(self) -> F64 { F64(@micros()) / F64(half_hour_micros) }

// Work that exactly fills the agents' time is an overload too, since they'd never catch up after a
// burst of calls.
pub fn Workload.overloads(self, agents: Size) -> Bool {
  @calls > 0 and @micros() >= i128(agents) * half_hour_micros
}

// Returns the share of calls that are answered within the given time, from 0 to 1, for each number
// of agents from none to `most_agents`.
pub fn Workload.service_levels(self, within: Seconds, most_agents: Size) -> List<F64> {
  claim result.size == most_agents + 1
  claim every count, level in result { identical(level, @level(within, count)) }

  if @calls == 0 { return List.filled(most_agents + 1, 1.0) }
  erlangs = @erlangs()
  patience = F64(within.units) / F64(@handling_seconds.units)

  // Erlang B's recurrence stays between 0 and 1, where the textbook's factorials would overflow.
  var levels = List.filled(most_agents + 1, 0.0), blocking = 1.0
  for count in 1..=most_agents {
    invariant identical(blocking, erlang_b(erlangs, count - 1))

    agents = F64(count)
    blocking = erlangs * blocking / (agents + erlangs * blocking)
    if @overloads(count) { continue }
    headroom = agents - erlangs
    chance_of_waiting = agents * blocking / (agents * blocking + headroom * (1.0 - blocking))
    levels[count] = 1.0 - chance_of_waiting * (-headroom * patience).exp()
  }

  levels
}

// The level for one number of agents, which doesn't depend on how many others are worked out.
pub spec fn Workload.level(self, within: Seconds, count: Size) -> F64 {
  if @calls == 0 { return 1.0 }
  if @overloads(count) { return 0.0 }
  blocking = erlang_b(@erlangs(), count)
  headroom = F64(count) - @erlangs()
  waiting = F64(count) * blocking / (F64(count) * blocking + headroom * (1.0 - blocking))
  1.0 - waiting * (-headroom * (F64(within.units) / F64(@handling_seconds.units))).exp()
}

spec fn erlang_b(erlangs: F64, count: Size) -> F64 {
  if count == 0 { return 1.0 }
  fewer = erlang_b(erlangs, count - 1)
  erlangs * fewer / (F64(count) + erlangs * fewer)
}
