// One queue in one half hour, and how it would fare with each number of agents.
import ./allocation { Demand, Unpinned }
import ./clock { HalfHour }
import ./erlang { Calls }
import ./hub { Promise, Queue }
import ./outlook { is_enough_if_open }
import ./rules

// The defaults are those of a closed queue. If all of its candidates are too few to reach a goal,
// the number that it needs for that goal is one more than there are.
pub data Service {
  calls: Calls = 0,
  erlangs: F64 = 0.0,
  pinned: Size = 0,
  minimum: Unpinned = 0,
  needed_for_percent: Unpinned = 0,
  // More agents than this are of no use. The limit is 99.99% for a daily queue, and otherwise its
  // percent.
  needed_for_limit: Unpinned = 0,
  levels: List<F64> = [1.0],  // with no unpinned agent, one and so on, up to all of its candidates
  // What it adds to the queue's balance for the day, likewise, up to the most agents that the queue
  // may have. It's only negative for a daily queue that's above its percent.
  owed: List<F64> = [0.0],
}

pub fn Service.new(queue: Queue, at: HalfHour, pinned: Size, candidate_count: Size) -> Service {
  claim result.describes(queue, at, pinned)
  claim result.levels.size == if queue.forecast.has(at) { candidate_count + 1 } else { 1 }

  forecast = queue.forecast.get(at) else return Service {}
  (promise, workload, calls) = (queue.promise, queue.workload(forecast), F64(forecast.calls))

  // These count the pinned agents too.
  var levels = workload.service_levels(promise.within_seconds, pinned + candidate_count)
  for_percent = outlook.enough_agents(promise.percent, workload, levels)
  for_limit = match promise.judged_by {
    :half_hour => for_percent
    :day => outlook.enough_agents(outlook.ceiling, workload, levels)
  }

  levels.remove_range(0, pinned)
  minimum = beyond_pins(queue.minimum(forecast), pinned)
  needed_for_limit = beyond_pins(for_limit, pinned)
  most = min(max(minimum, needed_for_limit), candidate_count)
  owed = levels[..most + 1].map(level => owed_at(promise, calls, level))
  Service {
    calls: forecast.calls,
    erlangs: workload.erlangs(),
    pinned,
    minimum,
    needed_for_percent: beyond_pins(for_percent, pinned),
    needed_for_limit,
    levels,
    owed,
  }
}

fn beyond_pins(agents: Size, pinned: Size) -> Unpinned { max(agents - pinned, 0) }

fn owed_at(promise: Promise, calls: F64, level: F64) -> F64 {
  match promise.judged_by {
    :half_hour => outlook.expected_penalty(promise, calls, level)
    :day => calls * (F64(promise.percent) / 100.0 - level) * F64(promise.penalty_per_call)
  }
}

// Returns the demand that the queue would make if its promise were judged on this half hour alone.
pub fn Service.judged_alone(self, promise: Promise) -> Demand {
  calls = F64(@calls)
  penalties = @levels.map(level => outlook.expected_penalty(promise, calls, level))
  @demand(penalties, useful: @needed_for_percent)
}

// Returns a demand that saves as much by each agent up to this number, and nothing by any more. A
// queue that's behind on its day takes leftovers up to its limit, and not just up to its percent.
pub fn Service.asking_for(self, agents: Unpinned, is_behind: Bool) -> Demand {
  penalties = List.filled_by(@levels.size, count => F64(max(agents - count, 0)))
  @demand(penalties, useful: if is_behind { @needed_for_limit } else { @needed_for_percent })
}

// Returns a demand that puts a cost on each amount that the queue may owe, and takes no leftovers.
pub fn Service.costing(self, cost: fn(F64) -> F64) -> Demand {
  costs = @owed.map(owed => cost(owed))

  // Nobody saves anything beyond the most that the queue may have.
  @demand(List.filled_by(@levels.size, agents => costs[min(agents, costs.size - 1)]), useful: 0)
}

fn Service.demand(self, take penalties: List<F64>, useful: Unpinned) -> Demand {
  Demand { pinned: @pinned, minimum: @minimum, useful, erlangs: @erlangs, penalties }
}

// Its minimum is the queue's, and the numbers that it needs really are enough. No percent is above
// 99.99%, so either number will do for that.
pub spec fn Service.describes(self, queue: Queue, at: HalfHour, pinned: Int) -> Bool {
  @minimum == max(rules.minimum_at(queue, at) - pinned, 0)
    and every agents: Size {
      if min(@needed_for_percent, @needed_for_limit) <= agents - pinned < @levels.size {
        is_enough_if_open(queue, at, agents, queue.promise.percent)
      }
    }
    and every agents: Size {
      if rules.has_a_day(queue) and @needed_for_limit <= agents - pinned < @levels.size {
        is_enough_if_open(queue, at, agents, outlook.ceiling)
      }
    }
}
