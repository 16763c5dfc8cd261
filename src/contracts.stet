// What a day costs, given how many agents each queue has in each half hour.
//
// Each half hour adds to a queue's balance, and the queue pays that if it ends the day above 0.
import ./allocation { Allocation, Demand }
import ./clock { HalfHour }
import ./erlang { Calls }
import ./hub { Promise, Queue }
import ./outlook { Tally }
import ./plans { Plan }
import ./seating { Seating }

// For each half hour in which any queue is open, the number of unpinned agents at each queue.
pub type Counts = List<List<Size>>

// One queue in one half hour. A closed one has no calls.
pub data Service {
  calls: Calls,
  levels: List<F64>,  // with only its pinned agents, one more and so on, up to all its candidates
  // What it adds to the queue's balance, likewise, up to the most agents that the queue may have.
  // It's only negative for a daily queue that's above its percent.
  owed: List<F64>,
}

pub fn Service.new(queue: Queue, at: HalfHour, pinned: Size, candidate_count: Size) -> Service {
  forecast = queue.forecast.get(at) else return Service { calls: 0, levels: [1.0], owed: [0.0] }
  (promise, workload, calls) = (queue.promise, queue.workload(forecast), F64(forecast.calls))
  all_levels = workload.service_levels(promise.within_seconds, pinned + candidate_count)
  levels = all_levels[pinned..]
  goal = if queue.is_daily() { outlook.ceiling } else { promise.percent }
  wanted = max(queue.minimum(forecast), outlook.enough_agents(goal, workload, all_levels))
  most = max(wanted - pinned, 0)
  owed = levels.first_items(min(most, candidate_count) + 1).map(level => match promise.judged_by {
    :half_hour => outlook.expected_penalty(promise, calls, level)
    :day => calls * (F64(promise.percent) / 100.0 - level) * F64(promise.penalty_per_call)
  })

  Service { calls: forecast.calls, levels, owed }
}

// One half hour, with the demands that its queues would make if all were judged half-hourly.
pub type Slot {
  pub readonly empty: Seating,
  pub readonly demands: List<Demand>,
  pub readonly services: List<Service>,
}
  claim allocation.describes(@demands, @empty)

pub fn Slot.new(
  take empty: Seating,
  take demands: List<Demand>,
  take services: List<Service>,
) -> Slot {
  proved require allocation.describes(demands, empty)

  Slot { empty, demands, services }
}

pub data Contracts { promises: List<Promise>, slots: List<Slot> }

// A plan's outlooks count the pinned agents too, so this takes them off.
pub fn Contracts.unpinned_counts(self, made: Plan) -> Counts {
  var counts: Counts = made.half_hours.map(each => each.outlooks.map(open => open?.agents else 0))
  for index, slot in @slots {
    for queue, demand in slot.demands { counts[index][queue] -= demand.pinned }
  }

  counts
}

// Divides one half hour's agents, given what a daily queue is taken to pay for an amount that it
// owes there. Those who would save nothing are left spare.
pub fn Contracts.allocate(
  self,
  index: Size,
  effort: Size,
  cost: fn(Size, F64) -> F64,
) -> Allocation {
  slot = @slots[index]
  var demands = List<Demand>()
  for queue, demand in slot.demands {
    costs =
      slot.services[queue].owed.map(owed => if @is_daily(queue) { cost(queue, owed) } else { owed })

    // Nobody saves anything beyond the most that the queue may have.
    penalties = List.filled_by(demand.penalties.size, agents => costs[min(agents, costs.size - 1)])
    demands.push(Demand { minimum: demand.minimum, penalties })
  }

  allocation.allocate(slot.empty, demands, effort)
}

pub fn Contracts.is_daily(self, queue: Size) -> Bool { @promises[queue].judged_by == :day }

fn Contracts.balance(self, counts: Counts, queue: Size) -> F64 {
  var sum = 0.0
  for index, slot in @slots { sum += slot.services[queue].owed[counts[index][queue]] }
  sum
}

pub fn Contracts.balances(self, counts: Counts) -> List<F64> {
  List.filled_by(@promises.size, queue => @balance(counts, queue))
}

pub fn Contracts.penalty(self, counts: Counts) -> F64 {
  @balances(counts).sum(balance => max(balance, 0.0))
}

// Returns what all of each queue's calls come to, at its penalty for each.
pub fn Contracts.stakes(self) -> List<F64> {
  List.filled_by(@promises.size, queue => {
    @slots.sum(slot => F64(slot.services[queue].calls)) * F64(@promises[queue].penalty_per_call)
  })
}

fn Contracts.tally(self, counts: Counts, queue: Size) -> Tally {
  var sum = Tally.new()
  for index, slot in @slots {
    service = slot.services[queue]
    sum.add(service.calls, service.levels[counts[index][queue]])
  }

  sum
}

// Returns what the queue is charged for its day, or for this half hour if that's judged alone.
fn Contracts.charge(self, counts: Counts, index: Size, queue: Size) -> F64 {
  if @is_daily(queue) { return @tally(counts, queue).penalty(@promises[queue]) }
  @slots[index].services[queue].owed[counts[index][queue]]
}

// Frees the agents whom a daily queue can lose and still meet its promise, its minimum, and its
// percent in that half hour.
pub fn Contracts.without_surplus(self, take counts: Counts) -> Counts {
  for queue, promise in @promises {
    if not @is_daily(queue) { continue }
    for index, slot in reverse @slots {
      fewest = max(slot.demands[queue].minimum, slot.demands[queue].useful)
      release(edit counts, index, queue, fewest, fewer => @tally(fewer, queue).keeps(promise))
    }
  }

  counts
}

// Shares out the agents who neither fill a minimum nor save anything, as leftovers always are. Each
// half hour is done before the next, so that a queue's credit isn't spent on freeing someone who
// would come straight back.
pub fn Contracts.with_leftovers_shared(self, take counts: Counts) -> Counts {
  for index, slot in @slots {
    for queue, demand in slot.demands {
      due = @charge(counts, index, queue)
      release(
        edit counts,
        index,
        queue,
        demand.minimum,
        fewer => @charge(fewer, index, queue) <= due,
      )
    }

    asked = List.filled_by(
      slot.demands.size,
      queue => slot.demands[queue].asking_for(counts[index][queue]),
    )
    counts[index] = allocation.allocate(slot.empty, asked, effort: 0).counts
  }

  counts
}

pub fn has_any_gain(before: Counts, after: Counts) -> Bool {
  for index, counts in after {
    for queue, count in counts {
      if count > before[index][queue] { return true }
    }
  }

  false
}

// Takes agents from one queue in one half hour, for as long as that's harmless.
fn release(
  edit counts: Counts,
  index: Size,
  queue: Size,
  fewest: Size,
  is_harmless: fn(Counts) -> Bool,
) {
  while counts[index][queue] > fewest {
    counts[index][queue] -= 1
    if not is_harmless(counts) {
      counts[index][queue] += 1
      return
    }
  }
}
