// What a day costs, given how many agents each queue has in each half hour.
//
// Each half hour adds to a queue's balance, and the queue pays that if it ends the day above 0.
import ./allocation { Allocation, Unpinned }
import ./hub { Hub, Promise }
import ./outlook { Tally }
import ./plans { Plan }
import ./rules
import ./slot { Slot }

// For each half hour in which any queue is open, the number of unpinned agents at each queue.
pub type Counts = List<List<Unpinned>>

pub data Contracts { promises: List<Promise>, slots: List<Slot> }

pub fn Contracts.new(hub: Hub) -> Contracts {
  claim result.describes(hub)

  var slots = List<Slot>()
  times = hub.open_half_hours()
  for done, at in times {
    invariant slots.size == done
      and every index, slot in slots { slot.at == times[index] and slot.describes(hub) }

    slots.push(Slot.new(hub, at))
  }

  Contracts { promises: hub.queues.map(queue => queue.promise), slots }
}

pub spec fn Contracts.describes(self, hub: Hub) -> Bool {
  rules.covers_the_day(hub, @slots.map(slot => slot.at))
    and every slot in @slots { slot.describes(hub) }
}

// A plan's outlooks count the pinned agents too, so this takes them off.
pub fn Contracts.unpinned_counts(self, made: Plan) -> Counts {
  var counts: Counts = made.half_hours.map(each => each.outlooks.map(open => open?.agents else 0))
  for index, slot in @slots {
    for queue, service in slot.services { counts[index][queue] -= service.pinned }
  }

  counts
}

// Divides one half hour's agents, given what a daily queue is taken to pay for an amount that it
// owes there. Those who would save nothing are left spare.
pub fn Contracts.allocate(
  self,
  index: Size,
  effort: Size,
  cost: fn(Size, F64) -> F64,
) -> Allocation {
  slot = @slots[index]
  demands = List.filled_by(slot.services.size, queue => {
    slot.services[queue].costing(owed => if @is_daily(queue) { cost(queue, owed) } else { owed })
  })

  allocation.allocate(slot.empty, demands, effort)
}

pub fn Contracts.is_daily(self, queue: Size) -> Bool { @promises[queue].judged_by == :day }

fn Contracts.balance(self, counts: Counts, queue: Size) -> F64 {
  var sum = 0.0
  for index, slot in @slots { sum += slot.services[queue].owed[counts[index][queue]] }
  sum
}

pub fn Contracts.balances(self, counts: Counts) -> List<F64> {
  List.filled_by(@promises.size, queue => @balance(counts, queue))
}

pub fn Contracts.penalty(self, counts: Counts) -> F64 {
  @balances(counts).sum(balance => max(balance, 0.0))
}

// Returns what all of each queue's calls come to, at its penalty for each.
pub fn Contracts.stakes(self) -> List<F64> {
  List.filled_by(@promises.size, queue => {
    @slots.sum(slot => F64(slot.services[queue].calls)) * F64(@promises[queue].penalty_per_call)
  })
}

fn Contracts.tally(self, counts: Counts, queue: Size) -> Tally {
  var sum = Tally.new()
  for index, slot in @slots {
    service = slot.services[queue]
    sum.add(service.calls, service.levels[counts[index][queue]])
  }

  sum
}

// Returns what the queue is charged for its day, or for this half hour if that's judged alone.
fn Contracts.charge(self, counts: Counts, index: Size, queue: Size) -> F64 {
  if @is_daily(queue) { return @tally(counts, queue).penalty(@promises[queue]) }
  @slots[index].services[queue].owed[counts[index][queue]]
}

// Frees the agents whom a daily queue can lose and still meet its promise, its minimum, and its
// percent in that half hour.
pub fn Contracts.without_surplus(self, take counts: Counts) -> Counts {
  for queue, promise in @promises {
    if not @is_daily(queue) { continue }
    for index, slot in reverse @slots {
      fewest = max(slot.services[queue].minimum, slot.services[queue].needed_for_percent)
      release(edit counts, index, queue, fewest, fewer => @tally(fewer, queue).keeps(promise))
    }
  }

  counts
}

// Shares out the agents who neither fill a minimum nor save anything, as leftovers always are. Each
// half hour is done before the next, so that a queue's credit isn't spent on freeing someone who
// would come straight back.
pub fn Contracts.with_leftovers_shared(self, take counts: Counts) -> Counts {
  none_behind = List.filled(@promises.size, false)
  for index, slot in @slots {
    for queue, service in slot.services {
      due = @charge(counts, index, queue)
      release(
        edit counts,
        index,
        queue,
        service.minimum,
        fewer => @charge(fewer, index, queue) <= due,
      )
    }

    counts[index] = slot.top_up(counts[index], none_behind).counts
  }

  counts
}

// Takes agents from one queue in one half hour, for as long as that's harmless.
fn release(
  edit counts: Counts,
  index: Size,
  queue: Size,
  fewest: Size,
  is_harmless: fn(Counts) -> Bool,
) {
  while counts[index][queue] > fewest {
    counts[index][queue] -= 1
    if not is_harmless(counts) {
      counts[index][queue] += 1
      return
    }
  }
}
