// What a day costs, given how many agents each queue has in each half hour.
import ./allocation { Demand }
import ./erlang { Calls }
import ./hub { Promise }
import ./outlook { Tally }
import ./seating { Seating }

// For each half hour in which any queue is open, the number of agents at each queue.
pub type Counts = List<List<Size>>

// One queue in one half hour. A closed one has no calls.
pub data Service {
  calls: Calls,
  levels: List<F64>,  // with no agents, one agent and so on, up to all of the queue's candidates
}

// One half hour, with the demands that its queues would make if all were judged half-hourly.
pub type Slot {
  pub readonly empty: Seating,
  pub readonly demands: List<Demand>,
  pub readonly services: List<Service>,
}
  claim allocation.describes(@demands, @empty)

pub fn Slot.new(
  take empty: Seating,
  take demands: List<Demand>,
  take services: List<Service>,
) -> Slot {
  proved require allocation.describes(demands, empty)

  Slot { empty, demands, services }
}

pub data Contracts { promises: List<Promise>, slots: List<Slot> }

pub fn Contracts.judged_half_hourly(self, effort: Size) -> Counts {
  @slots.map(slot => allocation.allocate(slot.empty, slot.demands, effort).counts)
}

fn Contracts.tally(self, counts: Counts, queue: Size) -> Tally {
  var sum = Tally.new()
  for index, slot in @slots {
    service = slot.services[queue]
    sum.add(service.calls, service.levels[counts[index][queue]])
  }

  sum
}

// Frees the agents whom a daily queue can lose and still meet its promise, its minimum, and its
// percent in that half hour.
pub fn Contracts.without_surplus(self, take counts: Counts) -> Counts {
  for queue, promise in @promises {
    if promise.judged_by != :day { continue }
    for index, slot in reverse @slots {
      demand = slot.demands[queue]
      while counts[index][queue] > max(demand.minimum, demand.useful) {
        counts[index][queue] -= 1
        if not @tally(counts, queue).keeps(promise) {
          counts[index][queue] += 1
          break
        }
      }
    }
  }

  counts
}
