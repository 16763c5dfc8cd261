// One half hour before anyone is placed: who is pinned, who else may serve each queue, and how each
// queue would fare.
import ./allocation { Allocation, Unpinned }
import ./clock { HalfHour }
import ./hub { Hub, Queue }
import ./line { Line, has_dedicated_first }
import ./matching
import ./pins
import ./rules
import ./seating { Seating }
import ./service { Service }

part proofs/slot

pub type Slot {
  pub readonly at: HalfHour,
  pub readonly pinned_seats: List<Size?>,  // each agent's queue, or none if they aren't pinned
  // Pinned agents are no queue's candidates, so nothing that's done to a seating can move them.
  pub readonly empty: Seating,
  pub readonly services: List<Service>,  // one for each queue
}
  claim @empty.is_empty()
  claim @services.size == @empty.candidates.size and every queue, service in @services {
    service.levels.size == @empty.candidates[queue].size + 1
  }

pub fn Slot.new(hub: Hub, at: HalfHour) -> Slot {
  claim result.at == at and result.describes(hub)

  pinned_seats = pins.pinned_seats(hub, at)
  empty = empty_seating(hub, at, pinned_seats)
  services = List.filled_by(hub.queues.size, queue => {
    pinned = pinned_seats.count(seat => seat == queue)
    Service.new(hub.queues[queue], at, pinned, empty.candidates[queue].size)
  })

  Slot { at, pinned_seats, empty, services }
}

fn empty_seating(hub: Hub, at: HalfHour, pinned_seats: [Size?]) -> Seating {
  proved require are_the_pins(hub, at, pinned_seats)
  claim result.is_empty() and result.seats.size == hub.agents.size
  claim lists_the_unpinned(hub, at, pinned_seats, result.candidates)
  claim every index, queue in hub.queues {
    queue.forecast.has(at) or result.candidates[index].size == 0
  }

  claim every agents in result.candidates { has_dedicated_first(hub.agents, agents) }

  Seating.new(Line.of(hub.agents), hub.queues.size, (agent, queue) => {
    hub.agents[agent].may_serve(hub.queues[queue], at) and pinned_seats[agent] is none
  })
}

// Seeks the numbers with the lowest penalty, as if every promise were judged half-hourly.
pub fn Slot.search_alone(self, queues: [Queue], effort: Size) -> Allocation {
  claim @accepts(result.counts)

  demands =
    List.filled_by(@services.size, queue => @services[queue].judged_alone(queues[queue].promise))
  allocation.allocate(@empty, demands, effort)
}

// Gives each queue the number that it asks for, and shares out those who are left. If the numbers
// can be seated and fill the minimums, it takes no search to meet them. A queue is behind if it's
// taken to miss its day's promise.
pub fn Slot.top_up(self, asked: [Unpinned], is_behind: [Bool]) -> Allocation {
  claim @accepts(result.counts)
  claim every queue, service in @services {
    if is_behind.get(queue) == true { @satisfies(result.counts, queue, service.needed_for_limit) }
  }

  demands = List.filled_by(
    @services.size,
    queue => @services[queue].asking_for(asked[queue], is_behind[queue]),
  )
  allocation.allocate(@empty, demands, effort: 0)
}
