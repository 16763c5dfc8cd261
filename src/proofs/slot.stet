// The terms in which claims speak of a slot.
part of slot

pub spec fn Slot.describes(self, hub: Hub) -> Bool {
  lists_the_unpinned(hub, @at, @pinned_seats, @empty.candidates)
    and @empty.seats.size == hub.agents.size
    and @services.size == hub.queues.size
    and every index, queue in hub.queues {
      @services[index].describes(queue, @at, matching.count_at(@pinned_seats, index))
    }
}

spec fn are_the_pins(hub: Hub, at: HalfHour, pinned: [Size?]) -> Bool {
  pinned.size == hub.agents.size and every index, agent in hub.agents {
    if pinned[index] is some(queue) {
      queue < hub.queues.size and rules.is_pinned(agent, hub.queues[queue], at)
    } else {
      rules.is_unpinned(agent, hub.queues, at)
    }
  }
}

// A queue's candidates are those who are allowed to serve it and aren't pinned.
pub spec fn lists_the_unpinned(
  hub: Hub,
  at: HalfHour,
  pinned: [Size?],
  lists: [List<Size>],
) -> Bool {
  are_the_pins(hub, at, pinned)
    and lists.size == hub.queues.size
    and every position, queue in hub.queues {
      every index, agent in hub.agents {
        lists[position].has(index) == (rules.is_allowed(agent, queue, at) and pinned[index] is none)
      }
    }
}

// These numbers can be seated, fill all that can be filled of the minimums, and leave no queue
// below its percent that could be helped.
pub spec fn Slot.accepts(self, counts: [Unpinned]) -> Bool {
  counts.size == @services.size
    and matching.can_be_met(@empty.candidates, counts)
    and matching.fills_minimums(@empty.candidates, @minimums(), counts)
    and every queue, service in @services {
      @satisfies(counts, queue, min(service.needed_for_percent, service.needed_for_limit))
    }
}

pub spec fn Slot.minimums(self) -> List<Int> { @services.map(service => Int(service.minimum)) }

// The queue has the agents that it needs, or all that it can get.
pub spec fn Slot.satisfies(self, counts: [Unpinned], queue: Int, needed: Int) -> Bool {
  (counts.get(queue) is some(count) and count >= needed)
    or matching.is_full(@empty.candidates, counts, queue)
}
