// Carries what's proved of an allocation, which only knows candidates and demands, over to the hub.
part of planner

// Whoever is allowed to serve a queue is among its candidates.
spec fn lists_everyone(hub: Hub, at: HalfHour, seating: Seating) -> Bool {
  seating.candidates.size == hub.queues.size and every position, queue in hub.queues {
    every index, agent in hub.agents {
      if rules.is_allowed(agent, queue, at) { seating.candidates[position].has(index) }
    }
  }
}

proof fn minimums_carry_over(
  hub: Hub,
  at: HalfHour,
  seating: Seating,
  demands: [Demand],
  counts: [Size],
) {
  require lists_everyone(hub, at, seating),
    demands.size == hub.queues.size,
    counts.size == hub.queues.size
  require every index, queue in hub.queues {
    demands[index].minimum == rules.minimum_at(queue, at)
      and counts[index] == count_at(seating.seats, index)
  }

  require matching.fills_minimums(seating.candidates, allocation.minimums(demands), counts)
  claim rules.fills_minimums(hub, at, seating.seats)

  minimums = allocation.minimums(demands)
  prove rules.unfilled_seats(hub, at, seating.seats) == matching.lacking(minimums, counts)
  prove every other: List<Size?> {
    if rules.is_allowed_seating(hub, at, other) {
      matching.fits(seating.candidates, other)
        and rules.unfilled_seats(hub, at, other)
          == matching.lacking(minimums, matching.counts_of(other, minimums.size))
    }
  }
}

spec fn is_enough_if_open(queue: Queue, at: HalfHour, agents: Size) -> Bool {
  forecast = queue.forecast.get(at) else return true
  outlook.is_enough(queue, forecast, agents)
}

proof fn help_carries_over(hub: Hub, at: HalfHour, seating: Seating, counts: [Size]) {
  require lists_everyone(hub, at, seating), counts.size == hub.queues.size
  require every queue, count in counts { count == count_at(seating.seats, queue) }
  claim every queue, count in counts {
    count <= seating.candidates[queue].size
      and if matching.is_full(seating.candidates, counts, queue) {
        rules.cannot_be_helped(hub, at, seating.seats, queue)
      }
  }

  prove every queue, count in counts { count <= seating.candidates[queue].size } by {
    matching.has_at_most_its_candidates(seating.candidates, seating.seats, queue)
  }
}

// Queues are filled in order, and `current` has been given `added` agents so far.
spec fn still_vacant(vacancies: [Size], queue: Int, current: Int, added: Int) -> Int {
  if queue < current { return 0 }
  (vacancies.get(queue) else 0) - if queue == current { added } else { 0 }
}

proof fn penalties_add_up(half_hours: [HalfHourPlan]) {
  claim half_hours
      .flat_map(each => each.outlooks.filter_map(open => open?.penalty))
      .sum(amount => amount.units)
    == half_hours.sum(each => rules.cents_due(each.outlooks))

  last = half_hours.last() else return
  penalties_add_up(half_hours[..half_hours.size - 1])
  open_penalties_add_up(last.outlooks)
}

proof fn open_penalties_add_up(outlooks: [Outlook?]) {
  claim outlooks.filter_map(open => open?.penalty).sum(amount => amount.units)
    == rules.cents_due(outlooks)

  if outlooks.size > 0 { open_penalties_add_up(outlooks[..outlooks.size - 1]) }
}
