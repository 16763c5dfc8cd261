// Carries what's proved of an allocation, which only knows candidates and demands, over to the hub.
part of placement

spec fn without_pinned(seats: [Size?], pinned: [Size?]) -> List<Size?> {
  claim result.size == seats.size
  claim every agent, seat in result {
    seat == if pinned.get(agent) is some(none) { seats[agent] } else { none }
  }

  range_list(0, seats.size).map(agent => {
    if pinned.get(agent) is some(none) { seats.get(agent) else none } else { none }
  })
}

proof fn counts_add_up(seats: [Size?], pinned: [Size?], rest: [Size?]) {
  require pinned.size == seats.size, rest.size == seats.size
  require every agent, seat in seats {
    if pinned[agent] is none {
      seat == rest[agent]
    } else {
      seat == pinned[agent] and rest[agent] is none
    }
  }

  claim every queue: Int {
    count_at(seats, queue) == count_at(pinned, queue) + count_at(rest, queue)
  }

  last = seats.size - 1
  if last >= 0 { counts_add_up(seats[..last], pinned[..last], rest[..last]) }
}

// Any allowed seating is the pins, and a seating of the candidates.
proof fn splits_at_pins(
  hub: Hub,
  at: HalfHour,
  pinned: [Size?],
  lists: [List<Size>],
  seats: [Size?],
) {
  require lists_the_unpinned(hub, at, pinned, lists), rules.is_allowed_seating(hub, at, seats)
  claim matching.fits(lists, without_pinned(seats, pinned))
  claim every queue: Int {
    count_at(seats, queue)
      == count_at(pinned, queue) + count_at(without_pinned(seats, pinned), queue)
  }

  counts_add_up(seats, pinned, without_pinned(seats, pinned))
}

proof fn seats_carry_over(
  hub: Hub,
  at: HalfHour,
  pinned: [Size?],
  seating: Seating,
  seats: [Size?],
) {
  require rules.has_good_pins(hub), lists_the_unpinned(hub, at, pinned, seating.candidates)
  require seats.size == hub.agents.size, seating.seats.size == hub.agents.size
  require every agent, seat in seats { seat == (pinned[agent] else seating.seats[agent]) }
  claim rules.is_allowed_seating(hub, at, seats)
  claim every queue: Int {
    count_at(seats, queue) == count_at(pinned, queue) + count_at(seating.seats, queue)
  }
}

proof fn minimums_carry_over(
  hub: Hub,
  at: HalfHour,
  pinned: [Size?],
  seating: Seating,
  seats: [Size?],
  minimums: [Int],
  counts: [Size],
) {
  require lists_the_unpinned(hub, at, pinned, seating.candidates),
    minimums.size == hub.queues.size,
    counts.size == hub.queues.size
  require every index, queue in hub.queues {
    minimums[index] == max(rules.minimum_at(queue, at) - count_at(pinned, index), 0)
      and count_at(pinned, index) + counts[index] == count_at(seats, index)
  }

  require matching.fills_minimums(seating.candidates, minimums, counts)
  claim rules.fills_minimums(hub, at, seats)

  prove rules.unfilled_seats(hub, at, seats) == matching.lacking(minimums, counts)
  prove every other: List<Size?> {
    if rules.is_allowed_seating(hub, at, other) {
      matching.fits(seating.candidates, without_pinned(other, pinned))
        and rules.unfilled_seats(hub, at, other) == matching.lacking(
          minimums,
          matching.counts_of(without_pinned(other, pinned), minimums.size),
        )
    }
  } by {
    splits_at_pins(hub, at, pinned, seating.candidates, other)
  }
}

proof fn help_carries_over(
  hub: Hub,
  at: HalfHour,
  pinned: [Size?],
  seating: Seating,
  seats: [Size?],
  counts: [Size],
) {
  require lists_the_unpinned(hub, at, pinned, seating.candidates), counts.size == hub.queues.size
  require every queue, count in counts {
    count == count_at(seating.seats, queue)
      and count_at(pinned, queue) + count == count_at(seats, queue)
  }

  claim every queue, count in counts {
    count <= seating.candidates[queue].size
      and if matching.is_full(seating.candidates, counts, queue) {
        rules.cannot_be_helped(hub, at, seats, queue)
      }
  }

  prove every queue, count in counts { count <= seating.candidates[queue].size } by {
    matching.has_at_most_its_candidates(seating.candidates, seating.seats, queue)
  }

  prove every other: List<Size?> {
    if rules.is_allowed_seating(hub, at, other) {
      matching.fits(seating.candidates, without_pinned(other, pinned)) and every queue: Int {
        count_at(other, queue)
          == count_at(pinned, queue) + count_at(without_pinned(other, pinned), queue)
      }
    }
  } by {
    splits_at_pins(hub, at, pinned, seating.candidates, other)
  }
}

// Queues are filled in order, and `current` has been given `added` agents so far.
spec fn still_vacant(vacancies: [Size], queue: Int, current: Int, added: Int) -> Int {
  if queue < current { return 0 }
  (vacancies.get(queue) else 0) - if queue == current { added } else { 0 }
}
