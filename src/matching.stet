// What's true of every way to seat agents at queues, however it was found. This is only for proofs.

pub spec fn count_at(seats: [Size?], queue: Int) -> Int { seats.count(seat => seat == queue) }

// Everyone who's seated is a candidate of their queue.
pub spec fn fits(candidates: [List<Size>], seats: [Size?]) -> Bool {
  every agent, seat in seats {
    if seat is some(queue) { queue < candidates.size and candidates[queue].has(agent) }
  }
}

pub spec fn is_within(seat: Size?, group: [Bool]) -> Bool {
  seat is some(queue) and queue < group.size and group[queue]
}

// A group of queues is closed if everyone who may serve any of them is already seated within it.
pub spec fn is_closed(candidates: [List<Size>], seats: [Size?], group: [Bool]) -> Bool {
  group.size == candidates.size and every queue, agents in candidates {
    if group[queue] {
      every agent in agents { agent < seats.size and is_within(seats[agent], group) }
    }
  }
}

// No seating gives this queue more than its count, unless it gives another queue less than its own.
pub spec fn is_full(candidates: [List<Size>], counts: [Int], queue: Int) -> Bool {
  every other: List<Size?> {
    if fits(candidates, other) and gives_at_least(other, counts) {
      counts.get(queue) == count_at(other, queue)
    }
  }
}

pub spec fn gives_at_least(seats: [Size?], counts: [Int]) -> Bool {
  every queue, count in counts { count_at(seats, queue) >= count }
}

pub spec fn can_be_met(candidates: [List<Size>], counts: [Int]) -> Bool {
  any seats: List<Size?> { fits(candidates, seats) and gives_at_least(seats, counts) }
}

pub spec fn counts_of(seats: [Size?], queue_count: Int) -> List<Int> {
  claim result.size == max(queue_count, 0)
  claim every queue, count in result { count == count_at(seats, queue) }

  range_list(0, queue_count).map(queue => count_at(seats, queue))
}

pub spec fn short_by(minimums: [Int], counts: [Int], queue: Int) -> Int {
  max((minimums.get(queue) else 0) - (counts.get(queue) else 0), 0)
}

// The seats that the minimums lack, in all.
pub spec fn lacking(minimums: [Int], counts: [Int]) -> Int {
  range_list(0, minimums.size).sum(queue => short_by(minimums, counts, queue))
}

// No seating fills more of the minimums' seats than these counts do.
pub spec fn fills_minimums(candidates: [List<Size>], minimums: [Int], counts: [Int]) -> Bool {
  every other: List<Size?> {
    if fits(candidates, other) {
      lacking(minimums, counts) <= lacking(minimums, counts_of(other, minimums.size))
    }
  }
}

spec fn count_if_within(seats: [Size?], group: [Bool], queue: Int) -> Int {
  if group.get(queue) == true { count_at(seats, queue) } else { 0 }
}

spec fn group_total(seats: [Size?], group: [Bool]) -> Int {
  range_list(0, group.size).sum(queue => count_if_within(seats, group, queue))
}

proof fn total_counts_each_agent_once(seats: [Size?], group: [Bool]) {
  claim group_total(seats, group) == seats.count(seat => is_within(seat, group))

  last = seats.last() else return
  earlier = seats[..seats.size - 1]
  queues = range_list(0, group.size)
  total_counts_each_agent_once(earlier, group)

  if last is some(at) and at < group.size {
    sum_differs_at(
      queues,
      at,
      queue => count_if_within(seats, group, queue),
      queue => count_if_within(earlier, group, queue),
    )
  }
}

proof fn same_agents_count_no_less(seats: [Size?], other: [Size?], group: [Bool]) {
  require every agent, seat in other {
    if is_within(seat, group) { agent < seats.size and is_within(seats[agent], group) }
  }

  claim other.count(seat => is_within(seat, group)) <= seats.count(seat => is_within(seat, group))
  decreases seats.size + other.size

  if other.size > seats.size {
    same_agents_count_no_less(seats, other[..other.size - 1], group)
  } else if seats.size > other.size {
    same_agents_count_no_less(seats[..seats.size - 1], other, group)
  } else if seats.size > 0 {
    same_agents_count_no_less(seats[..seats.size - 1], other[..other.size - 1], group)
  }
}

// A closed group already has everyone who may serve it, so no seating gives it more.
proof fn closed_group_cannot_grow(
  candidates: [List<Size>],
  seats: [Size?],
  group: [Bool],
  other: [Size?],
) {
  require is_closed(candidates, seats, group), fits(candidates, other)
  claim group_total(other, group) <= group_total(seats, group)

  // Both totals count agents, and whoever is in the group under `other` is in it already.
  total_counts_each_agent_once(seats, group)
  total_counts_each_agent_once(other, group)
  same_agents_count_no_less(seats, other, group)
}

pub proof fn closed_group_is_full(
  candidates: [List<Size>],
  seats: [Size?],
  group: [Bool],
  queue: Size,
) {
  require is_closed(candidates, seats, group), queue < group.size, group[queue]
  claim is_full(candidates, counts_of(seats, group.size), queue)

  queues = range_list(0, group.size)
  prove every other: List<Size?> {
    if fits(candidates, other) and gives_at_least(other, counts_of(seats, group.size)) {
      count_at(other, queue) == count_at(seats, queue)
    }
  } by {
    closed_group_cannot_grow(candidates, seats, group, other)
    gain = count_at(other, queue) - count_at(seats, queue)
    sum_differs_at(
      queues,
      queue,
      each => count_if_within(seats, group, each),
      each => count_if_within(seats, group, each) + if each == queue { gain } else { 0 },
    )
    sum_le(
      queues,
      each => count_if_within(seats, group, each) + if each == queue { gain } else { 0 },
      each => count_if_within(other, group, each),
    )
  }
}

// On the way to counts that some seating meets, a queue can't be exhausted before it has its own.
pub proof fn closed_group_has_its_counts(
  candidates: [List<Size>],
  seats: [Size?],
  group: [Bool],
  counts: [Int],
  queue: Size,
) {
  require is_closed(candidates, seats, group), queue < group.size, group[queue]
  require counts.size == group.size, can_be_met(candidates, counts)
  require every each, count in counts { count_at(seats, each) <= count }
  claim count_at(seats, queue) == counts[queue]

  closed_group_is_full(candidates, seats, group, queue)
}

pub proof fn has_at_most_its_candidates(candidates: [List<Size>], seats: [Size?], queue: Int) {
  require fits(candidates, seats), 0 <= queue < candidates.size
  claim count_at(seats, queue) <= candidates[queue].count(agent => agent < seats.size)

  if seats.size > 0 {
    has_at_most_its_candidates(candidates, seats[..seats.size - 1], queue)
  }
}

pub proof fn lacks_no_more(minimums: [Int], before: [Int], after: [Int]) {
  require before.size == minimums.size, after.size == minimums.size
  require every queue, minimum in minimums { after[queue] >= min(before[queue], minimum) }
  claim lacking(minimums, after) <= lacking(minimums, before)
}

// If nobody is seated beyond a minimum, then a closed group can only fill one of its seats by
// emptying another.
pub proof fn closed_group_fills_minimums(
  candidates: [List<Size>],
  minimums: [Int],
  seats: [Size?],
  counts: [Int],
  group: [Bool],
) {
  require is_closed(candidates, seats, group),
    minimums.size == group.size,
    counts.size == group.size
  require every queue, count in counts {
    count == count_at(seats, queue)
      and count <= minimums[queue]
      and (group[queue] or count == min(minimums[queue], candidates[queue].size))
  }

  claim fills_minimums(candidates, minimums, counts)

  queues = range_list(0, group.size)
  prove every other: List<Size?> {
    if fits(candidates, other) {
      lacking(minimums, counts) <= lacking(minimums, counts_of(other, minimums.size))
    }
  } by {
    closed_group_cannot_grow(candidates, seats, group, other)
    prove every queue in queues { count_at(other, queue) <= candidates[queue].size } by {
      has_at_most_its_candidates(candidates, other, queue)
    }

    sum_le(
      queues,
      queue => short_by(minimums, counts, queue) + count_if_within(seats, group, queue),
      queue => short_by(minimums, counts_of(other, minimums.size), queue)
        + count_if_within(other, group, queue),
    )
  }
}
