// Lists the ways to divide one half hour's agents that a day's lowest penalty could need.
import ../seating { Seating }
import ../slot { Slot }

// Returns the numbers that fill the most of the minimums, in which each queue's last agent is of
// some use, and no queue could have another who is. Those are enough to try, since another agent
// never costs anything. Returns none if that takes more steps than the limit, where a step is about
// the work of seating one agent.
internal fn worth_trying(slot: Slot, limit: i128) -> List<List<Size>>? {
  var listing = Listing { slot, counts: List.filled(slot.services.size, 0), steps_left: limit }
  listing.continue_from(0, slot.empty)
  if listing.steps_left < 0 { none } else { listing.found }
}

type Listing {
  slot: read Slot,
  counts: List<Size>,
  steps_left: i128,
  found: List<List<Size>> = [],
  most_filled: Int = 0,  // of the minimums' seats
}

// The agent who brings the queue to this number fills its minimum, or lowers what it owes.
fn Listing.is_of_use(self, queue: Size, count: Size) -> Bool {
  owed = @slot.services[queue].owed
  count < owed.size and (count <= @slot.services[queue].minimum or owed[count] < owed[count - 1])
}

// The queues before this one have been seated, and the others have nobody yet.
fn Listing.continue_from(edit self, first: Size, seating: Seating) {
  @finish(seating)
  for queue in first..@counts.size - 1 {
    var more = copy seating
    for count in 1..@slot.services[queue].owed.size {
      @steps_left -= 1
      if @steps_left < 0 or not more.add_agent(queue) { break }
      if not @is_of_use(queue, count) { continue }
      @counts[queue] = count
      @continue_from(queue + 1, more)
    }

    @counts[queue] = 0
  }
}

// The last queue takes all that it can use.
fn Listing.finish(edit self, take seating: Seating) {
  // This is for copying the seating, and for trying each queue.
  @steps_left -= seating.seats.size / 16 + 4 * @counts.size
  last = @counts.size - 1
  @counts[last] = 0
  for count in 1..@slot.services[last].owed.size {
    @steps_left -= 1
    if not seating.add_agent(last) { break }
    if @is_of_use(last, count) { @counts[last] = count }
  }

  var filled = 0
  for queue, count in @counts[..] {
    if @is_of_use(queue, count + 1) and seating.add_agent(queue) { return }
    filled += min(count, @slot.services[queue].minimum)
  }

  if filled > @most_filled {
    @most_filled = filled
    @found.clear()
  }

  if filled == @most_filled { @found.push(copy @counts) }
}
