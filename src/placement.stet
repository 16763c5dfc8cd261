// Turns one half hour's numbers into seats. The rules hold for any numbers that its slot accepts,
// whichever search they came from.
import ./allocation { Allocation }
import ./clock { HalfHour }
import ./hub { Hub }
import ./matching { count_at }
import ./outlook
import ./plans { HalfHourPlan }
import ./preferences
import ./rules
import ./seating { Seating }
import ./slot { Slot, lists_the_unpinned }

part proofs/placement

// `earlier` has the half hours that have been seated so far.
internal fn seat(
  hub: Hub,
  slot: Slot,
  allocated: Allocation,
  earlier: [HalfHourPlan],
) -> HalfHourPlan {
  proved require rules.has_good_pins(hub) and slot.describes(hub)
  proved require slot.accepts(allocated.counts)
  claim if succeeds {
    result.at == slot.at and rules.has_allowed_seats(hub, result)
  }

  claim if succeeds {
    rules.has_honest_outlooks(hub, slot.at, result.seats, result.outlooks)
  }

  claim if succeeds { rules.fills_minimums(hub, slot.at, result.seats) }
  claim if succeeds { rules.wastes_nobody(hub, result) }
  claim if succeeds {
    every index, queue in hub.queues {
      if rules.has_a_day(queue)
          and slot.satisfies(allocated.counts, index, slot.services[index].needed_for_limit) {
        rules.has_all_help(hub, result, index)
      }
    }
  }

  (at, counts) = (slot.at, allocated.counts)
  earlier_seats: List<Size?> = if earlier.last() is some(last) { last.seats } else { [] }

  // The first seating's swaps may move people needlessly, or pass someone over. The seats that undo
  // this are only a proposal, so the rules don't depend on them.
  var first = copy slot.empty, seating = copy slot.empty
  fill(edit first, counts, earlier_seats)
  fill(edit seating, counts, preferences.preferred_seats(first, earlier_seats))
  pinned_seats = slot.pinned_seats
  seats = List.filled_by(hub.agents.size, agent => pinned_seats[agent] else seating.seats[agent])
  proof seats_carry_over(hub, at, pinned_seats, seating, seats)
  proof minimums_carry_over(hub, at, pinned_seats, seating, seats, slot.minimums(), counts)
  proof help_carries_over(hub, at, pinned_seats, seating, seats, counts)
  HalfHourPlan {
    at,
    seats,
    outlooks: plans.outlooks(hub, at, seats),
    possible_saving: outlook.as_money(allocated.possible_saving),
  }
}

// Agents start from their preferred seats, where those are allowed, and swaps fill the rest.
fn fill(edit seating: Seating, counts: [Size], preferred_seats: [Size?]) {
  proved require seating.is_empty() and counts.size == seating.candidates.size
  proved require matching.can_be_met(seating.candidates, counts)
  claim seating.follows(old seating)
  claim every queue, count in counts { count_at(seating.seats, queue) == count }

  var vacancies = copy counts
  for agent, preferred in preferred_seats {
    invariant every each, count in counts {
      count_at(seating.seats, each) + vacancies[each] == count
    }

    queue = preferred else continue
    if vacancies[queue] > 0 and seating.seat(agent, queue) { vacancies[queue] -= 1 }
  }

  for queue, count in vacancies {
    for added in 0..count {
      invariant every each in 0..counts.size {
        counts[each] - count_at(seating.seats, each) == still_vacant(vacancies, each, queue, added)
      }

      is_added = seating.add_agent(queue)

      // The counts came from a seating, so swaps reach them.
      prove is_added by {
        if not is_added {
          matching.closed_group_has_its_counts(
            seating.candidates, seating.seats, seating.is_exhausted, counts, queue,
          )
        }
      }
    }
  }
}
