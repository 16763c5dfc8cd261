// Turns the numbers that the day's search proposes into a plan that keeps every rule, whatever
// those numbers are.
import ./contracts { Contracts, Counts }
import ./hub { Hub }
import ./placement
import ./plans { HalfHourPlan, Plan, is_sound }
import ./rules

// Whoever a daily queue gains in one half hour may leave someone saving nothing in another, so the
// leftovers are shared again until none of them goes elsewhere. This ends, since they only ever
// move up the order of the queues that are below their percent.
internal fn with_leftovers_in_order(hub: Hub, terms: Contracts, take counts: Counts) -> Plan {
  proved require rules.has_good_pins(hub) and terms.describes(hub)
  claim if succeeds {
    is_sound(hub, result) and rules.helps_missed_days(hub, result)
  }

  loop {
    made = with_missed_days_helped(hub, terms, counts)
    seated_counts = terms.unpinned_counts(made)
    counts = terms.with_leftovers_shared(seated_counts)
    if not has_any_gain(seated_counts, counts) { return made }
  }
}

fn has_any_gain(before: Counts, after: Counts) -> Bool {
  for index, counts in after {
    for queue, count in counts {
      if count > before[index][queue] { return true }
    }
  }

  false
}

// Only a seated day shows which daily promises are missed. So this seats it again and again, giving
// spare agents to those queues and taking back any surplus, which frees others in turn. This ends,
// since a promise that's kept stays kept, and nobody is taken from a half hour that needs them for
// its percent.
fn with_missed_days_helped(hub: Hub, terms: Contracts, take counts: Counts) -> Plan {
  proved require rules.has_good_pins(hub) and terms.describes(hub)
  claim if succeeds {
    is_sound(hub, result) and rules.helps_missed_days(hub, result)
  }

  var is_behind = List.filled(hub.queues.size, false)
  loop {
    made = seated(hub, terms, counts, is_behind)
    is_missed = made.daily_outlooks.map(daily => daily?.status == :missed)
    seated_counts = terms.unpinned_counts(made)
    counts = terms.without_surplus(seated_counts)
    if counts == seated_counts and is_missed == is_behind { return made }
    is_behind = is_missed
  }
}

// Seats these numbers, and shares out those who are left. A queue is behind if it's taken to miss
// its day's promise.
fn seated(hub: Hub, terms: Contracts, counts: Counts, is_behind: [Bool]) -> Plan {
  proved require rules.has_good_pins(hub) and terms.describes(hub)
  claim if succeeds { is_sound(hub, result) }
  claim if succeeds {
    every each in result.half_hours { helps_those_behind(hub, each, is_behind) }
  }

  var half_hours = List<HalfHourPlan>()
  for index, slot in terms.slots {
    invariant half_hours.size == index and every earlier, each in half_hours {
      each.at == terms.slots[earlier].at and plans.is_sound_half_hour(hub, each)
    }

    half_hours.push(placement.seat(hub, slot, slot.top_up(counts[index], is_behind), half_hours))
  }

  plans.whole_day(hub, half_hours)
}

spec fn helps_those_behind(hub: Hub, made: HalfHourPlan, is_behind: [Bool]) -> Bool {
  every index, queue in hub.queues {
    if rules.has_a_day(queue) and is_behind.get(index) == true {
      rules.has_all_help(hub, made, index)
    }
  }
}
