// Turns a hub's day into a plan. It checks the hub, and seats each half hour by itself. If any
// promise is daily, it then searches across the day, and settles what that finds.
import ./clock { HalfHour }
import ./contracts { Contracts }
import ./day_search/search
import ./hub { Hub, NameKind }
import ./outlook
import ./pins
import ./placement
import ./plans { HalfHourPlan, Plan, is_sound }
import ./rules
import ./settling
import ./slot { Slot }
import ./spelling

pub const default_effort = 200

// `effort` limits each half hour's search for the overloaded queues that are best to rescue, and
// the search across the day. It only affects the penalty, and every rule holds even with 0.
pub fn plan(hub: Hub, effort: Size = default_effort) -> Plan {
  claim if succeeds { rules.has_distinct_names(hub) }
  claim if succeeds {
    every kind: NameKind { rules.has_one_spelling_of_each(hub, kind) }
  }

  claim if succeeds { rules.has_good_pins(hub) }

  // A pinned agent is never moved or left spare.
  claim if succeeds {
    every each in result.half_hours { rules.keeps_pins(hub, each.at, each.seats) }
  }

  // Each half hour in which a queue is open is planned, and only once.
  claim if succeeds {
    every at: HalfHour {
      if hub.queues.any(queue => queue.forecast.has(at)) {
        result.half_hours.any(each => each.at == at)
      }
    }
  }

  claim if succeeds {
    every i in 1..result.half_hours.size {
      result.half_hours[i - 1].at.half_hours < result.half_hours[i].at.half_hours
    }
  }

  claim if succeeds {
    every each in result.half_hours { rules.has_allowed_seats(hub, each) }
  }

  claim if succeeds {
    every each in result.half_hours {
      rules.has_honest_outlooks(hub, each.at, each.seats, each.outlooks)
    }
  }

  // No minimum is left short to save a penalty.
  claim if succeeds {
    every each in result.half_hours { rules.fills_minimums(hub, each.at, each.seats) }
  }

  // Nobody is spare who could help with a missed promise, even by way of swaps.
  claim if succeeds {
    every each in result.half_hours { rules.wastes_nobody(hub, each) }
  }

  claim if succeeds { rules.helps_missed_days(hub, result) }
  claim if succeeds { rules.has_honest_days(hub, result.daily_outlooks) }

  // The penalty adds up those of the half hours, and one for each daily queue.
  claim if succeeds {
    result.penalty.units
      == result.half_hours.sum(each => rules.cents_due(each.outlooks))
        + rules.cents_due_daily(result.daily_outlooks)
  }

  claim if succeeds {
    if hub.queues.any(queue => rules.has_a_day(queue)) {
      result.possible_saving <= result.penalty
    } else {
      result.possible_saving.units == result.half_hours.sum(each => each.possible_saving.units)
    }
  }

  // Planning for the whole day never costs more. This is checked on every call.
  claim if succeeds { result.penalty <= seated_half_hourly(hub, effort).penalty }

  spelling.refuse_repeated_names(hub)
  spelling.refuse_second_spellings(hub)
  pins.refuse_bad_pins(hub)
  half_hourly = seated_half_hourly(hub, effort)
  if not hub.queues.any(queue => queue.is_daily()) { return half_hourly }
  plan_whole_day(hub, half_hourly, effort)
}

// Chooses the seats as if every promise were judged half-hourly, and charges each as it really is.
internal fn seated_half_hourly(hub: Hub, effort: Size) -> Plan {
  proved require rules.has_good_pins(hub)
  claim if succeeds { is_sound(hub, result) }
  claim if succeeds {
    result.possible_saving.units == result.half_hours.sum(each => each.possible_saving.units)
  }

  var half_hours = List<HalfHourPlan>()
  times = hub.open_half_hours()
  for done, at in times {
    invariant half_hours.size == done and every index, each in half_hours {
      each.at == times[index] and plans.is_sound_half_hour(hub, each)
    }

    // Unlike a search across the day, this only needs one slot in memory at a time.
    slot = Slot.new(hub, at)
    half_hours.push(placement.seat(hub, slot, slot.search_alone(hub.queues, effort), half_hours))
  }

  plans.whole_day(hub, half_hours)
}

// The search across the day only proposes numbers, so the rules don't depend on it.
fn plan_whole_day(hub: Hub, half_hourly: Plan, effort: Size) -> Plan {
  proved require rules.has_good_pins(hub)
  claim if succeeds {
    is_sound(hub, result) and rules.helps_missed_days(hub, result)
  }

  claim if succeeds {
    result.possible_saving <= result.penalty <= half_hourly.penalty
  }

  terms = Contracts.new(hub)
  start = terms.unpinned_counts(half_hourly)
  found = search.best_counts(terms, start, effort)
  var made = settling.with_leftovers_in_order(hub, terms, found.counts)

  // A lower penalty can come to more once each amount has been rounded.
  if made.penalty > half_hourly.penalty {
    made = settling.with_leftovers_in_order(hub, terms, start)
  }

  if made.penalty > half_hourly.penalty { panic("settling never raises a penalty") }

  // For the same reason, the penalty can be less than the saving, which is rounded whole.
  made.possible_saving = min(outlook.as_money(found.possible_saving), made.penalty)
  made
}
