// A plan, and the figures that it gives. Each queue's come from the final seats alone, so they hold
// however the seats were chosen. Agents and queues are known by their positions in the hub's lists.
import ./clock { HalfHour }
import ./hub { Hub, Money, Percent, Queue }
import ./outlook { DailyOutlook, Outlook, PenaltyTooLarge, Tally, is_enough_if_open }
import ./rules

part proofs/plans

pub data Plan {
  half_hours: List<HalfHourPlan>,            // those in which any queue is open, in order
  daily_outlooks: List<DailyOutlook?> = [],  // each queue's, or none unless it's daily and opens
  penalty: Money,
  possible_saving: Money,  // the most that more effort could save, which is 0 if this is the best
}

pub data HalfHourPlan {
  at: HalfHour,
  seats: List<Size?>,        // each agent's queue, or none if they're spare or off shift
  outlooks: List<Outlook?>,  // each queue's outlook, or none if it's closed
  possible_saving: Money,    // 0 if the hub has a daily queue, since only the day then has one
}

internal fn outlooks(hub: Hub, at: HalfHour, seats: [Size?]) -> List<Outlook?> {
  claim if succeeds { rules.has_honest_outlooks(hub, at, seats, result) }
  claim if succeeds {
    every index, queue in hub.queues {
      every percent: Percent {
        if result[index] is some(given)
            and is_enough_if_open(queue, at, seats.count(seat => seat == index), percent) {
          rules.reaches(given, percent)
        }
      }
    }
  }

  var all = List<Outlook?>()
  for index, queue in hub.queues {
    if queue.forecast.get(at) is some(forecast) {
      agents = seats.count(seat => seat == index)
      all.push(outlook.estimate(queue, forecast, agents, hub.agents.size))
    } else {
      all.push(none)
    }
  }

  all
}

// Judges the daily promises, and adds up the amounts.
internal fn whole_day(hub: Hub, take half_hours: List<HalfHourPlan>) -> Plan {
  claim if succeeds { result.half_hours == half_hours }
  claim if succeeds { rules.has_honest_days(hub, result.daily_outlooks) }
  claim if succeeds {
    result.penalty.units
      == result.half_hours.sum(each => rules.cents_due(each.outlooks))
        + rules.cents_due_daily(result.daily_outlooks)
  }

  claim if succeeds {
    result.possible_saving.units == result.half_hours.sum(each => each.possible_saving.units)
  }

  daily_outlooks = judge_days(hub, half_hours)
  proof penalties_add_up(half_hours)
  proof daily_penalties_add_up(daily_outlooks)
  penalty = total(
    half_hours.flat_map(each => each.outlooks.filter_map(open => open?.penalty))
      + daily_outlooks.filter_map(daily => daily?.penalty)
  )

  possible_saving = total(half_hours.map(each => each.possible_saving))
  Plan { half_hours, daily_outlooks, penalty, possible_saving }
}

fn total(amounts: [Money]) -> Money {
  claim if succeeds { result.units == amounts.sum(amount => amount.units) }

  var sum: Money = 0
  for amount in amounts { sum = sum.checked_add(amount) else fail PenaltyTooLarge {} }
  sum
}

fn judge_days(hub: Hub, half_hours: [HalfHourPlan]) -> List<DailyOutlook?> {
  claim if succeeds { rules.has_honest_days(hub, result) }

  var all = List<DailyOutlook?>()
  for index, queue in hub.queues {
    if queue.is_daily() {
      all.push(tally(queue, index, half_hours).outlook(queue.promise))
    } else {
      all.push(none)
    }
  }

  all
}

fn tally(queue: Queue, index: Size, half_hours: [HalfHourPlan]) -> Tally {
  var sum = Tally.new()
  for half_hour in half_hours {
    forecast = queue.forecast.get(half_hour.at) else continue
    agents = half_hour.seats.count(seat => seat == index)
    levels = queue.workload(forecast).service_levels(queue.promise.within_seconds, agents)
    sum.add(forecast.calls, levels[agents])
  }

  sum
}
