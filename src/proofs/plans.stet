// What a sound plan is, and the lemmas that the proof of its total uses.
part of plans

// All that holds of a plan, wherever its numbers came from. `planner.plan` spells it out.
pub spec fn is_sound(hub: Hub, made: Plan) -> Bool {
  every at: HalfHour {
    if hub.queues.any(queue => queue.forecast.has(at)) {
      made.half_hours.any(each => each.at == at)
    }
  }
    and every i in 1..made.half_hours.size {
      made.half_hours[i - 1].at.half_hours < made.half_hours[i].at.half_hours
    }
    and every each in made.half_hours { is_sound_half_hour(hub, each) }
    and rules.has_honest_days(hub, made.daily_outlooks)
    and made.penalty.units
      == made.half_hours.sum(each => rules.cents_due(each.outlooks))
        + rules.cents_due_daily(made.daily_outlooks)
}

pub spec fn is_sound_half_hour(hub: Hub, made: HalfHourPlan) -> Bool {
  rules.has_allowed_seats(hub, made)
    and rules.has_honest_outlooks(hub, made.at, made.seats, made.outlooks)
    and rules.fills_minimums(hub, made.at, made.seats)
    and rules.wastes_nobody(hub, made)
}

proof fn penalties_add_up(half_hours: [HalfHourPlan]) {
  claim half_hours
      .flat_map(each => each.outlooks.filter_map(open => open?.penalty))
      .sum(amount => amount.units)
    == half_hours.sum(each => rules.cents_due(each.outlooks))

  last = half_hours.last() else return
  penalties_add_up(half_hours[..half_hours.size - 1])
  open_penalties_add_up(last.outlooks)
}

proof fn open_penalties_add_up(outlooks: [Outlook?]) {
  claim outlooks.filter_map(open => open?.penalty).sum(amount => amount.units)
    == rules.cents_due(outlooks)

  if outlooks.size > 0 { open_penalties_add_up(outlooks[..outlooks.size - 1]) }
}

proof fn daily_penalties_add_up(outlooks: [DailyOutlook?]) {
  claim outlooks.filter_map(daily => daily?.penalty).sum(amount => amount.units)
    == rules.cents_due_daily(outlooks)

  if outlooks.size > 0 { daily_penalties_add_up(outlooks[..outlooks.size - 1]) }
}
