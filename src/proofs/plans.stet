// The lemmas that the proof of a plan's total uses.
part of plans

proof fn penalties_add_up(half_hours: [HalfHourPlan]) {
  claim half_hours
      .flat_map(each => each.outlooks.filter_map(open => open?.penalty))
      .sum(amount => amount.units)
    == half_hours.sum(each => rules.cents_due(each.outlooks))

  last = half_hours.last() else return
  penalties_add_up(half_hours[..half_hours.size - 1])
  open_penalties_add_up(last.outlooks)
}

proof fn open_penalties_add_up(outlooks: [Outlook?]) {
  claim outlooks.filter_map(open => open?.penalty).sum(amount => amount.units)
    == rules.cents_due(outlooks)

  if outlooks.size > 0 { open_penalties_add_up(outlooks[..outlooks.size - 1]) }
}

proof fn daily_penalties_add_up(outlooks: [DailyOutlook?]) {
  claim outlooks.filter_map(daily => daily?.penalty).sum(amount => amount.units)
    == rules.cents_due_daily(outlooks)

  if outlooks.size > 0 { daily_penalties_add_up(outlooks[..outlooks.size - 1]) }
}
