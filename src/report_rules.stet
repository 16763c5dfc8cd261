// The rules that every report is proved to keep. Like those for plans, they call none of the code
// that they judge.
import ./clock { HalfHour }
import ./hub { Agent, Forecast, Hub, Name, NameKind, Queue }
import ./outlook { DailyOutlook }
import ./plans { HalfHourPlan, Plan }
import ./report { DailyPromise, MissedPromise, Report, Roster, Staffing, UnfilledMinimum }
import ./rules
import ./spelling { NameUse }

// These first rules are what a reader relies on, who has the hub and the report but not the plan.

// A queue that's open has a line in that half hour's roster, and its troubles are listed.
pub spec fn covers(report: Report, queue: Queue, at: HalfHour) -> Bool {
  forecast = queue.forecast.get(at) else return true
  any roster in report.half_hours {
    roster.at == at and any line in roster.queues {
      line.queue == queue.name
        and has_honest_status(line, queue, forecast)
        and warns_of_miss(report.missed_promises, line, at)
        and warns_of_shortfall(report.unfilled_minimums, line, at, rules.minimum_at(queue, at))
    }
  }
}

// The status goes by the agents whom the line names.
pub spec fn has_honest_status(line: Staffing, queue: Queue, forecast: Forecast) -> Bool {
  is_overloaded = rules.has_too_much_work(queue, forecast, line.agents.size)
  is_daily = queue.promise.judged_by == :day
  (line.status == :overloaded) == is_overloaded
    and (line.status == :daily) == (is_daily and not is_overloaded)
    and (line.status == :kept)
      == (not is_daily and not is_overloaded and line.answered_in_time >= queue.promise.percent)
}

pub spec fn warns_of_miss(rows: [MissedPromise], line: Staffing, at: HalfHour) -> Bool {
  line.status is :kept | :daily or any row in rows {
    row.at == at and row.queue == line.queue and row.status == line.status
  }
}

pub spec fn warns_of_shortfall(
  rows: [UnfilledMinimum],
  line: Staffing,
  at: HalfHour,
  minimum: Int,
) -> Bool {
  line.agents.size >= minimum or any row in rows {
    row.at == at and row.queue == line.queue and row.short_by == minimum - line.agents.size
  }
}

// Each daily queue that opens has one row, in the hub's order, and no other queue has any.
pub spec fn lists_daily_promises(rows: [DailyPromise], queues: [Queue]) -> Bool {
  daily = queues.filter(queue => rules.has_a_day(queue))
  rows.size == daily.size and every i, row in rows {
    row.queue == daily[i].name
      and row.promised == daily[i].promise.percent
      and (row.status == :kept) == (row.answered_in_time >= row.promised)
  }
}

pub spec fn names_only_allowed_agents(roster: Roster, hub: Hub) -> Bool {
  every line in roster.queues {
    any queue in hub.queues {
      queue.name == line.queue and every name in line.agents {
        any agent in hub.agents {
          agent.name == name and rules.is_allowed(agent, queue, roster.at)
        }
      }
    }
  }
}

// Whoever is pinned is named on their queue's line, and isn't listed as spare.
pub spec fn names_pinned_agents(roster: Roster, hub: Hub) -> Bool {
  every agent in hub.agents {
    every queue in hub.queues {
      if rules.is_pinned(agent, queue, roster.at) {
        not roster.spare.has(agent.name)
          and any line in roster.queues { line.queue == queue.name and line.agents.has(agent.name) }
      }
    }
  }
}

pub spec fn names_nobody_at_two_queues(roster: Roster) -> Bool {
  every line in roster.queues {
    every other in roster.queues {
      every name in line.agents {
        if other.agents.has(name) { other.queue == line.queue }
      }
    }
  }
}

// Every name that matches nothing is listed once, with all of its users, and no other name is.
pub spec fn lists_unmatched_names(rows: [NameUse], hub: Hub) -> Bool {
  rows.all_distinct(row => (row.kind, row.name))
    and every row in rows {
      matches_nothing(hub, row.kind, row.name) and has_its_users(row, hub)
    }
    and every kind: NameKind {
      every name: Name {
        if matches_nothing(hub, kind, name) {
          rows.any(row => row.kind == kind and row.name == name)
        }
      }
    }
}

pub spec fn matches_nothing(hub: Hub, kind: NameKind, name: Name) -> Bool {
  has_queue = hub.queues.any(queue => rules.queue_uses(queue, kind, name))
  has_agent = hub.agents.any(agent => rules.agent_uses(agent, kind, name))
  (has_agent and not has_queue) or (has_queue and not has_agent and kind != :client)
}

pub spec fn has_its_users(row: NameUse, hub: Hub) -> Bool {
  row.queues == queues_using(hub.queues, row.kind, row.name)
    and row.agents == agents_using(hub.agents, row.kind, row.name)
}

pub spec fn queues_using(queues: [Queue], kind: NameKind, name: Name) -> List<Text> {
  queues.filter(queue => rules.queue_uses(queue, kind, name)).map(queue => queue.name)
}

pub spec fn agents_using(agents: [Agent], kind: NameKind, name: Name) -> List<Text> {
  agents.filter(agent => rules.agent_uses(agent, kind, name)).map(agent => agent.name)
}

// Nobody is barred from every queue by whom they're dedicated to, without the reader being told.
pub proof fn nobody_is_shut_out_unnoticed(rows: [NameUse], hub: Hub, agent: Agent) {
  require lists_unmatched_names(rows, hub), hub.agents.has(agent), not hub.queues.is_empty()
  require every queue in hub.queues { rules.is_lent(agent, queue) }
  claim any row in rows {
    row.name == agent.dedicated_to and row.agents.has(agent.name)
  }
}

// Nor does a queue go without, for a language that nobody is down as speaking.
pub proof fn no_queue_lacks_speakers_unnoticed(rows: [NameUse], hub: Hub, queue: Queue) {
  require lists_unmatched_names(rows, hub), hub.queues.has(queue)
  require every agent in hub.agents { not agent.languages.has(queue.language) }
  claim any row in rows { row.name == queue.language and row.queues.has(queue.name) }
}

// The rest compare a report with its plan.

// The report has all that the plan holds, and nothing that it doesn't.
pub spec fn shows_plan(report: Report, hub: Hub, plan: Plan) -> Bool {
  report.half_hours.size == plan.half_hours.size
    and every i, made in plan.half_hours {
      shows_roster(report.half_hours[i], hub, made)
        and has_every_miss(report.missed_promises, hub, made)
        and has_every_shortfall(report.unfilled_minimums, hub, made)
    }
    and every row in report.missed_promises {
      any made in plan.half_hours { is_real_miss(row, hub, made) }
    }
    and every row in report.unfilled_minimums {
      any made in plan.half_hours { is_real_shortfall(row, hub, made) }
    }
    and shows_days(report.daily_promises, hub, plan.daily_outlooks)
    and report.penalty == plan.penalty
    and report.possible_saving == plan.possible_saving
}

// Each open queue has one line, and whoever is at work without a seat is spare.
pub spec fn shows_roster(roster: Roster, hub: Hub, made: HalfHourPlan) -> Bool {
  roster.at == made.at
    and roster.queues.size == made.outlooks.count(outlook => outlook is not none)
    and every queue, outlook in made.outlooks {
      if outlook is not none {
        any line in roster.queues { shows_queue(line, hub, made, queue) }
      }
    }
    and every line in roster.queues {
      any queue in 0..made.outlooks.size { shows_queue(line, hub, made, queue) }
    }
    and roster.spare == spare_names(hub, made, hub.agents.size)
}

pub spec fn shows_queue(line: Staffing, hub: Hub, made: HalfHourPlan, queue: Int) -> Bool {
  hub.queues.get(queue)?.name == line.queue
    and line.agents == team_names(hub, made.seats, queue, hub.agents.size)
    and made.outlooks.get(queue) is some(some(outlook))
    and line.status == outlook.status
    and line.answered_in_time == outlook.answered_in_time
    and line.penalty == outlook.penalty
}

// Of the hub's first `count` agents, those who are seated at the queue.
pub spec fn team_names(hub: Hub, seats: [Size?], queue: Int, count: Int) -> List<Text> {
  claim if 0 <= count <= seats.size and count <= hub.agents.size {
    result.size == seats[..count].count(seat => seat == queue)
  }

  claim every name in result {
    any index, agent in hub.agents {
      agent.name == name and seats.get(index) is some(some(seat)) and seat == queue
    }
  }

  claim every index, agent in hub.agents {
    if index < count and seats.get(index) is some(some(seat)) and seat == queue {
      result.has(agent.name)
    }
  }

  if count <= 0 { return [] }
  earlier = team_names(hub, seats, queue, count - 1)
  agent = hub.agents.get(count - 1) else return earlier
  if seats.get(count - 1) is some(some(seat)) and seat == queue {
    earlier + [agent.name]
  } else {
    earlier
  }
}

pub spec fn spare_names(hub: Hub, made: HalfHourPlan, count: Int) -> List<Text> {
  claim every name in result {
    any index, agent in hub.agents { agent.name == name and made.seats.get(index) is some(none) }
  }

  if count <= 0 { return [] }
  earlier = spare_names(hub, made, count - 1)
  agent = hub.agents.get(count - 1) else return earlier
  is_spare = made.seats.get(count - 1) is some(none) and rules.is_at_work(agent, made.at)
  if is_spare { earlier + [agent.name] } else { earlier }
}

pub spec fn shows_miss(row: MissedPromise, hub: Hub, made: HalfHourPlan, index: Int) -> Bool {
  hub.queues.get(index) is some(queue)
    and made.outlooks.get(index) is some(some(outlook))
    and outlook.status is :missed | :overloaded
    and row.at == made.at
    and row.queue == queue.name
    and row.status == outlook.status
    and row.promised == queue.promise.percent
    and row.answered_in_time == outlook.answered_in_time
    and row.agents == outlook.agents
    and row.agents_needed == outlook.agents_needed
    and row.penalty == outlook.penalty
}

pub spec fn has_every_miss(rows: [MissedPromise], hub: Hub, made: HalfHourPlan) -> Bool {
  every queue, open in made.outlooks {
    if open is some(outlook) and outlook.status is :missed | :overloaded {
      any row in rows { shows_miss(row, hub, made, queue) }
    }
  }
}

pub spec fn is_real_miss(row: MissedPromise, hub: Hub, made: HalfHourPlan) -> Bool {
  any queue in 0..made.outlooks.size { shows_miss(row, hub, made, queue) }
}

pub spec fn shows_days(rows: [DailyPromise], hub: Hub, outlooks: [DailyOutlook?]) -> Bool {
  rows.sum(row => row.penalty.units) == rules.cents_due_daily(outlooks) and every row in rows {
    any index, if_daily in outlooks {
      if_daily is some(daily)
        and hub.queues.get(index)?.name == row.queue
        and row.status == daily.status
        and row.answered_in_time == daily.answered_in_time
        and row.penalty == daily.penalty
    }
  }
}

pub spec fn shows_shortfall(
  row: UnfilledMinimum,
  hub: Hub,
  made: HalfHourPlan,
  index: Int,
) -> Bool {
  hub.queues.get(index) is some(queue)
    and made.outlooks.get(index) is some(some(outlook))
    and outlook.unfilled_minimum > 0
    and row.at == made.at
    and row.queue == queue.name
    and row.agents == outlook.agents
    and row.short_by == outlook.unfilled_minimum
}

pub spec fn has_every_shortfall(rows: [UnfilledMinimum], hub: Hub, made: HalfHourPlan) -> Bool {
  every queue, open in made.outlooks {
    if open is some(outlook) and outlook.unfilled_minimum > 0 {
      any row in rows { shows_shortfall(row, hub, made, queue) }
    }
  }
}

pub spec fn is_real_shortfall(row: UnfilledMinimum, hub: Hub, made: HalfHourPlan) -> Bool {
  any queue in 0..made.outlooks.size { shows_shortfall(row, hub, made, queue) }
}

pub proof fn covers_a_half_hour(report: Report, hub: Hub, plan: Plan, position: Size, index: Size) {
  require shows_plan(report, hub, plan), position < plan.half_hours.size, index < hub.queues.size
  require rules.has_honest_outlooks(
    hub,
    plan.half_hours[position].at,
    plan.half_hours[position].seats,
    plan.half_hours[position].outlooks,
  )
  require rules.has_allowed_seats(hub, plan.half_hours[position])
  claim covers(report, hub.queues[index], plan.half_hours[position].at)
}

pub proof fn roster_keeps_seating_rules(roster: Roster, hub: Hub, made: HalfHourPlan) {
  require shows_roster(roster, hub, made), rules.has_allowed_seats(hub, made)
  require rules.has_distinct_names(hub)
  require rules.has_honest_outlooks(hub, made.at, made.seats, made.outlooks)
  claim names_only_allowed_agents(roster, hub)
  claim names_nobody_at_two_queues(roster)
  claim names_pinned_agents(roster, hub)
}

pub proof fn join_keeps_every_part(parts: [[u8]], separator: [u8]) {
  claim every part in parts { parts.join(separator).contains(part) }

  if parts.size <= 1 { return }
  earlier = parts[..parts.size - 1]
  start = earlier.join(separator) + separator
  join_keeps_every_part(earlier, separator)
  prove appears_at(parts.join(separator), parts[parts.size - 1], start.size)
}
