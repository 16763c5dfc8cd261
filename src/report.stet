// A plan with names in place of positions, and what's likely to go wrong, as text or as JSON.
import json { Json }
import unicode
import ./clock { HalfHour }
import ./hub { Hub, Money, Percent }
import ./outlook { DailyStatus, Status }
import ./planner
import ./plans { HalfHourPlan, Plan }
import ./report_rules
import ./rules
import ./spelling { NameUse }

pub data Report {
  half_hours: List<Roster>,
  missed_promises: List<MissedPromise>,
  daily_promises: List<DailyPromise> = [],  // Older reports don't have this, and still read back.
  unfilled_minimums: List<UnfilledMinimum>,
  unmatched_names: List<NameUse> = [],  // Nor do they have this.
  penalty: Money,
  possible_saving: Money,
}

pub data Roster { at: HalfHour, queues: List<Staffing>, spare: List<Text> }

pub data Staffing {
  queue: Text,
  agents: List<Text>,
  status: Status,
  answered_in_time: Percent,
  penalty: Money,
}

pub data MissedPromise {
  at: HalfHour,
  queue: Text,
  status: Status,
  promised: Percent,
  answered_in_time: Percent,
  agents: Size,
  agents_needed: Size?,
  penalty: Money,
}

pub data DailyPromise {
  queue: Text,
  status: DailyStatus,
  promised: Percent,
  answered_in_time: Percent,
  penalty: Money,
}

pub data UnfilledMinimum { at: HalfHour, queue: Text, agents: Size, short_by: Size }

pub Report is Json
pub MissedPromise is Json { writes_null = true }

// Plans the hub's day, as `planner.plan` does, and reports it.
pub fn for_hub(hub: Hub, effort: Size = planner.default_effort) -> Report {
  // Every overload, missed promise and short minimum is reported.
  claim if succeeds {
    every queue in hub.queues {
      every at: HalfHour { report_rules.covers(result, queue, at) }
    }
  }

  claim if succeeds {
    every each in result.half_hours {
      report_rules.names_only_allowed_agents(each, hub)
        and report_rules.names_nobody_at_two_queues(each)
        and report_rules.names_pinned_agents(each, hub)
    }
  }

  claim if succeeds {
    report_rules.lists_daily_promises(result.daily_promises, hub.queues)
  }

  claim if succeeds {
    report_rules.shows_plan(result, hub, planner.plan(hub, effort))
  }

  claim if succeeds {
    report_rules.lists_unmatched_names(result.unmatched_names, hub)
  }

  plan = planner.plan(hub, effort)
  report = Report.new(hub, plan)

  // The prover can do without this step, but only after a long search.
  prove every position, made in plan.half_hours {
    every index, queue in hub.queues { report_rules.covers(report, queue, made.at) }
  } by {
    report_rules.covers_a_half_hour(report, hub, plan, position, index)
  }

  prove every i, each in report.half_hours {
    report_rules.names_only_allowed_agents(each, hub)
      and report_rules.names_nobody_at_two_queues(each)
      and report_rules.names_pinned_agents(each, hub)
  } by {
    report_rules.roster_keeps_seating_rules(each, hub, plan.half_hours[i])
  }

  report
}

// The plan has to be the one that was made for this hub.
pub fn Report.new(hub: Hub, plan: Plan) -> Report {
  claim report_rules.shows_plan(result, hub, plan)
  claim report_rules.lists_unmatched_names(result.unmatched_names, hub)
  claim if rules.has_honest_days(hub, plan.daily_outlooks) {
    report_rules.lists_daily_promises(result.daily_promises, hub.queues)
  }

  Report {
    half_hours: plan.half_hours.map(half_hour => roster(hub, half_hour)),
    missed_promises: plan.half_hours.flat_map(half_hour => missed_promises(hub, half_hour)),
    daily_promises: daily_promises(hub, plan),
    unfilled_minimums: plan.half_hours.flat_map(half_hour => unfilled_minimums(hub, half_hour)),
    unmatched_names: spelling.unmatched_names(hub),
    penalty: plan.penalty,
    possible_saving: plan.possible_saving,
  }
}

fn roster(hub: Hub, half_hour: HalfHourPlan) -> Roster {
  claim report_rules.shows_roster(result, hub, half_hour)

  var teams = List.filled(hub.queues.size, List<Text>()), spare = List<Text>()
  for index, agent in hub.agents {
    invariant every queue, team in teams {
      team == report_rules.team_names(hub, half_hour.seats, queue, index)
    }

    if half_hour.seats[index] is some(queue) {
      teams[queue].push(agent.name)
    } else if agent.is_on_shift(half_hour.at) {
      spare.push(agent.name)
    }
  }

  var queues = List<Staffing>()
  for index, if_open in half_hour.outlooks {
    expected = if_open else continue
    queues.push(Staffing {
      queue: hub.queues[index].name,
      agents: teams[index],
      status: expected.status,
      answered_in_time: expected.answered_in_time,
      penalty: expected.penalty,
    })
  }

  Roster { at: half_hour.at, queues, spare }
}

fn missed_promises(hub: Hub, half_hour: HalfHourPlan) -> List<MissedPromise> {
  claim report_rules.has_every_miss(result, hub, half_hour)
  claim every row in result { report_rules.is_real_miss(row, hub, half_hour) }

  var missed = List<MissedPromise>()
  for index, if_open in half_hour.outlooks {
    expected = if_open else continue
    if expected.status is :kept | :daily { continue }
    missed.push(MissedPromise {
      at: half_hour.at,
      queue: hub.queues[index].name,
      status: expected.status,
      promised: hub.queues[index].promise.percent,
      answered_in_time: expected.answered_in_time,
      agents: expected.agents,
      agents_needed: expected.agents_needed,
      penalty: expected.penalty,
    })
  }

  missed
}

fn daily_promises(hub: Hub, plan: Plan) -> List<DailyPromise> {
  claim report_rules.shows_days(result, hub, plan.daily_outlooks)
  claim if rules.has_honest_days(hub, plan.daily_outlooks) {
    report_rules.lists_daily_promises(result, hub.queues)
  }

  var promises = List<DailyPromise>()
  for index, if_daily in plan.daily_outlooks {
    expected = if_daily else continue
    promises.push(DailyPromise {
      queue: hub.queues[index].name,
      status: expected.status,
      promised: hub.queues[index].promise.percent,
      answered_in_time: expected.answered_in_time,
      penalty: expected.penalty,
    })
  }

  promises
}

fn unfilled_minimums(hub: Hub, half_hour: HalfHourPlan) -> List<UnfilledMinimum> {
  claim report_rules.has_every_shortfall(result, hub, half_hour)
  claim every row in result { report_rules.is_real_shortfall(row, hub, half_hour) }

  var unfilled = List<UnfilledMinimum>()
  for index, if_open in half_hour.outlooks {
    expected = if_open else continue
    if expected.unfilled_minimum == 0 { continue }
    unfilled.push(UnfilledMinimum {
      at: half_hour.at,
      queue: hub.queues[index].name,
      agents: expected.agents,
      short_by: expected.unfilled_minimum,
    })
  }

  unfilled
}

pub fn Report.json(self) -> Text {
  claim json.means(result, self)

  json.pretty(json.encode(self))
}

pub fn Report.text(self) -> Text {
  // No table is left out.
  claim every half_hour in @half_hours { result.contains(half_hour.text()) }
  claim result.contains(missed_text(@missed_promises))
    or (@missed_promises.is_empty() and @daily_promises.any(daily => daily.status == :missed))
  claim @daily_promises.is_empty() or result.contains(daily_text(@daily_promises))
  claim @unfilled_minimums.is_empty() or result.contains(unfilled_text(@unfilled_minimums))
  claim @unmatched_names.is_empty() or result.contains(unmatched_text(@unmatched_names))

  var sections = @half_hours.map(half_hour => half_hour.text())
  if not @missed_promises.is_empty() or @daily_promises.all(daily => daily.status == :kept) {
    sections.push(missed_text(@missed_promises))
  }

  if not @daily_promises.is_empty() { sections.push(daily_text(@daily_promises)) }
  if not @unfilled_minimums.is_empty() { sections.push(unfilled_text(@unfilled_minimums)) }
  if not @unmatched_names.is_empty() { sections.push(unmatched_text(@unmatched_names)) }
  sections.push("Expected penalty: {@penalty}\n")
  if @possible_saving > 0 {
    sections.push("The search was cut short. More effort could save at most {@possible_saving}.\n")
  }

  proof report_rules.join_keeps_every_part(sections, "\n")
  sections.join("\n")
}

fn Roster.text(self) -> Text {
  claim any unicode.format_table(given, _) returned table {
    result == table
      and given.size > @queues.size
      and given[0].first() == "{@at}"
      and every i, staffing in @queues { given[i + 1] == staffing.cells() }
      and (@spare.is_empty() or given.last()?.last() == @spare.map(as_listed).join(", "))
  }

  var rows: List<List<Text>> = [["{@at}", "status", "in time", "agents"]]
  rows.append(@queues.map(staffing => staffing.cells()))
  if not @spare.is_empty() { rows.push(["(spare)", "", "", names(@spare)]) }
  unicode.format_table(rows, [:left, :left, :right, :left])
}

fn Staffing.cells(self) -> List<Text> {
  claim result.first_items(3) == [@queue, @status.name, "{@answered_in_time}%"]
  claim @agents.is_empty() or result.last() == @agents.map(as_listed).join(", ")

  [@queue, @status.name, "{@answered_in_time}%", names(@agents)]
}

fn names(agents: [Text]) -> Text {
  if agents.is_empty() { "(nobody)" } else { agents.map(as_listed).join(", ") }
}

// Quotes a name that could be read as several agents, or as none.
fn as_listed(name: Text) -> Text {
  claim result == name or result == `"` + name.replace(`"`, `""`) + `"`

  is_plain = not (name.has(',') or name.has('"') or name.starts_with("("))
  if is_plain { name } else { `"` + name.replace(`"`, `""`) + `"` }
}

fn missed_text(promises: [MissedPromise]) -> Text {
  claim promises.is_empty() or any unicode.format_table(given, _) returned table {
    result.ends_with(table) and given.size == promises.size + 1 and every i, missed in promises {
      given[i + 1].first_items(3) == ["{missed.at}", missed.queue, missed.status.name]
    }
  }

  if promises.is_empty() { return "Every promise is likely to be kept.\n" }
  var rows: List<List<Text>> = [
    ["at", "queue", "status", "in time", "promised", "has", "needs", "penalty"],
  ]
  for missed in promises {
    rows.push([
      "{missed.at}",
      missed.queue,
      missed.status.name,
      "{missed.answered_in_time}%",
      "{missed.promised}%",
      "{missed.agents}",
      missed.agents_needed.map(needed => "{needed}") else "more than the hub",
      "{missed.penalty}",
    ])
  }

  "Promises that are likely to be missed\n"
    + unicode.format_table(rows, [:left, :left, :left, :right, :right, :right, :right, :right])
}

fn daily_text(promises: [DailyPromise]) -> Text {
  claim any unicode.format_table(given, _) returned table {
    result.ends_with(table) and given.size == promises.size + 1 and every i, daily in promises {
      given[i + 1].first_items(2) == [daily.queue, daily.status.name]
    }
  }

  var rows: List<List<Text>> = [["queue", "status", "in time", "promised", "penalty"]]
  for daily in promises {
    rows.push([
      daily.queue,
      daily.status.name,
      "{daily.answered_in_time}%",
      "{daily.promised}%",
      "{daily.penalty}",
    ])
  }

  "Promises for the day\n" + unicode.format_table(rows, [:left, :left, :right, :right, :right])
}

fn unfilled_text(minimums: [UnfilledMinimum]) -> Text {
  claim any unicode.format_table(given, _) returned table {
    result.ends_with(table) and given.size == minimums.size + 1 and every i, short in minimums {
      given[i + 1] == ["{short.at}", short.queue, "{short.agents}", "{short.short_by}"]
    }
  }

  var rows: List<List<Text>> = [["at", "queue", "has", "short by"]]
  for unfilled in minimums {
    rows.push(["{unfilled.at}", unfilled.queue, "{unfilled.agents}", "{unfilled.short_by}"])
  }

  "Minimums that can't be filled\n" + unicode.format_table(rows, [:left, :left, :right, :right])
}

fn unmatched_text(unmatched: [NameUse]) -> Text {
  claim any unicode.format_table(given, _) returned table {
    result.ends_with(table)
      and given.size == unmatched.size + 1
      and every i, use in unmatched { given[i + 1].first_items(2) == [use.kind.name, use.name] }
  }

  var rows: List<List<Text>> = [["kind", "name", "used by"]]
  for use in unmatched { rows.push([use.kind.name, use.name, used_by(use)]) }
  "Names that match nothing\n" + unicode.format_table(rows, [:left, :left, :left])
}

fn used_by(use: NameUse) -> Text {
  first = use.queues.first().map(queue => "queue {queue}") else "agent {as_listed(use.agents[0])}"
  others = use.queues.size + use.agents.size - 1
  if others == 0 { first } else { "{first} and {others} more" }
}
