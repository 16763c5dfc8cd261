import ./erlang
import ./hub { Agent, Queue }
import ./outlook { DailyOutlook, PenaltyTooLarge }
import ./samples { agent, daily, early_agent, half_hourly, nine, pin, queue }

fn dutch_speakers() -> List<Agent> {
  [agent("Anouk", ["nl"]), agent("Bram", ["nl"]), agent("Carla", ["nl"])]
}

// Describes the first half hour, with the agents and the status of each queue.
fn staffing(take queues: List<Queue>, take agents: List<Agent>) -> Text {
  first = plan(Hub { queues, agents }).half_hours[0]
  first.outlooks.filter_map(open => open.map(it => "{it.agents} {it.status.name}")).join(", ")
}

test "three Dutch speakers go where the penalties are highest" {
  expect staffing([queue("Air", "nl", 6, penalty: 9), queue("Bank", "nl", 6)], dutch_speakers())
    == "2 kept, 1 missed"
  expect staffing([queue("Air", "nl", 6), queue("Bank", "nl", 6, penalty: 9)], dutch_speakers())
    == "1 missed, 2 kept"
}

test "a minimum is filled though another queue is overloaded for it" {
  queues = [queue("Air", "nl", 25, penalty: 99), queue("Bank", "nl", 0, minimum: 1)]
  expect staffing(queues, dutch_speakers()) == "2 overloaded, 1 kept"
}

test "a half hour's own minimum comes before any saving, in place of the queue's" {
  (usual, special, expected) = each((0, 1, "2 overloaded, 1 kept"), (2, 0, "3 missed, 0 kept"))
  var bank = queue("Bank", "nl", 0, minimum: usual)
  bank.forecast[nine] = hub.Forecast { calls: 0, minimum_agents: special }
  expect staffing([queue("Air", "nl", 25, penalty: 99), bank], dutch_speakers()) == expected
}

test "a half hour's own handling time decides how many agents a queue gets" {
  // At the queue's own 180 seconds, six calls need two agents.
  (handling_seconds, expected) = each((erlang.Thousandths.units(30_000), "1 kept"), (300, "3 kept"))
  var air = queue("Air", "nl", 6)
  air.forecast[nine] = hub.Forecast { calls: 6, handling_seconds }
  expect staffing([air], dutch_speakers()) == expected
}

test "agents who can't end an overload still answer its calls, at the busiest queues" {
  queues = [queue("Air", "nl", 40), queue("Bank", "nl", 90), queue("Shop", "nl", 50)]
  expect staffing(queues[1..], dutch_speakers()) == "2 overloaded, 1 overloaded"
  expect staffing(queues, dutch_speakers()) == "1 overloaded, 1 overloaded, 1 overloaded"
}

test "leftovers go by the work for each agent, and not by all of the work or by the calls" {
  four = dutch_speakers() + [agent("Daan", ["nl"])]
  expect staffing([queue("Air", "nl", 40), queue("Bank", "nl", 70)], four)
    == "2 overloaded, 2 overloaded"

  slow = Queue { ..queue("Bank", "nl", 30), handling_seconds: 600 }
  expect staffing([queue("Air", "nl", 60), slow], dutch_speakers()) == "1 overloaded, 2 overloaded"
}

test "a group that's too small to end an overload is shared out like other leftovers" {
  // Air would need all three speakers, but the minimum has one.
  queues = [queue("Air", "nl", 25), queue("Bank", "nl", 90), queue("Shop", "nl", 0, minimum: 1)]
  expect staffing(queues, dutch_speakers()) == "1 overloaded, 1 overloaded, 1 kept"
}

test "a search that's cut short doesn't strand speakers who could keep a promise" {
  // In each language, Air takes one speaker, and the other two are too few for Bank or Gas.
  var queues = List<Queue>(), agents = List<Agent>()
  for number in 0..20 {
    language: hub.Name = "language {number}"
    queues.append([
      queue("Air", language, 1, penalty: 99),
      queue("Bank", language, 21, penalty: 5),
      queue("Gas", language, 90),
      queue("Shop", language, 1, penalty: 9),
    ])
    for name in ["Anouk", "Bram", "Carla"] { agents.push(agent("{name} {number}", [language])) }
  }

  expect staffing(queues, agents)
    == List<Text>.filled(20, "1 kept, 0 overloaded, 1 overloaded, 1 kept").join(", ")
}

test "a promise with no penalty is kept if there are agents left over" {
  expect staffing([queue("Air", "nl", 6, penalty: 0)], dutch_speakers()) == "2 kept"
}

test "a promise that's met exactly is kept, and takes no further agent" {
  // One agent who's busy for a tenth of the time answers nine calls in ten at once.
  tenths = each(1..10)
  var exact = queue("Air", "nl", erlang.Thousandths.units(tenths * 1_000))
  exact.promise.within_seconds = 0
  exact.promise.percent = hub.Percent.units(10_000 - tenths * 1_000)
  expect staffing([exact], dutch_speakers()) == "1 kept"
}

test "a dedicated agent stays spare while another client is overloaded" {
  agents = [agent("Anouk", ["nl"], dedicated_to: "Air")]
  expect staffing([queue("Air", "nl", 0), queue("Bank", "nl", 1, minimum: 1)], agents)
    == "0 kept, 0 overloaded"
}

test "the most versatile agent is the one left spare" {
  agents = [agent("Anouk", ["en", "nl"]), agent("Ed", ["en"])]
  expect plan(Hub { queues: [queue("Air", "en", 1)], agents }).half_hours[0].seats == [none, 0]
}

test "three languages are more versatile than two" {
  agents = [agent("Anouk", ["en", "nl", "de"]), agent("Ed", ["en", "pt"])]
  expect plan(Hub { queues: [queue("Air", "en", 1)], agents }).half_hours[0].seats == [none, 0]
}

test "a language that's listed twice doesn't make an agent more versatile" {
  agents = [agent("Anouk", ["en", "nl"]), agent("Ed", ["en", "en", "en"])]
  expect plan(Hub { queues: [queue("Air", "en", 1)], agents }).half_hours[0].seats == [none, 0]
}

test "a dedicated agent is tried first, even if they speak more languages" {
  agents = [agent("Ed", ["en"]), agent("Anouk", ["en", "nl"], dedicated_to: "Air")]
  expect plan(Hub { queues: [queue("Air", "en", 1)], agents }).half_hours[0].seats == [none, 0]
}

test "an agent stays at their queue when another opens, unless they're needed there" {
  eight = clock.Time { half_hours: 16 }
  var early = queue("Bank", "en", 1)
  early.forecast[eight] = hub.Forecast { calls: 1 }
  agents = [agent("Anouk", ["en", "nl"]), agent("Ed", ["en", "pt"])]
  (language, later) = each(("en", [1, 0]), ("nl", [0, 1]))
  made = plan(Hub { queues: [queue("Air", language, 1), early], agents })
  expect made.half_hours[0].seats == [1, none]
  expect made.half_hours[1].seats == [later[0], later[1]]
}

test "a swap doesn't take an agent from their queue when those without one would do" {
  var early = queue("Air", "de", 1)
  early.forecast[clock.Time { half_hours: 16 }] = hub.Forecast { calls: 1 }
  agents = [
    agent("Anouk", ["de", "nl"]),
    agent("Bram", ["en", "nl"]),
    agent("Ed", ["en", "pt", "fr"]),
    agent("Greta", ["de", "pt", "fr"]),
  ]
  made = plan(Hub { queues: [early, queue("Air", "en", 1), queue("Air", "nl", 1)], agents })
  expect made.half_hours[0].seats == [0, none, none, none]
  expect made.half_hours[1].seats == [0, 2, 1, none]
}

test "half hours are planned in order, and only while a queue is open" {
  eight = clock.Time { half_hours: 16 }
  var early = queue("Bank", "nl", 10)
  early.forecast[eight] = hub.Forecast { calls: 5 }
  made = plan(Hub { queues: [queue("Air", "nl", 20), early], agents: [] })
  expect made.half_hours.map(half_hour => half_hour.at) == [eight, nine]
  expect made.half_hours[0].outlooks[0] is none
  expect made.penalty == 28
}

test "the day's possible saving adds up those of its half hours" {
  // Air needs all three speakers and the minimum has one, so two thirds of its penalty is in doubt.
  var air = queue("Air", "nl", 25), bank = queue("Bank", "nl", 0, minimum: 1)
  eight = clock.Time { half_hours: 16 }
  air.forecast[eight] = hub.Forecast { calls: 21 }
  bank.forecast[eight] = hub.Forecast { calls: 0 }
  made = plan(Hub { queues: [air, bank], agents: dutch_speakers() }, effort: 0)
  expect made.half_hours.map(half_hour => half_hour.possible_saving) == [7.76, 5.6]
  expect made.possible_saving == 13.36
}

expect plan(Hub { queues: [], agents: [] })
  == Plan { half_hours: [], penalty: 0, possible_saving: 0 }

test "an agent who's listed twice is refused" {
  expect plan(Hub {
    queues: [],
    agents: dutch_speakers() + dutch_speakers(),
  }) fails spelling.Duplicate.agent("Anouk")
}

test "penalties that no amount can hold are refused" {
  costly = queue("Air", "nl", 1_000_000_000, penalty: each(100_000_000, 1_000_000_000_000))
  expect plan(Hub {
    queues: [costly, Queue { ..costly, name: "other" }],
    agents: [],
  }) fails PenaltyTooLarge {}
}

fn with_anouk(take queues: List<Queue>) -> Plan {
  plan(Hub { queues, agents: [agent("Anouk", ["nl"])] })
}

test "a good half hour makes up for a bad one, by its share of the calls" {
  // One agent answers 81.70% of two calls in time, and 72.24% of three.
  made = with_anouk([daily("Air", "nl", [2, 3], penalty: 100)])
  expect made.daily_outlooks
    == [DailyOutlook { status: :missed, answered_in_time: 76.02, penalty: 19.86 }]
  expect made.penalty == 19.86
  expect made.half_hours.all(each => each.outlooks[0]?.status == :daily)
  expect made.half_hours.all(each => each.outlooks[0]?.penalty == 0)
  expect with_anouk([daily("Air", "nl", [2, 2, 2, 2, 2, 2, 2, 3])]).daily_outlooks
    == [DailyOutlook { status: :kept, answered_in_time: 80.03, penalty: 0 }]
}

test "a day's penalty is rounded once" {
  // Each half hour would owe 0.4 of a cent.
  expect with_anouk([daily("Air", "de", [0.005, 0.005, 0.005, 0.005, 0.005])]).penalty == 0.02
}

test "a day's promise that's met exactly is kept" {
  // One agent answers 90% of one call at once, and 70% of three.
  var exact = daily("Air", "nl", [1, 3])
  exact.promise.within_seconds = 0
  (percent, status) = each((hub.Percent.units(7_500), outlook.DailyStatus.kept), (75.01, :missed))
  exact.promise.percent = percent
  expect with_anouk([exact]).daily_outlooks
    == [DailyOutlook { status, answered_in_time: 75, penalty: 0 }]
}

test "a day with no calls is kept, and only a daily queue that opens has a day" {
  queues = [daily("Air", "nl", [0, 0]), daily("Bank", "nl", []), queue("Shop", "nl", 1)]
  expect with_anouk(queues).daily_outlooks
    == [DailyOutlook { status: :kept, answered_in_time: 100, penalty: 0 }, none, none]
}

test "a day's penalty that no amount can hold is refused" {
  calls: erlang.Calls = 9_000_000_000_000_000
  expect with_anouk([daily("Air", "nl", [calls, calls], penalty: 100)]) fails PenaltyTooLarge {}
  expect with_anouk([daily("Air", "nl", [calls, calls], penalty: 0)]).penalty == 0
}

// Returns the first queue's number of agents in each half hour. Only Anouk works after 09:30.
fn with_early_help(take queues: List<Queue>) -> List<Int> {
  var agents: List<Agent> = [agent("Anouk", ["nl"])]
  for name in ["Bram", "Carla", "Daan", "Eva"] { agents.push(early_agent(name, ["nl"])) }
  plan(Hub { queues, agents }).half_hours.map(each => each.seats.count(seat => seat == 0))
}

test "a daily queue goes above its percent, but only as far as its day needs" {
  // Two agents reach 80% of six calls, but it takes a third to make up for 09:30.
  expect with_early_help([daily("Air", "nl", [6, 4], penalty: each(0, 12))]) == [3, 1]
}

test "a queue that misses its day takes spare agents up to 99.99%, or up to its minimum" {
  var air = daily("Air", "nl", [1, 30], penalty: each(0, 4))
  air.promise.within_seconds = 300
  expect with_early_help([air]) == [3, 1]
  expect with_early_help([Queue { ..air, minimum_agents: 4 }]) == [4, 1]
}

test "a queue whose day is safe still gets spare agents while it's below its percent" {
  expect with_early_help([daily("Air", "nl", [3, 1, 1, 1, 1])]) == [2, 1, 1, 1, 1]
}

test "a daily queue lends a speaker whom it can do without" {
  bank = half_hourly("Bank", "nl", [0, 2], penalty: 5)
  agents = dutch_speakers()[..2] + [early_agent("Carla", ["nl"])]
  made = plan(Hub { queues: [daily("Air", "nl", [10, 4], penalty: 12), bank], agents })
  expect made.half_hours[1].seats == [0, 1, none] and made.penalty == 0
}

test "someone whom a safe daily queue doesn't need is placed like any other leftover" {
  // Air's day is kept with one agent at 09:00, though it takes two to reach 80% then.
  queues = [daily("Air", "nl", [3, 1, 1, 1, 1]), queue("Bank", "nl", 90)]
  expect staffing(queues, dutch_speakers()[..2]) == "1 daily, 1 overloaded"
}

test "a lower penalty isn't chosen if rounding makes it cost more than judging half-hourly" {
  // Anouk can save Air 0.8 of a cent at 09:00, which is only 0.6 over its day. She could save Bank
  // 0.7 instead, but its 1.28 and 0.58 both round to one cent.
  air = daily("Air", "nl", [0.01, 0.01])
  var bank = daily("Bank", "nl", [0.007])
  bank.forecast[clock.Time { half_hours: 20 }] = hub.Forecast { calls: 0.009 }
  made = plan(Hub { queues: [air, bank], agents: [early_agent("Anouk", ["nl"], half_hours: 2)] })
  expect made.half_hours[0].seats == [0] and made.penalty == 0.01 and made.possible_saving == 0
}

test "a few large daily queues get the lowest penalty" {
  queues = [
    daily("Air", "en", [110, 110], penalty: 5),
    daily("Bank", "en", [70, 120], penalty: 5),
    daily("Shop", "en", [80, 120], penalty: 5),
  ]
  made = plan(Hub { queues, agents: List.filled_by(40, number => agent("agent {number}", ["en"])) })
  expect made.penalty == 275.14 and made.possible_saving == 0
  expect made.half_hours.map(each => each.outlooks.filter_map(open => open?.agents))
    == [[16, 11, 13], [12, 14, 14]]
}

// The agent speaks Dutch, and is pinned to this queue at 09:00.
fn pinned(name: hub.Name, to: Text) -> Agent {
  Agent { ..agent(name, ["nl"]), pins: [pin(to, 0, 1)] }
}

test "pinned agents count when leftovers are placed" {
  // Bank has the most work for each agent in the first hub, but Air has nobody.
  agents = [pinned("Daan", "Bank-nl"), pinned("Eva", "Bank-nl")]
  expect staffing([queue("Air", "nl", 40), queue("Bank", "nl", 90)], agents + dutch_speakers()[..1])
    == "1 overloaded, 2 overloaded"
  expect staffing([queue("Air", "nl", 40), queue("Bank", "nl", 70)], agents + dutch_speakers()[..2])
    == "2 overloaded, 2 overloaded"
}

test "an agent keeps their queue when their pin ends, if it needs someone" {
  agents = [agent("Anouk", ["nl"]), pinned("Bram", "Air-nl")]
  made = plan(Hub { queues: [half_hourly("Air", "nl", [1, 1, 0])], agents })
  expect made.half_hours.map(each => each.seats) == [[none, 0], [none, 0], [none, none]]
}
