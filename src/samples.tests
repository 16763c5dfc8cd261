// Short ways to build a hub in a test.
import ./clock { Time }
import ./erlang { Calls }
import ./hub { Agent, Forecast, Name, Pin, Promise, Queue, Rate, Shift }
import ./line { Line }
import ./seating { Seating }

pub const nine = Time { half_hours: 18 }

// The queue is open at 09:00 only, and promises 80% in 20 seconds. Ten calls are one agent's work.
pub fn queue(
  client: Name,
  language: Name,
  calls: Calls,
  penalty: Rate = 1,
  minimum: Size = 0,
) -> Queue {
  Queue {
    name: "{client}-{language}",
    client,
    language,
    training: [],
    promise: Promise { percent: 80, within_seconds: 20, penalty_per_call: penalty },
    handling_seconds: 180,
    minimum_agents: minimum,
    forecast: Map.of_pairs([(nine, Forecast { calls })]),
  }
}

// The same queue, with these calls in the half hours from 09:00 on.
pub fn half_hourly(client: Name, language: Name, calls: [Calls], penalty: Rate = 1) -> Queue {
  var made = Queue { ..queue(client, language, 0, penalty), forecast: Map() }
  for index, each in calls {
    made.forecast[Time { half_hours: nine.half_hours + index }] = Forecast { calls: each }
  }

  made
}

pub fn daily(client: Name, language: Name, calls: [Calls], penalty: Rate = 1) -> Queue {
  var made = half_hourly(client, language, calls, penalty)
  made.promise.judged_by = :day
  made
}

// The agent works this many half hours from 09:00.
pub fn early_agent(name: Name, languages: List<Name>, half_hours: Size = 1) -> Agent {
  shift = Shift { from: nine, to: Time { half_hours: nine.half_hours + half_hours } }
  Agent { name, languages, shifts: [shift] }
}

// The agent works all day.
pub fn agent(name: Name, languages: List<Name>, dedicated_to: Name? = none) -> Agent {
  shift = Shift { from: Time { half_hours: 0 }, to: Time { half_hours: 48 } }
  Agent { name, languages, dedicated_to, shifts: [shift] }
}

pub fn after_nine(half_hours: Int) -> Time { Time { half_hours: nine.half_hours + half_hours } }

// Its times are in half hours from 09:00.
pub fn pin(name: Text, from: Int, to: Int) -> Pin {
  Pin { queue: name, from: after_nine(from), to: after_nine(to) }
}

// Takes each queue's candidates, and all the agents in the order in which to try them.
pub fn empty_seating(candidates: [List<Size>], order: [Size]) -> Seating {
  ranked = Line.new(List.filled_by(order.size, agent => {
    (true, order.find(agent) else panic("everyone is in line"))
  }))

  Seating.new(ranked, candidates.size, (agent, queue) => candidates[queue].has(agent))
}
