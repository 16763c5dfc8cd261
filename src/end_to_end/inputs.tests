// Short ways to write the command's input, so that a test only shows what it varies.
import json
import ../clock { HalfHour, Time }
import ../erlang { Calls, Seconds }
import ../hub { Agent, Forecast, Hub, Name, Pin, Promise, Queue, Rate, Shift, Target }

pub fn hub_json(take queues: List<Queue>, take agents: List<Agent>) -> Text {
  json.encode(Hub { queues, agents })
}

// A name such as "Air Dutch" gives the client and the language. Ten calls are one agent's work.
pub fn queue(
  name: Name,
  calls_at: [(Str, Calls)],
  percent: Target = 80,
  within_seconds: Seconds = 20,
  penalty: Rate = 1,
  minimum: Size = 0,
  take training: List<Name> = [],
) -> Queue {
  (client, some(language)) = name.cut(' ') else panic("a queue's name has two words")
  var forecast = Map<HalfHour, Forecast>()
  for (at, calls) in calls_at { forecast[time(at)] = Forecast { calls } }

  Queue {
    name,
    client,
    language: language_code(language),
    training,
    promise: Promise { percent, within_seconds, penalty_per_call: penalty },
    handling_seconds: 180,
    minimum_agents: minimum,
    forecast,
  }
}

pub fn daily(take made: Queue) -> Queue {
  made.promise.judged_by = :day
  made
}

fn language_code(language: Str) -> Name {
  match language {
    "Dutch" => "nl"
    "English" => "en"
    "German" => "de"
    "Turkish" => "tr"
    else => panic("no test has used that language yet")
  }
}

pub fn agent(
  name: Name,
  take languages: List<Name>,
  from: Str = "09:00",
  to: Str = "17:00",
  take training: List<Name> = [],
  dedicated_to: Name? = none,
  take pins: List<Pin> = [],
) -> Agent {
  Agent { name, languages, training, dedicated_to, shifts: [shift(from, to)], pins }
}

pub fn shift(from: Str, to: Str) -> Shift { Shift { from: time(from), to: time(to) } }

pub fn pin(name: Text, from: Str, to: Str) -> Pin {
  Pin { queue: name, from: time(from), to: time(to) }
}

pub fn time(text: Str) -> Time { Time.read(text) else panic("that's a time") }
