// What the planner supplies for one day, and who may serve which queue.
import json { Json }
import unicode
import ./day { HalfHour, Time }
import ./erlang { Calls, HandlingSeconds, Seconds, Workload }
import ./rules
import ./spelling { NameUse }

pub type Name = Text where not as_seen(it).is_empty(), "can't be blank"
pub type Money = Decimal(2)
pub type Rate = Money where it >= 0, "can't be negative"
pub type Percent = Decimal(2)

// By Erlang C some caller may always wait, so no number of agents could keep a promise of 100%.
pub type Target = Percent where 0 < it < 100, "must be more than 0 and less than 100"

pub data Hub { queues: List<Queue>, agents: List<Agent> }

// One client's calls in one language.
pub data Queue {
  name: Name,
  client: Name,
  language: Name,
  training: List<Name>,  // An agent needs all of it.
  promise: Promise,
  handling_seconds: HandlingSeconds,
  minimum_agents: Size = 0,
  forecast: Map<HalfHour, Forecast>,  // The queue is closed in any half hour that's left out.
}

// Such as "80% of calls are answered within 20 seconds". The penalty is due for each late call
// beyond those that the promise allows.
pub data Promise {
  percent: Target,
  within_seconds: Seconds,
  penalty_per_call: Rate,
  judged_by: Period = :half_hour,
}

// The calls of one period are judged together.
pub type Period = half_hour | day

// A handling time or a minimum here replaces the queue's own for this half hour.
pub data Forecast {
  calls: Calls,
  handling_seconds: HandlingSeconds? = none,
  minimum_agents: Size? = none,
}

pub data Agent {
  name: Name,
  languages: List<Name>,
  training: List<Name> = [],
  dedicated_to: Name? = none,  // a client
  shifts: List<Shift>,
  pins: List<Pin> = [],
}

pub data Shift { from: Time, to: Time }
  where from.half_hours < to.half_hours, "must end after it starts (split a night shift at 24:00)"

// The agent serves the queue with exactly this name, whenever it's open between these times.
pub data Pin { queue: Text, from: Time, to: Time }
  where from.half_hours < to.half_hours, "must end after it starts (split a night pin at 24:00)"

// The names by which agents are matched to queues. Those of different kinds are unrelated.
pub type NameKind = language | course | client

pub Hub is Json

// A misspelled field is refused, since skipping one such as `dedicated_to` would lend the agent
// out.
pub fn read_json(source: [u8]) -> Hub { json.decode_strict<Hub>(source) }

pub type Duplicate = agent(Text) | queue(Text) | spelling(first: NameUse, second: NameUse)

pub Duplicate is Shown {
  fn text(self) -> Text {
    match self {
      :agent(name) => "two agents are named {name}"
      :queue(name) => "two queues are named {name}"
      :spelling(first, second) => "two spellings of one {first.kind.name}: "
        + "{first.with_first_user()} and {second.with_first_user()}"
    }
  }
}

// Someone who's listed twice could be given two queues at once.
internal fn Hub.check_names(self) {
  claim if succeeds { rules.has_distinct_names(self) }

  if repeated(@agents.map(agent => agent.name)) is some(name) { fail Duplicate.agent(name) }
  if repeated(@queues.map(queue => queue.name)) is some(name) { fail Duplicate.queue(name) }
}

fn repeated(names: [Name]) -> Text? {
  claim if result is none { names.all_distinct(name => name) }

  var seen = Set<Text>()
  for name in names {
    key = name_key(name)
    if seen.has(key) { return name }
    seen.add(key)
  }

  none
}

// Names with the same key count as one name.
internal fn name_key(name: Str) -> Text { with_one_i(unicode.name_key(as_seen(name))) }

const dot_above = '\u{307}'

// Turkish pairs i with İ and ı with I, where other languages pair i with I. A name doesn't say
// which language it's in, so all four are one letter. In lower case, İ is an i with a dot above.
fn with_one_i(lower_case: Str) -> Text {
  var key = "", is_on_i = false
  for char in unicode.nfd(lower_case.replace("ı", "i")).chars {
    if unicode.category(char) != :nonspacing_mark { is_on_i = char == 'i' }
    if not (is_on_i and char == dot_above) { key.push_char(char) }
  }

  key
}

// Pasted text often has marks that print as nothing, and spaces of other kinds or numbers.
fn as_seen(name: Str) -> Text {
  var visible = ""
  for char in name.chars {
    if not unicode.is_default_ignorable(char) { visible.push_char(char) }
  }

  unicode.words(visible).join(" ")
}

internal fn Agent.is_on_shift(self, at: HalfHour) -> Bool {
  @shifts.any(shift => shift.from.half_hours <= at.half_hours < shift.to.half_hours)
}

// Returns the position of the pin's queue, or none if the pin does nothing in this half hour.
internal fn Pin.seat(self, queues: [Queue], at: HalfHour) -> Size? {
  claim if result is some(index) {
    index < queues.size and rules.is_in_force(self, queues[index], at)
  } else {
    every queue in queues { not rules.is_in_force(self, queue, at) }
  }

  if not (@from.half_hours <= at.half_hours < @to.half_hours) { return none }
  queues.find_where(queue => queue.name == @queue and queue.forecast.has(at))
}

// Whether an agent may serve any client, and how many languages they have. The least versatile is
// first in line for a vacancy, so that those who are left spare can cover the most surprises.
internal type Versatility = (Bool, Size)

internal fn Agent.versatility(self) -> Versatility { (@dedicated_to is none, @language_count()) }

// One that's listed twice counts once.
fn Agent.language_count(self) -> Size {
  var count: Size = 0
  for index, language in @languages {
    if not @languages[..index].has(language) { count += 1 }
  }

  count
}

internal fn Agent.may_serve(self, queue: Queue, at: HalfHour) -> Bool {
  queue.forecast.has(at)
    and @is_on_shift(at)
    and @languages.has(queue.language)
    and queue.training.all(course => @training.has(course))
    and (@dedicated_to is none or @dedicated_to == queue.client)
}

// A queue that never opens has no day to judge.
internal fn Queue.is_daily(self) -> Bool { @promise.judged_by == :day and not @forecast.is_empty() }

internal fn Queue.workload(self, forecast: Forecast) -> Workload {
  Workload {
    calls: forecast.calls,
    handling_seconds: forecast.handling_seconds else @handling_seconds,
  }
}

internal fn Queue.minimum(self, forecast: Forecast) -> Size {
  forecast.minimum_agents else @minimum_agents
}
