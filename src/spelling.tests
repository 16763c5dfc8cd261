// Compares what's said of a hub's languages, courses and clients with a slow model, on small hubs
// that use the same few names for all three.
import random
import ./hub { Agent, Hub, Name, Queue }
import ./planner
import ./report
import ./samples

// Each row holds the spellings of one name, so the model needn't work out which are alike.
const spellings: List<List<Name>> = [
  ["shop", "Shop", "shop\u{200b}", " shop"],
  ["sh op", "sh  op", "SH\u{a0}OP"],
  ["shpo", "sh\u{ad}po"],
  ["português", "PORTUGUÊS", "portugue\u{302}s"],
  ["portugues"],
  ["yıldız", "YILDIZ", "yildiz", "YİLDI\u{307}Z"],
]

fn random_name(edit rng: random.Rng, slips: F64) -> Name {
  row = spellings[rng.below(spellings.size)]
  row[if rng.chance(slips) { rng.below(row.size) } else { 0 }]
}

// The same name may come up twice.
fn random_names(edit rng: random.Rng, slips: F64) -> List<Name> {
  var names = List<Name>()
  for _ in 0..rng.below(4) { names.push(random_name(edit rng, slips)) }
  names
}

// Some queues never open, and some agents have no shift.
fn random_hub(seed: u64, slips: F64) -> Hub {
  var rng = random.new(seed), hub = Hub { queues: [], agents: [] }
  for index in 0..rng.below(4) {
    var queue = samples.queue(random_name(edit rng, slips), random_name(edit rng, slips), 1)
    queue.name = "Q{index}"
    queue.training = random_names(edit rng, slips)
    if rng.chance(0.5) { queue.forecast.clear() }
    hub.queues.push(queue)
  }

  for index in 0..rng.below(5) {
    var agent = samples.agent("A{index}", random_names(edit rng, slips))
    agent.training = random_names(edit rng, slips)
    if rng.chance(0.5) { agent.dedicated_to = random_name(edit rng, slips) }
    if rng.chance(0.5) { agent.shifts.clear() }
    hub.agents.push(agent)
  }

  hub
}

// One place where a name is written.
data Mention { kind: Text, name: Text, role: Text, user: Text }

// Reads the queues and then the agents.
fn mentions(hub: Hub) -> List<Mention> {
  var all = List<Mention>()
  for queue in hub.queues {
    language = Mention { kind: "language", name: queue.language, role: "queue", user: queue.name }
    all.append([language, Mention { ..language, kind: "client", name: queue.client }])
    for name in queue.training { all.push(Mention { ..language, kind: "course", name }) }
  }

  for agent in hub.agents {
    language = Mention { kind: "language", name: "", role: "agent", user: agent.name }
    for name in agent.languages { all.push(Mention { ..language, name }) }
    for name in agent.training { all.push(Mention { ..language, kind: "course", name }) }
    if agent.dedicated_to is some(name) { all.push(Mention { ..language, kind: "client", name }) }
  }

  all
}

fn first_mentions(all: [Mention]) -> List<Mention> {
  var firsts = List<Mention>()
  for each in all {
    if not firsts.any(first => first.kind == each.kind and first.name == each.name) {
      firsts.push(each)
    }
  }

  firsts
}

// Any of these is a right answer.
fn possible_refusals(hub: Hub) -> List<Text> {
  firsts = first_mentions(mentions(hub))
  var messages = List<Text>()
  for index, b in firsts {
    for a in firsts[..index] {
      if a.kind == b.kind and spellings.any(row => row.has(a.name) and row.has(b.name)) {
        messages.push(
          "two spellings of one {a.kind}: "
            + "\"{a.name}\" ({a.role} {a.user}) and \"{b.name}\" ({b.role} {b.user})"
        )
      }
    }
  }

  messages
}

fn check_refusal(hub: Hub) {
  possible = possible_refusals(hub)
  _ = planner.plan(hub) catch e {
    expect possible.has("{e}")
    return
  }

  expect possible == []
}

fn users(all: [Mention], first: Mention, role: Str) -> List<Text> {
  var found = List<Text>()
  for each in all {
    if each.kind == first.kind and each.name == first.name and each.role == role {
      found.push_unique(each.user)
    }
  }

  found
}

// Compares the report's list, and the rows of the text's table.
fn check_unmatched(hub: Hub) {
  all = mentions(hub)
  var entries = List<(Text, Text, List<Text>, List<Text>)>(), lines = List<Text>()
  for kind in ["language", "course", "client"] {
    for first in first_mentions(all).filter(each => each.kind == kind) {
      (queues, agents) = (users(all, first, "queue"), users(all, first, "agent"))
      if not (queues.is_empty() or (agents.is_empty() and kind != "client")) { continue }
      entries.push((kind, first.name, queues, agents))
      others = queues.size + agents.size - 1
      rest = if others == 0 { "" } else { " and {others} more" }
      lines.push("{kind} {first.name} {first.role} {first.user}{rest}")
    }
  }

  made = report.for_hub(hub)
  expect made.unmatched_names.map(row => ("{row.kind.name}", "{row.name}", row.queues, row.agents))
    == entries

  text = made.text()
  (_, rest) = text.cut_text("Names that match nothing\n")
  expect (rest is none) == entries.is_empty()
  if rest is some(table) {
    expect table.lines().map(line => line.words().list().join(" "))
      == ["kind name used by"] + lines + ["", "Expected penalty: {made.penalty}"]
  }
}

test "the names that match nothing are listed in order, and no others" (seed: u64) {
  check_unmatched(random_hub(seed, 0.0))
}

test "a hub is refused exactly when it has two spellings of one name" (seed: u64) {
  check_refusal(random_hub(seed, each(0.1, 0.5)))
}

test "unmatched names are listed, and second spellings refused, in a thousand fixed hubs" {
  for seed in 0..1_000 {
    check_unmatched(random_hub(u64(seed), 0.0))
    check_refusal(random_hub(u64(seed), 0.2))
  }
}
