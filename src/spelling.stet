// Finds slips in the spelling of a hub's languages, courses and clients. Every queue and agent
// counts, even a queue that never opens or an agent with no shift.
import ./hub { Agent, Duplicate, Hub, Name, NameKind, Queue, name_key }
import ./rules

// One spelling, and the queues and agents that use it, in the hub's order.
pub data NameUse { kind: NameKind, name: Name, queues: List<Text>, agents: List<Text> }
  where not (queues.is_empty() and agents.is_empty()), "must have a queue or an agent"

// Such as `"nl" (queue Bank Dutch)`. The quotation marks show any spaces at its ends.
internal fn NameUse.with_first_user(self) -> Text {
  user = if @queues.first() is some(queue) { "queue {queue}" } else { "agent {@agents[0]}" }
  "\"{@name}\" ({user})"
}

// An agent whose language is "NL" would never be given a queue that asks for "nl".
internal fn refuse_second_spellings(hub: Hub) {
  claim if succeeds {
    every kind: NameKind { rules.has_one_spelling_of_each(hub, kind) }
  }

  for kind in NameKind.all { refuse_alike(name_uses(hub, kind)) }
}

fn refuse_alike(all: [NameUse]) {
  claim succeeds == all.all_distinct(use => name_key(use.name))

  var first_with_key = Map<Text, Size>()
  for index, use in all {
    invariant every key, first in first_with_key {
      first < index and name_key(all[first].name) == key
    }

    if first_with_key.put(name_key(use.name), index) is some(first) {
      fail Duplicate.spelling(all[first], use)
    }
  }
}

// These go by first use, reading the queues and then the agents.
fn name_uses(hub: Hub, kind: NameKind) -> List<NameUse> {
  claim every name: Name {
    result.any(use => use.name == name) == rules.is_used(hub, kind, name)
  }

  queues = users_by_name(hub.queues.map(queue => queue_as_user(queue, kind)))
  agents = users_by_name(hub.agents.map(agent => agent_as_user(agent, kind)))
  Set.of(queues.keys() + agents.keys()).map(name => {
    NameUse { kind, name, queues: queues.get(name) else [], agents: agents.get(name) else [] }
  })
}

// A queue or an agent, with its names of one kind.
data User { name: Text, names: List<Name> }

fn queue_as_user(queue: Queue, kind: NameKind) -> User {
  names: List<Name> = match kind {
    :language => [queue.language]
    :course => queue.training
    :client => [queue.client]
  }

  User { name: queue.name, names }
}

fn agent_as_user(agent: Agent, kind: NameKind) -> User {
  names: List<Name> = match kind {
    :language => agent.languages
    :course => agent.training
    :client => if agent.dedicated_to is some(client) { [client] } else { [] }
  }

  User { name: agent.name, names }
}

// Someone who lists a name twice counts once.
fn users_by_name(users: [User]) -> Map<Name, List<Text>> {
  claim every name: Name { result.has(name) == users.any(user => user.names.has(name)) }

  var found = Map<Name, List<Text>>()
  for index, user in users {
    invariant every name: Name {
      found.has(name) == users[..index].any(each => each.names.has(name))
    }

    for name in Set.of(user.names) { found.get_or_insert(name, []).push(user.name) }
  }

  found
}
