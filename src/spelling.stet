// Finds slips in a hub's names: an agent or a queue that's listed twice, and a language, course or
// client that's spelled in two ways or matches nothing. Every queue and agent counts, even a queue
// that never opens or an agent with no shift.
import ./hub { Agent, Hub, Name, NameKind, Queue }
import ./names { first_alike, name_key }
import ./report_rules
import ./rules

// One spelling, and the queues and agents that use it, in the hub's order.
pub data NameUse { kind: NameKind, name: Name, queues: List<Text>, agents: List<Text> }
  where not (queues.is_empty() and agents.is_empty()), "must have a queue or an agent"

// Such as `"nl" (queue Bank Dutch)`. The quotation marks show any spaces at its ends.
internal fn NameUse.with_first_user(self) -> Text {
  user = if @queues.first() is some(queue) { "queue {queue}" } else { "agent {@agents[0]}" }
  "\"{@name}\" ({user})"
}

pub type Duplicate = agent(Text) | queue(Text) | spelling(first: NameUse, second: NameUse)

pub Duplicate is Shown {
  fn text(self) -> Text {
    match self {
      :agent(name) => "two agents are named {name}"
      :queue(name) => "two queues are named {name}"
      :spelling(first, second) => "two spellings of one {first.kind.name}: "
        + "{first.with_first_user()} and {second.with_first_user()}"
    }
  }
}

// Someone who's listed twice could be given two queues at once.
internal fn refuse_repeated_names(hub: Hub) {
  claim if succeeds { rules.has_distinct_names(hub) }

  if first_alike(hub.agents.map(agent => agent.name[..])) is some((_, second)) {
    fail Duplicate.agent(hub.agents[second].name)
  }

  if first_alike(hub.queues.map(queue => queue.name[..])) is some((_, second)) {
    fail Duplicate.queue(hub.queues[second].name)
  }
}

// An agent whose language is "NL" would never be given a queue that asks for "nl".
internal fn refuse_second_spellings(hub: Hub) {
  claim if succeeds {
    every kind: NameKind { rules.has_one_spelling_of_each(hub, kind) }
  }

  for kind in NameKind.all { refuse_second_spelling(name_uses(hub, kind)) }
}

fn refuse_second_spelling(all: [NameUse]) {
  claim succeeds == all.all_distinct(use => name_key(use.name))

  if first_alike(all.map(use => use.name[..])) is some((first, second)) {
    fail Duplicate.spelling(all[first], all[second])
  }
}

// Languages come first, then courses, then clients.
internal fn unmatched_names(hub: Hub) -> List<NameUse> {
  claim report_rules.lists_unmatched_names(result, hub)

  unmatched(hub, :language) + unmatched(hub, :course) + unmatched(hub, :client)
}

fn unmatched(hub: Hub, kind: NameKind) -> List<NameUse> {
  claim result.all_distinct(use => use.name)
  claim every use in result {
    use.kind == kind
      and report_rules.matches_nothing(hub, kind, use.name)
      and report_rules.has_its_users(use, hub)
  }

  claim every name: Name {
    if report_rules.matches_nothing(hub, kind, name) { result.any(use => use.name == name) }
  }

  // A client needn't have any dedicated agents.
  name_uses(hub, kind)
    .filter(use => use.queues.is_empty() or (use.agents.is_empty() and kind != :client))
}

// These go by first use, reading the queues and then the agents.
fn name_uses(hub: Hub, kind: NameKind) -> List<NameUse> {
  claim every name: Name {
    result.any(use => use.name == name) == rules.is_used(hub, kind, name)
  }

  claim result.all_distinct(use => use.name)
  claim every use in result { use.kind == kind and report_rules.has_its_users(use, hub) }

  queues = queues_by_name(hub.queues, kind)
  agents = agents_by_name(hub.agents, kind)
  Set.of(queues.keys() + agents.keys()).keys().map(name => {
    NameUse { kind, name, queues: queues.get(name) else [], agents: agents.get(name) else [] }
  })
}

fn queues_by_name(queues: [Queue], kind: NameKind) -> Map<Name, List<Text>> {
  claim every name: Name {
    result.has(name) == queues.any(queue => rules.queue_uses(queue, kind, name))
  }

  claim every name: Name {
    (result.get(name) else []) == report_rules.queues_using(queues, kind, name)
  }

  var users = Map<Name, List<Text>>()
  for index, queue in queues {
    invariant every name: Name {
      users.has(name) == queues[..index].any(each => rules.queue_uses(each, kind, name))
    }

    invariant every name: Name {
      (users.get(name) else []) == report_rules.queues_using(queues[..index], kind, name)
    }

    match kind {
      :language => add_user(edit users, queue.name, [queue.language])
      :course => add_user(edit users, queue.name, queue.training)
      :client => add_user(edit users, queue.name, [queue.client])
    }
  }

  users
}

fn agents_by_name(agents: [Agent], kind: NameKind) -> Map<Name, List<Text>> {
  claim every name: Name {
    result.has(name) == agents.any(agent => rules.agent_uses(agent, kind, name))
  }

  claim every name: Name {
    (result.get(name) else []) == report_rules.agents_using(agents, kind, name)
  }

  var users = Map<Name, List<Text>>()
  for index, agent in agents {
    invariant every name: Name {
      users.has(name) == agents[..index].any(each => rules.agent_uses(each, kind, name))
    }

    invariant every name: Name {
      (users.get(name) else []) == report_rules.agents_using(agents[..index], kind, name)
    }

    match kind {
      :language => add_user(edit users, agent.name, agent.languages)
      :course => add_user(edit users, agent.name, agent.training)
      :client => if agent.dedicated_to is some(client) {
        add_user(edit users, agent.name, [client])
      }
    }
  }

  users
}

// Someone who lists a name twice counts once.
fn add_user(edit users: Map<Name, List<Text>>, user: Text, names: [Name]) {
  claim every name: Name {
    users.get(name)
      == if names.has(name) {
        some(((old users).get(name) else []) + [user])
      } else {
        (old users).get(name)
      }
  }

  for name in Set.of(names) { users.get_or_insert(name, []).push(user) }
}
