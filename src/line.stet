// The order in which agents are offered a vacancy. The least versatile come first, so that those
// who are left spare can cover the most surprises.
import ./hub { Agent }

// Whether an agent may serve any client, and how many languages they have.
pub type Versatility = (Bool, Size)

pub type Line {
  pub readonly agents: List<Size>,   // by their places in the line
  versatilities: List<Versatility>,  // by their positions in the hub
}
  claim @agents.size == @versatilities.size
  claim every agent: Size { @agents.has(agent) == (agent < @agents.size) }
  claim @is_in_order(@agents)

// Those who are equally versatile keep the hub's order.
pub fn Line.new(take versatilities: List<Versatility>) -> Line {
  everyone = List<Size>.filled_by(versatilities.size, agent => agent)
  Line { agents: everyone.sorted_by(agent => versatilities[agent]), versatilities }
}

pub fn Line.of(agents: [Agent]) -> Line {
  claim result.agents.size == agents.size
  claim has_dedicated_first(agents, result.agents)

  Line.new(agents.map(agent => (agent.dedicated_to is none, language_count(agent))))
}

// One that's listed twice counts once.
fn language_count(agent: Agent) -> Size {
  var count: Size = 0
  for index, language in agent.languages {
    if not agent.languages[..index].has(language) { count += 1 }
  }

  count
}

// Of two agents who are equally versatile, neither outranks the other.
pub fn Line.outranks(self, agent: Size, other: Size) -> Bool {
  @versatilities[agent] < @versatilities[other]
}

// None of these agents outranks one who's listed before them.
pub spec fn Line.is_in_order(self, agents: [Size]) -> Bool {
  every agent in agents { agent < @versatilities.size } and every j in 0..agents.size {
    every i in 0..j { @versatilities[agents[i]] <= @versatilities[agents[j]] }
  }
}

// Dedicated agents come before all others.
pub spec fn has_dedicated_first(agents: [Agent], order: [Size]) -> Bool {
  every j in 0..order.size {
    every i in 0..j {
      agents.get(order[i])?.dedicated_to is not none or agents.get(order[j])?.dedicated_to is none
    }
  }
}
