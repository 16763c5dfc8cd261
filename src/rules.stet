// The rules that every plan is proved to keep. They're written from the hub's own fields, and call
// none of the code that they judge.
import ./day { HalfHour }
import ./hub { Agent, Hub, Queue }
import ./planner { HalfHourPlan }

pub spec fn is_qualified(agent: Agent, queue: Queue) -> Bool {
  agent.languages.has(queue.language)
    and every course in queue.training { agent.training.has(course) }
}

pub spec fn is_lent(agent: Agent, queue: Queue) -> Bool {
  agent.dedicated_to is some(client) and client != queue.client
}

pub spec fn is_at_work(agent: Agent, at: HalfHour) -> Bool {
  any shift in agent.shifts { shift.from.half_hours <= at.half_hours < shift.to.half_hours }
}

pub spec fn is_allowed(agent: Agent, queue: Queue, at: HalfHour) -> Bool {
  is_qualified(agent, queue)
    and not is_lent(agent, queue)
    and is_at_work(agent, at)
    and queue.forecast.has(at)
}

// Each agent has exactly one entry, which is no queue or one that they're allowed to serve.
pub spec fn has_allowed_seats(hub: Hub, plan: HalfHourPlan) -> Bool {
  plan.seats.size == hub.agents.size and every agent, seat in plan.seats {
    if seat is some(queue) {
      queue < hub.queues.size and is_allowed(hub.agents[agent], hub.queues[queue], plan.at)
    }
  }
}
