// The library's entry point, which turns a hub's day into a plan. Agents and queues are known by
// their positions in the hub's lists.
import ./allocation { Demand }
import ./day { HalfHour }
import ./hub { Hub, Money, Queue }
import ./outlook { Outlook, PenaltyTooLarge }
import ./seating { Seating }

pub data Plan {
  half_hours: List<HalfHourPlan>,  // those in which any queue is open, in order
  penalty: Money,
}

pub data HalfHourPlan {
  at: HalfHour,
  seats: List<Size?>,        // each agent's queue, or none if they're spare or off shift
  outlooks: List<Outlook?>,  // each queue's outlook, or none if it's closed
}

pub fn plan(hub: Hub) -> Plan {
  hub.check_names()
  var half_hours = List<HalfHourPlan>()
  for at in day.half_hours() {
    if hub.queues.any(queue => queue.forecast.has(at)) { half_hours.push(plan_half_hour(hub, at)) }
  }

  Plan { penalty: total_penalty(half_hours), half_hours }
}

fn total_penalty(half_hours: [HalfHourPlan]) -> Money {
  var total: Money = 0
  for half_hour in half_hours {
    for if_open in half_hour.outlooks {
      expected = if_open else continue
      total = total.checked_add(expected.penalty) else fail PenaltyTooLarge {}
    }
  }

  total
}

fn plan_half_hour(hub: Hub, at: HalfHour) -> HalfHourPlan {
  var seating = Seating.new(hub.queues.map(queue => candidates(hub, queue, at)), hub.agents.size)
  demands = List.filled_by(hub.queues.size, queue => {
    demand(hub.queues[queue], at, seating.candidates[queue].size)
  })

  for queue, count in allocation.allocate(seating, demands) {
    for _ in 0..count {
      if not seating.add_agent(queue) { panic("the allocation was found by seating it") }
    }
  }

  HalfHourPlan { at, seats: seating.seats, outlooks: outlooks(hub, at, seating) }
}

// Lists the least versatile first, so that those who are left spare can cover the most surprises.
fn candidates(hub: Hub, queue: Queue, at: HalfHour) -> List<Size> {
  var agents = List<Size>()
  for index, agent in hub.agents {
    if agent.may_serve(queue, at) { agents.push(index) }
  }

  agents.sort_by(
    index => (hub.agents[index].dedicated_to is none, hub.agents[index].languages.size)
  )
  agents
}

fn demand(queue: Queue, at: HalfHour, candidate_count: Size) -> Demand {
  forecast = queue.forecast.get(at) else return Demand { penalties: [0.0] }
  workload = queue.workload(forecast)
  levels = workload.service_levels(queue.promise.within_seconds, candidate_count)
  Demand {
    minimum: queue.minimum(forecast),
    useful: outlook.fewest_agents(queue.promise, levels) else candidate_count,
    erlangs: workload.erlangs(),
    penalties: levels.map(level => outlook.expected_penalty(queue.promise, forecast.calls, level)),
  }
}

// These come from the final seats alone, so they hold however the seats were chosen.
fn outlooks(hub: Hub, at: HalfHour, seating: Seating) -> List<Outlook?> {
  var all = List<Outlook?>()
  for index, queue in hub.queues {
    if queue.forecast.get(at) is some(forecast) {
      all.push(outlook.estimate(queue, forecast, seating.count(index), hub.agents.size))
    } else {
      all.push(none)
    }
  }

  all
}
