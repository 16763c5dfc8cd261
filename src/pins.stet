// The seats that are settled before the plan is made.
import ./clock { HalfHour }
import ./hub { Agent, Hub, Pin, Queue }
import ./rules

pub data BadPin { agent: Text, queue: Text, problem: PinProblem }

pub type PinProblem =
  | no_such_queue
  | lacks_language(Text)
  | lacks_course(Text)
  | dedicated_to(Text)
  | off_shift(HalfHour)
  | also_pinned(queue: Text, at: HalfHour)

pub BadPin is Shown {
  fn text(self) -> Text {
    reason = match @problem {
      :no_such_queue => "no queue has that name"
      :lacks_language(language) => "doesn't have the language {language}"
      :lacks_course(course) => "doesn't have the course {course}"
      :dedicated_to(client) => "is dedicated to {client}"
      :off_shift(at) => "isn't on shift at {at}"
      :also_pinned(other, at) => "also to \"{other}\" at {at}"
    }

    // The quotation marks show any spaces at the ends of the name.
    "{@agent} is pinned to \"{@queue}\", but {reason}"
  }
}

// A pin does nothing while its queue is closed, so it can't break a rule then.
internal fn refuse_bad_pins(hub: Hub) {
  proved require rules.has_distinct_names(hub)
  claim succeeds == rules.has_good_pins(hub)

  for agent in hub.agents {
    if agent.pins.is_empty() { continue }
    for pin in agent.pins {
      if not hub.queues.any(queue => queue.name == pin.queue) {
        fail BadPin.new(agent, pin, :no_such_queue)
      }
    }

    for index, at in clock.half_hours() {
      invariant every earlier: HalfHour {
        if earlier.half_hours < index { rules.can_keep_pins(agent, hub.queues, earlier) }
      }

      check_half_hour(agent, hub.queues, at)
    }
  }
}

fn check_half_hour(agent: Agent, queues: [Queue], at: HalfHour) {
  proved require queues.all_distinct(queue => queue.name)
  claim succeeds == rules.can_keep_pins(agent, queues, at)

  var seat: Size? = none
  for done, pin in agent.pins {
    invariant every position, queue in queues {
      (seat == position) == agent.pins[..done].any(each => rules.is_in_force(each, queue, at))
    }

    invariant if seat is some(taken) {
      taken < queues.size and rules.is_allowed(agent, queues[taken], at)
    }

    index = pin.seat(queues, at) else continue
    if obstacle(agent, queues[index], at) is some(problem) { fail BadPin.new(agent, pin, problem) }
    if seat is some(other) and other != index {
      fail BadPin.new(agent, pin, :also_pinned(queues[other].name, at))
    }

    seat = index
  }
}

fn BadPin.new(agent: Agent, pin: Pin, take problem: PinProblem) -> BadPin {
  BadPin { agent: agent.name, queue: pin.queue, problem }
}

// Says why the agent may not serve a queue that's open.
fn obstacle(agent: Agent, queue: Queue, at: HalfHour) -> PinProblem? {
  claim if queue.forecast.has(at) { (result is none) == rules.is_allowed(agent, queue, at) }

  if not agent.languages.has(queue.language) { return :lacks_language(queue.language) }
  for course in queue.training {
    if not agent.training.has(course) { return :lacks_course(course) }
  }

  if agent.dedicated_to is some(client) and client != queue.client { return :dedicated_to(client) }
  if agent.is_on_shift(at) { none } else { :off_shift(at) }
}

// Returns each agent's pinned queue, or none if they're to be placed as usual.
internal fn pinned_seats(hub: Hub, at: HalfHour) -> List<Size?> {
  hub.agents.map(agent => pinned_seat(agent, hub.queues, at))
}

fn pinned_seat(agent: Agent, queues: [Queue], at: HalfHour) -> Size? {
  claim if result is some(index) {
    index < queues.size and rules.is_pinned(agent, queues[index], at)
  } else {
    rules.is_unpinned(agent, queues, at)
  }

  for pin in agent.pins {
    if pin.seat(queues, at) is some(queue) { return queue }
  }

  none
}
