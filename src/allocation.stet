// Decides how many agents each queue gets in one half hour.
//
// Minimums come first, and then agents go where they save most. Since swaps can rearrange everyone
// who's already seated, an early choice of who sits where never gets in the way of a later one.
import ./seating { Seating }

pub data Demand {
  minimum: Size = 0,
  // the agents that would keep the promise, or all of its candidates if none would
  useful: Size = 0,
  erlangs: F64 = 0.0,
  // The expected penalty with no agents, one agent and so on, up to all of the queue's candidates.
  // It's flat while the queue is overloaded. After its first drop, each agent saves less than the
  // one before.
  penalties: List<F64>,
}

// Returns the fewest agents who save anything, or one more than there are.
fn Demand.first_saving(self) -> Size {
  @penalties.find_where(penalty => penalty < @penalties[0]) else @penalties.size
}

type Priority = minimum | saving

// A proposal to take a queue from one number of agents to another. `saving` is the average for
// each.
data Step { priority: Priority, queue: Size, from: Size, to: Size, saving: F64 }

fn Demand.steps(self, priority: Priority, queue: Size, start: Size, end: Size) -> List<Step> {
  var steps = List<Step>(), from = start
  first_saving = @first_saving()
  while from < end {
    // An overloaded queue gains nothing from one agent, so it bids for the group that pays best.
    var to = from + 1
    if from < first_saving {
      for further in from + 2..=end {
        if @average_saving(from, further) > @average_saving(from, to) { to = further }
      }
    }

    saving = @average_saving(from, to)
    if priority == :saving and saving <= 0.0 { break }
    steps.push(Step { priority, queue, from, to, saving })
    from = to
  }

  steps
}

fn Demand.average_saving(self, from: Size, to: Size) -> F64 {
  (@penalties[from] - @penalties[to]) / F64(to - from)
}

fn ranked_steps(demands: [Demand]) -> List<Step> {
  var steps = List<Step>()
  for queue, demand in demands {
    most = demand.penalties.size - 1
    minimum = min(demand.minimum, most)
    steps.append(demand.steps(:minimum, queue, 0, minimum))
    steps.append(demand.steps(:saving, queue, minimum, most))
  }

  steps.sort_by(step => (Int(step.priority), -step.saving))
  steps
}

// A seating that's being filled.
type Draft { seating: Seating, counts: List<Size>, is_stuck: List<Bool> }

fn Draft.new(empty: Seating) -> Draft {
  queue_count = empty.candidates.size
  Draft {
    seating: empty,
    counts: List.filled(queue_count, 0),
    is_stuck: List.filled(queue_count, false),
  }
}

// Once no agent can be found for a queue, none ever will be, so it isn't searched for again.
fn Draft.add_agent(edit self, queue: Size) {
  if @is_stuck[queue] { return }
  if @seating.add_agent(queue) { @counts[queue] += 1 } else { @is_stuck[queue] = true }
}

// Agents who can't save any penalty can still answer calls, so they go to the queues that will miss
// their promises: first to those with nobody, and then to those with the most work for each agent.
fn Draft.place_leftovers(edit self, demands: [Demand]) {
  var wanting = List<Size>.filled_by(demands.size, queue => queue)
  loop {
    wanting.retain(queue => not @is_stuck[queue] and @counts[queue] < demands[queue].useful)
    busiest = wanting.min_by(queue => {
      (@counts[queue] > 0, -demands[queue].erlangs / F64(max(@counts[queue], 1)))
    }) else return

    @add_agent(busiest)
  }
}

// Returns the number of agents for each queue. Nobody is seated in `empty` yet.
pub fn allocate(empty: Seating, demands: [Demand]) -> List<Size> {
  var draft = Draft.new(empty)
  for step in ranked_steps(demands) {
    for _ in step.from..step.to { draft.add_agent(step.queue) }
  }

  draft.place_leftovers(demands)
  draft.counts
}
