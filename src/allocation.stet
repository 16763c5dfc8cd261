// Decides how many agents each queue gets in one half hour.
//
// Minimums come first, and then agents go where they save most. Since swaps can rearrange everyone
// who's already seated, an early choice of who sits where never gets in the way of a later one.
import ./seating { Seating }

pub data Demand {
  minimum: Size,
  // The expected penalty with no agents, one agent and so on, up to all of the queue's candidates.
  // It's flat while the queue is overloaded. After its first drop, each agent saves less than the
  // one before.
  penalties: List<F64>,
}

// Returns the fewest agents who save anything, or one more than there are.
fn Demand.first_saving(self) -> Size {
  @penalties.find_where(penalty => penalty < @penalties[0]) else @penalties.size
}

type Priority = minimum | saving

// A proposal to take a queue from one number of agents to another. `saving` is the average for
// each.
data Step { priority: Priority, queue: Size, from: Size, to: Size, saving: F64 }

fn Demand.steps(self, priority: Priority, queue: Size, start: Size, end: Size) -> List<Step> {
  var steps = List<Step>(), from = start
  first_saving = @first_saving()
  while from < end {
    // An overloaded queue gains nothing from one agent, so it bids for the group that pays best.
    var to = from + 1
    if from < first_saving {
      for further in from + 2..=end {
        if @average_saving(from, further) > @average_saving(from, to) { to = further }
      }
    }

    saving = @average_saving(from, to)
    if priority == :saving and saving <= 0.0 { break }
    steps.push(Step { priority, queue, from, to, saving })
    from = to
  }

  steps
}

fn Demand.average_saving(self, from: Size, to: Size) -> F64 {
  (@penalties[from] - @penalties[to]) / F64(to - from)
}

fn ranked_steps(demands: [Demand]) -> List<Step> {
  var steps = List<Step>()
  for queue, demand in demands {
    most = demand.penalties.size - 1
    minimum = min(demand.minimum, most)
    steps.append(demand.steps(:minimum, queue, 0, minimum))
    steps.append(demand.steps(:saving, queue, minimum, most))
  }

  steps.sort_by(step => (Int(step.priority), -step.saving))
  steps
}

// Returns the number of agents for each queue. Nobody is seated in `empty` yet.
pub fn allocate(empty: Seating, demands: [Demand]) -> List<Size> {
  var seating = copy empty
  var counts = List<Size>.filled(demands.size, 0), is_stuck = List.filled(demands.size, false)
  for step in ranked_steps(demands) {
    for _ in step.from..step.to {
      // Once no agent can be found for a queue, none ever will be.
      if is_stuck[step.queue] { break }
      if seating.add_agent(step.queue) {
        counts[step.queue] += 1
      } else {
        is_stuck[step.queue] = true
      }
    }
  }

  counts
}
