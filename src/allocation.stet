// Decides how many agents each queue gets in one half hour.
//
// Minimums come first, and then agents go where they save most. Since swaps can rearrange everyone
// who's already seated, an early choice of who sits where never gets in the way of a later one.
//
// That would give the lowest penalty if each agent saved less than the one before. But an
// overloaded queue saves nothing until it has a whole group, and may be left with only part of one.
// So the search tries such a queue both ways, rescued and given up, by branch and bound.
import ./seating { Seating }

pub data Demand {
  minimum: Size = 0,
  // the agents that would keep the promise, or all of its candidates if none would
  useful: Size = 0,
  erlangs: F64 = 0.0,
  // The expected penalty with no agents, one agent and so on, up to all of the queue's candidates.
  // It's flat while the queue is overloaded. After its first drop, each agent saves less than the
  // one before.
  penalties: List<F64>,
}

fn Demand.most(self) -> Size { @penalties.size - 1 }

// Returns the fewest agents who save anything, or one more than there are.
fn Demand.first_saving(self) -> Size {
  @penalties.find_where(penalty => penalty < @penalties[0]) else @penalties.size
}

// How many agents one trial allows a queue.
data Limits { least: Size, most: Size }

type Priority = rescue | minimum | saving

// A proposal to take a queue from one number of agents to another. `saving` is the average for
// each.
data Step { priority: Priority, queue: Size, from: Size, to: Size, saving: F64 }

fn Demand.steps(self, priority: Priority, queue: Size, start: Size, end: Size) -> List<Step> {
  var steps = List<Step>(), from = start
  first_saving = @first_saving()
  while from < end {
    // An overloaded queue gains nothing from one agent, so it bids for the group that pays best.
    var to = from + 1
    if from < first_saving {
      for further in from + 2..=end {
        if @average_saving(from, further) > @average_saving(from, to) { to = further }
      }
    }

    saving = @average_saving(from, to)
    if priority == :saving and saving <= 0.0 { break }
    steps.push(Step { priority, queue, from, to, saving })
    from = to
  }

  steps
}

fn Demand.average_saving(self, from: Size, to: Size) -> F64 {
  (@penalties[from] - @penalties[to]) / F64(to - from)
}

fn ranked_steps(demands: [Demand], limits: [Limits]) -> List<Step> {
  var steps = List<Step>()
  for queue, demand in demands {
    Limits { least, most } = limits[queue]
    minimum = demand.minimum.clamp(least, most)
    steps.append(demand.steps(:rescue, queue, 0, least))
    steps.append(demand.steps(:minimum, queue, least, minimum))
    steps.append(demand.steps(:saving, queue, minimum, most))
  }

  steps.sort_by(step => (Int(step.priority), -step.saving))
  steps
}

// A seating that's being filled.
type Draft { seating: Seating, counts: List<Size> }

fn Draft.new(empty: Seating) -> Draft {
  Draft { seating: empty, counts: List.filled(empty.candidates.size, 0) }
}

fn Draft.add_agent(edit self, queue: Size) -> Bool {
  is_added = @seating.add_agent(queue)
  if is_added { @counts[queue] += 1 }
  is_added
}

// Agents who can't save any penalty can still answer calls, so they go to the queues that will miss
// their promises: first to those with nobody, and then to those with the most work for each agent.
fn Draft.place_leftovers(edit self, demands: [Demand]) {
  var wanting = List<Size>.filled_by(demands.size, queue => queue)
  loop {
    wanting.retain(queue => @counts[queue] < demands[queue].useful)
    busiest = wanting.min_by(queue => {
      (@counts[queue] > 0, -demands[queue].erlangs / F64(max(@counts[queue], 1)))
    }) else return

    if not @add_agent(busiest) { wanting.retain(queue => queue != busiest) }
  }
}

// One greedy pass within some limits, and what it shows about all the other seatings within them.
type Trial {
  draft: Draft,
  unfilled: Int,  // seats that the minimums lack
  penalty: F64,
  branch: Branch?,  // none if no queue was left with part of a group, so that this is the best
}

// Limits within which a better seating may exist, though none with a penalty below `bound`.
data Branch { limits: List<Limits>, bound: F64, undecided: Size }

// Returns none if the queues that have to be rescued can't all be.
fn run_trial(empty: Seating, demands: [Demand], limits: [Limits]) -> Trial? {
  // What each queue would have saved if part of a group earned its share of the group's saving.
  var unearned = List.filled(demands.size, 0.0)
  var draft = Draft.new(empty)
  for step in ranked_steps(demands, limits) {
    for _ in step.from..step.to {
      if not draft.add_agent(step.queue) { break }
    }

    count = draft.counts[step.queue]
    if count == step.to { continue }
    if step.priority == :rescue { return none }
    if count > step.from {
      earned = demands[step.queue].average_saving(step.from, count)
      unearned[step.queue] = (step.saving - earned) * F64(count - step.from)
    }
  }

  var unfilled = 0, penalty = 0.0
  for queue, demand in demands {
    unfilled += max(min(demand.minimum, demand.most()) - draft.counts[queue], 0)
    penalty += demand.penalties[draft.counts[queue]]
  }

  var branch: Branch? = none
  if unearned.find_max_by(amount => amount) is some(undecided) and unearned[undecided] > 0.0 {
    branch = Branch { limits: copy limits, bound: penalty - unearned.sum(), undecided }
  }

  Trial { draft, unfilled, penalty, branch }
}

// Returns the limits with the undecided queue rescued, and with it given up.
fn Branch.both_ways(self, demands: [Demand]) -> List<List<Limits>> {
  enough = demands[@undecided].first_saving()
  var rescued = copy @limits, given_up = copy @limits
  rescued[@undecided].least = enough
  given_up[@undecided].most = enough - 1
  [rescued, given_up]
}

// Frees the agents who neither fill a minimum nor save anything, which leaves the penalty as it
// was.
fn without_futile_groups(empty: Seating, demands: [Demand], counts: [Size]) -> Draft {
  var draft = Draft.new(empty)
  for queue, demand in demands {
    saves = counts[queue] >= demand.first_saving()
    kept = if saves { counts[queue] } else { min(counts[queue], demand.minimum) }
    for _ in 0..kept {
      if not draft.add_agent(queue) { panic("at least as many were seated before") }
    }
  }

  draft
}

pub data Allocation {
  counts: List<Size>,    // the number of agents for each queue
  possible_saving: F64,  // the most that a longer search could save, which is 0 if it finished
}

// A saving of less than half a cent isn't searched for.
const negligible = 0.005

// Nobody is seated in `empty` yet. `effort` is how many times a queue may be tried both ways.
pub fn allocate(empty: Seating, demands: [Demand], effort: Size) -> Allocation {
  unlimited = demands.map(demand => Limits { least: 0, most: demand.most() })
  var best = run_trial(empty, demands, unlimited) else panic("no queue has to be rescued yet")
  var open = List<Branch>()
  if best.branch is some(branch) { open.push(branch) }
  for _ in 0..effort {
    open.retain(branch => branch.bound < best.penalty - negligible)
    branch = open.swap_remove(open.find_min_by(each => each.bound) else break)
    for limits in branch.both_ways(demands) {
      trial = run_trial(empty, demands, limits) else continue

      // The first trial filled as much of the minimums as can be filled.
      if trial.unfilled > best.unfilled { continue }
      if trial.branch is some(next) { open.push(next) }
      if trial.penalty < best.penalty { best = trial }
    }
  }

  gap = best.penalty - (open.min_by(branch => branch.bound)?.bound else best.penalty)
  var draft = without_futile_groups(empty, demands, best.draft.counts)
  draft.place_leftovers(demands)
  Allocation { counts: draft.counts, possible_saving: if gap > negligible { gap } else { 0.0 } }
}
