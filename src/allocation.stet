// Decides how many agents each queue gets in one half hour.
//
// Minimums come first, and then agents go where they save most. Since swaps can rearrange everyone
// who's already seated, an early choice of who sits where never gets in the way of a later one.
//
// That would give the lowest penalty if each agent saved less than the one before. But an
// overloaded queue saves nothing until it has a whole group, and may be left with only part of one.
// So the search tries such a queue both ways, rescued and given up, by branch and bound.
import ./matching { can_be_met, count_at, fills_minimums, is_full, lacking }
import ./seating { Seating }

part proofs/allocation

// A number of agents on top of a queue's pinned ones. Every search works in these terms, and only a
// plan's seats and outlooks count everyone.
pub type Unpinned = Size

// What a queue asks of one allocation. Apart from `pinned`, every number of agents in this module
// leaves the pinned ones out.
pub data Demand {
  pinned: Size = 0,
  minimum: Unpinned = 0,
  useful: Unpinned = 0,  // It takes agents who save nothing until it has this many.
  erlangs: F64 = 0.0,
  // The expected penalty with no agents, one agent and so on, up to all of the queue's candidates.
  // It's flat while the queue is overloaded. After its first drop, each agent saves less than the
  // one before.
  penalties: List<F64>,
}

fn Demand.most(self) -> Size { @penalties.size - 1 }

// Returns the fewest agents who save anything, or one more than there are.
fn Demand.first_saving(self) -> Size {
  @penalties.find_where(penalty => penalty < @penalties[0]) else @penalties.size
}

// How many agents one trial allows a queue.
data Limits { least: Size, most: Size }

type Priority = rescue | minimum | saving

// A proposal to take a queue from one number of agents to another. `saving` is the average for
// each.
data Step { queue: Size, from: Size, to: Size, saving: F64 }

fn Demand.steps(self, priority: Priority, queue: Size, start: Size, end: Size) -> List<Step> {
  claim priority == :saving or every each: Size {
    asked(result, each) == if each == queue { max(end - start, 0) } else { 0 }
  }

  var steps = List<Step>(), from = start
  if start >= end { return steps }
  first_saving = @first_saving()
  while from < end {
    invariant start <= from <= max(start, end)
    invariant every each: Size {
      asked(steps, each) == if each == queue { from - start } else { 0 }
    }

    // An overloaded queue gains nothing from one agent, so it bids for the group that pays best.
    // Once the average has stopped rising, it only falls.
    var to = from + 1
    if from < first_saving <= end {
      to = first_saving
      while to < end and @average_saving(from, to + 1) > @average_saving(from, to) { to += 1 }
    }

    saving = @average_saving(from, to)
    if priority == :saving and saving <= 0.0 { break }
    steps.push(Step { queue, from, to, saving })
    from = to
  }

  steps
}

fn Demand.average_saving(self, from: Size, to: Size) -> F64 {
  (@penalties[from] - @penalties[to]) / F64(to - from)
}

// Returns the numbers of agents between which a queue's steps have this priority.
fn Demand.span(self, limits: Limits, priority: Priority) -> (Size, Size) {
  minimum = @minimum.clamp(limits.least, limits.most)
  match priority {
    :rescue => (0, limits.least)
    :minimum => (limits.least, minimum)
    :saving => (minimum, limits.most)
  }
}

fn ranked_steps(demands: [Demand], limits: [Limits], priority: Priority) -> List<Step> {
  claim if priority != :saving and is_unlimited(demands, limits) {
    every queue, demand in demands {
      asked(result, queue)
        == if priority == :minimum { min(demand.minimum, demand.penalties.size - 1) } else { 0 }
    }
  }

  var steps = List<Step>()
  for queue, demand in demands {
    invariant if priority != :saving and is_unlimited(demands, limits) {
      every each in 0..demands.size {
        asked(steps, each)
          == if priority == :minimum and each < queue {
            min(demands[each].minimum, demands[each].penalties.size - 1)
          } else {
            0
          }
      }
    }

    (start, end) = demand.span(limits[queue], priority)
    steps.append(demand.steps(priority, queue, start, end))
  }

  steps.sort_by(step => -step.saving)
  steps
}

// A seating that's being filled.
type Draft { seating: Seating, counts: List<Size> }
  claim @counts.size == @seating.candidates.size
  claim every queue, count in @counts { count == count_at(@seating.seats, queue) }

fn Draft.new(empty: Seating) -> Draft {
  proved require empty.is_empty()

  Draft { seating: empty, counts: List.filled(empty.candidates.size, 0) }
}

fn Draft.add_agent(edit self, queue: Size) -> Bool {
  claim @seating.follows(old @seating) and queue < @counts.size
  claim every each, count in @counts {
    count == (old @counts)[each] + Int(result and each == queue)
  }

  claim result or @seating.is_exhausted[queue]

  is_added = @seating.add_agent(queue)
  if is_added { @counts[queue] += 1 }
  is_added
}

// Stops short only if the queue is exhausted.
fn Draft.add_agents(edit self, queue: Size, wanted: Size) {
  claim @seating.follows(old @seating)
  claim every each in 0..@counts.size {
    @has_granted(old self, each, if each == queue { wanted } else { 0 })
  }

  for done in 0..wanted {
    invariant every each, count in @counts {
      count == (old @counts)[each] + if each == queue { done } else { 0 }
    }

    if not @add_agent(queue) { break }
  }
}

// Takes each step as far as it can. If that's only partway, it notes what the queue would have
// saved if part of a group earned its share of the group's saving.
fn Draft.take_steps(edit self, steps: [Step], demands: [Demand], edit unearned: [F64]) {
  claim @seating.follows(old @seating)
  claim every queue in 0..@counts.size { @has_granted(old self, queue, asked(steps, queue)) }

  for step in steps {
    @add_agents(step.queue, step.to - step.from)
    count = @counts[step.queue]
    if count > step.from and count != step.to {
      earned = demands[step.queue].average_saving(step.from, count)
      unearned[step.queue] = (step.saving - earned) * F64(count - step.from)
    }
  }
}

fn Draft.penalty(self, demands: [Demand]) -> F64 {
  var total = 0.0
  for queue, demand in demands { total += demand.penalties[@counts[queue]] }
  total
}

// A search that's cut short may leave savings that the free agents can make. Unlike a trial, this
// takes back a group that turns out too small to save anything, so that other queues can have it.
fn Draft.take_remaining_savings(edit self, demands: [Demand]) {
  claim @seating.follows(old @seating)
  claim every queue, count in @counts { count >= (old @counts)[queue] }

  var steps = List<Step>()
  for queue, demand in demands {
    steps.append(demand.steps(:saving, queue, @counts[queue], demand.most()))
  }

  steps.sort_by(step => -step.saving)
  for step in steps {
    if @seating.is_exhausted[step.queue] or @counts[step.queue] < step.from { continue }
    var tried = copy self
    tried.add_agents(step.queue, step.to - step.from)
    if tried.counts[step.queue] >= demands[step.queue].first_saving() { self = tried }
  }
}

// Agents who can't save any penalty can still answer calls, so they go to the queues that will miss
// their promises: first to those with nobody, and then to those with the most work for each agent.
fn Draft.place_leftovers(edit self, demands: [Demand]) {
  claim @seating.follows(old @seating)
  claim every queue, count in @counts { count >= (old @counts)[queue] }
  claim every queue, demand in demands { @is_satisfied(queue, demand) }

  var wanting = List<Size>.filled_by(demands.size, queue => queue)
  loop {
    invariant every queue, demand in demands { wanting.has(queue) or @is_satisfied(queue, demand) }

    wanting.retain(queue => @counts[queue] < demands[queue].useful)
    busiest = wanting.min_by(queue => {
      agents = demands[queue].pinned + @counts[queue]
      (agents > 0, -demands[queue].erlangs / F64(max(agents, 1)))
    }) else return

    if not @add_agent(busiest) { wanting.retain(queue => queue != busiest) }
  }
}

// One greedy pass within some limits, and what it shows about all the other seatings within them.
type Trial {
  draft: Draft,
  unfilled: i128,  // seats that the minimums lack
  penalty: F64,
  branch: Branch?,  // none if no queue was left with part of a group, so that this is the best
}

// Limits within which a better seating may exist, though none with a penalty below `bound`.
data Branch { limits: List<Limits>, bound: F64, undecided: Size }

// Returns none if the queues that have to be rescued can't all be.
fn run_trial(empty: Seating, demands: [Demand], limits: [Limits]) -> Trial? {
  proved require describes(demands, empty)
  claim if result is some(trial) {
    trial.draft.seating.follows(empty)
      and trial.unfilled == lacking(minimums(demands), trial.draft.counts)
  }

  claim if is_unlimited(demands, limits) {
    result is some(trial)
      and fills_minimums(empty.candidates, minimums(demands), trial.draft.counts)
  }

  var draft = Draft.new(empty), unearned = List.filled(demands.size, 0.0)
  draft.take_steps(ranked_steps(demands, limits, :rescue), demands, edit unearned)
  for queue, limit in limits {
    if draft.counts[queue] < limit.least { return none }
  }

  draft.take_steps(ranked_steps(demands, limits, :minimum), demands, edit unearned)
  spec at_minimums = draft
  prove if is_unlimited(demands, limits) {
    fills_minimums(empty.candidates, minimums(demands), draft.counts)
  } by {
    matching.closed_group_fills_minimums(
      empty.candidates,
      minimums(demands),
      draft.seating.seats,
      draft.counts,
      draft.seating.is_exhausted,
    )
  }

  draft.take_steps(ranked_steps(demands, limits, :saving), demands, edit unearned)
  proof matching.lacks_no_more(minimums(demands), at_minimums.counts, draft.counts)

  var unfilled: i128 = 0
  for queue, demand in demands {
    invariant unfilled
      == range_list(0, queue).sum(each => matching.short_by(minimums(demands), draft.counts, each))

    unfilled += max(demand.minimum - draft.counts[queue], 0)
  }

  penalty = draft.penalty(demands)
  var branch: Branch? = none
  if unearned.find_max_by(amount => amount) is some(undecided) and unearned[undecided] > 0.0 {
    branch = Branch { limits: copy limits, bound: penalty - unearned.sum(), undecided }
  }

  Trial { draft, unfilled, penalty, branch }
}

// Returns the limits with the undecided queue rescued, and with it given up.
fn Branch.both_ways(self, demands: [Demand]) -> List<List<Limits>> {
  enough = demands[@undecided].first_saving()
  var rescued = copy @limits, given_up = copy @limits
  rescued[@undecided].least = enough
  given_up[@undecided].most = enough - 1
  [rescued, given_up]
}

// Frees the agents who neither fill a minimum nor save anything, which leaves the penalty as it
// was.
fn without_futile_groups(empty: Seating, demands: [Demand], counts: [Size]) -> Draft {
  proved require describes(demands, empty)
  proved require counts.size == demands.size and can_be_met(empty.candidates, counts)
  claim result.seating.follows(empty)
  claim every queue, demand in demands {
    result.counts[queue] >= min(counts[queue], demand.minimum)
  }

  var draft = Draft.new(empty)
  for queue, demand in demands {
    invariant every each, count in draft.counts {
      count <= if each < queue { counts[each] } else { 0 }
    }

    saves = counts[queue] >= demand.first_saving()
    kept = if saves { counts[queue] } else { min(counts[queue], demand.minimum) }
    draft.add_agents(queue, kept)

    // At least as many were seated before.
    prove draft.counts[queue] == kept by {
      if draft.seating.is_exhausted[queue] {
        matching.closed_group_has_its_counts(
          empty.candidates, draft.seating.seats, draft.seating.is_exhausted, counts, queue,
        )
      }
    }
  }

  draft
}

pub data Allocation {
  counts: List<Unpinned>,  // the number of agents for each queue
  possible_saving: F64,    // the most that a longer search could save, which is 0 if it finished
}

// A saving of less than half a cent isn't searched for.
pub const negligible = 0.005

// Nobody is seated yet, and each queue has a penalty for every number of its candidates.
pub spec fn describes(demands: [Demand], empty: Seating) -> Bool {
  empty.is_empty()
    and demands.size == empty.candidates.size
    and every queue, demand in demands { demand.penalties.size == empty.candidates[queue].size + 1 }
}

pub spec fn minimums(demands: [Demand]) -> List<Int> { demands.map(demand => Int(demand.minimum)) }

// `effort` is how many times a queue may be tried both ways.
pub fn allocate(empty: Seating, demands: [Demand], effort: Size) -> Allocation {
  proved require describes(demands, empty)
  claim result.counts.size == demands.size and can_be_met(empty.candidates, result.counts)
  claim fills_minimums(empty.candidates, minimums(demands), result.counts)
  claim every queue, demand in demands {
    result.counts[queue] >= demand.useful or is_full(empty.candidates, result.counts, queue)
  }

  unlimited = demands.map(demand => Limits { least: 0, most: demand.most() })
  var best = run_trial(empty, demands, unlimited) else panic("no queue has to be rescued yet")
  var open = List<Branch>()
  if best.branch is some(branch) { open.push(branch) }
  for _ in 0..effort {
    invariant best.draft.seating.follows(empty)
      and best.unfilled == lacking(minimums(demands), best.draft.counts)
    invariant fills_minimums(empty.candidates, minimums(demands), best.draft.counts)

    open.retain(branch => branch.bound < best.penalty - negligible)
    branch = open.swap_remove(open.find_min_by(each => each.bound) else break)
    for limits in branch.both_ways(demands) {
      trial = run_trial(empty, demands, limits) else continue

      // The first trial filled as much of the minimums as can be filled.
      if trial.unfilled > best.unfilled { continue }
      if trial.branch is some(next) { open.push(next) }
      if trial.penalty < best.penalty { best = trial }
    }
  }

  var draft = without_futile_groups(empty, demands, best.draft.counts)
  draft.take_remaining_savings(demands)
  draft.place_leftovers(demands)
  gap = draft.penalty(demands) - (open.min_by(branch => branch.bound)?.bound else best.penalty)
  proof matching.lacks_no_more(minimums(demands), best.draft.counts, draft.counts)
  prove every queue, is_exhausted in draft.seating.is_exhausted {
    if is_exhausted { is_full(empty.candidates, draft.counts, queue) }
  } by {
    matching.closed_group_is_full(
      empty.candidates, draft.seating.seats, draft.seating.is_exhausted, queue,
    )
    prove matching.counts_of(draft.seating.seats, demands.size) == draft.counts
  }

  Allocation { counts: draft.counts, possible_saving: if gap > negligible { gap } else { 0.0 } }
}
