// The terms that the proof of the allocation uses.
part of allocation

// How many agents these steps ask for, for one queue.
spec fn asked(steps: [Step], queue: Int) -> Int {
  steps.sum(step => if step.queue == queue { step.to - step.from } else { 0 })
}

// These are the limits of the first trial.
spec fn is_unlimited(demands: [Demand], limits: [Limits]) -> Bool {
  limits.size == demands.size and every queue, demand in demands {
    limits[queue].least == 0 and limits[queue].most == demand.penalties.size - 1
  }
}

// The queue has gained the agents that it wanted, or fewer if it's exhausted.
spec fn Draft.has_granted(self, earlier: Draft, queue: Int, wanted: Int) -> Bool {
  gained = (@counts.get(queue) else 0) - (earlier.counts.get(queue) else 0)
  gained == wanted and gained >= 0
    or (0 <= gained < wanted and @seating.is_exhausted.get(queue) == true)
}

// The queue has all the agents that it can use, or all that it can get.
spec fn Draft.is_satisfied(self, queue: Int, demand: Demand) -> Bool {
  (@counts.get(queue) else -1) >= demand.useful or @seating.is_exhausted.get(queue) == true
}
