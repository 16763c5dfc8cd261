// Finds the lowest penalty of a small hub, by trying each way to divide a half hour with each way
// to divide the others. It skips the rest of a day that can no longer beat the best so far.
import ./contracts { Contracts, Counts, Slot }

// What one unit of effort allows: the ways to divide a half hour that are looked at, and the
// additions to a queue's balance.
const ways_per_effort = 25
const additions_per_effort = 250_000

// Penalties that are this close count as the same, so that ties aren't searched.
pub const tolerance = 1e-6

pub data Outcome { counts: Counts, is_lowest: Bool }

// Any weights from 0 to 1 will do, but those of a good lower bound let it skip the most.
pub fn try_all(terms: Contracts, weights: [F64], take best: Counts, effort: Size) -> Outcome {
  var stages = List<Stage>(), rest = Rest.empty(weights.size)
  for slot in reverse terms.slots {
    ways = fullest_ways(slot, effort) else return Outcome { counts: best, is_lowest: false }
    choices = ways.map(way => Choice.new(slot, way, weights)).sorted_by(choice => choice.weighted)
    stages.insert(0, Stage { choices, rest })
    rest.add(choices)
  }

  var search = Search {
    stages,
    weights,
    chosen: List.filled(stages.size, 0),
    lowest: terms.penalty(best),
    best,
    additions_left: i128(effort) * additions_per_effort,
  }

  search.continue_from(0, List.filled(weights.size, 0.0))
  Outcome { counts: search.best, is_lowest: search.additions_left >= 0 }
}

// Returns the numbers that fill the most of the minimums, and then seat the most agents. Those are
// enough to try, since another agent never costs anything. Returns none if there are too many.
fn fullest_ways(slot: Slot, effort: Size) -> List<List<Size>>? {
  var ways = List<List<Size>>(), counts = List<Size>.filled(slot.demands.size, 0)
  var fullest = (0, 0)
  for _ in 0..effort * ways_per_effort {
    reached = fullness(slot, counts)
    if reached > fullest {
      fullest = reached
      ways.clear()
    }

    if reached == fullest { ways.push(copy counts) }
    if not advance(slot, edit counts) { return ways }
  }

  none
}

fn fullness(slot: Slot, counts: [Size]) -> (Int, Int) {
  var filled = 0, seated = 0
  for queue, count in counts {
    filled += min(count, slot.demands[queue].minimum)
    seated += count
  }

  (filled, seated)
}

// Counts on to the next numbers that can be seated, as an odometer would, or returns false.
fn advance(slot: Slot, edit counts: [Size]) -> Bool {
  for queue, service in slot.services {
    counts[queue] += 1
    if counts[queue] < service.owed.size and can_be_seated(slot, counts) { return true }
    counts[queue] = 0
  }

  false
}

fn can_be_seated(slot: Slot, counts: [Size]) -> Bool {
  var seating = copy slot.empty
  for queue, count in counts {
    for _ in 0..count {
      if not seating.add_agent(queue) { return false }
    }
  }

  true
}

// One way to divide a half hour, and what it adds to each queue's balance.
data Choice { counts: List<Size>, owed: List<F64>, weighted: F64 }

fn Choice.new(slot: Slot, take counts: List<Size>, weights: [F64]) -> Choice {
  owed = List.filled_by(counts.size, queue => slot.services[queue].owed[counts[queue]])
  var weighted = 0.0
  for queue, amount in owed { weighted += weights[queue] * amount }
  Choice { counts, owed, weighted }
}

// The least and the most that the rest of the day can add to each balance, and the least that it
// can add to their weighted sum.
data Rest { least: List<F64>, most: List<F64>, least_weighted: F64 }

fn Rest.empty(queue_count: Size) -> Rest {
  nothing = List.filled(queue_count, 0.0)
  Rest { least: nothing, most: nothing, least_weighted: 0.0 }
}

// Takes a half hour's choices, with the lowest weighted sum first.
fn Rest.add(edit self, choices: [Choice]) {
  @least_weighted += choices[0].weighted
  for queue, first in choices[0].owed {
    var least = first, most = first
    for choice in choices {
      least = min(least, choice.owed[queue])
      most = max(most, choice.owed[queue])
    }

    @least[queue] += least
    @most[queue] += most
  }
}

// No day that begins with these balances costs less than this. A queue pays its weighted balance,
// and more if it's sure to end in debt or in credit. At the end of the day, it's the exact penalty.
fn Rest.bound(self, balances: [F64], weights: [F64]) -> F64 {
  var bound = @least_weighted
  for queue, balance in balances {
    debt = max(balance + @least[queue], 0.0)
    credit = max(-balance - @most[queue], 0.0)
    bound += weights[queue] * (balance + credit) + (1.0 - weights[queue]) * debt
  }

  bound
}

// A half hour's choices, and what comes after it.
data Stage { choices: List<Choice>, rest: Rest }

type Search {
  stages: [Stage],
  weights: [F64],
  chosen: List<Size>,  // the choice that's being tried at each stage
  best: Counts,
  lowest: F64,
  additions_left: i128,
}

fn Search.continue_from(edit self, index: Size, balances: [F64]) {
  stages = @stages
  stage = stages.get(index) else {
    @lowest = balances.sum(balance => max(balance, 0.0))
    @best = List.filled_by(stages.size, each => stages[each].choices[@chosen[each]].counts)
    return
  }

  var after = copy balances
  for position, choice in stage.choices {
    @additions_left -= after.size
    if @additions_left < 0 { return }
    for queue, owed in choice.owed { after[queue] = balances[queue] + owed }
    if stage.rest.bound(after, @weights) < @lowest - tolerance {
      @chosen[index] = position
      @continue_from(index + 1, after)
    }
  }
}
