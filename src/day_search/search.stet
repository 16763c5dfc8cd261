// Seeks the lowest penalty for a day in which some promises span several half hours.
//
// It starts from the numbers that judging every promise half-hourly would give, and goes through
// these stages until nothing more can be saved:
// 1. Polishing divides each half hour again, in the light of what the others leave each queue
//    owing.
// 2. relaxation.stet finds a lower bound, and a weight for each queue.
// 3. Trading lets queues exchange agents across half hours.
// 4. beam.stet builds whole days afresh, if there are few enough queues. It takes each half hour's
//    ways from ways.stet, and drops hopeless days by the bounds in floors.stet.
import ../allocation { negligible }
import ../contracts { Contracts, Counts }
import ./beam { tolerance }
import ./relaxation

pub data Found {
  counts: Counts,
  possible_saving: F64,  // the most that any other numbers could save
}

// Trading and the lower bound use all the effort that they're given. So a large effort is reached
// in tenfold steps from this one, and only while something may still be saved.
const first_effort = 200

// A round of any stage divides every half hour once, and those that search harder as they do so are
// charged more effort. The exact figures only trade time for closeness, but they do affect plans.
const effort_per_bounding_round = 2  // It doesn't search within a half hour at all.
const effort_per_trading_round = 3   // It searches each one briefly.

// Polishing searches each half hour further as its rounds increase, so its work can grow with their
// square. It also runs twice.
const effort_per_polishing_round = 20

pub fn best_counts(terms: Contracts, half_hourly: Counts, effort: Size) -> Found {
  var best = copy half_hourly, bound = 0.0, allowed = min(first_effort, effort)
  loop {
    bound = max(bound, run_stages(terms, edit best, allowed))
    if allowed == effort or terms.penalty(best) - bound <= negligible { break }
    allowed = min(allowed * 10, effort)
  }

  gap = terms.penalty(best) - bound
  Found {
    counts: terms.with_leftovers_shared(terms.without_surplus(best)),
    possible_saving: if gap > negligible { gap } else { 0.0 },
  }
}

// Returns a penalty that no numbers can get below.
fn run_stages(terms: Contracts, edit best: Counts, effort: Size) -> F64 {
  best = polished(terms, best, effort)
  if terms.penalty(best) <= tolerance { return 0.0 }
  bound = relaxation.lower_bound(terms, effort.ceil_div(effort_per_bounding_round), effort)
  if terms.penalty(best) - bound.penalty <= tolerance { return bound.penalty }

  rival = polished(terms, traded(terms, best, bound.weights, effort), effort)
  if terms.penalty(rival) < terms.penalty(best) { best = rival }

  outcome = beam.improve(terms, bound.weights, best, effort)
  best = outcome.counts
  max(bound.penalty, outcome.bound)
}

// Credit saves nothing by itself. It's given this weight so that agents who are free build it up,
// and the queue can then lend someone in another half hour.
const credit_weight = 1e-6

fn strain(balance: F64) -> F64 { max(balance, 0.0) + credit_weight * balance }

// Changes one half hour at a time, for as long as that helps.
fn polished(terms: Contracts, start: Counts, effort: Size) -> Counts {
  var counts = copy start

  // This limits both the rounds and each half hour's search.
  limit = effort.ceil_div(effort_per_polishing_round)
  for _ in 0..=limit {
    var is_settled = true
    for index in 0..counts.size {
      before = terms.balances(counts).sum(strain)
      tried = redivided(terms, counts, index, limit, (_, balance) => strain(balance))
      earlier = replace(edit counts[index], tried)
      if terms.balances(counts).sum(strain) < before {
        is_settled = false
      } else {
        counts[index] = earlier
      }
    }

    if is_settled { break }
  }

  if terms.penalty(counts) < terms.penalty(start) { counts } else { start }
}

// Polishing stops where a queue would have to lose an agent in one half hour and gain one in
// another, since its penalty has a sharp corner at a balance of 0. So this rounds that corner off,
// and sharpens it again a little in each round.
fn traded(terms: Contracts, take counts: Counts, take weights: List<F64>, effort: Size) -> Counts {
  stakes = terms.stakes()
  var best = copy counts
  rounds = effort.ceil_div(effort_per_trading_round)
  for round in 0..rounds {
    softness = softest * (sharpest / softest).pow(F64(round) / F64(rounds))
    for index in 0..counts.size {
      counts[index] = redivided(terms, counts, index, trading_effort, (queue, balance) => {
        softened(balance, weights[queue], softness * stakes[queue])
      })

      if terms.penalty(counts) < terms.penalty(best) { best = copy counts }
    }

    for queue, balance in terms.balances(counts) {
      if balance == 0.0 { continue }
      weights[queue] += learning_rate
        * (slope(balance, weights[queue], softness * stakes[queue]) - weights[queue])
    }
  }

  best
}

// These were chosen by trial on hubs of 300 agents, where a factor of two makes little difference.
const softest = 0.5        // the corner's first width, as a share of the queue's stake
const sharpest = 0.01      // its last
const trading_effort = 2   // for each half hour, in each round
const learning_rate = 0.2  // how far a weight moves towards the slope at the queue's balance

// A penalty whose slope is `weight` at a balance of 0, and grows smoothly with the balance up to 1.
fn softened(balance: F64, weight: F64, width: F64) -> F64 {
  if width == 0.0 { return 0.0 }
  width * slope(balance, weight, width) + max(balance + width * weight.ln(), 0.0)
}

fn slope(balance: F64, weight: F64, width: F64) -> F64 {
  min(balance / width + weight.ln(), 0.0).exp()
}

// Returns new numbers for one half hour, given what a daily queue is taken to pay for its balance.
fn redivided(
  terms: Contracts,
  counts: Counts,
  index: Size,
  effort: Size,
  cost: fn(Size, F64) -> F64,
) -> List<Size> {
  var elsewhere = terms.balances(counts)
  for queue, service in terms.slots[index].services {
    elsewhere[queue] -= service.owed[counts[index][queue]]
  }

  terms.allocate(index, effort, (queue, owed) => cost(queue, elsewhere[queue] + owed)).counts
}
