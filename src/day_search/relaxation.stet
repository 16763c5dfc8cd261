// Finds a penalty that no plan for the day can get below.
//
// A daily queue pays at least its balance times any weight from 0 to 1. If it paid just that, the
// half hours would have nothing to do with each other, and each could be given its own lowest cost.
// So any weights give a bound (a Lagrangian relaxation), and the rest is to find good ones.
import ../contracts { Contracts, Counts }

internal data Bound { penalty: F64, weights: List<F64> }

// Each round tries one set of weights, and `effort` limits each half hour's search under the best.
internal fn lower_bound(terms: Contracts, rounds: Size, effort: Size) -> Bound {
  var weights = List.filled(terms.promises.size, 1.0)
  var best = Bound { penalty: -F64.infinity(), weights }
  var swings = List.filled(weights.size, 0.0)  // how large each queue's balance has been lately
  for round in 0..rounds {
    (penalty, balances) = relax(terms, weights, effort: 0)
    if penalty > best.penalty { best = Bound { penalty, weights: copy weights } }

    // A queue that's left owing gets more weight, and one in credit less, by ever smaller steps.
    step = first_step * (last_step / first_step).pow(F64(round) / F64(rounds))
    for queue, balance in balances {
      swings[queue] = max(0.8 * swings[queue], balance.abs())
      if balance == 0.0 { continue }
      weights[queue] = min(weights[queue] * (step * balance / swings[queue]).exp(), 1.0)
    }
  }

  Bound { penalty: max(relax(terms, best.weights, effort).0, 0.0), weights: best.weights }
}

const first_step = 0.7
const last_step = 0.01

// Returns the bound that these weights give, and the balances that they leave the queues with.
fn relax(terms: Contracts, weights: [F64], effort: Size) -> (F64, List<F64>) {
  var counts: Counts = [], penalty = 0.0
  for index in 0..terms.slots.size {
    allocated = terms.allocate(index, effort, (queue, owed) => weights[queue] * owed)
    penalty -= allocated.possible_saving
    counts.push(allocated.counts)
  }

  balances = terms.balances(counts)
  for queue, balance in balances { penalty += weights[queue] * balance }
  (penalty, balances)
}
