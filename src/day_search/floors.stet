// Bounds the penalty of a day whose half hours are only partly settled.
//
// Any weights give a bound, as in relaxation.stet, but the best ones change with each thing that's
// settled. So this keeps track of many sets of weights, called views, and takes the highest bound.
import random
import ../contracts { Contracts }

// These were chosen by trial on hubs of three to five large queues.
const view_count = 64
const least_spread = 0.15  // how far a view's weights may stray, as a power of e
const most_spread = 3.0

// The first view is the weights themselves, and each later one strays further from them.
internal fn views_around(
  terms: Contracts,
  weights: [F64],
  edit rng: random.Rng,
) -> List<List<F64>> {
  heaviest = weights.max_by(weight => weight) else 0.0
  var views: List<List<F64>> = [copy weights]
  for index in 1..view_count {
    spread = least_spread * (most_spread / least_spread).pow(F64(index) / F64(view_count))
    var view =
      weights.map(weight => min(weight * (spread * (2.0 * rng.float() - 1.0)).exp(), heaviest))

    // A bound grows with its weights, and a half-hourly promise never earns credit.
    most = view.max_by(weight => weight) else 0.0
    for queue, edit weight in view {
      weight = if terms.is_daily(queue) and most > 0.0 { weight / most } else { 1.0 }
    }

    views.push(view)
  }

  views
}

internal fn weighted_sum(amounts: [F64], weights: [F64]) -> F64 {
  var sum = 0.0
  for queue, amount in amounts { sum += weights[queue] * amount }
  sum
}

// The least that some half hours add to the weighted sum of the balances in each view, then to each
// queue's debt, and then to each queue's credit.
internal type Floors { amounts: List<F64> }

// How many amounts they have.
internal fn size(weights: [F64]) -> Int { view_count + 2 * weights.size }

// Takes what one way to divide a half hour adds to each balance.
internal fn Floors.new(owed: [F64], views: [List<F64>]) -> Floors {
  sums = views.map(view => weighted_sum(owed, view))
  Floors { amounts: sums + owed + owed.map(amount => -amount) }
}

// Allows for another way to divide the same half hour.
internal fn Floors.lower_to(edit self, other: Floors) {
  for index, amount in other.amounts { @amounts[index] = min(@amounts[index], amount) }
}

internal fn Floors.plus(self, other: Floors) -> Floors {
  Floors { amounts: List.filled_by(@amounts.size, index => @amounts[index] + other.amounts[index]) }
}

internal fn Floors.minus(self, other: Floors) -> Floors {
  Floors { amounts: List.filled_by(@amounts.size, index => @amounts[index] - other.amounts[index]) }
}

// In the first view.
internal fn Floors.weighted(self) -> F64 { @amounts[0] }

// No day that's made of these half hours and the others costs less than this. In the first view, a
// queue pays its weighted balance, and more if it's sure to end in debt or in credit. So once every
// number is settled, it's the exact penalty.
internal fn Floors.bound_with(self, others: Floors, weights: [F64]) -> F64 {
  var bound = @weighted() + others.weighted()
  for queue, weight in weights {
    (debt, credit) = (view_count + queue, view_count + weights.size + queue)
    bound += (1.0 - weight) * max(@amounts[debt] + others.amounts[debt], 0.0)
      + weight * max(@amounts[credit] + others.amounts[credit], 0.0)
  }

  for view in 1..view_count { bound = max(bound, @amounts[view] + others.amounts[view]) }
  bound
}
