// Bounds the penalty of a day whose half hours are only partly settled.
//
// Any weights give a bound, as in relaxation.stet, but the best ones change with each thing that's
// settled. So this keeps track of many sets of weights, called views, and takes the highest bound.
import random
import ../contracts { Contracts }

// These were chosen by trial on hubs of three to five large queues.
const view_count = 64
const least_spread = 0.15  // how far a view's weights may stray, as a power of e
const most_spread = 3.0

// The first view is the weights themselves, and each later one strays further from them.
internal fn views_around(
  terms: Contracts,
  weights: [F64],
  edit rng: random.Rng,
) -> List<List<F64>> {
  heaviest = weights.max_by(weight => weight) else 0.0
  var views: List<List<F64>> = [copy weights]
  for index in 1..view_count {
    spread = least_spread * (most_spread / least_spread).pow(F64(index) / F64(view_count))
    var view =
      weights.map(weight => min(weight * (spread * (2.0 * rng.float() - 1.0)).exp(), heaviest))

    // A bound grows with its weights, and a half-hourly promise never earns credit.
    most = view.max_by(weight => weight) else 0.0
    for queue, edit weight in view {
      weight = if terms.is_daily(queue) and most > 0.0 { weight / most } else { 1.0 }
    }

    views.push(view)
  }

  views
}

internal fn weighted_sum(amounts: [F64], weights: [F64]) -> F64 {
  var sum = 0.0
  for queue, amount in amounts { sum += weights[queue] * amount }
  sum
}

// The least that some half hours can add to the weighted sum of the balances in each view, and to
// each queue's own balance.
internal type Floors { by_view: [F64; view_count], by_queue: List<QueueFloors> }

// Credit is debt with the opposite sign, so these two bound a balance from both sides.
data QueueFloors { debt: F64, credit: F64 }

// How many amounts one Floors holds, which measures the work of adding two.
internal fn amount_count(queue_count: Size) -> Int { view_count + 2 * queue_count }

// Takes what one way to divide a half hour adds to each balance.
internal fn Floors.new(owed: [F64], views: [List<F64>]) -> Floors {
  var by_view = [0.0; view_count]
  for view, edit least in by_view { least = weighted_sum(owed, views[view]) }
  Floors { by_view, by_queue: owed.map(amount => QueueFloors { debt: amount, credit: -amount }) }
}

fn Floors.combined(self, other: Floors, combine: fn(F64, F64) -> F64) -> Floors {
  var by_view = [0.0; view_count]
  for view, edit least in by_view { least = combine(@by_view[view], other.by_view[view]) }
  Floors {
    by_view,
    by_queue: List.filled_by(@by_queue.size, queue => QueueFloors {
      debt: combine(@by_queue[queue].debt, other.by_queue[queue].debt),
      credit: combine(@by_queue[queue].credit, other.by_queue[queue].credit),
    }),
  }
}

internal fn Floors.plus(self, other: Floors) -> Floors { @combined(other, (a, b) => a + b) }

internal fn Floors.minus(self, other: Floors) -> Floors { @combined(other, (a, b) => a - b) }

// Allows for another way to divide the same half hour.
internal fn Floors.lower_to(edit self, other: Floors) {
  for view, edit least in @by_view { least = min(least, other.by_view[view]) }
  for queue, edit least in @by_queue {
    least.debt = min(least.debt, other.by_queue[queue].debt)
    least.credit = min(least.credit, other.by_queue[queue].credit)
  }
}

// In the first view.
internal fn Floors.weighted(self) -> F64 { @by_view[0] }

// No day that's made of these half hours and the others costs less than this. In the first view, a
// queue pays its weighted balance, and more if it's sure to end in debt or in credit. So once every
// number is settled, it's the exact penalty.
internal fn Floors.bound_with(self, others: Floors, weights: [F64]) -> F64 {
  var bound = @weighted() + others.weighted()
  for queue, weight in weights {
    debt = @by_queue[queue].debt + others.by_queue[queue].debt
    credit = @by_queue[queue].credit + others.by_queue[queue].credit
    bound += (1.0 - weight) * max(debt, 0.0) + weight * max(credit, 0.0)
  }

  for view in 1..view_count { bound = max(bound, @by_view[view] + others.by_view[view]) }
  bound
}
