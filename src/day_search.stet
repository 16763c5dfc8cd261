// Seeks the lowest penalty for a day in which some promises span several half hours.
//
// It starts from the numbers that judging every promise half-hourly would give, and divides each
// half hour again in the light of what the others leave each queue owing.
import ./allocation { negligible }
import ./contracts { Contracts, Counts }
import ./day_bound

pub data Found {
  counts: Counts,
  possible_saving: F64,  // the most that any other numbers could save
}

pub fn search(terms: Contracts, effort: Size) -> Found {
  half_hourly = terms.judged_half_hourly(effort)
  best = polished(terms, half_hourly, effort)
  gap = terms.penalty(best) - day_bound.lower_bound(terms, effort).penalty
  tidied = terms.with_leftovers_shared(terms.without_surplus(best))
  Found {
    counts: no_dearer_than(half_hourly, tidied, terms),
    possible_saving: if gap > negligible { gap } else { 0.0 },
  }
}

// A lower penalty can come to more once each amount has been rounded.
fn no_dearer_than(take half_hourly: Counts, take found: Counts, terms: Contracts) -> Counts {
  limit = terms.charge(half_hourly) else return found
  if terms.charge(found) is some(charge) and charge <= limit { found } else { half_hourly }
}

// Credit saves nothing by itself. It's given this weight so that agents who are free build it up,
// and the queue can then lend someone in another half hour.
const credit_weight = 1e-6

fn strain(balance: F64) -> F64 { max(balance, 0.0) + credit_weight * balance }

// Changes one half hour at a time, for as long as that helps.
fn polished(terms: Contracts, start: Counts, effort: Size) -> Counts {
  var counts = copy start
  for _ in 0..=effort {
    var is_settled = true
    for index in 0..counts.size {
      before = terms.balances(counts).sum(strain)
      tried = redivided(terms, counts, index, effort, (_, balance) => strain(balance))
      earlier = replace(edit counts[index], tried)
      if terms.balances(counts).sum(strain) < before {
        is_settled = false
      } else {
        counts[index] = earlier
      }
    }

    if is_settled { break }
  }

  if terms.penalty(counts) < terms.penalty(start) { counts } else { start }
}

// Returns new numbers for one half hour, given what a daily queue is taken to pay for its balance.
fn redivided(
  terms: Contracts,
  counts: Counts,
  index: Size,
  effort: Size,
  cost: fn(Size, F64) -> F64,
) -> List<Size> {
  var elsewhere = terms.balances(counts)
  for queue, service in terms.slots[index].services {
    elsewhere[queue] -= service.owed[counts[index][queue]]
  }

  terms.allocate(index, effort, (queue, owed) => cost(queue, elsewhere[queue] + owed)).counts
}
