// Seeks the lowest penalty of a hub with few queues, by putting days together from the ways to
// divide each half hour.
//
// It first settles which queues are given up in each half hour, and only then the numbers, since a
// bound is loose while it can count on rescuing part of a queue. It works on many unfinished days
// side by side, and drops those that can no longer beat the best so far. If too many are left, it
// keeps the most hopeful, and tries again with room for more (a beam search).
import random
import ../contracts { Contracts, Counts, Slot }
import ./floors { Floors }
import ./ways

// What one unit of effort allows: the steps to list each half hour's ways, the ways
// that are kept for the whole day, and the additions that it takes to bound unfinished days.
const steps_per_effort = 24_000
const ways_per_effort = 200
const additions_per_effort = 2_000_000

// The most unfinished days that are held at any effort, for the sake of memory.
const widest_beam = 1 << 16

// Penalties that are this close count as the same, so that ties aren't searched.
internal const tolerance = 1e-6

internal data Outcome {
  counts: Counts,
  bound: F64,  // No numbers cost less.
}

// Any weights from 0 to 1 will do, but those of a good lower bound let it skip the most.
internal fn improve(terms: Contracts, weights: [F64], take best: Counts, effort: Size) -> Outcome {
  var shortlists = List<List<Way>>(), least_excess_left_out = F64.infinity()
  for slot in terms.slots {
    found = ways.worth_trying(slot, i128(effort) * steps_per_effort)
      else return Outcome { counts: best, bound: 0.0 }
    var ranked = found.map(counts => Way.new(slot, counts, weights))
    ranked.sort_by(way => way.weighted)
    kept = Size(min(i128(effort) * ways_per_effort / terms.slots.size, i128(ranked.size)))
    if ranked.get(kept) is some(left_out) {
      least_excess_left_out = min(least_excess_left_out, left_out.weighted - ranked[0].weighted)
    }

    shortlists.push(copy ranked[..kept])
  }

  var search = Search {
    terms,
    weights,
    shortlists,
    lowest: terms.penalty(best),
    best,
    additions_left: i128(effort) * additions_per_effort,
  }

  var bound = 0.0, width: Size = 1, rng = random.new(0)
  while bound < search.lowest and width <= widest_beam {
    half_hours = search.choices(floors.views_around(terms, weights, edit rng)) else break
    bound = max(bound, search.sweep(half_hours, width) else break)
    width *= 2
  }

  bound = min(bound, search.least_weighted() + least_excess_left_out)

  // Floors are added up in another order, so a bound can be a last digit above the penalty.
  Outcome { counts: search.best, bound: min(bound, search.lowest) }
}

// One way to divide a half hour, and what it adds to each queue's balance.
data Way { counts: List<Size>, is_given_up: List<Bool>, owed: List<F64>, weighted: F64 }

fn Way.new(slot: Slot, take counts: List<Size>, weights: [F64]) -> Way {
  services = slot.services
  is_given_up = List.filled_by(counts.size, queue => services[queue].levels[counts[queue]] == 0.0)
  owed = List.filled_by(counts.size, queue => services[queue].owed[counts[queue]])
  Way { counts, is_given_up, owed, weighted: floors.weighted_sum(owed, weights) }
}

// Some of a half hour's ways: all of them, those that give up the same queues, or just one, which
// has counts in place of parts. The part with the lowest weighted sum comes first.
data Choice { floors: Floors, parts: List<Choice> = [], counts: List<Size> = [] }

fn Choice.among(shortlist: [Way], views: [List<F64>]) -> Choice {
  groups = shortlist.group_by(way => way.is_given_up).values()
  Choice.between(groups.map(group => {
    Choice.between(group.map(way => Choice {
      floors: Floors.new(way.owed, views),
      counts: way.counts,
    }))
  }))
}

fn Choice.between(take parts: List<Choice>) -> Choice {
  var least = copy parts[0].floors
  for part in parts { least.lower_to(part.floors) }
  Choice { floors: least, parts }
}

// An unfinished day, which picks a part of each half hour in turn, and then a part of each of
// those.
data Day { picks: List<Size>, floors: Floors }

fn Day.next_choice(self, half_hours: [Choice]) -> read Choice {
  index = @picks.size % half_hours.size
  if @picks.size == index { half_hours[index] } else { half_hours[index].parts[@picks[index]] }
}

fn Day.with_pick(self, half_hours: [Choice], pick: Size) -> Day {
  whole = @next_choice(half_hours)
  Day { picks: @picks + [pick], floors: @floors.minus(whole.floors).plus(whole.parts[pick].floors) }
}

fn Day.counts(self, half_hours: [Choice]) -> Counts {
  List.filled_by(half_hours.size, index => {
    half_hours[index].parts[@picks[index]].parts[@picks[half_hours.size + index]].counts
  })
}

// One more pick for the day at this position.
data Extension { position: Size, pick: Size, bound: F64 }

type Search {
  terms: read Contracts,
  weights: [F64],
  shortlists: List<List<Way>>,  // each half hour's ways, with the lowest weighted sum first
  best: Counts,
  lowest: F64,
  additions_left: i128,
}

// Making one Floors takes about as long as adding up this many.
const cost_of_making = 8

// Returns false if the effort has run out.
fn Search.spend(edit self, floors_added: Size) -> Bool {
  @additions_left -= i128(floors_added) * floors.amount_count(@weights.size)
  @additions_left >= 0
}

fn Search.least_weighted(self) -> F64 { @shortlists.sum(shortlist => shortlist[0].weighted) }

// Returns each half hour's ways that could be part of a better day, or none if the effort runs out.
fn Search.choices(edit self, views: [List<F64>]) -> List<Choice>? {
  slack = max(@lowest - @least_weighted(), 0.0)
  for edit shortlist in @shortlists {
    most = shortlist[0].weighted + slack
    shortlist.retain(way => way.weighted <= most)
  }

  way_count = @shortlists.sum(shortlist => shortlist.size)
  if not @spend(way_count * (cost_of_making + @weights.size)) { return none }
  @shortlists.map(shortlist => Choice.among(shortlist, views))
}

// Returns a penalty that none of these choices can get below, or none if the effort runs out.
fn Search.sweep(edit self, half_hours: [Choice], width: Size) -> F64? {
  var total = copy half_hours[0].floors, least_dropped = F64.infinity()
  for half_hour in half_hours[1..] { total = total.plus(half_hour.floors) }
  var days: List<Day> = [Day { picks: [], floors: total }]
  for _ in 0..2 * half_hours.size {
    beam = try @most_hopeful(half_hours, days, width + 1)
    if beam.get(width) is some(dropped) { least_dropped = min(least_dropped, dropped.bound) }
    days = beam.first_items(width).map(next => days[next.position].with_pick(half_hours, next.pick))
  }

  if days.first() is some(day) and @terms.penalty(day.counts(half_hours)) < @lowest {
    @best = day.counts(half_hours)
    @lowest = @terms.penalty(@best)
  }

  min(least_dropped, @lowest)
}

// Returns the extensions that could beat the best so far, with the lowest bound first. Beyond the
// first `count`, any may be left out.
fn Search.most_hopeful(
  edit self,
  half_hours: [Choice],
  days: [Day],
  count: Size,
) -> List<Extension>? {
  var beam = List<Extension>(), cutoff = @lowest - tolerance
  for position, day in days {
    whole = day.next_choice(half_hours)
    rest = day.floors.minus(whole.floors)
    var tried: Size = 0
    for pick, part in whole.parts {
      if rest.weighted() + part.floors.weighted() >= cutoff { break }
      tried += 1
      bound = rest.bound_with(part.floors, @weights)
      if bound >= cutoff { continue }
      beam.push(Extension { position, pick, bound })
      if beam.size == 2 * count {
        beam.sort_by(next => next.bound)
        beam.truncate(count)
        cutoff = beam[count - 1].bound
      }
    }

    if not @spend(cost_of_making + tried) { return none }
  }

  beam.sort_by(next => next.bound)
  beam
}
