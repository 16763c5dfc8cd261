// Seeks the lowest penalty of a hub with few queues, by putting days together from the ways to
// divide each half hour.
//
// It first settles which queues are given up in each half hour, and only then the numbers, since a
// bound is loose while it can count on rescuing part of a queue. It works on many unfinished days
// side by side, and drops those that can no longer beat the best so far. If too many are left, it
// keeps the most hopeful, and tries again with room for more (a beam search).
import random
import ../contracts { Contracts, Counts }
import ../slot { Slot }
import ./floors { Floors }
import ./ways

// What one unit of effort allows: the steps to list each half hour's ways, the ways
// that are kept for the whole day, and the additions that it takes to bound unfinished days.
const steps_per_effort = 24_000
const ways_per_effort = 200
const additions_per_effort = 2_000_000

// The most unfinished days that are held at any effort, for the sake of memory.
const widest_beam = 1 << 16

// Penalties that are this close count as the same, so that ties aren't searched.
internal const tolerance = 1e-6

internal data Outcome {
  counts: Counts,
  bound: F64,  // No numbers cost less.
}

// Any weights from 0 to 1 will do, but those of a good lower bound let it skip the most.
internal fn improve(terms: Contracts, weights: [F64], take best: Counts, effort: Size) -> Outcome {
  var shortlists = List<List<Way>>(), least_excess_left_out = F64.infinity()
  for slot in terms.slots {
    found = ways.worth_trying(slot, i128(effort) * steps_per_effort)
      else return Outcome { counts: best, bound: 0.0 }
    var ranked = found.map(counts => Way.new(slot, counts, weights))
    ranked.sort_by(way => way.weighted)
    kept = Size(min(i128(effort) * ways_per_effort / terms.slots.size, i128(ranked.size)))
    if ranked.get(kept) is some(left_out) {
      least_excess_left_out = min(least_excess_left_out, left_out.weighted - ranked[0].weighted)
    }

    // Truncating would hold on to the whole list's memory.
    shortlists.push(copy ranked[..kept])
  }

  var search = Search {
    terms,
    weights,
    shortlists,
    lowest: terms.penalty(best),
    best,
    additions_left: i128(effort) * additions_per_effort,
  }

  var bound = 0.0, width: Size = 1, rng = random.new(0)
  while bound < search.lowest and width <= widest_beam {
    menus = search.menus(floors.views_around(terms, weights, edit rng)) else break
    bound = max(bound, search.sweep(menus, width) else break)
    width *= 2
  }

  bound = min(bound, search.least_weighted() + least_excess_left_out)

  // Floors are added up in another order, so a bound can be a last digit above the penalty.
  Outcome { counts: search.best, bound: min(bound, search.lowest) }
}

// One way to divide a half hour, and what it adds to each queue's balance.
data Way { counts: List<Size>, is_given_up: List<Bool>, owed: List<F64>, weighted: F64 }

fn Way.new(slot: Slot, take counts: List<Size>, weights: [F64]) -> Way {
  services = slot.services
  is_given_up = List.filled_by(counts.size, queue => services[queue].levels[counts[queue]] == 0.0)
  owed = List.filled_by(counts.size, queue => services[queue].owed[counts[queue]])
  Way { counts, is_given_up, owed, weighted: floors.weighted_sum(owed, weights) }
}

// Something that a day has to settle. Each option has its floors, with the lowest weighted sum
// first, and `least` allows for them all.
data Decision { options: List<Floors>, least: Floors }

fn Decision.new(take options: List<Floors>) -> Decision {
  var least = copy options[0]
  for option in options { least.lower_to(option) }
  Decision { options, least }
}

// The ways to divide a half hour that give up the same queues.
data Group { which_way: Decision, counts_by_way: List<List<Size>> }

fn Group.new(alike: [Way], views: [List<F64>]) -> Group {
  Group {
    which_way: Decision.new(alike.map(way => Floors.new(way.owed, views))),
    counts_by_way: alike.map(way => way.counts),
  }
}

// All that a day may pick from in one half hour.
data Menu { which_group: Decision, groups: List<Group> }

fn Menu.new(shortlist: [Way], views: [List<F64>]) -> Menu {
  groups = shortlist.group_by(way => way.is_given_up).values().map(alike => Group.new(alike, views))
  Menu { which_group: Decision.new(groups.map(group => group.which_way.least)), groups }
}

// An unfinished day. It picks a group for each half hour in turn, and then a way from each of those
// groups.
data Day { group_picks: List<Size>, way_picks: List<Size>, floors: Floors }

fn Day.group(self, menus: [Menu], index: Size) -> read Group {
  menus[index].groups[@group_picks[index]]
}

fn Day.has_its_groups(self, menus: [Menu]) -> Bool { @group_picks.size == menus.size }

fn Day.next_decision(self, menus: [Menu]) -> read Decision {
  if @has_its_groups(menus) {
    @group(menus, @way_picks.size).which_way
  } else {
    menus[@group_picks.size].which_group
  }
}

fn Day.with_pick(self, menus: [Menu], pick: Size) -> Day {
  decision = @next_decision(menus)
  raised = @floors.minus(decision.least).plus(decision.options[pick])
  if @has_its_groups(menus) {
    Day { group_picks: @group_picks, way_picks: @way_picks + [pick], floors: raised }
  } else {
    Day { group_picks: @group_picks + [pick], way_picks: [], floors: raised }
  }
}

fn Day.counts(self, menus: [Menu]) -> Counts {
  List.filled_by(menus.size, index => @group(menus, index).counts_by_way[@way_picks[index]])
}

// One more pick for the day at this position.
data Extension { position: Size, pick: Size, bound: F64 }

type Search {
  terms: read Contracts,
  weights: [F64],
  shortlists: List<List<Way>>,  // each half hour's ways, with the lowest weighted sum first
  best: Counts,
  lowest: F64,
  additions_left: i128,
}

// Making one Floors takes about as long as adding up this many.
const cost_of_making = 8

// Returns false if the effort has run out.
fn Search.spend(edit self, floors_added: Size) -> Bool {
  @additions_left -= i128(floors_added) * floors.amount_count(@weights.size)
  @additions_left >= 0
}

fn Search.least_weighted(self) -> F64 { @shortlists.sum(shortlist => shortlist[0].weighted) }

// Returns each half hour's ways that could be part of a better day, or none if the effort runs out.
fn Search.menus(edit self, views: [List<F64>]) -> List<Menu>? {
  slack = max(@lowest - @least_weighted(), 0.0)
  for edit shortlist in @shortlists {
    most = shortlist[0].weighted + slack
    shortlist.retain(way => way.weighted <= most)
  }

  way_count = @shortlists.sum(shortlist => shortlist.size)
  if not @spend(way_count * (cost_of_making + @weights.size)) { return none }
  @shortlists.map(shortlist => Menu.new(shortlist, views))
}

// Returns a penalty that no day from these menus can get below, or none if the effort runs out.
fn Search.sweep(edit self, menus: [Menu], width: Size) -> F64? {
  var total = copy menus[0].which_group.least, least_dropped = F64.infinity()
  for menu in menus[1..] { total = total.plus(menu.which_group.least) }
  var days: List<Day> = [Day { group_picks: [], way_picks: [], floors: total }]

  // Each half hour takes two decisions.
  for _ in 0..2 * menus.size {
    beam = try @most_hopeful(menus, days, width + 1)
    if beam.get(width) is some(dropped) { least_dropped = min(least_dropped, dropped.bound) }
    days = beam.first_items(width).map(next => days[next.position].with_pick(menus, next.pick))
  }

  if days.first() is some(day) and @terms.penalty(day.counts(menus)) < @lowest {
    @best = day.counts(menus)
    @lowest = @terms.penalty(@best)
  }

  min(least_dropped, @lowest)
}

// Returns the extensions that could beat the best so far, with the lowest bound first. Beyond the
// first `count`, any may be left out.
fn Search.most_hopeful(edit self, menus: [Menu], days: [Day], count: Size) -> List<Extension>? {
  var beam = List<Extension>(), cutoff = @lowest - tolerance
  for position, day in days {
    decision = day.next_decision(menus)
    rest = day.floors.minus(decision.least)
    var tried: Size = 0
    for pick, option in decision.options {
      if rest.weighted() + option.weighted() >= cutoff { break }
      tried += 1
      bound = rest.bound_with(option, @weights)
      if bound >= cutoff { continue }
      beam.push(Extension { position, pick, bound })
      if beam.size == 2 * count {
        beam.sort_by(next => next.bound)
        beam.truncate(count)
        cutoff = beam[count - 1].bound
      }
    }

    if not @spend(cost_of_making + tried) { return none }
  }

  beam.sort_by(next => next.bound)
  beam
}
