// Extends the slow model to promises that are judged by the day. It too calls nothing of the
// library's, apart from the planner that it checks.
import random
import ./hub { Hub, Money }
import ./model { Model, Shape, close_knit, head_counts, scattered, with_one_more }
import ./planner
import ./plans { Plan }
import ./erlang
import ./clock

// For each half hour, each queue's head count.
type Counts = List<List<Int>>

// Most promises are daily. Some queues are made quiet, so that their days can be kept.
pub fn random_hub(seed: u64, shape: Shape) -> Hub {
  var made = model.random_hub(seed, shape), rng = random.new(~seed)
  for edit queue in made.queues {
    if rng.chance(0.7) { queue.promise.judged_by = :day }
    if rng.chance(0.4) { continue }
    for _, edit forecast in queue.forecast {
      forecast.calls = erlang.Thousandths.units(rng.below(12) * 730)
    }
  }

  made
}

pub data Day { hub: Hub, half_hours: List<Model> }

pub fn Day.new(hub: Hub) -> Day {
  times = clock.half_hours().filter(at => hub.queues.any(queue => queue.forecast.has(at)))
  Day { hub, half_hours: times.map(at => Model.new(hub, at)) }
}

fn Day.is_daily(self, queue: Int) -> Bool { @hub.queues[queue].promise.judged_by == :day }

fn Day.calls(self, queue: Int) -> F64 { @half_hours.sum(each => each.terms[queue].calls) }

// The day's share, in percent.
fn Day.share(self, counts: Counts, queue: Int) -> F64 {
  var answered = 0.0
  for index, each in @half_hours {
    answered += each.terms[queue].calls * each.terms[queue].level(counts[index][queue])
  }

  if @calls(queue) == 0.0 { 100.0 } else { 100.0 * answered / @calls(queue) }
}

fn Day.is_kept(self, counts: Counts, queue: Int) -> Bool {
  @share(counts, queue) + 1e-10 >= F64(@hub.queues[queue].promise.percent)
}

// Returns the amounts that the queue is charged, before each is rounded.
fn Day.charges(self, counts: Counts, queue: Int) -> List<F64> {
  if not @is_daily(queue) {
    return List.filled_by(
      counts.size,
      at => @half_hours[at].terms[queue].penalty(counts[at][queue]),
    )
  }

  promise = @hub.queues[queue].promise
  late = @calls(queue) * (100.0 - @share(counts, queue)) / 100.0
  allowed = @calls(queue) * (100.0 - F64(promise.percent)) / 100.0
  [max(late - allowed, 0.0) * F64(promise.penalty_per_call)]
}

// An amount that's on the edge between two cents may be rounded either way, so this rounds it up.
fn Day.cents(self, counts: Counts) -> F64 {
  charges = List.filled_by(@hub.queues.size, queue => @charges(counts, queue))
  charges.sum(amounts => amounts.sum(amount => (amount * 100.0 + 1e-7).round()))
}

fn Day.counts(self, made: Plan) -> Counts { made.half_hours.map(each => head_counts(@hub, each)) }

fn Day.penalty(self, counts: Counts) -> F64 {
  List.filled_by(@hub.queues.size, queue => @charges(counts, queue).sum()).sum()
}

fn is_within_limit(known: Model, counts: [Int]) -> Bool {
  for queue, terms in known.terms {
    if counts[queue] > max(terms.minimum, terms.pinned)
        and terms.level(counts[queue] - 1) >= 0.9999 {
      return false
    }
  }

  true
}

// Returns the head counts that fill the minimums and stay within the limit. Another agent never
// costs anything, so those that have room for one are left out.
fn choices(known: Model) -> List<List<Int>> {
  allowed = known.possible.filter(counts => {
    is_within_limit(known, counts) and model.cost(known.terms, counts).0 == known.lowest_cost.0
  })

  allowed.keys().filter(counts => {
    not List.filled_by(counts.size, queue => allowed.has(with_one_more(counts, queue))).has(true)
  })
}

// Tries every choice for each half hour with every choice for the others.
pub fn Day.lowest_penalty(self) -> F64 {
  var days: List<Counts> = [[]]
  for known in @half_hours {
    next = choices(known)
    days = days.flat_map(earlier => next.map(counts => earlier + [counts]))
  }

  days.map(counts => @penalty(counts)).min() else panic("some seating fills the most")
}

fn Day.check_staffing(self, counts: Counts, index: Int, queue: Int) {
  (terms, agents) = (@half_hours[index].terms[queue], counts[index][queue])
  is_behind = @is_daily(queue) and not @is_kept(counts, queue)

  // Nobody who's spare could have helped, even by way of swaps.
  if not terms.is_kept(agents) or (is_behind and terms.level(agents) < 0.9999) {
    expect not @half_hours[index].possible.has(with_one_more(counts[index], queue))
  }

  if agents <= max(terms.minimum, terms.pinned) { return }
  expect terms.level(agents - 1) < 0.9999

  // Whoever isn't needed for the half hour's percent is needed for the day's.
  var fewer = copy counts
  fewer[index][queue] -= 1
  if terms.is_kept(agents - 1) { expect @is_daily(queue) and not @is_kept(fewer, queue) }
}

fn Day.check_figures(self, made: Plan) {
  counts = @counts(made)
  var total: Money = 0
  expect made.daily_outlooks.size == @hub.queues.size
  for queue, if_daily in made.daily_outlooks {
    for half_hour in made.half_hours { total += half_hour.outlooks[queue]?.penalty else 0 }
    expect (if_daily is not none) == (@is_daily(queue) and @hub.queues[queue].forecast.size > 0)
    given = if_daily else continue
    expect (given.status == :kept) == @is_kept(counts, queue)
    expect -1e-9 <= @share(counts, queue) - F64(given.answered_in_time) < 0.01
    expect (F64(given.penalty) - @charges(counts, queue).sum()).abs() <= 0.005 + 1e-9
    total += given.penalty
  }

  expect made.penalty == total
}

fn Day.check_rules(self, made: Plan) {
  counts = @counts(made)
  expect made.half_hours.size == @half_hours.size
  for index, half_hour in made.half_hours {
    known = @half_hours[index]
    expect model.has_allowed_seats(@hub, half_hour.at, half_hour.seats)
    expect model.cost(known.terms, counts[index]).0 == known.lowest_cost.0
    if index > 0 {
      model.check_moves(@hub, made.half_hours[index - 1], half_hour)
    }

    for queue, terms in known.terms {
      @check_staffing(counts, index, queue)
      expect (half_hour.outlooks[queue] is not none)
        == @hub.queues[queue].forecast.has(half_hour.at)
      given = half_hour.outlooks[queue] else continue
      model.check_outlook(given, terms, counts[index][queue], @hub.agents.size)
    }
  }

  @check_figures(made)
}

fn check_hub(hub: Hub) {
  whole = Day.new(hub)
  var half_hourly = copy hub
  for edit queue in half_hourly.queues { queue.promise.judged_by = :half_hour }
  for effort in [0, 1, planner.default_effort] {
    made = planner.plan(hub, effort)
    whole.check_rules(made)
    before = whole.counts(planner.plan(half_hourly, effort))
    expect whole.counts(planner.seated_half_hourly(hub, effort)) == before
    expect F64(made.penalty.units) <= whole.cents(before)
  }
}

test "a plan with daily promises keeps every rule" (seed: u64) {
  check_hub(model.with_and_without_pins(random_hub(seed, each(close_knit, scattered)), seed))
}

test "fixed hubs with daily promises keep every rule" {
  set_time_limit(120s)
  shape = each(close_knit, scattered)
  for seed in 0..200 { check_hub(random_hub(u64(seed), shape)) }
}

test "fixed hubs with daily promises and pins keep every rule" {
  set_time_limit(120s)
  shape = each(close_knit, scattered)
  for seed in 0..200 {
    check_hub(model.with_pins(random_hub(u64(seed), shape), u64(seed)))
  }
}

fn check_penalty(hub: Hub) {
  whole = Day.new(hub)
  lowest = whole.lowest_penalty()
  for effort in [0, 1, planner.default_effort] {
    made = planner.plan(hub, effort)

    // Half a cent isn't searched for in a half hour or in the day, and the saving is rounded.
    rounding = 0.005 * F64(made.half_hours.size + 1)
    expect whole.penalty(whole.counts(made)) <= lowest + F64(made.possible_saving) + rounding
  }

  searched = planner.plan(hub)
  expect searched.possible_saving == 0
  expect (whole.penalty(whole.counts(searched)) - lowest).abs() <= 0.005

  // A search that's finished doesn't go on to use up its effort.
  expect planner.plan(hub, effort: 1 << 56) == searched
}

test "a small hub gets the lowest penalty, or with less effort is within the stated saving" (
  seed: u64,
) {
  check_penalty(model.with_and_without_pins(random_hub(seed, close_knit), seed))
}

test "a thousand fixed hubs with daily promises get the lowest penalty" {
  set_time_limit(120s)
  for seed in 0..1_000 { check_penalty(random_hub(u64(seed), close_knit)) }
}

test "a thousand fixed hubs with daily promises and pins get the lowest penalty" {
  set_time_limit(120s)
  for seed in 0..1_000 {
    check_penalty(model.with_pins(random_hub(u64(seed), close_knit), u64(seed)))
  }
}
