// The earlier parts of the search seldom leave a small hub anything to find, so these tests start
// from the numbers that judging half-hourly gives.
import random
import ./day_model { Day }
import ./planner
import ./model
import ./samples
import ./erlang
import ./hub

test "the lowest penalty is found with any weights" (seed: u64) {
  hub = model.with_and_without_pins(day_model.random_hub(seed, model.close_knit), seed)
  var rng = random.new(seed), weights = List<F64>()
  for _ in hub.queues { weights.push(F64(rng.below(5)) / 4.0) }
  terms = planner.contracts_of(hub)
  start = planner.seated_half_hourly(hub, effort: 0).counts(terms)
  outcome = try_all(terms, weights, start, planner.default_effort)
  expect outcome.is_lowest
  expect (terms.penalty(outcome.counts) - Day.new(hub).lowest_penalty()).abs() <= 2.0 * tolerance
}

test "a search that runs out of effort doesn't say that it found the lowest" {
  // With two agents there are too many days to try, and with nine too many ways in a half hour.
  agents = List.filled_by(each(2, 9), number => samples.agent("agent {number}", ["nl"]))
  calls = List<erlang.Calls>.filled(24, 8)
  queues = [samples.daily("Air", "nl", calls), samples.daily("Bank", "nl", calls)]
  terms = planner.contracts_of(hub.Hub { queues, agents })
  start = planner.seated_half_hourly(hub.Hub { queues, agents }, effort: 0).counts(terms)
  expect not try_all(terms, [0.0, 0.0], start, effort: 1).is_lowest
}
