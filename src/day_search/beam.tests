// The earlier parts of the search seldom leave a small hub anything to find, so these tests start
// from the numbers that judging half-hourly gives.
import random
import ../day_model { Day }
import ../planner
import ../model
import ../samples
import ../erlang
import ../hub

fn check_any_weights(seed: u64) {
  hub = model.with_and_without_pins(day_model.random_hub(seed, model.close_knit), seed)
  var rng = random.new(seed), weights = List<F64>()
  for _ in hub.queues { weights.push(F64(rng.below(5)) / 4.0) }
  terms = Contracts.new(hub)
  start = terms.unpinned_counts(planner.seated_half_hourly(hub, effort: 0))
  outcome = improve(terms, weights, start, planner.default_effort)
  expect outcome.bound == terms.penalty(outcome.counts)
  expect (terms.penalty(outcome.counts) - Day.new(hub).lowest_penalty()).abs() <= 2.0 * tolerance
}

test "the lowest penalty is found with any weights" (seed: u64) { check_any_weights(seed) }

test "the bound isn't above the penalty, even by a last digit" {
  check_any_weights(274_877_972_481)
}

test "a long day of two queues takes little effort, even with no weights" {
  // Two agents do best at one queue, which leaves the other with 80% of 192 calls to pay for.
  (agent_count, lowest) = each((2, 153.61), (9, 0.0))
  agents = List.filled_by(agent_count, number => samples.agent("agent {number}", ["nl"]))
  calls = List<erlang.Calls>.filled(24, 8)
  queues = [samples.daily("Air", "nl", calls), samples.daily("Bank", "nl", calls)]
  terms = Contracts.new(hub.Hub { queues, agents })
  start = terms.unpinned_counts(planner.seated_half_hourly(hub.Hub { queues, agents }, effort: 0))
  outcome = improve(terms, [0.0, 0.0], start, effort: 1)
  expect outcome.bound == terms.penalty(outcome.counts) and (outcome.bound - lowest).abs() < 0.005
}

// There are about enough agents for three large queues, so the best plan may give one up for a
// while.
fn large_queues(seed: u64, agent_count: Size, half_hours: Size) -> hub.Hub {
  var rng = random.new(seed), queues = List<hub.Queue>()
  for client in List<hub.Name>.filled_by(3, number => "client {number}") {
    calls = List<erlang.Calls>.filled_by(half_hours, _ => {
      erlang.Thousandths.units(agent_count * rng.between(1_800, 3_800))
    })

    queues.push(samples.daily(client, "en", calls, penalty: hub.Money.units(rng.between(400, 600))))
  }

  agents = List.filled_by(agent_count, number => samples.agent("agent {number}", ["en"]))
  hub.Hub { queues, agents }
}

// Starts from a poor plan and poor weights, so that a low effort cuts the search short.
fn tried(given: hub.Hub, effort: Size) -> (F64, F64) {
  terms = Contracts.new(given)
  start = terms.unpinned_counts(planner.seated_half_hourly(given, effort: 0))
  outcome = improve(terms, [0.1, 1.0, 0.4], start, effort)
  (outcome.bound, terms.penalty(outcome.counts))
}

test "large queues get the lowest penalty of any seating" {
  set_time_limit(120s)
  given = large_queues(u64(each(0..12)), agent_count: 16, half_hours: 2)
  lowest = Day.new(given).lowest_penalty()
  (bound, penalty) = tried(given, planner.default_effort)
  expect bound == penalty and (penalty - lowest).abs() <= 2.0 * tolerance
}

test "a search that runs out of effort doesn't say that it found the lowest" {
  // With 30 agents there are too many days to try, and with 300 too many ways in a half hour.
  (bound, penalty) = tried(large_queues(1, agent_count: each(30, 300), half_hours: 24), effort: 1)
  expect bound < penalty
}

test "a search that's cut short gives a bound that a longer one doesn't get below" {
  set_time_limit(120s)
  given = large_queues(u64(each(0..20)), agent_count: 30, half_hours: 8)
  (_, lowest) = tried(given, effort: 50)
  for effort in [1, 2, 5] { expect tried(given, effort).0 <= lowest + 2.0 * tolerance }
}
