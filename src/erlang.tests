// The formula as textbooks print it, with powers and factorials.
fn textbook_level(calls: F64, handling: F64, within: F64, agents: Int) -> F64 {
  load = calls * handling / 1800.0
  if load >= F64(agents) { return 0.0 }
  var below = 0.0, factorial = 1.0
  for k in 0..agents {
    below += load.pow(F64(k)) / factorial
    factorial *= F64(k + 1)
  }

  top = load.pow(F64(agents)) / factorial * F64(agents) / (F64(agents) - load)
  1.0 - top / (below + top) * ((load - F64(agents)) * within / handling).exp()
}

test "the well-known example of 100 calls of three minutes" {
  levels = Workload { calls: 100, handling_seconds: 180 }.service_levels(20, 14)
  expect levels[10..].map(level => level.to_fixed(3))
    == ["0.000", "0.390", "0.640", "0.796", "0.888"]
}

test "agrees with the textbook's formula" {
  calls = each(1, 7, 30, 100)
  handling = each(45, 180, 601)
  within = each(0, 20, 300)
  workload = Workload {
    calls: Thousandths.units(calls * 1000),
    handling_seconds: Thousandths.units(handling * 1000),
  }

  for agents, level in workload.service_levels(Thousandths.units(within * 1000), 60) {
    expect (level - textbook_level(F64(calls), F64(handling), F64(within), agents)).abs() < 1e-9
  }
}

test "work that exactly fills the agents' time overloads them" {
  expect Workload { calls: 10.8, handling_seconds: 500 }.overloads(3)
  expect not Workload { calls: 10.799, handling_seconds: 500 }.overloads(3)
  expect Workload { calls: 0.001, handling_seconds: 0.001 }.overloads(0)
}

test "a queue with no calls needs nobody" {
  quiet = Workload { calls: 0, handling_seconds: 300 }
  expect not quiet.overloads(0)
  expect quiet.service_levels(20, 1) == [1.0, 1.0]
}

test "thousands of agents don't overflow the formula" {
  levels = Workload { calls: 30_000, handling_seconds: 300 }.service_levels(20, 5_500)
  expect levels[5_000] == 0.0 and 0.0 < levels[5_001] < 0.1 and levels[5_500] > 0.999
}

test "a level is a share, and another agent never lowers it" (workload: Workload, within: Seconds) {
  levels = workload.service_levels(within, 40)
  expect levels.all(level => 0.0 <= level <= 1.0)
  for agents in 1..levels.size { expect levels[agents - 1] <= levels[agents] }
}
