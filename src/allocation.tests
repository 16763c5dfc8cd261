import ./samples { empty_seating }

// Divides a pool of agents who may all serve every queue.
fn search(agent_count: Size, demands: [Demand], effort: Size) -> Allocation {
  everyone = List<Size>.filled_by(agent_count, agent => agent)
  allocate(empty_seating(List.filled(demands.size, everyone), everyone), demands, effort)
}

fn share(agent_count: Size, demands: [Demand]) -> List<Size> {
  search(agent_count, demands, effort: 100).counts
}

fn costing(penalties: [F64], minimum: Size = 0) -> Demand {
  Demand { minimum, penalties: copy penalties }
}

test "each agent goes where they save most" {
  expect share(3, [costing([90.0, 40.0, 10.0, 5.0]), costing([45.0, 5.0, 0.0, 0.0])]) == [2, 1]
}

test "agents who would save nothing aren't placed" {
  expect share(3, [costing([90.0, 0.0, 0.0, 0.0]), costing([0.0, 0.0, 0.0, 0.0])]) == [1, 0]
}

test "a minimum comes before any saving" {
  expect share(2, [costing([900.0, 400.0, 0.0]), costing([0.0, 0.0, 0.0], minimum: 1)]) == [1, 1]
}

test "penalties decide between minimums that can't all be filled" {
  expect share(1, [costing([5.0, 0.0], minimum: 9), costing([8.0, 0.0], minimum: 1)]) == [0, 1]
}

test "an overloaded queue gets a whole group, though its first agents save nothing" {
  expect share(3, [costing([90.0, 90.0, 90.0, 0.0]), costing([20.0, 5.0, 1.0, 0.0])]) == [3, 0]
}

test "the rare speaker is freed even though the common queue chose first" {
  empty = empty_seating([[0, 1], [0]], [0, 1])
  expect allocate(empty, [costing([90.0, 1.0, 0.0]), costing([10.0, 0.0])], effort: 0).counts
    == [1, 1]
}

test "agents aren't stranded in a group that's too small to save anything" {
  demands = [
    costing([50.0, 0.0, 0.0, 0.0]),
    costing([60.0, 60.0, 60.0, 0.0]),
    costing([15.0, 0.0, 0.0, 0.0]),
  ]
  expect search(3, demands, effort: 100) == Allocation { counts: [1, 0, 1], possible_saving: 0.0 }

  // With no search, the group gets only two of its three agents. One of them then saves 15
  // elsewhere, and the rest of two thirds of 60 is in doubt.
  expect search(3, demands, effort: 0) == Allocation { counts: [1, 0, 1], possible_saving: 25.0 }
}

test "a saving of under a cent, but over half of one, is worth searching for" {
  unit = 1.0 / 1024.0  // about a tenth of a cent, which floats hold exactly
  demands = [
    costing([20.0 * unit, 0.0, 0.0, 0.0]),
    costing([0.0, 0.0, 0.0, 0.0], minimum: 1),
    costing([18.0 * unit, 18.0 * unit, 0.0, 0.0]),
    costing([8.0 * unit, 0.0, 0.0, 0.0]),
  ]
  expect search(3, demands, effort: 100).counts == [1, 1, 0, 1]
  expect search(3, demands, effort: 0) == Allocation { counts: [1, 1, 0, 1], possible_saving: 0.0 }

  // This one takes a search, since it displaces an agent who saves something.
  rivals = [costing([10.0 * unit, 0.0, 0.0]), costing([16.0 * unit, 16.0 * unit, 0.0])]
  expect search(2, rivals, effort: 100).counts == [0, 2]
  expect search(2, rivals, effort: 0).possible_saving == 8.0 * unit
}

test "a queue is rescued if that's worth more than what it displaces" {
  expect share(3, [costing([50.0, 0.0, 0.0, 0.0]), costing([70.0, 70.0, 70.0, 0.0])]) == [0, 3]
}

test "a rescue never takes an agent from a minimum" {
  demands = [costing([0.0, 0.0, 0.0, 0.0], minimum: 1), costing([70.0, 70.0, 70.0, 0.0])]
  expect share(3, demands) == [1, 0]
}
