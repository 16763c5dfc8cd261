import ./samples { empty_seating }

test "a swap frees the only Dutch speaker" {
  // Agent 0 speaks English and Dutch, and agent 1 only English.
  var seating = empty_seating([[0, 1], [0]], [0, 1])
  expect seating.add_agent(0) and seating.seats == [0, none]
  expect seating.add_agent(1) and seating.seats == [1, 0]
}

test "a chain of swaps can be any length" {
  last = 500
  line = List<Size>.filled_by(last + 1, agent => agent)
  var seating = empty_seating(List.filled_by(last, queue => [queue, queue + 1]) + [[0]], line)
  for queue in 0..=last { expect seating.add_agent(queue) }
  expect seating.seats[0] == last and seating.seats[last] == last - 1
}

test "agents are tried in the line's order" {
  var seating = empty_seating([[0, 1, 2]], [2, 0, 1])
  expect seating.add_agent(0) and seating.seats == [none, none, 0]
  expect seating.add_agent(0) and seating.seats == [0, none, 0]
}

type SmallQueue = Int where 0 <= it < 4

// Hall's theorem: the counts can be met unless some group of queues wants more agents than there
// are who may serve any of them.
fn can_be_met(skills: [[Bool; 4]], counts: [Int]) -> Bool {
  for group in 1..16 {
    queues = [0, 1, 2, 3].filter(queue => ((group >> queue) & 1) == 1)
    able = skills.count(skill => queues.any(queue => skill[queue]))
    if queues.sum(queue => counts[queue]) > able { return false }
  }

  true
}

test "an agent is found whenever any arrangement has one" (
  skills: List<[Bool; 4]>,
  requests: List<SmallQueue>,
) {
  agents = List<Size>.filled_by(skills.size, agent => agent)
  candidates = List.filled_by(4, queue => agents.filter(agent => skills[agent][queue]))
  var seating = empty_seating(candidates, agents.reversed()), counts = [0; 4]
  for queue in requests {
    counts[queue] += 1
    is_possible = can_be_met(skills, counts)
    if not is_possible { counts[queue] -= 1 }
    expect seating.add_agent(queue) == is_possible
    for other in 0..4 {
      expect seating.seats.count(seat => seat == other) == counts[other]
    }

    for agent, seat in seating.seats {
      if seat is some(served) { expect skills[agent][served] }
    }
  }
}
