// Who sits at which queue in one half hour. Agents and queues are known by their positions.

// Each agent has one seat, so nobody can be at two queues.
pub type Seating {
  // For each queue, the agents who may serve it, in the order in which to try them.
  pub readonly candidates: List<List<Size>>,
  // For each agent, their queue, or none if they're free.
  pub readonly seats: List<Size?>,
}
  claim every agent, seat in @seats {
    if seat is some(queue) { queue < @candidates.size and @candidates[queue].has(agent) }
  }

// Sends one of a queue's candidates to that queue. Naming the candidate by their rank in its list
// means that no move can seat someone who's unqualified.
data Move { queue: Size, rank: Size }

pub fn Seating.new(take candidates: List<List<Size>>, agent_count: Size) -> Seating {
  Seating { candidates, seats: List.filled(agent_count, none) }
}

pub fn Seating.count(self, queue: Size) -> Size { @seats.count(seat => seat == queue) }

// Gives the queue one more agent, and leaves every other queue with as many as it had. Returns
// false if no rearrangement can do that.
pub fn Seating.add_agent(edit self, queue: Size) -> Bool {
  moves = @find_moves(queue) else return false
  for move in moves { @seats[@candidates[move.queue][move.rank]] = move.queue }
  true
}

// Finds the shortest chain of swaps that ends with a free agent: a Dutch speaker leaves an English
// queue for the Dutch one, and someone who only speaks English takes their place.
fn Seating.find_moves(self, wanting: Size) -> List<Move>? {
  // For each queue that's been reached, the move that would take one of its agents away.
  var departures = List<Move?>.filled(@candidates.size, none)
  var waiting = Deque<Size>()
  waiting.push_back(wanting)
  while waiting.pop_front() is some(queue) {
    for rank, agent in @candidates[queue] {
      move = Move { queue, rank }
      current = @seats[agent] else return chain_from(move, departures)
      if current != wanting and departures[current] is none {
        departures[current] = move
        waiting.push_back(current)
      }
    }
  }

  none
}

fn chain_from(first: Move, departures: [Move?]) -> List<Move> {
  var moves: List<Move> = [first], queue = first.queue
  while departures[queue] is some(move) {
    moves.push(move)
    queue = move.queue
  }

  moves
}
