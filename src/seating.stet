// Who sits at which queue in one half hour. Agents and queues are known by their positions.

// Each agent has one seat, so nobody can be at two queues.
pub type Seating {
  // For each queue, the agents who may serve it, in the order in which to try them.
  pub readonly candidates: List<List<Size>>,
  // For each agent, their queue, or none if they're free.
  pub readonly seats: List<Size?>,
  // For each queue, how many of its first candidates are known to be seated. Nobody is ever
  // unseated.
  taken: List<Size>,
  // For each queue, whether it's known that no swaps can bring it another agent, now or later.
  is_exhausted: List<Bool>,
}
  claim every agent, seat in @seats {
    if seat is some(queue) { queue < @candidates.size and @candidates[queue].has(agent) }
  }

// Sends one of a queue's candidates to that queue. Naming the candidate by their rank in its list
// means that no move can seat someone who's unqualified.
data Move { queue: Size, rank: Size }

pub fn Seating.new(take candidates: List<List<Size>>, agent_count: Size) -> Seating {
  Seating {
    seats: List.filled(agent_count, none),
    taken: List.filled(candidates.size, 0),
    is_exhausted: List.filled(candidates.size, false),
    candidates,
  }
}

pub fn Seating.count(self, queue: Size) -> Size { @seats.count(seat => seat == queue) }

// Seats a free agent at this queue, or returns false if they may not serve it.
pub fn Seating.seat(edit self, agent: Size, queue: Size) -> Bool {
  require @seats[agent] is none

  if not @candidates[queue].has(agent) { return false }
  @seats[agent] = queue
  true
}

// Gives the queue one more agent, and leaves every other queue with as many as it had. Returns
// false if no rearrangement can do that.
pub fn Seating.add_agent(edit self, queue: Size) -> Bool {
  moves = @find_moves(queue) else return false
  for move in moves { @seats[@candidates[move.queue][move.rank]] = move.queue }
  true
}

// Finds the shortest chain of swaps that ends with a free agent: a Dutch speaker leaves an English
// queue for the Dutch one, and someone who only speaks English takes their place.
fn Seating.find_moves(edit self, wanting: Size) -> List<Move>? {
  if @is_exhausted[wanting] { return none }
  if @free_candidate(wanting) is some(move) { return [move] }

  // For each queue that's been reached, the move that would take one of its agents away.
  var departures = List<Move?>.filled(@candidates.size, none)
  var reached: List<Size> = [wanting], searched = 0
  while searched < reached.size {
    queue = reached[searched]
    searched += 1
    for rank in 0..@candidates[queue].size {
      current = @seats[@candidates[queue][rank]] else panic("a reached queue has nobody free")
      if departures[current] is not none or @is_exhausted[current] or current == wanting {
        continue
      }

      departures[current] = Move { queue, rank }
      if @free_candidate(current) is some(move) { return chain_from(move, departures) }
      reached.push(current)
    }
  }

  for queue in reached { @is_exhausted[queue] = true }
  none
}

fn Seating.free_candidate(edit self, queue: Size) -> Move? {
  while @candidates[queue].get(@taken[queue]) is some(agent) {
    if @seats[agent] is none { return Move { queue, rank: @taken[queue] } }
    @taken[queue] += 1
  }

  none
}

fn chain_from(first: Move, departures: [Move?]) -> List<Move> {
  var moves: List<Move> = [first], queue = first.queue
  while departures[queue] is some(move) {
    moves.push(move)
    queue = move.queue
  }

  moves
}
