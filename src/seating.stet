// Who sits at which queue in one half hour. Agents and queues are known by their positions.
import ./matching { count_at, counts_of, fits, is_closed, is_full }

part proofs/seating

// Each agent has one seat, so nobody can be at two queues.
pub type Seating {
  // For each queue, the agents who may serve it, in the order in which to try them.
  pub readonly candidates: List<List<Size>>,
  // For each agent, their queue, or none if they're free.
  pub readonly seats: List<Size?>,
  // For each queue, how many of its first candidates are known to be seated. Nobody is ever
  // unseated.
  taken: List<Size>,
  // For each queue, whether it's known that no swaps can bring it another agent, now or later.
  pub readonly is_exhausted: List<Bool>,
}
  claim fits(@candidates, @seats)
  claim is_closed(@candidates, @seats, @is_exhausted)
  claim @taken.size == @candidates.size and every queue, agents in @candidates {
    every rank, agent in agents {
      if rank < @taken[queue] { @seats.get(agent) is some(some(_)) }
    }
  }

// Sends one of a queue's candidates to that queue.
data Move { agent: Size, queue: Size }

pub fn Seating.new(take candidates: List<List<Size>>, agent_count: Size) -> Seating {
  Seating {
    seats: List.filled(agent_count, none),
    taken: List.filled(candidates.size, 0),
    is_exhausted: List.filled(candidates.size, false),
    candidates,
  }
}

pub spec fn Seating.is_empty(self) -> Bool {
  every seat in @seats { seat is none }
}

// Seats a free agent at this queue, or returns false if they may not serve it.
pub fn Seating.seat(edit self, agent: Size, queue: Size) -> Bool {
  require @seats[agent] is none

  if not @candidates[queue].has(agent) { return false }
  @seats[agent] = queue
  true
}

// Gives the queue one more agent, and leaves every other queue with as many as it had. Returns
// false if no rearrangement can do that.
pub fn Seating.add_agent(edit self, queue: Size) -> Bool {
  claim @follows(old self)
  claim every each in 0..@candidates.size {
    count_at(@seats, each) == count_at(old @seats, each) + Int(result and each == queue)
  }

  claim queue < @candidates.size and (result or @is_exhausted[queue])
  claim result or is_full(@candidates, counts_of(@seats, @candidates.size), queue)

  moves = @find_moves(queue) else {
    proof matching.closed_group_is_full(@candidates, @seats, @is_exhausted, queue)
    return false
  }

  spec before = @seats
  for done, move in moves {
    invariant every i in done..moves.size { @seats[moves[i].agent] == before[moves[i].agent] }
    invariant every each in 0..@candidates.size {
      count_at(@seats, each)
        == count_at(before, each) + Int(done > 0 and each == moves[done - 1].queue)
    }

    @seats[move.agent] = move.queue
  }

  true
}

// It has the same agents and candidates, and a queue that was exhausted still is.
pub spec fn Seating.follows(self, earlier: Seating) -> Bool {
  @candidates == earlier.candidates
    and @seats.size == earlier.seats.size
    and @is_exhausted.size == earlier.is_exhausted.size
    and every queue, was in earlier.is_exhausted {
      if was { @is_exhausted[queue] }
    }
}

// Finds the shortest chain of swaps that ends with a free agent: a Dutch speaker leaves an English
// queue for the Dutch one, and someone who only speaks English takes their place.
fn Seating.find_moves(edit self, wanting: Size) -> List<Move>? {
  claim @follows(old self) and @seats == old @seats and wanting < @candidates.size
  claim if result is none { @is_exhausted[wanting] }
  claim if result is some(moves) { @brings_agent(moves, wanting) }

  if @is_exhausted[wanting] { return none }
  if @free_candidate(wanting) is some(move) { return [move] }

  // For each queue that's been reached, the move that would take one of its agents away.
  var departures = List<Move?>.filled(@candidates.size, none)
  var reached: List<Size> = [wanting], searched = 0
  while searched < reached.size {
    invariant @is_search(wanting, reached, departures)
    invariant every i in 0..searched {
      @leads_within(reached[i], @candidates[reached[i]].size, reached)
    }

    queue = reached[searched]
    for rank in 0..@candidates[queue].size {
      invariant @leads_within(queue, rank, reached)

      agent = @candidates[queue][rank]
      current = @seats[agent] else panic("a reached queue has nobody free")
      if departures[current] is not none or @is_exhausted[current] or current == wanting {
        continue
      }

      departures[current] = Move { agent, queue }
      if @free_candidate(current) is some(move) {
        moves = chain_from(move, departures)
        proof chain_brings_agent(self, wanting, reached + [current], departures, moves)
        return moves
      }

      reached.push(current)
    }

    searched += 1
  }

  spec searching = self
  for done, queue in reached {
    invariant every each, was in searching.is_exhausted {
      @is_exhausted[each] == (was or reached[..done].has(each))
    }

    @is_exhausted[queue] = true
  }

  none
}

fn Seating.free_candidate(edit self, queue: Size) -> Move? {
  claim @candidates == old @candidates
    and @seats == old @seats
    and @is_exhausted == old @is_exhausted
  claim if result is some(move) { move.queue == queue and @can_make(move, none) }

  while @candidates[queue].get(@taken[queue]) is some(agent) {
    if @seats[agent] is none { return Move { agent, queue } }
    @taken[queue] += 1
  }

  none
}

fn chain_from(first: Move, departures: [Move?]) -> List<Move> {
  claim result.first() == first and is_chain(result, departures)

  var moves: List<Move> = [first], queue = first.queue
  while departures[queue] is some(move) {
    invariant moves.first() == first and moves.last()?.queue == queue

    moves.push(move)
    queue = move.queue
  }

  moves
}
