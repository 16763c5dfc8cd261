// Who sits at which queue in one half hour. Agents and queues are known by their positions.
import ./line { Line }
import ./matching { count_at, counts_of, fits, is_closed, is_full }
import ./places { Places }

part proofs/seating

// Each agent has one seat, so nobody can be at two queues.
pub type Seating {
  // All the agents, in the order in which to try them. A search copies a seating many times, so the
  // copies share what never changes.
  pub readonly line: Frozen<Line>,
  // For each queue, the line without those who may not serve it.
  pub readonly candidates: Frozen<List<List<Size>>>,
  // For each queue, its candidates' places in the line. Where most agents may serve most queues,
  // these let a search pass over 64 at a time.
  places: Frozen<List<Places>>,
  // For each agent, their queue, or none if they're free.
  pub readonly seats: List<Size?>,
  // The places of those who aren't yet known to be seated. Nobody is ever unseated.
  maybe_free: Places,
  // The places of those who aren't seated at an exhausted queue.
  movable: Places,
  // For each queue, the place from which to look for a free candidate. All before it are seated.
  scan_from: List<Size>,
  // For each queue, whether it's known that no swaps can bring it another agent, now or later.
  pub readonly is_exhausted: List<Bool>,
}
  claim every agents in @candidates { @line.is_in_order(agents) }
  claim fits(@candidates, @seats)
  claim is_closed(@candidates, @seats, @is_exhausted)
  claim @places.size == @candidates.size
    and every queue, agents in @candidates { are_places_of(@places[queue], agents, @line.agents) }

  claim every place, agent in @line.agents {
    (@maybe_free.has(place) or is_seated(@seats, agent))
      and (@movable.has(place) or is_seated_within(@seats, agent, @is_exhausted))
  }

  claim @scan_from.size == @places.size and every queue, places in @places {
    every place in 0..@scan_from[queue] { not (places.has(place) and @maybe_free.has(place)) }
  }

// Sends one of a queue's candidates to that queue.
data Move { agent: Size, queue: Size }

// Nobody is seated yet. `may_serve` takes an agent and a queue.
pub fn Seating.new(
  take line: Line,
  queue_count: Size,
  may_serve: fn(Size, Size) -> Bool,
) -> Seating {
  claim result.is_empty() and result.seats.size == line.agents.size
  claim result.candidates.size == queue_count
  claim every queue, agents in result.candidates {
    every agent in 0..line.agents.size { agents.has(agent) == may_serve(agent, queue) }
  }

  candidates =
    List.filled_by(queue_count, queue => line.agents.filter(agent => may_serve(agent, queue)))
  everyone = Places.of(List.filled(line.agents.size, true))
  Seating {
    places: Frozen.of(candidates.map(agents => places_of(agents, line.agents))),
    seats: List.filled(line.agents.size, none),
    maybe_free: everyone,
    scan_from: List.filled(candidates.size, 0),
    movable: everyone,
    is_exhausted: List.filled(candidates.size, false),
    candidates: Frozen.of(candidates),
    line: Frozen.of(line),
  }
}

fn places_of(agents: [Size], line: [Size]) -> Places {
  claim every place: Int {
    result.has(place) == (0 <= place < line.size and agents.has(line[place]))
  }

  var is_listed = List.filled(line.size, false)
  for done, agent in agents {
    invariant every each, is_marked in is_listed { is_marked == agents[..done].has(each) }

    is_listed[agent] = true
  }

  Places.of(line.map(agent => is_listed[agent]))
}

pub spec fn Seating.is_empty(self) -> Bool {
  every seat in @seats { seat is none }
}

// Seats a free agent at this queue, or returns false if they may not serve it.
pub fn Seating.seat(edit self, agent: Size, queue: Size) -> Bool {
  require @seats[agent] is none

  if not @candidates[queue].has(agent) { return false }
  @seats[agent] = queue
  true
}

// Gives the queue one more agent, and leaves every other queue with as many as it had. Returns
// false if no rearrangement can do that.
pub fn Seating.add_agent(edit self, queue: Size) -> Bool {
  claim @follows(old self)
  claim every each in 0..@candidates.size {
    count_at(@seats, each) == count_at(old @seats, each) + Int(result and each == queue)
  }

  claim queue < @candidates.size and (result or @is_exhausted[queue])
  claim result or is_full(@candidates, counts_of(@seats, @candidates.size), queue)

  moves = @find_moves(queue) else {
    proof matching.closed_group_is_full(@candidates, @seats, @is_exhausted, queue)
    return false
  }

  spec before = @seats
  for done, move in moves {
    invariant every i in done..moves.size { @seats[moves[i].agent] == before[moves[i].agent] }
    invariant every each in 0..@candidates.size {
      count_at(@seats, each)
        == count_at(before, each) + Int(done > 0 and each == moves[done - 1].queue)
    }

    @seats[move.agent] = move.queue
  }

  true
}

// It has the same agents and candidates, and a queue that was exhausted still is.
pub spec fn Seating.follows(self, earlier: Seating) -> Bool {
  @candidates == earlier.candidates
    and @seats.size == earlier.seats.size
    and @is_exhausted.size == earlier.is_exhausted.size
    and every queue, was in earlier.is_exhausted {
      if was { @is_exhausted[queue] }
    }
}

// Finds the shortest chain of swaps that ends with a free agent: a Dutch speaker leaves an English
// queue for the Dutch one, and someone who only speaks English takes their place.
fn Seating.find_moves(edit self, wanting: Size) -> List<Move>? {
  claim @follows(old self) and @seats == old @seats and wanting < @candidates.size
  claim if result is none { @is_exhausted[wanting] }
  claim if result is some(moves) { @brings_agent(moves, wanting) }

  if @is_exhausted[wanting] { return none }
  if @free_candidate(wanting) is some(move) { return [move] }

  // For each queue that's been reached, the move that would take one of its agents away.
  var departures = List<Move?>.filled(@candidates.size, none)
  var reached: List<Size> = [wanting], searched = 0
  var unseen = copy @movable
  while searched < reached.size {
    invariant @is_search(wanting, reached, departures) and @leads_within(unseen, reached)
    invariant every i in 0..searched { @has_seen(reached[i], @line.agents.size, unseen) }

    queue = reached[searched]
    var from: Size = 0
    while @places[queue].first_shared(unseen, from) is some(place) {
      invariant @leads_within(unseen, reached) and @has_seen(queue, from, unseen)
      invariant every i in 0..searched { @has_seen(reached[i], @line.agents.size, unseen) }

      from = place + 1
      unseen.remove(place)
      agent = @line.agents[place]
      current = @seats[agent] else panic("a reached queue has nobody free")
      if departures[current] is not none or @is_exhausted[current] or current == wanting {
        continue
      }

      departures[current] = Move { agent, queue }
      if @free_candidate(current) is some(move) {
        moves = chain_from(move, departures)
        proof chain_brings_agent(self, wanting, reached + [current], departures, moves)
        return moves
      }

      reached.push(current)
    }

    searched += 1
  }

  spec searching = self
  for done, queue in reached {
    invariant every each, was in searching.is_exhausted {
      @is_exhausted[each] == (was or reached[..done].has(each))
    }

    @is_exhausted[queue] = true
  }

  @movable = unseen
  none
}

fn Seating.free_candidate(edit self, queue: Size) -> Move? {
  claim @candidates == old @candidates
    and @seats == old @seats
    and @is_exhausted == old @is_exhausted
  claim if result is some(move) { move.queue == queue and @can_make(move, none) }

  while @places[queue].first_shared(@maybe_free, @scan_from[queue]) is some(place) {
    @scan_from[queue] = place
    agent = @line.agents[place]
    if @seats[agent] is none { return Move { agent, queue } }
    @maybe_free.remove(place)
  }

  @scan_from[queue] = @line.agents.size

  none
}

fn chain_from(first: Move, departures: [Move?]) -> List<Move> {
  claim result.first() == first and is_chain(result, departures)

  var moves: List<Move> = [first], queue = first.queue
  while departures[queue] is some(move) {
    invariant moves.first() == first and moves.last()?.queue == queue

    moves.push(move)
    queue = move.queue
  }

  moves
}
