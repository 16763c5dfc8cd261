// The terms and lemmas that the proof of the swap search uses.
part of seating

spec fn are_places_of(places: Places, agents: [Size], line: [Size]) -> Bool {
  every place: Int {
    places.has(place) == (0 <= place < line.size and agents.has(line[place]))
  } and every agent in agents { line.has(agent) }
}

spec fn is_seated(seats: [Size?], agent: Size) -> Bool { seats.get(agent) is some(some(_)) }

spec fn is_seated_within(seats: [Size?], agent: Size, group: [Bool]) -> Bool {
  seats.get(agent) is some(seat) and matching.is_within(seat, group)
}

// The move is allowed, and takes its agent from this queue, or takes a free one if that's none.
spec fn Seating.can_make(self, move: Move, from: Size?) -> Bool {
  move.queue < @candidates.size
    and move.queue < @is_exhausted.size
    and @candidates[move.queue].has(move.agent)
    and not @is_exhausted[move.queue]
    and move.agent < @seats.size
    and @seats[move.agent] == from
}

// The first move seats a free agent, and each later one takes another agent from the queue that has
// just gained one.
spec fn Seating.brings_agent(self, moves: [Move], wanting: Size) -> Bool {
  moves.size > 0
    and @can_make(moves[0], none)
    and moves[moves.size - 1].queue == wanting
    and every i in 1..moves.size { @can_make(moves[i], moves[i - 1].queue) }
    and every j in 0..moves.size {
      every i in 0..j { moves[i].agent != moves[j].agent }
    }
}

// Each queue that's been reached, apart from the first, can send an agent to another of them.
spec fn Seating.is_search(self, wanting: Size, reached: [Size], departures: [Move?]) -> Bool {
  departures.size == @candidates.size
    and departures.size == @is_exhausted.size
    and departures.get(wanting) is some(none)
    and every queue in reached {
      queue < departures.size
        and not @is_exhausted[queue]
        and (queue == wanting or departures[queue] is not none)
    }
    and every queue in 0..departures.size {
      if departures[queue] is some(move) {
        reached.has(queue) and reached.has(move.queue) and @can_make(move, queue)
      }
    }
}

// Whoever has been seen is seated at a queue that has been reached or is exhausted.
spec fn Seating.leads_within(self, unseen: Places, reached: [Size]) -> Bool {
  every place, agent in @line.agents {
    unseen.has(place)
      or (@seats.get(agent) is some(some(seat))
        and (reached.has(seat) or @is_exhausted.get(seat) == true))
  }
}

// The queue's candidates have been seen, up to this place in the line.
spec fn Seating.has_seen(self, queue: Size, end: Int, unseen: Places) -> Bool {
  places = @places.get(queue) else return false
  every place in 0..end { not (places.has(place) and unseen.has(place)) }
}

// Each move is the departure from the queue before it, up to a queue that has none.
spec fn is_chain(moves: [Move], departures: [Move?]) -> Bool {
  every i, move in moves {
    move.queue < departures.size and departures[move.queue] == moves.get(i + 1)
  }
}

// A chain that came back to a queue would go round for ever.
proof fn never_returns(moves: [Move], departures: [Move?]) {
  require is_chain(moves, departures)
  claim every j in 0..moves.size {
    every i in 0..j { moves[i].queue != moves[j].queue }
  }

  if moves.size > 0 { never_returns(moves[1..], departures) }
}

proof fn chain_brings_agent(
  seating: Seating,
  wanting: Size,
  reached: [Size],
  departures: [Move?],
  moves: [Move],
) {
  require seating.is_search(wanting, reached, departures), is_chain(moves, departures)
  require moves.size > 0, seating.can_make(moves[0], none), reached.has(moves[0].queue)
  claim seating.brings_agent(moves, wanting)

  never_returns(moves, departures)
  prove every i in 1..moves.size {
    departures[moves[i - 1].queue] == moves[i]
      and seating.can_make(moves[i], moves[i - 1].queue)
      and reached.has(moves[i].queue)
  }
}
