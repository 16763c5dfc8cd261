// Keeps agents at the queues that they had, once each queue's number is settled, and gives the
// other seats to those who are first in line.
import ./hub { Versatility }
import ./seating { Seating }

// Each agent's queue in this half hour and in the one before. The first has no earlier seats. Each
// queue's candidates come least versatile first.
type Change { seats: List<Size?>, earlier_seats: [Size?], candidates: [List<Size>] }

// Returns seats with as many agents at each queue, in which nobody could go back to their earlier
// queue without moving someone who has stayed at theirs. Nor has anyone a new queue that someone
// spare and less versatile may serve.
internal fn tidied(
  seating: Seating,
  earlier_seats: [Size?],
  versatilities: [Versatility],
) -> List<Size?> {
  var change = Change { seats: seating.seats, earlier_seats, candidates: seating.candidates }
  for agent, earlier in earlier_seats {
    home = earlier else continue
    if not change.has_stayed(agent) and seating.candidates[home].has(agent) {
      change.bring_back(agent, home)
    }
  }

  // Whoever is replaced becomes spare, and may be first in line at another queue.
  loop {
    before = copy change.seats
    for queue in 0..seating.candidates.size { change.replace_newcomers(queue, versatilities) }
    if change.seats == before { return change.seats }
  }
}

fn Change.has_stayed(self, agent: Size) -> Bool {
  @seats[agent] is not none and @earlier_seats.get(agent) == some(@seats[agent])
}

// Returns the queue's last choice among those who have just come to it.
fn Change.last_newcomer(self, queue: Size) -> Size? {
  @candidates[queue].last_where(each => @seats[each] == queue and not @has_stayed(each))
}

fn Change.replace_newcomers(edit self, queue: Size, versatilities: [Versatility]) {
  candidates = @candidates
  for agent in candidates[queue] {
    if @seats[agent] is not none { continue }
    newcomer = @last_newcomer(queue) else return
    if versatilities[agent] >= versatilities[newcomer] { return }
    @seats.swap(agent, newcomer)
  }
}

// Looks for the shortest chain in which someone takes the agent's seat, someone else takes theirs,
// and so on, until a newcomer leaves the agent's home.
fn Change.bring_back(edit self, agent: Size, home: Size) {
  // The newcomer who was the last choice is the one to be left spare.
  last_choice = @last_newcomer(home) else return

  var replaces = Map<Size, Size>(), leavers: List<Size> = [agent], searched = 0
  var vacated = Set<Size?>.of([@seats[agent]])
  while leavers.get(searched) is some(leaver) {
    searched += 1
    takers: List<Size> = if @seats[leaver] is some(queue) {
      @candidates[queue]
    } else {
      [last_choice]
    }

    for taker in takers {
      if @has_stayed(taker) or not vacated.add(@seats[taker]) { continue }
      replaces[taker] = leaver
      if @seats[taker] == home { return @pass_seat_along(taker, replaces) }
      leavers.push(taker)
    }
  }
}

// Each takes the seat of the one whom they replace, and the first in the chain gets the last's.
fn Change.pass_seat_along(edit self, last: Size, replaces: Map<Size, Size>) {
  var taker = last
  while replaces.get(taker) is some(leaver) {
    @seats.swap(taker, leaver)
    taker = leaver
  }
}
