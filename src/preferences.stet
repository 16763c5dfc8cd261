// Decides who sits where, once each queue's number is settled. Agents keep the queues that they
// had, and the other seats go to those who are first in line.
import ./seating { Seating }

// Each agent's queue in this half hour and in the one before. The first has no earlier seats. Only
// `seats` is rearranged, and `start` says who may serve each queue, and who comes first.
type Change { start: read Seating, seats: List<Size?>, earlier_seats: [Size?] }

// Returns seats with as many agents at each queue as `start` has.
internal fn preferred_seats(start: Seating, earlier_seats: [Size?]) -> List<Size?> {
  var change = Change { start, seats: start.seats, earlier_seats }
  change.restore_earlier_queues()
  change.give_vacancies_in_order()
  change.seats
}

// Afterwards, nobody could go back to their earlier queue without moving someone who has stayed at
// theirs.
fn Change.restore_earlier_queues(edit self) {
  for agent, earlier in @earlier_seats {
    home = earlier else continue
    if not @has_stayed(agent) and @start.candidates[home].has(agent) { @bring_back(agent, home) }
  }
}

// Afterwards, nobody has a new queue that someone spare who outranks them may serve.
fn Change.give_vacancies_in_order(edit self) {
  // Whoever is replaced becomes spare, and may be first in line at another queue.
  loop {
    before = copy @seats
    for queue in 0..@start.candidates.size { @replace_newcomers(queue) }
    if @seats == before { return }
  }
}

fn Change.has_stayed(self, agent: Size) -> Bool {
  @seats[agent] is not none and @earlier_seats.get(agent) == some(@seats[agent])
}

// Returns the queue's last choice among those who have just come to it.
fn Change.last_newcomer(self, queue: Size) -> Size? {
  @start.candidates[queue].last_where(each => @seats[each] == queue and not @has_stayed(each))
}

fn Change.replace_newcomers(edit self, queue: Size) {
  for agent in @start.candidates[queue] {
    if @seats[agent] is not none { continue }
    newcomer = @last_newcomer(queue) else return
    if not @start.line.outranks(agent, newcomer) { return }
    @seats.swap(agent, newcomer)
  }
}

// Looks for the shortest chain in which someone takes the agent's seat, someone else takes theirs,
// and so on, until a newcomer leaves the agent's home.
fn Change.bring_back(edit self, agent: Size, home: Size) {
  // The newcomer who was the last choice is the one to be left spare.
  last_choice = @last_newcomer(home) else return

  var replaces = Map<Size, Size>(), leavers: List<Size> = [agent], searched = 0
  var vacated = Set<Size?>.of([@seats[agent]])
  while leavers.get(searched) is some(leaver) {
    searched += 1
    takers: List<Size> = if @seats[leaver] is some(queue) {
      @start.candidates[queue]
    } else {
      [last_choice]
    }

    for taker in takers {
      if @has_stayed(taker) or not vacated.add(@seats[taker]) { continue }
      replaces[taker] = leaver
      if @seats[taker] == home { return @pass_seat_along(taker, replaces) }
      leavers.push(taker)
    }
  }
}

// Each takes the seat of the one whom they replace, and the first in the chain gets the last's.
fn Change.pass_seat_along(edit self, last: Size, replaces: Map<Size, Size>) {
  var taker = last
  while replaces.get(taker) is some(leaver) {
    @seats.swap(taker, leaver)
    taker = leaver
  }
}
