// Keeps agents at the queues that they had, once each queue's number is settled.
import ./seating { Seating }

// Each agent's queue in this half hour and in the one before.
type Change { seats: List<Size?>, earlier_seats: [Size?], candidates: [List<Size>] }

// Returns seats with as many agents at each queue, in which nobody could go back to their earlier
// queue without moving someone who has stayed at theirs.
pub fn undo_needless_moves(seating: Seating, earlier_seats: [Size?]) -> List<Size?> {
  var change = Change { seats: seating.seats, earlier_seats, candidates: seating.candidates }
  for agent, earlier in earlier_seats {
    home = earlier else continue
    if not change.has_stayed(agent) and seating.candidates[home].has(agent) {
      change.bring_back(agent, home)
    }
  }

  change.seats
}

fn Change.has_stayed(self, agent: Size) -> Bool {
  @seats[agent] is not none and @seats[agent] == @earlier_seats[agent]
}

// Looks for the shortest chain in which someone takes the agent's seat, someone else takes theirs,
// and so on, until a newcomer leaves the agent's home.
fn Change.bring_back(edit self, agent: Size, home: Size) {
  // The newcomer who was the last choice is the one to be left spare.
  last_choice =
    @candidates[home].last_where(each => @seats[each] == home and not @has_stayed(each)) else return

  var replaces = Map<Size, Size>(), leavers: List<Size> = [agent], searched = 0
  var vacated = Set<Size?>.of([@seats[agent]])
  while leavers.get(searched) is some(leaver) {
    searched += 1
    takers: List<Size> = if @seats[leaver] is some(queue) {
      @candidates[queue]
    } else {
      [last_choice]
    }

    for taker in takers {
      if @has_stayed(taker) or not vacated.add(@seats[taker]) { continue }
      replaces[taker] = leaver
      if @seats[taker] == home { return @pass_seat_along(taker, replaces) }
      leavers.push(taker)
    }
  }
}

// Each takes the seat of the one whom they replace, and the first in the chain gets the last's.
fn Change.pass_seat_along(edit self, last: Size, replaces: Map<Size, Size>) {
  var taker = last
  while replaces.get(taker) is some(leaver) {
    @seats.swap(taker, leaver)
    taker = leaver
  }
}
