# share-agents

A support hub answers calls for several clients in several languages, and has too few speakers of some of them. This program decides which queue each agent serves in each half hour of a day, so that scarce speakers go where they do the most for the answer times that the hub has promised. It's a Stet library, with a small command.

You give it a *hub*, which is one day's queues and agents. A *queue* is one client's calls in one language. It has a forecast of calls and a *promise*, such as that 80% of them are answered within 20 seconds, with a penalty for falling short. An *agent* has languages, training and shifts.

The program estimates waiting with the Erlang C formula. It fills each queue's contractual minimum first, and then places the other agents where they cut the penalties most, swapping people to free rare speakers. It returns the assignments, and the promises that are likely to be missed.

## Planning a day
From the top of this project, build the command and give it the example hub:

    stet build
    tmp/main examples/lisbon.json

The example has three Dutch speakers, and three clients who want them. This is its plan:

    09:00          status  in time  agents
    Airline Dutch  kept     90.06%  Anouk, Bram
    Bank Dutch     kept     84.66%  Carla
    Shop English   kept     88.44%  Duarte, Inês, Marta
    (spare)                         João

    09:30          status      in time  agents
    Airline Dutch  missed       57.90%  Anouk, Bram
    Bank Dutch     missed       52.04%  Carla
    Shop Dutch     overloaded    0.00%  (nobody)
    Shop English   kept         90.71%  Duarte, Inês, Marta
    (spare)                             João

    Promises that are likely to be missed
    at     queue          status      in time  promised  has  needs  penalty
    09:30  Airline Dutch  missed       57.90%    80.00%    2      3    23.87
    09:30  Bank Dutch     missed       52.04%    80.00%    1      2     3.49
    09:30  Shop Dutch     overloaded    0.00%    70.00%    0      1     3.15

    Names that match nothing
    kind      name  used by
    language  pt    agent Carla and 4 more
    language  es    agent Duarte
    language  fr    agent Inês
    language  de    agent Marta

    Expected penalty: 30.51

The column `in time` gives the share of calls that are expected to be answered within the promised time. A queue is `kept` if that reaches its promise, and `missed` if it doesn't. It's `overloaded` if its calls would fill or exceed all of its agents' time. The column `needs` says how many agents would keep the promise. An agent's name is put in quotation marks if it starts with a parenthesis, or has a comma or a quotation mark, which is then doubled.

If you name no file, the command reads the hub from standard input. It has two options:
- `--json` prints the plan as JSON.
- `--effort N` limits the search for the lowest penalty, and is 200 by default. If the search is cut short, the plan says the most that more effort could save, which is called its *possible saving*.

The command exits with 0 for a plan (even one with missed promises), 1 for a mistake in the hub, 2 for a wrong option or an unreadable file, and 3 if output was lost.

## Writing a hub
A hub is a JSON file with a list of `queues` and a list of `agents`, as in [examples/lisbon.json](examples/lisbon.json).

| A queue's field | What it says |
|-|-|
| `name`, `client`, `language` | These say what the queue is called, whose calls it takes, and in which language. |
| `training` | An agent needs all of these courses to serve the queue. The list may be `[]`. |
| `promise` | `percent` of the calls are to be answered `within_seconds`. `penalty_per_call` is due for each late call beyond those that this allows. `judged_by` is `"half_hour"` (the default) or `"day"`. |
| `handling_seconds` | A call takes this long on average. |
| `minimum_agents` | The contract calls for this many agents whenever the queue is open. It's optional. |
| `forecast` | This gives the `calls` in each half hour, which can also have its own `handling_seconds` and `minimum_agents`. The queue is closed in any half hour that's left out. |

`percent` is out of 100, so write 80 for 80%. A `percent` of 0.8 is accepted, and means 0.8%.

| An agent's field | What it says |
|-|-|
| `name`, `languages` | These say who the agent is, and which languages they speak. |
| `training` | They have taken these courses. It's optional. |
| `dedicated_to` | They only serve this client. It's optional. |
| `shifts` | Each shift has a `from` and a `to`, on the hour or half hour, from 00:00 to 24:00. |
| `pins` | Each pin has a `queue`, by its exact name, and a `from` and a `to` like a shift's. The list is optional. |

### Pins
A pin settles a seat before the plan is made, such as when a client asks for someone by name:

    "pins": [{"queue": "Shop Dutch", "from": "09:00", "to": "10:30"}]

From `from` until `to`, the agent serves that queue, even if it has no need of them. No swap moves them, nor does another queue's penalty or minimum. In a half hour when the queue is closed, the pin does nothing, and they're placed as usual.

They count toward the queue's minimum and its promise, and everyone else is planned around them: minimums first, and then the lowest penalty. The possible saving only compares with plans that keep the pins, so it doesn't say what a pin costs. The text and the JSON have no mark for a pin.

A hub gets no plan if a pin names no queue. Nor does it if, in any half hour of a pin in which its queue is open, the agent:
- lacks the queue's language or any of its training;
- is dedicated to another client;
- isn't on shift;
- is also pinned to another open queue. Pins to the same queue may overlap.

The message says which:

    share-agents: Anouk is pinned to "Shop Dutch", but isn't on shift at 09:30

So a pin across a break is written as two pins. This agent is off from 12:00 to 13:00:

    "pins": [{"queue": "Shop Dutch", "from": "09:00", "to": "12:00"},
             {"queue": "Shop Dutch", "from": "13:00", "to": "17:00"}]

### Promises for the day
With `"judged_by": "day"`, good half hours make up for bad ones. The queue's share is all its calls answered in time over all its calls, and it pays once, for the late calls beyond those that the promise allows over the day. With no calls, it's kept at 100.00%.

Minimums still come first in every half hour. Then the plan seeks the lowest penalty for the whole day, so a daily queue may lend a speaker whom it can do without, or go above its percent to make up for another half hour. Beyond its minimum and its pins, it gets nobody more in a half hour that has reached 99.99%, and the lowest penalty means the lowest within that limit.

In a half hour, its status is `daily` or `overloaded`, and its penalty is 0.00. Only its overloaded half hours are listed among the likely misses, where `needs` is what would reach its percent in that half hour. A table follows that list, with a row for each daily queue that opens:

    Promises for the day
    queue       status  in time  promised  penalty
    Air Dutch   missed   50.94%    80.00%   130.77
    Bank Dutch  kept     90.95%    80.00%     0.00

The JSON always has `daily_promises`, whose entries have `queue`, `status`, `promised`, `answered_in_time` and `penalty`.

### Slips in spelling
Languages, courses and clients match only if they're spelled exactly alike, and nothing is corrected for you. They're three separate kinds, so a course "shop" has nothing to do with a client "Shop". Every queue and agent is checked, even a queue that never opens or an agent with no shift.

A hub gets no plan if two names of one kind aren't exactly alike, but would count as the same name for two agents: they differ only in case, in invisible marks, or in the kind or number of spaces around their words. The message gives both spellings, and the first queue or agent that uses each:

    share-agents: two spellings of one language: "nl" (queue Airline Dutch) and "NL" (agent Bram)

Whenever names are compared in this way, those of agents and queues too, the letters i, ı, I and İ count as one. So "Ayşe Yılmaz" and "AYŞE YILMAZ" are the same name, and so are "Ali" and "ALİ". Other accents still count, so "Şule" and "Sule" differ. Two real names that differ only in those four letters, such as "Sıla" and "Sila", must be told apart by the planner, say with a surname.

Any other hub is planned, and its report lists the names that match nothing, since they may be slips:
- each language or course that an agent has and no queue asks for;
- each language or course that a queue asks for and no agent has;
- each client that an agent is dedicated to and no queue belongs to.

Languages come first, then courses, then clients, each in order of first use, reading the queues and then the agents. The text gives each name's first user and counts the others, and leaves out the table if it's empty. The JSON always has `unmatched_names`, whose entries have `kind`, `name`, and all of its `queues` and `agents`. A queue that's closed today can be listed with an empty forecast (`"forecast": {}`), so that its names match.

Some slips may still go unnoticed: one that spells another name in use, or a misspelled client on one queue of several.

## The library
Add it to your project with `stet add THIS_FOLDER lisbon/share_agents`. [share_agents.stet](share_agents.stet) lists all that it offers.

Build a `Hub` or read one, and pass it to `plan`. Neither touches the outside world. The plan knows agents and queues by their positions, and `Report.new(hub, plan)` puts names to them, given the same hub. `report(hub)` does both steps. The plan's `daily_outlooks` has each daily queue's day. If there is one, only the whole plan has a possible saving, and its half hours' are 0. A hub with two spellings of one name fails with a `Duplicate`, and the names that match nothing are in the report, not the plan. A `Pin` that can't be accepted fails with a `BadPin`, which has the `agent`, the `queue` and the `problem`.

```stet
import io
import lisbon/share_agents

fn main() {
  hub = share_agents.read_json(io.read_stdin())
  for half_hour in share_agents.plan(hub).half_hours {
    for agent, seat in half_hour.seats {
      queue = seat else continue
      Console.print("{half_hour.at} {hub.agents[agent].name}: {hub.queues[queue].name}")
    }
  }
}
```

## How long it takes, and how close it comes
Choosing which overloaded queues to rescue takes a search in each half hour, and daily promises take another across the day. `--effort` limits both. The possible saving is for the whole day: no plan saves more than it says, rounding aside. If that amount matters, raise the effort. The figures below come from our trials on generated hubs, at the default effort, and aren't guarantees.

With only half-hourly promises, a day for 300 agents takes up to about a second. A day for 2,000 agents and 150 queues that are short of staff throughout takes up to about 4 seconds, even if everyone shares a language, and those plans came within 5% of the lowest penalty. Smaller hubs can be further off: one with 120 agents and 48 similar queues, many of them overloaded, was 8% above the lowest, and 1% above with `--effort 20000`.

Daily promises take longer:

| Hub | Time | Possible saving, as a share of the penalty |
|-|-|-|
| Up to 8 agents, 4 queues and 4 half hours | under a second | none: all 20,000 got the lowest penalty |
| 30 to 50 agents, 3 daily queues, 8 half hours | under a second | none in 3,999 of 4,000 hubs, and all of 0.84 in the other |
| 100 agents, 5 daily queues, 8 half hours | up to about a second | none in 42 of 50 hubs, under 4% in two, and most or all of it in six |
| 100 agents, 5 daily queues, 24 half hours | up to 3 seconds | none in 18 of 20 hubs, and 1% and 42% in the others |
| 300 agents, 75 daily queues, 24 half hours | up to about 2 seconds | under 5% for all but one of 23 hubs, which had 10% |
| 2,000 agents, 150 daily queues, 48 half hours | 10 to 25 seconds | under 5% in 5 hubs, and 13% and 16% in two with dedicated agents |

The times cover short-staffed hubs where everyone shares a language, as in all the hubs of 30 to 100 agents, 9 of those of 300, and 5 of those of 2,000. A day of 48 half hours with only a few queues can take up to about 5 seconds.

The share is an upper limit, and a plan may well be closer. `--effort 2000` took nearly ten times as long, and saved less than 1% on each of the 21 hubs of 300 agents that we tried it on. On the hubs of 100 agents it saved at most 3%, though one that costs 66.60 is known to have a plan for 33.55. So expect a large plan to say that its search was cut short.

## What's proved, and what's tested
The proofs start from the hub as it was read, and take each share answered in time, and each queue's penalty, as the plan gives it. Reading the hub and working out those figures are only tested. So a wrong estimate could make a missed promise look kept, but it couldn't hide an overload.

These things are proved of every plan that `plan` returns, at any effort ([src/rules.stet](src/rules.stet)):
- Its hub doesn't have two spellings of one language, course or client. Which spellings count as one name is only tested.
- Each half hour with an open queue is planned once, and gives each agent at most one queue.
- An agent only serves an open queue, while on shift, and with its language and all of its training.
- A dedicated agent is never lent to another client.
- Each pin names a queue, and its agent is seated there in each of its half hours in which that queue is open.
- A queue is marked overloaded exactly when it has calls whose work fills or exceeds the time of the agents seated there.
- A half-hourly promise is marked kept exactly when its queue isn't overloaded and its share reaches the promise.
- Each daily queue that opens is judged once for its day, and is marked kept exactly when the day's share reaches the promise. Its half hours are marked daily unless they're overloaded, and have no penalty.
- In each half hour, it fills as many of the minimums' seats as the rules above allow, and says how far short of its minimum each queue is.
- Nobody is spare who could help a queue that's overloaded or below its percent in that half hour, daily or not, even by way of swaps that keep the pins.
- The same goes for a queue whose day is marked missed, in each half hour below 99.99%.
- The total penalty is the sum of the half hours' penalties and the daily queues' penalties. With no daily queue, the possible saving is the sum of the half hours' possible savings.

These are proved of every report that `report` returns, which is what the command prints ([src/report_rules.stet](src/report_rules.stet)):
- Each open queue has one line in each half hour. It's marked overloaded, kept or daily by the rules above, going by the agents whom that line names.
- The likely misses are exactly the overloaded queues and the missed half-hourly promises. A minimum is listed as unfilled exactly when it's short.
- Each daily queue that opens has one row among the promises for the day, in the hub's order, and no other queue has any. It's marked kept exactly when the share in that row reaches the promise.
- A line only names agents who are allowed to serve that queue, and nobody is named at two queues in one half hour.
- A pinned agent is named on their queue's line while it's open, and isn't listed as spare then.
- Its teams, spare agents and numbers are the plan's.
- Every name that matches nothing is listed once, and no other name is. Each comes with all the queues and agents that use it.

These are proved of the output:
- The JSON holds the whole report, with every value unchanged.
- The text has a table for each half hour, with each queue's status and agents, and who's spare. It has a row with the time, queue and status of each likely miss, a row with the queue and status of each promise for the day, a row for each short minimum, and a row with the kind and name of each name that matches nothing. It isn't proved that those cells are laid out correctly, or that the text says nothing more.
- Once it has a report, the command exits with 0 only if it printed all of that text or JSON, and nothing else.

The rest is only tested:
- The Erlang C estimates, the agents needed, each day's share and each queue's penalty are compared with the textbook's formula. Those tests also check that the estimates, shares and penalties count pinned agents.
- The penalty is the lowest once the minimums are filled, or is within the stated saving. Hubs of up to 8 queues and 11 agents are compared with every possible seating, with and without pins. With daily promises, that's hubs of up to 4 queues, 7 agents and 3 half hours. Hubs of 30 to 50 agents and three daily queues are compared with the best plans known for them.
- No queue gets agents beyond its pins, its minimum and its promise. For a daily queue, that means that it stays within the limit of 99.99%, and that a kept day has no unpinned agent whom it could lose and still meet its promise, its minimum, and its percent in that half hour.
- In a hub with no daily promise, at any effort, an agent who isn't pinned, fills no minimum and saves no penalty couldn't save any at another queue.
- Agents keep their queues between half hours.
- Agents who save no penalty are placed, and vacancies are filled, in the orders that NOTES.md gives. This is tried on hubs of up to 8 queues, 25 agents and 8 half hours, at several efforts.
- A few hubs are timed, with looser limits than the times above.
- A valid hub gets a plan, without a panic. The proofs are only about the plans that are returned.
- The hub is read correctly, and its mistakes are refused. It's proved that a hub in which two agents or two queues have exactly the same name gets no plan, but catching names that only look alike is tested.
- The message about a bad pin gives the right reason. It's proved that the check of the pins refuses a hub exactly for the reasons [above](#pins).
- A hub is only refused for two spellings if it has them, and the message names both. A slow model checks this, and the order of the names that match nothing.
- Tests cover the rest of the text: its layout and headings, how a time is written, which names are put in quotation marks, the other numbers in a missed or daily promise's row, the `used by` column and the totals. They also check that a queue with no agents shows "(nobody)", and that "Every promise is likely to be kept." only appears when nothing is missed.

Some things are checked on every call. The program checks the ranges of a hub's values, such as that calls aren't negative, and that the penalties aren't too large to add up. It also checks that the plan costs no more than the seats chosen by judging every promise half-hourly, at the same effort, would cost under the same contracts. It's proved that no plan is returned otherwise. That this check always passes, and that it compares with the right seats, is only tested.

[NOTES.md](NOTES.md) has the rules that must always hold, and the smaller ones that this page leaves out. [AGENTS.md](AGENTS.md) has a map of the code.
