# Notes

## Open questions
None.

## Rules that must always hold
1. Nobody serves two queues in the same half hour.
2. Nobody serves a queue without its language and all of its training, or outside their shifts.
3. A dedicated agent is never lent to another client.
4. A queue with more work than its agents can handle is always reported as overloaded.
5. A contractual minimum is never left short to save a penalty, and one that is short is reported.
6. Every promise that's likely to be missed is reported.
7. Nobody is left spare while they could help with a missed promise, even by way of a swap. That goes for any queue that's below its percent in that half hour, daily or not, and for a queue that misses its day's promise, in any half hour below 99.99%.
8. A hub that spells one language, course or client in two ways that would count as the same name for two agents never gets a plan.
9. Every language, course or client that matches nothing is reported once, and no other name is.
10. Each daily queue that opens is reported and charged once for the day, and is marked kept exactly when its day's share reaches the promise.
11. At any effort, the plan never costs more than the seats chosen by judging every promise half-hourly, at that same effort, would cost under the same contracts.
12. At any effort, a pinned agent serves their pin's queue in each of its half hours in which that queue is open. Rules 5, 7 and 11 only compare with seats that keep the pins.
13. Every figure and warning counts pinned agents where they sit.

## Other rules
- A pin never overrides rules 1 to 3. The hub gets no plan if keeping a pin would break one of them, even for one half hour, such as a break between two shifts. While its queue is closed, a pin does nothing, and isn't refused for breaking a rule.
- Only one bad pin is reported, of the first agent who has any, and only if no name is repeated or spelled in two ways.
- A queue pays a fixed amount for each late call beyond those that its promise allows, half hour by half hour or over the day. Contracts that judge a whole month, or charge a lump sum, aren't modelled.
- Beyond its minimum and its pins, a daily queue gets nobody more in a half hour that has reached 99.99%. The lowest penalty is the lowest within that limit.
- A queue that keeps its day's promise has no unpinned agent whom it could lose and still meet that promise, its minimum, and its percent in that half hour.
- A queue with no minimum may be left with nobody. It pays its full penalty for as long as it's overloaded, so scarce speakers go where they can save something.
- Minimums that conflict fill as many seats as they can, and the penalties decide which. The rest are reported, and the plan is still made.
- The search for the lowest penalty stops at an effort of 200 in each half hour, unless another is given. The same effort limits the search across the day. A plan that's cut short says the most that it may have missed, over the whole day.
- Waiting is estimated for each half hour separately. Nobody hangs up, and no backlog carries over, so an overloaded queue is taken to answer no call in time.
- At any effort, and with daily promises too, unpinned agents who fill no minimum and save no penalty go to queues that are below their percent in that half hour: first those with nobody, then those with the most work for each agent. Then they go, in the same order, to queues that miss their day's promise, though never from a day that they keep. So a daily queue with no penalty may miss its day for the sake of another queue's half hour. A queue's pinned agents count in that order. The rest are spare. Any saving counts, even one of less than a cent.
- Once each queue's number is settled, nobody loses the queue that they had if they could keep it along with all who do keep theirs, even if they only had it by a pin. That isn't always the fewest moves possible.
- At any effort, no unpinned agent takes a new queue while someone spare who may serve it comes first: dedicated agents, and then those with fewer different languages. Keeping one's queue outranks that.
- A queue with no calls keeps its promise, and still gets its minimum.
- A promise has to be above 0% and below 100%, which Erlang C never reaches.
- Calls and seconds have at most three decimal places, and amounts and percentages two. All amounts are in one currency.
- The share answered in time is rounded down. Each queue's penalty is rounded to the cent in each half hour, or once if it's judged by the day, and the total adds those up.
- A hub gets no plan if its penalties are too large to add up, even if that's only so for the seats that judging every promise half-hourly would choose.
- An agent who's dedicated to a client with no open queue is spare.
- Two agents, or two queues, can't have names that differ only in case, in invisible marks, or in the kind or number of spaces around their words. A name with nothing else in it is blank. An accented letter is the same whether it was typed as one character or two, but "Inês" and "Ines" differ. The letters i, ı, I and İ count as one, however İ was typed, so a dot above an i never counts.
- In the text, an agent's name is put in quotation marks if it has a comma or a quotation mark, which is then doubled, or if it starts with a parenthesis.
- An unknown or repeated field is refused.
- A shift can't cross midnight, so a night shift is split between two days' files. A day always has 48 half hours, even when the clocks change.
