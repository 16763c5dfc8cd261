# Notes

## Rules that must always hold
These hold at any effort.

1. Nobody serves two queues in the same half hour.
2. Nobody serves a queue without its language and all of its training, or outside their shifts.
3. A dedicated agent is never lent to another client.
4. A queue with more work than its agents can handle is always reported as overloaded.
5. A contractual minimum is never left short to save a penalty, and one that is short is reported.
6. Every promise that's likely to be missed is reported.
7. Nobody is left spare who could help a queue in need, even by way of swaps. Any queue, daily or not, is in need in a half hour in which it's below its percent. A queue that misses its day's promise is also in need in every half hour in which it's below 99.99%.
8. A hub that spells one language, course or client in two ways that would count as the same name for two agents never gets a plan.
9. Every language, course or client that matches nothing is reported once, and no other name is.
10. Each daily queue that opens is reported and charged once for the day, and is marked kept exactly when its day's share reaches the promise.
11. The plan never costs more than the seats chosen by judging every promise half-hourly, at the same effort, would cost under the same contracts.
12. A pinned agent serves their pin's queue in each of its half hours in which that queue is open, and every figure and warning counts them there. A pin never overrides rules 1 to 3: if keeping it would break one of them in any of those half hours, the hub gets no plan. Rules 5, 7 and 11 only compare with seats that keep the pins.

## Other rules

### How many agents a queue gets
- Minimums that conflict fill as many seats as they can, and the penalties decide which. The rest are reported, and the plan is still made.
- A queue with no calls keeps its promise, and still gets its minimum.
- A queue with no minimum may be left with nobody. It pays its full penalty for as long as it's overloaded, so scarce speakers go where they can save something.
- A queue that keeps its day's promise has no unpinned agent whom it could lose and still meet that promise, its minimum, and its percent in that half hour.

### Where leftover agents go
An agent is left over if they aren't pinned, fill no minimum and save no penalty. Any saving counts, even one of less than a cent. At any effort, leftover agents are placed in this order:

1. They go to queues that are below their percent in that half hour. So a daily queue with no penalty may miss its day for the sake of another queue's half hour.
2. They go to queues that miss their day's promise, but a day that's kept is never given up for this.
3. The rest are spare.

Within each of the first two steps, queues with nobody come first, and then those with the most work for each agent. A queue's pinned agents count in both comparisons.

### Who sits where
- Once each queue's number is settled, nobody loses the queue that they had if they could keep it along with all who do keep theirs, even if they only had it by a pin. That isn't always the fewest moves possible.
- At any effort, no unpinned agent takes a new queue while someone spare who may serve it comes first: dedicated agents, and then those with fewer different languages. Keeping one's queue outranks that.

### The figures
- Waiting is estimated for each half hour separately. Nobody hangs up, and no backlog carries over, so an overloaded queue is taken to answer no call in time.
- Contracts that judge a whole month, or charge a lump sum, aren't modelled.
- The share answered in time is rounded down. Each queue's penalty is rounded to the cent in each half hour, or once if it's judged by the day, and the total adds those up.
- A hub gets no plan if its penalties are too large to add up, even if that's only so for the seats that judging every promise half-hourly would choose.

### What a hub may say
- An unknown or repeated field is refused.
- A promise has to be above 0% and below 100%, which Erlang C never reaches.
- Calls and seconds have at most three decimal places, and amounts and percentages two. All amounts are in one currency.
- A shift can't cross midnight, so a night shift is split between two days' files. A day always has 48 half hours, even when the clocks change.
- Two agents, or two queues, can't have names that count as the same. An accented letter is the same whether it was typed as one character or two, and a dot above an i never counts. A name with only spaces and invisible marks is blank, and is refused.
- Only one bad pin is reported, of the first agent who has any, and only if no name is repeated or spelled in two ways.
