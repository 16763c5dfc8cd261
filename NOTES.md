# Notes

## Open questions
The brief is silent on these. Each says what the program does until the owner decides.

1. **How is a penalty worked out?** A queue pays a fixed amount for each late call beyond those that its promise allows, half hour by half hour. Contracts that judge a whole day or month, or charge a lump sum, aren't modelled.
2. **May a queue be left with nobody?** Yes, unless it has a minimum. A queue pays its full penalty for as long as it's overloaded, so scarce speakers go where they can save something. Give a minimum to any queue that must always be answered.
3. **Who goes short when the minimums can't all be filled?** As many of their seats are filled as possible, and the penalties decide which. The rest are reported, and the plan is still made.
4. **How long may the search for the lowest penalty take?** It stops at an effort of 200 in each half hour, and the plan says the most that it may have missed. With many similar overloaded queues that has cost up to 8% more in penalties. A higher default would narrow that, and make the largest hubs take minutes.
5. **Should a language, course or client that matches no queue be refused?** It's accepted, since that queue may just be closed today. So a slip such as `"dedicated_to": "shop"` for `Shop` leaves the agent spare, with no warning, while their client's promise is missed.

## Rules that must always hold
1. Nobody serves two queues in the same half hour.
2. Nobody serves a queue without its language and all of its training, or outside their shifts.
3. A dedicated agent is never lent to another client.
4. A queue with more work than its agents can handle is always reported as overloaded.
5. A contractual minimum is never left short to save a penalty, and one that is short is reported.
6. Every promise that's likely to be missed is reported.
7. Nobody is left spare while they could help with a missed promise, even by way of a swap.

## Other rules
- Half hours are judged separately. Nobody hangs up, and no backlog carries over, so an overloaded queue is taken to answer no call in time.
- Agents who can't save any penalty go to queues that will miss their promises: first those with nobody, then those with the most work for each agent. The rest are spare.
- Once each queue's number is settled, nobody loses the queue that they had if they could keep it along with all who do keep theirs. That isn't always the fewest moves possible. For a vacancy, dedicated agents are tried first, and then those with the fewest different languages.
- A queue with no calls keeps its promise, and still gets its minimum.
- A promise has to be above 0% and below 100%, which Erlang C never reaches.
- Calls and seconds have at most three decimal places, and amounts and percentages two. All amounts are in one currency.
- The share answered in time is rounded down. Each queue's penalty is rounded to the cent in each half hour, and the total adds those up.
- Languages, courses and clients match only if they're spelled exactly alike. An agent who's dedicated to a client with no open queue is spare.
- Two agents, or two queues, can't have names that differ only in case, in invisible marks, or in the kind or number of spaces around their words. A name with nothing else in it is blank.
- In the text, an agent's name is put in quotation marks if it has a comma or a quotation mark, which is then doubled, or if it starts with a parenthesis.
- An unknown or repeated field is refused.
- A shift can't cross midnight, so a night shift is split between two days' files. A day always has 48 half hours, even when the clocks change.
