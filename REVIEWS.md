# Reviews
Bugs 1 to 4 and point 3 below have since been fixed.

## 2027-01-07, after pins were added
Two bugs were found. Both are rare, break a rule in NOTES.md about who sits where, and need no pin. Neither changes the penalty or hides a warning.

### Bug 1: a queue is left with nobody, while its only speaker saves nothing at a daily queue
```json
{"queues": [
  {"name": "Air English", "client": "Air", "language": "en", "training": [], "handling_seconds": 180,
    "promise": {"percent": 80, "within_seconds": 20, "penalty_per_call": 1, "judged_by": "day"},
    "forecast": {"09:00": {"calls": 8}, "09:30": {"calls": 1}}},
  {"name": "Bank English", "client": "Bank", "language": "en", "training": [], "handling_seconds": 180,
    "promise": {"percent": 80, "within_seconds": 20, "penalty_per_call": 1, "judged_by": "day"},
    "forecast": {"09:30": {"calls": 12}}},
  {"name": "Shop Dutch", "client": "Shop", "language": "nl", "training": [], "handling_seconds": 180,
    "promise": {"percent": 80, "within_seconds": 20, "penalty_per_call": 1, "judged_by": "day"},
    "forecast": {"09:00": {"calls": 10}, "10:00": {"calls": 1}}}
], "agents": [
  {"name": "Anouk", "languages": ["en", "nl"], "shifts": [{"from": "09:00", "to": "17:00"}]},
  {"name": "Bram", "languages": ["en", "nl"], "shifts": [{"from": "09:30", "to": "17:00"}]},
  {"name": "Carla", "languages": ["en"], "shifts": [{"from": "09:00", "to": "17:00"}]},
  {"name": "Duarte", "languages": ["en"], "shifts": [{"from": "09:00", "to": "17:00"}]}
]}
```
**The right answer:** at 09:00, Anouk serves Shop Dutch. Air English keeps its day without her, at 81.21%, so she saves nothing there. NOTES.md says that agents who can't save any penalty go first to the queues with nobody. Pinning her to Shop Dutch until 09:30 gives such a plan, at the same penalty of 7.80.

**What the program did:** it made her the third agent at Air English, and left Shop Dutch's ten calls with nobody to answer them. It stated no possible saving.

    09:00        status      in time  agents
    Air English  daily        95.92%  Anouk, Carla, Duarte
    Shop Dutch   overloaded    0.00%  (nobody)

The rule's next step, "those with the most work for each agent", was also broken in some hubs with daily promises. One step or the other failed in about 1 in 1,000 generated hubs of 8 to 40 agents.

### Bug 2: a vacancy passes over a dedicated agent, who is left spare
```json
{"queues": [
  {"name": "Air English", "client": "Air", "language": "en", "training": [], "handling_seconds": 180,
    "promise": {"percent": 80, "within_seconds": 20, "penalty_per_call": 1},
    "forecast": {"09:30": {"calls": 4}}},
  {"name": "Shop Sales", "client": "Shop", "language": "nl", "training": [], "handling_seconds": 180,
    "promise": {"percent": 80, "within_seconds": 20, "penalty_per_call": 1},
    "forecast": {"09:00": {"calls": 4}, "09:30": {"calls": 1}}},
  {"name": "Shop Returns", "client": "Shop", "language": "nl", "training": [], "handling_seconds": 180,
    "promise": {"percent": 80, "within_seconds": 20, "penalty_per_call": 1},
    "forecast": {"09:30": {"calls": 1}}}
], "agents": [
  {"name": "Anouk", "languages": ["en", "nl"], "shifts": [{"from": "09:00", "to": "17:00"}]},
  {"name": "Bram", "languages": ["nl"], "shifts": [{"from": "09:30", "to": "17:00"}]},
  {"name": "Carla", "languages": ["nl"], "shifts": [{"from": "09:00", "to": "17:00"}]},
  {"name": "Daan", "languages": ["nl"], "dedicated_to": "Shop", "shifts": [{"from": "09:30", "to": "17:00"}]}
]}
```
**The right answer:** at 09:30, Daan serves Shop Returns, and Bram is spare. Both have just come on shift, so neither has a queue to keep, and NOTES.md says that for a vacancy, dedicated agents are tried first.

**What the program did:** it seated Bram, and left Daan spare, so the one person in reserve can't cover for any other client.

The rule's next step, "those with the fewest different languages", was also broken: of two agents who had been spare, the bilingual one got the vacancy, and the one with a single language stayed spare. One step or the other failed in about 1 in 1,000 generated hubs of 8 to 40 agents.

### For the owner to decide
These are all as README.md or NOTES.md describes, but could hurt a user. Each was tried.
1. **A pin at the wrong hours does nothing, with no warning.** A Dutch speaker pinned at 09:00 to a German queue that only opens at 10:00 was accepted, and seated elsewhere. Should a pin that never takes effect be listed, as names that match nothing are?
2. **A pin across a lunch break gets no plan.** A pin from 09:00 to 17:00 was refused for someone who's off from 12:00 to 13:00. It has to be written as two pins.
3. **A hub with a few large daily queues can be well above the lowest penalty.** One with 50 agents, 3 queues and 8 half hours cost 180.35 at the default effort, and 116.56 with `--effort 2000`. The plan did say that it was cut short, but README.md's table has no such hub.
4. **The possible saving can be far too high to go by.** With 2,000 agents and 2 daily queues, it was 92,965.62 of 128,922.59, where a separate calculation shows that no plan saves more than 2,840. More effort can raise it: another hub's was 11,870.51 at an effort of 20, and 25,235.52 at 20,000, for the same penalty.
5. **When minimums conflict, one client can bear all of the shortfall.** Given two agents, and minimums of 2 and 1, the first queue got both, and the second nobody. That's reported.
6. **A daily queue with no minimum can be left with nobody for a half hour, and still be marked kept.** The half hour is reported as overloaded, but its callers aren't carried over into the next one, so the day's share may be too hopeful.
7. **A client that's misspelled on one queue of several isn't noticed.** With "Shop" on one queue and "Shpo" on another, Shop's dedicated agent was spare while the second was overloaded, and no name was listed.

### What was tried, with no other bug found
- About 187,000 generated hubs of up to 70 agents, 12 queues and 24 half hours, with pins, daily promises, ties and extreme values, at efforts from 0 to 200. A separate model checked the seats, shares, penalties, warnings and surplus agents, and who keeps their queue. It also tried every seating of the small ones, and the stated saving always covered the gap.
- About 179,000 more for the order of leftovers and vacancies, which found the two bugs. Of those, 12,000 were planned again, shuffled and with their own seats pinned, and the penalties agreed within the stated savings.
- Pins with blank, long or look-alike queue names, bad times, missing fields and two queues at once. Names with control characters, the largest numbers, and a half hour that's given twice.
- Input that's empty, cut short, doubled or reached through a link, the program's own output as input, a full disk, and the library from another project.
- Days of 48 half hours. The slowest took 22 seconds for 300 agents (100 overloaded queues, half of them daily), and 30 seconds for 2,000.

## 2027-01-07, a second review, of what the first left out
The code is the same. Two more bugs were found, and neither needs a pin.

### Bug 3: a Turkish name that's listed twice, once in capitals, is seated at two queues at once
```json
{"queues": [
  {"name": "Bank Turkish", "client": "Yıldız", "language": "tr", "training": [], "handling_seconds": 180,
    "promise": {"percent": 80, "within_seconds": 20, "penalty_per_call": 10},
    "forecast": {"09:00": {"calls": 2}}},
  {"name": "Shop Turkish", "client": "Shop", "language": "tr", "training": [], "handling_seconds": 180,
    "promise": {"percent": 80, "within_seconds": 20, "penalty_per_call": 10},
    "forecast": {"09:00": {"calls": 2}}}
], "agents": [
  {"name": "Ayşe Yılmaz", "languages": ["tr"], "shifts": [{"from": "09:00", "to": "17:00"}]},
  {"name": "AYŞE YILMAZ", "languages": ["tr"], "shifts": [{"from": "09:00", "to": "17:00"}]}
]}
```
**The right answer:** no plan, exit code 1, and "two agents are named AYŞE YILMAZ". NOTES.md says that two agents can't have names that differ only in case, and the capital of "ı" is "I". The same hub with "Ayşe Öztürk" and "AYŞE ÖZTÜRK" is refused that way.

**What the program did:** it exited with 0 and no warning, though one of the queues will have nobody.

    09:00         status  in time  agents
    Bank Turkish  kept     81.70%  Ayşe Yılmaz
    Shop Turkish  kept     81.70%  AYŞE YILMAZ

    Every promise is likely to be kept.

"Ali" and "ALİ" are accepted too. So is an agent who's dedicated to "YILDIZ", where README.md refuses two spellings of a client that differ only in case. That agent is left spare, though the name is listed as matching nothing.

### Bug 4: a short-staffed hub whose agents share a language takes minutes, where README.md gives seconds
This script prints a hub, given its agents, queues, half hours, calls and `judged_by`:
```python
import json, sys
agents, queues, half_hours, calls = map(int, sys.argv[1:5])
print(json.dumps({
  "queues": [{"name": f"Queue {q}", "client": f"Client {q}", "language": "en", "training": [],
    "handling_seconds": 180,
    "promise": {"percent": 80, "within_seconds": 20, "penalty_per_call": 5, "judged_by": sys.argv[5]},
    "forecast": {f"{t // 2:02}:{t % 2 * 30:02}": {"calls": calls} for t in range(half_hours)}}
    for q in range(queues)],
  "agents": [{"name": f"Agent {a}", "languages": ["en"], "shifts": [{"from": "00:00", "to": "24:00"}]}
    for a in range(agents)]}))
```
**The right answer** is a plan in about the time that's given for a hub of its size. **What the program did** was timed at the default effort, one run at a time:

| Arguments | The time that's given | It took |
|-|-|-|
| `2000 150 48 120 day` | about 40 seconds, in README.md's one trial | 447 seconds |
| `300 75 24 48 day` | up to 6 seconds in README.md, and the ticket for daily promises asked for under ten | 11 to 12 seconds |
| `2000 150 48 120 half_hour` | about 15 seconds | 51 seconds |
| `300 75 48 48 half_hour` | up to about a second | 3.5 seconds |

The wait bought little: with `--effort 0`, the first hub took 10 seconds, and cost 320,067.25 against 320,008.17.

It doesn't take identical queues. With 2,000 agents and 150 daily queues of varied calls, handling times and penalties, a day took 173 seconds with one language, and 121 with three. The same queues with twelve languages took 29 seconds, for the same penalty. In the last two, each agent had two languages. Those three runs shared the machine.

### For the owner to decide
Each was tried.

8. **A percent written as a fraction hides missed promises.** `"percent": 0.8` is taken as 0.8%, so a queue at 70.17% was marked kept. The text doesn't show what was promised for a half-hourly promise that's kept. Should a promise below 1% be refused, or listed?
9. **A mistake in a forecast doesn't name its half hour.** The message is like `"queues[0].forecast.*.calls": must have at most 3 digits after the point`, which leaves up to 48 entries to look through.
10. **A half hour with 0 calls and a `handling_seconds` of 0 gets no plan.** An export of past averages could well have one.
11. **"Anna Weiß" and "Anna Weiss" can't both be agents.** They count as one name, though they may be two people, and the message gives only the second spelling.
12. **More effort can be slow even for a tiny hub with daily promises.** One with 5 agents, 3 queues and 48 half hours took 0.3 seconds, and said that more effort could save at most 26.80. `--effort 20000` took 109 seconds, for the same penalty and the same message.

### What was tried, with no other bug found
- The ticket's rule that a hub with no pins is planned as before, against a build from before pins. On 20,000 hubs the text or JSON was the same byte for byte, and the total time was within 2%.
- Whole days of 16 to 48 half hours: 20,000 hubs of up to 30 agents, with pins, daily promises, ties, and penalties from 0 to 100,000,000 a call. None panicked or took a second. Of those cut short, 45 were planned again at efforts of 2,000 and 20,000, and none saved more than was stated.
- About 5,900 whole days with two daily queues, against a separate search for the lowest penalty. The stated saving always covered the gap, rounding aside, and only 8 were more than 1% above.
- 5,000 hubs made by joining 2 to 20 small ones that share no language, against the sum of their own plans. The stated saving always covered the gap, which was at most 10%, for 20 copies of one hub.
- About 540 hubs of 300 to 2,000 agents, for time, which found bug 4.
- From another project, 2,000 hubs and their reports were written as JSON and read back. All were unchanged, and their text was the command's.
- Names in Turkish, German, Greek, Vietnamese, Korean, Arabic and Hebrew. Numbers with exponents, in quotation marks or null, a field repeated under an escaped name, a byte-order mark, UTF-16 and Latin-1, and odd options.
