#!/usr/bin/env python3
# Plans a day of 300 agents, 75 daily queues and 24 half hours on the built program, and works out
# the day's figures again from the seats that it prints.
import math
import random

from harness import draw_languages, plan, times

AGENTS, QUEUES = 300, 75
OPEN = times("08:00", "19:30")
rng = random.Random(1)


def make_queue(name):
    handling = rng.randint(120, 600)
    usual_calls = 0.5 * AGENTS / QUEUES * rng.lognormvariate(0, 0.6) * 1800 / handling
    return {
        "name": name, "client": "Air", "language": draw_languages(rng, 1)[0], "training": [],
        "promise": {"percent": 80, "within_seconds": 20, "penalty_per_call": rng.randint(0, 20)},
        "handling_seconds": handling, "minimum_agents": rng.choice([0, 0, 0, 1, 2]),
        "forecast": {at: {"calls": round(usual_calls * rng.uniform(0.6, 1.4))} for at in OPEN},
    }


def make_agent(name):
    shift = {"from": rng.choice(times("08:00", "09:30")), "to": rng.choice(times("18:30", "20:00"))}
    return {"name": name, "languages": draw_languages(rng, 3), "shifts": [shift]}


queues = [make_queue(f"queue {number}") for number in range(QUEUES)]
agents = [make_agent(f"agent {number}") for number in range(AGENTS)]


def hub(judged_by):
    for queue in queues:
        queue["promise"]["judged_by"] = judged_by
    return {"queues": queues, "agents": agents}


def level(calls, handling, count):
    load = calls * handling / 1800
    if load >= count:
        return 0
    top = load**count / math.factorial(count) * count / (count - load)
    below = sum(load**k / math.factorial(k) for k in range(count))
    return 1 - top / (below + top) * math.exp((load - count) * 20 / handling)


def share_and_penalty(report, index):
    queue, total, answered = queues[index], 0, 0
    for roster in report["half_hours"]:
        calls, count = queue["forecast"][roster["at"]]["calls"], len(roster["queues"][index]["agents"])
        total += calls
        answered += calls * level(calls, queue["handling_seconds"], count)
    return 100 * answered / total, max(0.8 * total - answered, 0) * queue["promise"]["penalty_per_call"]


daily = plan(hub("day"), cpu_seconds=10)

assert [row["queue"] for row in daily["daily_promises"]] == [queue["name"] for queue in queues]
for index, row in enumerate(daily["daily_promises"]):
    share, penalty = share_and_penalty(daily, index)
    assert -1e-9 <= share - row["answered_in_time"] < 0.01, row
    assert row["status"] == ("kept" if share >= 80 else "missed"), row
    assert abs(row["penalty"] - penalty) <= 0.005 + 1e-9, row

assert daily["penalty"] == round(sum(row["penalty"] for row in daily["daily_promises"]), 2)
assert daily["possible_saving"] < daily["penalty"] * 0.04

half_hourly = plan(hub("half_hour"))
before = sum(round(share_and_penalty(half_hourly, index)[1], 2) for index in range(QUEUES))
assert daily["penalty"] < before
print(f"penalty {daily['penalty']} for {before:.2f}, at most {daily['possible_saving']} from the best")
