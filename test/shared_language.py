#!/usr/bin/env python3
# Times the built program on short-staffed hubs where everyone speaks English, so that nearly every
# agent is a candidate for every queue.
import random
import sys

from harness import TIMES, plan


def uniform_hub(agents, queues, half_hours, calls, judged_by):
    return {
        "queues": [
            {
                "name": f"queue {number}", "client": f"client {number}", "language": "en",
                "training": [], "handling_seconds": 180,
                "promise": {
                    "percent": 80, "within_seconds": 20, "penalty_per_call": 5, "judged_by": judged_by,
                },
                "forecast": {at: {"calls": calls} for at in TIMES[:half_hours]},
            }
            for number in range(queues)
        ],
        "agents": [
            {"name": f"agent {number}", "languages": ["en"], "shifts": [{"from": "00:00", "to": "24:00"}]}
            for number in range(agents)
        ],
    }


# Few queues have the same calls or the same candidates, and some agents are of no use to any.
def varied_hub(agents, queues, half_hours, judged_by):
    rng = random.Random(agents)
    hub = uniform_hub(agents, queues, half_hours, 0, judged_by)
    for queue in hub["queues"]:
        queue["handling_seconds"] = rng.randint(120, 600)
        queue["minimum_agents"] = rng.choice([0, 0, 0, 1, 2])
        queue["promise"]["penalty_per_call"] = rng.randint(0, 20)
        queue["training"] = [queue["client"]] if rng.random() < 0.3 else []
        erlangs = 0.8 * agents / queues * rng.lognormvariate(0, 0.6)
        for forecast in queue["forecast"].values():
            forecast["calls"] = round(erlangs * rng.uniform(0.6, 1.4) * 1800 / queue["handling_seconds"])
    courses = [course for queue in hub["queues"] for course in queue["training"]]
    for agent in hub["agents"]:
        agent["training"] = [course for course in courses if rng.random() < 0.8]
        agent["shifts"] = [{"from": rng.choice(TIMES[:4]), "to": TIMES[half_hours - rng.randrange(4)]}]
        if rng.random() < 0.15:
            agent["dedicated_to"] = f"client {rng.randrange(queues + 5)}"
    return hub


assert plan(uniform_hub(300, 75, 24, 48, "day"), cpu_seconds=6)["penalty"] <= 152_008.24 * 1.001
assert plan(uniform_hub(2000, 150, 48, 120, "day"), cpu_seconds=60)["penalty"] <= 320_008.17 * 1.001
plan(uniform_hub(2000, 150, 48, 120, "half_hour"), cpu_seconds=15)

plan(varied_hub(300, 75, 24, "day"), cpu_seconds=6)
plan(varied_hub(2000, 150, 48, "half_hour"), cpu_seconds=15)
if "--all" in sys.argv:
    plan(varied_hub(2000, 150, 48, "day"), cpu_seconds=60)
