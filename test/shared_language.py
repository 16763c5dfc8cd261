#!/usr/bin/env python3
# Times the built program on short-staffed hubs where everyone speaks English, so that nearly every
# agent is a candidate for every queue.
import json
import os
import resource
import subprocess

TIMES = [f"{half_hours // 2:02}:{half_hours % 2 * 30:02}" for half_hours in range(49)]


def uniform_hub(agents, queues, half_hours, calls, judged_by):
    return {
        "queues": [
            {
                "name": f"queue {number}", "client": f"client {number}", "language": "en",
                "training": [], "handling_seconds": 180,
                "promise": {
                    "percent": 80, "within_seconds": 20, "penalty_per_call": 5, "judged_by": judged_by,
                },
                "forecast": {at: {"calls": calls} for at in TIMES[:half_hours]},
            }
            for number in range(queues)
        ],
        "agents": [
            {"name": f"agent {number}", "languages": ["en"], "shifts": [{"from": "00:00", "to": "24:00"}]}
            for number in range(agents)
        ],
    }


# The limit is on processor time, since other scripts run alongside this one.
def plan(hub, seconds):
    printed = subprocess.check_output(
        [os.environ["PROGRAM"], "--json"], input=json.dumps(hub), text=True,
        preexec_fn=lambda: resource.setrlimit(resource.RLIMIT_CPU, (seconds, seconds)),
    )
    return json.loads(printed)


assert plan(uniform_hub(300, 75, 24, 48, "day"), seconds=6)["penalty"] <= 152_008.24 * 1.001
assert plan(uniform_hub(2000, 150, 48, 120, "day"), seconds=60)["penalty"] <= 320_008.17 * 1.001
plan(uniform_hub(2000, 150, 48, 120, "half_hour"), seconds=15)
