#!/usr/bin/env python3
# Gives the built program 200,000 different courses. Comparing each with every other would take
# minutes.
from harness import plan, run

queue = {
    "name": "Dutch", "client": "Air", "language": "nl", "training": [],
    "promise": {"percent": 80, "within_seconds": 20, "penalty_per_call": 2},
    "handling_seconds": 180, "forecast": {"09:00": {"calls": 1}},
}
agents = [
    {
        "name": f"agent {number}", "languages": ["nl", "pt"], "shifts": [],
        "training": [f"course {number}.{part}" for part in range(10)],
    }
    for number in range(20_000)
]
hub = {"queues": [queue], "agents": agents}


def entry(kind, name, users):
    return {"kind": kind, "name": name, "queues": [], "agents": [user["name"] for user in users]}


expected = [entry("language", "pt", agents)]
expected += [entry("course", course, [agent]) for agent in agents for course in agent["training"]]
assert plan(hub, wall_seconds=30)["unmatched_names"] == expected
assert "agent agent 0 and 19999 more\n" in run(hub, wall_seconds=30).stdout

agents[-1]["training"].append("Course 0.0")
refused = run(hub, wall_seconds=30)
assert (refused.returncode, refused.stdout) == (1, "")
assert '"course 0.0" (agent agent 0) and "Course 0.0" (agent agent 19999)' in refused.stderr
