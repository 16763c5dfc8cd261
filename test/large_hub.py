#!/usr/bin/env python3
# Plans a whole day for a very large hub that's short of staff, which is the search's hardest case,
# and checks the rules against what the built program prints. It does so again with many pins.
import random
from fractions import Fraction

from harness import TIMES, draw_languages, plan

AGENTS, QUEUES = 2000, 150
CLIENTS = [f"client {number}" for number in range(30)]
rng = random.Random(1)


def make_queue(name):
    client, handling = rng.choice(CLIENTS), rng.randint(120, 600)
    usual_calls = 0.8 * AGENTS / QUEUES * rng.lognormvariate(0, 0.8) * 1800 / handling
    return {
        "name": name, "client": client, "language": draw_languages(rng, 1)[0], "training": [client],
        "promise": {"percent": 80, "within_seconds": 20, "penalty_per_call": rng.randint(0, 20)},
        "handling_seconds": handling, "minimum_agents": rng.choice([0, 0, 1, 2, 20]),
        "forecast": {at: {"calls": round(usual_calls * rng.uniform(0.6, 1.4))} for at in TIMES[:48]},
    }


def make_agent(name):
    training = rng.sample(CLIENTS, 10)
    return {
        "name": name, "languages": draw_languages(rng, 3), "training": training,
        "dedicated_to": training[0] if rng.random() < 0.15 else None,
        "shifts": [{"from": rng.choice(TIMES[:6]), "to": rng.choice(TIMES[43:])}],
    }


def is_on_shift(agent, at):
    return any(shift["from"] <= at < shift["to"] for shift in agent["shifts"])


def may_serve(agent, queue):
    return (
        queue["language"] in agent["languages"]
        and set(queue["training"]) <= set(agent["training"])
        and agent["dedicated_to"] in (None, queue["client"])
    )


queues = {f"queue {number}": make_queue(f"queue {number}") for number in range(QUEUES)}
agents = {f"agent {number}": make_agent(f"agent {number}") for number in range(AGENTS)}
pinned = {}  # the agents who have to be at each time and queue


def check_plan():
    hub = {"queues": list(queues.values()), "agents": list(agents.values())}
    made = plan(hub, parse_float=Fraction)

    missed, unfilled = [], []
    assert [roster["at"] for roster in made["half_hours"]] == TIMES[:48]
    for roster in made["half_hours"]:
        at = roster["at"]
        listed = roster["spare"] + [name for team in roster["queues"] for name in team["agents"]]
        assert sorted(listed) == sorted(name for name in agents if is_on_shift(agents[name], at)), at
        assert [team["queue"] for team in roster["queues"]] == list(queues), at
        for team in roster["queues"]:
            queue, count, place = queues[team["queue"]], len(team["agents"]), (at, team["queue"])
            assert all(may_serve(agents[name], queue) for name in team["agents"]), place
            assert pinned.get(place, set()) <= set(team["agents"]), place
            work = queue["forecast"][at]["calls"] * queue["handling_seconds"]
            assert (team["status"] == "overloaded") == (work > 0 and work >= count * 1800), place
            if team["answered_in_time"] < 80:
                missed.append(place)
                assert not any(may_serve(agents[name], queue) for name in roster["spare"]), place
            if count < queue["minimum_agents"]:
                unfilled.append(place)

    assert missed and missed == [(row["at"], row["queue"]) for row in made["missed_promises"]]
    assert unfilled and unfilled == [(row["at"], row["queue"]) for row in made["unfilled_minimums"]]
    assert made["penalty"] == sum(row["penalty"] for row in made["missed_promises"])
    assert made["possible_saving"] < made["penalty"] / 100
    print(f"penalty {float(made['penalty'])}, at most {float(made['possible_saving'])} from the best")


def add_pins(agent):
    allowed = [name for name in queues if may_serve(agent, queues[name])]
    for at, end in zip(TIMES, TIMES[1:]):
        if allowed and is_on_shift(agent, at) and rng.random() < 0.3:
            queue = rng.choice(allowed)
            agent.setdefault("pins", []).append({"queue": queue, "from": at, "to": end})
            pinned.setdefault((at, queue), set()).add(agent["name"])


check_plan()
for agent in agents.values():
    add_pins(agent)
check_plan()
