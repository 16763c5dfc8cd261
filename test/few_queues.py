#!/usr/bin/env python3
# Plans 150 hubs of 30 to 50 agents, three daily queues and 8 half hours on the built program. With
# queues this large, the best plan often gives up a whole half hour to rescue another.
import random

from harness import plan, times

# What each hub's plan cost with --effort 2000, under an earlier search that went depth first.
KNOWN_PENALTIES = [
    0, 88.89, 61.18, 710.86, 0, 0, 1300.17, 0, 33.68, 15.24, 0, 0, 0, 521.55, 837.45, 0, 0, 43.19,
    0, 1123.48, 833.18, 579.29, 0, 0, 0, 346.17, 918.27, 0, 872.23, 0, 1007.08, 1336.69, 1036.23,
    282.39, 0, 0, 0, 0, 178.92, 60.40, 0, 50.63, 0, 1938.82, 0, 0, 421.13, 0, 0, 190.36, 1277.05,
    867.31, 0, 0, 343.16, 1676.59, 0, 184.09, 0, 175.78, 0, 0, 0, 0, 0, 0, 157.36, 921.44, 0,
    401.90, 0, 0, 1735.07, 0, 306.64, 0, 0, 0, 0, 895.16, 106.49, 0, 929.13, 0, 136.62, 438.39,
    1024.77, 1310.91, 0, 0, 971.69, 1494.23, 0, 0, 0, 0, 0, 0, 1131.79, 0, 935.41, 0, 1047.92, 0,
    1406.40, 0, 0, 272.07, 621.96, 0, 1223.46, 1003.22, 0, 0, 1327.63, 0, 0, 0, 0, 0, 0, 114.04, 0,
    631.10, 0, 5.63, 0, 968.16, 321.10, 0.27, 416.91, 160.17, 0, 96.78, 1229.93, 0, 0, 77.33,
    209.98, 2392.31, 1086.60, 0, 1017.82, 110.05, 0, 0, 0, 0, 0, 0,
]


def make_hub(seed):
    rng = random.Random(seed)
    agents = rng.randint(30, 50)
    full_load = agents * 10 / 3  # the calls that would fill a third of the agents' time
    usual_calls = full_load * rng.uniform(0.65, 0.95) if seed % 4 == 2 else None
    draw_calls = [
        lambda: rng.randint(7, 12) * 10,
        lambda: round(full_load * rng.uniform(0.5, 1.0)),
        lambda: round(usual_calls * rng.uniform(0.6, 1.4)),
        lambda: rng.randint(4, 15) * 10,
    ][seed % 4]
    promise = {"percent": 80, "within_seconds": 20, "penalty_per_call": 5, "judged_by": "day"}
    shift = {"from": "09:00", "to": "13:00"}
    return {
        "queues": [
            {
                "name": name, "client": name, "language": "en", "training": [], "promise": promise,
                "handling_seconds": 180,
                "forecast": {at: {"calls": draw_calls()} for at in times("09:00", "12:30")},
            }
            for name in ["Air", "Bank", "Shop"]
        ],
        "agents": [
            {"name": f"agent {number}", "languages": ["en"], "shifts": [shift]} for number in range(agents)
        ],
    }


dear = []
for seed, known in enumerate(KNOWN_PENALTIES):
    made = plan(make_hub(seed), cpu_seconds=3)
    if made["penalty"] > known * 1.01:
        dear.append((seed, made["penalty"], known))

    # No plan saves more than it says. Each has three penalties that are rounded, and so is the saving.
    assert made["penalty"] - made["possible_saving"] <= known + 7 * 0.005, seed

assert not dear, f"{len(dear)} plans are over 1% above what's known: {dear}"
