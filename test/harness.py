# What the Python scripts here share. It has no #! line, so it isn't run as a test itself.
import json
import os
import resource
import subprocess

# Every half hour from 00:00 to 24:00.
TIMES = [f"{half_hours // 2:02}:{half_hours % 2 * 30:02}" for half_hours in range(49)]

# How common each language is.
LANGUAGES = {"en": 30, "es": 15, "fr": 12, "de": 12, "pt": 12, "it": 6, "nl": 3, "sv": 2, "da": 1}


# Both ends are included.
def times(first, last):
    return TIMES[TIMES.index(first):TIMES.index(last) + 1]


def draw_languages(rng, count):
    return rng.choices(list(LANGUAGES), list(LANGUAGES.values()), k=count)


# Gives the hub to the built program. A tight limit should be on processor time, since the scripts
# run side by side.
def run(hub, *options, cpu_seconds=None, wall_seconds=None):
    def limit_cpu():
        if cpu_seconds is not None:
            resource.setrlimit(resource.RLIMIT_CPU, (cpu_seconds, cpu_seconds))

    return subprocess.run(
        [os.environ["PROGRAM"], *options], input=json.dumps(hub), text=True, capture_output=True,
        preexec_fn=limit_cpu, timeout=wall_seconds,
    )


# Returns the report of a hub that has to get a plan.
def plan(hub, parse_float=float, **limits):
    finished = run(hub, "--json", **limits)
    assert finished.returncode == 0, (finished.returncode, finished.stderr, limits)
    return json.loads(finished.stdout, parse_float=parse_float)
