#!/usr/bin/env python3
"""Measures TRIALS.md's table of failed sensors, in about 5 minutes: slow/faults.py tmp/sway

It fails unless nine in ten of each promised kind are caught, and few sound sensors are blamed.
"""
import random
import re
import statistics
import subprocess
import sys
import tempfile
from concurrent.futures import ProcessPoolExecutor

sys.dont_write_bytecode = True
from rates import record, share, verdict

FLOORS = [4, 8, 12, 16, 20]
STORIES = range(1, 21)


def scaled(gain):
    return lambda readings: [gain * it for it in readings]


def noisy(gain, loudness):
    def spoil(readings):
        level = loudness * statistics.pstdev(readings[::10])
        return [gain * it + random.gauss(0, level) for it in readings]
    return spoil


def spiky(readings):
    return [-9999 if row % 3000 == 1500 else it for row, it in enumerate(readings)]


# Each fault's name, whether it's promised to be caught, and what it does to the readings.
FAULTS = [
    ("Reversed", True, scaled(-1)),
    ("Double scale", True, scaled(2)),
    ("Half scale", True, scaled(0.5)),
    ("1,000 times the scale", True, scaled(1000)),
    ("-9999 once a minute", True, spiky),
    ("Only noise, at its usual level", True, noisy(0, 1)),
    ("Noise added, at 3 times its level", True, noisy(1, 3)),
    ("Noise added, at 1.5 times its level", True, noisy(1, 1.5)),
    ("Reads 30% high", False, scaled(1.3)),
]


def trial(folder, files, spoiled, fault, floor, lines):
    """Spoils one of the files, of which the first is the later one. Returns whether just its failed
    channels were set aside, whether a sound one was, and the report."""
    random.seed(f"{fault} {floor} {lines}")
    failed = {f"{floor}{line}" for line in lines}
    columns = list(zip(*(row.split(",") for row in files[spoiled].read_text().splitlines())))
    for i, (name, *cells) in enumerate(columns):
        if name in failed:
            columns[i] = [name, *(f"{it:.4f}" for it in FAULTS[fault][2](list(map(float, cells))))]

    with tempfile.NamedTemporaryFile("w", dir=folder) as file:
        file.writelines(",".join(row) + "\n" for row in zip(*columns))
        file.flush()
        given = [*files[:spoiled], file.name, *files[spoiled + 1:]]
        run = subprocess.run([sys.argv[1], "compare", "--after", *given], capture_output=True)
    report = run.stdout.decode()
    named = set(re.findall(r"Sensor (\w+) was set aside", report))
    return named == failed, bool(named - failed), report


def measure(pool, folder):
    def make(days):
        return [it.result() for it in [pool.submit(record, folder, *day) for day in days]]

    earlier = make([day] for day in range(1, 7))
    ordinary = make([6 + story] for story in STORIES)
    damaged = make([100 + story, "--damage", story, "--loss", 50] for story in STORIES)
    cases = [(story, floor) for story in STORIES for floor in FLOORS]
    passes, blamed = True, []
    for fault, (name, is_promised, _) in enumerate(FAULTS):
        def run(laters, in_earlier):
            trials = [
                pool.submit(trial, folder, [laters[story - 1], *earlier], in_earlier * (1 + i % 6),
                            fault, floor, ["x", "y", "xy", "xy"][i % 4])
                for i, (story, floor) in enumerate(cases)
            ]
            return [it.result() for it in trials]

        runs = [run(ordinary, False), run(damaged, False), run(damaged, True)]
        caught = [[it[0] for it in trials] for trials in runs]
        blamed += [it[1] for trials in runs for it in trials]
        found = [verdict(it[2], story) for it, (story, _) in zip(runs[1], cases)]
        floors = " / ".join(
            share([it == kind for it in found]) for kind in ("right", "none", "wrong"))
        print("|", " | ".join([name, *map(share, caught), floors]), "|", flush=True)
        if is_promised and min(map(statistics.mean, caught)) < 0.9:
            passes = False
    print(f"A sound sensor was set aside in {sum(blamed)} of {len(blamed)} runs.")
    return passes and statistics.mean(blamed) < 0.01


if __name__ == "__main__":
    if len(sys.argv) != 2:
        sys.exit(__doc__)
    with ProcessPoolExecutor() as pool, tempfile.TemporaryDirectory() as folder:
        sys.exit(0 if measure(pool, folder) else 1)
