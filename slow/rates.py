#!/usr/bin/env python3
"""Measures TRIALS.md's table of rates, in about 15 minutes: slow/rates.py tmp/sway

Given several builds, it tries them all on the same recordings. It fails if the last one names wrong
floors first, sets a sensor aside, or doesn't place a story of the example tower other than the top
one.
"""
import re
import subprocess
import sys
import tempfile
from concurrent.futures import ThreadPoolExecutor
from os import cpu_count
from pathlib import Path

RECORD = Path(__file__).parent.parent / "demo" / "record.py"
EXAMPLE = "20 floors, sensors on 5 (the example)"
ORDINARY_DAYS = range(7, 37)

# Each tower's name, floors, sensors and other options.
TOWERS = [
    (EXAMPLE, 20, [4, 8, 12, 16, 20], []),
    ("20 floors, sensors on 2", 20, [10, 20], []),
    ("12 floors, sensors on all", 12, range(1, 13), []),
    ("12 floors, sensors on 4", 12, [3, 6, 9, 12], []),
    ("The same, with x and y at one frequency", 12, [3, 6, 9, 12], ["--square"]),
    ("The example, with x and y at one frequency", 20, [4, 8, 12, 16, 20], ["--square"]),
    ("24 floors, sensors on 5, base 3 times as stiff", 24, [3, 8, 14, 19, 24], ["--taper", 3]),
    ("40 floors, sensors on 6", 40, [7, 14, 20, 27, 34, 40], []),
    ("60 floors, sensors on 6, base twice as stiff", 60, range(10, 61, 10), ["--taper", 2]),
    ("The example, with floors 1 to 5 three times as heavy", 20, [4, 8, 12, 16, 20],
     ["--odd-floors", *range(1, 6)]),
    ("The example, with floor 10 three times as heavy", 20, [4, 8, 12, 16, 20],
     ["--odd-floors", 10]),
    ("The example, with floors 1 to 12 twice as heavy", 20, [4, 8, 12, 16, 20],
     ["--odd-floors", *range(1, 13), "--weight", 2]),
]


def record(folder, *options):
    with tempfile.NamedTemporaryFile(dir=folder, suffix=".csv", delete=False) as file:
        subprocess.run([sys.executable, RECORD, *map(str, options)], stdout=file, check=True)
    return Path(file.name)


def verdict(report, story):
    named = re.search(r"(?:Look first at|As a weak lead,) floors (\d+) to (\d+)", report)
    if not named:
        return "none"
    return "right" if int(named[1]) < story <= int(named[2]) else "wrong"


def share(flags):
    return f"{sum(flags) / len(flags):.0%}"


def measure(pool, folder, programs, name, floors, sensors, extra):
    """Prints the tower's row for each program, and returns whether the last one passes."""
    tower = ["--floors", floors, "--sensors", *sensors, *extra]
    earlier = list(pool.map(lambda day: record(folder, day, *tower), range(1, 7)))

    def compare(day, *damage):
        after = record(folder, day, *tower, *damage)
        arguments = ["compare", "--after", after, *earlier]
        reports = [subprocess.check_output([program, *arguments], text=True) for program in programs]
        after.unlink()
        return reports

    stories = range(1, floors + 1)
    if name == EXAMPLE:
        cases = [(day, story) for day in range(7, 11) for story in stories]
    else:
        cases = [(100 + story, story) for story in stories]
    ordinary = list(pool.map(compare, ORDINARY_DAYS))
    damaged = [
        list(pool.map(lambda case: compare(case[0], "--damage", case[1], "--loss", loss), cases))
        for loss in (40, 60)
    ]

    for i in range(len(programs)):
        cells = [share([words in it[i] for it in ordinary]) for words in ("CHANGED", "Look first")]
        passes = not any("set aside" in it[i] for runs in [ordinary, *damaged] for it in runs)
        for runs in damaged:
            found = [(verdict(it[i], story), story) for it, (_, story) in zip(runs, cases)]
            cells.append(" / ".join(
                share([it == kind for it, _ in found]) for kind in ("right", "none", "wrong")))
            for it, story in found:
                if it == "wrong" or (it == "none" and name == EXAMPLE and story < floors):
                    passes = False
        print("|", " | ".join([name, *cells]), "|", flush=True)
    return passes


if __name__ == "__main__":
    if len(sys.argv) < 2:
        sys.exit(__doc__)
    with ThreadPoolExecutor(cpu_count()) as pool, tempfile.TemporaryDirectory() as folder:
        results = [measure(pool, folder, sys.argv[1:], *tower) for tower in TOWERS]
    sys.exit(0 if all(results) else 1)
