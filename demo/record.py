"""Prints a made-up recording of a 20-floor tower that sways in a light wind."""
import argparse
import math
import random

FLOORS = 20
SENSORS = [4, 8, 12, 16, 20]
LOWEST_HZ = {"x": 0.42, "y": 0.51}
RATE = 50


def shake(lowest_hz, rows, weather, damaged_floor, kept):
    """Steps floors joined by springs through time, and yields the sensors' accelerations."""
    spring = weather * (math.pi * lowest_hz / math.sin(math.pi / (4 * FLOORS + 2))) ** 2
    springs = [spring * (kept if floor == damaged_floor else 1) for floor in range(FLOORS + 1)]
    omega = 2 * math.pi * lowest_hz
    drag, friction = 0.025 * omega, 0.005 / omega
    places, speeds, pulls = ([0.0] * (FLOORS + 1) for _ in range(3))
    for _ in range(rows):
        above, gust = 0.0, random.random() - 0.5
        for floor in range(FLOORS, 0, -1):
            stretch = places[floor] - places[floor - 1]
            below = springs[floor] * (stretch + friction * (speeds[floor] - speeds[floor - 1]))
            pulls[floor] = above - below - drag * speeds[floor]
            above = below
        for floor in range(1, FLOORS + 1):
            speeds[floor] += (pulls[floor] + gust / 3 + random.random() - 0.5) / RATE
            places[floor] += speeds[floor] / RATE
        yield [pulls[floor] + random.gauss(0, 0.05) for floor in SENSORS]


parser = argparse.ArgumentParser(description=__doc__)
parser.add_argument("day", type=int, help="chooses the wind and the weather")
parser.add_argument("--minutes", type=int, default=20)
parser.add_argument("--damage", type=int, metavar="FLOOR", help="weaken the story below it")
parser.add_argument("--loss", type=int, default=40, metavar="PERCENT", help="of its stiffness")
options = parser.parse_args()

random.seed(options.day)
weather = random.gauss(1, 0.01)
rows, kept = options.minutes * 60 * RATE, (100 - options.loss) / 100
lines = [shake(hz, rows, weather, options.damage, kept) for hz in LOWEST_HZ.values()]
print("time", *(f"{floor}{line}" for line in LOWEST_HZ for floor in SENSORS), sep=",")
for row, (x, y) in enumerate(zip(*lines)):
    print(f"{row / RATE:.2f}", *(f"{reading:.4f}" for reading in x + y), sep=",")
