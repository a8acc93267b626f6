"""Prints a made-up recording of a tower that sways in a light wind."""
import argparse
import math
import random

LOWEST_HZ = {"x": 0.42, "y": 0.51, "z": 0.68}  # with 20 equal stories


def shake(lowest_hz, rows, weather, tower):
    """Steps floors joined by springs through time, and yields the sensors' accelerations."""
    floors = tower.floors
    spring = weather * (math.pi * lowest_hz / math.sin(math.pi / (4 * floors + 2))) ** 2
    springs = [spring * (1 - (1 - 1 / tower.taper) * floor / floors) for floor in range(floors + 1)]
    for floor in tower.damage:
        springs[floor] *= (100 - tower.loss) / 100
    masses = [tower.weight if floor in tower.odd_floors else 1 for floor in range(floors + 1)]
    omega = 2 * math.pi * lowest_hz
    drag, friction = 0.025 * omega, 0.005 / omega
    places, speeds, pulls = ([0.0] * (floors + 1) for _ in range(3))
    for _ in range(rows):
        above, gust = 0.0, random.random() - 0.5
        for floor in range(floors, 0, -1):
            stretch = places[floor] - places[floor - 1]
            below = springs[floor] * (stretch + friction * (speeds[floor] - speeds[floor - 1]))
            pulls[floor] = (above - below) / masses[floor] - drag * speeds[floor]
            above = below
        for floor in range(1, floors + 1):
            speeds[floor] += (pulls[floor] + gust / 3 + random.random() - 0.5) / tower.rate
            places[floor] += speeds[floor] / tower.rate
        yield [pulls[floor] + random.gauss(0, 0.05) for floor in tower.sensors]


parser = argparse.ArgumentParser(description=__doc__)
parser.add_argument("day", type=int, help="chooses the wind and the weather")
parser.add_argument("--minutes", type=int, default=20)
parser.add_argument("--rate", type=int, choices=[50, 100], default=50, help="rows a second")
parser.add_argument("--lines", nargs="+", choices=LOWEST_HZ, default=["x", "y"])
parser.add_argument("--floors", type=int, default=20)
parser.add_argument("--sensors", type=int, nargs="+", default=[4, 8, 12, 16, 20], metavar="FLOOR")
parser.add_argument("--taper", type=float, default=1, help="how many times stiffer the base is")
parser.add_argument("--odd-floors", type=int, nargs="+", default=[], metavar="FLOOR",
                    help="give it another weight")
parser.add_argument("--weight", type=float, default=3, help="how many times as heavy they are")
parser.add_argument("--square", action="store_true", help="give x and y the same frequencies")
parser.add_argument("--damage", type=int, nargs="+", default=[], metavar="FLOOR",
                    help="weaken the story below it")
parser.add_argument("--loss", type=int, default=40, metavar="PERCENT", help="of its stiffness")
options = parser.parse_args()

random.seed(options.day)
weather = random.gauss(1, 0.01)
names = options.lines
lowest = [LOWEST_HZ["x" if options.square else name] * (20 / options.floors) for name in names]
lines = [shake(hz, options.minutes * 60 * options.rate, weather, options) for hz in lowest]
print("time", *(f"{floor}{name}" for name in names for floor in options.sensors), sep=",")
for row, parts in enumerate(zip(*lines)):
    print(f"{row / options.rate:.2f}", *(f"{it:.4f}" for part in parts for it in part), sep=",")
