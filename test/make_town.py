"""Makes up the town that the program is timed on: 8 lines, each a trunk of 20 poles with thinner
side streets, and a year of hourly loads for each home, freezer shop and mill.

usage: python3 make_town.py FOLDER [POLES CUSTOMERS APPLICANTS [LINES]]
"""
import datetime
import math
import pathlib
import random
import sys

from make_village import write

CABLES = [
    ("ABC 25", "1.2", 3000),
    ("ABC 35", "0.868", 4000),
    ("ABC 50", "0.641", 5400),
    ("ABC 95", "0.32", 9600),
    ("ABC 150", "0.206", 14500),
    ("ABC 240", "0.125", 22000),
]
TRUNK = 20

# Watts in each hour of an ordinary day.
HOME = [2] * 5 + [5, 12, 7] + [3] * 9 + [8, 30, 50, 47, 32, 12, 4]
MILL = [0] * 8 + [900, 1600, 1800, 1800, 1100, 400, 1400, 1600, 1250, 550] + [0] * 6
FREEZER = [110] * 7 + [160] * 3 + [250] * 7 + [180] * 4 + [130] * 3


def line_of_wires(line, pole_count, rng):
    poles = [f"pole {line}-{number}" for number in range(pole_count)]
    trunk = poles[:TRUNK]
    wires = [(a, b, rng.randint(30, 45), "ABC 95") for a, b in zip(["plant", *trunk], trunk)]
    street_ends = list(trunk)
    for pole in poles[TRUNK:]:
        street = rng.randrange(TRUNK)
        wires.append((street_ends[street], pole, rng.randint(30, 45), CABLES[street % 2][0]))
        street_ends[street] = pole
    return wires


def make_town(folder, pole_count=1200, customer_count=2000, applicant_count=4000, line_count=8):
    rng = random.Random(1)
    folder = pathlib.Path(folder)
    folder.mkdir(exist_ok=True)
    write(folder, "cables.csv", ["cable", "ohms_per_km", "naira_per_metre"], CABLES)

    lines = [line_of_wires(line, pole_count // line_count, rng) for line in range(line_count)]
    wires = [wire for line in lines for wire in line]
    write(folder, "wires.csv", ["from", "to", "metres", "cable"], wires)

    kinds = [("Home", HOME), ("Freezer shop", FREEZER), ("Mill", MILL)]
    drawn = rng.choices(kinds, [96, 3, 1], k=customer_count + applicant_count)
    names = [f"{kind} {number}" for number, (kind, _) in enumerate(drawn)]
    people = [(name, rng.choice(wires)[1]) for name in names]
    customers = [(name, pole, rng.choice("ABC"), name) for name, pole in people[:customer_count]]
    waiting = [(name, pole, name) for name, pole in people[customer_count:]]
    write(folder, "customers.csv", ["name", "pole", "phase", "load"], customers)
    write(folder, "waiting.csv", ["name", "pole", "load"], waiting)

    # A day varies by the size of the household, by the season and by chance.
    sizes = [rng.uniform(0.5, 1.5) for _ in drawn]
    usual = [[day[hour] * size for (_, day), size in zip(drawn, sizes)] for hour in range(24)]
    start = datetime.datetime(2027, 1, 1)

    def row(hour):
        season = 1 + 0.1 * math.sin(2 * math.pi * hour / 8760)
        loads = [int(watts * season * (0.5 + rng.random())) for watts in usual[hour % 24]]
        return [f"{start + datetime.timedelta(hours=hour):%Y-%m-%d %H:%M}", *loads]

    write(folder, "loads.csv", ["hour", *names], map(row, range(8760)))


if __name__ == "__main__":
    make_town(sys.argv[1], *map(int, sys.argv[2:]))
