"""Makes up a village with a year of hourly loads, in which every customer has a meter of their own.

usage: python3 make_village.py FOLDER POLES CUSTOMERS APPLICANTS
"""
import csv
import datetime
import math
import pathlib
import random
import sys

CABLES = [
    ("ABC 16", "1.91", 2100),
    ("ABC 25", "1.2", 3000),
    ("ABC 35", "0.868", 4000),
    ("ABC 50", "0.641", 5400),
    ("ABC 70", "0.443", 7300),
]

# Watts in each hour of an ordinary day.
HOME = [20] * 5 + [40, 70, 60] + [30] * 9 + [60, 120, 170, 160, 130, 70, 30]
MILL = [0] * 8 + [2500, 4500, 5000, 5000, 3000, 1000, 4000, 4500, 3500, 1500] + [0] * 6
FREEZER = [380] * 7 + [560] * 3 + [860] * 7 + [620] * 4 + [460] * 3


def write(folder, name, heading, rows):
    with open(folder / name, "w", newline="") as file:
        csv.writer(file).writerows([heading, *rows])


def year_of(day, rng):
    """Varies a day by the size of the household, by the season and by chance."""
    size = rng.uniform(0.5, 1.5)
    seasons = [size * (1 + 0.2 * math.sin(2 * math.pi * date / 365)) for date in range(365)]
    return [int(watts * season * (0.5 + rng.random())) for season in seasons for watts in day]


def make_village(folder, pole_count, customer_count, applicant_count):
    rng = random.Random(1)
    folder = pathlib.Path(folder)
    folder.mkdir(exist_ok=True)
    write(folder, "cables.csv", ["cable", "ohms_per_km", "naira_per_metre"], CABLES)

    # Each line out of the plant has about 45 poles, and gets thinner as it goes.
    line_count = max(1, pole_count // 45)
    lines = [[("plant", 0)] for _ in range(line_count)]
    wires = []
    for number in range(pole_count):
        line = lines[number % line_count]
        source, depth = rng.choice(line[1:][-4:] or line)
        cable = "ABC 50" if depth < 6 else "ABC 35" if depth < 12 else "ABC 25"
        wires.append((source, f"pole {number}", rng.randint(25, 45), cable))
        line.append((f"pole {number}", depth + 1))
    write(folder, "wires.csv", ["from", "to", "metres", "cable"], wires)

    days = {f"Home {number}": HOME for number in range(customer_count + applicant_count)}
    names = list(days)
    for name, day in [("Mill", MILL), ("Freezer shop", FREEZER)]:
        replaced = rng.randrange(customer_count, len(names))
        names[replaced] = name
        days[name] = day

    people = [(name, rng.choice(wires)[1]) for name in names]
    customers = [(name, pole, rng.choice("ABC"), name) for name, pole in people[:customer_count]]
    waiting = [(name, pole, name) for name, pole in people[customer_count:]]
    write(folder, "customers.csv", ["name", "pole", "phase", "load"], customers)
    write(folder, "waiting.csv", ["name", "pole", "load"], waiting)

    start = datetime.datetime(2027, 1, 1)
    hours = [f"{start + datetime.timedelta(hours=hour):%Y-%m-%d %H:%M}" for hour in range(8760)]
    loads = [year_of(days[name], rng) for name in names]
    write(folder, "loads.csv", ["hour", *names], zip(hours, *loads))


if __name__ == "__main__":
    make_village(sys.argv[1], *map(int, sys.argv[2:]))
