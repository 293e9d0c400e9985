#!/usr/bin/env python3
"""Times a budget of 20,000,000 naira for four lines of 100 poles, with about half of the 1,000
applicants refused. That has to take under a minute, for lines that branch and lines that don't. It's
also timed with a board and with service wires."""
import hashlib
import re
import shutil
import sys

sys.dont_write_bytecode = True
from make_town import make_town
from rewire import add_board, add_service_wires, remove_forks, timed_report


def run(shape, plant_volts, min_volts):
    report = timed_report(shape, "town", 60, min_volts, plant_volts)
    assert 480 <= report.count(": refused.") <= 520
    price = re.search(r"^Within .+ for ([\d,]+) naira\.$", report, re.M)[1]
    assert 19_000_000 < int(price.replace(",", "")) <= 20_000_000


make_town("town", 400, 500, 1000, 4)
run("side streets", "230", "223.5")

# These hashes are of the reports from a search that gave every step a whole trial.
BOARD = "917b4e9c8db0625f422d435bfcd96043b581d8a3b665e5929f7e4db520a10bde"
SERVICE = "3d8ce0045bf882a016bd13a2f8dc706cbae79633ba88e3c2705989e99a9466d5"
for shape, rewire, seconds, expected in [
    ("service wires", add_service_wires, 30, SERVICE),
    ("a board", add_board, 60, BOARD),
]:
    rewire(shutil.copytree("town", shape))
    report = timed_report(shape, shape, seconds, "223.5")
    assert hashlib.sha256(report.encode()).hexdigest() == expected

# A line with no forks has the most stretches. It's so long that it needs a higher voltage.
remove_forks("town")
run("no forks", "400", "360.0")
