#!/usr/bin/env python3
"""Times a budget of 20,000,000 naira for four lines of 100 poles, with about half of the 1,000
applicants refused. That has to take under a minute, for lines that branch and lines that don't."""
import csv
import os
import pathlib
import re
import subprocess
import sys
import time

sys.dont_write_bytecode = True
from make_town import make_town
from make_village import write


def run(shape, plant_volts, min_volts):
    started = time.monotonic()
    command = [os.environ["PROGRAM"], "town", "--min-volts", min_volts, "--budget", "20000000"]
    command += ["--plant-volts", plant_volts]
    report = subprocess.run(command, check=True, capture_output=True, text=True, timeout=60).stdout
    print(f"{shape}: planned in {time.monotonic() - started:.1f} s")

    assert 480 <= report.count(": refused.") <= 520
    price = re.search(r"^Within .+ for ([\d,]+) naira\.$", report, re.M)[1]
    assert 19_000_000 < int(price.replace(",", "")) <= 20_000_000


make_town("town", 400, 500, 1000, 4)
run("side streets", "230", "223.5")

# A line with no forks has the most stretches. It's so long that it needs a higher voltage.
with open("town/wires.csv", newline="") as file:
    heading, *wires = csv.reader(file)
for earlier, wire in zip(wires, wires[1:]):
    if wire[0] != "plant":
        wire[0] = earlier[1]
write(pathlib.Path("town"), "wires.csv", heading, wires)
run("no forks", "400", "360.0")
